// The settings that `compare` and `serve` try: each policy with each of a range of reservations.
import cli
import ./arbiter { Policy }
import ./core { Config }
import ./thread { Thread }
import ./waiting_queue { Entries, Limits, can_reserve }

pub data Search {
  policy: Policy? = none,           // try only this way to choose the thread that fetches
  reserve_urgent: Entries? = none,  // try only this many queue entries for the urgent job
  reserve_background: Entries = 0,  // queue entries that only the background job may use
}

pub Search is cli.Cli { policy as "--policy" }

// The ways to share this core, by policy and then by reservation. Those that don't fit are left
// out.
pub fn Search.configs(self, core: Config) -> List<Config> {
  claim every config in result {
    config.unshared() == core.unshared()
      and config.limits.reserved[Int(Thread.background)] == @reserve_background
  }

  size = core.limits.size
  policies = Policy.all.filter(policy => @policy is none or @policy == policy)
  tried: List<Entries> = if @reserve_urgent is some(only) { [only] } else { reservations(size) }
  policies.flat_map(policy => tried.filter_map(urgent => {
    if not can_reserve(size, urgent, @reserve_background) { return none }
    Config { ..core, policy, limits: Limits { size, reserved: [urgent, @reserve_background] } }
  }))
}

// More and more of a queue, to reserve for the urgent job.
fn reservations(size: Entries) -> List<Entries> {
  var entries: List<Entries> = [0, 1, 2, 4, 6, 7].map(eighths => size * eighths / 8)
  entries.dedup()
  entries
}
