// The Core as it serves requests, a cycle at a time. Each request is one run of the urgent job, and
// the background job starts again whenever it halts.
import ./arrivals { Arrivals }
import ./core { Core }

// A request that was served.
pub data Reply { latency: Int, answer: u32 }

pub type Service {
  pub readonly core: Core,
  pub readonly arrivals: Arrivals,
  pub readonly replies: List<Reply> = [],  // in the order of the arrivals
}

// Takes a core that hasn't run yet.
pub fn Service.new(take core: Core, arrivals: Arrivals) -> Service {
  core.hold(:urgent, until: arrivals.cycles[0])
  Service { core, arrivals }
}

// Whether the last request, or one that faulted, has finished. After any other, the urgent job is
// restarted at once, and held until the next one arrives.
pub fn Service.has_ended(self) -> Bool { @core.has_finished(:urgent) }

// Runs one cycle.
pub fn Service.tick(edit self) {
  proved require not @has_ended()

  _ = @core.tick()
  @core.restart_if_halted(:background)
  :halted(answer) = @core.status(:urgent) else return

  @replies.push(Reply { latency: @core.cycles() - @arrivals.cycles[@replies.size] + 1, answer })
  if @arrivals.cycles.get(@replies.size) is some(next) {
    @core.restart_if_halted(:urgent)
    @core.hold(:urgent, until: next)
  }
}
