// Finds the setting that meets a latency target at the least cost to the background job.
import ./workload { Setting, Sweep }

// Returns the position of the best setting, or none if no setting qualifies.
pub fn best(sweep: Sweep, target: Int) -> Int? {
  var found: Int? = none
  for at, setting in sweep.settings {
    if not qualifies(setting, sweep.requests, target) { continue }
    if found is some(earlier) and not is_better(setting, sweep.settings[earlier]) { continue }
    found = at
  }

  found
}

// An urgent job that faulted left a request unserved.
fn qualifies(setting: Setting, requests: Int, target: Int) -> Bool {
  setting.outcome.served == requests
    and setting.background.status is not :faulted(_, _)
    and setting.outcome.latencies.p99 is some(p99)
    and p99 <= target
}

fn is_better(a: Setting, b: Setting) -> Bool {
  if slows_less(a, b) { return true }
  if slows_less(b, a) { return false }
  (a.outcome.latencies.p99, b.outcome.latencies.p99) is (some(own), some(other)) and own < other
}

// Compares the exact fractions. A job that issued nothing is slowed the most.
fn slows_less(a: Setting, b: Setting) -> Bool {
  if a.background.issued == 0 { return false }
  if b.background.issued == 0 { return true }
  i128(a.cycles) * b.background.cycles_alone < i128(b.cycles) * a.background.cycles_alone
}
