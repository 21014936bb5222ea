// Finds the setting that meets a latency target at the least cost to the background job.
import ./sweep { Setting, Sweep }

// It's :no_setting if none qualifies, and :unknown if the rows can't be fairly compared.
pub type Best = setting(at: Int) | no_setting | unknown

spec fn is_candidate(setting: Setting, requests: Int, target: Int) -> Bool {
  Setting { outcome, background, .. } = setting
  p99 = outcome.latencies.p99 else return false
  has_fault = outcome.status is :faulted(_, _) or background.status is :faulted(_, _)
  outcome.served == requests and not has_fault and p99 <= target
}

// Whether a warm-up left the setting's slowdown too few cycles to go by.
spec fn is_noise(sweep: Sweep, setting: Setting) -> Bool {
  sweep.warmup > 0 and setting.cycles < 10 * setting.config.miss_penalty + 200
}

// Whether the first slows the background job no more than the second does.
spec fn is_as_gentle(a: Setting, b: Setting) -> Bool {
  b.background.issued == 0
    or (a.background.issued > 0
      and a.cycles * b.background.cycles_alone <= b.cycles * a.background.cycles_alone)
}

// Whether the first is as gentle, and wins any tie by its p99 or else by its row.
spec fn beats(settings: [Setting], first: Int, second: Int) -> Bool {
  require 0 <= first < settings.size and 0 <= second < settings.size

  (a, b) = (settings[first], settings[second])
  (own, other) = (a.outcome.latencies.p99 else 0, b.outcome.latencies.p99 else 0)
  is_as_gentle(a, b)
    and (not is_as_gentle(b, a) or own < other or (own == other and first <= second))
}

pub fn best(sweep: Sweep, target: Int) -> Best {
  claim if result is :setting(chosen) {
    0 <= chosen < sweep.settings.size
      and is_candidate(sweep.settings[chosen], sweep.requests, target)
  }

  claim every at, setting in sweep.settings {
    if is_candidate(setting, sweep.requests, target) and result is not :unknown {
      result is :setting(chosen) and beats(sweep.settings, chosen, at)
    }
  }

  // The best is never chosen by noise, whether that's its own slowdown or a rival's. Nor is it
  // chosen beside a background fault, which it may only have escaped by slowing that job more.
  claim (result is :unknown) == any setting in sweep.settings {
    setting.background.status is :faulted(_, _)
      or (is_candidate(setting, sweep.requests, target) and is_noise(sweep, setting))
  }

  is_unknown = sweep.settings.any(setting => {
    setting.has_background_fault()
      or (qualifies(setting, sweep.requests, target) and sweep.is_too_short(setting))
  })

  if is_unknown { return :unknown }

  var found: Int? = none
  for at, setting in sweep.settings {
    invariant if found is some(chosen) {
      0 <= chosen < at and is_candidate(sweep.settings[chosen], sweep.requests, target)
    }

    // The best so far beats each candidate that has been seen.
    invariant every seen in 0..at {
      if is_candidate(sweep.settings[seen], sweep.requests, target) {
        found is some(chosen) and beats(sweep.settings, chosen, seen)
      }
    }

    if not qualifies(setting, sweep.requests, target) { continue }
    if found is some(earlier) and not is_better(setting, sweep.settings[earlier]) { continue }
    found = at
  }

  if found is some(chosen) { :setting(chosen) } else { :no_setting }
}

fn qualifies(setting: Setting, requests: Int, target: Int) -> Bool {
  setting.outcome.served == requests
    and setting.outcome.status is not :faulted(_, _)
    and not setting.has_background_fault()
    and setting.outcome.latencies.p99 is some(p99)
    and p99 <= target
}

fn is_better(a: Setting, b: Setting) -> Bool {
  if slows_less(a, b) { return true }
  if slows_less(b, a) { return false }
  (a.outcome.latencies.p99, b.outcome.latencies.p99) is (some(own), some(other)) and own < other
}

// Compares the exact fractions. A job that issued nothing is slowed the most.
fn slows_less(a: Setting, b: Setting) -> Bool {
  if a.background.issued == 0 { return false }
  if b.background.issued == 0 { return true }
  i128(a.cycles) * b.background.cycles_alone < i128(b.cycles) * a.background.cycles_alone
}
