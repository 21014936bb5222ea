// Finds the setting that meets a latency target at the least cost to the background job.
import ./sweep { ServiceTrial, Sweep }

// A setting is given by its place among the sweep's trials. It's :no_setting if none qualifies, and
// :unknown if the rows can't be fairly compared.
pub type Best = setting(at: Int) | no_setting | unknown

spec fn is_candidate(trial: ServiceTrial, requests: Int, target: Int) -> Bool {
  ServiceTrial { outcome, background, .. } = trial
  p99 = outcome.latencies.p99 else return false
  has_fault = outcome.status is :faulted(_, _) or background.status is :faulted(_, _)
  outcome.served == requests and not has_fault and p99 <= target
}

// Whether a warm-up left the trial's slowdown too few cycles to go by.
spec fn is_noise(sweep: Sweep, trial: ServiceTrial) -> Bool {
  sweep.warmup > 0 and trial.cycles < 10 * trial.config.miss_penalty + 200
}

// Whether the first slows the background job no more than the second does.
spec fn is_as_gentle(a: ServiceTrial, b: ServiceTrial) -> Bool {
  b.background.issued == 0
    or (a.background.issued > 0
      and a.cycles * b.background.cycles_alone <= b.cycles * a.background.cycles_alone)
}

// Whether the first is as gentle, and wins any tie by its p99 or else by its row.
spec fn beats(trials: [ServiceTrial], first: Int, second: Int) -> Bool {
  require 0 <= first < trials.size and 0 <= second < trials.size

  (a, b) = (trials[first], trials[second])
  (own, other) = (a.outcome.latencies.p99 else 0, b.outcome.latencies.p99 else 0)
  is_as_gentle(a, b)
    and (not is_as_gentle(b, a) or own < other or (own == other and first <= second))
}

pub fn best(sweep: Sweep, target: Int) -> Best {
  claim if result is :setting(chosen) {
    0 <= chosen < sweep.trials.size and is_candidate(sweep.trials[chosen], sweep.requests, target)
  }

  claim every at, trial in sweep.trials {
    if is_candidate(trial, sweep.requests, target) and result is not :unknown {
      result is :setting(chosen) and beats(sweep.trials, chosen, at)
    }
  }

  // The best is never chosen by noise, whether that's its own slowdown or a rival's. Nor is it
  // chosen beside a background fault, which it may only have escaped by slowing that job more.
  claim (result is :unknown) == any trial in sweep.trials {
    trial.background.status is :faulted(_, _)
      or (is_candidate(trial, sweep.requests, target) and is_noise(sweep, trial))
  }

  is_unknown = sweep.trials.any(trial => {
    trial.has_background_fault()
      or (qualifies(trial, sweep.requests, target) and sweep.is_too_short(trial))
  })

  if is_unknown { return :unknown }

  var found: Int? = none
  for at, trial in sweep.trials {
    invariant if found is some(chosen) {
      0 <= chosen < at and is_candidate(sweep.trials[chosen], sweep.requests, target)
    }

    // The best so far beats each candidate that has been seen.
    invariant every seen in 0..at {
      if is_candidate(sweep.trials[seen], sweep.requests, target) {
        found is some(chosen) and beats(sweep.trials, chosen, seen)
      }
    }

    if not qualifies(trial, sweep.requests, target) { continue }
    if found is some(earlier) and not is_better(trial, sweep.trials[earlier]) { continue }
    found = at
  }

  if found is some(chosen) { :setting(chosen) } else { :no_setting }
}

fn qualifies(trial: ServiceTrial, requests: Int, target: Int) -> Bool {
  trial.outcome.served == requests
    and trial.outcome.status is not :faulted(_, _)
    and not trial.has_background_fault()
    and trial.outcome.latencies.p99 is some(p99)
    and p99 <= target
}

fn is_better(a: ServiceTrial, b: ServiceTrial) -> Bool {
  if slows_less(a, b) { return true }
  if slows_less(b, a) { return false }
  (a.outcome.latencies.p99, b.outcome.latencies.p99) is (some(own), some(other)) and own < other
}

// Compares the exact fractions. A job that issued nothing is slowed the most.
fn slows_less(a: ServiceTrial, b: ServiceTrial) -> Bool {
  if a.background.issued == 0 { return false }
  if b.background.issued == 0 { return true }
  i128(a.cycles) * b.background.cycles_alone < i128(b.cycles) * a.background.cycles_alone
}
