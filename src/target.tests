import ./core { Config }
import ./experiment { Share }
import ./latency { Latencies }
import ./samples { default_config }
import ./sweep { Outcome, Warmup }

const requests = 100

// It served every request, and slowed the background job by `cycles / cycles_alone`.
fn trial(p99: Int, cycles: Int, cycles_alone: Int) -> ServiceTrial {
  ServiceTrial {
    config: Config { ..default_config, miss_penalty: 0 },
    outcome: Outcome {
      served: requests,
      latencies: Latencies { median: 1, p99, worst: 9999 },
      answer: 0,
      status: :halted(0),
    },
    cycles,
    background: Share { issued: 1, cycles_alone, status: :running },
  }
}

fn starving(p99: Int) -> ServiceTrial {
  ServiceTrial {
    ..trial(p99, 1, 1),
    background: Share { issued: 0, cycles_alone: 1, status: :running },
  }
}

fn best_of(trials: [ServiceTrial], warmup: Warmup = 0) -> Best {
  alone = trial(1, 1, 1).outcome
  best(Sweep { requests, warmup, measured: requests, alone, trials }, target: 50)
}

test "the least slowdown wins, among those whose p99 is at most the target" {
  expect best_of([trial(10, 3, 1), trial(51, 1, 1), trial(50, 2, 1), trial(9, 4, 1)]) == :setting(2)
  expect best_of([trial(51, 1, 1)]) == :no_setting
}

test "slowdowns are compared exactly, even where floats would be equal" {
  large = each(1000, 1 << 60)
  expect best_of([trial(10, large + 1, large), trial(20, large + 2, large + 1)]) == :setting(1)
}

test "a tie goes to the lower p99, and then to the earlier row" {
  expect best_of([trial(20, 3, 2), trial(10, 6, 4), trial(10, 9, 6)]) == :setting(1)
  expect best_of([starving(20), starving(10), starving(10)]) == :setting(1)
}

test "a background job that issued nothing was slowed the most" {
  expect best_of([starving(10), trial(20, 1000, 1), starving(10)]) == :setting(1)
}

test "an unserved request or one that faults rules a setting out, whatever its p99" {
  var cut_off = trial(10, 1, 1), faulted = trial(10, 1, 1)
  (cut_off.outcome.served, cut_off.outcome.status) = (requests - 1, :running)
  faulted.outcome.status = :faulted(0, :no_instruction)
  expect best_of([cut_off, faulted]) == :no_setting
  expect best_of([cut_off, faulted, trial(50, 9, 1)]) == :setting(2)
}

test "a background fault leaves the best unknown, whether or not its row meets the target" {
  var faulted = trial(each(10, 51), 1, 1)
  faulted.background.status = :faulted(0, :no_instruction)
  expect best_of([faulted]) == :unknown
  expect best_of([trial(50, 9, 1), faulted]) == :unknown
}

test "after a warm-up, a qualifying setting that's too short leaves the best unknown" {
  (enough, short) = (trial(10, 200, 100), trial(10, 199, 1))
  expect best_of([enough, short], warmup: 1) == :unknown
  expect best_of([enough, short]) == :setting(0)

  // One that misses the target wouldn't have been the best, whatever its slowdown.
  slow = trial(51, 199, 1)
  expect best_of([slow, enough], warmup: 1) == :setting(1)
  expect best_of([slow], warmup: 1) == :no_setting
}
