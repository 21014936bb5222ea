import random
import ./arbiter { Policy }
import ./latency { Latencies }
import ./plain_service { PlainService, plain_trial, plain_trial_alone, whole_core }
import ./samples {
  arriving, default_config, program, random_arrivals, random_config, random_handler,
  random_large_config, random_program, random_slow_config, random_wide_loop,
}
import ./thread { Thread }
import ./waiting_queue { Entries, Limits }

fn Workload.plain_outcome(self, plain: PlainService) -> Outcome {
  served = plain.served()
  var ranked: List<Int?> = []
  for at, arrival in plain.arrivals {
    if arrival > @warmup { ranked.push(served.get(at)?.0) }
  }

  ranked.sort_by(cycles => cycles else Int.max_value())
  n = ranked.size

  Outcome {
    served: served.size,
    latencies: Latencies {
      median: ranked[(n + 1) / 2 - 1],
      p99: ranked[(99 * n + 99) / 100 - 1],
      worst: ranked[n - 1],
    },
    answer: served.last()?.1,
    status: if plain.has_ended() {
      plain.finished[0][plain.finished[0].size - 1].1
    } else {
      :running
    },
  }
}

// The background job's figures from cycle 1 on.
fn Workload.plain_share(self, config: Config, together: PlainService) -> (Int, Share) {
  (cycles, status) = together.fault(1) else (together.core.cycle, :running)
  issued = together.core.threads[1].counters.issued

  // Alone, it has no requests beside it.
  var alone = PlainService(whole_core(config), [], @programs[1], [])
  while alone.core.threads[1].counters.issued < issued { alone.tick() }

  var cycles_alone = alone.core.cycle
  caught_up = alone.core.threads[1].counters.issued
  while cycles_alone < cycles and alone.fault(1) is none {
    alone.tick()
    if alone.core.threads[1].counters.issued > caught_up { break }
    cycles_alone += 1
  }

  (cycles, Share { issued, cycles_alone, status })
}

// The warm-up is a trial of its own, which is cut off early.
fn Workload.plain_row(self, config: Config) -> ServiceTrial {
  together = plain_trial(self, config, @programs[1], @max_cycles)
  (cycles, whole) = @plain_share(config, together)
  (warm_cycles, warm) = @plain_share(config, plain_trial(self, config, @programs[1], @warmup))

  issued = whole.issued - warm.issued
  cycles_alone = max(whole.cycles_alone - warm.cycles_alone, min(issued, 1))
  background = Share { issued, cycles_alone, status: whole.status }
  ServiceTrial {
    config,
    outcome: @plain_outcome(together),
    cycles: cycles - warm_cycles,
    background,
  }
}

fn expect_plain_sweep(workload: Workload) -> Sweep {
  sweep = workload.serve()
  expect sweep.requests == workload.arrivals.cycles.size
  expect sweep.alone == workload.plain_outcome(plain_trial_alone(workload))
  expect sweep.trials == workload.configs.map(config => workload.plain_row(config))
  sweep
}

// Each policy, with and without the reservations.
fn variations(config: Config) -> List<Config> {
  [config, whole_core(config)].flat_map(base => Policy.all.map(policy => Config { ..base, policy }))
}

fn random_workload(seed: u64) -> Workload {
  var rng = random.new(seed)
  background = if rng.below(3) == 0 { random_program(edit rng) } else { random_handler(edit rng) }
  Workload {
    programs: [random_handler(edit rng), background],
    arrivals: random_arrivals(edit rng),
    configs: variations(random_slow_config(edit rng, :turns)),
    max_cycles: 1 + rng.below([40, 600][rng.below(2)]),
  }
}

test "a sweep is the one that the plain service finds" (seed: u64) {
  _ = expect_plain_sweep(random_workload(seed))
}

test "150 different sweeps match the plain service, and their trials end in every way" {
  set_time_limit(120s)
  trials = List
    .filled_by(150, seed => u64(seed))
    .flat_map(seed => expect_plain_sweep(random_workload(seed)).trials)

  expect trials.any(trial => trial.outcome.status is :running)
  expect trials.any(trial => trial.outcome.status is :halted(_))
  expect trials.any(trial => trial.outcome.status is :faulted(_, _))
  expect trials.any(trial => trial.background.status is :faulted(_, _))
  expect trials.any(trial => trial.background.issued == 0)
}

// The warm-up ends at or just before an arrival, or in any other cycle that it may.
fn random_warmed_workload(seed: u64) -> Workload {
  var rng = random.new(~seed), workload = random_workload(seed)
  cycles = workload.arrivals.cycles
  limit = min(workload.max_cycles, cycles[cycles.size - 1])
  near_arrival = cycles[rng.below(cycles.size)] - rng.below(2)
  is_near = near_arrival < limit and rng.below(2) == 0
  workload.warmup = if is_near { near_arrival } else { rng.below(limit) }
  workload
}

test "a sweep matches the plain service after a warm-up" (seed: u64) {
  _ = expect_plain_sweep(random_warmed_workload(seed))
}

test "150 different warm-ups match the plain service, and change nothing but the figures" {
  set_time_limit(120s)
  for seed in 0..150 {
    workload = random_warmed_workload(u64(seed))
    (warm, cold) = (expect_plain_sweep(workload), Workload { ..workload, warmup: 0 }.serve())
    for job in Thread.all { expect warm.statuses(job) == cold.statuses(job) }
    for at, trial in warm.trials {
      whole = cold.trials[at].outcome
      expect Outcome { ..trial.outcome, latencies: whole.latencies } == whole
    }
  }
}

test "a sweep matches the plain service on cores of every size" {
  set_time_limit(120s)
  for seed in 0..10 {
    var rng = random.new(u64(seed))
    _ = expect_plain_sweep(Workload {
      programs: [random_handler(edit rng), random_wide_loop(edit rng, 2)],
      arrivals: random_arrivals(edit rng),
      configs: [random_large_config(edit rng, Policy.all[seed % 3])],
      max_cycles: 1200,
    })
  }
}

test "a request that finishes in the last cycle is served, and a later one isn't" {
  max_cycles = each(1..14)
  var rng = random.new(1)
  sweep = Workload {
    programs: [program("halt r0"), program("halt r0")],
    arrivals: arriving("10 1000000000000000000"),
    configs: [random_config(edit rng, :priority)],
    max_cycles,
  }.serve()

  expect sweep.alone.served == Int(max_cycles >= 11)
  expect sweep.trials[0].cycles == max_cycles
}

// Returns the background job's cycles and its share, by turns on the default core.
fn background_after(
  warmup: Warmup,
  source: Str,
  cycles: Str,
  max_cycles: Cycles,
  reserved: Entries = 0,
) -> (Int, Share) {
  config = Config { ..default_config, limits: Limits { size: 32, reserved: [reserved, 0] } }

  programs = [program("top: jump top"), program(source)]
  workload = Workload {
    programs,
    arrivals: arriving(cycles),
    configs: [config],
    max_cycles,
    warmup,
  }

  trial = expect_plain_sweep(workload).trials[0]
  (trial.cycles, trial.background)
}

test "the time alone is that of the instructions after the warm-up, and not of the first ones" {
  // It waits for a miss, and then issues a jump in each cycle, or every other once a request runs.
  source = "load r1, r0, 0 / beq r1, r0, top / top: jump top"
  expect background_after(500, source, "501", max_cycles: 601)
    == (101, Share { issued: 51, cycles_alone: 51, status: :running })
}

test "a background job that faults in the warm-up has no share, but its fault counts" {
  expect background_after(each(2, 3, 50), "div r1, r1, 0", "60", max_cycles: 100)
    == (0, Share { issued: 0, cycles_alone: 0, status: :faulted(0, :division_by_zero) })
}

test "work takes a cycle alone, even if it shares that cycle with the warm-up's" {
  // With one entry, it issues one in cycle 2 and one in cycle 3. Alone, both issue in cycle 2.
  source = "top: set r1, 1 / set r2, 2 / jump top"
  expect background_after(2, source, "3", max_cycles: 3, reserved: 31)
    == (1, Share { issued: 1, cycles_alone: 1, status: :running })
}
