import random
import ./arbiter { Policy }
import ./core { Core }
import ./plain_experiment { plain_overlap, plain_run }
import ./samples {
  default_config, program, random_large_config, random_loop, random_program, random_slow_config,
  random_wide_loop,
}
import ./thread { per_thread }
import ./waiting_queue { Limits }

const small = Config {
  ..default_config,
  limits: Limits { size: 8 },
  issue_width: 2,
  miss_penalty: 100,
}

// This core fetches one instruction a cycle, so fetch is all that the jobs compete for.
fn narrow(policy: Policy, urgent: Str, background: Str, max_cycles: Cycles = 1000) -> Experiment {
  Experiment {
    programs: [program(urgent), program(background)],
    config: Config { ..small, policy, fetch_width: 1 },
    max_cycles,
  }
}

fn straight_line(size: Size) -> Text { "add r1, r1, 1\n".repeat(size - 1) + "halt r1" }

test "by turns, each job runs at half speed until the shorter one ends" {
  experiment = narrow(:turns, straight_line(300), straight_line(100))
  Results { overlap, together, alone, .. } = experiment.run()
  expect overlap == plain_overlap(experiment)
  expect overlap.cycles == 201
  expect overlap.shares.all(share => share.issued == 100 and share.cycles_alone == 101)
  expect together.map(ending => ending.cycle) == [401, 201]
  expect alone.map(ending => ending.cycle) == [301, 101]
  expect together.map(ending => ending.status) == [:halted(299), :halted(99)]
  expect alone.map(ending => ending.status) == [:halted(299), :halted(99)]
}

test "priority can starve the background job" {
  results = narrow(:priority, straight_line(100), straight_line(100)).run()
  [urgent, background] = results.overlap.shares
  expect urgent.cycles_alone == results.overlap.cycles
  expect background.issued == 0 and results.counters[1].passed_over == 100
  expect results.together.map(ending => ending.cycle) == [101, 201]
}

test "a job's own miss isn't blamed on the other" {
  overlap = narrow(:priority, "load r1, r0, 0\nhalt r1", straight_line(50)).run().overlap
  expect overlap.cycles == 53 and overlap.shares[0].cycles_alone == 53
}

test "a job that never stops is cut off" {
  results = narrow(each(Policy.all), "halt r0", "top: jump top").run()
  expect results.together[0] == Ending { cycle: 2, status: :halted(0) }
  expect results.together[1] == Ending { cycle: 1000, status: :running }
  expect results.alone == results.together
}

test "a job has no answer until its halt has issued" {
  results = narrow(:turns, "load r1, r0, 0\nhalt r1", "halt r0", max_cycles: 50).run()
  expect results.together[0] == Ending { cycle: 50, status: :running }
}

test "a comparison tries each policy with each reservation" {
  experiment = narrow(:turns, straight_line(40), "top: div r1, r1, 1\njump top")
  trials = experiment.compare()
  expect trials.map(trial => (trial.config.policy, Int(trial.config.limits.reserved[0])))
    == Policy.all.flat_map(policy => [0, 1, 2, 4, 6, 7].map(entries => (policy, entries)))
  for trial in trials {
    expect trial.overlap == Experiment { ..experiment, config: trial.config }.run().overlap
  }
}

fn expect_plain_results(experiment: Experiment) {
  Experiment { programs, config, max_cycles, .. } = experiment
  expected = plain_run(experiment)
  expect survey.results(programs, config, max_cycles) == expected
  expect direct.results(programs, config, max_cycles) == expected
}

fn expect_plain_overlaps(experiment: Experiment) {
  configs = experiment.compare().map(trial => trial.config)
  expected = configs.map(config => plain_overlap(Experiment { ..experiment, config }))
  expect survey.overlaps(experiment.programs, configs, experiment.max_cycles).filter_map(o => o)
    == expected
  expect direct.overlaps(experiment.programs, configs, experiment.max_cycles) == expected
}

fn random_experiment(seed: u64) -> Experiment {
  var rng = random.new(seed)
  Experiment {
    programs: per_thread(_ => {
      if rng.below(3) == 0 {
        random_program(edit rng)
      } else {
        random_loop(edit rng, 1 + rng.below(99))
      }
    }),
    config: random_slow_config(edit rng, Policy.all[rng.below(3)]),
    max_cycles: 1 + rng.below([40, 400, 4000][rng.below(3)]),
  }
}

test "the survey and the direct runs find what the plain experiment does" (seed: u64) {
  expect_plain_results(random_experiment(seed))
}

// Generated seeds often repeat.
test "the survey and the direct runs match the plain experiment in 200 runs and 20 comparisons" {
  set_time_limit(120s)
  for seed in 0..200 { expect_plain_results(random_experiment(u64(seed))) }
  for seed in 0..20 { expect_plain_overlaps(random_experiment(u64(seed))) }
}

test "the core takes over if the survey gives up" {
  // The last load may or may not wait for a miss, for all that its token can say.
  source = "load r2, r0, 8 / beq r2, r0, on / on: load r3, r0, 0 / set r1, 300 /"
    + "top: store r0, r0, 8 / sub r1, r1, 1 / bne r1, r0, top / load r3, r0, 0 / halt r3"
  experiment = Experiment {
    programs: [program(source), program("top: div r1, r1, 1 / jump top")],
    config: Config { ..small, miss_penalty: 1000 },
    max_cycles: 2500,
  }

  expect survey.results(experiment.programs, experiment.config, experiment.max_cycles) is none
  expect experiment.run() == plain_run(experiment)
  for trial in experiment.compare() {
    expect trial.overlap == plain_overlap(Experiment { ..experiment, config: trial.config })
  }
}

test "loops that are long enough for a kernel give the plain report" {
  set_time_limit(120s)
  for seed in 0..30 {
    var rng = random.new(u64(seed))
    expect_plain_results(Experiment {
      programs: [random_loop(edit rng, 600), random_loop(edit rng, 700)],
      config: random_slow_config(edit rng, Policy.all[seed % 3]),
      max_cycles: 20_000,
    })
  }
}

// Returns whether the survey answered. It's given all the time that it wants, so it only gives up
// on a writer that's too far back.
fn expect_plain_on_large_core(seed: u64) -> Bool {
  var rng = random.new(seed)
  experiment = Experiment {
    programs: per_thread(_ => random_wide_loop(edit rng, 1 + rng.below(60))),
    config: random_large_config(edit rng, Policy.all[rng.below(3)]),
    max_cycles: 1 + rng.below(12_000),
  }

  Experiment { programs, config, max_cycles, .. } = experiment
  expected = plain_run(experiment)
  expect direct.results(programs, config, max_cycles) == expected
  found = survey.results(programs, config, max_cycles, Tuning { allowance: 1 << 40 })
  expect found is none or found == expected
  found is not none
}

test "a core of any size gives the plain report" (seed: u64) {
  _ = expect_plain_on_large_core(seed)
}

test "100 cores of every size give the plain report, and the survey seldom gives up" {
  set_time_limit(120s)
  expect List.filled_by(100, seed => u64(seed)).count(expect_plain_on_large_core) > 80
}

// The first misses the cache at random, and the second keeps counters in memory.
const roamer = "top: mul r2, r2, 1664525 / add r2, r2, 1013904223 / shr r3, r2, 21 /"
  + "load r4, r3, 0 / add r5, r5, r4 / jump top"

const counter = "set r1, 1500 / top: and r2, r1, 63 / load r3, r2, 0 / add r3, r3, r1 /"
  + "store r3, r2, 0 / sub r1, r1, 1 / bne r1, r0, top / halt r3"

fn mixed(tuning: Tuning) -> Experiment {
  Experiment {
    programs: [program(counter), program(roamer)],
    config: Config { ..small, policy: :fewest_waiting, miss_penalty: 20 },
    max_cycles: 8000,
    tuning,
  }
}

fn Experiment.is_surveyed(self) -> Bool {
  survey.results(@programs, @config, @max_cycles, @tuning) is not none
}

test "each of the survey's limits makes it give up, and the report is the same" {
  tuning = each(
    Tuning { max_edges: 100 },
    Tuning { max_state_bytes: 10_000 },
    Tuning { allowance: 1000 },
    Tuning { max_trace_bytes: 500, max_budget: 300 },
  )

  expect mixed(Tuning {}).is_surveyed() and not mixed(tuning).is_surveyed()
  expect mixed(tuning).run() == plain_run(mixed(tuning))
}

test "a chart is the same if only some of its trials give up" {
  experiment = mixed(Tuning { max_edges: 900 })
  trials = experiment.compare()
  configs = trials.map(trial => trial.config)
  surveyed = survey.overlaps(experiment.programs, configs, experiment.max_cycles, experiment.tuning)
  expect 0 < surveyed.count(overlap => overlap is none) < trials.size
  for trial in trials {
    expect trial.overlap == plain_overlap(Experiment { ..experiment, config: trial.config })
  }
}

// This stops a survey before, in and after the overlap, in a job alone, and not at all.
test "a report is the same wherever the survey gives up" {
  set_time_limit(120s)
  var surveyed = 0
  for seed in 0..120 {
    var rng = random.new(u64(seed))
    tuning = if seed % 2 == 0 {
      Tuning { max_edges: rng.below(80) }
    } else {
      Tuning { max_trace_bytes: rng.below(1500), max_budget: 1 + rng.below(200) }
    }

    experiment = Experiment { ..random_experiment(u64(seed)), tuning }
    surveyed += Int(experiment.is_surveyed())
    expect experiment.run() == plain_run(experiment)
    if seed % 5 != 0 { continue }
    for trial in experiment.compare() {
      expect trial.overlap == plain_overlap(Experiment { ..experiment, config: trial.config })
    }
  }

  expect 20 < surveyed < 100
}

test "a trace is forgotten as it's read, so a job's length doesn't count against the limit" {
  experiment = Experiment {
    ..mixed(Tuning { max_trace_bytes: 8000, max_budget: 300 }),
    max_cycles: 100_000,
  }

  expect experiment.is_surveyed()
}

test "any two programs that decode give the plain report" (
  a: List<Instruction>,
  b: List<Instruction>,
  seed: u64,
) {
  programs = [a.map(samples.without_unused_fields), b.map(samples.without_unused_fields)]
  experiment = Experiment { ..random_experiment(seed), programs }
  expect experiment.run() == plain_run(experiment)
}

test "150 pairs of loops of any shape give the plain report" {
  set_time_limit(120s)
  for seed in 0..150 {
    var rng = random.new(u64(seed))
    programs = per_thread(_ => samples.random_tangle(edit rng))
    experiment = Experiment { ..random_experiment(u64(seed)), programs, max_cycles: 12_000 }
    expect experiment.run() == plain_run(experiment)
  }
}

test "a job that's faster beside the other is still cut off in time alone" {
  experiment = Experiment {
    programs: [
      program("top: add r3, r3, 1 / div r1, r2, 3 / add r3, r1, 1 / jump top"),
      program("top: jump top"),
    ],
    config: small,
    max_cycles: 1000,
  }

  results = experiment.run()
  expect results.overlap.shares[0].cycles_alone > 1000
  expect results.alone[0] == Ending { cycle: 1000, status: :running }
}

// The cycles by which a job has issued more beside the other than it has alone.
fn cycles_with_a_job_ahead(experiment: Experiment) -> List<Int> {
  Experiment { programs, config, max_cycles, .. } = experiment
  var together = Core(config, programs[0], programs[1]), cycles = List<Int>()
  var alone = per_thread(job => Core.alone(config, programs[Int(job)]))
  while together.cycles() < max_cycles {
    _ = together.tick()
    for edit core in alone { _ = core.tick() }
    if [0, 1].any(at => together.jobs[at].counters.issued > alone[at].jobs[0].counters.issued) {
      cycles.push(together.cycles())
    }
  }

  cycles
}

// On a small core, such a loop falls into a rhythm that needn't be its best, and a job that takes
// some of the fetch may shake it into a better one.
fn random_rhythm(seed: Int) -> Experiment {
  var rng = random.new(u64(seed))
  body = ["add", "div", "add"].map(name => "{name} r{1 + rng.below(3)}, r{rng.below(4)}, 3 /")
  ending = ["jump top", "add r4, r4, 1 / blt r4, r5, top / halt r1"][rng.below(2)]
  var programs = [
    program("set r5, {rng.below(40)} / top: {body.join("")} {ending}"),
    program("top: jump top"),
  ]

  programs.swap(0, rng.below(2))
  Experiment {
    programs,
    config: Config {
      policy: Policy.all[rng.below(3)],
      limits: Limits { size: 4 + rng.below(5) },
      fetch_width: 4,
      issue_width: 1 + rng.below(2),
      miss_penalty: 0,
    },
    max_cycles: 400,
  }
}

test "a report is the plain one if the cutoff comes while a job is ahead of its run alone" {
  set_time_limit(120s)
  var ahead = List<(Int, Status)>()
  for seed in 0..4000 {
    var experiment = random_rhythm(seed)
    experiment.max_cycles = cycles_with_a_job_ahead(experiment).last() else continue
    expect_plain_results(experiment)
    for at, share in plain_overlap(experiment).shares {
      if share.cycles_alone > experiment.max_cycles { ahead.push((at, share.status)) }
    }
  }

  // That has happened to each job, and to one that had finished.
  expect ahead.has((0, :running)) and ahead.has((1, :running))
  expect ahead.any(((_, status)) => status is :halted(_))
}
