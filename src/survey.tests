// In a test, `work_through` finishes each turn before it takes the next. These tests hand out the
// turns themselves, so that several are under way at once and they end in any order.
import random
import ./arbiter { Policy }
import ./experiment { Experiment }
import ./plain_experiment { plain_overlap, plain_run }
import ./samples { program, random_loop, random_slow_config }
import ./waiting_queue { Limits }

fn interleave(
  experiment: Experiment,
  configs: [Config],
  runs_to_the_end: Bool,
  edit rng: random.Rng,
) -> Survey {
  Experiment { programs, max_cycles, tuning, .. } = experiment
  var survey = Survey(configs, Scope { max_cycles, runs_to_the_end, tuning })
  var under_way = List<Turn>()
  at_once = 1 + rng.below(8)
  loop {
    while under_way.size < at_once and survey.next_turn() is some(turn) { under_way.push(turn) }
    if under_way.is_empty() { return survey }

    // Taking the newest leaves the others far behind.
    next = if rng.below(2) == 0 { under_way.size - 1 } else { rng.below(under_way.size) }
    survey.record(take_turn(under_way.remove(next), programs))
  }
}

// A job may also spin for ever with no outcomes, and then its trace never grows.
fn random_job(edit rng: random.Rng) -> List<Instruction> {
  if rng.below(8) == 0 {
    return program("load r1, r0, 0 / top: add r1, r1, 1 / jump top")
  }

  random_loop(edit rng, 1 + rng.below(200))
}

// Turns are short, so that there are many.
fn random_experiment(edit rng: random.Rng) -> Experiment {
  Experiment {
    programs: [random_job(edit rng), random_job(edit rng)],
    config: random_slow_config(edit rng, Policy.all[rng.below(3)]),
    max_cycles: 1 + rng.below(6000),
    tuning: Tuning { max_budget: 1 + rng.below(300), turn_bytes: rng.below(400) },
  }
}

// Four ways to share the same core.
fn random_trials(config: Config, edit rng: random.Rng) -> List<Config> {
  size = config.limits.size
  List.filled_by(4, _ => Config {
    ..config,
    policy: Policy.all[rng.below(3)],
    limits: Limits { size, reserved: [rng.below(size), 0] },
  })
}

fn expect_plain_in_any_order(seed: u64) {
  var rng = random.new(seed)
  experiment = random_experiment(edit rng)
  expect interleave(experiment, [experiment.config], true, edit rng).results()
    == plain_run(experiment)

  configs = random_trials(experiment.config, edit rng)
  survey = interleave(experiment, configs, false, edit rng)
  for trial, config in configs {
    expect survey.overlap(trial) == plain_overlap(Experiment { ..experiment, config })
  }

  for readers in [survey.alone[..], survey.trials[..]] {
    expect readers.all(reader => reader.has_ended and reader.measurement is none)
  }
}

test "the order of the turns has no effect on the answers" (seed: u64) {
  expect_plain_in_any_order(seed)
}

// Generated seeds often repeat.
test "150 different orders of the turns all give the plain answers" {
  set_time_limit(120s)
  for seed in 0..150 { expect_plain_in_any_order(u64(seed)) }
}

test "a survey that gives up on some trials is right about the others, in any order" {
  set_time_limit(120s)
  var answered = 0
  for seed in 0..150 {
    var rng = random.new(u64(seed))
    var experiment = random_experiment(edit rng)
    if seed % 2 == 0 {
      experiment.tuning.max_edges = rng.below(150)
    } else {
      experiment.tuning.max_trace_bytes = rng.below(3000)
    }

    configs = random_trials(experiment.config, edit rng)
    survey = interleave(experiment, configs, false, edit rng)
    for trial, config in configs {
      overlap = survey.overlap(trial) else continue
      expect overlap == plain_overlap(Experiment { ..experiment, config })
      answered += 1
    }
  }

  expect 100 < answered < 500
}

test "a job alone is woken for a trial whose overlap ends where it stands" {
  agenda = Agenda { targets: [Target { trial: 0, issued: 5, cycle: 9 }], floor: 5 }
  expect agenda.has_work(issued: 5)
  expect not Agenda { floor: 5 }.has_work(issued: 5) and Agenda { floor: 6 }.has_work(issued: 5)
}
