import random
import ./plain_core { PlainCore, PlainThread }
import ./samples {
  default_config, program, random_config, random_large_config, random_program, random_wide_loop,
}

const small = Config {
  ..default_config,
  limits: Limits { size: 4 },
  issue_width: 2,
  miss_penalty: 2,
}

// Returns the two backlogs at the end of each cycle.
fn backlogs(take core: Core) -> Text {
  var words = List<Text>()
  while not core.is_idle() {
    _ = core.tick()
    words.push("{core.queue.backlogs[0]}{core.queue.backlogs[1]}")
  }

  words.join(" ")
}

const hopper = "jump a / a: jump b / b: halt r0"
const clogger = "load r1, r0, 0 / or r2, r1, 0 / or r2, r1, 0 / or r2, r1, 0 / halt r1"

test "a job's timing alone, worked by hand" {
  // The load issues in cycle 2 and takes 5. The other four then issue two at a time.
  reserving = Config { ..small, limits: Limits { size: 4, reserved: [2, 2] } }
  expect backlogs(Core.alone(each(small, reserving), program(clogger))) == "40 40 40 40 40 40 20 00"
}

test "a miss clogs the queue, and a reservation keeps room in it" {
  expect backlogs(Core(small, program(clogger), program(hopper))) == "40 31 40 40 40 40 21 02 00"

  reserving = Config { ..small, limits: Limits { size: 4, reserved: [0, 1] } }
  expect backlogs(Core(reserving, program(clogger), program(hopper))) == "30 21 30 31 31 30 20 00"
}

test "fetch stops at a mispredicted branch, even if it isn't taken" {
  expect backlogs(Core.alone(small, program("top: bne r0, r0, top / halt r0")))
    == "10 00 00 00 00 10 00"
}

test "the threads have their own registers and memory" {
  source =
    "store r1, r0, 9 / div r2, r1, 1 / jump on / on: load r3, r0, 9 / add r3, r3, r2 / halt r3"
  var core = Core(small, program("set r1, 1 / {source}"), program("set r1, 20 / {source}"))
  while not core.is_idle() { _ = core.tick() }
  expect core.jobs[0].process.machine.status == :halted(2)
    and core.jobs[1].process.machine.status == :halted(40)
}

test "a thread that's held fetches nothing until then, and keeps its reservation" {
  reserving = Config { ..small, limits: Limits { size: 4, reserved: [1, 0] } }
  var core = Core(reserving, program("halt r0"), program(clogger))
  core.hold(:urgent, until: 5)
  expect backlogs(core) == "03 03 03 03 13 03 02 00"
}

// Returns the cycle in which each of a job's first three runs finishes, and how.
fn three_runs(source: Str) -> List<(Int, Status)> {
  var core = Core.alone(Config { ..small, miss_penalty: 50 }, program(source))
  var endings = List<(Int, Status)>()
  for _ in 0..3 {
    while not core.is_idle() { _ = core.tick() }
    endings.push((core.cycles(), core.status(:urgent)))
    core.restart_if_halted(:urgent)
  }

  endings
}

test "a job runs again with its registers, memory and cache" {
  expect three_runs("add r1, r1, 1 / halt r1")
    == [(3, :halted(1)), (6, :halted(2)), (9, :halted(3))]
  expect three_runs("load r1, r0, 0 / add r1, r1, 5 / store r1, r0, 0 / halt r1")
    == [(56, :halted(5)), (62, :halted(10)), (68, :halted(15))]
}

test "a run waits for a result that the one before left on its way" {
  expect three_runs("add r1, r2, 1 / load r2, r0, 0 / halt r0").map(ending => ending.0)
    == [3, 55, 58]
}

test "a job that faulted doesn't run again" {
  fault: Status = :faulted(1, :division_by_zero)
  expect three_runs("xor r1, r1, 1 / div r2, r1, r1 / halt r1")
    == [(3, :halted(1)), (6, fault), (6, fault)]
}

test "the longest chain of misses fits in the calendar" {
  config = Config { ..small, limits: Limits { size: 256 }, miss_penalty: 1000 }
  var core =
    Core.alone(config, program("load r1, r0, 0 / load r1, r0, 1024 /".repeat(150) + "halt r1"))
  while not core.is_idle() { _ = core.tick() }
  expect core.cycles() == 2 + 300 * 1003
}

fn expect_plain_behavior(seed: u64, policy: Policy) {
  var rng = random.new(seed)
  config = random_config(edit rng, policy)
  expect_plain_cycles(config, [random_program(edit rng), random_program(edit rng)], 200)
}

fn expect_plain_cycles(config: Config, programs: [List<Instruction>; 2], cycles: Int) {
  var core = Core(config, programs[0], programs[1])
  var plain = PlainCore { config, threads: programs.map(code => PlainThread { program: code }) }
  for _ in 0..cycles { expect core.tick() == plain.tick() }

  for at, job in core.jobs {
    expect job.counters == plain.threads[at].counters
    expect job.process.machine.status == plain.threads[at].status
    if job.process.machine.status is :running { continue }

    var alone = Core.alone(config, programs[at])
    while not alone.is_idle() { _ = alone.tick() }
    expect alone.jobs[0].process.machine == job.process.machine
  }
}

test "every cycle matches the plain core, and a job ends as it does alone" (seed: u64) {
  for policy in Policy.all { expect_plain_behavior(seed, policy) }
}

// Generated seeds often repeat.
test "every cycle matches the plain core for 300 different pairs of programs" {
  for seed in 0..300 { expect_plain_behavior(u64(seed), Policy.all[seed % 3]) }
}

test "every cycle matches the plain core at every size, for longer than two misses take" {
  set_time_limit(120s)
  for seed in 0..24 {
    var rng = random.new(u64(seed))
    config = random_large_config(edit rng, Policy.all[seed % 3])
    programs = [random_wide_loop(edit rng, 30), random_wide_loop(edit rng, 30)]
    expect_plain_cycles(config, programs, 300 + 2 * config.miss_penalty)
  }
}
