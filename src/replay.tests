import random
import ./arbiter { Policy }
import ./core { Core }
import ./samples { default_config, program, random_loop, random_slow_config }
import ./state { numbered }
import ./tracer { Tracer }

const wide = Config { ..default_config, miss_penalty: 1000 }

// A replay, with traces that are made in small pieces as it needs them.
data Rig {
  programs: [List<Instruction>; 2],
  replay: Replay,
  tracers: [Tracer; 2] = [Tracer(), Tracer()],
  traces: [Trace; 2] = [Trace(), Trace()],
}

fn Rig.new(config: Config, programs: [List<Instruction>; 2]) -> Rig {
  Rig { programs, replay: Replay(config, [true, true], keeps_tallies: true, Tuning {}) }
}

fn Rig.advance(edit self, goal: Goal) -> Progress {
  var pipe = Pipeline()
  loop {
    progress = @replay.advance(goal, Inputs { programs: @programs, traces: @traces }, edit pipe)
    if progress is not :needs_trace(_, _) { return progress }
    for at in 0..2 { @traces[at].extend(@tracers[at].run(@programs[at], 700)) }
  }
}

fn Core.has_reached(self, goal: Goal) -> Bool {
  @cycles() >= goal.cycle or Thread.all.any(thread => {
    @jobs[Int(thread)].counters.issued >= goal.issued[Int(thread)]
      or (goal.finished[Int(thread)] and @has_finished(thread))
  })
}

fn expect_core_timing(seed: Int) {
  var rng = random.new(u64(seed))
  config = random_slow_config(edit rng, Policy.all[seed % 3])
  programs = [random_loop(edit rng, 1 + rng.below(150)), random_loop(edit rng, 1 + rng.below(150))]
  expect_same_stops(config, programs, edit rng)
}

fn expect_same_stops(config: Config, programs: [List<Instruction>; 2], edit rng: random.Rng) {
  var core = Core(config, programs[0], programs[1]), rig = Rig(config, programs)
  while not core.is_idle() {
    goal = Goal {
      cycle: core.cycles() + rng.below(2000),
      issued: per_thread(job => core.jobs[Int(job)].counters.issued + rng.below(1000)),
      finished: [not core.has_finished(:urgent), not core.has_finished(:background)],
    }

    while not core.has_reached(goal) { _ = core.tick() }
    expect rig.advance(goal) == :arrived
    expect rig.replay.cursor.now == core.cycles()
    expect rig.replay.counters() == [core.jobs[0].counters, core.jobs[1].counters]
    expect Thread.all.all(t => rig.replay.cursor.has_finished(t) == core.has_finished(t))
  }
}

test "a replay stops where the core does, with the same counters" {
  set_time_limit(120s)
  for seed in 0..150 { expect_core_timing(seed) }
}

test "a replay stops where the core does if both threads' runs of one token end together" {
  set_time_limit(120s)
  for seed in 0..200 {
    var rng = random.new(u64(seed))
    config = Config { ..wide, policy: Policy.all[seed % 3], fetch_width: 1 + rng.below(4) }
    programs = per_thread(
      _ => program(
        "set r2, 4 / outer: set r1, {100 + rng.below(6)} / top: sub r1, r1, 1 / bne r1, r0, top /"
          + "sub r2, r2, 1 / bne r2, r0, outer / halt r0"
      )
    )

    expect_same_stops(config, programs, edit rng)
  }
}

test "an edge is counted rightly however often it's taken" {
  spin = program("top: jump top")
  var rig = Rig(wide, [spin, spin])
  expect rig.advance(Goal { cycle: 5_000_000 }) == :arrived
  expect rig.replay.memo.size < 10
  expect rig.replay.counters()[1]
    == Counters { issued: 2_499_999, entries_held: 2_500_000, passed_over: 2_500_000 }
}

test "a replay gives up if a miss is in flight for more writers than a token can name" {
  source = "load r2, r0, 8 / beq r2, r0, on / on: load r3, r0, 0 / set r1, 300 /"
    + "top: store r0, r0, 8 / sub r1, r1, 1 / bne r1, r0, top / load r3, r0, 0 / halt r3"
  var rig = Rig(wide, [program(source), []])
  expect rig.advance(Goal { finished: [true, false] }) == :gave_up
}

test "a replay is full once its edges, its states or its switches pass the limit" {
  var replay = Replay(wide, [true, true], keeps_tallies: false, Tuning { max_edges: 10 })
  growing = each(0..3)
  for n in 1..=11 {
    match growing {
      0 => _ = replay.memo.add(Edge { key: u64(n) }, [pipeline.Tally {}; 2])
      1 => replay.switches[(numbered(n), :urgent, 0)] = numbered(0)
      else => if n > 2 {
        // It began with two states.
        var pipe = Pipeline()
        _ = pipe.repeating(edit replay.states, replay.cursor.state, :urgent, u32(n))
      }
    }

    expect replay.is_full() == (n == 11)
  }
}
