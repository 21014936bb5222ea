import random
import ./arbiter { Policy }
import ./core { Core, Counters }
import ./samples {
  program, random_large_config, random_program, random_slow_config, random_wide_loop,
}
import ./trace
import ./tracer { Tracer }

const largest = Config {
  policy: :turns,
  limits: Limits { size: 256 },
  fetch_width: 16,
  issue_width: 16,
  miss_penalty: 1000,
}

// Runs segments of random lengths, and compares the core's counters after each whole cycle.
fn expect_core_timing(
  config: Config,
  programs: [List<Instruction>; 2],
  cycles: Int,
  edit rng: random.Rng,
) {
  var tokens = programs.map(code => {
    var tracer = Tracer()
    trace.expand(tracer.run(code, 5000)).reversed()
  })

  var core = Core(config, programs[0], programs[1])
  var pipeline = Pipeline(), states = States(config), counters = [Counters {}; 2]
  var state = states.first([true, true]), now = 0, returning = Set<Int>()
  while now < cycles and not core.is_idle() {
    asker = [Phase.urgent_asks, :background_asks].find(state.phase())
    token = if asker is some(at) { tokens[at].pop() else 0 } else { 0 }
    window = List.filled_by(horizon, n => Int(returning.has(now + n + 1)) << n).sum()
    question = Question { from: state, token, returning: u16(window) }
    segment = pipeline.run(edit states, programs, question, rng.below(horizon + 1))
      else panic("a writer was too far back")

    for n in 0..horizon {
      if (segment.sent >> n) % 2 == 1 { returning.add(now + n + 1 + config.miss_penalty) }
    }

    for at, tally in segment.tallies {
      counters[at].issued += segment.issued[at]
      counters[at].entries_held += tally.entries_held
      counters[at].shut_out += tally.shut_out
      counters[at].passed_over += tally.passed_over
    }

    (state, now) = (segment.to, now + segment.cycles)

    // The saved backlogs are the ops that the saved lanes have waiting.
    var restored = Pipeline()
    restored.load(states, state, returning: 0)
    expect [0, 1].all(at => restored.front.queue.backlogs[at] == restored.lanes[at].waiting_count)

    if state.phase() is not :cycle_ended { continue }
    while core.cycles() < now { _ = core.tick() }
    for thread in Thread.all {
      expect counters[Int(thread)] == core.jobs[Int(thread)].counters
      expect state.has_finished(thread) == core.has_finished(thread)
    }
  }
}

test "the timing is the core's, wherever the state is saved" {
  for seed in 0..300 {
    var rng = random.new(u64(seed))
    config = random_slow_config(edit rng, Policy.all[seed % 3])
    expect_core_timing(config, [random_program(edit rng), random_program(edit rng)], 400, edit rng)
  }
}

test "the timing is the core's on cores of every size" {
  set_time_limit(120s)
  for seed in 0..60 {
    var rng = random.new(u64(seed))
    config = random_large_config(edit rng, Policy.all[seed % 3])
    programs = [random_wide_loop(edit rng, 6), random_wide_loop(edit rng, 6)]
    expect_core_timing(config, programs, 3000, edit rng)
  }
}

test "the timing is the core's with a miss away for every cache slot of both threads" {
  source = List.filled_by(300, n => "load r{1 + n % 15}, r0, {8 * n} /").join("") + "halt r1"
  config = Config { ..largest, policy: each(Policy.all), issue_width: each(1, 16) }

  var rng = random.new(1)
  expect_core_timing(config, [program(source), program(source)], 4000, edit rng)
}

// The urgent thread first fills most of the queue behind a miss. Then 16 divisions pass through the
// rest of it in each cycle, and each stays in the lane for 20.
test "the timing is the core's with the most ops that a lane and a segment can have" {
  source = "load r1, r0, 0 /"
    + "add r2, r1, 1 /".repeat(230)
    + each("div r3, r0, 1 /", "set r3, 1 /").repeat(900)
  config = Config { ..largest, policy: :priority }

  for seed in 0..10 {
    var rng = random.new(u64(seed))
    expect_core_timing(config, [program(source + "halt r2"), []], 1100, edit rng)
  }
}
