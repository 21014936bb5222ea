import random
import ./arbiter { Policy }
import ./core { Core, Counters }
import ./samples { random_program, random_slow_config }
import ./tracer { Tracer }

// Runs segments of random lengths, and compares the core's counters after each whole cycle.
fn expect_core_timing(seed: Int) {
  var rng = random.new(u64(seed))
  config = random_slow_config(edit rng, Policy.all[seed % 3])
  programs = [random_program(edit rng), random_program(edit rng)]
  var tokens = programs.map(code => {
    var tracer = Tracer()
    tracer.run(code, 5000)
      .flat_map(s => s.tokens + List.filled(s.repeats, s.final_token()))
      .reversed()
  })

  var core = Core(config, programs[0], programs[1])
  var pipeline = Pipeline(), states = States(config), counters = [Counters {}; 2]
  var state = states.first([true, true]), now = 0, returning = Set<Int>()
  while now < 400 and not core.is_idle() {
    asker = [Phase.urgent_asks, :background_asks].find(phase(state))
    token = if asker is some(at) { tokens[at].pop() else 0 } else { 0 }
    window = List.filled_by(horizon, n => Int(returning.has(now + n + 1)) << n).sum()
    question = Question { from: state, token, returning: u16(window) }
    segment = pipeline.run(edit states, programs, question, rng.below(horizon + 1))
      else panic("a writer was too far back")

    for n in 0..horizon {
      if (segment.sent >> n) % 2 == 1 { returning.add(now + n + 1 + config.miss_penalty) }
    }

    for at, tally in segment.tallies {
      counters[at].issued += segment.issued[at]
      counters[at].entries_held += tally.entries_held
      counters[at].shut_out += tally.shut_out
      counters[at].passed_over += tally.passed_over
    }

    (state, now) = (segment.to, now + segment.cycles)
    if phase(state) is not :cycle_ended { continue }
    while core.cycles() < now { _ = core.tick() }
    for thread in Thread.all {
      expect counters[Int(thread)] == core.jobs[Int(thread)].counters
      expect (state & finished_bit(thread) != 0) == core.has_finished(thread)
    }
  }
}

test "the timing is the core's, wherever the state is saved" {
  for seed in 0..300 { expect_core_timing(seed) }
}
