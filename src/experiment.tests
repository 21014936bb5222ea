import ./arbiter { Policy }
import ./assembler
import ./waiting_queue { Limits }

// This core fetches one instruction a cycle, so fetch is all that the jobs compete for.
fn narrow(policy: Policy, urgent: Str, background: Str, max_cycles: Cycles = 1000) -> Experiment {
  Experiment {
    programs: [assembler.assemble(urgent), assembler.assemble(background)],
    config: Config {
      policy,
      limits: Limits { size: 8 },
      fetch_width: 1,
      issue_width: 2,
      miss_penalty: 100,
    },
    max_cycles,
  }
}

fn straight_line(size: Size) -> Text { "add r1, r1, 1\n".repeat(size - 1) + "halt r1" }

test "by turns, each job runs at half speed until the shorter one ends" {
  experiment = narrow(:turns, straight_line(300), straight_line(100))
  Results { overlap, together, alone } = experiment.run()
  expect overlap == experiment.overlap()
  expect overlap.cycles == 201
  expect overlap.shares.all(share => share.counters.issued == 100 and share.cycles_alone == 101)
  expect together.map(ending => ending.cycle) == [401, 201]
  expect alone.map(ending => ending.cycle) == [301, 101]
  expect together.map(ending => ending.status) == [:halted(299), :halted(99)]
  expect alone.map(ending => ending.status) == [:halted(299), :halted(99)]
}

test "priority can starve the background job" {
  results = narrow(:priority, straight_line(100), straight_line(100)).run()
  [urgent, background] = results.overlap.shares
  expect urgent.cycles_alone == results.overlap.cycles
  expect background.counters.issued == 0 and background.counters.passed_over == 100
  expect results.together.map(ending => ending.cycle) == [101, 201]
}

test "a job's own miss isn't blamed on the other" {
  overlap = narrow(:priority, "load r1, r0, 0\nhalt r1", straight_line(50)).overlap()
  expect overlap.cycles == 53 and overlap.shares[0].cycles_alone == 53
}

test "a job that never stops is cut off" {
  results = narrow(each(Policy.all), "halt r0", "top: jump top").run()
  expect results.together[0] == Ending { cycle: 2, status: :halted(0) }
  expect results.together[1] == Ending { cycle: 1000, status: :running }
  expect results.alone == results.together
}

test "a job has no answer until its halt has issued" {
  results = narrow(:turns, "load r1, r0, 0\nhalt r1", "halt r0", max_cycles: 50).run()
  expect results.together[0] == Ending { cycle: 50, status: :running }
}

test "a comparison tries each policy with each reservation" {
  experiment = narrow(:turns, straight_line(40), "top: div r1, r1, 1\njump top")
  trials = experiment.compare()
  expect trials.map(trial => (trial.config.policy, Int(trial.config.limits.reserved[0])))
    == Policy.all.flat_map(policy => [0, 1, 2, 4, 6, 7].map(entries => (policy, entries)))
  for trial in trials {
    expect trial.overlap == Experiment { ..experiment, config: trial.config }.run().overlap
  }
}
