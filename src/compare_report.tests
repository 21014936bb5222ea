// These tests read back the charts that are printed for random jobs.
import random
import ./experiment { Experiment }
import ./plain_experiment { plain_overlap }
import ./report { cells_of }
import ./samples { random_config, random_loop }
import ./thread { per_thread }

// A row was cut off just if both jobs would have run on, given more cycles.
fn plain_cycles_cell(setup: Experiment) -> Text {
  cycles = plain_overlap(Experiment { ..setup, max_cycles: setup.max_cycles + 1 }).cycles
  if cycles > setup.max_cycles {
    "over {setup.max_cycles.with_commas()}"
  } else {
    cycles.with_commas()
  }
}

test "a chart has each row's cycles, and marks just the rows that were cut off" {
  set_time_limit(120s)
  var has_mixed_chart = false
  for seed in 0..60 {
    var rng = random.new(u64(seed))
    var setup = Experiment {
      programs: per_thread(_ => random_loop(edit rng, 1 + rng.below(99))),
      config: random_config(edit rng, :turns),
      max_cycles: 3000,
    }

    // The limit is the last cycle of one of the rows, or next to it.
    uncut = setup.compare()
    setup.max_cycles = max(uncut[rng.below(uncut.size)].overlap.cycles - 1 + rng.below(3), 1)

    trials = setup.compare()
    expected = trials.map(trial => plain_cycles_cell(Experiment { ..setup, config: trial.config }))
    chart = comparison_text(setup.config, trials)
    expect chart.lines().filter_map(line => cells_of(line).get(2)) == ["cycles"] + expected

    cut_off = expected.count(cell => cell.starts_with("over"))
    expect chart.ends_with("\n\nRows marked \"over\" were cut off by --cycles.\n") == (cut_off > 0)
    if 0 < cut_off < trials.size { has_mixed_chart = true }
  }

  expect has_mixed_chart
}
