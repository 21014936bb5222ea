// The chart that `compare` prints, with a row for each trial.
import unicode
import ./core { Config }
import ./experiment { Trial }
import ./report { cycles_text, factor_text, hardware_line, share_slowdown }

const marks_per_doubling = 4
const longest_bar = 16

pub fn comparison_text(config: Config, trials: [Trial]) -> Text {
  var rows: List<List<Text>> = [["policy", "reserved", "cycles", "urgent", "", "background", ""]]
  for of_one_policy in trials.chunks_by(trial => trial.config.policy) {
    rows.push([])
    for trial in of_one_policy { rows.push(chart_row(trial)) }
  }

  has_cutoff = trials.any(trial => trial.overlap.is_cut_off())
  "{hardware_line(config)}\n"
    + "Slowdown while both ran, by the queue entries reserved for the urgent job\n"
    + "({"#".repeat(marks_per_doubling)} is a doubling)\n\n"
    + unicode.format_table(rows, [:left, :right, :right, :right, :left, :right, :left])
    + if has_cutoff { "\nRows marked \"over\" were cut off by --cycles.\n" } else { "" }
}

fn chart_row(trial: Trial) -> List<Text> {
  Trial { config, overlap } = trial
  cycles = cycles_text(overlap.cycles, overlap.is_cut_off())
  var cells: List<Text> = [config.policy.title, "{config.limits.reserved[0]}", cycles]
  for share in overlap.shares {
    factor = share_slowdown(share, overlap.cycles)
    cells.extend([factor_text(factor), bar(factor)])
  }

  cells
}

fn bar(slowdown: F64?) -> Text {
  factor = slowdown else return "issued nothing"
  marks = (F64(marks_per_doubling) * factor.log2()).round()
  drawn = "#".repeat(marks.to_int_clamped(0, longest_bar))
  if marks > F64(longest_bar) { "{drawn}>" } else { drawn }
}

test bar {
  0.9    => ""
  1.0    => ""
  2.0    => "####"
  16.0   => "################"
  1000.0 => "################>"
  none   => "issued nothing"
}
