// The report that `run` prints, with a column for each job.
import unicode
import ./core { Config }
import ./experiment { Ending, Results }
import ./report { cycles_text, factor_text, hardware_line, ratio, share_slowdown }

pub fn run_text(config: Config, results: Results) -> Text {
  Results { overlap, counters, together, alone } = results
  rows: List<List<Text>> = [
    ["While both ran", "urgent", "background"],
    row("slowdown", at => factor_text(share_slowdown(overlap.shares[at], overlap.cycles))),
    row("cycles", _ => overlap.cycles.with_commas()),
    row("cycles for that work alone", at => overlap.shares[at].cycles_alone.with_commas()),
    row("instructions issued", at => counters[at].issued.with_commas()),
    row(
      "average queue entries",
      at => ratio(counters[at].entries_held, overlap.cycles).to_fixed(1),
    ),
    row("had no room in the queue", at => percent(counters[at].shut_out, overlap.cycles)),
    row("lost fetch to the other", at => percent(counters[at].passed_over, overlap.cycles)),
    ["", "", ""],
    ["The whole job", "", ""],
    row("slowdown", at => factor_text(whole_slowdown(together[at], alone[at]))),
    row("cycles together", at => ending_text(together[at])),
    row("cycles alone", at => ending_text(alone[at])),
    row("answer together", at => answer_text(together[at])),
    row("answer alone", at => answer_text(alone[at])),
  ]

  "{hardware_line(config)}\n{sharing_line(config)}\n\n"
    + unicode.format_table(rows, [:left, :right, :right])
}

fn sharing_line(config: Config) -> Text {
  [urgent, background] = config.limits.reserved
  "Policy: {config.policy.title}. Reserved entries: {urgent} urgent, {background} background"
}

fn row(title: Str, cell: fn(Int) -> Text) -> List<Text> { ["  {title}", cell(0), cell(1)] }

fn whole_slowdown(together: Ending, alone: Ending) -> F64? {
  if together.is_cut_off() or alone.is_cut_off() { return none }
  ratio(together.cycle, alone.cycle)
}

fn ending_text(ending: Ending) -> Text { cycles_text(ending.cycle, ending.is_cut_off()) }

fn answer_text(ending: Ending) -> Text {
  match ending.status {
    :running => "unfinished"
    :halted(answer) => "{answer}"
    :faulted(index, _) => "fault at {index}"
  }
}

fn percent(part: Int, whole: Int) -> Text { "{(100.0 * ratio(part, whole)).to_fixed(1)}%" }
