// The text that the commands print.
import unicode
import ./core { Config }
import ./experiment { Ending, Results, Share, Trial }
import ./latency { Latencies }
import ./machine { Fault }
import ./sweep { Outcome, ServiceTrial, Sweep }
import ./target

pub fn run_text(config: Config, results: Results) -> Text {
  Results { overlap, counters, together, alone } = results
  rows: List<List<Text>> = [
    ["While both ran", "urgent", "background"],
    row("slowdown", at => factor_text(share_slowdown(overlap.shares[at], overlap.cycles))),
    row("cycles", _ => overlap.cycles.with_commas()),
    row("cycles for that work alone", at => overlap.shares[at].cycles_alone.with_commas()),
    row("instructions issued", at => counters[at].issued.with_commas()),
    row(
      "average queue entries",
      at => ratio(counters[at].entries_held, overlap.cycles).to_fixed(1),
    ),
    row("had no room in the queue", at => percent(counters[at].shut_out, overlap.cycles)),
    row("lost fetch to the other", at => percent(counters[at].passed_over, overlap.cycles)),
    ["", "", ""],
    ["The whole job", "", ""],
    row("slowdown", at => factor_text(whole_slowdown(together[at], alone[at]))),
    row("cycles together", at => ending_text(together[at])),
    row("cycles alone", at => ending_text(alone[at])),
    row("answer together", at => answer_text(together[at])),
    row("answer alone", at => answer_text(alone[at])),
  ]

  "{hardware_line(config)}\n{sharing_line(config)}\n\n"
    + unicode.format_table(rows, [:left, :right, :right])
}

pub fn comparison_text(config: Config, trials: [Trial]) -> Text {
  var rows: List<List<Text>> = [["policy", "reserved", "cycles", "urgent", "", "background", ""]]
  for of_one_policy in trials.chunks_by(trial => trial.config.policy) {
    rows.push([])
    for trial in of_one_policy { rows.push(chart_row(trial)) }
  }

  has_cutoff = trials.any(trial => trial.overlap.is_cut_off())
  "{hardware_line(config)}\n"
    + "Slowdown while both ran, by the queue entries reserved for the urgent job\n"
    + "({"#".repeat(marks_per_doubling)} is a doubling)\n\n"
    + unicode.format_table(rows, [:left, :right, :right, :right, :left, :right, :left])
    + if has_cutoff { "\nRows marked \"over\" were cut off by --cycles.\n" } else { "" }
}

fn chart_row(trial: Trial) -> List<Text> {
  Trial { config, overlap } = trial
  cycles = cycles_text(overlap.cycles, overlap.is_cut_off())
  var cells: List<Text> = [config.policy.title, "{config.limits.reserved[0]}", cycles]
  for share in overlap.shares {
    factor = share_slowdown(share, overlap.cycles)
    cells.extend([factor_text(factor), bar(factor)])
  }

  cells
}

// A row's remarks are printed in this order.
table Remark         | text: Str {
  background_faulted | "background faulted"
  cut_off            | "cut off by --cycles"
  too_short          | "too short to measure"
}

data Row { policy: Text, reserved: Text, outcome: Outcome, slowdown: F64?, remarks: List<Remark> }

pub fn sweep_text(config: Config, sweep: Sweep, max_p99: Int?) -> Text {
  var rows: List<List<Text>> = [
    ["policy", "reserved", "served", "median", "p99", "worst", "background", "answer"],
    alone_row(sweep.alone).cells(),
  ]

  for trial in sweep.trials { rows.push(trial_row(sweep, trial).cells()) }

  "{hardware_line(config)}\n"
    + "Requests: {sweep.requests.with_commas()}. "
    + "Reserved for the background job: {config.limits.reserved[1]}\n"
    + "{warmup_line(sweep)}\n"
    + unicode.format_table(rows, [:left, :right, :right, :right, :right, :right, :right, :right])
    + if max_p99 is some(cycles) { "\nBest: {best_text(sweep, cycles)}\n" } else { "" }
}

fn warmup_line(sweep: Sweep) -> Text {
  if sweep.warmup == 0 { return "" }
  "Warm-up: through cycle {sweep.warmup.with_commas()}. "
    + "Requests after it: {sweep.measured.with_commas()}\n"
}

fn best_text(sweep: Sweep, max_p99: Int) -> Text {
  match target.best(sweep, max_p99) {
    :setting(at) => {
      config = sweep.trials[at].config
      "{config.policy.title}, reserved {config.limits.reserved[0]}"
    }
    :no_setting => "none"
    :unknown => "unknown"
  }
}

// There's no background job, so there's no slowdown or fault of one to remark on.
fn alone_row(outcome: Outcome) -> Row {
  remarks: List<Remark> = if outcome.is_cut_off() { [:cut_off] } else { [] }
  Row { policy: "alone", reserved: "-", outcome, slowdown: none, remarks }
}

fn trial_row(sweep: Sweep, trial: ServiceTrial) -> Row {
  ServiceTrial { config, outcome, cycles, background } = trial
  Row {
    policy: config.policy.title,
    reserved: "{config.limits.reserved[0]}",
    outcome,
    slowdown: if sweep.is_too_short(trial) { none } else { share_slowdown(background, cycles) },
    remarks: Remark.all.filter(remark => match remark {
      :background_faulted => trial.has_background_fault()
      :cut_off => outcome.is_cut_off()
      :too_short => sweep.is_too_short(trial)
    }),
  }
}

fn Row.cells(self) -> List<Text> {
  Latencies { median, p99, worst } = @outcome.latencies
  [
    @policy,
    @reserved,
    @outcome.served.with_commas(),
    latency_text(median),
    latency_text(p99),
    latency_text(worst),
    factor_text(@slowdown),
    @outcome.answer.map(answer => "{answer}") else "-",
    @remarks.map(remark => remark.text).join(", "),
  ]
}

fn latency_text(latency: Int?) -> Text { latency.map(cycles => cycles.with_commas()) else "-" }

const marks_per_doubling = 4
const longest_bar = 16

fn bar(slowdown: F64?) -> Text {
  factor = slowdown else return "issued nothing"
  marks = (F64(marks_per_doubling) * factor.log2()).round()
  drawn = "#".repeat(marks.to_int_clamped(0, longest_bar))
  if marks > F64(longest_bar) { "{drawn}>" } else { drawn }
}

test bar {
  0.9    => ""
  1.0    => ""
  2.0    => "####"
  16.0   => "################"
  1000.0 => "################>"
  none   => "issued nothing"
}

pub fn fault_text(fault: Fault) -> Text {
  match fault {
    :division_by_zero => "it divided by zero"
    :bad_address(address) => "the address {address} is outside its memory"
    :no_instruction => "that's past the end of its program"
  }
}

fn hardware_line(config: Config) -> Text {
  "Core: fetch width {config.fetch_width}, issue width {config.issue_width}, "
    + "queue {config.limits.size}, miss penalty {config.miss_penalty}"
}

fn sharing_line(config: Config) -> Text {
  [urgent, background] = config.limits.reserved
  "Policy: {config.policy.title}. Reserved entries: {urgent} urgent, {background} background"
}

fn row(title: Str, cell: fn(Int) -> Text) -> List<Text> { ["  {title}", cell(0), cell(1)] }

// A job that issued nothing has no speed to compare.
fn share_slowdown(share: Share, cycles: Int) -> F64? {
  if share.issued == 0 { none } else { ratio(cycles, share.cycles_alone) }
}

fn whole_slowdown(together: Ending, alone: Ending) -> F64? {
  if together.is_cut_off() or alone.is_cut_off() { return none }
  ratio(together.cycle, alone.cycle)
}

fn factor_text(factor: F64?) -> Text { factor.map(known => "{known.to_fixed(2)}x") else "-" }

fn ending_text(ending: Ending) -> Text { cycles_text(ending.cycle, ending.is_cut_off()) }

fn cycles_text(cycles: Int, is_cut_off: Bool) -> Text {
  count = cycles.with_commas()
  if is_cut_off { "over {count}" } else { count }
}

fn answer_text(ending: Ending) -> Text {
  match ending.status {
    :running => "unfinished"
    :halted(answer) => "{answer}"
    :faulted(index, _) => "fault at {index}"
  }
}

fn ratio(part: Int, whole: Int) -> F64 { F64(part) / F64(whole) }
fn percent(part: Int, whole: Int) -> Text { "{(100.0 * ratio(part, whole)).to_fixed(1)}%" }
