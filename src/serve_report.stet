// The report that `serve` prints, with a row for the requests alone and one for each trial.
import unicode
import ./core { Config }
import ./latency { Latencies }
import ./report { factor_text, hardware_line, share_slowdown }
import ./sweep { Outcome, ServiceTrial, Sweep }
import ./target

// A row's remarks are printed in this order.
table Remark         | text: Str {
  background_faulted | "background faulted"
  cut_off            | "cut off by --cycles"
  too_short          | "too short to measure"
}

data Row { policy: Text, reserved: Text, outcome: Outcome, slowdown: F64?, remarks: List<Remark> }

pub fn sweep_text(config: Config, sweep: Sweep, max_p99: Int?) -> Text {
  var rows: List<List<Text>> = [
    ["policy", "reserved", "served", "median", "p99", "worst", "background", "answer"],
    alone_row(sweep.alone).cells(),
  ]

  for trial in sweep.trials { rows.push(trial_row(sweep, trial).cells()) }

  "{hardware_line(config)}\n"
    + "Requests: {sweep.requests.with_commas()}. "
    + "Reserved for the background job: {config.limits.reserved[1]}\n"
    + "{warmup_line(sweep)}\n"
    + unicode.format_table(rows, [:left, :right, :right, :right, :right, :right, :right, :right])
    + if max_p99 is some(cycles) { "\nBest: {best_text(sweep, cycles)}\n" } else { "" }
}

fn warmup_line(sweep: Sweep) -> Text {
  if sweep.warmup == 0 { return "" }
  "Warm-up: through cycle {sweep.warmup.with_commas()}. "
    + "Requests after it: {sweep.measured.with_commas()}\n"
}

fn best_text(sweep: Sweep, max_p99: Int) -> Text {
  match target.best(sweep, max_p99) {
    :setting(at) => {
      config = sweep.trials[at].config
      "{config.policy.title}, reserved {config.limits.reserved[0]}"
    }
    :no_setting => "none"
    :unknown => "unknown"
  }
}

// There's no background job, so there's no slowdown or fault of one to remark on.
fn alone_row(outcome: Outcome) -> Row {
  remarks: List<Remark> = if outcome.is_cut_off() { [:cut_off] } else { [] }
  Row { policy: "alone", reserved: "-", outcome, slowdown: none, remarks }
}

fn trial_row(sweep: Sweep, trial: ServiceTrial) -> Row {
  ServiceTrial { config, outcome, cycles, background } = trial
  Row {
    policy: config.policy.title,
    reserved: "{config.limits.reserved[0]}",
    outcome,
    slowdown: if sweep.is_too_short(trial) { none } else { share_slowdown(background, cycles) },
    remarks: Remark.all.filter(remark => match remark {
      :background_faulted => trial.has_background_fault()
      :cut_off => outcome.is_cut_off()
      :too_short => sweep.is_too_short(trial)
    }),
  }
}

fn Row.cells(self) -> List<Text> {
  Latencies { median, p99, worst } = @outcome.latencies
  [
    @policy,
    @reserved,
    @outcome.served.with_commas(),
    latency_text(median),
    latency_text(p99),
    latency_text(worst),
    factor_text(@slowdown),
    @outcome.answer.map(answer => "{answer}") else "-",
    @remarks.map(remark => remark.text).join(", "),
  ]
}

fn latency_text(latency: Int?) -> Text { latency.map(cycles => cycles.with_commas()) else "-" }
