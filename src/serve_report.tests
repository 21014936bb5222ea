// These tests read back the reports that are printed for random jobs.
import random
import ./arbiter { Policy }
import ./plain_service { PlainService, plain_trial, plain_trial_alone }
import ./report { cells_of }
import ./samples { arriving, random_arrivals, random_config, random_handler }
import ./workload { Workload }

data ServedRow { slowdown: Text, remarks: List<Text> }

// The first row is `alone`.
fn served_rows(report: Str) -> List<ServedRow> {
  report.split_text("\n\n").list()[1].lines()[1..].map(line => {
    cells = cells_of(line)
    remarks = cells[8..].flat_map(cell => cell.split_text(", ").map(remark => "{remark}"))
    ServedRow { slowdown: cells[6], remarks }
  })
}

// The last request, and often the cutoff, come about as long after the warm-up as a slowdown needs.
fn random_workload(seed: Int) -> Workload {
  var rng = random.new(u64(seed))
  config = random_config(edit rng, :turns)
  warmup = rng.below(3) * rng.below(100)
  enough = warmup + 10 * config.miss_penalty + 200
  last = enough - rng.below(30)
  earlier = random_arrivals(edit rng).cycles.filter(at => at <= last).map(at => "{at} ")
  Workload {
    programs: [random_handler(edit rng), random_handler(edit rng)],
    arrivals: arriving("{earlier.join("")}{last}"),
    configs: Policy.all.map(policy => Config { ..config, policy }),
    max_cycles: [warmup + 1 + rng.below(200), enough - 2 + rng.below(5), 5000][rng.below(3)],
    warmup,
  }
}

// Each row's trial on the plain service, with `alone` first.
fn plain_rows(workload: Workload) -> List<PlainService> {
  Workload { programs, configs, max_cycles, .. } = workload
  [plain_trial_alone(workload)]
    + configs.map(config => plain_trial(workload, config, programs[1], max_cycles))
}

test "a row is too short just if a warm-up leaves it too few cycles, and then has no slowdown" {
  set_time_limit(120s)
  var margins = Set<Int>()
  for seed in 0..300 {
    workload = random_workload(seed)
    sweep = workload.serve()
    rows = served_rows(sweep_text(workload.configs[0], sweep, none))
    expect not rows[0].remarks.has("too short to measure")
    for at, trial in sweep.trials {
      margin = trial.cycles - 10 * trial.config.miss_penalty - 200
      is_too_short = workload.warmup > 0 and margin < 0
      expect rows[1 + at].remarks.has("too short to measure") == is_too_short
      expect (rows[1 + at].slowdown == "-") == (is_too_short or trial.background.issued == 0)
      if workload.warmup > 0 { margins.add(margin) }
    }
  }

  expect margins.has(-1) and margins.has(0)
}

test "just the rows whose background job faulted say so, and any of them leaves the best unknown" {
  set_time_limit(120s)
  var counts = Set<Int>()
  for seed in 0..300 {
    workload = random_workload(seed)
    report = sweep_text(workload.configs[0], workload.serve(), max_p99: 1000)
    faults = plain_rows(workload).map(plain => plain.fault(1) is not none)
    expect served_rows(report).map(row => row.remarks.has("background faulted")) == faults
    if faults.has(true) { expect report.ends_with("\nBest: unknown\n") }
    counts.add(faults.count(has_fault => has_fault))
  }

  // It has faulted in no row, in all three and in only some.
  expect counts.has(0) and counts.has(3) and counts.size > 2
}

test "just the rows that would have run on, given more cycles, say that they were cut off" {
  set_time_limit(120s)
  var has_mixed_report = false, has_last_cycle_fault = false
  for seed in 0..300 {
    var rng = random.new(u64(seed)), workload = Workload { ..random_workload(seed), warmup: 0 }
    uncut = plain_rows(Workload { ..workload, max_cycles: Int.max_value() })

    // The limit is often the last cycle of one of the rows, or next to it.
    chosen = uncut[rng.below(uncut.size)]
    if seed % 4 != 0 {
      workload.max_cycles = max(chosen.core.cycle - 1 + rng.below(3), 1)
    }

    rows = served_rows(sweep_text(workload.configs[0], workload.serve(), none))
    expected = uncut.map(plain => plain.core.cycle > workload.max_cycles)
    expect rows.map(row => row.remarks.has("cut off by --cycles")) == expected
    if expected.has(true) and expected.has(false) { has_mixed_report = true }
    if chosen.fault(0)?.0 == workload.max_cycles { has_last_cycle_fault = true }
  }

  expect has_mixed_report and has_last_cycle_fault
}
