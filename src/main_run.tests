// The command `run`, through the real main.
import random
import server/scenarios { CommandResult, run_command, write_file }
import ./arbiter { Policy }
import ./bytecode
import ./main { late_fault, small, with_tool, words_of, write_jobs }
import ./report { cells_of }
import ./samples { random_program }
import ./thread { Thread }

// Returns the index of the fault that any of a report's answers shows for the job.
fn fault_shown(report: Str, job: Thread) -> Text? {
  for line in report.lines().filter(line => line.starts_with("  answer")) {
    if cells_of(line)[1 + Int(job)].strip_prefix("fault at ") is some(index) { return index }
  }

  none
}

test "run prints a report" with scenarios {
  expected = """
    Core: fetch width 4, issue width 2, queue 4, miss penalty 2
    Policy: turns. Reserved entries: 0 urgent, 0 background

    While both ran                urgent  background
      slowdown                     1.00x       4.00x
      cycles                           8           8
      cycles for that work alone       8           2
      instructions issued              5           1
      average queue entries          3.1         0.5
      had no room in the queue      0.0%       37.5%
      lost fetch to the other      12.5%       25.0%

    The whole job
      slowdown                     1.00x       2.25x
      cycles together                  8           9
      cycles alone                     8           4
      answer together                  0           0
      answer alone                     0           0

    """
  with_tool(() => {
    expect run_command("run clog.s hop.s {small}") == CommandResult { stdout: expected }
  })
}

test "run reports on a byte program beside assembly, with reservations" with scenarios {
  stdout = """
    Core: fetch width 4, issue width 4, queue 16, miss penalty 50
    Policy: fewest-waiting. Reserved entries: 6 urgent, 2 background

    While both ran                  urgent  background
      slowdown                       1.01x       2.04x
      cycles                         2,427       2,427
      cycles for that work alone     2,403       1,188
      instructions issued            3,602         854
      average queue entries            7.9         7.9
      had no room in the queue        0.7%        0.9%
      lost fetch to the other        15.8%       83.2%

    The whole job
      slowdown                       1.01x       1.74x
      cycles together                2,427       6,273
      cycles alone                   2,403       3,599
      answer together             69378060     1046528
      answer alone                69378060     1046528

    """
  urgent = "set r1, 600 / next: mul r2, r2, 5 / add r2, r2, r1 / and r3, r2, 7 / "
    + "store r2, r3, 0 / sub r1, r1, 1 / bne r1, r0, next / halt r2"
  background = "set r2, 4096 / next: load r4, r1, 0 / xor r5, r4, r1 / add r15, r15, r5 / "
    + "add r1, r1, 8 / blt r1, r2, next / halt r15"
  options = "--policy fewest-waiting --reserve-urgent 6 --reserve-background 2 "
    + "--queue 16 --miss-penalty 50"
  with_tool(() => {
    write_jobs(urgent, background)
    expect run_command("assemble u.s -o u.smt") == CommandResult {}
    expect run_command("run u.smt b.s {options}") == CommandResult { stdout }
  })
}

test "each option reaches the core" with scenarios {
  policy = each("turns", "fewest-waiting", "priority")
  options = "--policy {policy} --reserve-urgent 5 --reserve-background 6 --queue 20 "
    + "--fetch-width 2 --issue-width 3 --miss-penalty 7"
  with_tool(() => {
    expect run_command("run hop.s hop.s {options}").stdout.lines()[..2] == [
      "Core: fetch width 2, issue width 3, queue 20, miss penalty 7",
      "Policy: {policy}. Reserved entries: 5 urgent, 6 background",
    ]
  })
}

test "a job that's cut off or faults has no answer" with scenarios {
  with_tool(() => {
    write_file("spin.s", "top: jump top")
    write_file("zero.s", "set r1, 1\ndiv r1, r1, 0")
    result = run_command("run spin.s zero.s --cycles 1000")
    expect result.exit_code == 1
    expect result.stderr == "smt: the background job faulted at instruction 1: it divided by zero\n"
    words = result.stdout.words().list().join(" ")
    expect words.contains("slowdown - 1.33x cycles together over 1,000 4")
    expect words.contains("answer together unfinished fault at 1")
  })
}

test "a job may be cut off beside the other, and yet finish alone" with scenarios {
  with_tool(() => {
    write_file("spin.s", "top: jump top")
    report = words_of(run_command("run spin.s hop.s --policy priority --cycles 50"))
    expect report.contains("The whole job slowdown - - cycles together over 50 over 50")
    expect report.ends_with("answer together unfinished unfinished answer alone unfinished 0")
  })
}

test "run reports a fault that a job only gets to alone" with scenarios {
  with_tool(() => {
    write_file("spin.s", "top: jump top")
    write_file("zero.s", "set r1, 1\ndiv r1, r1, 0")
    result = run_command("run spin.s zero.s --policy priority --cycles 1000")
    expect words_of(result).ends_with("unfinished unfinished answer alone unfinished fault at 1")
    expect result.exit_code == 1
    expect result.stderr == "smt: the background job faulted at instruction 1: it divided by zero\n"
  })
}

test "a starved job has no slowdown, and its run alone is still shown" with scenarios {
  stdout = """
    Core: fetch width 4, issue width 4, queue 32, miss penalty 200
    Policy: priority. Reserved entries: 0 urgent, 0 background

    While both ran                    urgent  background
      slowdown                         1.00x           -
      cycles                           1,000       1,000
      cycles for that work alone       1,000           1
      instructions issued                999           0
      average queue entries              1.0         0.0
      had no room in the queue          0.0%        0.0%
      lost fetch to the other           0.0%      100.0%

    The whole job
      slowdown                             -           -
      cycles together             over 1,000  over 1,000
      cycles alone                over 1,000          38
      answer together             unfinished  unfinished
      answer alone                unfinished  fault at 3

    """
  stderr = "smt: the background job faulted at instruction 3: it divided by zero\n"
  with_tool(() => {
    write_jobs("top: jump top", late_fault)
    expect run_command("run u.s b.s --policy priority --cycles 1000")
      == CommandResult { exit_code: 1, stdout, stderr }
  })
}

test "run explains each fault that it shows, once, and exits with 1 just then" with scenarios {
  set_time_limit(120s)
  with_tool(() => {
    for seed in 0..150 {
      var rng = random.new(u64(seed))
      for job in Thread.all {
        write_file("{job.name}", bytecode.encode(random_program(edit rng)))
      }

      options = "--policy {Policy.all[seed % 3].title} --cycles {1 + rng.below(40)} {small}"
      result = run_command("run urgent background {options}")
      expected = Thread.all.filter_map(job => {
        "smt: the {job.name} job faulted at instruction {try fault_shown(result.stdout, job)}"
      })

      expect result.stderr.lines().map(line => "{line.cut_last(':').0}") == expected
      expect result.exit_code == u8(Int(not expected.is_empty()))
    }
  })
}
