// The option `--warmup` of `serve`, through the real main.
import server/scenarios { CommandResult, run_command }
import ./main { refusal, with_tool, words_of }
import ./main_serve { counter, run_serve, spinner }

test "a warm-up leaves out the request that finds the cache cold, unless it's 0" with scenarios {
  warm = """
    Core: fetch width 4, issue width 4, queue 32, miss penalty 200
    Requests: 4. Reserved for the background job: 0
    Warm-up: through cycle 1,000. Requests after it: 3

    policy    reserved  served  median  p99  worst  background  answer
    alone            -       4       6   12     12           -      20
    priority         4       4       6   12     12       1.00x      20

    Best: priority, reserved 4

    """
  cold = """
    Core: fetch width 4, issue width 4, queue 32, miss penalty 200
    Requests: 4. Reserved for the background job: 0

    policy    reserved  served  median  p99  worst  background  answer
    alone            -       4       6  206    206           -      20
    priority         4       4       6  206    206       1.00x      20

    Best: none

    """
  handler = "load r2, r0, 0 / add r2, r2, 5 / store r2, r0, 0 / halt r2"
  options = "--policy priority --reserve-urgent 4 --target 20"
  cycles = "1 1500 1500 4000"
  with_tool(() => {
    expect run_serve(handler, spinner, cycles, "{options} --warmup 1000")
      == CommandResult { stdout: warm }
    expect run_serve(handler, spinner, cycles, "{options} --warmup 0")
      == CommandResult { stdout: cold }
    expect run_serve(handler, spinner, cycles, options) == CommandResult { stdout: cold }
  })
}

test "a request that arrives in the warm-up's last cycle isn't measured" with scenarios {
  stdout = """
    Core: fetch width 4, issue width 4, queue 32, miss penalty 200
    Requests: 5. Reserved for the background job: 0
    Warm-up: through cycle 400. Requests after it: 4

    policy  reserved  served  median  p99  worst  background  answer
    alone          -       5       3    9      9           -       5
    turns          0       5       3    9      9       1.00x       5

    """
  options = "--policy turns --reserve-urgent 0 --warmup 400"
  with_tool(() => {
    expect run_serve(counter, spinner, "400 410 410 410 3000", options) == CommandResult { stdout }
  })
}

test "an idle warm-up doesn't dilute the background job's slowdown" with scenarios {
  stdout = """
    Core: fetch width 4, issue width 4, queue 32, miss penalty 200
    Requests: 2. Reserved for the background job: 0
    Warm-up: through cycle 5,000. Requests after it: 2

    policy  reserved  served  median    p99  worst  background  answer
    alone          -       2     909  1,818  1,818           -       2
    turns          0       2   1,807  3,614  3,614       1.99x       2

    """
  handler = "set r2, 900 / loop: sub r2, r2, 1 / bne r2, r0, loop / add r1, r1, 1 / halt r1"
  options = "--policy turns --reserve-urgent 0 --warmup 5000"
  with_tool(() => {
    expect run_serve(handler, spinner, "5001 5001", options) == CommandResult { stdout }
  })
}

test "the number of measured requests has commas" with scenarios {
  with_tool(() => {
    report = run_serve(counter, spinner, "1 " + "2 ".repeat(1000), "--cycles 9 --warmup 1").stdout
    expect report.lines()[2] == "Warm-up: through cycle 1. Requests after it: 1,000"
  })
}

test "a slowdown over too few cycles isn't shown, and leaves the best unknown" with scenarios {
  // This penalty needs 300 cycles. Two of the trials end in cycle 1,302, and the other in 1,304.
  short = """
    Core: fetch width 4, issue width 4, queue 32, miss penalty 10
    Requests: 3. Reserved for the background job: 0
    Warm-up: through cycle 1,003. Requests after it: 2

    policy          reserved  served  median  p99  worst  background  answer
    alone                  -       3       3    6      6           -       3
    turns                  0       3       3    6      6           -       3  too short to measure
    fewest-waiting         0       3       4    8      8       1.01x       3
    priority               0       3       3    6      6           -       3  too short to measure

    Best: unknown

    """
  enough = """
    Core: fetch width 4, issue width 4, queue 32, miss penalty 10
    Requests: 3. Reserved for the background job: 0
    Warm-up: through cycle 1,002. Requests after it: 2

    policy          reserved  served  median  p99  worst  background  answer
    alone                  -       3       3    6      6           -       3
    turns                  0       3       3    6      6       1.01x       3
    fewest-waiting         0       3       4    8      8       1.01x       3
    priority               0       3       3    6      6       1.01x       3

    Best: fewest-waiting, reserved 0

    """
  options = "--reserve-urgent 0 --miss-penalty 10 --target 100"
  with_tool(() => {
    expect run_serve(counter, spinner, "5 1297 1297", "{options} --warmup 1003")
      == CommandResult { stdout: short }
    expect run_serve(counter, spinner, "5 1297 1297", "{options} --warmup 1002")
      == CommandResult { stdout: enough }
  })
}

test "measured requests that are cut off rank last" with scenarios {
  stdout = """
    Core: fetch width 4, issue width 4, queue 32, miss penalty 200
    Requests: 6. Reserved for the background job: 0
    Warm-up: through cycle 1,000. Requests after it: 3

    policy  reserved  served  median  p99  worst  background  answer
    alone          -       5       6    -      -           -       5  cut off by --cycles
    turns          0       5       6    -      -       1.00x       5  cut off by --cycles

    Best: none

    """
  options = "--policy turns --reserve-urgent 0 --cycles 5000 --target 50 --warmup 1000"
  with_tool(() => {
    expect run_serve(counter, spinner, "5 6 7 2000 2000 9000", options) == CommandResult { stdout }
  })
}

test "rows that ran out of cycles say so, between the other remarks" with scenarios {
  stdout = """
    Core: fetch width 4, issue width 4, queue 32, miss penalty 200
    Requests: 3. Reserved for the background job: 0
    Warm-up: through cycle 10. Requests after it: 2

    policy  reserved  served  median  p99  worst  background  answer
    alone          -       2       3    -      -           -       2  cut off by --cycles
    turns          0       2       3    -      -           -       2  background faulted, cut off by --cycles, too short to measure

    """
  stderr = "smt: the background job faulted at instruction 0: it divided by zero\n"
  options = "--policy turns --reserve-urgent 0 --cycles 500 --warmup 10"
  with_tool(() => {
    expect run_serve(counter, "div r1, r1, r0", "1 20 1700000000000", options)
      == CommandResult { exit_code: 1, stdout, stderr }
  })
}

test "a request that faults in the warm-up leaves no figures" with scenarios {
  stdout = """
    Core: fetch width 4, issue width 4, queue 32, miss penalty 200
    Requests: 5. Reserved for the background job: 0
    Warm-up: through cycle 1,000. Requests after it: 1

    policy  reserved  served  median  p99  worst  background  answer
    alone          -       3       -    -      -           -       3
    turns          0       3       -    -      -           -       3  too short to measure

    Best: none

    """
  stderr = "smt: the urgent job faulted at instruction 2: it divided by zero\n"
  handler = "add r1, r1, 1 / sub r2, r1, 4 / div r3, r1, r2 / halt r1"
  options = "--policy turns --reserve-urgent 0 --target 500 --warmup 1000"
  with_tool(() => {
    expect run_serve(handler, spinner, "1 50 100 150 2000", options)
      == CommandResult { exit_code: 1, stdout, stderr }
  })
}

test "a fault in the warm-up still rules a setting out" with scenarios {
  with_tool(() => {
    options = "--policy turns --reserve-urgent 0 --target 100 --warmup 50"
    result = run_serve(counter, "div r1, r1, 0", "1 60", options)
    expect result.exit_code == 1
      and words_of(result)
        .ends_with("turns 0 2 3 3 3 - 2 background faulted, too short to measure Best: unknown")
  })
}

test "a warm-up has to leave a cycle and a request to measure" with scenarios {
  with_tool(() => {
    expect run_serve(counter, spinner, "5 20", "--warmup 20")
      == refusal("arrivals: no request arrives after --warmup")
    expect run_serve(counter, spinner, "5 200", "--cycles 100 --warmup 100")
      == refusal("--warmup has to be less than --cycles")
    expect run_serve(counter, spinner, "5 100", "--cycles 100 --warmup 99").exit_code == 0

    for option in ["--warmup -1", "--warmup=-1", "--warmup x", "--warmup {Int.max_value()}0"] {
      result = run_serve(counter, spinner, "5 20", option)
      expect result.exit_code == 2 and result.stdout == "" and result.stderr.contains("--warmup")
    }
  })
}

test "only serve takes a warm-up" with scenarios {
  with_tool(() => {
    expect run_command("{each("run", "compare", "timeline")} hop.s hop.s --warmup 1").exit_code == 2
  })
}
