// The command `serve`, through the real main.
import server/scenarios { CommandResult, run_command, write_file }
import ./main { refusal, with_tool, words_of, write_jobs }

pub const counter = "add r1, r1, 1 / halt r1"
pub const spinner = "top: jump top"

// Takes assembly whose lines are separated by slashes, and arrivals that are separated by spaces.
pub fn run_serve(urgent: Str, background: Str, cycles: Str, options: Str) -> CommandResult {
  write_jobs(urgent, background)
  write_file("arrivals", cycles.replace(" ", "\n"))
  run_command("serve u.s b.s arrivals {options}")
}

// Returns the policy and the reservation in each row below `alone`.
fn settings_tried(options: Str) -> List<Text> {
  rows = run_serve(counter, spinner, "1", options).stdout.lines()
  rows[5..].map(row => row.words().list()[..2].join(" "))
}

test "serve prints a report" with scenarios {
  expected = """
    Core: fetch width 4, issue width 4, queue 32, miss penalty 200
    Requests: 3. Reserved for the background job: 0

    policy    reserved  served  median  p99  worst  background  answer
    alone            -       3       3    6      6           -       3
    priority         0       3       3    6      6       1.16x       3

    """
  with_tool(() => {
    expect run_serve(counter, spinner, "5 5 20", "--policy priority --reserve-urgent 0")
      == CommandResult { stdout: expected }
  })
}

test "counts have commas, and answers don't" with scenarios {
  with_tool(() => {
    options = "--policy priority --reserve-urgent 0 --fetch-width 2 --issue-width 3"
    report = words_of(run_serve(counter, spinner, "1 ".repeat(1000), options))
    expect report.starts_with("Core: fetch width 2, issue width 3, queue 32, miss penalty 200")
    expect report.contains("Requests: 1,000.")
    expect report.contains("alone - 1,000 1,500 2,970 3,000 - 1000 priority")
  })
}

test "serve tries the settings that were asked for, if they fit" with scenarios {
  with_tool(() => {
    expect settings_tried("--queue 2")
      == ["turns 0", "turns 1", "fewest-waiting 0", "fewest-waiting 1", "priority 0", "priority 1"]
    expect settings_tried("--reserve-urgent 5") == ["turns 5", "fewest-waiting 5", "priority 5"]
    expect settings_tried("--policy turns --reserve-background 24")
      == ["turns 0", "turns 4", "turns 8"]

    for reserved in [
      "--reserve-urgent 32",
      "--reserve-background 32",
      "--reserve-urgent 20 --reserve-background 13",
    ] {
      expect run_serve(counter, spinner, "1", reserved)
        == refusal("the reserved entries have to fit in --queue, and leave each job one")
    }
  })
}

test "serve refuses bad arrivals, by their file and line" with scenarios {
  with_tool(() => {
    expect run_serve(counter, spinner, "10  30 20", "--cycles 9")
      == refusal("arrivals: line 4: the arrival is earlier than the one before")
    expect run_serve(counter, spinner, " ", "--cycles 9") == refusal("arrivals: it has no requests")
    expect run_command("serve u.s b.s x") == refusal("\"x\": no such file or folder")
  })
}

test "requests that are cut off rank last" with scenarios {
  expected = """
    Core: fetch width 4, issue width 4, queue 8, miss penalty 200
    Requests: 5. Reserved for the background job: 3

    policy          reserved  served  median  p99  worst  background  answer
    alone                  -       4       3    -      -           -       4  cut off by --cycles
    fewest-waiting         0       3       4    -      -       1.14x       3  cut off by --cycles
    fewest-waiting         1       3       4    -      -       1.14x       3  cut off by --cycles
    fewest-waiting         2       3       4    -      -       1.14x       3  cut off by --cycles
    fewest-waiting         4       3       4    -      -       1.14x       3  cut off by --cycles

    Best: none

    """
  options = "--queue 8 --policy fewest-waiting --reserve-background 3 --cycles 32 --target 1000"
  with_tool(() => {
    expect run_serve(counter, spinner, "1 10 20 30 500", options)
      == CommandResult { stdout: expected }
  })
}

test "a request that faults ends each trial" with scenarios {
  stdout = """
    Core: fetch width 4, issue width 4, queue 32, miss penalty 200
    Requests: 4. Reserved for the background job: 0

    policy          reserved  served  median  p99  worst  background  answer
    alone                  -       2       4    -      -           -       2
    turns                  2       2       4    -      -       1.03x       2
    fewest-waiting         2       2       5    -      -       1.03x       2
    priority               2       2       4    -      -       1.03x       2

    """
  stderr = "smt: the urgent job faulted at instruction 2: it divided by zero\n"
  handler = "add r1, r1, 1 / sub r2, r1, 3 / div r3, r1, r2 / halt r1"
  with_tool(() => {
    expect run_serve(handler, spinner, "1 50 100 150", "--reserve-urgent 2")
      == CommandResult { exit_code: 1, stdout, stderr }
  })
}

test "serve reports a fault that only some rows get to" with scenarios {
  with_tool(() => {
    // Beside the other job, the division is fetched a cycle later.
    alone = run_serve("jump a / a: div r1, r1, 0", spinner, "1", "--policy turns --cycles 3")
    expect alone.exit_code == 1
    expect alone.stderr == "smt: the urgent job faulted at instruction 1: it divided by zero\n"

    // Priority keeps the background job from ever being fetched.
    starved = run_serve(spinner, "div r1, r1, 0", "1", "--policy priority --cycles 9")
    expect starved.exit_code == 0
      and words_of(starved).ends_with("priority 28 0 - - - - - cut off by --cycles")
    expect run_serve(spinner, "div r1, r1, 0", "1", "--cycles 9").stderr
      == "smt: the background job faulted at instruction 0: it divided by zero\n"
  })
}

test "the requests go on after the background job faults, but no setting is best" with scenarios {
  expected = """
    Core: fetch width 4, issue width 4, queue 32, miss penalty 200
    Requests: 3. Reserved for the background job: 0

    policy  reserved  served  median  p99  worst  background  answer
    alone          -       3       3    3      3           -       3
    turns          0       3       3    3      3       1.25x       3  background faulted

    Best: unknown

    """
  background = "add r1, r1, 1 / sub r2, r1, 2 / div r3, r1, r2 / halt r0"
  stderr = "smt: the background job faulted at instruction 2: it divided by zero\n"
  options = "--policy turns --reserve-urgent 0 --target 100"
  with_tool(() => {
    expect run_serve(counter, background, "1 6 40", options)
      == CommandResult { exit_code: 1, stdout: expected, stderr }
  })
}

test "rows whose background job faulted say so, and leave the best unknown" with scenarios {
  // The last setting only slows the background job too much for it to get to its fault.
  stdout = """
    Core: fetch width 4, issue width 4, queue 4, miss penalty 200
    Requests: 3. Reserved for the background job: 0

    policy    reserved  served  median  p99  worst  background  answer
    alone            -       3       3    3      3           -       3
    priority         0       3       3    3      3       1.02x       3  background faulted
    priority         1       3       3    3      3       1.02x       3  background faulted
    priority         2       3       3    3      3       1.48x       3  background faulted
    priority         3       3       3    3      3       2.52x       3

    Best: unknown

    """
  stderr = "smt: the background job faulted at instruction 6: it divided by zero\n"
  background = "set r2, 60 / top: add r3, r3, 1 / add r4, r4, 1 / add r5, r5, 1 / "
    + "sub r2, r2, 1 / bne r2, r0, top / div r1, r1, r0"
  with_tool(() => {
    expect run_serve(counter, background, "1 50 200", "--queue 4 --policy priority --target 100")
      == CommandResult { exit_code: 1, stdout, stderr }
  })
}

test "serve finds the least reservation that protects requests from a scan" with scenarios {
  expected = """
    Core: fetch width 4, issue width 4, queue 32, miss penalty 100
    Requests: 120. Reserved for the background job: 0

    policy          reserved  served  median  p99  worst  background   answer
    alone                  -     120      13  115    120           -  1244988
    turns                  0     120      62  243    260       1.02x  1244988
    turns                  4     120      13  115    120       1.10x  1244988
    turns                  8     120      13  115    120       1.34x  1244988
    turns                 16     120      13  115    120       1.82x  1244988
    turns                 24     120      13  115    120       3.65x  1244988
    turns                 28     120      13  115    120       5.47x  1244988
    fewest-waiting         0     120      31  175    184       1.03x  1244988
    fewest-waiting         4     120      13  115    120       1.11x  1244988
    fewest-waiting         8     120      13  115    120       1.34x  1244988
    fewest-waiting        16     120      13  115    120       1.82x  1244988
    fewest-waiting        24     120      13  115    120       3.65x  1244988
    fewest-waiting        28     120      13  115    120       5.47x  1244988
    priority               0     120      31  175    184       1.03x  1244988
    priority               4     120      13  115    120       1.11x  1244988
    priority               8     120      13  115    120       1.34x  1244988
    priority              16     120      13  115    120       1.82x  1244988
    priority              24     120      13  115    120       3.65x  1244988
    priority              28     120      13  115    120       5.47x  1244988

    Best: turns, reserved 4

    """
  handler = "add r1, r1, 1 / and r2, r1, 7 / load r3, r2, 0 / add r3, r3, r1 / "
    + "store r3, r2, 0 / mul r4, r3, 31 / xor r4, r4, r1 / add r5, r5, r4 / halt r5"
  scan = "set r1, 0 / set r2, 2048 / next: load r4, r1, 0 / shr r5, r4, 3 / "
    + "xor r5, r5, r4 / add r15, r15, r5 / add r1, r1, 8 / blt r1, r2, next / halt r15"
  cycles = "17 23 53 63 67 97 247 343 429 444 490 509 520 526 540 697 802 900 996 1008 "
    + "1030 1089 1167 1282 1409 1414 1469 1535 1577 1588 1626 1631 1794 1914 1961 "
    + "1982 2125 2175 2303 2416 2458 2490 2544 2577 2587 2608 2708 2710 2712 2771 "
    + "2790 2835 2873 2898 3252 3265 3296 3309 3369 3388 3414 3496 3519 3568 3708 "
    + "3714 3717 3732 3818 3875 3891 3915 3926 3962 3964 4035 4170 4355 4434 4626 "
    + "4627 4647 4849 4938 4969 5141 5199 5301 5321 5333 5368 5376 5404 5599 5623 "
    + "5623 5625 5636 5727 5754 5774 5780 6020 6053 6066 6069 6072 6083 6150 6159 "
    + "6161 6201 6218 6580 6587 6632 6721 6752 7015 7053"
  options = "--miss-penalty 100 --target 150"
  with_tool(() => {
    expect run_serve(handler, scan, cycles, options) == CommandResult { stdout: expected }
  })
}

test "the best setting is found by its unrounded slowdown" with scenarios {
  expected = """
    Core: fetch width 4, issue width 4, queue 32, miss penalty 50
    Requests: 3. Reserved for the background job: 0

    policy          reserved  served  median  p99  worst  background  answer
    alone                  -       3       2   54     54           -       0
    turns                  0       3       2   54     54       1.03x       0
    fewest-waiting         0       3       3   54     54       1.03x       0
    priority               0       3       2   54     54       1.03x       0

    Best: fewest-waiting, reserved 0

    """
  handler = "add r1, r2, 1 / load r2, r0, 0 / halt r0"
  options = "--reserve-urgent 0 --miss-penalty 50 --target 54"
  with_tool(() => {
    expect run_serve(handler, spinner, "1 2 100", options) == CommandResult { stdout: expected }
  })
}

test "no setting is best if none meets the target" with scenarios {
  expected = """
    Core: fetch width 4, issue width 4, queue 32, miss penalty 1000
    Requests: 4. Reserved for the background job: 0

    policy  reserved  served  median    p99  worst  background  answer
    alone          -       4      12  1,006  1,006           -      20
    turns          4       4      12  1,006  1,006       1.00x      20

    Best: none

    """
  handler = "load r2, r0, 0 / add r2, r2, 5 / store r2, r0, 0 / halt r2"
  options = "--policy turns --reserve-urgent 4 --miss-penalty 1000 --target 1005"
  with_tool(() => {
    expect run_serve(handler, "halt r0", "1 300 1500 1500", options)
      == CommandResult { stdout: expected }
  })
}

test "a target is at least 1 cycle" with scenarios {
  with_tool(() => {
    expect run_serve(counter, spinner, "1", "--target 0").exit_code == 2
    expect run_serve(counter, spinner, "1", "--target 1").stdout.ends_with("\n\nBest: none\n")
  })
}
