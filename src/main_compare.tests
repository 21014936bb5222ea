// The command `compare`, through the real main.
import server/scenarios { CommandResult, run_command, write_file }
import ./main { late_fault, three_hops, with_tool, words_of, write_jobs }

test "compare prints a chart" with scenarios {
  // With one entry, the jobs either take turns or one is shut out.
  expected = """
    Core: fetch width 4, issue width 4, queue 1, miss penalty 200
    Slowdown while both ran, by the queue entries reserved for the urgent job
    (#### is a doubling)

    policy          reserved  cycles  urgent      background

    turns                  0       6   1.50x  ##       2.00x  ####

    fewest-waiting         0       6   1.50x  ##       2.00x  ####

    priority               0       4   1.00x               -  issued nothing

    """
  with_tool(() => {
    expect run_command("compare hop.s hop.s --queue 1") == CommandResult { stdout: expected }
  })
}

test "compare gives each row's cycles, and marks the rows that were cut off" with scenarios {
  whole = """
    Core: fetch width 4, issue width 4, queue 2, miss penalty 200
    Slowdown while both ran, by the queue entries reserved for the urgent job
    (#### is a doubling)

    policy          reserved  cycles  urgent        background

    turns                  0     808   1.33x  ##         1.99x  ####
    turns                  1     808   1.33x  ##         1.99x  ####

    fewest-waiting         0   1,208   1.99x  ####       1.50x  ##
    fewest-waiting         1   1,208   1.99x  ####       1.50x  ##

    priority               0     607   1.00x           121.40x  ################>
    priority               1     607   1.00x           121.40x  ################>

    """
  cut_off = """
    Core: fetch width 4, issue width 4, queue 2, miss penalty 200
    Slowdown while both ran, by the queue entries reserved for the urgent job
    (#### is a doubling)

    policy          reserved    cycles  urgent        background

    turns                  0  over 607   1.33x  ##         2.00x  ####
    turns                  1  over 607   1.33x  ##         2.00x  ####

    fewest-waiting         0  over 607   2.00x  ####       1.50x  ##
    fewest-waiting         1  over 607   2.00x  ####       1.50x  ##

    priority               0       607   1.00x           121.40x  ################>
    priority               1       607   1.00x           121.40x  ################>

    Rows marked "over" were cut off by --cycles.

    """
  with_tool(() => {
    write_file("u.s", "set r2, 400\nloop: sub r2, r2, 1\nbne r2, r0, loop\nhalt r2")
    write_file("b.s", "top: jump top")
    expect run_command("compare u.s b.s --queue 2") == CommandResult { stdout: whole }
    expect run_command("compare u.s b.s --queue 2 --cycles 607")
      == CommandResult { stdout: cut_off }
  })
}

test "compare says if a fault ended its trials" with scenarios {
  with_tool(() => {
    write_file("empty.s", "")
    result = run_command("compare empty.s hop.s --queue 1")
    expect result.exit_code == 1
    expect result.stderr
      == "smt: the urgent job faulted at instruction 0: that's past the end of its program\n"
  })
}

test "compare reports a fault that only its later trials get to" with scenarios {
  with_tool(() => {
    // By turns, the background job ends first.
    write_file("late.s", "jump a\na: jump b\nb: jump c\nc: load r1, r0, 65536")
    expect words_of(run_command("run late.s hop.s --cycles 7"))
      .contains("answer together unfinished 0")
    result = run_command("compare late.s hop.s")
    expect result.exit_code == 1
    expect result.stderr
      == "smt: the urgent job faulted at instruction 3: the address 65536 is outside its memory\n"
  })
}

test "compare says nothing of a fault that comes after the other job's end" with scenarios {
  stdout = """
    Core: fetch width 4, issue width 4, queue 2, miss penalty 200
    Slowdown while both ran, by the queue entries reserved for the urgent job
    (#### is a doubling)

    policy          reserved  cycles  urgent       background

    turns                  0       8   1.60x  ###       1.60x  ###
    turns                  1       8   1.60x  ###       2.00x  ####

    fewest-waiting         0       7   1.40x  ##        1.75x  ###
    fewest-waiting         1       8   1.60x  ###       2.00x  ####

    priority               0       5   1.00x                -  issued nothing
    priority               1       5   1.00x                -  issued nothing

    """
  with_tool(() => {
    write_jobs(three_hops, late_fault)
    expect run_command("compare u.s b.s --queue 2") == CommandResult { stdout }
  })
}
