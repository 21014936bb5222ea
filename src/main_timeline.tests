// The command `timeline`, through the real main.
import server/scenarios { CommandResult, run_command, write_file }
import ./main { small, three_hops, with_tool, write_jobs }

test "timeline draws each cycle, or just those that are asked for" with scenarios {
  expected = """
    U urgent, b background, _ reserved and empty, . free

        cycle  issue  fetch  queue
            1  ..     UUU.   UUU_
            2  U.     b...   UU.b
            3  b.     U...   UUU_
            4  ..     b...   UUUb
            5  b.     b...   UUUb
            6  b.     ....   UUU_
            7  UU     U...   UU._
            8  UU     ....   ..._
    Both jobs had ended by cycle 8.

    """
  command = "timeline clog.s hop.s {small} --reserve-background 1"
  lines = expected.lines()
  with_tool(() => {
    expect run_command(command) == CommandResult { stdout: expected }
    expect run_command("{command} --from 4 --count 2").stdout.lines() == lines[..3] + lines[6..8]
    expect run_command("{command} --from 99").stdout.lines() == lines[..3] + lines[11..]
  })
}

test "timeline shows ties alternating under fewest-waiting" with scenarios {
  stdout = """
    U urgent, b background, _ reserved and empty, . free

        cycle  issue  fetch  queue
            1  ....   U...   U...
            2  U...   b...   ...b
            3  b...   U...   U...
            4  U...   b...   ...b
            5  b...   U...   U...
            6  U...   b...   ...b
            7  b...   U...   U...
            8  U...   b...   ...b
            9  b...   ....   ....
    Both jobs had ended by cycle 9.

    """
  with_tool(() => {
    write_jobs(three_hops, three_hops)
    expect run_command("timeline u.s b.s --policy fewest-waiting --queue 4")
      == CommandResult { stdout }
  })
}

test "timeline shows a miss filling the queue up to the other's reservation" with scenarios {
  stdout = """
    U urgent, b background, _ reserved and empty, . free

        cycle  issue  fetch  queue
            3  b.     U...   U__..bbb
            4  U.     bb..   ___bbbbb
            5  ..     U...   U__bbbbb
            6  U.     U...   U__bbbbb
            7  U.     ....   ___bbbbb
            8  ..     ....   ___bbbbb
            9  ..     ....   ___bbbbb
           10  ..     ....   ___bbbbb
           11  ..     ....   ___bbbbb
           12  bb     b...   ___.bbbb

    """
  background = "load r1, r0, 0 / add r2, r1, 1 / add r3, r1, 2 / add r4, r1, 3 / "
    + "add r5, r1, 4 / add r6, r1, 5 / halt r6"
  options = "--queue 8 --reserve-urgent 3 --reserve-background 1 --miss-penalty 6 --issue-width 2"
  with_tool(() => {
    write_jobs(three_hops, background)
    expect run_command("timeline u.s b.s {options} --from 3 --count 10") == CommandResult { stdout }
  })
}

test "timeline reports a fault, if it draws that far" with scenarios {
  with_tool(() => {
    write_file("zero.s", "div r1, r1, 0")
    expect run_command("timeline hop.s zero.s --count 1").exit_code == 0
    expect run_command("timeline hop.s zero.s").exit_code == 1
  })
}
