// The command `timeline`, through the real main.
import server/scenarios { CommandResult, run_command, write_file }
import ./main { small, with_tool }

test "timeline draws each cycle, or just those that are asked for" with scenarios {
  expected = """
    U urgent, b background, _ reserved and empty, . free

        cycle  issue  fetch  queue
            1  ..     UUU.   UUU_
            2  U.     b...   UU.b
            3  b.     U...   UUU_
            4  ..     b...   UUUb
            5  b.     b...   UUUb
            6  b.     ....   UUU_
            7  UU     U...   UU._
            8  UU     ....   ..._
    Both jobs had ended by cycle 8.

    """
  command = "timeline clog.s hop.s {small} --reserve-background 1"
  lines = expected.lines()
  with_tool(() => {
    expect run_command(command) == CommandResult { stdout: expected }
    expect run_command("{command} --from 4 --count 2").stdout.lines() == lines[..3] + lines[6..8]
    expect run_command("{command} --from 99").stdout.lines() == lines[..3] + lines[11..]
  })
}

test "timeline reports a fault, if it draws that far" with scenarios {
  with_tool(() => {
    write_file("zero.s", "div r1, r1, 0")
    expect run_command("timeline hop.s zero.s --count 1").exit_code == 0
    expect run_command("timeline hop.s zero.s").exit_code == 1
  })
}
