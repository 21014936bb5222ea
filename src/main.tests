// These tests run the real main on a simulated machine. This file has what the commands share, and
// each has its own tests in a file such as main_run.tests.
import server/scenarios { CommandResult, run_command, write_file }

// The core whose timing core.tests works out by hand.
pub const small = "--queue 4 --issue-width 2 --miss-penalty 2"

pub const three_hops = "jump a / a: jump b / b: jump c / c: halt r0"
pub const late_fault = "set r1, 30 / loop: sub r1, r1, 1 / bne r1, r0, loop / div r2, r2, r1"

// Runs the scene on a new machine, which has the programs hop.s and clog.s.
pub fn with_tool(scene: fn()) {
  scenarios.run(main, autostart: false, () => {
    write_file("hop.s", "jump a\na: jump b\nb: halt r0")
    write_file("clog.s", "load r1, r0, 0\n" + "or r2, r1, 7\n".repeat(3) + "halt r1")
    scene()
  })
}

// Takes assembly whose lines are separated by slashes, and saves it as u.s and b.s.
pub fn write_jobs(urgent: Str, background: Str) {
  write_file("u.s", urgent.replace("/", "\n"))
  write_file("b.s", background.replace("/", "\n"))
}

pub fn refusal(message: Str) -> CommandResult {
  CommandResult { exit_code: 2, stderr: "smt: {message}\n" }
}

pub fn words_of(result: CommandResult) -> Text { result.stdout.words().list().join(" ") }

test "bad files and options are refused" with scenarios {
  with_tool(() => {
    expect run_command("run hop.s x") == refusal("\"x\": no such file or folder")
    write_file("x", "\nfly")
    expect run_command("run hop.s x") == refusal("x: line 2: there's no instruction 'fly'")
    write_file("x", "set r1, 1\njump nowhere\n")
    expect run_command("run hop.s x") == refusal("x: line 2: there's no label 'nowhere'")
    write_file("x", concat([bytecode.magic, "a"]))
    expect run_command("run hop.s x") == refusal("x: the instruction at byte 4 is incomplete")
    write_file("x", [0xFF])
    expect run_command("run hop.s x") == refusal("x: it's neither a byte program nor UTF-8 text")

    for reserved in ["--reserve-urgent 32", "--reserve-urgent 20 --reserve-background 13"] {
      expect run_command("run hop.s hop.s {reserved}")
        == refusal("the reserved entries have to fit in --queue, and leave each job one")
    }

    for option in ["--queue 0", "--issue-width 0", "--fetch-width 17", "--cycles 0", "--policy x"] {
      expect run_command("run hop.s hop.s {option}").exit_code == 2
    }
  })
}

test "a file of zeros is refused in a line that can be read" with scenarios {
  with_tool(() => {
    write_file("x", List.filled(100_000, u8(0)))
    result = run_command("run hop.s x")
    expect result.exit_code == 2 and result.stderr.size < 400
    expect result.stderr.starts_with("smt: x: line 1: there's no instruction '\\x00")
  })
}

test "the largest --cycles, and a jump to the last address, crash nothing" with scenarios {
  with_tool(() => {
    write_file("far.smt", bytecode.encode([Instruction { opcode: :jump, number: 0xFFFF_FFFF }]))
    result = run_command("{each("run", "compare")} far.smt clog.s --cycles {Int.max_value()}")
    expect result.exit_code == 1
    expect result.stderr.contains("at instruction 4294967295: that's past the end of its program")
  })
}
