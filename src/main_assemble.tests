// The command `assemble`, through the real main.
import server/scenarios { CommandResult, read_file, read_file_bytes, run_command, write_file }
import ./bytecode
import ./main { refusal, small, with_tool }

test "a byte program runs as its assembly does" with scenarios {
  with_tool(() => {
    expect run_command("assemble clog.s -o clog.smt") == CommandResult {}
    expect read_file_bytes("clog.smt")?.size == 4 + 5 * 8
    expect run_command("run clog.smt hop.s {small}") == run_command("run clog.s hop.s {small}")
  })
}

test "assemble doesn't overwrite its source, or save a program with a mistake" with scenarios {
  with_tool(() => {
    expect run_command("assemble hop.s -o ./hop.s") == refusal("hop.s: --out would overwrite it")
    write_file("x", "jump y")
    expect run_command("assemble x -o x.smt") == refusal("x: line 1: there's no label 'y'")
    expect read_file_bytes("x.smt") is none
  })
}

test "assemble refuses its two files swapped, and changes neither" with scenarios {
  with_tool(() => {
    source = "add r1, r1, 1\nhalt r1\n"
    write_file("u.s", source)
    expect run_command("assemble u.s -o u.smt") == CommandResult {}
    bytes = read_file_bytes("u.smt")

    expect run_command("assemble u.smt -o u.s") == refusal("u.smt: it's already a byte program")
    expect read_file("u.s") == source and read_file_bytes("u.smt") == bytes

    // Another output wouldn't help, so that isn't given as the reason.
    expect run_command("assemble u.smt -o u.smt") == refusal("u.smt: it's already a byte program")

    // A damaged byte program isn't text either.
    write_file("u.smt", concat([bytecode.magic, "a"]))
    expect run_command("assemble u.smt -o u.s") == refusal("u.smt: it's already a byte program")
    expect read_file("u.s") == source
  })
}
