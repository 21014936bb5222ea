import ./samples { program }

fn run(source: Str) -> Status {
  code = program(source)
  var machine = Machine()
  while machine.status is :running { _ = machine.step(code) }
  machine.status
}

fn compute(mnemonic: Str, a: Int, b: Int) -> Status {
  from_number = run("set r1, {a} / {mnemonic} r3, r1, {b} / halt r3")
  expect run("set r1, {a} / set r2, {b} / {mnemonic} r3, r1, r2 / halt r3") == from_number
  from_number
}

test compute {
  "add", -1, 3          => :halted(2)
  "sub", 1, 2           => :halted(0xFFFF_FFFF)
  "mul", 0x8000_0001, 6 => :halted(6)
  "div", -1, 2          => :halted(0x7FFF_FFFF)
  "and", 12, 10         => :halted(8)
  "or", 12, 10          => :halted(14)
  "xor", 12, 10         => :halted(6)
  "shl", 3, 31          => :halted(0x8000_0000)
  "shl", 3, 33          => :halted(6)
  "shr", -1, 60         => :halted(15)
}

fn is_taken(mnemonic: Str, a: Int, b: Int) -> Bool {
  run("set r1, {a} / set r2, {b} / {mnemonic} r1, r2, end / set r3, 1 / end: halt r3") == :halted(0)
}

test "branches compare unsigned words" {
  (a, b) = (each(0, 1, 0xFFFF_FFFF), each(0, 1, 0xFFFF_FFFF))
  expect is_taken("beq", a, b) == (a == b)
  expect is_taken("bne", a, b) == (a != b)
  expect is_taken("blt", a, b) == (a < b)
}

test "a loop adds up 1 to 100" {
  expect run("set r1, 100 / top: add r2, r2, r1 / sub r1, r1, 1 / bne r1, r0, top / halt r2")
    == :halted(5050)
}

test run {
  "set r0, 5 / halt r0"                 => :halted(0)
  "jump end / set r1, 1 / end: halt r1" => :halted(0)
  "set r1, 7 / store r1, r1, -1 / load r2, r0, 6 / halt r2" => :halted(7)
  "load r1, r0, 65535 / halt r1"        => :halted(0)
  "load r1, r0, 65536"                  => :faulted(0, :bad_address(65536))
  "store r1, r0, 65536"                 => :faulted(0, :bad_address(65536))
  "set r1, 1 / div r1, r1, r0"          => :faulted(1, :division_by_zero)
  "set r1, 1"                           => :faulted(1, :no_instruction)
  ""                                    => :faulted(0, :no_instruction)
}
