import random
import ./machine { Machine }
import ./samples { program, random_program }

fn tokens(source: Str) -> List<Token> {
  var tracer = Tracer()
  trace.expand(tracer.run(program(source), 1000))
}

test "a token ends at a branch that leads back" {
  expect tokens("set r1, 3 / top: beq r1, r0, top / sub r1, r1, 1 / bne r1, r0, top / halt r0")
    == [0b101 << 24, 0b101 << 24, 0b100 << 24, token.stop]
}

test "a token ends when it's full" {
  expect tokens("div r1, r1, 1 /".repeat(8) + "div r1, r1, 0")
    == [0b1000_0000 << 24, 0b10 << 24, token.stop]
}

test "an access says whether it missed, and names its slot's last writer" {
  expect tokens("load r1, r0, 0 / store r1, r0, 1 / load r1, r0, 2 / load r1, r0, 1024")
    == [token.pack(0b1100, 0xFF_FE_00), token.pack(0b11, 253), token.stop]
}

test "a loop with no outcomes still uses up the budget" { expect tokens("top: jump top") == [] }

fn expect_same_end(code: [Instruction], budget: Int) {
  var machine = Machine(), tracer = Tracer()
  for _ in 0..2000 {
    if machine.status is :running { _ = machine.step(code) }
    if tracer.status is :running { _ = tracer.run(code, budget) }
  }

  if machine.status is not :running { expect tracer.status == machine.status }
}

test "a program ends as it does on the plain machine, wherever it's paused" {
  for seed in 0..300 {
    var rng = random.new(u64(seed))
    expect_same_end(random_program(edit rng), budget: 1 + rng.below(9))
  }
}
