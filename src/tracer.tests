import random
import ./machine { Machine }
import ./plain_trace { Auditor }
import ./samples { program, random_loop, random_program, random_tangle }

fn tokens(source: Str) -> List<Token> {
  var tracer = Tracer()
  trace.expand(tracer.run(program(source), 1000))
}

test "a token ends at a branch that leads back" {
  expect tokens("set r1, 3 / top: beq r1, r0, top / sub r1, r1, 1 / bne r1, r0, top / halt r0")
    == [0b101 << 24, 0b101 << 24, 0b100 << 24, token.stop]
}

test "a token ends when it's full" {
  expect tokens("div r1, r1, 1 /".repeat(8) + "div r1, r1, 0")
    == [0b1000_0000 << 24, 0b10 << 24, token.stop]
}

test "an access says whether it missed, and names its slot's last writer" {
  expect tokens("load r1, r0, 0 / store r1, r0, 1 / load r1, r0, 2 / load r1, r0, 1024")
    == [token.pack(0b1100, 0xFF_FE_00), token.pack(0b11, 253), token.stop]
}

test "a loop with no outcomes still uses up the budget" { expect tokens("top: jump top") == [] }

fn expect_same_end(code: [Instruction], budget: Int) {
  var machine = Machine(), tracer = Tracer()
  for _ in 0..2000 {
    if machine.status is :running { _ = machine.step(code) }
    if tracer.status is :running { _ = tracer.run(code, budget) }
  }

  if machine.status is not :running { expect tracer.status == machine.status }
}

test "a program ends as it does on the plain machine, wherever it's paused" {
  for seed in 0..300 {
    var rng = random.new(u64(seed))
    expect_same_end(random_program(edit rng), budget: 1 + rng.below(9))
  }
}

// Returns whether a kernel was used.
fn expect_interpreted_result(code: [Instruction]) -> Bool {
  var fast = Tracer(), plain = Tracer { skipping: Int.max_value() }
  while fast.status is :running { _ = fast.run(code, 20_000) }
  while plain.status is :running { _ = plain.run(code, 20_000) }
  expect fast.status == plain.status and fast.guest == plain.guest
  fast.kernels.any((_, kernel) => kernel is not none)
}

test "kernels leave the registers, the memory and the cache as the interpreter does" {
  set_time_limit(120s)
  with_kernels = List.filled_by(200, seed => seed).count(seed => {
    var rng = random.new(u64(seed))
    expect_interpreted_result(random_loop(edit rng, 250 + rng.below(600)))
  })

  expect with_kernels > 80
}

test "each way of carrying a value from pass to pass gives the interpreter's result" {
  body = each(
    "add r1, r1, r9 / shl r2, r2, 1 / sub r2, r9, r2 / add r3, r3, r1 / xor r4, r2, r4",
    "add r3, r1, r2 / add r1, r2, 0 / add r2, r3, 1",
    "add r2, r2, r1 / set r1, 5 / mul r3, r3, r3 / add r3, r3, r5",
    "and r6, r5, 15 / load r1, r6, 0 / add r1, r1, r5 / store r1, r6, 1 / xor r2, r2, r1",
    "and r6, r5, 3 / beq r6, r0, on / sub r1, r1, r5 / store r1, r5, 0 / on: load r2, r5, 1",
    "and r6, r5, 63 / load r1, r6, 0 / xor r1, r1, r5 / store r1, r6, 0 / add r2, r2, r1",
    "and r6, r5, 6 / beq r6, r0, on / load r1, r6, 0 / add r3, r1, 1 / store r3, r6, 0 / on:",
    "and r6, r5, 5 / beq r6, r0, on / add r1, r5, 9 / jump end / on: set r2, 4 / end:",
    "mul r6, r5, 100 / sub r6, r0, r6 / load r1, r6, 120000",
    "load r1, r5, 0 / bne r1, r0, top / set r2, 500 / beq r5, r2, out",
  )

  source = "set r9, 3 / set r5, 1200 / top: {body} / sub r5, r5, 1 / bne r5, r0, top / out: halt r1"
  expect expect_interpreted_result(program(source))
}

fn Auditor.expect_step_with(edit self, tracer: Tracer, stretches: [Stretch]) {
  for token in trace.expand(stretches) { @expect_token(token) }
  if tracer.status is :running {
    @expect_to_reach(tracer.program_counter, tracer.guest.registers)
  }

  expect tracer.status == @machine.status and tracer.guest.registers == @machine.registers
}

// Tries a kernel wherever the interpreter pauses, and returns how many passes those did.
fn expect_true_trace(code: [Instruction], edit rng: random.Rng) -> Int {
  var tracer = Tracer(), auditor = Auditor { program: code }, passes = 0
  for _ in 0..8 {
    interpreted = tracer.run(code, 1 + rng.below(60))
    auditor.expect_step_with(tracer, interpreted)
    if tracer.status is not :running { break }

    var stretches = List<Stretch>()
    passes += tracer.run_kernel(code, 1 + rng.below(400), edit stretches)
    auditor.expect_step_with(tracer, stretches)
    if passes > 1000 { break }
  }

  expect tracer.guest.memory == auditor.machine.memory
  passes
}

test "a loop of any shape has the machine's tokens, registers and memory" (seed: u64) {
  var rng = random.new(seed)
  _ = expect_true_trace(random_tangle(edit rng), edit rng)
}

// Generated seeds often repeat.
test "2,000 different loops are traced as the machine runs them, many in a kernel" {
  set_time_limit(120s)
  with_kernels = List.filled_by(2000, seed => u64(seed)).count(seed => {
    var rng = random.new(seed)
    expect_true_trace(random_tangle(edit rng), edit rng) > 256
  })

  expect with_kernels > 800
}

test "any program that decodes is traced as the machine runs it" (
  instructions: List<Instruction>,
  seed: u64,
) {
  var rng = random.new(seed)
  _ = expect_true_trace(instructions.map(samples.without_unused_fields), edit rng)
}

test "a loop whose graph would be too large is interpreted" {
  body = List.filled_by(80, n => "mul r{1 + n % 15}, r{1 + n % 15}, {2 * n + 3} / ")
  skips = List.filled_by(5, n => "blt r1, r2, a{n} / {body[16 * n..16 * n + 16].join("")} a{n}: / ")
  code = program("set r1, 1 / top: {skips.join("")} jump top")
  var rng = random.new(1)
  expect expect_true_trace(code, edit rng) == 0
}

test "a tracer keeps only so many kernels" {
  source =
    List.filled_by(300, n => "set r1, 70 / a{n}: sub r1, r1, 1 / bne r1, r0, a{n} /").join("")
  code = program(source + "halt r1")
  var tracer = Tracer(), auditor = Auditor { program: code }
  while tracer.status is :running {
    var stretches = List<Stretch>()
    _ = tracer.run_kernel(code, 1, edit stretches)
    stretches.append(tracer.run(code, 1))
    auditor.expect_step_with(tracer, stretches)
    expect tracer.kernels.size <= max_kernels
  }
}
