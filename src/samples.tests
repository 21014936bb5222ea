// Programs and cores for tests.
import random
import ./arbiter { Policy }
import ./arrivals { Arrivals }
import ./assembler
import ./bytecode { Instruction, Opcode }
import ./core { Config }
import ./waiting_queue { Limits }

// Takes assembly whose lines are separated by slashes.
pub fn program(source: Str) -> List<Instruction> { assembler.assemble(source.replace("/", "\n")) }

// The core that a command has unless its options change it.
pub const default_config = Config {
  policy: :turns,
  limits: Limits { size: 32 },
  fetch_width: 4,
  issue_width: 4,
  miss_penalty: 200,
}

// As addresses, these collide in the cache and reach the memory's edge.
const numbers: [u32] = [0, 1, 2, 7, 8, 33, 512, 1024, 1025, 2048, 65535]

// Few registers are used, so that instructions often depend on each other.
pub fn random_program(edit rng: random.Rng) -> List<Instruction> {
  size = rng.below(40)
  var instructions = List<Instruction>()
  for index in 0..size {
    opcode: Opcode = match rng.below(8) {
      0 => :load
      1 => :store
      else => Opcode.all[1 + rng.below(Opcode.all.size - 1)]
    }

    form = opcode.form
    number = if form is :branch | :jump {
      u32(max(index - 2 + rng.below(8), 0))
    } else {
      numbers[rng.below(numbers.size)]
    }

    instructions.push(Instruction {
      opcode,
      d: if form.has_d { u8(rng.below(4)) } else { 0 },
      a: if form.has_a { u8(rng.below(4)) } else { 0 },
      b: if form.has_b { u8(rng.below(4)) } else { 0 },
      number,
    })
  }

  instructions + [Instruction { opcode: :halt, a: 1 }]
}

pub fn random_config(edit rng: random.Rng, policy: Policy) -> Config {
  size = 1 + rng.below(12)
  urgent = rng.below(size)
  Config {
    policy,
    limits: Limits { size, reserved: [urgent, rng.below(min(size - urgent + 1, size))] },
    fetch_width: 1 + rng.below(5),
    issue_width: 1 + rng.below(4),
    miss_penalty: rng.below(12),
  }
}

// A loop of random instructions that mostly runs to its end, inside another. Its addresses and
// branches depend on r4, which is random, or on r5, which counts.
pub fn random_loop(edit rng: random.Rng, passes: Int) -> List<Instruction> {
  var source = "set r7, {1 + rng.below(3)} / outer: set r5, {passes} / inner: "
  for label in 0..rng.below(6) {
    (d, a, b) = (1 + rng.below(3), rng.below(6), rng.below(6))
    address = "mul r6, r{4 + rng.below(2)}, {[0, 1, 8, 1024][rng.below(4)]} / and r6, r6, 2047"
    source.add(match rng.below(8) {
      0 => "{address} / load r{d}, r6, 0"
      1 => "{address} / store r{a}, r6, 0"
      2 => "mul r4, r4, 1664525 / add r4, r4, 1013904223 / shr r{d}, r4, 30"
      3 => "blt r{a}, r{b}, skip{label} / add r{d}, r{d}, 1 / skip{label}:"
      4 => "div r{d}, r{a}, 3"
      else => "{["add", "sub", "xor", "mul", "shl"][rng.below(5)]} r{d}, r{a}, r{b}"
    })

    source.add(" / ")
  }

  ending = ["halt r1", "div r1, r1, 0", "load r1, r0, 65536", ""][rng.below(4)]
  program(
    source + "sub r5, r5, 1 / bne r5, r0, inner / sub r7, r7, 1 / bne r7, r0, outer / {ending}"
  )
}

// Penalties on both sides of the one at which a miss is sent away.
pub fn random_slow_config(edit rng: random.Rng, policy: Policy) -> Config {
  Config { ..random_config(edit rng, policy), miss_penalty: [0, 5, 15, 16, 17, 70][rng.below(6)] }
}

// One of the edges, or anything from the first of them to the last.
fn edge_or_between(edit rng: random.Rng, edges: [Int]) -> Int {
  (least, most) = (edges[0], edges[edges.size - 1])
  if rng.below(3) == 0 { least + rng.below(most - least + 1) } else { edges[rng.below(edges.size)] }
}

// Any core that the options allow. A saved state has a word for each 64 entries of the queue.
pub fn random_large_config(edit rng: random.Rng, policy: Policy) -> Config {
  size = edge_or_between(edit rng, [1, 63, 64, 65, 128, 192, 255, 256, 256, 256])
  urgent = rng.below(size) * rng.below(2)
  background = rng.below(min(size - urgent + 1, size)) * rng.below(2)
  Config {
    policy,
    limits: Limits { size, reserved: [urgent, background] },
    fetch_width: edge_or_between(edit rng, [1, 15, 16, 16]),
    issue_width: edge_or_between(edit rng, [1, 2, 16, 16]),
    miss_penalty: edge_or_between(edit rng, [0, 15, 16, 17, 200, 999, 1000, 1000]),
  }
}

// A long loop that can keep a large core busy: it has wide groups to fetch, many misses in flight
// and long chains behind them. r13 holds an address, r14 is random and r15 counts.
pub fn random_wide_loop(edit rng: random.Rng, passes: Int) -> List<Instruction> {
  (registers, accesses, others) = (1 + rng.below(12), rng.below(12), rng.below(4))
  stride = [0, 1, 8, 264, 1024][rng.below(5)]
  var source = "set r15, {passes} / top: mul r14, r14, 1664525 / add r14, r14, 1013904223 /"
    + "mul r13, r{14 + rng.below(2)}, {stride} / and r13, r13, 32767 /"
  for label in 0..rng.below(70) {
    [d, a, b] = [1 + rng.below(registers), rng.below(registers + 1), rng.below(16)]
    place = "r{13 * rng.below(2)}, {[1, 8, 1024][rng.below(3)] * rng.below(30)}"
    kind = rng.below(16)
    source.add(
      if kind < accesses {
        if rng.below(3) == 0 { "store r{a}, {place}" } else { "load r{d}, {place}" }
      } else if kind < accesses + others {
        [
          "div r{d}, r{a}, 3",
          "jump on{label}",
          "blt r{a}, r{b}, on{label} / set r{d}, 1",
        ][rng.below(3)]
      } else {
        "{["add", "xor", "mul"][rng.below(3)]} r{d}, r{a}, r{b}"
      }
    )

    source.add(" / on{label}: / ")
  }

  program(source + "sub r15, r15, 1 / bne r15, r0, top / halt r1")
}

const words: [u32] = [0, 1, 2, 3, 5, 8, 31, 32, 255, 1664525, 0x8000_0000, 0xFFFF_FFFF]

// An endless loop of any shape: its branches may lead anywhere, and its registers feed each other
// in any way. r7 holds an address, and r6 counts.
pub fn random_tangle(edit rng: random.Rng) -> List<Instruction> {
  (size, registers) = (1 + rng.below(10), 1 + rng.below(5))
  var source = ""
  for d in 1..=registers { source.add("set r{d}, {words[rng.below(words.size)]} / ") }
  source.add("at0: add r6, r6, 1 / ")
  for at in 1..=size {
    [d, a, b] = [rng.below(registers + 1), rng.below(7), rng.below(7)]
    operand = if rng.below(2) == 0 { "r{b}" } else { "{words[rng.below(words.size)]}" }
    mnemonic = ["add", "add", "sub", "mul", "and", "or", "xor", "xor", "shl", "shr"][rng.below(10)]
    target =
      "at{if rng.below(4) == 0 { rng.below(size + 2) } else { at + 1 + rng.below(size + 1 - at) }}"
    address = "and r7, r{[a, 6, 6][rng.below(3)]}, {[1, 63, 1032, 65535, 0x1_FFFF][rng.below(5)]}"
    place = "r7, {[0, 0, 1, 65000][rng.below(4)]}"
    source.add(
      "at{at}: " + match rng.below(16) {
        0 => "{address} / load r{d}, {place}"
        1 => "{address} / store r{b}, {place}"
        2 =>
          "{address} / load r{d}, {place} / {mnemonic} r{d}, r{d}, {operand} / store r{d}, {place}"
        3 | 4 => "{["beq", "bne", "blt"][rng.below(3)]} r{a}, r{b}, {target}"
        5 => "and r7, r6, {1 + rng.below(7)} / bne r7, r0, {target}"
        6 => ["jump {target}", "set r{d}, 9", "div r{d}, r{a}, {operand}"][rng.below(3)]
        7..=10 => "{mnemonic} r{d}, r{d}, {operand}"
        else => "{mnemonic} r{d}, r{a}, {operand}"
      }
    )

    source.add(" / ")
  }

  program(source + "at{size + 1}: set r7, {300 + rng.below(400)} / bne r6, r7, at0 / jump at0")
}

// Decoding refuses an instruction that has one of these set.
pub fn without_unused_fields(instruction: Instruction) -> Instruction {
  form = instruction.opcode.form
  Instruction {
    opcode: instruction.opcode,
    d: if form.has_d { instruction.d } else { 0 },
    a: if form.has_a { instruction.a } else { 0 },
    b: if form.has_b { instruction.b } else { 0 },
    number: if form.has_number { instruction.number } else { 0 },
  }
}

// Takes cycles that are separated by spaces.
pub fn arriving(cycles: Str) -> Arrivals { arrivals.parse(cycles.replace(" ", "\n")) }

// Some come together, some soon after each other and some after a lull.
pub fn random_arrivals(edit rng: random.Rng) -> Arrivals {
  var cycle = 1, cycles = ""
  for _ in 0..=rng.below(12) {
    cycle += rng.below([1, 8, 120][rng.below(3)])
    cycles.add("{cycle} ")
  }

  arriving(cycles)
}

// A short job whose runs differ, since r5 counts them. It may leave results on their way as it
// halts, and may fault in one of its later runs.
pub fn random_handler(edit rng: random.Rng) -> List<Instruction> {
  var source = "add r5, r5, 1 / "
  for label in 0..rng.below(7) {
    (d, a, b) = (1 + rng.below(3), rng.below(6), rng.below(6))
    address = "mul r6, r5, {[0, 1, 8, 1024][rng.below(4)]} / and r6, r6, 2047"
    source.add(match rng.below(12) {
      0 | 1 => "{address} / load r{d}, r6, 0"
      2 | 3 => "{address} / store r{a}, r6, 0"
      4 | 5 => "blt r{a}, r{b}, skip{label} / add r{d}, r{d}, 1 / skip{label}:"
      6 => "sub r6, r5, {1 + rng.below(20)} / div r{d}, r{a}, r6"
      else => "{["add", "xor", "mul"][rng.below(3)]} r{d}, r{a}, r{b}"
    })

    source.add(" / ")
  }

  program(source + "halt r{rng.below(4)}")
}
