// Programs and cores for tests.
import random
import ./arbiter { Policy }
import ./assembler
import ./bytecode { Instruction, Opcode }
import ./core { Config }
import ./waiting_queue { Limits }

// Takes assembly whose lines are separated by slashes.
pub fn program(source: Str) -> List<Instruction> { assembler.assemble(source.replace("/", "\n")) }

// As addresses, these collide in the cache and reach the memory's edge.
const numbers: [u32] = [0, 1, 2, 7, 8, 33, 512, 1024, 1025, 2048, 65535]

// Few registers are used, so that instructions often depend on each other.
pub fn random_program(edit rng: random.Rng) -> List<Instruction> {
  size = rng.below(40)
  var instructions = List<Instruction>()
  for index in 0..size {
    opcode: Opcode = match rng.below(8) {
      0 => :load
      1 => :store
      else => Opcode.all[1 + rng.below(Opcode.all.size - 1)]
    }

    form = opcode.form
    number = if form is :branch | :jump {
      u32(max(index - 2 + rng.below(8), 0))
    } else {
      numbers[rng.below(numbers.size)]
    }

    instructions.push(Instruction {
      opcode,
      d: if form.has_d { u8(rng.below(4)) } else { 0 },
      a: if form.has_a { u8(rng.below(4)) } else { 0 },
      b: if form.has_b { u8(rng.below(4)) } else { 0 },
      number,
    })
  }

  instructions + [Instruction { opcode: :halt, a: 1 }]
}

pub fn random_config(edit rng: random.Rng, policy: Policy) -> Config {
  size = 1 + rng.below(12)
  urgent = rng.below(size)
  Config {
    policy,
    limits: Limits { size, reserved: [urgent, rng.below(min(size - urgent + 1, size))] },
    fetch_width: 1 + rng.below(5),
    issue_width: 1 + rng.below(4),
    miss_penalty: rng.below(12),
  }
}
