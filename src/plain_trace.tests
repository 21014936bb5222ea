// Checks a trace against the proved Machine, an instruction at a time, with a cache of its own. It
// reads tokens as the top of token.stet describes them, and uses none of that module's code.
import ./bytecode { Instruction }
import ./machine { Machine }

data Slot { line: Int, writer: Int }

pub data Auditor {
  program: List<Instruction>,
  machine: Machine = Machine(),
  slots: Map<Int, Slot> = Map(),
  writers: Int = 0,
}

// Executes the instructions whose outcomes are in the token.
pub fn Auditor.expect_token(edit self, token: u32) {
  (marked, start) = (Int(token) >> 24, @writers)
  var bits = 1, accesses = 0, access_count = 0
  while bits.bit_width() < max(marked.bit_width(), 2) {
    expect @machine.status is :running
    executed = @machine.step(@program)
    match executed.effect {
      :stopped => {
        expect token == 1 << 24
        return
      }
      :accessed(address) => {
        (line, last) = (Int(address) / 8, @slots.get(address / 8 % 128))
        nearness = if last is some(slot) { max(253 + slot.writer - start, 0) } else { 0 }
        is_miss = last?.line != line
        if is_miss or executed.instruction.opcode is :store {
          @writers += 1
          @slots[line % 128] = Slot { line, writer: @writers }
        }

        accesses += nearness << (8 * access_count)
        (bits, access_count) = (2 * bits + Int(is_miss), access_count + 1)
      }
      else => if has_outcome(executed.instruction) {
        bits = 2 * bits + Int(executed.effect is :jumped)
      }
    }
  }

  expect access_count <= 3 and Int(token) == (bits << 24) + accesses
}

fn has_outcome(instruction: Instruction) -> Bool {
  instruction.opcode.form is :branch | :load | :store | :answer or instruction.opcode is :divide
}

// Executes instructions with no outcome, which no token shows, until the machine has caught up.
pub fn Auditor.expect_to_reach(edit self, program_counter: Int, registers: [u32; 16]) {
  for _ in 0..100_000 {
    if @machine.program_counter == program_counter and @machine.registers == registers { return }
    expect not has_outcome(@machine.step(@program).instruction)
  }

  panic("the machine never got there")
}
