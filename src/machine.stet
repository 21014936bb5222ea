// What a program computes: its registers and its memory. Nothing here knows of cycles, or of
// another thread.
must not panic

import ./bytecode { Instruction, register_count }

pub const memory_words = 1 << 16

pub type Address = u32 where it < memory_words
pub type Fault = division_by_zero | bad_address(u32) | no_instruction

// A fault comes with the index of the instruction that caused it.
pub type Status = running | halted(u32) | faulted(u32, Fault)

// What an instruction did, as far as it matters to timing.
pub type Effect = went_on | jumped | accessed(Address) | stopped

pub data Executed { index: u32, instruction: Instruction, effect: Effect }

pub type Machine {
  pub readonly registers: [u32; register_count] = [0; register_count],
  pub readonly memory: Box<[u32; memory_words]> = Box.of([0; memory_words]),
  pub readonly program_counter: u32 = 0,
  pub readonly status: Status = :running,
}

pub fn Machine.new() -> Machine { Machine {} }

pub spec fn Machine.of(
  registers: [u32; register_count],
  memory: Box<[u32; memory_words]>,
  program_counter: u32,
  status: Status,
) -> Machine {
  Machine { registers, memory, program_counter, status }
}

// Goes back to the first instruction, with the same registers and memory.
pub fn Machine.restart(edit self) { (@program_counter, @status) = (0, :running) }

// Executes the next instruction. Only call it while the status is :running.
pub inline fn Machine.step(edit self, program: [Instruction]) -> Executed {
  index = @program_counter
  instruction = program.get(index) else {
    effect = @fault(:no_instruction)
    return Executed { index, instruction: Instruction { opcode: :halt }, effect }
  }

  Executed { index, instruction, effect: @execute(instruction) }
}

// All arithmetic is on unsigned 32-bit words, and wraps.
inline fn Machine.execute(edit self, instruction: Instruction) -> Effect {
  Instruction { opcode, d, number, .. } = instruction
  a = @registers[instruction.a]
  b = @registers[instruction.b]
  operand = b +% number

  match opcode {
    :halt => {
      @status = :halted(a)
      :stopped
    }
    :set => @write(d, number)
    :add => @write(d, a +% operand)
    :subtract => @write(d, a -% operand)
    :multiply => @write(d, a *% operand)
    :divide => if operand == 0 { @fault(:division_by_zero) } else { @write(d, a / operand) }
    :bit_and => @write(d, a & operand)
    :bit_or => @write(d, a | operand)
    :bit_xor => @write(d, a ^ operand)
    :shift_left => @write(d, a <<% (operand % 32))
    :shift_right => @write(d, a >> (operand % 32))
    :load => {
      address = Address.of(a +% number) else return @fault(:bad_address(a +% number))
      _ = @write(d, @memory[address])
      :accessed(address)
    }
    :store => {
      address = Address.of(a +% number) else return @fault(:bad_address(a +% number))
      @memory[address] = b
      _ = @go_on()
      :accessed(address)
    }
    :branch_if_equal => @branch(a == b, number)
    :branch_if_unequal => @branch(a != b, number)
    :branch_if_less => @branch(a < b, number)
    :jump => @branch(true, number)
  }
}

fn Machine.write(edit self, d: bytecode.Register, value: u32) -> Effect {
  if d != 0 { @registers[d] = value }
  @go_on()
}

fn Machine.go_on(edit self) -> Effect {
  @program_counter +%= 1
  :went_on
}

fn Machine.branch(edit self, is_taken: Bool, target: u32) -> Effect {
  if not is_taken { return @go_on() }
  @program_counter = target
  :jumped
}

fn Machine.fault(edit self, fault: Fault) -> Effect {
  @status = :faulted(@program_counter, fault)
  :stopped
}
