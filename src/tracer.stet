// Executes a program with no thought for time, and writes down its tokens. These are the same on
// every core, so a program is executed once however many cores it's tried on.
import ./bytecode { Instruction }
import ./dataflow
import ./guest { Guest }
import ./kernel { Columns, Kernel }
import ./machine { Address, Fault, Machine, Status, memory_words }
import ./process { Process, reaches }
import ./token { Token, Writer, max_accesses, max_outcomes }
import ./trace { Stretch }

// Instructions are interpreted for this many tokens, and then it looks for a loop where it stands.
const batch_size = 256

// If a kernel does fewer passes than this, it hasn't paid, and none is tried for some batches.
const min_passes = 64
const batches_to_skip = 16

// A kernel's pass costs about as much as interpreting this many instructions.
const pass_cost = 8
const max_kernels = 256

pub type Tracer {
  guest: Guest = Guest {},
  program_counter: Size = 0,
  pub readonly status: Status = :running,

  kernels: Map<Int, Kernel?> = Map(),  // by the loop's head
  columns: Columns = Columns(),
  skipping: Int = 0,
}
  claim @guest.is_sound() and @program_counter < 1 << 32
  claim every _, found in @kernels {
    if found is some(kernel) { kernel.is_sound() }
  }

pub fn Tracer.new() -> Tracer {
  claim every program: List<Instruction> { result.is_on_course(program) }

  Tracer {}
}

// Whether the proved Machine gets to the same instruction, registers, memory and status. The
// kernels also have to be for this program.
pub spec fn Tracer.is_on_course(self, program: [Instruction]) -> Bool {
  reaches(program, @as_machine(@program_counter)) and every head, found in @kernels {
    if found is some(kernel) { kernel.is_for(program, head) }
  }
}

// A tracer that's on course ends with the answer, registers and memory of a first run on the Core.
pub proof fn ends_as_on_the_core(tracer: Tracer, run: Process) {
  require tracer.is_on_course(run.program), run.run() == 0
  require tracer.status is not :running, run.machine.status is not :running
  claim tracer.status == run.machine.status
  claim tracer.guest.registers == run.machine.registers
    and tracer.guest.memory == run.machine.memory

  process.reaches_one_end(tracer.as_machine(tracer.program_counter), run)
}

// `at` is the next instruction. A Machine that has stopped stays at the one that stopped it.
spec fn Tracer.as_machine(self, at: Int) -> Machine {
  index = match @status {
    :running => u32.wrap(at)
    :halted(_) => u32.wrap(at - 1)
    :faulted(faulty, _) => faulty
  }

  Machine.of(@guest.registers, @guest.memory, index, @status)
}

// Does about as much work as `budget` instructions take, and returns the tokens.
pub fn Tracer.run(edit self, program: [Instruction], budget: Int) -> List<Stretch> {
  require program.size < 1 << 32 and budget < 1 << 32
  claim if (old self).is_on_course(program) { @is_on_course(program) }

  var stretches = List<Stretch>(), batch = [u32(0); batch_size], fuel = budget
  while @status is :running and fuel > 0 {
    count = @fill(program, edit batch, edit fuel)
    trace.append(edit stretches, batch[..count])
    if @status is not :running or count < batch_size - 1 { break }

    if @skipping > 0 {
      @skipping -= 1
    } else {
      passes = @run_kernel(program, max(fuel / pass_cost, 1), edit stretches)
      fuel -= passes * pass_cost
      if passes < min_passes { @skipping = batches_to_skip }
    }
  }

  stretches
}

// Returns how many passes it did of the loop whose head is the next instruction.
fn Tracer.run_kernel(
  edit self,
  program: [Instruction],
  max_passes: Int,
  edit stretches: List<Stretch>,
) -> Int {
  proved require @status is :running and program.size < 1 << 32
  claim result >= 0 and if (old self).is_on_course(program) { @is_on_course(program) }

  head = @program_counter
  if @kernels.size == max_kernels { @kernels.clear() }
  found = @kernels.get_or_insert_by(head, () => Kernel.of(try dataflow.of_loop(program, head)))
  some(kernel) = found else return 0
  kernel.run(edit @guest, edit @columns, max_passes, tokens => trace.append(edit stretches, tokens))
}

// The tokens of a batch, and the one that's being made, whose accesses count writers from `start`.
data Draft { count: Int = 0, outcomes: u32 = 1, accesses: u32 = 0, shift: Shift = 0, start: Writer }

type Shift = Int where 0 <= it <= 8 * max_accesses

// Returns the number of tokens. A token ends when it's full or a branch leads back, so that each
// time around a loop tends to give the same ones.
//
// Each arm ends by itself, so that the compiler gives each its own jump to the next instruction's.
// As a `simd fn` it isn't inlined, and so has the registers to itself.
simd fn Tracer.fill(
  edit self,
  program: [Instruction],
  edit batch: [Token; batch_size],
  edit fuel: Int,
) -> Int {
  require @guest.cache.writers < 1 << 61
  proved require @status is :running and program.size < 1 << 32 and 0 < fuel < 1 << 32
  claim never panics
  claim terminates
  claim fuel <= old fuel
  claim if (old self).is_on_course(program) { @is_on_course(program) }

  spec was_on_course = @is_on_course(program)
  var at: Size = @program_counter, draft = Draft { start: @guest.cache.writers }

  // Only jumps update this. The fuel that's left is `credit - at`.
  var credit = fuel + at
  loop {
    invariant if was_on_course { reaches(program, @as_machine(at)) }
    invariant @status is :running and at < 1 << 32 and 0 < credit <= old fuel + at
    invariant 0 <= draft.count < batch_size - 1 and not draft.is_full() and draft.shift % 8 == 0
    invariant @guest.cache.is_sound() and 0 <= @guest.cache.writers - draft.start <= draft.shift / 8
    invariant 0 <= draft.start <= old @guest.cache.writers + max_accesses * draft.count
    decreases (batch_size - draft.count, max(credit - at, 0), (1 << 32) - at)

    proof if was_on_course { process.reaches_next(program, @as_machine(at)) }
    instruction = program.get(at) else {
      @fault(at, :no_instruction)
      break
    }

    at += 1
    var is_taken = false
    match instruction.opcode {
      :halt => {
        @status = :halted(@left(instruction))
        break
      }
      :set => {
        @write(instruction, instruction.number)
        continue
      }
      :add => {
        @write(instruction, @left(instruction) +% @operand(instruction))
        continue
      }
      :subtract => {
        @write(instruction, @left(instruction) -% @operand(instruction))
        continue
      }
      :multiply => {
        @write(instruction, @left(instruction) *% @operand(instruction))
        continue
      }
      :bit_and => {
        @write(instruction, @left(instruction) & @operand(instruction))
        continue
      }
      :bit_or => {
        @write(instruction, @left(instruction) | @operand(instruction))
        continue
      }
      :bit_xor => {
        @write(instruction, @left(instruction) ^ @operand(instruction))
        continue
      }
      :shift_left => {
        @write(instruction, @left(instruction) <<% (@operand(instruction) % 32))
        continue
      }
      :shift_right => {
        @write(instruction, @left(instruction) >> (@operand(instruction) % 32))
        continue
      }
      :divide => {
        if @operand(instruction) == 0 {
          @fault(at - 1, :division_by_zero)
          break
        }

        @write(instruction, @left(instruction) / @operand(instruction))
        draft.add(false)
        if draft.is_full() and @end_token(edit draft, edit batch) { break }
        continue
      }
      :load => {
        address = @address(instruction, at - 1) else break
        @write(instruction, @guest.memory[address])
        @access(edit draft, address, is_store: false)
        if draft.is_full() and @end_token(edit draft, edit batch) { break }
        continue
      }
      :store => {
        address = @address(instruction, at - 1) else break
        @guest.memory[address] = @right(instruction)
        @access(edit draft, address, is_store: true)
        if draft.is_full() and @end_token(edit draft, edit batch) { break }
        continue
      }
      :jump => {
        (at, credit) = (instruction.number, credit - at + instruction.number)
        if credit <= at { break }
        continue
      }
      :branch_if_equal => is_taken = @left(instruction) == @right(instruction)
      :branch_if_unequal => is_taken = @left(instruction) != @right(instruction)
      :branch_if_less => is_taken = @left(instruction) < @right(instruction)
    }

    if is_taken {
      draft.add(true)
      leads_back = instruction.number < at
      (at, credit) = (instruction.number, credit - at + instruction.number)
      if (leads_back or draft.is_full()) and (@end_token(edit draft, edit batch) or credit <= at) {
        break
      }
    } else {
      draft.add(false)
      if draft.is_full() and @end_token(edit draft, edit batch) { break }
    }
  }

  if draft.outcomes != 1 { _ = @end_token(edit draft, edit batch) }
  (@program_counter, fuel) = (at, credit - at)
  if @status is :running { return draft.count }
  batch[draft.count] = token.stop
  draft.count + 1
}

inline fn Tracer.left(self, instruction: Instruction) -> u32 { @guest.registers[instruction.a] }
inline fn Tracer.right(self, instruction: Instruction) -> u32 { @guest.registers[instruction.b] }

inline fn Tracer.operand(self, instruction: Instruction) -> u32 {
  @right(instruction) +% instruction.number
}

inline fn Tracer.write(edit self, instruction: Instruction, value: u32) {
  @guest.registers[instruction.d] = value
  @guest.registers[0] = 0
}

// Faults if it's outside the memory.
inline fn Tracer.address(edit self, instruction: Instruction, at: Int) -> Address? {
  sum = @left(instruction) +% instruction.number
  if sum >= memory_words { @fault(at, :bad_address(sum)) }
  Address.of(sum)
}

inline fn Tracer.access(edit self, edit draft: Draft, address: Address, is_store: Bool) {
  var writers: Writer = @guest.cache.writers
  found = @guest.cache.look_up(address, is_store, draft.start, edit writers)
  @guest.cache.writers = writers
  draft.accesses |= (found / 2) <<% draft.shift
  draft.shift += 8
  draft.add(found % 2 == 1)
}

inline fn Draft.add(edit self, outcome: Bool) { @outcomes = @outcomes * 2 + u32(Int(outcome)) }

inline fn Draft.is_full(self) -> Bool {
  @outcomes >= 1 << max_outcomes or @shift == 8 * max_accesses
}

// Returns true if the batch is full, apart from a place for `token.stop`.
inline fn Tracer.end_token(self, edit draft: Draft, edit batch: [Token; batch_size]) -> Bool {
  batch[draft.count] = token.pack(draft.outcomes, draft.accesses)
  draft = Draft { count: draft.count + 1, start: @guest.cache.writers }
  draft.count == batch_size - 1
}

inline fn Tracer.fault(edit self, at: Int, fault: Fault) { @status = :faulted(u32(at), fault) }
