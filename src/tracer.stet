// Executes a program with no thought for time, and writes down its tokens. These are the same on
// every core, so a program is executed once however many cores it's tried on.
import hint
import ./bytecode { Instruction, register_count }
import ./machine { Address, Fault, Status, memory_words }
import ./scoreboard { cache_slots, line_words }
import ./token { Token, max_accesses, max_outcomes }
import ./trace { Stretch }

// Tokens are collected in batches of this many, before they're searched for runs.
const batch_size = 1024

// A slot starts with a line that no address is in, and a writer that's too far back to name.
data CacheSlot { line: u32 = memory_words, writer: Int = -256 }

pub type Tracer {
  registers: [u32; register_count] = [0; register_count],
  memory: Box<[u32; memory_words]> = Box.of([0; memory_words]),
  cache: [CacheSlot; cache_slots] = [CacheSlot {}; cache_slots],
  program_counter: Size = 0,
  writers: Int = 0,
  pub readonly status: Status = :running,
}

pub fn Tracer.new() -> Tracer { Tracer {} }

// Executes about `budget` more instructions, and returns their tokens.
pub fn Tracer.run(edit self, program: [Instruction], budget: Int) -> List<Stretch> {
  var stretches = List<Stretch>(), batch = [u32(0); batch_size], fuel = budget
  while @status is :running and fuel > 0 {
    count = @fill(program, edit batch, edit fuel)
    trace.append(edit stretches, batch[..count])
  }

  stretches
}

// The tokens of a batch, and the one that's being made, whose accesses count writers from `start`.
data Draft { count: Int = 0, outcomes: u32 = 1, accesses: u32 = 0, shift: Shift = 0, start: Int }

type Shift = Int where 0 <= it <= 8 * max_accesses

// Returns the number of tokens. A token ends when it's full or a branch leads back, so that each
// time around a loop tends to give the same ones.
//
// Each arm ends by itself, so that the compiler gives each its own jump to the next instruction's.
fn Tracer.fill(
  edit self,
  program: [Instruction],
  edit batch: [Token; batch_size],
  edit fuel: Int,
) -> Int {
  hint.no_inline()
  var at: Size = @program_counter, draft = Draft { start: @writers }

  // Only jumps update this. The fuel that's left is `credit - at`.
  var credit = fuel + at
  loop {
    instruction = program.get(at) else {
      @fault(at, :no_instruction)
      break
    }

    at += 1
    var is_taken = false
    match instruction.opcode {
      :halt => {
        @status = :halted(@left(instruction))
        break
      }
      :set => {
        @write(instruction, instruction.number)
        continue
      }
      :add => {
        @write(instruction, @left(instruction) +% @operand(instruction))
        continue
      }
      :subtract => {
        @write(instruction, @left(instruction) -% @operand(instruction))
        continue
      }
      :multiply => {
        @write(instruction, @left(instruction) *% @operand(instruction))
        continue
      }
      :bit_and => {
        @write(instruction, @left(instruction) & @operand(instruction))
        continue
      }
      :bit_or => {
        @write(instruction, @left(instruction) | @operand(instruction))
        continue
      }
      :bit_xor => {
        @write(instruction, @left(instruction) ^ @operand(instruction))
        continue
      }
      :shift_left => {
        @write(instruction, @left(instruction) <<% (@operand(instruction) % 32))
        continue
      }
      :shift_right => {
        @write(instruction, @left(instruction) >> (@operand(instruction) % 32))
        continue
      }
      :divide => {
        if @operand(instruction) == 0 {
          @fault(at - 1, :division_by_zero)
          break
        }

        @write(instruction, @left(instruction) / @operand(instruction))
        draft.add(false)
        if draft.is_full() and @end_token(edit draft, edit batch) { break }
        continue
      }
      :load => {
        address = @address(instruction, at - 1) else break
        @write(instruction, @memory[address])
        @access(edit draft, address, is_store: false)
        if draft.is_full() and @end_token(edit draft, edit batch) { break }
        continue
      }
      :store => {
        address = @address(instruction, at - 1) else break
        @memory[address] = @right(instruction)
        @access(edit draft, address, is_store: true)
        if draft.is_full() and @end_token(edit draft, edit batch) { break }
        continue
      }
      :jump => {
        (at, credit) = (instruction.number, credit - at + instruction.number)
        if credit <= at { break }
        continue
      }
      :branch_if_equal => is_taken = @left(instruction) == @right(instruction)
      :branch_if_unequal => is_taken = @left(instruction) != @right(instruction)
      :branch_if_less => is_taken = @left(instruction) < @right(instruction)
    }

    if is_taken {
      draft.add(true)
      leads_back = instruction.number < at
      (at, credit) = (instruction.number, credit - at + instruction.number)
      if (leads_back or draft.is_full()) and (@end_token(edit draft, edit batch) or credit <= at) {
        break
      }
    } else {
      draft.add(false)
      if draft.is_full() and @end_token(edit draft, edit batch) { break }
    }
  }

  if draft.outcomes != 1 { _ = @end_token(edit draft, edit batch) }
  (@program_counter, fuel) = (at, credit - at)
  if @status is :running { return draft.count }
  batch[draft.count] = token.stop
  draft.count + 1
}

inline fn Tracer.left(self, instruction: Instruction) -> u32 { @registers[instruction.a] }
inline fn Tracer.right(self, instruction: Instruction) -> u32 { @registers[instruction.b] }

inline fn Tracer.operand(self, instruction: Instruction) -> u32 {
  @right(instruction) +% instruction.number
}

inline fn Tracer.write(edit self, instruction: Instruction, value: u32) {
  @registers[instruction.d] = value
  @registers[0] = 0
}

// Faults if it's outside the memory.
inline fn Tracer.address(edit self, instruction: Instruction, at: Int) -> Address? {
  sum = @left(instruction) +% instruction.number
  if sum >= memory_words { @fault(at, :bad_address(sum)) }
  Address.of(sum)
}

inline fn Tracer.access(edit self, edit draft: Draft, address: Address, is_store: Bool) {
  line = address / line_words
  edit slot = @cache[line % cache_slots]
  is_miss = slot.line != line
  draft.accesses |= u32(token.nearness(slot.writer, draft.start)) <<% draft.shift
  draft.shift += 8
  draft.add(is_miss)
  if is_store or is_miss {
    @writers += 1
    slot = CacheSlot { line, writer: @writers }
  }
}

inline fn Draft.add(edit self, outcome: Bool) { @outcomes = @outcomes * 2 + u32(Int(outcome)) }

inline fn Draft.is_full(self) -> Bool {
  @outcomes >= 1 << max_outcomes or @shift == 8 * max_accesses
}

// Returns true if the batch is full, apart from a place for `token.stop`.
inline fn Tracer.end_token(self, edit draft: Draft, edit batch: [Token; batch_size]) -> Bool {
  batch[draft.count] = token.pack(draft.outcomes, draft.accesses)
  draft = Draft { count: draft.count + 1, start: @writers }
  draft.count == batch_size - 1
}

inline fn Tracer.fault(edit self, at: Int, fault: Fault) { @status = :faulted(u32(at), fault) }
