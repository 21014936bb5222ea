// Executes a program with no thought for time, and writes down its tokens. These are the same on
// every core, so a program is executed once however many cores it's tried on.
import ./bytecode { Instruction, register_count }
import ./machine { Address, Fault, Status, memory_words }
import ./scoreboard { cache_slots, line_words }
import ./token { Token, max_accesses, max_outcomes }
import ./trace { Stretch }

// Tokens are collected in batches of this many, before they're searched for runs.
const batch_size = 1024

// A slot starts with a line that no address is in, and a writer that's too far back to name.
data CacheSlot { line: u32 = memory_words, writer: Int = -256 }

pub type Tracer {
  registers: [u32; register_count] = [0; register_count],
  memory: Box<[u32; memory_words]> = Box.of([0; memory_words]),
  cache: [CacheSlot; cache_slots] = [CacheSlot {}; cache_slots],
  program_counter: Int = 0,
  writers: Int = 0,
  pub readonly status: Status = :running,
}

pub fn Tracer.new() -> Tracer { Tracer {} }

// Executes about `budget` more instructions, and returns their tokens.
pub fn Tracer.run(edit self, program: [Instruction], budget: Int) -> List<Stretch> {
  var stretches = List<Stretch>(), batch = [u32(0); batch_size], fuel = budget
  while @status is :running and fuel > 0 {
    count = @fill(program, edit batch, edit fuel)
    trace.append(edit stretches, batch[..count])
  }

  stretches
}

// Returns the number of tokens. A token ends when it's full or a branch leads back, so that each
// time around a loop tends to give the same ones.
fn Tracer.fill(
  edit self,
  program: [Instruction],
  edit batch: [Token; batch_size],
  edit fuel: Int,
) -> Int {
  var at = @program_counter, entered_at = at, count = 0
  var outcomes = u32(1), accesses = u32(0), access_count = 0, start = @writers
  while @status is :running {
    Instruction { opcode, d, a, b, number } = program.get(at) else {
      @fault(at, :no_instruction)
      break
    }

    (left, right) = (@registers[a], @registers[b])
    operand = right +% number
    var outcome: Bool? = none, next = at + 1, value = u32(0)
    match opcode {
      :halt => @status = :halted(left)
      :set => value = number
      :add => value = left +% operand
      :subtract => value = left -% operand
      :multiply => value = left *% operand
      :divide if operand == 0 => @fault(at, :division_by_zero)
      :divide => (value, outcome) = (left / operand, false)
      :bit_and => value = left & operand
      :bit_or => value = left | operand
      :bit_xor => value = left ^ operand
      :shift_left => value = left <<% (operand % 32)
      :shift_right => value = left >> (operand % 32)
      :load | :store => {
        address = Address.of(left +% number) else {
          @fault(at, :bad_address(left +% number))
          break
        }

        if opcode is :load { value = @memory[address] } else { @memory[address] = right }
        line = address / line_words
        edit slot = @cache[line % cache_slots]
        accesses |= u32(token.nearness(slot.writer, start)) << (8 * access_count)
        access_count += 1
        outcome = slot.line != line
        if slot.line != line or opcode is :store {
          @writers += 1
          slot = CacheSlot { line, writer: @writers }
        }
      }
      :branch_if_equal => outcome = left == right
      :branch_if_unequal => outcome = left != right
      :branch_if_less => outcome = left < right
      :jump => next = number
    }

    @registers[d] = value
    @registers[0] = 0
    if opcode.form is :branch and outcome == true { next = number }
    if outcome is some(bit) { outcomes = outcomes * 2 + u32(Int(bit)) }
    leads_back = next <= at
    if next != at + 1 {
      fuel -= at + 1 - entered_at
      entered_at = next
    }

    at = next
    if outcomes >> max_outcomes != 0
        or access_count == max_accesses
        or (leads_back and outcome is not none) {
      batch[count] = token.pack(outcomes, accesses)
      count += 1
      (outcomes, accesses, access_count, start) = (1, 0, 0, @writers)
      if count >= batch_size - 2 { break }
    }

    if fuel <= 0 { break }
  }

  if outcomes != 1 {
    batch[count] = token.pack(outcomes, accesses)
    count += 1
  }

  if @status is not :running {
    batch[count] = token.stop
    count += 1
  }

  @program_counter = at
  count
}

fn Tracer.fault(edit self, at: Int, fault: Fault) { @status = :faulted(u32(at), fault) }
