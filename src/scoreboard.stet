// One thread's own reasons to wait: results that aren't ready, cache misses and mispredicted
// branches. It only sees what was executed, so it can't change an answer.
import ./bytecode { Opcode, register_count }
import ./machine { Address, Executed }

// The cache is direct-mapped, and starts empty.
pub const cache_slots = 128
pub const line_words = 8

// The cycles from a mispredicted branch's issue until its thread may fetch again.
pub const refill_cycles = 4

pub const max_miss_penalty = 1000

pub type MissPenalty = Int where 0 <= it <= max_miss_penalty

// `ready` is the cycle in which the slot's last miss or store ends.
data CacheSlot { line: u32? = none, ready: Int = 0 }

pub type Scoreboard {
  miss_penalty: MissPenalty,
  register_ready: [Int; register_count] = [0; register_count],
  cache: [CacheSlot; cache_slots] = [CacheSlot {}; cache_slots],
  pub readonly fetch_resumes: Int = 0,
}

pub fn Scoreboard.new(miss_penalty: MissPenalty) -> Scoreboard { Scoreboard { miss_penalty } }

// No instruction takes longer than this from issue to result.
pub fn latency_bound(miss_penalty: MissPenalty) -> Int {
  var longest = 0
  for opcode in Opcode.all { longest = max(longest, opcode.latency) }
  longest + miss_penalty
}

// Returns the first cycle in which all of the instruction's inputs are ready.
pub inline fn Scoreboard.inputs_ready(self, executed: Executed) -> Int {
  instruction = executed.instruction
  registers = max(@register_ready[instruction.a], @register_ready[instruction.b])
  :accessed(address) = executed.effect else return registers
  max(registers, @cache[slot_of(address)].ready)
}

// Notes what will have to wait for an instruction that issues in the cycle `issue`.
pub inline fn Scoreboard.record(edit self, executed: Executed, issue: Int) {
  instruction = executed.instruction
  var done = issue + instruction.opcode.latency
  if executed.effect is :accessed(address) {
    edit slot = @cache[slot_of(address)]
    line = address / line_words
    is_miss = slot.line != line
    if is_miss { done += @miss_penalty }
    if is_miss or instruction.opcode is :store { slot = CacheSlot { line, ready: done } }
  }

  if instruction.d != 0 { @register_ready[instruction.d] = done }
  if is_mispredicted(executed) { @fetch_resumes = issue + refill_cycles }
}

fn slot_of(address: Address) -> Int { address / line_words % cache_slots }

// The core predicts that a branch is taken unless it leads forward.
fn is_mispredicted(executed: Executed) -> Bool {
  Executed { index, instruction, effect } = executed
  instruction.opcode.form is :branch and (instruction.number <= index) != (effect is :jumped)
}
