// One thread's own reasons to wait: results that aren't ready, cache misses and mispredicted
// branches. It only sees what was executed, so it can't change an answer.
import ./bytecode { Opcode, register_count }
import ./machine { Address, Executed }

// The cache is direct-mapped, and starts empty.
pub const cache_slots = 128
pub const line_words = 8

// The cycles from a mispredicted branch's issue until its thread may fetch again.
pub const refill_cycles = 4

pub const max_miss_penalty = 1000

pub type MissPenalty = Int where 0 <= it <= max_miss_penalty

// `ready` is the cycle in which the slot's last miss or store ends.
data CacheSlot { line: u32? = none, ready: Int = 0 }

// An instruction, and the cycle in which it issues.
pub data Issued { executed: Executed, cycle: Int, is_miss: Bool }

pub type Scoreboard {
  pub readonly miss_penalty: MissPenalty,
  register_ready: [Int; register_count] = [0; register_count],
  cache: [CacheSlot; cache_slots] = [CacheSlot {}; cache_slots],
  pub readonly fetch_resumes: Int = 0,
  pub readonly history: ProofOnly<List<Issued>> = proof_only([]),  // in program order
}
  // No instruction issues before its inputs are ready.
  claim every later in 0..@history.size {
    every earlier in 0..later {
      if is_input(@history, earlier, later) {
        @history[earlier].done(@miss_penalty) <= @history[later].cycle
      }
    }
  }

  // The tables have all that a later instruction could wait for.
  claim every at, issued in @history {
    d = issued.executed.instruction.d
    if is_unchanged(@history, at, @history.size) {
      issued.done(@miss_penalty) <= @register_ready[d]
    }
  }

  claim every issued in @history {
    if issued.written_slot() is some(slot) { issued.done(@miss_penalty) <= @cache[slot].ready }
  }

// An instruction's inputs are the last write to each register that it reads, and every miss or
// store in the cache slot that it uses.
spec fn is_input(history: [Issued], earlier: Int, later: Int) -> Bool {
  require 0 <= earlier < later < history.size

  (writer, reader) = (history[earlier].executed.instruction, history[later].executed.instruction)
  slot = history[earlier].written_slot()
  (is_unchanged(history, earlier, later) and (writer.d == reader.a or writer.d == reader.b))
    or (slot is not none and slot == history[later].used_slot())
}

// Whether the instruction wrote a register, and none before `until` wrote it again.
spec fn is_unchanged(history: [Issued], at: Int, until: Int) -> Bool {
  require 0 <= at < until <= history.size

  d = history[at].executed.instruction.d
  d != 0 and every between in at + 1..until { history[between].executed.instruction.d != d }
}

spec fn Issued.used_slot(self) -> Int? {
  if @executed.effect is :accessed(address) {
    Int(address) / line_words % cache_slots
  } else {
    none
  }
}

spec fn Issued.written_slot(self) -> Int? {
  if @is_miss or @executed.instruction.opcode is :store { @used_slot() } else { none }
}

spec fn Issued.done(self, miss_penalty: Int) -> Int {
  @cycle + @executed.instruction.opcode.latency + if @is_miss { miss_penalty } else { 0 }
}

pub fn Scoreboard.new(miss_penalty: MissPenalty) -> Scoreboard { Scoreboard { miss_penalty } }

pub fn Scoreboard.hold_fetch(edit self, until: Int) { @fetch_resumes = max(@fetch_resumes, until) }

// No instruction takes longer than this from issue to result.
pub fn latency_bound(miss_penalty: MissPenalty) -> Int { longest_latency + miss_penalty }

const longest_latency = Int(Opcode.all.map(opcode => opcode.latency).max() else 0)

// Whether every result will be ready by this cycle.
pub spec fn Scoreboard.is_done_by(self, cycle: Int) -> Bool {
  (every ready in @register_ready { ready <= cycle })
    and (every slot in @cache { slot.ready <= cycle })
}

// Returns the first cycle in which all of the instruction's inputs are ready.
pub inline fn Scoreboard.inputs_ready(self, executed: Executed) -> Int {
  instruction = executed.instruction
  registers = max(@register_ready[instruction.a], @register_ready[instruction.b])
  :accessed(address) = executed.effect else return registers
  max(registers, @cache[slot_of(address)].ready)
}

// Notes what will have to wait for an instruction that issues in the cycle `issue`.
pub inline fn Scoreboard.record(edit self, executed: Executed, issue: Int) {
  proved require issue >= @inputs_ready(executed)
  claim @miss_penalty == old @miss_penalty
  claim every cycle: Int {
    if (old self).is_done_by(cycle) and issue + latency_bound(@miss_penalty) <= cycle {
      @is_done_by(cycle)
    }
  }

  claim @history
    == old @history + [Issued { executed, cycle: issue, is_miss: (old self).misses(executed) }]

  @history = proof_only(@history + [Issued { executed, cycle: issue, is_miss: @misses(executed) }])
  instruction = executed.instruction
  var done = issue + instruction.opcode.latency
  if executed.effect is :accessed(address) {
    edit slot = @cache[slot_of(address)]
    line = address / line_words
    is_miss = slot.line != line
    if is_miss { done += @miss_penalty }
    if is_miss or instruction.opcode is :store { slot = CacheSlot { line, ready: done } }
  }

  if instruction.d != 0 { @register_ready[instruction.d] = done }
  if is_mispredicted(executed) { @fetch_resumes = issue + refill_cycles }
}

spec fn Scoreboard.misses(self, executed: Executed) -> Bool {
  executed.effect is :accessed(address) and @cache[slot_of(address)].line != address / line_words
}

fn slot_of(address: Address) -> Int { address / line_words % cache_slots }

// The core predicts that a branch is taken unless it leads forward.
fn is_mispredicted(executed: Executed) -> Bool {
  Executed { index, instruction, effect } = executed
  instruction.opcode.form is :branch and (instruction.number <= index) != (effect is :jumped)
}
