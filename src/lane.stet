// One thread's part of a Pipeline: where it is in its program, and its instructions in flight.
//
// Cycles are counted from when the lane was loaded, and so are the numbers of writers. What's saved
// is therefore the same whenever the thread gets into the same situation.
import ./bytecode { Instruction, Opcode, register_count }
import ./scoreboard { MissPenalty, refill_cycles }
import ./token { Token }

// A lane is saved again within this many cycles, so later ones needn't be told apart.
pub const horizon = 32
pub const later = 100

pub type Cycle = u8 where it <= later

// There can be a full queue, and 16 more for each cycle of the longest latency and of the horizon.
const position_bits = 11

// Positions start at 1. Position 0 stands for any instruction that's done.
pub type Position = u16 where it < 1 << position_bits

// A mispredicted branch writes this register, and fetch waits for it.
const fetch_register = register_count

type Destination = u8 where it <= fetch_register

// An instruction that hasn't issued, or whose result isn't ready.
//
// A miss with a penalty of `horizon` or more is *sent away* when it issues, in one batch with the
// others of that cycle. Batches return in order, and the rest of the latency follows. The lane only
// knows each batch's place in line, since their times would make nearly every situation a new one.
pub data Op {
  inputs: [Position; 3] = [0; 3],
  destination: Destination = 0,
  latency: u8 = 0,
  goes_away: Bool = false,
  is_writer: Bool = false,
  batch: u16 = 0,    // its place in line, from 1, if it's away
  writer: i16 = 0,   // its number, if it's a writer
  issue: Cycle = 0,  // 0 if it had issued before the lane was loaded
  done: Cycle = 0,
}

// The cycle in which each of the first batches in line returns.
pub data Returns { cycles: [Cycle; horizon + 2] = [later; horizon + 2] }

pub type Lane {
  pub ops: [Op; 1 << position_bits] = [Op {}; 1 << position_bits],
  pub readonly count: Position = 0,
  last_writes: [Position; fetch_register + 1] = [0; fetch_register + 1],
  program_counter: u32 = 0,
  pub readonly is_stopped: Bool = false,

  // What's left of the token that's in use, and the one that it's refilled with. 0 is none.
  rest: Token = 0,
  pub repeated: Token = 0,
  pub readonly repeats_used: Int = 0,

  writers: Int = 0,
  token_start: Int = 0,
  oldest_writer: Int = 1,
  pub readonly last_batch: Int = 0,
}

pub fn Lane.new(is_stopped: Bool) -> Lane { Lane { is_stopped } }

pub fn Lane.wants_fetch(self, now: Int) -> Bool {
  not @is_stopped and @ops[@last_writes[fetch_register]].done <= now
}

// Returns the first cycle in which all of the op's inputs are ready.
pub inline fn Lane.inputs_ready(self, at: Position) -> Cycle {
  [a, b, c] = @ops[at].inputs
  max(max(@ops[a].done, @ops[b].done), @ops[c].done)
}

pub fn Lane.accept(edit self, token: Token) { (@rest, @token_start) = (token, @writers) }

pub type Fetched = went_on | ended_group | needs_token | too_far_back

// Adds the next instruction, not yet booked. `too_far_back` means that it may or may not wait for
// a writer in flight, and its token can't tell.
pub inline fn Lane.fetch(edit self, program: [Instruction], miss_penalty: MissPenalty) -> Fetched {
  index = @program_counter
  instruction = program.get(index) else Instruction { opcode: :halt }
  Instruction { opcode, d, a, b, number } = instruction
  var op = Op {
    inputs: [@last_writes[a], @last_writes[b], 0],
    destination: d,
    latency: opcode.latency,
  }

  var result = Fetched.went_on, jumps = opcode is :jump
  if needs_outcome(opcode) {
    if @rest == 0 {
      if @repeated == 0 { return :needs_token }
      @accept(@repeated)
      @repeats_used += 1
    }

    if @rest == token.stop {
      (@is_stopped, result) = (true, :ended_group)
    } else if opcode is :load | :store {
      op.inputs[2] = @find_writer(token.take_access(edit @rest)) else return :too_far_back
      is_miss = token.take_outcome(edit @rest)
      op.goes_away = is_miss and miss_penalty >= horizon
      if is_miss and not op.goes_away { op.latency += u8(miss_penalty) }
      if is_miss or opcode is :store {
        @writers += 1
        (op.is_writer, op.writer) = (true, i16(@writers))
      }
    } else {
      jumps = token.take_outcome(edit @rest)
      if opcode is not :divide and jumps != (number <= index) {
        (op.destination, op.latency, result) = (fetch_register, refill_cycles, :ended_group)
      }
    }
  }

  @push(op)
  @program_counter = if jumps { number } else { index +% 1 }
  if jumps { :ended_group } else { result }
}

fn needs_outcome(opcode: Opcode) -> Bool {
  opcode is :halt | :divide | :load | :store or opcode.form is :branch
}

inline fn Lane.push(edit self, op: Op) {
  @count += 1
  @ops[@count] = op
  @last_writes[op.destination] = @count
  @last_writes[0] = 0
}

fn Lane.find_writer(self, nearness: u8) -> Position? {
  wanted = token.writer_at(nearness, @token_start)
  if wanted < @oldest_writer { return 0 }
  if nearness == 0 { return none }

  for at in reverse 1..=@count {
    if @ops[at].is_writer and @ops[at].writer == wanted { return at }
  }

  0
}

// In the next token, a writer that's less near than this is done.
pub fn Lane.least_nearness(self) -> u8 { token.nearness(@oldest_writer, @writers) }

// A saved op is one word, with these fields above its three inputs.
table Field   | shift: u8 | bits: u8 {
  destination | 33        | 5
  latency     | 38        | 6
  goes_away   | 44        | 1
  is_waiting  | 45        | 1
  batch       | 46        | 9
  writer_age  | 55        | 9
}

// A token can't name a writer this old, so older ones needn't be told apart.
const max_writer_age = 511

inline fn Field.of(self, word: u64) -> Int { Int((word >> @shift) & ((u64(1) << @bits) - 1)) }
inline fn Field.holding(self, value: Int) -> u64 { u64(value) << @shift }

inline fn input_of(word: u64, n: Int) -> Position {
  u16((word >> (n * position_bits)) % (1 << position_bits))
}

// Restores what `save` wrote. The waiting ops are left to be booked, and `waiting` gets their
// positions, oldest first.
pub fn Lane.load(edit self, words: [u64], returns: Returns, edit waiting: List<Position>) {
  (@program_counter, @rest) = (u32.wrap(words[0]), u32(words[0] >> 32))
  (@repeated, @is_stopped) = (u32.wrap(words[1]), (words[1] >> 32) % 2 == 1)
  (@writers, @token_start, @oldest_writer) = (0, -Int(words[1] >> 33), 1)
  (@count, @repeats_used, @last_batch) = (0, 0, 0)
  @last_writes.fill(0)
  waiting.clear()

  for word in words[2..] {
    (batch, age) = (Field.batch.of(word), Field.writer_age.of(word))
    latency = Field.latency.of(word)
    back = if batch == 0 { 0 } else { Int(returns.cycles[min(batch, horizon + 1)]) }
    @push(Op {
      inputs: [input_of(word, 0), input_of(word, 1), input_of(word, 2)],
      destination: u8(Field.destination.of(word)),
      latency: u8(latency),
      goes_away: Field.goes_away.of(word) == 1,
      is_writer: age > 0,
      batch: u16(batch),
      writer: i16(1 - age),
      done: u8(min(back + latency, later)),
    })

    @oldest_writer = min(@oldest_writer, 1 - age)
    @last_batch = max(@last_batch, batch)
    if Field.is_waiting.of(word) == 1 { waiting.push(@count) }
  }
}

// What became of the batches of misses since the lane was loaded. Bit n of `sent` is set if one
// left in cycle n + 1.
pub data Batches { were_away: Int, returned: Int, sent: u32 }

// Writes the lane as it is in the cycle `now`, without the ops that can no longer delay anything.
pub fn Lane.save(edit self, now: Int, batches: Batches, edit words: List<u64>) {
  writers_in_token = if @rest == 0 { 0 } else { @writers - @token_start }
  words.clear()
  words.push(u64(@program_counter) | (u64(@rest) << 32))
  words.push(u64(@repeated) | (u64(writers_in_token * 2 + Int(@is_stopped)) << 32))

  var moved_to = [u16(0); 1 << position_bits]
  @oldest_writer = @writers + 1
  for at in 1..=@count {
    op = @ops[at]
    var word = u64(0)
    if op.issue > now {
      for n, input in op.inputs { word |= u64(moved_to[input]) << (n * position_bits) }
      word |= Field.is_waiting.holding(1) | Field.goes_away.holding(Int(op.goes_away))
      word |= Field.latency.holding(op.latency)
    } else if op.goes_away or op.batch > batches.returned {
      batch = if op.goes_away {
        batches.were_away + (u64(batches.sent) % (u64(1) << op.issue)).count_ones()
      } else {
        Int(op.batch)
      }

      word = Field.batch.holding(batch - batches.returned) | Field.latency.holding(op.latency)
    } else if op.done > now + 1 {
      word = Field.latency.holding(op.done - now)
    } else {
      continue
    }

    if @last_writes[op.destination] == at { word |= Field.destination.holding(op.destination) }
    if op.is_writer {
      word |= Field.writer_age.holding(min(@writers - op.writer + 1, max_writer_age))
      @oldest_writer = min(@oldest_writer, op.writer)
    }

    words.push(word)
    moved_to[at] = u16(words.size - 2)
  }
}
