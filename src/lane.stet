// One thread's part of a Pipeline: where it is in its program, and its *ops*, which are the
// instructions that haven't issued or whose results aren't ready.
//
// Cycles are counted from when the lane was loaded, and so are the numbers of writers. What's saved
// is therefore the same whenever the thread gets into the same situation.
//
// A miss with a penalty of `horizon` or more is *sent away* when it issues, in one batch with the
// others of that cycle. Batches return in order, and the rest of the latency follows. The lane only
// knows each batch's place in line, since their times would make nearly every situation a new one.
import ./bytecode { Instruction, Opcode, register_count }
import ./scoreboard { MissPenalty, refill_cycles }
import ./slots { Cycle, Side, Slots, horizon, later }
import ./token { Token }

// There can be a full queue, a miss for each cache slot, and 16 more ops for each cycle of the
// longest latency and of the horizon.
const position_bits = 11
const positions = 1 << position_bits

// Positions start at 1. Position 0 stands for any instruction that's done.
pub type Position = u16 where it < positions

// An op is one word. It has the positions of its three inputs, and these fields above them.
table Field  | shift: u8 | bits: u8 {
  latency    | 33        | 6  // once it has issued, what's left of that
  is_waiting | 39        | 1
  goes_away  | 40        | 1   // when it issues
  batch      | 41        | 9   // its place in line, from 1, if it's away
  age        | 50        | 14  // if it's a writer, `newest` less its number, and otherwise 0
}

// Writers from before the lane was loaded have the numbers 0 and down, and later ones 1 and up.
const newest = 512

// A token can't name a writer this old, so older ones needn't be told apart.
const max_age = newest + 256

inline fn Field.of(self, op: u64) -> Int { Int((op >> @shift) & ((u64(1) << @bits) - 1)) }
inline fn Field.holding(self, value: Int) -> u64 { u64.wrap(value) <<% @shift }
inline fn Field.mask(self) -> u64 { @holding((1 << @bits) - 1) }

inline fn input_of(op: u64, n: Int) -> Position { u16((op >> (n * position_bits)) % positions) }

inline fn with_inputs(a: Position, b: Position, c: Position) -> u64 {
  u64(a) | (u64(b) << position_bits) | (u64(c) << (2 * position_bits))
}

// A mispredicted branch writes this register, and fetch waits for it.
const fetch_register = register_count

// A saved lane has these fields first. Then come `last_writes`, five positions to a word, and then
// the ops.
table Header      | word: u8 | shift: u8 | bits: u8 {
  program_counter | 0        | 0         | 32
  rest            | 0        | 32        | 32
  repeated        | 1        | 0         | 32
  is_stopped      | 1        | 32        | 1
  token_writers   | 1        | 33        | 31  // how many writers the token in use has had so far
  last_batch      | 2        | 0         | 16
  writers_back    | 2        | 16        | 48  // how many writers there are from the oldest in flight on
}

const field_words = 3
const register_words = 4
const per_word = 5
const header_words = field_words + register_words

inline fn Header.of(self, words: [u64]) -> Int {
  Int((words[@word] >> @shift) & ((u64(1) << @bits) - 1))
}

// The field has to be 0 before.
inline fn Header.put(self, edit words: [u64], value: Int) { words[@word] |= u64(value) << @shift }

// The cycle in which each batch returns, by its place in line. An op that isn't away has place 0.
pub type Returns { cycles: [Cycle; 512] }

pub fn Returns.new() -> Returns {
  var returns = Returns { cycles: [later; 512] }
  returns.cycles[0] = 0
  returns
}

// Bit n of `returning` is set if a batch returns in cycle n + 1.
pub inline fn Returns.set(edit self, returning: u16) {
  @cycles[1..=horizon].fill(later)
  var rest = returning, place = 1
  while rest != 0 {
    @cycles[place] = u8(rest.trailing_zeros() + 1)
    (rest, place) = (rest & (rest - 1), place + 1)
  }
}

pub type Lane {
  ops: [u64; positions] = [0; positions],
  issue: [Cycle; positions] = [0; positions],  // 0 if it had issued before the lane was loaded
  done: [Cycle; positions] = [0; positions],
  pub readonly count: Position = 0,

  // The ops that were waiting when the lane was loaded, oldest first.
  pub readonly waiting: [Position; positions] = [0; positions],
  pub readonly waiting_count: Position = 0,

  // by register
  last_writes: [Position; register_words * per_word] = [0; register_words * per_word],
  program_counter: u32 = 0,
  pub readonly is_stopped: Bool = false,

  // What's left of the token that's in use, and the one that it's refilled with. 0 is none.
  rest: Token = 0,
  pub repeated: Token = 0,
  pub readonly repeats_used: Int = 0,

  writers: Int = 0,
  token_start: Int = 0,
  oldest_writer: Int = 1,
  pub readonly last_batch: Int = 0,

  moved_to: [Position; positions] = [0; positions],
  saved: [u64; header_words + positions] = [0; header_words + positions],
}

pub fn Lane.new() -> Lane { Lane {} }

// What `save` would write before the first cycle.
pub fn first_words(is_stopped: Bool) -> [u64; header_words] {
  var words = [u64(0); header_words]
  Header.is_stopped.put(edit words, Int(is_stopped))
  words
}

pub inline fn Lane.wants_fetch(self, now: Int) -> Bool {
  (not @is_stopped) & (@done[@last_writes[fetch_register]] <= now)
}

pub inline fn Lane.is_waiting(self, at: Position, now: Int) -> Bool { @issue[at] > now }

// Books a waiting op's slot, in a cycle that isn't before `earliest`.
pub inline fn Lane.book(edit self, thread: Side, at: Position, earliest: Cycle, edit slots: Slots) {
  claim slots.width == old slots.width

  // It doesn't issue until each of its inputs is done, unless that's left to a later segment.
  claim @issue[at] == later
    or (earliest <= @issue[at]
      and every n in 0..3 { (old @done)[input_of(@ops[at], n)] <= @issue[at] })

  op = @ops[at]
  ready = max(max(@done[input_of(op, 0)], @done[input_of(op, 1)]), @done[input_of(op, 2)])
  issue = slots.book(thread, max(ready, earliest)) else {
    (@issue[at], @done[at]) = (later, later)
    return
  }

  goes_away = Field.goes_away.of(op)
  slots.sent |= u32(goes_away) <<% (issue % 32)
  (@issue[at], @done[at]) = (issue, u8(issue + Field.latency.of(op) + goes_away * later))
}

pub fn Lane.accept(edit self, token: Token) { (@rest, @token_start) = (token, @writers) }

pub type Fetched = went_on | ended_group | needs_token | too_far_back

// Adds the next instruction, not yet booked. `too_far_back` means that it may or may not wait for
// a writer in flight, and its token can't tell.
pub inline fn Lane.fetch(edit self, program: [Instruction], miss_penalty: MissPenalty) -> Fetched {
  claim @count == old @count + Int(result is :went_on | :ended_group)

  index = @program_counter
  instruction = program.get(index) else Instruction { opcode: :halt }
  Instruction { opcode, d, a, b, number } = instruction
  var op = with_inputs(@last_writes[a], @last_writes[b], 0) | fields_by_opcode[Int(opcode)]
  if opcode.form is :constant | :arithmetic and opcode is not :divide {
    return @push(op, d, index +% 1, :went_on)
  }

  if opcode is :jump { return @push(op, 0, number, :ended_group) }
  if @rest == 0 {
    if @repeated == 0 { return :needs_token }
    @accept(@repeated)
    @repeats_used += 1
  }

  if @rest == token.stop {
    @is_stopped = true
    return @push(op, 0, index, :ended_group)
  }

  if opcode is :load | :store {
    writer = @find_writer(token.take_access(edit @rest)) else return :too_far_back
    op |= with_inputs(0, 0, writer)
    is_miss = token.take_outcome(edit @rest)
    if is_miss {
      op +%= if miss_penalty < horizon {
        Field.latency.holding(miss_penalty)
      } else {
        Field.goes_away.holding(1)
      }
    }

    if is_miss or opcode is :store {
      @writers += 1
      op |= Field.age.holding(newest - @writers)
    }

    return @push(op, d, index +% 1, :went_on)
  }

  is_taken = token.take_outcome(edit @rest)
  next = if is_taken { number } else { index +% 1 }
  if opcode is not :divide and is_taken != (number <= index) {
    mispredicted = (op & ~Field.latency.mask()) | Field.latency.holding(refill_cycles)
    return @push(mispredicted, fetch_register, next, :ended_group)
  }

  @push(op, d, next, if is_taken { :ended_group } else { :went_on })
}

const fields_by_opcode = Opcode.all.map(opcode => {
  Field.latency.holding(opcode.latency) | Field.is_waiting.holding(1)
})

inline fn Lane.push(edit self, op: u64, destination: u8, next: u32, result: Fetched) -> Fetched {
  at = @count + 1
  (@ops[at], @last_writes[destination], @count, @program_counter) = (op, at, at, next)
  @last_writes[0] = 0
  result
}

inline fn Lane.find_writer(self, nearness: u8) -> Position? {
  wanted = token.writer_at(nearness, @token_start)
  if wanted < @oldest_writer { return 0 }
  if nearness == 0 { return none }
  u16(@ops[..=@count].find_last_where(op => Field.age.of(op) == newest - wanted) else 0)
}

// In the next token, a writer that's less near than this is done.
pub fn Lane.least_nearness(self) -> u8 { token.nearness(@oldest_writer, @writers) }

// Restores what `save` wrote, and leaves the waiting ops to be booked.
pub inline fn Lane.load(edit self, words: [u64], returns: Returns) {
  require header_words <= words.size < header_words + positions

  @program_counter = u32(Header.program_counter.of(words))
  @is_stopped = Header.is_stopped.of(words) == 1
  (@rest, @repeated) = (u32(Header.rest.of(words)), u32(Header.repeated.of(words)))
  (@writers, @repeats_used) = (0, 0)
  @token_start = -Header.token_writers.of(words)
  @oldest_writer = 1 - Header.writers_back.of(words)
  @last_batch = Header.last_batch.of(words)
  for register in 0..=fetch_register {
    @last_writes[register] = input_of(words[field_words + register / per_word], register % per_word)
  }

  var waiting_count = 0
  for index, op in words[header_words..] {
    at = u16(index + 1)
    (@ops[at], @issue[at], @waiting[waiting_count]) = (op, 0, at)
    @done[at] = returns.cycles[Field.batch.of(op)] +% u8(Field.latency.of(op))
    waiting_count += Field.is_waiting.of(op)
  }

  (@count, @waiting_count) = (u16(words.size - header_words), u16(waiting_count))
}

// What became of the batches of misses since the lane was loaded. Bit n of `sent` is set if one
// left in cycle n.
pub data Batches { were_away: u16, returned: u8, sent: u32 }

// Returns the lane as it is in the cycle `now`, without the ops that can no longer delay anything.
pub inline fn Lane.save(edit self, now: Cycle, batches: Batches) -> edit [u64] {
  var kept: Position = 0, last_batch = 0, oldest_age = newest - 1
  for at in 1..=@count {
    var op = @ops[at]
    if @issue[at] > now {
      moved = with_inputs(
        @moved_to[input_of(op, 0)],
        @moved_to[input_of(op, 1)],
        @moved_to[input_of(op, 2)],
      )

      op = (op & ~with_inputs(positions - 1, positions - 1, positions - 1)) | moved
    } else if Int(@done[at]) <= Int(now) + 1 {
      @moved_to[at] = 0
      continue
    } else {
      var batch = Field.batch.of(op) - batches.returned
      if Field.goes_away.of(op) == 1 {
        batch += batches.were_away + (batches.sent <<% (31 - @issue[at] % 32)).count_ones()
      }

      last_batch = max(last_batch, batch)
      op = (op & Field.age.mask())
        | if batch > 0 {
          Field.batch.holding(batch) | (op & Field.latency.mask())
        } else {
          Field.latency.holding(@done[at] - now)
        }
    }

    if Field.age.of(op) != 0 {
      age = min(Field.age.of(op) + @writers, max_age)
      (op, oldest_age) = ((op & ~Field.age.mask()) | Field.age.holding(age), max(oldest_age, age))
    }

    @saved[header_words + kept] = op
    kept += 1
    @moved_to[at] = kept
  }

  @oldest_writer = @writers + newest - oldest_age
  var fields = [u64(0); field_words]
  Header.program_counter.put(edit fields, @program_counter)
  Header.rest.put(edit fields, @rest)
  Header.repeated.put(edit fields, @repeated)
  Header.is_stopped.put(edit fields, Int(@is_stopped))
  Header.token_writers.put(edit fields, if @rest == 0 { 0 } else { @writers - @token_start })
  Header.last_batch.put(edit fields, last_batch)
  Header.writers_back.put(edit fields, oldest_age + 1 - newest)
  for word in 0..field_words { @saved[word] = fields[word] }

  for word in 0..register_words {
    var packed = u64(0)
    for n in 0..per_word {
      packed |= u64(@moved_to[@last_writes[word * per_word + n]]) << (n * position_bits)
    }

    @saved[field_words + word] = packed
  }

  @saved[..header_words + kept]
}
