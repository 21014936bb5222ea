// Runs a core over its programs' traces, by following edges that it has learned before. Only a
// segment that's new goes through the Pipeline.
import arrays
import ./bytecode { Instruction }
import ./core { Config, Counters }
import ./lane { horizon }
import ./memo { Edge, Memo }
import ./pipeline { Pipeline, State, States }
import ./thread { Thread }
import ./token { Token }
import ./trace { Trace }

pub data Inputs { programs: [List<Instruction>], traces: [Trace] }

// A replay stops at the end of the first cycle in which any of these is reached.
pub data Goal {
  cycle: Int = Int.max_value(),
  issued: [Int; 2] = [Int.max_value(); 2],
  finished: [Bool; 2] = [false, false],
}

// A replay gives up if it's learning too much to beat the plain core, or if a token can't name a
// writer that's in flight.
pub type Progress = arrived | needs_trace | gave_up

// How much of a trace has been read. `is_repeating` says that the state takes the repeats itself.
data Place { stretch: Int = 0, tokens: Int = 0, repeats: Int = 0, is_repeating: Bool = false }

// All that changes as a replay goes on, apart from what it learns.
pub type Cursor {
  state: State,
  pub readonly now: Int = 0,
  pub readonly issued: [Int; 2] = [0, 0],
  places: [Place; 2] = [Place {}; 2],
  away: Away = Away {},
}

pub fn Cursor.has_finished(self, thread: Thread) -> Bool {
  @state & pipeline.finished_bit(thread) != 0
}

pub fn Cursor.stretch(self, thread: Thread) -> Int { @places[Int(thread)].stretch }

// The batches of misses that are away, as a ring with a bit for each cycle. Bit n is set if one
// returns in cycle n + 1. The ring is empty from the cycle `empty_from`.
data Away { ring: [u32; ring_words] = [0; ring_words], empty_from: Int = 0 }

// This covers the longest miss penalty and three segments.
const ring_words = 64

inline fn word_of(cycle: Int) -> Int { (cycle >> 5) & (ring_words - 1) }

// Returns the bits for the cycles after `now`.
inline fn Away.returning(self, now: Int) -> u32 {
  if now >= @empty_from { return 0 }
  both = u64(@ring[word_of(now)]) | (u64(@ring[(word_of(now) + 1) % ring_words]) << 32)
  u32.wrap(both >> (now & 31))
}

// Takes a segment that starts after the cycle `now`.
inline fn Away.pass(edit self, now: Int, edge: Edge, miss_penalty: Int) {
  if (now >= @empty_from) & (edge.sent == 0) { return }
  due = now + miss_penalty
  both = u64(edge.sent) << (due & 31)
  @ring[word_of(due)] |= u32.wrap(both)
  @ring[(word_of(due) + 1) % ring_words] |= u32(both >> 32)
  @ring[(word_of(now + edge.cycles) + ring_words - 1) % ring_words] = 0
  @empty_from = max(@empty_from, (due + 3 * horizon) * Int(edge.sent != 0))
}

// Learning costs about as much for each op as the plain core does for a quarter of a cycle. So this
// allowance is a few tens of milliseconds, and after that one op a cycle adds at most a quarter.
const allowance = 4_000_000
const work_per_segment = 30
const max_state_bytes = 16 << 20

pub type Replay {
  config: Config,
  states: States,
  memo: Memo = Memo(),
  switches: Map<(State, Thread, Token), State> = Map(),
  work: Int = 0,
  pub cursor: Cursor,
}

pub fn Replay.new(config: Config, has_job: [Bool; 2], edit pipe: Pipeline) -> Replay {
  var states = States(config)
  state = pipe.start(edit states, has_job)
  Replay { config, states, cursor: Cursor { state } }
}

// Only right if the cursor was never set back.
pub fn Replay.counters(edit self) -> [Counters; 2] {
  var counters = @memo.add_up()
  for at in 0..2 { counters[at].issued = @cursor.issued[at] }
  counters
}

// After `needs_trace`, it may be called again once there's more.
pub fn Replay.advance(edit self, goal: Goal, inputs: Inputs, edit pipe: Pipeline) -> Progress {
  loop {
    @follow_known_edges(goal, inputs)
    if pipeline.phase(@cursor.state) is :cycle_ended and @has_reached(goal) { return :arrived }
    if @step(goal, inputs, edit pipe) is some(progress) { return progress }
  }
}

fn Replay.has_reached(self, goal: Goal) -> Bool {
  @cursor.now >= goal.cycle or @cursor.state & finished_bits(goal) != 0 or @has_issued(goal)
}

fn Replay.has_issued(self, goal: Goal) -> Bool {
  @cursor.issued[0] >= goal.issued[0] or @cursor.issued[1] >= goal.issued[1]
}

fn finished_bits(goal: Goal) -> State {
  (if goal.finished[0] { pipeline.finished_bit(:urgent) } else { 0 })
    | (if goal.finished[1] { pipeline.finished_bit(:background) } else { 0 })
}

// The top bit of each count in a budget is set, until more is spent than the count allowed.
const unspent: u64 = 0x8000_8000_8000_8000
const max_budget = 0x7FFF

// The hot loop. It stops before anything that's new, or that would reach the goal's issue count,
// pass its cycle, or need another stretch of a trace.
fn Replay.follow_known_edges(edit self, goal: Goal, inputs: Inputs) {
  if @has_issued(goal) { return }
  urgent = @unread_tokens(:urgent, inputs)
  background = @unread_tokens(:background, inputs)
  budget = unspent | memo.spending(
    arrays.map([0, 1], at => min(goal.issued[at] - @cursor.issued[at] - 1, max_budget)),
    arrays.map([0, 1], at => min(@repeats_left(Thread.all[at], inputs), max_budget)),
  )

  (finished, miss_penalty) = (finished_bits(goal), @config.miss_penalty)
  var state = @cursor.state, now = @cursor.now, left = budget, urgent_read = 0, background_read = 0
  while state & finished == 0 {
    phase = pipeline.phase(state)
    token = match phase {
      :urgent_asks => urgent.get(urgent_read) else break
      :background_asks => background.get(background_read) else break
      :cycle_ended | :repeater_fetches => 0
    }

    (number, _) = @memo.find(state, as_seen_from(state, token), @cursor.away.returning(now))
    edge = @memo.edges[number]
    after = left -% edge.spent
    if number == 0 or after & unspent != unspent or now + edge.cycles > goal.cycle { break }

    @memo.visit(number)
    @cursor.away.pass(now, edge, miss_penalty)
    urgent_read += Int(phase is :urgent_asks)
    background_read += Int(phase is :background_asks)
    (state, now, left) = (edge.to, now + edge.cycles, after)
  }

  @cursor.places[0].tokens += urgent_read
  @cursor.places[1].tokens += background_read
  @cursor.move_to(state, now, spent: budget - left)
}

// Tokens that differ only in writers that are done share an edge.
inline fn as_seen_from(state: State, whole: Token) -> Token {
  token.without_far_writers(whole, pipeline.least_nearness(state))
}

fn Cursor.move_to(edit self, state: State, now: Int, spent: u64) {
  (@state, @now) = (state, now)
  for at in 0..2 {
    @issued[at] += memo.issued_in(spent, at)
    @places[at].repeats += memo.repeats_in(spent, at)
  }
}

fn Replay.unread_tokens(self, thread: Thread, inputs: Inputs) -> [Token] {
  from inputs

  place = @cursor.places[Int(thread)]
  stretch = inputs.traces[Int(thread)].get(place.stretch) else return []
  stretch.tokens[place.tokens..]
}

fn Replay.repeats_left(self, thread: Thread, inputs: Inputs) -> Int {
  place = @cursor.places[Int(thread)]
  stretch = inputs.traces[Int(thread)].get(place.stretch) else return 0
  stretch.repeats - place.repeats
}

// Takes one step of any kind. Returns none if the replay can go on.
fn Replay.step(edit self, goal: Goal, inputs: Inputs, edit pipe: Pipeline) -> Progress? {
  if @work > allowance + @cursor.now or @is_full() { return :gave_up }

  asker: Thread = match pipeline.phase(@cursor.state) {
    :urgent_asks => :urgent
    :background_asks => :background
    :cycle_ended | :repeater_fetches => {
      return if @take_edge(0, goal, inputs, edit pipe) is none { :gave_up } else { none }
    }
  }

  place = @cursor.places[Int(asker)]
  stretch = inputs.traces[Int(asker)].get(place.stretch) else return :needs_trace
  if stretch.tokens.get(place.tokens) is some(token) {
    is_taken = @take_edge(token, goal, inputs, edit pipe) else return :gave_up
    @cursor.places[Int(asker)].tokens += Int(is_taken)
  } else if place.repeats == stretch.repeats {
    @cursor.places[Int(asker)] = Place { stretch: place.stretch + 1 }
  } else if place.repeats == 0 and not place.is_repeating {
    @cursor.places[Int(asker)].is_repeating = true
    @switch(asker, stretch.final_token(), edit pipe)
  } else {
    is_taken = @take_edge(stretch.final_token(), goal, inputs, edit pipe) else return :gave_up
    @cursor.places[Int(asker)].repeats += Int(is_taken)
  }

  none
}

fn Replay.is_full(self) -> Bool {
  max(@memo.edges.size, @states.count()) > memo.max_edges
    or @switches.size > memo.max_edges
    or @states.bytes() > max_state_bytes
}

// Returns false if it only stopped a thread from repeating, since too few repeats were left.
fn Replay.take_edge(
  edit self,
  whole_token: Token,
  goal: Goal,
  inputs: Inputs,
  edit pipe: Pipeline,
) -> Bool? {
  (from, now) = (@cursor.state, @cursor.now)
  (token, returning) = (as_seen_from(from, whole_token), @cursor.away.returning(now))
  (known, key) = @memo.find(from, token, returning)
  var number = known
  if number == 0 {
    segment = try @run(token, horizon, inputs, edit pipe)
    number = @memo.add(Edge.of(segment, key, returning), segment.tallies)
  }

  var edge = @memo.edges[number], short_tallies: [pipeline.Tally; 2]? = none
  reaches_issue = [0, 1].any(at => {
    memo.issued_in(edge.spent, at) >= goal.issued[at] - @cursor.issued[at]
  })

  // Near the goal, it goes a cycle at a time, and doesn't keep what it learns.
  if reaches_issue or now + edge.cycles > goal.cycle {
    segment = try @run(token, Int(not @has_reached(goal)), inputs, edit pipe)
    (edge, short_tallies) = (Edge.of(segment, key, returning), segment.tallies)
  }

  for thread in Thread.all {
    if memo.repeats_in(edge.spent, Int(thread)) > @repeats_left(thread, inputs) {
      @switch(thread, 0, edit pipe)
      return false
    }
  }

  if short_tallies is some(tallies) { @memo.count(tallies, 1) } else { @memo.visit(number) }
  @cursor.away.pass(now, edge, @config.miss_penalty)
  @cursor.move_to(edge.to, now + edge.cycles, edge.spent)
  true
}

fn Replay.run(
  edit self,
  token: Token,
  max_cycles: Int,
  inputs: Inputs,
  edit pipe: Pipeline,
) -> pipeline.Segment? {
  returning = @cursor.away.returning(@cursor.now)
  segment = pipe.run(edit @states, inputs.programs, @cursor.state, token, returning, max_cycles)
  @work += work_per_segment + pipe.ops_handled()
  segment
}

// Has the thread repeat a token, or with 0, ask for each one again.
fn Replay.switch(edit self, thread: Thread, token: Token, edit pipe: Pipeline) {
  from = @cursor.state
  @cursor.state = @switches.get_or_insert_by((from, thread, token), () => {
    state = pipe.repeating(edit @states, from, thread, token)
    @work += work_per_segment + pipe.ops_handled()
    state
  })
}
