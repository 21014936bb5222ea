// Runs a core over its programs' traces, by following edges that it has learned before. Only a
// segment that's new goes through the Pipeline.
import ./away { Away }
import ./bytecode { Instruction }
import ./core { Config, Counters }
import ./memo { Edge, Memo, Visits }
import ./pipeline { Pipeline, Question, States }
import ./slots { horizon }
import ./spent { Budget, Spent }
import ./state { State, Threads }
import ./thread { Thread, per_thread }
import ./token { Token }
import ./trace { Trace }
import ./tuning { Tuning }
import ./walk { Walk, as_seen_from }

pub data Inputs { programs: [List<Instruction>], traces: [Trace] }

// A replay stops at the end of the first cycle in which any of these is reached.
pub data Goal {
  cycle: Int = Int.max_value(),
  issued: [Int; 2] = [Int.max_value(); 2],
  finished: [Bool; 2] = [false, false],
}

// A replay gives up if it's learning too much to beat the Core, or if a token can't name a
// writer that's in flight.
pub type Progress = arrived | needs_trace(Thread, stretch: Int) | gave_up

// How much of a trace has been read. `is_repeating` says that the state takes the repeats itself.
data Place { stretch: Int = 0, tokens: Int = 0, repeats: Int = 0, is_repeating: Bool = false }

// All that changes as a replay goes on, apart from what it learns.
pub type Cursor {
  state: State,
  pub readonly now: Int = 0,
  pub readonly issued: [Int; 2] = [0, 0],
  places: [Place; 2] = [Place {}; 2],
  away: Away = Away(),
}

pub fn Cursor.has_finished(self, thread: Thread) -> Bool { @state.has_finished(thread) }

pub fn Cursor.stretch(self, thread: Thread) -> Int { @places[Int(thread)].stretch }

// Work is counted in the ops that learning handles, two of which take less time than a cycle of the
// Core. A replay may do that much for each cycle, and its allowance besides.
const work_per_cycle = 2
const work_per_segment = 30

pub type Replay {
  pub readonly config: Config,
  tuning: Tuning,
  states: States,
  memo: Memo,
  short_tallies: [Counters; 2] = [Counters {}; 2],  // of the segments that aren't in the memo
  switches: Map<(State, Thread, Token), State> = Map(),
  work: Int = 0,
  pub cursor: Cursor,
}

pub fn Replay.new(
  config: Config,
  has_job: [Bool; 2],
  keeps_tallies: Bool,
  tuning: Tuning,
) -> Replay {
  claim result.config == config and result.cursor.now == 0 and result.cursor.issued == [0, 0]
  claim every t: Thread { result.cursor.has_finished(t) == not has_job[Int(t)] }

  var states = States(config)
  state = states.first(has_job)
  Replay { config, tuning, states, memo: Memo(keeps_tallies), cursor: Cursor { state } }
}

// Only right if it keeps tallies, and the cursor was never set back.
pub fn Replay.counters(self) -> [Counters; 2] {
  var counters = @short_tallies
  for visits in @memo.visits { visits.add_to(edit counters) }
  for at in 0..2 { counters[at].issued = @cursor.issued[at] }
  counters
}

// After `needs_trace`, it may be called again once there's more.
pub fn Replay.advance(edit self, goal: Goal, inputs: Inputs, edit pipe: Pipeline) -> Progress {
  claim if result is :arrived { @cursor.meets(goal) }

  loop {
    @follow_known_edges(goal, inputs)
    if @cursor.state.phase() is :cycle_ended and @has_reached(goal) { return :arrived }
    if @step(goal, inputs, edit pipe) is some(progress) { return progress }
  }
}

spec fn Cursor.meets(self, goal: Goal) -> Bool {
  @now >= goal.cycle or any t: Thread {
    @issued[Int(t)] >= goal.issued[Int(t)] or (goal.finished[Int(t)] and @has_finished(t))
  }
}

fn Replay.has_reached(self, goal: Goal) -> Bool {
  @cursor.now >= goal.cycle
    or @cursor.state.has_finished_any(Threads(goal.finished))
    or @has_issued(goal)
}

fn Replay.has_issued(self, goal: Goal) -> Bool {
  @cursor.issued[0] >= goal.issued[0] or @cursor.issued[1] >= goal.issued[1]
}

// Stops before anything that's new, or that would reach the goal's issue count, pass its cycle, or
// need another stretch of a trace.
fn Replay.follow_known_edges(edit self, goal: Goal, inputs: Inputs) {
  if @has_reached(goal) { return }
  budget = Budget(
    issued: per_thread(thread => goal.issued[Int(thread)] - @cursor.issued[Int(thread)] - 1),
    repeats: per_thread(thread => @repeats_left(thread, inputs)),
  )

  offset = @cursor.away.offset(@cursor.now)
  var walk = Walk {
    state: @cursor.state,
    offset,
    last_offset: goal.cycle - @cursor.away.base,
    budget,
    finished: Threads(goal.finished),
    miss_penalty: @config.miss_penalty,
    is_quiet: @cursor.away.is_empty(offset),
  }

  unread = (@unread_tokens(:urgent, inputs), @unread_tokens(:background, inputs))
  counts = walk.go(unread.0, unread.1, edit @memo, edit @cursor.away)
  for at in 0..2 { @cursor.places[at].tokens += counts[at] }
  @cursor.move_to(walk.state, @cursor.away.base + walk.offset, walk.budget.spent_since(budget))
}

fn Cursor.move_to(edit self, state: State, now: Int, spent: Spent) {
  (@state, @now) = (state, now)
  for at in 0..2 {
    @issued[at] += spent.issued(at)
    @places[at].repeats += spent.repeats(at)
  }
}

fn Replay.unread_tokens(self, thread: Thread, inputs: Inputs) -> [Token] {
  from inputs

  place = @cursor.places[Int(thread)]
  stretch = inputs.traces[Int(thread)].get(place.stretch) else return []
  stretch.tokens[place.tokens..]
}

fn Replay.repeats_left(self, thread: Thread, inputs: Inputs) -> Int {
  place = @cursor.places[Int(thread)]
  stretch = inputs.traces[Int(thread)].get(place.stretch) else return 0
  stretch.repeats - place.repeats
}

// Takes one step of any kind. Returns none if the replay can go on.
fn Replay.step(edit self, goal: Goal, inputs: Inputs, edit pipe: Pipeline) -> Progress? {
  if @is_too_slow() or @is_full() { return :gave_up }

  asker: Thread = match @cursor.state.phase() {
    :urgent_asks => :urgent
    :background_asks => :background
    :cycle_ended | :repeater_fetches => {
      return if @take_edge(0, goal, inputs, edit pipe) is none { :gave_up } else { none }
    }
  }

  place = @cursor.places[Int(asker)]
  stretch =
    inputs.traces[Int(asker)].get(place.stretch) else return :needs_trace(asker, place.stretch)
  if stretch.tokens.get(place.tokens) is some(token) {
    is_taken = @take_edge(token, goal, inputs, edit pipe) else return :gave_up
    @cursor.places[Int(asker)].tokens += Int(is_taken)
  } else if place.repeats == stretch.repeats {
    @cursor.places[Int(asker)] = Place { stretch: place.stretch + 1 }
  } else if place.repeats == 0 and not place.is_repeating {
    @cursor.places[Int(asker)].is_repeating = true
    @switch(asker, stretch.final_token(), edit pipe)
  } else {
    is_taken = @take_edge(stretch.final_token(), goal, inputs, edit pipe) else return :gave_up
    @cursor.places[Int(asker)].repeats += Int(is_taken)
  }

  none
}

fn Replay.is_too_slow(self) -> Bool { (@work - @tuning.allowance) / work_per_cycle > @cursor.now }

fn Replay.is_full(self) -> Bool {
  max(@memo.size, @states.count()) > @tuning.max_edges
    or @switches.size > @tuning.max_edges
    or @states.bytes() > @tuning.max_state_bytes
}

// Returns false if it only stopped a thread from repeating, since too few repeats were left.
fn Replay.take_edge(
  edit self,
  whole_token: Token,
  goal: Goal,
  inputs: Inputs,
  edit pipe: Pipeline,
) -> Bool? {
  (from, now) = (@cursor.state, @cursor.now)
  offset = @cursor.away.offset(now)
  question = Question {
    from,
    token: as_seen_from(from, whole_token),
    returning: @cursor.away.returning(offset),
  }

  slot = memo.find(@memo.edges, question) else try @learn(question, inputs, edit pipe)
  var edge = @memo.edges[slot], short: Visits? = none
  reaches_issue = [0, 1].any(at => {
    edge.spent.issued(at) >= goal.issued[at] - @cursor.issued[at]
  })

  // Near the goal, it goes a cycle at a time, and doesn't keep what it learns.
  if reaches_issue or now + edge.spent.cycles() > goal.cycle {
    segment = try @run(question, Int(not @has_reached(goal)), inputs, edit pipe)
    (edge, short) = (Edge.of(question, segment), Visits { tallies: segment.tallies, count: 1 })
  }

  for thread in Thread.all {
    if edge.spent.repeats(Int(thread)) > @repeats_left(thread, inputs) {
      @switch(thread, 0, edit pipe)
      return false
    }
  }

  if short is some(visits) {
    visits.add_to(edit @short_tallies)
  } else if edit @memo.visits.get(slot) is some(visits) {
    visits.count += 1
  }

  @cursor.away.send(offset, edge.sent(), @config.miss_penalty)
  @cursor.move_to(edge.to, now + edge.spent.cycles(), edge.spent)
  true
}

// Returns the new edge's slot.
fn Replay.learn(edit self, question: Question, inputs: Inputs, edit pipe: Pipeline) -> Int? {
  segment = try @run(question, horizon, inputs, edit pipe)
  @memo.add(Edge.of(question, segment), segment.tallies)
}

fn Replay.run(
  edit self,
  question: Question,
  max_cycles: Int,
  inputs: Inputs,
  edit pipe: Pipeline,
) -> pipeline.Segment? {
  segment = pipe.run(edit @states, inputs.programs, question, max_cycles)
  @work += work_per_segment + pipe.ops_handled()
  segment
}

// Has the thread repeat a token, or with 0, ask for each one again.
fn Replay.switch(edit self, thread: Thread, token: Token, edit pipe: Pipeline) {
  from = @cursor.state
  @cursor.state = @switches.get_or_insert_by((from, thread, token), () => {
    state = pipe.repeating(edit @states, from, thread, token)
    @work += work_per_segment + pipe.ops_handled()
    state
  })
}
