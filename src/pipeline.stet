// The core's timing, as a function from one numbered state to the next.
//
// It follows the same rules as core.stet, but reads tokens where that executes instructions, and
// its states hold no absolute times. Loops therefore keep coming back to the same few states.
import ./arbiter { Arbiter, Bid }
import ./bytecode { Instruction }
import ./core { Config }
import ./interner { Interner }
import ./lane { Batches, Cycle, Lane, Position, Returns, horizon, later }
import ./thread { Thread }
import ./token { Token }
import ./waiting_queue { Queue }

// A state's number, above what a replay has to know of it: 8 bits for the asker's least nearness, 2
// for the threads that have finished, and 2 for its phase.
pub type State = u32

// A thread asks for a token in the middle of its fetch. One that's repeating a token needn't ask.
pub type Phase = cycle_ended | urgent_asks | background_asks | repeater_fetches

pub inline fn phase(state: State) -> Phase { Phase.all[state % 4] }
pub fn finished_bit(thread: Thread) -> State { 4 << Int(thread) }
pub fn least_nearness(state: State) -> u8 { u8.wrap(state >> 4) }

// A thread's Counters for a segment, apart from `issued`.
pub data Tally { entries_held: u16 = 0, shut_out: u8 = 0, passed_over: u8 = 0 }

// What happened between two states.
pub data Segment {
  to: State = 0,
  cycles: u8 = 0,  // how many began
  sent: u32 = 0,   // bit n is set if a batch of misses left in cycle n + 1
  issued: [u16; 2] = [0, 0],
  repeats_used: [u16; 2] = [0, 0],
  tallies: [Tally; 2] = [Tally {}; 2],
}

// A state is saved as its two lanes' numbers, a word of flags, and a bit for each entry of the
// queue, oldest first, that says whose it is.
pub type States { config: Config, lanes: Interner = Interner(), states: Interner = Interner() }

pub fn States.new(config: Config) -> States {
  // This takes the number 0, so that no State is 0.
  var states = States { config }
  _ = states.states.add([])
  states
}

pub fn States.count(self) -> Int { @states.size() }
pub fn States.bytes(self) -> Int { 8 * (@lanes.word_count() + @states.word_count()) }

// A state that has been loaded, and is being run.
pub type Pipeline {
  lanes: [Lane; 2] = [Lane(false), Lane(false)],
  queue: Queue = Queue(waiting_queue.Limits { size: 1 }),
  arbiter: Arbiter = Arbiter(:priority),
  fetcher: Thread = :urgent,
  fetch_slots: Int = 0,  // how many more the fetcher may fetch in this cycle
  finished: State = 0,

  now: Int = 0,
  bookings: [[u8; 2]; horizon + 1] = [[0, 0]; horizon + 1],
  full_cycles: u64 = 0,
  sent: u64 = 0,
  entries: List<(Thread, Position)> = [],

  waiting: [List<Position>; 2] = [[], []],
  words: List<u64> = [],
}

pub fn Pipeline.new() -> Pipeline { Pipeline {} }

// How many instructions the last call had to look at.
pub fn Pipeline.ops_handled(self) -> Int { @lanes[0].count + @lanes[1].count }

// Returns the state before the first cycle. A thread that has no job has finished already.
pub fn Pipeline.start(edit self, edit states: States, has_job: [Bool; 2]) -> State {
  self = Pipeline { lanes: [Lane(not has_job[0]), Lane(not has_job[1])] }
  @finished = @find_finished()
  @save(edit states, returning: 0)
}

// Returns the same state, but with the thread taking `token` whenever it needs one, or if that's 0,
// asking again.
pub fn Pipeline.repeating(
  edit self,
  edit states: States,
  state: State,
  thread: Thread,
  token: Token,
) -> State {
  @load(states, state, returning: 0)
  @lanes[Int(thread)].repeated = token
  @save(edit states, returning: 0)
}

// Runs until a thread asks for a token or finishes, or to the end of cycle `max_cycles`. `token` is
// for the thread that's asking, and bit n of `returning` is set if a batch of misses returns in
// cycle n + 1. Returns none if a token can't name a writer that's in flight.
pub fn Pipeline.run(
  edit self,
  edit states: States,
  programs: [List<Instruction>],
  from: State,
  token: Token,
  returning: u32,
  max_cycles: Int,
) -> Segment? {
  require max_cycles <= horizon

  @load(states, from, returning)
  if token != 0 { @lanes[Int(@fetcher)].accept(token) }

  var segment = Segment {}, is_mid_cycle = @fetch_slots > 0
  while is_mid_cycle or (@now < max_cycles and @finished == from & 0b1100) {
    if not is_mid_cycle { @begin_cycle(states.config, edit segment) }
    match @fetch(states.config, programs[Int(@fetcher)]) {
      :needs_token => break
      :too_far_back => return none
      :went_on | :ended_group => {}
    }

    for at, backlog in @queue.backlogs { segment.tallies[at].entries_held += u16(backlog) }
    (@finished, is_mid_cycle) = (@find_finished(), false)
  }

  Segment {
    ..segment,
    to: @save(edit states, returning),
    cycles: u8(@now),
    sent: @sent_so_far(),
    repeats_used: [u16(@lanes[0].repeats_used), u16(@lanes[1].repeats_used)],
  }
}

// Issues, and chooses the thread that fetches.
inline fn Pipeline.begin_cycle(edit self, config: Config, edit segment: Segment) {
  @now += 1
  for thread in Thread.all {
    issued = @bookings[@now][Int(thread)]
    @queue.leave(thread, issued)
    segment.issued[Int(thread)] += issued
  }

  bids = [@bid(:urgent, edit segment), @bid(:background, edit segment)]
  if @arbiter.choose(bids[0], bids[1]) is some(winner) {
    (@fetcher, @fetch_slots) = (winner, min(config.fetch_width, @queue.room(winner)))
    loser = Int(winner.other())
    segment.tallies[loser].passed_over += u8(Int(bids[loser].is_eligible))
  }
}

inline fn Pipeline.bid(self, thread: Thread, edit segment: Segment) -> Bid {
  wants_fetch = @lanes[Int(thread)].wants_fetch(@now)
  has_room = @queue.room(thread) > 0
  segment.tallies[Int(thread)].shut_out += u8(Int(wants_fetch & (not has_room)))
  Bid { is_eligible: wants_fetch & has_room, backlog: @queue.backlogs[Int(thread)] }
}

inline fn Pipeline.fetch(edit self, config: Config, program: [Instruction]) -> lane.Fetched {
  while @fetch_slots > 0 {
    fetched = @lanes[Int(@fetcher)].fetch(program, config.miss_penalty)
    if fetched is :needs_token | :too_far_back { return fetched }

    @enter(config, @fetcher, @lanes[Int(@fetcher)].count)
    @fetch_slots = if fetched is :ended_group { 0 } else { @fetch_slots - 1 }
  }

  :ended_group
}

// Puts an op in the queue, and books the first free slot once its inputs are ready, as the
// Calendar does.
inline fn Pipeline.enter(edit self, config: Config, thread: Thread, at: Position) {
  if @queue.room(thread) <= 0 { panic("the queue has no room for an instruction") }
  @queue.enter(thread, 1)
  @entries.push((thread, at))

  ready = max(Int(@lanes[Int(thread)].inputs_ready(at)), @now + 1)
  issue = if ready > horizon { ready } else { ready + (~@full_cycles >> ready).trailing_zeros() }
  edit op = @lanes[Int(thread)].ops[at]
  if issue > horizon {
    (op.issue, op.done) = (later, later)
    return
  }

  edit booked = @bookings[issue]
  booked[Int(thread)] += 1
  if booked[0] + booked[1] == config.issue_width { @full_cycles |= u64(1) << issue }
  @sent |= u64(Int(op.goes_away)) << (issue - 1)
  (op.issue, op.done) = (u8(issue), if op.goes_away { later } else { u8(issue) + op.latency })
}

fn Pipeline.find_finished(self) -> State {
  var finished = State(0)
  for thread in Thread.all {
    if @lanes[Int(thread)].is_stopped and @queue.backlogs[Int(thread)] == 0 {
      finished |= finished_bit(thread)
    }
  }

  finished
}

fn Pipeline.sent_so_far(self) -> u32 { u32(@sent % (u64(1) << @now)) }

fn Pipeline.load(edit self, states: States, state: State, returning: u32) {
  var returns = Returns {}, rest = returning, batch = 1
  while rest != 0 {
    returns.cycles[batch] = u8(rest.trailing_zeros() + 1)
    (rest, batch) = (rest & (rest - 1), batch + 1)
  }

  words = states.states.get(state >> 12)
  @lanes[0].load(states.lanes.get(u32.wrap(words[0])), returns, edit @waiting[0])
  @lanes[1].load(states.lanes.get(Int(words[0] >> 32)), returns, edit @waiting[1])

  flags = Int(words[1])
  @arbiter = Arbiter.favoring(states.config.policy, Thread.all[flags % 2])
  (@fetcher, @finished, @fetch_slots) = (Thread.all[flags / 2 % 2], state & 0b1100, flags >> 4)
  (@queue, @now, @full_cycles, @sent) = (Queue(states.config.limits), 0, 0, 0)
  @bookings.fill([0, 0])
  @entries.clear()

  for entry in 0..@waiting[0].size + @waiting[1].size {
    thread = Thread.all[Int((words[2 + entry / 64] >> (entry % 64)) % 2)]
    @enter(states.config, thread, @waiting[Int(thread)][@queue.backlogs[Int(thread)]])
  }
}

fn Pipeline.save(edit self, edit states: States, returning: u32) -> State {
  batches = Batches {
    were_away: max(@lanes[0].last_batch, @lanes[1].last_batch),
    returned: (u64(returning) % (u64(1) << @now)).count_ones(),
    sent: @sent_so_far(),
  }

  var lane_numbers = u64(0)
  for at in 0..2 {
    @lanes[at].save(@now, batches, edit @words)
    lane_numbers |= u64(states.lanes.add(@words)) << (32 * at)
  }

  is_fetching = @fetch_slots > 0
  fetcher = if is_fetching { Int(@fetcher) } else { 0 }
  @words.clear()
  @words.push(lane_numbers)
  @words.push(u64(Int(@arbiter.favorite()) + fetcher * 2 + Int(@finished) + @fetch_slots * 16))

  var owners = u64(0), count = 0
  for (thread, at) in @entries {
    if @lanes[Int(thread)].ops[at].issue <= @now { continue }
    owners |= u64(Int(thread)) << count
    count += 1
    if count == 64 {
      @words.push(owners)
      (owners, count) = (0, 0)
    }
  }

  @words.push(owners)
  state = (u32(states.states.add(@words)) << 12) | @finished
  if not is_fetching { return state }
  if @lanes[fetcher].repeated != 0 { return state | u32(Int(Phase.repeater_fetches)) }
  state | (u32(@lanes[fetcher].least_nearness()) << 4) | u32(Int(Phase.urgent_asks) + fetcher)
}
