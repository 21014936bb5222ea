// The core's timing, as a function from one numbered state to the next.
//
// It follows the same rules as core.stet, but reads tokens where that executes instructions, and
// its states hold no absolute times. Loops therefore keep coming back to the same few states.
import ./bytecode { Instruction }
import ./calendar
import ./core { Config }
import ./fetch_rules { Contest }
import ./front_end { FrontEnd, favorite_in }
import ./interner { Interner }
import ./lane { Batches, Fetched, Lane, Position, Returns }
import ./scoreboard { MissPenalty }
import ./slots { Cycle, Side, Slots, horizon }
import ./state { Phase, State, Summary, Threads, no_state }
import ./thread { Thread, per_thread }
import ./token { Token }
import ./waiting_queue { Limits, max_entries }

// A thread's Counters for a segment, apart from `issued`.
pub data Tally { entries_held: u16 = 0, shut_out: u8 = 0, passed_over: u8 = 0 }

// What happened between two states.
pub data Segment {
  to: State = no_state,
  cycles: u8 = 0,  // how many began
  sent: u16 = 0,   // bit n is set if a batch of misses left in cycle n + 1
  issued: [u16; 2] = [0, 0],
  repeats_used: [u16; 2] = [0, 0],
  tallies: [Tally; 2] = [Tally {}; 2],
}

// A state is saved as its two lanes' numbers, its front end, and a bit for each entry of the queue,
// oldest first, that says whose it is.
pub type States { config: Config, lanes: Interner = Interner(), states: Interner = Interner() }
  // Every state keeps to the queue's size and its reservations.
  claim every n in 0..@states.size() {
    @states.get(n).size < 2
      or front_end.is_saved_from(@states.get(n)[1], @config.policy, @config.limits)
  }

spec fn States.front_end(self, state: State) -> u64? {
  if state.number() < @states.size() { @states.get(state.number()).get(1) } else { none }
}

// Whether all the earlier states are still as they were.
spec fn States.extends(self, earlier: States) -> Bool {
  @config == earlier.config and every state: State {
    earlier.front_end(state) is none or @front_end(state) == earlier.front_end(state)
  }
}

inline fn States.add(edit self, words: [u64], summary: Summary) -> State {
  proved require words.size >= 2
    and front_end.is_saved_from(words[1], @config.policy, @config.limits)
  claim @front_end(result) == words[1] and @extends(old self) and result.summary() == summary

  State(u32(@states.add(words)), summary)
}

pub fn States.new(config: Config) -> States {
  // This takes the number 0, so that none is `no_state`.
  var states = States { config }
  _ = states.states.add([])
  states
}

pub fn States.count(self) -> Int { @states.size() }
pub fn States.bytes(self) -> Int { 8 * (@lanes.word_count() + @states.word_count()) }

// Returns the state before the first cycle. A thread that has no job has finished already.
pub fn States.first(edit self, has_job: [Bool; 2]) -> State {
  claim @front_end(result) == FrontEnd(@config.policy, @config.limits).saved()
  claim result.summary() == Summary { finished: Threads([not has_job[0], not has_job[1]]) }

  numbers = per_thread(job => u64(@lanes.add(lane.first_words(is_stopped: not has_job[Int(job)]))))
  finished = Threads([not has_job[0], not has_job[1]])
  front = FrontEnd(@config.policy, @config.limits)
  @add([numbers[0] | (numbers[1] << 32), front.saved(), 0], Summary { finished })
}

// An entry of the queue is the position of its op, doubled, plus its thread's index.
const max_entries_booked = max_entries + (horizon + 1) * calendar.max_width

// Room to run a state in.
pub type Pipeline {
  lanes: [Lane; 2] = [Lane(), Lane()],
  returns: Returns = Returns(),
  slots: Slots = Slots(1),
  entries: [u16; max_entries_booked] = [0; max_entries_booked],  // oldest first
  entry_count: Size = 0,

  front: FrontEnd = FrontEnd(:priority, Limits { size: 1 }),
  finished: Threads = Threads([false, false]),
  now: Cycle = 0,

  // The thread that fetched in each tie since the state was loaded.
  tie_winners: ProofOnly<List<Thread>> = proof_only([]),
}

// Whether the ties have alternated from `first`, and the next one would too.
spec fn Pipeline.ties_alternate(self, first: Thread) -> Bool {
  turns = @tie_winners + [@front.arbiter.favorite]
  turns[0] == first and every n in 1..turns.size { turns[n] != turns[n - 1] }
}

pub fn Pipeline.new() -> Pipeline { Pipeline {} }

// How many instructions the last call had to look at.
pub fn Pipeline.ops_handled(self) -> Int { @lanes[0].count + @lanes[1].count }

// Returns the same state, but with the thread taking `token` whenever it needs one, or if that's 0,
// asking again.
pub fn Pipeline.repeating(
  edit self,
  edit states: States,
  state: State,
  thread: Thread,
  token: Token,
) -> State {
  claim states.extends(old states) and states.front_end(result) == (old states).front_end(state)

  @load(states, state, returning: 0)
  @lanes[Int(thread)].repeated = token
  @save(edit states, returning: 0)
}

// What a segment depends on. `token` is for the thread that's asking, and bit n of `returning` is
// set if a batch of misses returns in cycle n + 1.
pub data Question { from: State, token: Token, returning: u16 }

// Runs until a thread asks for a token or finishes, or to the end of cycle `max_cycles`. Returns
// none if a token can't name a writer that's in flight.
pub simd fn Pipeline.run(
  edit self,
  edit states: States,
  programs: [List<Instruction>],
  question: Question,
  max_cycles: Int,
) -> Segment? {
  require max_cycles <= horizon
  claim if result is some(segment) {
    segment.issued.sum() <= segment.cycles * states.config.issue_width
  }

  // The next cycle can't begin until a fetch has ended, and only `fetch` ends one.
  claim never uses FrontEnd.end_fetch except [Pipeline.fetch]

  // It leaves the earlier states alone, and saves the front end as the last cycle left it.
  claim states.extends(old states)
  claim if result is some(segment) { states.front_end(segment.to) == @front.saved() }

  // Ties alternate from the saved state on, and so from one segment to the next.
  claim if states.config.policy is :fewest_waiting {
    (old states).front_end(question.from) is some(word) and @ties_alternate(favorite_in(word))
  }

  @load(states, question.from, question.returning)
  spec first = @front.arbiter.favorite
  if question.token != 0 { @lanes[Int(@front.fetcher)].accept(question.token) }

  var segment = Segment {}, is_mid_cycle = @front.fetch_slots > 0
  while is_mid_cycle or (@now < max_cycles and @finished == question.from.finished()) {
    invariant if states.config.policy is :fewest_waiting { @ties_alternate(first) }
    invariant is_mid_cycle or @front.fetch_slots == 0

    if not is_mid_cycle { @begin_cycle(states.config, edit segment) }
    if @front.fetch_slots > 0 {
      match @fetch(programs[Int(@front.fetcher)], states.config.miss_penalty) {
        :needs_token => break
        :too_far_back => return none
        :went_on | :ended_group => {}
      }
    }

    for at, backlog in @front.queue.backlogs { segment.tallies[at].entries_held += u16(backlog) }
    if @lanes[0].is_stopped | @lanes[1].is_stopped {
      @finished = Threads(per_thread(thread => @has_finished(thread)))
    }

    is_mid_cycle = false
  }

  Segment {
    ..segment,
    to: @save(edit states, question.returning),
    cycles: @now,
    sent: u16(@sent_so_far() >> 1),
    repeats_used: [u16(@lanes[0].repeats_used), u16(@lanes[1].repeats_used)],
  }
}

inline fn Pipeline.has_finished(self, thread: Thread) -> Bool {
  @lanes[Int(thread)].is_stopped & (@front.queue.backlogs[Int(thread)] == 0)
}

// Issues, and chooses the thread that fetches.
inline fn Pipeline.begin_cycle(edit self, config: Config, edit segment: Segment) {
  proved require @front.fetch_slots == 0 and @now < horizon
  spec contest = (old self).next_contest()
  claim @front.has_settled(contest)
  claim @tie_winners == old @tie_winners + if contest.is_tie() { [@front.fetcher] } else { [] }

  // No cycle issues more instructions than there are slots.
  claim segment.issued.sum() <= (old segment).issued.sum() + @slots.width and @now == old @now + 1

  @now += 1
  issued = [@slots.booked[0][@now], @slots.booked[1][@now]]
  segment.issued = [segment.issued[0] + issued[0], segment.issued[1] + issued[1]]

  wants_fetch = [@lanes[0].wants_fetch(@now), @lanes[1].wants_fetch(@now)]
  is_eligible = @front.begin_cycle(issued, wants_fetch, config.fetch_width)
  for at in 0..2 {
    segment.tallies[at].shut_out += u8(Int(wants_fetch[at] & (not is_eligible[at])))
  }

  @tie_winners = proof_only(@tie_winners + if contest.is_tie() { [@front.fetcher] } else { [] })
  is_contest = is_eligible[0] & is_eligible[1]
  segment.tallies[Int(@front.fetcher.other())].passed_over += u8(Int(is_contest))
}

// How things will stand in the next cycle, once its instructions have issued.
spec fn Pipeline.next_contest(self) -> Contest {
  require @now < horizon

  @front.contest(
    [@slots.booked[0][@now + 1], @slots.booked[1][@now + 1]],
    [@lanes[0].wants_fetch(@now + 1), @lanes[1].wants_fetch(@now + 1)],
  )
}

// Returns why it stopped.
inline fn Pipeline.fetch(edit self, program: [Instruction], miss_penalty: MissPenalty) -> Fetched {
  proved require @front.fetch_slots > 0
  claim @front.arbiter == old @front.arbiter and @front.queue.limits == old @front.queue.limits
  claim @front.fetcher == old @front.fetcher and @slots.width == old @slots.width

  // Only the fetcher gains instructions, and each takes an entry of the queue.
  claim every at in 0..2 {
    gained = @lanes[at].count - (old @lanes)[at].count
    gained == @front.queue.backlogs[at] - (old @front).queue.backlogs[at]
      and 0 <= gained <= if at == Int(@front.fetcher) { old @front.fetch_slots } else { 0 }
  }

  // It can't end its fetch with nothing. If it's interrupted, the fetch is still under way.
  claim (@front.fetch_slots == 0) == (result is :went_on | :ended_group)
  claim if @front.fetch_slots == 0 {
    @lanes[Int(@front.fetcher)].count > (old @lanes)[Int(@front.fetcher)].count
  }

  (side, earliest, limit) = (Int(@front.fetcher), @now + 1, @front.fetch_slots)
  edit fetching = @lanes[side]
  edit entries = @entries[@entry_count..]
  var count = 0, fetched = Fetched.went_on
  while count < limit and fetched is :went_on {
    fetched = fetching.fetch(program, miss_penalty)
    if fetched is :needs_token | :too_far_back { break }
    fetching.book(side, fetching.count, earliest, edit @slots)
    entries[count] = fetching.count * 2 + u16(side)
    count += 1
  }

  @entry_count += count
  @front.enter(count)
  if fetched is :went_on | :ended_group { @front.end_fetch() }
  fetched
}

inline fn Pipeline.sent_so_far(self) -> u32 { @slots.sent & ((u32(2) << @now) - 1) }

inline fn Pipeline.load(edit self, states: States, state: State, returning: u16) {
  claim @slots.width == states.config.issue_width and @now == 0
  claim @front.runs(states.config.policy, states.config.limits)
  claim states.front_end(state) == @front.saved() and @tie_winners == []

  @returns.set(returning)
  @tie_winners = proof_only([])
  words = states.states.get(state.number())
  for at in 0..2 {
    @lanes[at].load(states.lanes.get(u32.wrap(words[0] >> (32 * at))), @returns)
  }

  @front = FrontEnd.restored(words[1], states.config.policy, states.config.limits)
  (@finished, @slots, @now) = (state.finished(), Slots(states.config.issue_width), 0)

  @entry_count = @lanes[0].waiting_count + @lanes[1].waiting_count
  var urgent = 0
  for entry in 0..@entry_count {
    if (words[2 + entry / 64] >> (entry % 64)) % 2 == 0 {
      @book_again(entry, 0, urgent)
      urgent += 1
    } else {
      @book_again(entry, 1, entry - urgent)
    }
  }
}

inline fn Pipeline.book_again(edit self, entry: Int, side: Side, nth: Int) {
  at = @lanes[side].waiting[nth]
  @lanes[side].book(side, at, 1, edit @slots)
  @entries[entry] = at * 2 + u16(side)
}

inline fn Pipeline.save(edit self, edit states: States, returning: u16) -> State {
  proved require @front.runs(states.config.policy, states.config.limits)
  claim states.extends(old states) and states.front_end(result) == @front.saved()

  now = @now
  batches = Batches {
    were_away: u16(max(@lanes[0].last_batch, @lanes[1].last_batch)),
    returned: u8((u32(returning) & ((u32(1) << now) - 1)).count_ones()),
    sent: @sent_so_far(),
  }

  var words = [u64(0); 3 + max_entries / 64]
  for at in 0..2 {
    words[0] |= u64(states.lanes.add(@lanes[at].save(now, batches))) << (32 * at)
  }

  var size = 2, owners = u64(0), count = 0
  for entry in @entries[..@entry_count] {
    is_waiting = Int(@lanes[entry % 2].is_waiting(entry / 2, now))
    owners |= u64(is_waiting & entry) <<% (count % 64)
    count += is_waiting
    if count == 64 {
      words[size] = owners
      (size, owners, count) = (size + 1, 0, 0)
    }
  }

  (words[1], words[size]) = (@front.saved(), owners)
  states.add(words[..=size], @summary())
}

inline fn Pipeline.summary(self) -> Summary {
  if @front.fetch_slots == 0 { return Summary { finished: @finished } }

  fetching = @lanes[Int(@front.fetcher)]
  if fetching.repeated != 0 {
    return Summary { finished: @finished, phase: :repeater_fetches }
  }

  Summary {
    finished: @finished,
    phase: Phase.asking(@front.fetcher),
    least_nearness: fetching.least_nearness(),
  }
}
