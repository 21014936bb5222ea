// The core, a cycle at a time. In each cycle, instructions issue and leave the queue, and then one
// thread fetches into it.
//
// An instruction's result is computed as it's fetched, by its thread's own Process. The shared
// parts only decide when things happen.
import ./arbiter { Arbiter, Bid, Policy }
import ./bytecode { Instruction }
import ./calendar { Calendar, Width, max_cycle }
import ./fetch_rules { Contest }
import ./machine { Status }
import ./process { Process }
import ./scoreboard { MissPenalty, Scoreboard }
import ./thread { Thread }
import ./waiting_queue { Limits, Queue }

pub data Config {
  policy: Policy,
  limits: Limits,
  fetch_width: Width,
  issue_width: Width,
  miss_penalty: MissPenalty,
}

// The same hardware, for a job that has it all to itself.
pub fn Config.unshared(self) -> Config {
  claim result.limits.size == @limits.size and result.limits.reserved == [0, 0]
  claim result.fetch_width == @fetch_width and result.issue_width == @issue_width
  claim result.miss_penalty == @miss_penalty

  Config { ..self, policy: :priority, limits: Limits { size: @limits.size } }
}

pub data Counters {
  issued: Int = 0,
  entries_held: Int = 0,  // the sum of the thread's backlogs at the end of each cycle
  shut_out: Int = 0,  // cycles in which it would have been eligible, but had no room in the queue
  passed_over: Int = 0,  // cycles in which it was eligible, but the other thread fetched
}

// This would only panic if a counter passed 2^63.
inline fn add_to(edit counter: Int, amount: Int) { counter += amount }

// All that belongs to one thread.
pub type Job {
  pub readonly process: Process,
  scoreboard: Scoreboard,
  pub readonly counters: Counters = Counters {},
}
  // The scoreboard has timed each instruction that was executed, unless there's no job.
  claim @scoreboard.history.map(issued => issued.executed) == @process.executed
    or (@scoreboard.history == [] and @process.is_idle())

pub type Core {
  pub readonly jobs: [Job; 2],
  pub readonly queue: Queue,
  calendar: Calendar,
  arbiter: Arbiter,
  fetch_width: Width,
}
  // The calendar has booked each instruction for the cycle that its scoreboard has.
  claim every at in 0..2 {
    @jobs[at].scoreboard.history.map(issued => issued.cycle) == @calendar.booked.cycles[at]
  }

  // An instruction is in the queue until that cycle, and is counted as issued from then on.
  claim every at in 0..2 {
    @queue.backlogs[at] == @calendar.booked_after(at, @calendar.now)
      and @jobs[at].counters.issued == @calendar.booked.cycles[at].size - @queue.backlogs[at]
  }

  // At worst, the queue is full of slow instructions that each wait for the one before. Even then,
  // the last of them fits in the calendar.
  claim @jobs[0].scoreboard.miss_penalty == @jobs[1].scoreboard.miss_penalty
  claim every job in @jobs {
    job.scoreboard.is_done_by(@calendar.latest + job.longest_wait())
  }
  claim @calendar.has_no_gap_over(@jobs[0].longest_wait())
  claim @queue.limits.size * @jobs[0].longest_wait() <= @calendar.reach()

fn Job.longest_wait(self) -> Int { scoreboard.latency_bound(@scoreboard.miss_penalty) }

// How many instructions each thread issued and fetched in a cycle.
pub data Activity { issued: [u8; 2], fetched: [u8; 2] }

pub fn Core.new(config: Config, urgent: [Instruction], background: [Instruction]) -> Core {
  claim result.jobs[0].process.program == urgent and result.jobs[1].process.program == background
  claim result.queue.limits == config.limits and result.arbiter.policy == config.policy
  claim result.has_hardware_of(config) and result.is_new()
  claim every job in result.jobs { job.counters.issued == 0 }

  with_jobs(config, [Job(config, Process(urgent)), Job(config, Process(background))])
}

// Runs the program as the urgent thread, with the whole queue to itself.
pub fn Core.alone(config: Config, program: [Instruction]) -> Core {
  claim result.jobs[0].process.program == program
  claim result.queue.room(:urgent) == config.limits.size
  claim result.has_finished(:background) and result.cycles() == 0
  claim result.jobs[0].counters.issued == 0 and result.has_hardware_of(config)
  claim result.is_new()

  with_jobs(config.unshared(), [Job(config, Process(program)), Job(config, Process.idle())])
}

// Whether no cycle has run, and both jobs are in their first runs.
pub spec fn Core.is_new(self) -> Bool {
  @cycles() == 0 and @is_at_start(:urgent) and every job in @jobs { job.process.run() == 0 }
}

// Whether the job's first instruction is next, and it has none in the queue.
pub spec fn Core.is_at_start(self, thread: Thread) -> Bool {
  machine = @jobs[Int(thread)].process.machine
  machine.status is :running and machine.program_counter == 0 and @queue.backlogs[Int(thread)] == 0
}

spec fn Core.has_hardware_of(self, config: Config) -> Bool {
  @calendar.width == config.issue_width
    and @fetch_width == config.fetch_width
    and @queue.limits.size == config.limits.size
    and every job in @jobs { job.scoreboard.miss_penalty == config.miss_penalty }
}

fn Job.new(config: Config, take process: Process) -> Job {
  proved require process.executed == [] or process.is_idle()

  Job { process, scoreboard: Scoreboard(config.miss_penalty) }
}

fn with_jobs(config: Config, take jobs: [Job; 2]) -> Core {
  proved require every job in jobs {
    job.scoreboard.history == []
      and job.scoreboard.is_done_by(0)
      and job.scoreboard.miss_penalty == config.miss_penalty
      and job.counters == Counters {}
  }

  horizon = config.limits.size * scoreboard.latency_bound(config.miss_penalty)
  Core {
    jobs,
    queue: Queue(config.limits),
    calendar: Calendar(config.issue_width, horizon),
    arbiter: Arbiter(config.policy),
    fetch_width: config.fetch_width,
  }
}

// How many cycles have run.
pub fn Core.cycles(self) -> Int { @calendar.now }

// A job counts as running until all of its instructions have issued.
pub fn Core.status(self, thread: Thread) -> Status {
  if @queue.backlogs[Int(thread)] > 0 {
    :running
  } else {
    @jobs[Int(thread)].process.machine.status
  }
}

pub fn Core.has_finished(self, thread: Thread) -> Bool { @status(thread) is not :running }

pub fn Core.is_idle(self) -> Bool { @has_finished(:urgent) and @has_finished(:background) }

// Whether there's work left, but nothing will issue in the next cycle.
pub fn Core.is_stalled(self) -> Bool {
  claim never panics

  not @is_idle() and @calendar.is_next_cycle_empty()
}

// If the job has finished by halting, it may be fetched from its first instruction in the next
// cycle. All else carries over, including results that are still on their way.
pub fn Core.restart_if_halted(edit self, thread: Thread) {
  spec at = Int(thread)
  claim if (old self).status(thread) is :halted(_) {
    @is_at_start(thread) and @jobs[at].process.run() == (old @jobs)[at].process.run() + 1
  } else {
    self == old self
  }

  claim @jobs[at].process.program == (old @jobs)[at].process.program
  claim @jobs[at].scoreboard == (old @jobs)[at].scoreboard
  claim @jobs[at].counters == (old @jobs)[at].counters
  claim @jobs[Int(thread.other())] == (old @jobs)[Int(thread.other())]
  claim @queue == old @queue and @calendar == old @calendar and @arbiter == old @arbiter

  if @status(thread) is :halted(_) { @jobs[Int(thread)].process.restart() }
}

// The thread isn't eligible before the cycle `until`, but keeps its reservation.
pub fn Core.hold(edit self, thread: Thread, until: Int) {
  @jobs[Int(thread)].scoreboard.hold_fetch(until)
}

// Whether the job is at its start, and can't be fetched before this cycle.
pub spec fn Core.is_held(self, thread: Thread, until: Int) -> Bool {
  @is_at_start(thread) and @jobs[Int(thread)].scoreboard.fetch_resumes >= until
}

// Runs one cycle.
pub fn Core.tick(edit self) -> Activity {
  require @cycles() < max_cycle - 1
  claim never panics except [add_to]
  claim every at in 0..2 { @jobs[at].process.program == (old @jobs)[at].process.program }
  claim every at in 0..2 { @jobs[at].process.run() == (old @jobs)[at].process.run() }
  claim @queue.limits == old @queue.limits and @arbiter.policy == old @arbiter.policy
  claim every config: Config {
    if (old self).has_hardware_of(config) { @has_hardware_of(config) }
  }

  // The thread that the policy names fetches something, and the other fetches nothing.
  spec contest = (old self).contest(old @cycles() + 1, result.issued)
  claim every t: Thread { (result.fetched[Int(t)] > 0) == (contest.winner() == t) }
  claim @arbiter.favorite == contest.next_favorite()

  // A job that's held fetches nothing, and one that fetches nothing stays as it is.
  claim every at in 0..2 {
    if (old @jobs)[at].scoreboard.fetch_resumes > @cycles() { result.fetched[at] == 0 }
  }

  claim every at in 0..2 {
    if result.fetched[at] == 0 { @jobs[at].is_unchanged_from((old @jobs)[at]) }
  }

  // Ties alternate: if a thread fetches in one, the other is the next one's favorite.
  claim if contest.is_tie() {
    result.fetched[Int(contest.favorite)] > 0 and @arbiter.favorite != contest.favorite
  }

  // The queue gains what was fetched and loses what issued, which is at most the width.
  claim every at in 0..2 {
    @queue.backlogs[at] == (old @queue).backlogs[at] - result.issued[at] + result.fetched[at]
  }

  claim result.issued[0] + result.issued[1] <= @calendar.width

  claim (old self).is_stalled() == (not (old self).is_idle() and result.issued == [0, 0])

  // What issues is just what the scoreboards have for this cycle.
  claim @cycles() == old @cycles() + 1 and every at in 0..2 {
    result.issued[at]
        == (old @jobs)[at].scoreboard.history.count(issued => issued.cycle == @cycles())
      and @jobs[at].counters.issued == (old @jobs)[at].counters.issued + result.issued[at]
  }

  issued = @calendar.advance()
  for thread in Thread.all {
    @queue.leave(thread, issued[Int(thread)])
    add_to(edit @jobs[Int(thread)].counters.issued, issued[Int(thread)])
  }

  fetched = @choose_and_fetch()
  for at, backlog in @queue.backlogs { add_to(edit @jobs[at].counters.entries_held, backlog) }

  Activity { issued, fetched }
}

fn Core.choose_and_fetch(edit self) -> [u8; 2] {
  proved require @cycles() < max_cycle

  // The result is what really entered the queue.
  claim every at in 0..2 {
    @queue.backlogs[at] == (old @queue).backlogs[at] + result[at]
  }

  claim every at in 0..2 {
    if result[at] == 0 { @jobs[at].is_unchanged_from((old @jobs)[at]) }
  }

  // The thread that the policy names fetches something, and the other fetches nothing.
  spec contest = (old self).contest(old @cycles(), [0, 0])
  claim every t: Thread { (result[Int(t)] > 0) == (contest.winner() == t) }
  claim @arbiter.favorite == contest.next_favorite()

  var fetched = [u8(0); 2]
  bids = [@bid(:urgent), @bid(:background)]
  if @arbiter.choose(bids[0], bids[1]) is some(winner) {
    fetched[Int(winner)] = @fetch(winner)
    loser = Int(winner.other())
    add_to(edit @jobs[loser].counters.passed_over, Int(bids[loser].is_eligible))
  }

  fetched
}

spec fn Core.contest(self, cycle: Int, issued: [u8; 2]) -> Contest {
  Contest {
    policy: @arbiter.policy,
    limits: @queue.limits,
    backlogs: [@queue.backlogs[0] - issued[0], @queue.backlogs[1] - issued[1]],
    wants_fetch: [@jobs[0].can_fetch_in(cycle), @jobs[1].can_fetch_in(cycle)],
    favorite: @arbiter.favorite,
  }
}

spec fn Job.is_unchanged_from(self, earlier: Job) -> Bool {
  @process == earlier.process and @scoreboard.fetch_resumes == earlier.scoreboard.fetch_resumes
}

spec fn Job.can_fetch_in(self, cycle: Int) -> Bool {
  @process.machine.status is :running and @scoreboard.fetch_resumes <= cycle
}

fn Job.wants_fetch(self, now: Int) -> Bool {
  @process.machine.status is :running and @scoreboard.fetch_resumes <= now
}

fn Core.bid(edit self, thread: Thread) -> Bid {
  edit job = @jobs[Int(thread)]
  wants_fetch = job.wants_fetch(@calendar.now)
  has_room = @queue.room(thread) > 0
  add_to(edit job.counters.shut_out, Int(wants_fetch and not has_room))
  Bid { is_eligible: wants_fetch and has_room, backlog: @queue.backlogs[Int(thread)] }
}

// Fetches as many instructions as fit, up to the first that jumps, stops or is mispredicted.
// Returns how many.
fn Core.fetch(edit self, thread: Thread) -> u8 {
  proved require @jobs[Int(thread)].process.machine.status is :running
  proved require @cycles() < max_cycle
  claim never panics

  edit job = @jobs[Int(thread)]
  limit = min(@fetch_width, @queue.room(thread))
  var count = 0
  while count < limit {
    invariant job.scoreboard.history.map(issued => issued.cycle)
      == @calendar.booked.cycles[Int(thread)]
    invariant @calendar.booked.cycles[1 - Int(thread)]
      == (old @calendar).booked.cycles[1 - Int(thread)]
    invariant every at in 0..2 {
      @calendar.booked_after(at, @calendar.now)
        == @queue.backlogs[at] + if at == Int(thread) { count } else { 0 }
    }

    invariant @calendar.booked.cycles[Int(thread)].size
      == (old @calendar).booked.cycles[Int(thread)].size + count
    invariant job.scoreboard.is_done_by(@calendar.latest + job.longest_wait())
    invariant @calendar.has_no_gap_over(job.longest_wait())
    invariant @calendar.latest >= old @calendar.latest
      and @calendar.now == old @calendar.now
      and @calendar.reach() == old @calendar.reach()

    proof @calendar.has_room_for_gap(job.longest_wait(), @queue.limits.size)
    executed = job.process.step()
    issue = @calendar.book(thread, job.scoreboard.inputs_ready(executed))
    job.scoreboard.record(executed, issue)
    count += 1
    if executed.effect is :jumped or not job.wants_fetch(@calendar.now) { break }
  }

  @queue.enter(thread, count)
  u8(count)
}
