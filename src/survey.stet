// The fast way to run an experiment's trials. Each program is traced once, and each job is replayed
// alone once, however many trials there are.
//
// The work goes in rounds, so that it shares the processors and the traces needn't be kept whole.
// In each round the tracers make a piece of their traces, while the replays read those before it.
import arrays
import parallel
import ./bytecode { Instruction }
import ./core { Config, Counters }
import ./experiment { Cycles, Ending, Overlap, Results, Share }
import ./machine { Status }
import ./pipeline { Pipeline }
import ./replay { Goal, Inputs, Progress, Replay }
import ./thread { Thread }
import ./trace { Stretch, Trace }
import ./tracer { Tracer }
import ./waiting_queue { Limits }

// The instructions in a piece start few, for a short job's sake, and double in each round.
const first_budget = 1 << 10
const max_budget = 1 << 22

// The traces have to be kept from the slowest trial to the fastest.
const max_trace_bytes = 128 << 20

// Returns none for each trial whose replay gave up. The configs may differ only in how the core is
// shared.
pub fn overlaps(
  programs: [List<Instruction>; 2],
  configs: [Config],
  max_cycles: Cycles,
) -> List<Overlap?> {
  survey = carry_out(programs, configs, Scope { max_cycles, runs_to_the_end: false })
  List.filled_by(configs.size, trial => survey.overlap(trial))
}

// Returns none if a replay gave up.
pub fn results(programs: [List<Instruction>; 2], config: Config, max_cycles: Cycles) -> Results? {
  survey = carry_out(programs, [config], Scope { max_cycles, runs_to_the_end: true })
  (first, last) = (try survey.pairs[0].overlap_end, try survey.pairs[0].run_end)
  early: Thread = if first.finished[0] { :urgent } else { :background }
  Results {
    overlap: try survey.overlap(0),
    counters: survey.pairs[0].counters,
    together: arrays.map(Thread.all, job => {
      survey.ending(job, if job == early { first } else { last })
    }),
    alone: [
      survey.ending(:urgent, try survey.solos[0].run_end),
      survey.ending(:background, try survey.solos[1].run_end),
    ],
  }
}

data Scope { max_cycles: Cycles, runs_to_the_end: Bool }

// Where a replay stood when it reached a goal.
data Mark { cycle: Int, finished: [Bool; 2] }

fn mark(replay: Replay) -> Mark {
  Mark {
    cycle: replay.cursor.now,
    finished: arrays.map(Thread.all, thread => replay.cursor.has_finished(thread)),
  }
}

// One trial's jobs together. It has no replay once it has ended or given up.
data Pair {
  replay: Replay?,
  overlap_end: Mark? = none,
  counters: [Counters; 2] = [Counters {}; 2],
  run_end: Mark? = none,
}

// A job alone, which follows the trials and finds how long it takes to get as far as each did.
data Solo { job: Thread, replay: Replay?, cycles: List<Int?>, run_end: Mark? = none }

// `latest` is the number of the first stretch in the piece that was made last.
data Source { tracer: Tracer = Tracer(), piece: List<Stretch>? = none, latest: Int = 0 }

data Survey {
  sources: [Source; 2] = [Source {}, Source {}],
  traces: [Trace; 2] = [Trace(), Trace()],
  pairs: List<Pair>,
  solos: [Solo; 2],
}

fn Survey.new(configs: [Config], scope: Scope) -> Survey {
  var pipe = Pipeline()
  alone = Config {
    ..configs[0],
    policy: :priority,
    limits: Limits { size: configs[0].limits.size },
  }

  Survey {
    pairs: configs.map(config => Pair {
      replay: Replay(config, [true, true], scope.runs_to_the_end, edit pipe),
    }),
    solos: arrays.map(Thread.all, job => Solo {
      job,
      replay: Replay(alone, only(job), keeps_tallies: false, edit pipe),
      cycles: List.filled(configs.size, none),
    }),
  }
}

fn carry_out(programs: [List<Instruction>; 2], configs: [Config], scope: Scope) -> Survey {
  var survey = Survey(configs, scope), budget = first_budget
  while survey.traces.sum(trace => trace.bytes) <= max_trace_bytes {
    places = arrays.map(Thread.all, job => survey.places(job))
    if places.all(stretches => stretches.is_empty()) { break }

    for at, stretches in places { survey.traces[at].forget_before(stretches.min() else 0) }
    is_wanted = arrays.map([0, 1], at => places[at].any(n => n >= survey.sources[at].latest))
    survey.run_round(programs, scope, arrays.map(is_wanted, wanted => budget * Int(wanted)))
    budget = min(budget * 2, max_budget)
  }

  survey
}

// The stretch of the job's trace that each replay is at.
fn Survey.places(self, job: Thread) -> List<Int> {
  var stretches = @pairs.filter_map(pair => pair.replay?.cursor.stretch(job))
  if @solos[Int(job)].replay is some(replay) { stretches.push(replay.cursor.stretch(job)) }
  stretches
}

fn Survey.run_round(edit self, programs: [List<Instruction>; 2], scope: Scope, budgets: [Int; 2]) {
  agendas = arrays.map(Thread.all, job => @agenda(job))
  inputs = Inputs { programs, traces: @traces }
  edit sources = @sources
  edit solos = @solos
  edit pairs = @pairs
  _ = parallel.both_complete(
    () => sources.parallel_each((at, edit source) => {
      if budgets[at] > 0 { source.piece = source.tracer.run(programs[at], budgets[at]) }
    }),
    () => parallel.both_complete(
      () => pairs.parallel_each((_, edit pair) => pair.go_on(scope, inputs)),
      () => solos.parallel_each((at, edit solo) => solo.go_on(agendas[at], scope, inputs)),
    ),
  )

  for at in 0..2 {
    if @sources[at].piece.take() is some(piece) {
      @sources[at].latest = @traces[at].end()
      @traces[at].extend(piece)
    }
  }
}

fn Pair.go_on(edit self, scope: Scope, inputs: Inputs) {
  edit replay = @replay else return
  var pipe = Pipeline(), progress = Progress.arrived
  if @overlap_end is none {
    progress =
      replay.advance(Goal { cycle: scope.max_cycles, finished: [true, true] }, inputs, edit pipe)
    if progress is :arrived {
      (@overlap_end, @counters) = (mark(replay), replay.counters())
    }
  }

  if scope.runs_to_the_end and @overlap_end is some(first) {
    late = [not first.finished[0], first.finished[0]]
    progress = replay.advance(Goal { cycle: scope.max_cycles, finished: late }, inputs, edit pipe)
    if progress is :arrived { @run_end = mark(replay) }
  }

  if progress is not :needs_trace { @replay = none }
}

// A trial whose overlap ended in `cycle`, when the job had issued this many.
data Target { trial: Int, issued: Int, cycle: Int }

// What a Solo may do. It can't go back, so it mustn't pass a trial whose overlap hasn't ended.
// `floor` is the least that the job has issued in any of those.
data Agenda { targets: List<Target>, floor: Int? }

fn Survey.agenda(self, job: Thread) -> Agenda {
  floor = @pairs
    .filter_map(pair => {
      if pair.overlap_end is none { pair.replay?.cursor.issued[Int(job)] } else { none }
    })
    .min()

  var targets = List<Target>()
  for trial, pair in @pairs {
    issued = pair.counters[Int(job)].issued
    is_due = @solos[Int(job)].cycles[trial] is none and issued <= (floor else issued)
    if is_due and pair.overlap_end is some(end) {
      targets.push(Target { trial, issued, cycle: end.cycle })
    }
  }

  Agenda { targets: targets.sorted_by(target => target.issued), floor }
}

fn Solo.go_on(edit self, agenda: Agenda, scope: Scope, inputs: Inputs) {
  progress = @work_through(agenda, scope, inputs)
  if progress is :gave_up or (progress is :arrived and agenda.floor is none) { @replay = none }
}

fn Solo.work_through(edit self, agenda: Agenda, scope: Scope, inputs: Inputs) -> Progress {
  edit replay = @replay else return :arrived
  var pipe = Pipeline()
  for target in agenda.targets {
    progress = replay.advance(issuing(@job, target.issued), inputs, edit pipe)
    if progress is not :arrived { return progress }

    // The overlap may end during a wait that the job has even alone. That isn't the other's doing.
    caught_up = copy replay.cursor
    issued = caught_up.issued[Int(@job)]
    stall = Goal { ..issuing(@job, issued + 1), cycle: target.cycle, finished: only(@job) }
    peeked = replay.advance(stall, inputs, edit pipe)
    stall_end = replace(edit replay.cursor, caught_up)
    if peeked is not :arrived { return peeked }
    @cycles[target.trial] = stall_end.now - Int(stall_end.issued[Int(@job)] > issued)
  }

  if agenda.floor is some(floor) {
    return replay.advance(issuing(@job, floor), inputs, edit pipe)
  }

  if not scope.runs_to_the_end { return :arrived }

  progress =
    replay.advance(Goal { cycle: scope.max_cycles, finished: only(@job) }, inputs, edit pipe)
  if progress is :arrived { @run_end = mark(replay) }
  progress
}

fn only(job: Thread) -> [Bool; 2] { [job is :urgent, job is :background] }

fn issuing(job: Thread, count: Int) -> Goal {
  var goal = Goal {}
  goal.issued[Int(job)] = count
  goal
}

fn Survey.overlap(self, trial: Int) -> Overlap? {
  end = try @pairs[trial].overlap_end
  cycles_alone = [try @solos[0].cycles[trial], try @solos[1].cycles[trial]]
  Overlap {
    cycles: end.cycle,
    shares: arrays.map(Thread.all, job => Share {
      issued: @pairs[trial].counters[Int(job)].issued,
      cycles_alone: cycles_alone[Int(job)],
      status: @status(job, end),
    }),
  }
}

fn Survey.ending(self, job: Thread, end: Mark) -> Ending {
  Ending { cycle: end.cycle, status: @status(job, end) }
}

fn Survey.status(self, job: Thread, end: Mark) -> Status {
  if end.finished[Int(job)] { @sources[Int(job)].tracer.status } else { :running }
}
