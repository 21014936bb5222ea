// The fast way to run an experiment's trials. Each program is traced once, and each job is replayed
// alone once, however many trials there are.
//
// Tracers and replays take turns on the processors, so a trace is read while it's being made, and
// forgotten once everyone has read it. The order of the turns has no effect on the answers.
import cores
import parallel
import ./bytecode { Instruction }
import ./core { Config }
import ./experiment { Cycles, Ending, Overlap, Results, Share }
import ./machine { Status }
import ./measurement { Agenda, Mark, Measurement, Scope, Target }
import ./replay { Inputs, Progress }
import ./thread { Thread, per_thread }
import ./trace { Stretch, Trace }
import ./tracer { Tracer }
import ./tuning { Tuning }

// Returns none for each trial whose replay gave up. The configs may differ only in how the core is
// shared.
pub fn overlaps(
  programs: [List<Instruction>; 2],
  configs: [Config],
  max_cycles: Cycles,
  tuning: Tuning = Tuning {},
) -> List<Overlap?> {
  survey = carry_out(programs, configs, Scope { max_cycles, runs_to_the_end: false, tuning })
  List.filled_by(configs.size, trial => survey.overlap(trial))
}

// Returns none if a replay gave up.
pub fn results(
  programs: [List<Instruction>; 2],
  config: Config,
  max_cycles: Cycles,
  tuning: Tuning = Tuning {},
) -> Results? {
  carry_out(programs, [config], Scope { max_cycles, runs_to_the_end: true, tuning }).results()
}

// The work in a tracer's turn starts small, for a short job's sake, and grows each time.
const first_budget = 1 << 10

// How many turns a tracer may be ahead of its fastest reader.
const max_lead = 4

// The tracer is none during its turn. `starts` has the first stretch of each of its last turns,
// oldest first.
data Source {
  tracer: Tracer? = Tracer(),
  status: Status = :running,
  budget: Int = first_budget,
  starts: [Int; max_lead] = [0; max_lead],
}

// The measurement is none during its turn, and once it has ended. The rest is as of its last turn.
data Reader {
  measurement: Measurement?,
  has_ended: Bool = false,
  progress: Progress? = none,
  stretches: [Int; 2] = [0, 0],
  issued: [Int; 2] = [0, 0],
  findings: measurement.Findings = measurement.Findings {},
}

type ReaderId = alone(Thread) | trial(Int)

// `order` has every reader, in the order in which they're offered a turn.
data Survey {
  max_cycles: Cycles,
  tuning: Tuning,
  sources: [Source; 2] = [Source {}, Source {}],
  traces: [Trace; 2] = [Trace(), Trace()],
  alone: [Reader; 2],
  trials: List<Reader>,
  order: List<ReaderId>,
  is_abandoned: Bool = false,
}

fn Survey.reader(self, id: ReaderId) -> edit Reader {
  match id {
    :alone(job) => @alone[Int(job)]
    :trial(number) => @trials[number]
  }
}

type Turn =
  | tracing(Thread, Tracer, budget: Int)
  | reading(ReaderId, Measurement, Agenda, [Trace; 2])

type Outcome = traced(Thread, Tracer, List<Stretch>) | read_on(ReaderId, Measurement, Progress)

fn Survey.new(configs: [Config], scope: Scope) -> Survey {
  claim result.trials.size == configs.size
  claim every at, config in configs { result.trials[at].measurement?.replay.config == config }
  claim every job: Thread {
    result.alone[Int(job)].measurement is some(alone) and alone.has_alone(job, configs[0])
  }

  // A small reservation lets the jobs mix in more ways, so those trials take longest and go first.
  numbers = List.filled_by(configs.size, number => number)
  longest_first = numbers.sorted_by(number => configs[number].limits.reserved[0])
  Survey {
    max_cycles: scope.max_cycles,
    tuning: scope.tuning,
    alone: per_thread(job => Reader { measurement: Measurement.alone(job, configs[0], scope) }),
    trials: configs.map(config => Reader { measurement: Measurement.together(config, scope) }),
    order: longest_first.map(number => ReaderId.trial(number))
      + Thread.all.map(job => ReaderId.alone(job)),
  }
}

fn carry_out(programs: [List<Instruction>; 2], configs: [Config], scope: Scope) -> Survey {
  parallel.work_through(
    Survey(configs, scope),
    at_once: cores.count(),
    next: (edit survey) => survey.next_turn(),
    run: (take turn) => take_turn(turn, programs),
    finish: (edit survey, take outcome) => survey.record(outcome),
  )
}

fn take_turn(take turn: Turn, programs: [List<Instruction>; 2]) -> Outcome {
  match take turn {
    :tracing(job, given, budget) => {
      var tracer = given
      stretches = tracer.run(programs[Int(job)], budget)
      :traced(job, tracer, stretches)
    }
    :reading(id, given, agenda, traces) => {
      var measurement = given
      progress = measurement.go_on(agenda, Inputs { programs, traces })
      :read_on(id, measurement, progress)
    }
  }
}

fn Survey.next_turn(edit self) -> Turn? {
  if @is_abandoned { return none }
  max_bytes = @tuning.max_trace_bytes
  @tracing_turn(max_bytes / 8) else @reading_turn() else @tracing_turn(max_bytes)
}

fn Survey.tracing_turn(edit self, max_bytes: Int) -> Turn? {
  if @traces.sum(trace => trace.bytes) > max_bytes { return none }
  for job in Thread.all {
    is_wanted = @order.any(id => @wants_more(@reader(id), job))
    edit source = @sources[Int(job)]
    if is_wanted and source.status is :running and source.tracer.take() is some(tracer) {
      return :tracing(job, tracer, source.budget)
    }
  }

  none
}

// Whether the job's tracer should go on for the reader's sake. A loop with no outcomes makes no
// stretches, so its tracer can't get ahead, and waits to be asked.
fn Survey.wants_more(self, reader: Reader, job: Thread) -> Bool {
  if reader.has_ended { return false }
  (starts, end) = (@sources[Int(job)].starts, @traces[Int(job)].end())
  if starts[max_lead - 1] < end { return reader.reach(job) >= starts[0] }
  reader.progress == :needs_trace(job, end)
}

// The last stretch of a job's trace that the reader has asked for.
fn Reader.reach(self, job: Thread) -> Int {
  match @progress {
    some(:needs_trace(thread, stretch)) if thread == job => stretch
    else => @stretches[Int(job)]
  }
}

fn Survey.reading_turn(edit self) -> Turn? {
  for id in @order {
    reader = @reader(id)
    if reader.measurement is none { continue }
    agenda = if id is :alone(job) { @agenda(job) } else { Agenda {} }

    // A trial has ended once it arrives, but a job alone may be given more to do.
    can_go_on = match reader.progress {
      none => true
      some(:needs_trace(job, stretch)) => stretch < @traces[Int(job)].end()
      some(:arrived) => id is :alone(job) and agenda.has_work(reader.issued[Int(job)])
      some(:gave_up) => false
    }

    if not can_go_on { continue }
    traces = per_thread(job => {
      @traces[Int(job)].part(reader.stretches[Int(job)], reader.reach(job), @tuning.turn_bytes)
    })

    return :reading(id, try @reader(id).measurement.take(), agenda, traces)
  }

  none
}

// What there is for a job alone to do.
fn Survey.agenda(self, job: Thread) -> Agenda {
  // It's timed on just as many instructions as it issued in that trial's overlap.
  claim every target in result.targets {
    @trials.get(target.trial) is some(trial)
      and target.issued == trial.findings.counters[Int(job)].issued
      and trial.findings.overlap_end?.cycle == target.cycle
  }

  floor = @trials
    .filter_map(trial => {
      if trial.has_ended or trial.findings.overlap_end is not none {
        none
      } else {
        trial.issued[Int(job)]
      }
    })
    .min()

  var targets = List<Target>()
  for number, trial in @trials {
    issued = trial.findings.counters[Int(job)].issued
    is_due =
      not @alone[Int(job)].findings.cycles_alone.has(number) and issued <= (floor else issued)
    if is_due and trial.findings.overlap_end is some(end) {
      targets.push(Target { trial: number, issued, cycle: end.cycle })
    }
  }

  Agenda { targets: targets.sorted_by(target => target.issued), floor }
}

fn Survey.record(edit self, take outcome: Outcome) {
  match take outcome {
    :traced(job, tracer, stretches) => {
      edit source = @sources[Int(job)]
      source.budget = min(source.budget * 4, @tuning.max_budget)
      source.starts.rotate_left(1)
      source.starts[max_lead - 1] = @traces[Int(job)].end()
      source.status = tracer.status
      source.tracer = tracer
      @traces[Int(job)].extend(stretches)
    }
    :read_on(id, measurement, progress) => {
      cursor = measurement.replay.cursor
      @reader(id) = Reader {
        has_ended: measurement.has_ended,
        progress,
        stretches: per_thread(job => cursor.stretch(job)),
        issued: cursor.issued,
        findings: measurement.findings,
        measurement: if measurement.has_ended { none } else { measurement },
      }

      // No trial can be finished without both jobs alone, and those are no use without a trial.
      @is_abandoned = @alone.any(reader => reader.progress == :gave_up)
        or @trials.all(reader => reader.progress == :gave_up)
      for job in Thread.all { @traces[Int(job)].forget_before(@first_needed(job)) }
    }
  }
}

// The other job alone doesn't read this job's trace.
fn Survey.first_needed(self, job: Thread) -> Int {
  var first = @traces[Int(job)].end()
  for id in @order {
    reader = @reader(id)
    if not reader.has_ended and id != :alone(job.other()) {
      first = min(first, reader.stretches[Int(job)])
    }
  }

  first
}

fn Survey.results(self) -> Results? {
  together = @trials[0].findings
  (first, last) = (try together.overlap_end, try together.run_end)
  early: Thread = if first.finished[0] { :urgent } else { :background }
  Results {
    overlap: try @overlap(0),
    counters: together.counters,
    together: per_thread(job => @ending(job, if job == early { first } else { last })),
    alone: [
      @ending(:urgent, try @alone[0].findings.run_end).limited_to(@max_cycles),
      @ending(:background, try @alone[1].findings.run_end).limited_to(@max_cycles),
    ],
  }
}

fn Survey.overlap(self, trial: Int) -> Overlap? {
  findings = @trials[trial].findings
  end = try findings.overlap_end
  Overlap {
    cycles: end.cycle,
    shares: [try @share(trial, :urgent, end), try @share(trial, :background, end)],
  }
}

fn Survey.share(self, trial: Int, job: Thread, end: Mark) -> Share? {
  Share {
    issued: @trials[trial].findings.counters[Int(job)].issued,
    cycles_alone: try @alone[Int(job)].findings.cycles_alone.get(trial),
    status: @status(job, end),
  }
}

fn Survey.ending(self, job: Thread, end: Mark) -> Ending {
  Ending { cycle: end.cycle, status: @status(job, end) }
}

fn Survey.status(self, job: Thread, end: Mark) -> Status {
  if end.finished[Int(job)] { @sources[Int(job)].status } else { :running }
}
