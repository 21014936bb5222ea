// The fast way to run an experiment's trials. Each program is traced once, and each job is replayed
// alone once, however many trials there are.
//
// Tracers and replays take turns on the processors, so a trace is read while it's being made, and
// forgotten once everyone has read it. The order of the turns has no effect on the answers.
import cores
import parallel
import ./bytecode { Instruction }
import ./core { Config }
import ./experiment { Cycles, Ending, Overlap, Results, Share }
import ./machine { Status }
import ./measurement { Agenda, Mark, Measurement, Scope, Target }
import ./replay { Inputs, Progress }
import ./slots { Side }
import ./thread { Thread, per_thread }
import ./trace { Stretch, Trace }
import ./tracer { Tracer }
import ./tuning { Tuning }

// Returns none for each trial whose replay gave up. The configs may differ only in how the core is
// shared.
pub fn overlaps(
  programs: [List<Instruction>; 2],
  configs: [Config],
  max_cycles: Cycles,
  tuning: Tuning = Tuning {},
) -> List<Overlap?> {
  survey = carry_out(programs, configs, Scope { max_cycles, runs_to_the_end: false, tuning })
  List.filled_by(configs.size, trial => survey.overlap(trial))
}

// Returns none if a replay gave up.
pub fn results(
  programs: [List<Instruction>; 2],
  config: Config,
  max_cycles: Cycles,
  tuning: Tuning = Tuning {},
) -> Results? {
  carry_out(programs, [config], Scope { max_cycles, runs_to_the_end: true, tuning }).results()
}

fn Survey.results(self) -> Results? {
  together = @trials()[0].findings
  (first, last) = (try together.overlap_end, try together.run_end)
  early: Thread = if first.finished[0] { :urgent } else { :background }
  Results {
    overlap: try @overlap(0),
    counters: together.counters,
    together: per_thread(job => @ending(job, if job == early { first } else { last })),
    alone: [
      @ending(:urgent, try @readers[0].findings.run_end).cut_off(@max_cycles),
      @ending(:background, try @readers[1].findings.run_end).cut_off(@max_cycles),
    ],
  }
}

// The work in a tracer's turn starts small, for a short job's sake, and grows each time.
const first_budget = 1 << 10

// How many turns a tracer may be ahead of its fastest reader.
const max_lead = 4

// The tracer is none during its turn. `starts` has the first stretch of each of its last turns.
data Source {
  tracer: Tracer? = Tracer(),
  status: Status = :running,
  budget: Int = first_budget,
  starts: [Int; max_lead] = [0; max_lead],
}

// The measurement is none during its turn, and once it has ended. The rest is as of its last turn.
data Reader {
  measurement: Measurement?,
  has_ended: Bool = false,
  progress: Progress? = none,
  stretches: [Int; 2] = [0, 0],
  issued: [Int; 2] = [0, 0],
  findings: measurement.Findings = measurement.Findings {},
}

// The readers are the two jobs alone, and then the trials.
data Survey {
  max_cycles: Cycles,
  tuning: Tuning,
  sources: [Source; 2] = [Source {}, Source {}],
  traces: [Trace; 2] = [Trace(), Trace()],
  readers: List<Reader>,
  order: List<Int>,
  is_abandoned: Bool = false,
}

fn Survey.trials(self) -> [Reader] { @readers[2..] }

type Turn =
  | tracing(at: Int, Tracer, budget: Int)
  | reading(at: Int, Measurement, Agenda, [Trace; 2])

type Outcome = traced(at: Int, Tracer, List<Stretch>) | read_on(at: Int, Measurement, Progress)

fn Survey.new(configs: [Config], scope: Scope) -> Survey {
  measurements = measurement.for_trials(configs, scope)

  // A small reservation lets the jobs mix in more ways, so those trials take longest and go first.
  order = List.filled_by(measurements.size, at => at).sorted_by(at => {
    if at < 2 { Int.max_value() } else { Int(configs[at - 2].limits.reserved[0]) }
  })

  var readers = List<Reader>()
  for measurement in take measurements { readers.push(Reader { measurement }) }
  Survey { max_cycles: scope.max_cycles, tuning: scope.tuning, readers, order }
}

fn carry_out(programs: [List<Instruction>; 2], configs: [Config], scope: Scope) -> Survey {
  parallel.work_through(
    Survey(configs, scope),
    at_once: cores.count(),
    next: (edit survey) => survey.next_turn(),
    run: (take turn) => take_turn(turn, programs),
    finish: (edit survey, take outcome) => survey.record(outcome),
  )
}

fn take_turn(take turn: Turn, programs: [List<Instruction>; 2]) -> Outcome {
  match take turn {
    :tracing(at, given, budget) => {
      var tracer = given
      stretches = tracer.run(programs[at], budget)
      :traced(at, tracer, stretches)
    }
    :reading(at, given, agenda, traces) => {
      var measurement = given
      progress = measurement.go_on(agenda, Inputs { programs, traces })
      :read_on(at, measurement, progress)
    }
  }
}

fn Survey.next_turn(edit self) -> Turn? {
  if @is_abandoned { return none }
  max_bytes = @tuning.max_trace_bytes
  @tracing_turn(max_bytes / 8) else @reading_turn() else @tracing_turn(max_bytes)
}

fn Survey.tracing_turn(edit self, max_bytes: Int) -> Turn? {
  if @traces.sum(trace => trace.bytes) > max_bytes { return none }
  for at in 0..2 {
    edit source = @sources[at]
    is_wanted =
      @readers.any(reader => not reader.has_ended and source.is_wanted_by(reader, at, @traces[at]))
    if is_wanted and source.status is :running and source.tracer.take() is some(tracer) {
      return :tracing(at, tracer, source.budget)
    }
  }

  none
}

// A loop with no outcomes makes no stretches, so its tracer can't get ahead, and waits to be asked.
fn Source.is_wanted_by(self, reader: Reader, at: Int, made: Trace) -> Bool {
  if @starts[max_lead - 1] < made.end() { return reader.reach(at) >= @starts[0] }
  reader.progress == :needs_trace(Thread.all[at], made.end())
}

// The last stretch of a trace that the reader has asked for.
fn Reader.reach(self, at: Int) -> Int {
  match @progress {
    some(:needs_trace(thread, stretch)) if Int(thread) == at => stretch
    else => @stretches[at]
  }
}

fn Survey.reading_turn(edit self) -> Turn? {
  for at in @order {
    reader = @readers[at]
    if reader.measurement is none { continue }
    agenda = if at < 2 { @agenda(at) } else { Agenda {} }
    can_go_on = match reader.progress {
      none => true
      some(:needs_trace(thread, stretch)) => stretch < @traces[Int(thread)].end()
      some(:arrived) => agenda.has_work(reader.issued[at])
      some(:gave_up) => false
    }

    if not can_go_on { continue }
    traces = per_thread(job => {
      @traces[Int(job)].part(reader.stretches[Int(job)], reader.reach(Int(job)), @tuning.turn_bytes)
    })

    return :reading(at, try @readers[at].measurement.take(), agenda, traces)
  }

  none
}

// What there is for a job alone to do.
fn Survey.agenda(self, job: Side) -> Agenda {
  // It's timed on just as many instructions as it issued in that trial's overlap.
  claim every target in result.targets {
    @trials().get(target.trial) is some(trial)
      and target.issued == trial.findings.counters[job].issued
      and trial.findings.overlap_end?.cycle == target.cycle
  }

  floor = @trials()
    .filter_map(trial => {
      if trial.has_ended or trial.findings.overlap_end is not none {
        none
      } else {
        trial.issued[job]
      }
    })
    .min()

  var targets = List<Target>()
  for number, trial in @trials() {
    issued = trial.findings.counters[job].issued
    is_due = not @readers[job].findings.cycles_alone.has(number) and issued <= (floor else issued)
    if is_due and trial.findings.overlap_end is some(end) {
      targets.push(Target { trial: number, issued, cycle: end.cycle })
    }
  }

  Agenda { targets: targets.sorted_by(target => target.issued), floor }
}

fn Survey.record(edit self, take outcome: Outcome) {
  match take outcome {
    :traced(at, tracer, stretches) => {
      budget = min(@sources[at].budget * 4, @tuning.max_budget)
      [_, second, third, fourth] = @sources[at].starts
      starts = [second, third, fourth, @traces[at].end()]
      @sources[at] = Source { status: tracer.status, tracer, budget, starts }
      @traces[at].extend(stretches)
    }
    :read_on(at, measurement, progress) => {
      cursor = measurement.replay.cursor
      @readers[at] = Reader {
        has_ended: measurement.has_ended,
        progress,
        stretches: per_thread(job => cursor.stretch(job)),
        issued: cursor.issued,
        findings: measurement.findings,
        measurement: if measurement.has_ended { none } else { measurement },
      }

      // No trial can be finished without both jobs alone, and those are no use without a trial.
      is_lost = @readers.map(reader => reader.progress == :gave_up)
      @is_abandoned = is_lost[..2].has(true) or not is_lost[2..].has(false)
      for job in 0..2 { @traces[job].forget_before(@first_needed(job)) }
    }
  }
}

// The other job alone doesn't read this job's trace.
fn Survey.first_needed(self, job: Int) -> Int {
  var first = @traces[job].end()
  for at, reader in @readers {
    if not reader.has_ended and at != 1 - job { first = min(first, reader.stretches[job]) }
  }

  first
}

fn Survey.overlap(self, trial: Int) -> Overlap? {
  findings = @trials()[trial].findings
  end = try findings.overlap_end
  Overlap {
    cycles: end.cycle,
    shares: [try @share(trial, :urgent, end), try @share(trial, :background, end)],
  }
}

fn Survey.share(self, trial: Int, job: Thread, end: Mark) -> Share? {
  Share {
    issued: @trials()[trial].findings.counters[Int(job)].issued,
    cycles_alone: try @readers[Int(job)].findings.cycles_alone.get(trial),
    status: @status(job, end),
  }
}

fn Survey.ending(self, job: Thread, end: Mark) -> Ending {
  Ending { cycle: end.cycle, status: @status(job, end) }
}

fn Survey.status(self, job: Thread, end: Mark) -> Status {
  if end.finished[Int(job)] { @sources[Int(job)].status } else { :running }
}
