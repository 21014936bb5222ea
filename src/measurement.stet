// What one replay has to find out, for a trial's two jobs together or for one job alone. It can be
// left off whenever it runs out of trace.
import ./core { Config, Counters }
import ./experiment { Cycles }
import ./pipeline { Pipeline }
import ./replay { Goal, Inputs, Progress, Replay }
import ./thread { Thread, per_thread }
import ./tuning { Tuning }

pub data Scope { max_cycles: Cycles, runs_to_the_end: Bool, tuning: Tuning }

// Where a replay stood when it reached a goal.
pub data Mark { cycle: Int, finished: [Bool; 2] }

pub data Findings {
  overlap_end: Mark? = none,
  counters: [Counters; 2] = [Counters {}; 2],  // at the overlap's end
  cycles_alone: Map<Int, Int> = Map(),         // for each trial
  run_end: Mark? = none,
}

pub type Measurement {
  scope: Scope,
  lone_job: Thread?,
  pub readonly replay: Replay,
  pub readonly findings: Findings = Findings {},
  pub readonly has_ended: Bool = false,
}

pub fn Measurement.together(config: Config, scope: Scope) -> Measurement {
  replay = Replay(config, [true, true], keeps_tallies: scope.runs_to_the_end, scope.tuning)
  Measurement { scope, lone_job: none, replay }
}

pub fn Measurement.alone(job: Thread, config: Config, scope: Scope) -> Measurement {
  claim result.has_alone(job, config)

  replay = Replay(config.unshared(), only(job), keeps_tallies: false, scope.tuning)
  Measurement { scope, lone_job: job, replay }
}

// A job alone has the same hardware and the whole queue, and the other thread has no job.
pub spec fn Measurement.has_alone(self, job: Thread, config: Config) -> Bool {
  @lone_job == job
    and @replay.config == config.unshared()
    and @replay.cursor.has_finished(job.other())
    and not @replay.cursor.has_finished(job)
}

// A trial whose overlap ended in `cycle`, when the job had issued this many.
pub data Target { trial: Int, issued: Int, cycle: Int }

// What a job alone may do. It can't go back, so it mustn't pass a trial whose overlap hasn't ended.
// `floor` is the least that the job has issued in any of those.
pub data Agenda { targets: List<Target> = [], floor: Int? = none }

pub fn Agenda.has_work(self, issued: Int) -> Bool {
  not @targets.is_empty() or issued < (@floor else Int.max_value())
}

pub fn Measurement.go_on(edit self, agenda: Agenda, inputs: Inputs) -> Progress {
  var pipe = Pipeline()
  progress = match @lone_job {
    some(job) => @go_on_alone(job, agenda, inputs, edit pipe)
    none => @go_on_together(inputs, edit pipe)
  }

  @has_ended = progress is :gave_up or (progress is :arrived and agenda.floor is none)
  progress
}

fn Measurement.go_on_together(edit self, inputs: Inputs, edit pipe: Pipeline) -> Progress {
  if @findings.overlap_end is none {
    goal = Goal { cycle: @scope.max_cycles, finished: [true, true] }
    progress = @replay.advance(goal, inputs, edit pipe)
    if progress is not :arrived { return progress }
    (@findings.overlap_end, @findings.counters) = (@mark(), @replay.counters())
  }

  has_urgent_finished = @findings.overlap_end?.finished[0] == true
  @run_to_the_end(if has_urgent_finished { :background } else { :urgent }, inputs, edit pipe)
}

fn Measurement.go_on_alone(
  edit self,
  job: Thread,
  agenda: Agenda,
  inputs: Inputs,
  edit pipe: Pipeline,
) -> Progress {
  for target in agenda.targets {
    progress = @replay.advance(issuing(job, target.issued), inputs, edit pipe)
    if progress is not :arrived { return progress }

    // The overlap may end during a wait that the job has even alone. That isn't the other's doing.
    caught_up = copy @replay.cursor
    issued = caught_up.issued[Int(job)]
    stall = Goal { ..issuing(job, issued + 1), cycle: target.cycle, finished: only(job) }
    peeked = @replay.advance(stall, inputs, edit pipe)
    stall_end = replace(edit @replay.cursor, caught_up)
    if peeked is not :arrived { return peeked }
    @findings.cycles_alone[target.trial] = stall_end.now - Int(stall_end.issued[Int(job)] > issued)
  }

  match agenda.floor {
    some(floor) => @replay.advance(issuing(job, floor), inputs, edit pipe)
    none => @run_to_the_end(job, inputs, edit pipe)
  }
}

fn Measurement.run_to_the_end(
  edit self,
  job: Thread,
  inputs: Inputs,
  edit pipe: Pipeline,
) -> Progress {
  if not @scope.runs_to_the_end { return :arrived }
  goal = Goal { cycle: @scope.max_cycles, finished: only(job) }
  progress = @replay.advance(goal, inputs, edit pipe)
  if progress is :arrived { @findings.run_end = @mark() }
  progress
}

fn Measurement.mark(self) -> Mark {
  cursor = @replay.cursor
  Mark { cycle: cursor.now, finished: per_thread(job => cursor.has_finished(job)) }
}

fn only(job: Thread) -> [Bool; 2] { [job is :urgent, job is :background] }

fn issuing(job: Thread, count: Int) -> Goal {
  var goal = Goal {}
  goal.issued[Int(job)] = count
  goal
}
