// What `serve` finds: a row for the requests alone, and one for the trial of each setting.
import ./bytecode { Instruction }
import ./core { Config }
import ./experiment { Share }
import ./latency { Latencies }
import ./machine { Status }
import ./process { is_answer }
import ./thread { Thread }

// Cycles 1 to this one run like any others, but are left out of the latencies and the slowdown.
pub type Warmup = Int where it >= 0

// How the requests fared in a trial. The answer is that of the last one that was served. Only the
// latencies leave the warm-up out.
pub data Outcome { served: Int, latencies: Latencies, answer: u32?, status: Status }

// Whether the cycles ran out before the last request, or one that faults, had finished.
pub fn Outcome.is_cut_off(self) -> Bool { @status is :running }

pub spec fn Outcome.has_answer_of(self, program: [Instruction]) -> Bool {
  answer = @answer else return @served == 0
  @served > 0 and is_answer(program, @served - 1, answer)
}

// Trials that served as many requests have the same answer, whatever their settings.
pub proof fn answers_agree(a: Outcome, b: Outcome, program: [Instruction]) {
  require a.has_answer_of(program), b.has_answer_of(program), a.served == b.served
  claim a.answer == b.answer

  if (a.answer, b.answer) is (some(first), some(second)) {
    process.a_run_has_one_answer(program, a.served - 1, first, second)
  }
}

// One setting's row, as an experiment's Trial is for `compare`. `cycles` is how long the background
// job ran after the warm-up: until the trial ended, or until a fault finished it. Its share is what
// it issued in those cycles, and its time alone for that.
pub data ServiceTrial { config: Config, outcome: Outcome, cycles: Int, background: Share }
  where background.issued == 0 or background.cycles_alone > 0

pub fn ServiceTrial.has_background_fault(self) -> Bool { @background.status is :faulted(_, _) }

// Of all the requests, `measured` arrive after the warm-up.
pub data Sweep {
  requests: Int,
  warmup: Warmup,
  measured: Int,
  alone: Outcome,
  trials: List<ServiceTrial>,
}

// Whether the warm-up left too few cycles for the trial's slowdown to mean anything. A time alone
// can gain or lose a whole stall at either end.
pub fn Sweep.is_too_short(self, trial: ServiceTrial) -> Bool {
  @warmup > 0 and trial.cycles < 10 * trial.config.miss_penalty + 200
}

// A job's status at the end of each trial that it was in.
pub fn Sweep.statuses(self, job: Thread) -> List<Status> {
  match job {
    :urgent => [@alone.status] + @trials.map(trial => trial.outcome.status)
    :background => @trials.map(trial => trial.background.status)
  }
}
