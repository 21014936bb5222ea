// Serves the same requests alone, and then beside the background job under each setting.
import parallel
import ./arrivals { Arrivals }
import ./bytecode { Instruction }
import ./core { Config, Core }
import ./experiment { Cycles, Share }
import ./latency { Latencies }
import ./machine { Status }
import ./process { is_answer }
import ./service { Service }
import ./solo { Work, is_time_alone }
import ./thread { Thread }

// Cycles 1 to this one run like any others, but are left out of the latencies and the slowdown.
pub type Warmup = Int where it >= 0

pub data Workload {
  programs: [List<Instruction>; 2],
  arrivals: Arrivals,
  configs: List<Config>,
  max_cycles: Cycles,
  warmup: Warmup = 0,
} where warmup < max_cycles

// How the requests fared in a trial. The answer is that of the last one that was served. Only the
// latencies leave the warm-up out.
pub data Outcome { served: Int, latencies: Latencies, answer: u32?, status: Status }

pub spec fn Outcome.has_answer_of(self, program: [Instruction]) -> Bool {
  answer = @answer else return @served == 0
  @served > 0 and is_answer(program, @served - 1, answer)
}

// Trials that served as many requests have the same answer, whatever their settings.
pub proof fn answers_agree(a: Outcome, b: Outcome, program: [Instruction]) {
  require a.has_answer_of(program), b.has_answer_of(program), a.served == b.served
  claim a.answer == b.answer

  if (a.answer, b.answer) is (some(first), some(second)) {
    process.a_run_has_one_answer(program, a.served - 1, first, second)
  }
}

// `cycles` is how long the background job ran after the warm-up: until the trial ended, or until a
// fault finished it. Its share is what it issued in those cycles, and its time alone for that.
pub data Setting { config: Config, outcome: Outcome, cycles: Int, background: Share }
  where background.issued == 0 or background.cycles_alone > 0

// Of all the requests, `measured` arrive after the warm-up.
pub data Sweep {
  requests: Int,
  warmup: Warmup,
  measured: Int,
  alone: Outcome,
  settings: List<Setting>,
}

// A job's status at the end of each trial that it was in.
pub fn Sweep.statuses(self, job: Thread) -> List<Status> {
  match job {
    :urgent => [@alone.status] + @settings.map(setting => setting.outcome.status)
    :background => @settings.map(setting => setting.background.status)
  }
}

// The configs may differ only in how the core is shared, so one run of each job alone serves all.
pub fn Workload.serve(self) -> Sweep {
  proved require every config in @configs { config.unshared() == @configs[0].unshared() }
  claim result.requests == @arrivals.cycles.size and result.alone.has_answer_of(@programs[0])
  claim result.settings.size == @configs.size and every at, setting in result.settings {
    setting.config == @configs[at] and setting.outcome.has_answer_of(@programs[0])
  }

  // The background job's slowdown compares the same work.
  claim every setting in result.settings {
    is_time_alone(
      setting.config.unshared(),
      @programs[1],
      :repeatedly,
      setting.background.issued,
      setting.cycles,
      setting.background.cycles_alone,
    )
  }

  (alone, trials) = parallel.both_complete(
    () => @serve_alone(),
    () => parallel.map(@configs, config => @serve_together(config)),
  )

  works = trials.map(trial => trial.warm) + trials.map(trial => trial.whole)
  times = solo.times_alone(@configs[0], @programs[1], :repeatedly, works)
  settings = List.filled_by(trials.size, at => {
    Trial { outcome, warm, whole, status } = trials[at]
    issued = whole.issued - warm.issued
    between = times[trials.size + at] - times[at]

    // Alone, it may issue all of them in the same cycle as the warm-up's last. They need that
    // cycle.
    cycles_alone = if issued > 0 and between == 0 { 1 } else { between }
    background = Share { issued, cycles_alone, status }
    Setting { config: @configs[at], outcome, cycles: whole.cycles - warm.cycles, background }
  })

  measured = @arrivals.count_after(@warmup)
  Sweep { requests: @arrivals.cycles.size, warmup: @warmup, measured, alone, settings }
}

// The background job's work in the warm-up and in the whole trial, and its status.
data Trial { outcome: Outcome, warm: Work, whole: Work, status: Status }

fn Workload.serve_alone(self) -> Outcome {
  claim result.has_answer_of(@programs[0])

  var service = Service(Core.alone(@configs[0], @programs[0]), @arrivals)
  @finish(edit service)
}

fn Workload.serve_together(self, config: Config) -> Trial {
  claim result.outcome.has_answer_of(@programs[0])

  var service = Service(Core(config, @programs[0], @programs[1]), @arrivals)
  warm = run_overlap(edit service, through: @warmup)
  whole = run_overlap(edit service, through: @max_cycles)

  // The background job only stays finished after a fault. The requests then go on without it.
  status = service.core.status(:background)
  Trial { outcome: @finish(edit service), warm, whole, status }
}

// Goes on for as long as both jobs do, and returns all of the background job's work so far.
fn run_overlap(edit service: Service, through: Int) -> Work {
  while goes_on(service, through) and not service.core.has_finished(:background) { service.tick() }

  Work { issued: service.core.jobs[1].counters.issued, cycles: service.core.cycles() }
}

fn goes_on(service: Service, through: Int) -> Bool {
  service.core.cycles() < through and not service.has_ended()
}

fn Workload.finish(self, edit service: Service) -> Outcome {
  proved require service.arrivals == @arrivals
  claim result.has_answer_of((old service).handler().program)
  claim service.has_ended() or service.core.cycles() >= @max_cycles

  // Every request that arrives after the warm-up is ranked, whether or not it was served.
  claim result.served == service.replies.size
    and result.latencies.are_of(@measured_latencies(service), @arrivals.count_after(@warmup))

  while goes_on(service, @max_cycles) { service.tick() }

  measured = @arrivals.count_after(@warmup)
  first = min(@arrivals.cycles.size - measured, service.replies.size)
  Outcome {
    served: service.replies.size,
    latencies: latency.rank(service.replies[first..].map(reply => reply.latency), measured),
    answer: service.replies.last()?.answer,
    status: service.core.status(:urgent),
  }
}

spec fn Workload.measured_latencies(self, service: Service) -> [Int] {
  range_list(0, service.replies.size)
    .filter(n => service.arrivals.cycles[n] > @warmup)
    .map(n => service.replies[n].latency)
}
