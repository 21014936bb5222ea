// Serves the same requests alone, and then beside the background job under each setting.
// The terms in its claims are defined in service_rules.stet.
import parallel
import ./arrivals { Arrivals }
import ./bytecode { Instruction }
import ./core { Config, Core }
import ./experiment { Cycles, Share }
import ./latency
import ./machine { Status }
import ./service { Service }
import ./service_rules {
  compares_same_work, ends_as, has_works, is_work_of, overlap_through, reports_on, run_through,
  start_alone, start_together, takes_alone,
}
import ./solo { Work }
import ./sweep { Outcome, ServiceTrial, Sweep, Warmup }

pub data Workload {
  programs: [List<Instruction>; 2],
  arrivals: Arrivals,
  configs: List<Config>,
  max_cycles: Cycles,
  warmup: Warmup = 0,
} where warmup < max_cycles

// The configs may differ only in how the core is shared, so one run of each job alone serves all.
pub fn Workload.serve(self) -> Sweep {
  proved require every config in @configs { config.unshared() == @configs[0].unshared() }
  claim result.requests == @arrivals.cycles.size and result.alone.has_answer_of(@programs[0])
  claim result.trials.size == @configs.size and every at, trial in result.trials {
    trial.config == @configs[at] and trial.outcome.has_answer_of(@programs[0])
  }

  // Each row is of a trial that knows nothing of the warm-up, and ranks just the requests after it.
  claim result.warmup == @warmup
    and result.measured == @arrivals.cycles.count(arrival => arrival > @warmup)
  claim reports_on(self, start_alone(@configs[0], @programs[0], @arrivals), result.alone)
  claim every trial in result.trials {
    reports_on(self, start_together(trial.config, @programs, @arrivals), trial.outcome)
  }

  // Each row has the background job's status at the end of its overlap, which a fault would end.
  claim every trial in result.trials { ends_as(self, trial.config, trial.background.status) }

  // The background job's slowdown compares the same work.
  claim every trial in result.trials { compares_same_work(self, trial) }

  (alone, untimed) = parallel.both_complete(
    () => @serve_alone(),
    () => parallel.map(@configs, config => @serve_together(config)),
  )

  works = untimed.flat_map(trial => [trial.warm, trial.whole])
  times = solo.times_alone(@configs[0], @programs[1], :repeatedly, works)
  trials = untimed.map(trial => @timed(trial, from: times[trial.warm], to: times[trial.whole]))

  measured = @arrivals.count_after(@warmup)
  Sweep { requests: @arrivals.cycles.size, warmup: @warmup, measured, alone, trials }
}

// A trial whose background job has yet to be timed alone. It has that job's work in the warm-up and
// in the whole trial, and its status.
data UntimedTrial { config: Config, outcome: Outcome, warm: Work, whole: Work, status: Status }

// Takes the background job's times alone for the warm-up's work and for the whole trial's.
fn Workload.timed(self, trial: UntimedTrial, from: Int, to: Int) -> ServiceTrial {
  proved require has_works(self, trial.config, trial.warm, trial.whole)
  proved require takes_alone(self, trial.config, trial.warm, from)
  proved require takes_alone(self, trial.config, trial.whole, to)
  claim result.config == trial.config and result.outcome == trial.outcome
  claim compares_same_work(self, result) and result.background.status == trial.status

  UntimedTrial { config, outcome, warm, whole, status } = trial
  issued = whole.issued - warm.issued

  // Alone, it may issue all of those in one cycle with the warm-up's last. They still need a cycle.
  cycles_alone = if issued > 0 and to == from { 1 } else { to - from }
  background = Share { issued, cycles_alone, status }
  ServiceTrial { config, outcome, cycles: whole.cycles - warm.cycles, background }
}

fn Workload.serve_alone(self) -> Outcome {
  claim result.has_answer_of(@programs[0])
  claim reports_on(self, start_alone(@configs[0], @programs[0], @arrivals), result)

  var service = Service(Core.alone(@configs[0], @programs[0]), @arrivals)
  @finish(edit service)
}

fn Workload.serve_together(self, config: Config) -> UntimedTrial {
  claim result.config == config and result.outcome.has_answer_of(@programs[0])
  claim reports_on(self, start_together(config, @programs, @arrivals), result.outcome)
  claim has_works(self, config, result.warm, result.whole) and ends_as(self, config, result.status)

  var service = Service(Core(config, @programs[0], @programs[1]), @arrivals)
  warm = run_overlap(edit service, through: @warmup)
  whole = run_overlap(edit service, through: @max_cycles)

  // The background job only stays finished after a fault. The requests then go on without it.
  status = service.core.status(:background)
  UntimedTrial { config, outcome: @finish(edit service), warm, whole, status }
}

// Goes on for as long as both jobs do, and returns all of the background job's work so far.
fn run_overlap(edit service: Service, through: Int) -> Work {
  claim is_work_of(service, result) and overlap_through(old service, through) == service
  claim every last: Int {
    if last >= through {
      overlap_through(service, last) == overlap_through(old service, last)
    }
  }

  claim every last: Int {
    if last >= through { run_through(service, last) == run_through(old service, last) }
  }

  while goes_on(service, through) and not service.core.has_finished(:background) {
    invariant every last: Int {
      if last >= through {
        overlap_through(service, last) == overlap_through(old service, last)
      }
    }

    invariant every last: Int {
      if last >= through { run_through(service, last) == run_through(old service, last) }
    }

    service.tick()
  }

  Work { issued: service.core.jobs[1].counters.issued, cycles: service.core.cycles() }
}

fn goes_on(service: Service, through: Int) -> Bool {
  service.core.cycles() < through and not service.has_ended()
}

fn Workload.finish(self, edit service: Service) -> Outcome {
  proved require service.arrivals == @arrivals
  claim result.has_answer_of((old service).handler().program)
  claim service.has_ended() or service.core.cycles() >= @max_cycles
  claim reports_on(self, old service, result)

  while goes_on(service, @max_cycles) {
    invariant run_through(service, @max_cycles) == run_through(old service, @max_cycles)

    service.tick()
  }

  measured = @arrivals.count_after(@warmup)
  first = min(@arrivals.cycles.size - measured, service.replies.size)
  proof service_rules.measured_are_last(service, @warmup, first, service.replies.size)
  Outcome {
    served: service.replies.size,
    latencies: latency.rank(service.replies[first..].map(reply => reply.latency), measured),
    answer: service.replies.last()?.answer,
    status: service.core.status(:urgent),
  }
}
