// Serves the same requests alone, and then beside the background job under each setting.
import parallel
import ./arrivals { Arrivals }
import ./bytecode { Instruction }
import ./core { Config, Core }
import ./experiment { Cycles, Share }
import ./latency { Latencies }
import ./machine { Status }
import ./service { Service }
import ./solo { Work }
import ./thread { Thread }

// The configs may differ only in how the core is shared.
pub data Workload {
  programs: [List<Instruction>; 2],
  arrivals: Arrivals,
  configs: List<Config>,
  max_cycles: Cycles,
}

// How the requests fared in a trial. The answer is that of the last one that was served.
pub data Outcome { served: Int, latencies: Latencies, answer: u32?, status: Status }

// `cycles` is how long the background job ran: for the whole trial, or until a fault finished it.
pub data Setting { config: Config, outcome: Outcome, cycles: Int, background: Share }
  where background.issued == 0 or background.cycles_alone > 0

pub data Sweep { requests: Int, alone: Outcome, settings: List<Setting> }

// A job's status at the end of each trial that it was in.
pub fn Sweep.statuses(self, job: Thread) -> List<Status> {
  match job {
    :urgent => [@alone.status] + @settings.map(setting => setting.outcome.status)
    :background => @settings.map(setting => setting.background.status)
  }
}

pub fn Workload.serve(self) -> Sweep {
  (alone, trials) = parallel.both_complete(
    () => @serve_alone(),
    () => parallel.map(@configs, config => @serve_together(config)),
  )

  times = solo.times_alone(@configs[0], @programs[1], :repeatedly, trials.map(trial => trial.work))
  settings = List.filled_by(trials.size, at => {
    Trial { outcome, work, status } = trials[at]
    background = Share { issued: work.issued, cycles_alone: times[at], status }
    Setting { config: @configs[at], outcome, cycles: work.cycles, background }
  })

  Sweep { requests: @arrivals.cycles.size, alone, settings }
}

// The work and the status are the background job's.
data Trial { outcome: Outcome, work: Work, status: Status }

fn Workload.serve_alone(self) -> Outcome {
  @finish(Service(Core.alone(@configs[0], @programs[0]), @arrivals))
}

fn Workload.serve_together(self, config: Config) -> Trial {
  var service = Service(Core(config, @programs[0], @programs[1]), @arrivals)

  // The background job only stays finished after a fault. The requests then go on without it.
  while @goes_on(service) and not service.core.has_finished(:background) { service.tick() }

  work = Work { issued: service.core.jobs[1].counters.issued, cycles: service.core.cycles() }
  status = service.core.status(:background)
  Trial { outcome: @finish(service), work, status }
}

fn Workload.goes_on(self, service: Service) -> Bool {
  service.core.cycles() < @max_cycles and not service.has_ended()
}

fn Workload.finish(self, take service: Service) -> Outcome {
  while @goes_on(service) { service.tick() }

  Outcome {
    served: service.replies.size,
    latencies: latency.rank(service.replies.map(reply => reply.latency), @arrivals.cycles.size),
    answer: service.replies.last()?.answer,
    status: service.core.status(:urgent),
  }
}
