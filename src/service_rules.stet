// What each row of a sweep has to say of its trial, and how that trial goes, a cycle at a time from
// its start. Only claims use this.
import ./arrivals { Arrivals }
import ./bytecode { Instruction }
import ./core { Config, Core }
import ./machine { Status }
import ./service { Service }
import ./solo { Work, is_time_alone }
import ./sweep { Outcome, ServiceTrial }
import ./workload { Workload }

// Whether it's the outcome of the trial that starts so. Every request that arrives after the
// warm-up is ranked, whether or not it was served, and nothing else depends on the warm-up.
pub spec fn reports_on(workload: Workload, start: Service?, outcome: Outcome) -> Bool {
  first = start else return false
  end = run_through(first, workload.max_cycles) else return false
  measured = workload.arrivals.cycles.count(arrival => arrival > workload.warmup)
  end.arrivals == workload.arrivals
    and outcome.served == end.replies.size
    and outcome.answer == end.replies.last()?.answer
    and outcome.status == end.core.status(:urgent)
    and outcome.latencies.are_of(latencies_after(end, workload.warmup, end.replies.size), measured)
}

// Whether the trial has what the background job did after the warm-up. Its time alone is from
// where it would have done the warm-up's work to where it would have done it all. With no warm-up,
// the first of those is no work in no cycles, so it's timed from cycle 1.
pub spec fn compares_same_work(workload: Workload, trial: ServiceTrial) -> Bool {
  ServiceTrial { config, cycles, background, .. } = trial
  any warm: Work, whole: Work, from: Int, to: Int {
    has_works(workload, config, warm, whole)
      and takes_alone(workload, config, warm, from)
      and takes_alone(workload, config, whole, to)
      and cycles == whole.cycles - warm.cycles
      and background.issued == whole.issued - warm.issued
      and background.cycles_alone
        == if background.issued > 0 { max(to - from, 1) } else { to - from }
  }
}

pub spec fn takes_alone(workload: Workload, config: Config, work: Work, cycles: Int) -> Bool {
  is_time_alone(
    config.unshared(),
    workload.programs[1],
    :repeatedly,
    work.issued,
    work.cycles,
    cycles,
  )
}

// Whether they're the background job's work in the warm-up and in the whole trial.
pub spec fn has_works(workload: Workload, config: Config, warm: Work, whole: Work) -> Bool {
  start = start_together(config, workload.programs, workload.arrivals) else return false
  warmed = overlap_through(start, workload.warmup) else return false
  end = overlap_through(start, workload.max_cycles) else return false
  is_work_of(warmed, warm) and is_work_of(end, whole)
}

// Whether it's the background job's status once either job has ended, or the cycles have run out.
pub spec fn ends_as(workload: Workload, config: Config, status: Status) -> Bool {
  start = start_together(config, workload.programs, workload.arrivals) else return false
  end = overlap_through(start, workload.max_cycles) else return false
  status == end.core.status(:background)
}

pub spec fn is_work_of(service: Service, work: Work) -> Bool {
  work.issued == service.core.jobs[1].counters.issued and work.cycles == service.core.cycles()
}

// The service once it has ended, or run its last cycle.
pub spec fn run_through(service: Service, last: Int) -> Service? {
  decreases last - service.core.cycles()

  if service.core.cycles() >= last or service.has_ended() { return service }
  run_through(try ticked(service), last)
}

// The service once either job has ended, or it has run its last cycle.
pub spec fn overlap_through(service: Service, last: Int) -> Service? {
  decreases last - service.core.cycles()

  has_ended = service.has_ended() or service.core.has_finished(:background)
  if service.core.cycles() >= last or has_ended { return service }
  overlap_through(try ticked(service), last)
}

// Of the first requests that were served, the latencies of those that arrived after the warm-up.
spec fn latencies_after(service: Service, warmup: Int, served: Int) -> [Int] {
  require served <= service.replies.size

  if served <= 0 { return [] }
  earlier = latencies_after(service, warmup, served - 1)
  is_measured = service.arrivals.cycles[served - 1] > warmup
  if is_measured { earlier + [service.replies[served - 1].latency] } else { earlier }
}

pub proof fn measured_are_last(service: Service, warmup: Int, first: Int, served: Int) {
  require 0 <= served <= service.replies.size and first >= 0
  require every at in 0..served { (service.arrivals.cycles[at] > warmup) == (at >= first) }
  claim latencies_after(service, warmup, served)
    == service.replies[min(first, served)..served].map(reply => reply.latency)

  if served > 0 { measured_are_last(service, warmup, first, served - 1) }
}

// To a proof, these are none if the call doesn't return.
pub fn start_alone(config: Config, handler: [Instruction], arrivals: Arrivals) -> Service? {
  Service(Core.alone(config, handler), arrivals)
}

pub fn start_together(
  config: Config,
  programs: [List<Instruction>; 2],
  arrivals: Arrivals,
) -> Service? {
  Service(Core(config, programs[0], programs[1]), arrivals)
}

fn ticked(take service: Service) -> Service? {
  proved require not service.has_ended()
  claim if result is some(next) { next.core.cycles() == (old service).core.cycles() + 1 }

  service.tick()
  service
}
