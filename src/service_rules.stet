// How a trial of the service goes, a cycle at a time from its start. Only claims use this.
import ./arrivals { Arrivals }
import ./bytecode { Instruction }
import ./core { Config, Core }
import ./service { Service }

// The service once it has ended, or run its last cycle.
pub spec fn run_through(service: Service, last: Int) -> Service? {
  decreases last - service.core.cycles()

  if service.core.cycles() >= last or service.has_ended() { return service }
  run_through(try ticked(service), last)
}

// The service once either job has ended, or it has run its last cycle.
pub spec fn overlap_through(service: Service, last: Int) -> Service? {
  decreases last - service.core.cycles()

  has_ended = service.has_ended() or service.core.has_finished(:background)
  if service.core.cycles() >= last or has_ended { return service }
  overlap_through(try ticked(service), last)
}

// Of the first requests that were served, the latencies of those that arrived after the warm-up.
pub spec fn latencies_after(service: Service, warmup: Int, served: Int) -> [Int] {
  require served <= service.replies.size

  if served <= 0 { return [] }
  earlier = latencies_after(service, warmup, served - 1)
  is_measured = service.arrivals.cycles[served - 1] > warmup
  if is_measured { earlier + [service.replies[served - 1].latency] } else { earlier }
}

pub proof fn measured_are_last(service: Service, warmup: Int, first: Int, served: Int) {
  require 0 <= served <= service.replies.size and first >= 0
  require every at in 0..served { (service.arrivals.cycles[at] > warmup) == (at >= first) }
  claim latencies_after(service, warmup, served)
    == service.replies[min(first, served)..served].map(reply => reply.latency)

  if served > 0 { measured_are_last(service, warmup, first, served - 1) }
}

// To a proof, these are none if the call doesn't return.
pub fn start_alone(config: Config, handler: [Instruction], arrivals: Arrivals) -> Service? {
  Service(Core.alone(config, handler), arrivals)
}

pub fn start_together(
  config: Config,
  programs: [List<Instruction>; 2],
  arrivals: Arrivals,
) -> Service? {
  Service(Core(config, programs[0], programs[1]), arrivals)
}

fn ticked(take service: Service) -> Service? {
  proved require not service.has_ended()
  claim if result is some(next) { next.core.cycles() == (old service).core.cycles() + 1 }

  service.tick()
  service
}
