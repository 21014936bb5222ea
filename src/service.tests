import random
import ./arbiter { Policy }
import ./plain_service { PlainService }
import ./samples {
  arriving, default_config, program, random_arrivals, random_handler, random_slow_config,
}

fn serve_alone(source: Str, cycles: Str) -> Service {
  var service = Service(Core.alone(default_config, program(source)), arriving(cycles))
  while not service.has_ended() { service.tick() }
  service
}

// Each request is fetched in one cycle, and issues in the next two.
fn latencies(cycles: Str) -> List<Int> {
  serve_alone("add r1, r1, 1 / halt r1", cycles).replies.map(reply => reply.latency)
}

test latencies {
  "1"       => [3]
  "5 5 5"   => [3, 6, 9]
  "5 7"     => [3, 4]
  "5 8"     => [3, 3]
  "5 5 900" => [3, 6, 3]
}

test "a request that faults isn't served, and ends the service" {
  service = serve_alone("add r1, r1, 1 / sub r2, r1, 3 / div r3, r1, r2 / halt r1", "1 50 100 150")
  expect service.replies.map(reply => reply.answer) == [1, 2]
  expect service.core.cycles() == 103
  expect service.core.status(:urgent) == :faulted(2, :division_by_zero)
}

fn expect_plain_service(seed: u64) {
  var rng = random.new(seed)
  shared_core = random_slow_config(edit rng, Policy.all[rng.below(3)])
  (urgent, background) = (random_handler(edit rng), random_handler(edit rng))
  requests = random_arrivals(edit rng)

  var service = Service(Core(shared_core, urgent, background), requests)
  var plain = PlainService(shared_core, urgent, background, requests.cycles.map(at => Int(at)))
  while not plain.has_ended() and plain.core.cycle < 1000 {
    service.tick()
    plain.tick()
    expect service.has_ended() == plain.has_ended()
    expect service.replies.map(reply => (reply.latency, reply.answer)) == plain.served()
    for at, job in service.core.jobs { expect job.counters == plain.core.threads[at].counters }
  }
}

test "every cycle matches the plain service" (seed: u64) { expect_plain_service(seed) }

// Generated seeds often repeat.
test "every cycle of 200 different services matches the plain service" {
  set_time_limit(120s)
  for seed in 0..200 { expect_plain_service(u64(seed)) }
}
