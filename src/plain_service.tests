// The slow and obvious way to serve requests, on the plain core, to test the real one against.
import ./bytecode { Instruction }
import ./core { Config }
import ./machine { Status }
import ./plain_core { PlainCore, PlainThread }
import ./waiting_queue { Limits }
import ./workload { Workload }

// `finished` has the cycle in which each of a thread's runs finished, and how.
pub data PlainService {
  core: PlainCore,
  arrivals: List<Int>,
  has_background: Bool,
  is_busy: [Bool; 2] = [false, false],
  finished: [List<(Int, Status)>; 2] = [[], []],
}

pub fn PlainService.new(
  config: Config,
  urgent: [Instruction],
  background: [Instruction]?,
  arrivals: [Int],
) -> PlainService {
  threads = [urgent, background else []].map(program => PlainThread { program, status: :halted(0) })
  PlainService {
    core: PlainCore { config, threads },
    arrivals,
    has_background: background is not none,
  }
}

pub fn PlainService.tick(edit self) {
  has_request = @arrivals.count(arrival => arrival <= @core.cycle + 1) > @finished[0].size
  for t, has_work in [has_request, @has_background] {
    if has_work and not @is_busy[t] and @fault(t) is none {
      edit thread = @core.threads[t]
      (thread.next, thread.status, @is_busy[t]) = (0, :running, true)
    }
  }

  _ = @core.tick()
  for t, thread in @core.threads {
    if @is_busy[t] and thread.status is not :running and @core.backlog(t) == 0 {
      @finished[t].push((@core.cycle, thread.status))
      @is_busy[t] = false
    }
  }
}

pub fn PlainService.fault(self, t: Int) -> (Int, Status)? {
  @finished[t].first_where(((_, status)) => status is :faulted(_, _))
}

pub fn PlainService.has_ended(self) -> Bool {
  @finished[0].size == @arrivals.size or @fault(0) is not none
}

// The latency and the answer of each request that was served.
pub fn PlainService.served(self) -> List<(Int, u32)> {
  var served = List<(Int, u32)>()
  for at, (cycle, status) in @finished[0] {
    if status is :halted(answer) { served.push((cycle - @arrivals[at] + 1, answer)) }
  }

  served
}

// A workload's trial, once it has ended or run the cycle `through`.
pub fn plain_trial(
  workload: Workload,
  config: Config,
  background: [Instruction]?,
  through: Int,
) -> PlainService {
  arrivals = workload.arrivals.cycles.map(at => Int(at))
  var plain = PlainService(config, workload.programs[0], background, arrivals)
  while not plain.has_ended() and plain.core.cycle < through { plain.tick() }
  plain
}

// The trial of the row `alone`.
pub fn plain_trial_alone(workload: Workload) -> PlainService {
  plain_trial(workload, whole_core(workload.configs[0]), none, workload.max_cycles)
}

pub fn whole_core(config: Config) -> Config {
  Config { ..config, limits: Limits { size: config.limits.size } }
}
