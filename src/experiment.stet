// Measures how much two jobs slow each other, by running them together and then each alone.
//
// The survey does that quickly. The code here does it on the Core, a cycle at a time, which defines
// the answers, and takes over whenever the survey gives up.
import parallel
import ./arbiter { Policy }
import ./bytecode { Instruction }
import ./core { Config, Core, Counters }
import ./machine { Status }
import ./survey
import ./thread { Thread }
import ./waiting_queue { Limits }

pub type Cycles = Int where it >= 1

// No run goes past `max_cycles`, since a program may never stop.
pub data Experiment { programs: [List<Instruction>; 2], config: Config, max_cycles: Cycles }

// The cycles until the first job finished. After that, the other has nobody to slow it down.
pub data Overlap { cycles: Int, shares: [Share; 2] }

// What a job did during the overlap, and how long it takes to get as far alone.
pub data Share { issued: Int, cycles_alone: Int, status: Status }

// The status is :running if the job ran out of cycles.
pub data Ending { cycle: Int, status: Status }

// The counters cover the overlap.
pub data Results {
  overlap: Overlap,
  counters: [Counters; 2],
  together: [Ending; 2],
  alone: [Ending; 2],
}

pub data Trial { config: Config, overlap: Overlap }

// Tries each policy, with more and more of the queue reserved for the urgent job.
pub fn Experiment.compare(self) -> List<Trial> {
  size = @config.limits.size
  var reservations = [0, 1, 2, 4, 6, 7].map(eighths => size * eighths / 8)
  reservations.dedup()

  var configs = List<Config>()
  for policy in Policy.all {
    for entries in reservations {
      configs.push(Config { ..@config, policy, limits: Limits { size, reserved: [entries, 0] } })
    }
  }

  overlaps = survey.overlaps(@programs, configs, @max_cycles)
  parallel.filled_by(configs.size, at => Trial {
    config: configs[at],
    overlap: overlaps[at] else Experiment { ..self, config: configs[at] }.plain_overlap(),
  })
}

// Runs the jobs to their ends.
pub fn Experiment.run(self) -> Results {
  survey.results(@programs, @config, @max_cycles) else @plain_run()
}

// Runs the jobs only as far as the overlap.
fn Experiment.plain_overlap(self) -> Overlap {
  var cores = @cores()
  cores.run_overlap(@max_cycles)
}

fn Experiment.plain_run(self) -> Results {
  var cores = @cores()
  overlap = cores.run_overlap(@max_cycles)
  counters = [cores.together.jobs[0].counters, cores.together.jobs[1].counters]

  // The job that finished first has to be read before the core moves on.
  first: Thread = if cores.together.has_finished(:urgent) { :urgent } else { :background }
  early = finish(edit cores.together, first, @max_cycles)
  late = finish(edit cores.together, first.other(), @max_cycles)

  Results {
    overlap,
    counters,
    together: if first is :urgent { [early, late] } else { [late, early] },
    alone: [
      finish(edit cores.alone[0], :urgent, @max_cycles),
      finish(edit cores.alone[1], :urgent, @max_cycles),
    ],
  }
}

data Cores { together: Core, alone: [Core; 2] }

fn Experiment.cores(self) -> Cores {
  [urgent, background] = @programs
  Cores {
    together: Core(@config, urgent, background),
    alone: [Core.alone(@config, urgent), Core.alone(@config, background)],
  }
}

fn Cores.run_overlap(edit self, max_cycles: Cycles) -> Overlap {
  while @together.cycles() < max_cycles and not Thread.all.any(t => @together.has_finished(t)) {
    _ = @together.tick()
  }

  Overlap { cycles: @together.cycles(), shares: [@catch_up(:urgent), @catch_up(:background)] }
}

// Runs a job alone until it has issued as much as it has beside the other.
fn Cores.catch_up(edit self, thread: Thread) -> Share {
  issued = @together.jobs[Int(thread)].counters.issued
  edit alone = @alone[Int(thread)]
  while alone.jobs[0].counters.issued < issued { _ = alone.tick() }

  // The overlap may end during a wait that the job has even alone. That isn't the other's doing.
  while alone.cycles() < @together.cycles() and alone.is_stalled() { _ = alone.tick() }

  Share { issued, cycles_alone: alone.cycles(), status: @together.status(thread) }
}

fn finish(edit core: Core, thread: Thread, max_cycles: Cycles) -> Ending {
  while core.cycles() < max_cycles and not core.has_finished(thread) { _ = core.tick() }

  Ending { cycle: core.cycles(), status: core.status(thread) }
}
