// The slow and obvious way to run an experiment, to test the others against. Each thing that it
// times has a core of its own.
import ./core { Core }
import ./experiment { Cycles, Ending, Experiment, Overlap, Results, Share }
import ./thread { Thread, per_thread }

// Runs the jobs only as far as the overlap.
pub fn plain_overlap(setup: Experiment) -> Overlap {
  var cores = cores_for(setup)
  cores.run_overlap(setup.max_cycles)
}

pub fn plain_run(setup: Experiment) -> Results {
  var cores = cores_for(setup)
  overlap = cores.run_overlap(setup.max_cycles)
  counters = [cores.together.jobs[0].counters, cores.together.jobs[1].counters]

  // The job that finished first has to be read before the core moves on.
  first: Thread = if cores.together.has_finished(:urgent) { :urgent } else { :background }
  early = finish(edit cores.together, first, setup.max_cycles)
  late = finish(edit cores.together, first.other(), setup.max_cycles)

  Results {
    overlap,
    counters,
    together: if first is :urgent { [early, late] } else { [late, early] },
    alone: per_thread(job => {
      var alone = Core.alone(setup.config, setup.programs[Int(job)])
      finish(edit alone, :urgent, setup.max_cycles)
    }),
  }
}

data Cores { together: Core, alone: [Core; 2] }

fn cores_for(setup: Experiment) -> Cores {
  [urgent, background] = setup.programs
  Cores {
    together: Core(setup.config, urgent, background),
    alone: [Core.alone(setup.config, urgent), Core.alone(setup.config, background)],
  }
}

fn Cores.run_overlap(edit self, max_cycles: Cycles) -> Overlap {
  while @together.cycles() < max_cycles and not Thread.all.any(t => @together.has_finished(t)) {
    _ = @together.tick()
  }

  Overlap { cycles: @together.cycles(), shares: [@catch_up(:urgent), @catch_up(:background)] }
}

// Runs a job alone until it has issued as much as it has beside the other.
fn Cores.catch_up(edit self, thread: Thread) -> Share {
  issued = @together.jobs[Int(thread)].counters.issued
  edit alone = @alone[Int(thread)]
  while alone.jobs[0].counters.issued < issued { _ = alone.tick() }

  // The overlap may end during a wait that the job has even alone. That isn't the other's doing.
  while alone.cycles() < @together.cycles() and alone.is_stalled() { _ = alone.tick() }

  Share { issued, cycles_alone: alone.cycles(), status: @together.status(thread) }
}

fn finish(edit core: Core, thread: Thread, max_cycles: Cycles) -> Ending {
  while core.cycles() < max_cycles and not core.has_finished(thread) { _ = core.tick() }

  Ending { cycle: core.cycles(), status: core.status(thread) }
}
