// Runs an experiment's trials on the Core, a cycle at a time.
import parallel
import ./bytecode { Instruction }
import ./core { Config, Core }
import ./experiment { Cycles, Ending, Overlap, Results, Share }
import ./thread { Thread, per_thread }

// The configs may differ only in how the core is shared, so one run of each job alone serves all.
pub fn overlaps(
  programs: [List<Instruction>; 2],
  configs: [Config],
  max_cycles: Cycles,
) -> List<Overlap> {
  var found = parallel.map(configs, config => {
    var together = Core(config, programs[0], programs[1])
    run_overlap(edit together, max_cycles)
  })

  cycles_alone = parallel.filled_by(2, job => {
    var alone = Solo { core: Core.alone(configs[0], programs[job]) }
    var cycles = List.filled(found.size, 0)
    trials = List.filled_by(found.size, at => at)
    for at in trials.sorted_by(at => found[at].shares[job].issued) {
      cycles[at] = alone.catch_up(found[at], job)
    }

    cycles
  })

  for at, edit overlap in found {
    for job in 0..2 { overlap.shares[job].cycles_alone = cycles_alone[job][at] }
  }

  found
}

pub fn results(programs: [List<Instruction>; 2], config: Config, max_cycles: Cycles) -> Results {
  var together = Core(config, programs[0], programs[1])
  var overlap = run_overlap(edit together, max_cycles)
  counters = [together.jobs[0].counters, together.jobs[1].counters]

  // The job that finished first has to be read before the core moves on.
  first: Thread = if together.has_finished(:urgent) { :urgent } else { :background }
  early = finish(edit together, first, max_cycles)
  (late, solos) = parallel.both_complete(
    () => finish(edit together, first.other(), max_cycles),
    () => parallel.filled_by(2, job => {
      var alone = Solo { core: Core.alone(config, programs[job]) }
      (alone.catch_up(overlap, job), finish(edit alone.core, :urgent, max_cycles))
    }),
  )

  for job in 0..2 { overlap.shares[job].cycles_alone = solos[job].0 }
  Results {
    overlap,
    counters,
    together: if first is :urgent { [early, late] } else { [late, early] },
    alone: [solos[0].1, solos[1].1],
  }
}

// Leaves `cycles_alone` to be filled in.
fn run_overlap(edit together: Core, max_cycles: Cycles) -> Overlap {
  while together.cycles() < max_cycles and not Thread.all.any(t => together.has_finished(t)) {
    _ = together.tick()
  }

  Overlap {
    cycles: together.cycles(),
    shares: per_thread(job => Share {
      issued: together.jobs[Int(job)].counters.issued,
      cycles_alone: 0,
      status: together.status(job),
    }),
  }
}

// A job alone, and the last cycle in which it had to issue to catch up.
data Solo { core: Core, caught_up: Int = 0 }

// Runs until it has issued as much as the job did in the overlap, and returns the cycles that
// takes.
fn Solo.catch_up(edit self, overlap: Overlap, job: Int) -> Int {
  while @core.jobs[0].counters.issued < overlap.shares[job].issued {
    _ = @core.tick()
    @caught_up = @core.cycles()
  }

  // The overlap may end during a wait that the job has even alone. That isn't the other's doing.
  while @core.cycles() < overlap.cycles and @core.is_stalled() { _ = @core.tick() }

  // An earlier trial may have ended later in the same wait.
  max(@caught_up, min(@core.cycles(), overlap.cycles))
}

fn finish(edit core: Core, thread: Thread, max_cycles: Cycles) -> Ending {
  while core.cycles() < max_cycles and not core.has_finished(thread) { _ = core.tick() }

  Ending { cycle: core.cycles(), status: core.status(thread) }
}
