// Runs an experiment's trials on the Core, a cycle at a time.
import parallel
import ./bytecode { Instruction }
import ./core { Config, Core }
import ./experiment { Cycles, Ending, Overlap, Results, Share }
import ./slots { Side }
import ./solo { Solo, Work, is_time_alone }
import ./thread { Thread, per_thread }

// Each job's time alone is that of its own program, for as many instructions as it issued in the
// overlap, on the same hardware.
spec fn compares_same_work(
  programs: [List<Instruction>; 2],
  config: Config,
  overlap: Overlap,
) -> Bool {
  every job in 0..2 {
    share = overlap.shares[job]
    is_time_alone(
      config.unshared(),
      programs[job],
      :once,
      share.issued,
      overlap.cycles,
      share.cycles_alone,
    )
  }
}

// The configs may differ only in how the core is shared, so one run of each job alone serves all.
pub fn overlaps(
  programs: [List<Instruction>; 2],
  configs: [Config],
  max_cycles: Cycles,
) -> List<Overlap> {
  proved require every config in configs { config.unshared() == configs[0].unshared() }
  claim result.size == configs.size
    and every at, config in configs { compares_same_work(programs, config, result[at]) }

  found = parallel.map(configs, config => {
    var together = Core(config, programs[0], programs[1])
    run_overlap(edit together, max_cycles)
  })

  alone = parallel.filled_by(2, job => times_alone(configs[0], programs[job], found, job))
  List.filled_by(found.size, at => with_times(found[at], [alone[0][at], alone[1][at]]))
}

// Returns the job's time alone for each overlap.
fn times_alone(config: Config, program: [Instruction], found: [Overlap], job: Side) -> List<Int> {
  claim result.size == found.size and every at, overlap in found {
    is_time_alone(
      config.unshared(),
      program,
      :once,
      overlap.shares[job].issued,
      overlap.cycles,
      result[at],
    )
  }

  works = found.map(overlap => Work { issued: overlap.shares[job].issued, cycles: overlap.cycles })
  times = solo.times_alone(config, program, :once, works)
  works.map(work => times[work])
}

fn with_times(take overlap: Overlap, cycles_alone: [Int; 2]) -> Overlap {
  for job in 0..2 { overlap.shares[job].cycles_alone = cycles_alone[job] }
  overlap
}

pub fn results(programs: [List<Instruction>; 2], config: Config, max_cycles: Cycles) -> Results {
  claim compares_same_work(programs, config, result.overlap)
  claim every job in 0..2 {
    result.overlap.shares[job].issued == result.counters[job].issued
  }

  var together = Core(config, programs[0], programs[1])
  overlap = run_overlap(edit together, max_cycles)
  counters = [together.jobs[0].counters, together.jobs[1].counters]

  // The job that finished first has to be read before the core moves on.
  first: Thread = if together.has_finished(:urgent) { :urgent } else { :background }
  early = finish(edit together, first, max_cycles)
  (late, solos) = parallel.both_complete(
    () => finish(edit together, first.other(), max_cycles),
    () => parallel.filled_by(2, job => {
      var alone = Solo(config, programs[job], :once)
      cycles_alone = alone.catch_up(overlap.shares[job].issued, overlap.cycles)
      var core = alone.into_core()
      (cycles_alone, finish(edit core, :urgent, max_cycles).limited_to(max_cycles))
    }),
  )

  Results {
    overlap: with_times(overlap, [solos[0].0, solos[1].0]),
    counters,
    together: if first is :urgent { [early, late] } else { [late, early] },
    alone: [solos[0].1, solos[1].1],
  }
}

// Leaves `cycles_alone` to be filled in.
fn run_overlap(edit together: Core, max_cycles: Cycles) -> Overlap {
  while together.cycles() < max_cycles and not Thread.all.any(t => together.has_finished(t)) {
    _ = together.tick()
  }

  Overlap {
    cycles: together.cycles(),
    shares: per_thread(job => Share {
      issued: together.jobs[Int(job)].counters.issued,
      cycles_alone: 0,
      status: together.status(job),
    }),
  }
}

fn finish(edit core: Core, thread: Thread, max_cycles: Cycles) -> Ending {
  while core.cycles() < max_cycles and not core.has_finished(thread) { _ = core.tick() }

  Ending { cycle: core.cycles(), status: core.status(thread) }
}
