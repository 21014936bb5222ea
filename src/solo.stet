// A job alone on the Core, which finds how long some of its work takes with nobody to slow it.
import ./bytecode { Instruction }
import ./core { Config, Core }

// A job that runs repeatedly starts again whenever it halts, so the wait to start again is a stall.
pub type Runs = once | repeatedly

// Beside the other, a job issued this many instructions in this many cycles.
pub data Work { issued: Size, cycles: Int }

// Returns the job's time alone for each amount of work. One run of the job serves them all.
pub fn times_alone(
  config: Config,
  program: [Instruction],
  runs: Runs,
  works: [Work],
) -> Map<Work, Int> {
  claim every work in works { result.has(work) }
  claim every work, cycles in result {
    is_time_alone(config.unshared(), program, runs, work.issued, work.cycles, cycles)
  }

  var alone = Solo(config, program, runs), times = Map<Work, Int>()
  for work in works.sorted_by(work => work.issued) {
    times[work] = alone.catch_up(work.issued, work.cycles)
  }

  times
}

// Whether `cycles` is the job's time alone for this many instructions, if they took `together`
// cycles beside the other. By then it has issued them all. If it had done so any earlier, it has
// only stalled since, and for no longer than both ran. If both ran for longer, its stall is over.
pub spec fn is_time_alone(
  config: Config,
  program: [Instruction],
  runs: Runs,
  issued: Int,
  together: Int,
  cycles: Int,
) -> Bool {
  done = issued_alone(config, program, runs, cycles)
  is_past_stall =
    cycles >= together or alone_after(config, program, runs, cycles)?.is_stalled() == false
  cycles >= 0 and done >= issued and is_past_stall and every earlier in 0..cycles {
    before = issued_alone(config, program, runs, earlier)
    before < issued or (before == done and cycles <= together)
  }
}

spec fn issued_alone(config: Config, program: [Instruction], runs: Runs, cycles: Int) -> Int {
  alone_after(config, program, runs, cycles)?.jobs[0].counters.issued else 0
}

spec fn alone_after(config: Config, program: [Instruction], runs: Runs, cycles: Int) -> Core? {
  if cycles <= 0 { return started(config, program) }
  ticked(try alone_after(config, program, runs, cycles - 1), runs)
}

// To a proof, these are none if the call doesn't return.
fn started(config: Config, program: [Instruction]) -> Core? { Core.alone(config, program) }

fn ticked(take core: Core, runs: Runs) -> Core? {
  _ = core.tick()
  if runs is :repeatedly { core.restart_if_halted(:urgent) }
  core
}

// `caught_up` is the last cycle in which it had to issue to catch up with `goal`.
pub type Solo {
  core: Core,
  caught_up: Int = 0,
  pub readonly config: Config,
  pub readonly runs: Runs,
  pub readonly goal: Int = 0,
}
  claim alone_after(@config, @program(), @runs, @core.cycles()) == @core
  claim 0 <= @caught_up <= @core.cycles()
  claim every cycle in 0..@core.cycles() + 1 {
    issued = issued_alone(@config, @program(), @runs, cycle)
    if cycle < @caught_up { issued < @goal } else { issued == @core.jobs[0].counters.issued }
  }

pub spec fn Solo.program(self) -> [Instruction] { @core.jobs[0].process.program }

pub fn Solo.new(config: Config, program: [Instruction], runs: Runs) -> Solo {
  claim result.config == config.unshared() and result.program() == program and result.goal == 0
  claim result.runs == runs

  Solo { core: Core.alone(config.unshared(), program), config: config.unshared(), runs }
}

pub fn Solo.into_core(take self) -> Core { take @core }

// Runs until it has issued as much as the job did in an overlap of `together` cycles, and returns
// the cycles that takes. It can't go back.
pub fn Solo.catch_up(edit self, issued: Int, together: Int) -> Int {
  proved require issued >= @goal
  claim is_time_alone(@config, @program(), @runs, issued, together, result)
  claim @goal == issued and @config == old @config and @program() == (old self).program()
  claim @runs == old @runs

  @goal = issued
  while @core.jobs[0].counters.issued < issued { @tick() }

  // The overlap may end during a wait that the job has even alone. That isn't the other's doing.
  while @core.cycles() < together and @core.is_stalled() { @tick() }

  // An earlier trial may have ended later in the same wait.
  max(@caught_up, min(@core.cycles(), together))
}

inline fn Solo.tick(edit self) {
  proved require @core.jobs[0].counters.issued < @goal or @core.is_stalled()
  claim @goal == old @goal and @config == old @config and @program() == (old self).program()
  claim @runs == old @runs
  claim @core.jobs[0].counters.issued >= (old @core).jobs[0].counters.issued

  is_behind = @core.jobs[0].counters.issued < @goal
  _ = @core.tick()
  if @runs is :repeatedly { @core.restart_if_halted(:urgent) }
  if is_behind { @caught_up = @core.cycles() }
}
