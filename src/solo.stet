// A job alone on the Core, which finds how long some of its work takes with nobody to slow it.
import ./bytecode { Instruction }
import ./core { Config, Core }

// Whether `cycles` is the job's time alone for this many instructions, if they took `together`
// cycles beside the other. By then it has issued them all. If it had done so any earlier, it has
// only stalled since, and for no longer than both ran. If both ran for longer, its stall is over.
pub spec fn is_time_alone(
  config: Config,
  program: [Instruction],
  issued: Int,
  together: Int,
  cycles: Int,
) -> Bool {
  done = issued_alone(config, program, cycles)
  is_past_stall = cycles >= together or alone_after(config, program, cycles)?.is_stalled() == false
  cycles >= 0 and done >= issued and is_past_stall and every earlier in 0..cycles {
    before = issued_alone(config, program, earlier)
    before < issued or (before == done and cycles <= together)
  }
}

spec fn issued_alone(config: Config, program: [Instruction], cycles: Int) -> Int {
  alone_after(config, program, cycles)?.jobs[0].counters.issued else 0
}

spec fn alone_after(config: Config, program: [Instruction], cycles: Int) -> Core? {
  if cycles <= 0 { return started(config, program) }
  ticked(try alone_after(config, program, cycles - 1))
}

// To a proof, these are none if the call doesn't return.
fn started(config: Config, program: [Instruction]) -> Core? { Core.alone(config, program) }

fn ticked(take core: Core) -> Core? {
  _ = core.tick()
  core
}

// `caught_up` is the last cycle in which it had to issue to catch up with `goal`.
pub type Solo {
  core: Core,
  caught_up: Int = 0,
  pub readonly config: Config,
  pub readonly goal: Int = 0,
}
  claim alone_after(@config, @program(), @core.cycles()) == @core
  claim 0 <= @caught_up <= @core.cycles()
  claim every cycle in 0..@core.cycles() + 1 {
    issued = issued_alone(@config, @program(), cycle)
    if cycle < @caught_up { issued < @goal } else { issued == @core.jobs[0].counters.issued }
  }

pub spec fn Solo.program(self) -> [Instruction] { @core.jobs[0].process.program }

pub fn Solo.new(config: Config, program: [Instruction]) -> Solo {
  claim result.config == config.unshared() and result.program() == program and result.goal == 0

  Solo { core: Core.alone(config.unshared(), program), config: config.unshared() }
}

pub fn Solo.into_core(take self) -> Core { take @core }

// Runs until it has issued as much as the job did in an overlap of `together` cycles, and returns
// the cycles that takes. It can't go back.
pub fn Solo.catch_up(edit self, issued: Int, together: Int) -> Int {
  proved require issued >= @goal
  claim is_time_alone(@config, @program(), issued, together, result)
  claim @goal == issued and @config == old @config and @program() == (old self).program()

  @goal = issued
  while @core.jobs[0].counters.issued < issued { @tick() }

  // The overlap may end during a wait that the job has even alone. That isn't the other's doing.
  while @core.cycles() < together and @core.is_stalled() { @tick() }

  // An earlier trial may have ended later in the same wait.
  max(@caught_up, min(@core.cycles(), together))
}

inline fn Solo.tick(edit self) {
  proved require @core.jobs[0].counters.issued < @goal or @core.is_stalled()
  claim @goal == old @goal and @config == old @config and @program() == (old self).program()
  claim @core.jobs[0].counters.issued >= (old @core).jobs[0].counters.issued

  is_behind = @core.jobs[0].counters.issued < @goal
  _ = @core.tick()
  if is_behind { @caught_up = @core.cycles() }
}
