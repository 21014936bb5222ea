// A program as it runs, and the proof that its answer can't depend on how it's scheduled.
import ./bytecode { Instruction }
import ./machine { Executed, Machine }

spec data Steps { count: Int }

pub type Process {
  pub readonly program: List<Instruction>,
  pub readonly machine: Machine = Machine(),
  steps: ProofOnly<Steps> = proof_only(Steps { count: 0 }),
}
  // Only the program's own steps have ever changed the machine.
  claim @steps.count >= 0 and @machine == state_after(@program, @steps.count)

pub fn Process.new(program: [Instruction]) -> Process {
  claim result.program == program

  Process { program }
}

// For a thread with no job: an empty program that has already stopped.
pub fn Process.idle() -> Process {
  var process = Process([])
  _ = process.step()
  process
}

pub inline fn Process.step(edit self) -> Executed {
  proved require @machine.status is :running
  claim @program == old @program

  @steps = proof_only(Steps { count: @steps.count + 1 })
  @machine.step(@program)
}

// Any two runs of a program that have stopped have the same answer, registers and memory. That
// covers one that ran alone and one that ran beside any other, on any core.
pub proof fn runs_end_alike(a: Process, b: Process) {
  require a.program == b.program
  require a.machine.status is not :running, b.machine.status is not :running
  claim a.machine == b.machine

  stays_stopped(a.program, min(a.steps.count, b.steps.count), max(a.steps.count, b.steps.count))
}

proof fn stays_stopped(program: [Instruction], earlier: Int, later: Int) {
  require 0 <= earlier <= later, state_after(program, earlier).status is not :running
  claim state_after(program, later) == state_after(program, earlier)

  if earlier < later { stays_stopped(program, earlier, later - 1) }
}

spec fn state_after(program: [Instruction], steps: Int) -> Machine {
  if steps <= 0 { return Machine() }
  before = state_after(program, steps - 1)
  if before.status is :running { stepped(before, program) } else { before }
}

fn stepped(take state: Machine, program: [Instruction]) -> Machine {
  _ = state.step(program)
  state
}
