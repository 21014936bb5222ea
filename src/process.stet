// A program as it runs, and the proof that its answer can't depend on how it's scheduled.
import ./bytecode { Instruction }
import ./machine { Executed, Machine }

spec data Steps { count: Int }

pub type Process {
  pub readonly program: List<Instruction>,
  pub readonly machine: Machine = Machine(),
  steps: ProofOnly<Steps> = proof_only(Steps { count: 0 }),
  pub readonly executed: ProofOnly<List<Executed>> = proof_only([]),
}
  // Only the program's own steps have ever changed the machine.
  claim @steps.count >= 0 and @machine == state_after(@program, @steps.count)
  claim @executed.size == @steps.count
  claim every n, executed in @executed {
    executed == next_executed(state_after(@program, n), @program)
  }

pub fn Process.new(program: [Instruction]) -> Process {
  claim result.program == program

  Process { program }
}

// For a thread with no job: an empty program that has already stopped.
pub fn Process.idle() -> Process {
  claim result.is_idle()

  var process = Process([])
  _ = process.step()
  process
}

pub spec fn Process.is_idle(self) -> Bool {
  @program.is_empty() and @machine.status is not :running
}

pub inline fn Process.step(edit self) -> Executed {
  proved require @machine.status is :running
  claim never panics
  claim @program == old @program and @executed == old @executed + [result]

  @steps = proof_only(Steps { count: @steps.count + 1 })
  executed = @machine.step(@program)
  @executed = proof_only(@executed + [executed])
  executed
}

// A fault ends a program for good, so it can only run again if it halted.
pub fn Process.restart(edit self) {
  proved require @machine.status is :halted(_)

  @machine.restart()
}

// Any two runs of a program execute the same instructions in the same order, as far as both go.
pub proof fn runs_do_the_same_work(a: Process, b: Process) {
  require a.program == b.program
  claim every n in 0..min(a.executed.size, b.executed.size) { a.executed[n] == b.executed[n] }
}

// Any two runs of a program that have stopped have the same answer, registers and memory. That
// covers one that ran alone and one that ran beside any other, on any core.
pub proof fn runs_end_alike(a: Process, b: Process) {
  require a.program == b.program
  require a.machine.status is not :running, b.machine.status is not :running
  claim a.machine == b.machine

  stays_stopped(a.program, min(a.steps.count, b.steps.count), max(a.steps.count, b.steps.count))
}

// Whether the program gets into this state, by nothing but its own steps.
pub spec fn reaches(program: [Instruction], state: Machine) -> Bool {
  opaque
  any steps: Steps {
    steps.count >= 0 and state_after(program, steps.count) == state
  }
}

pub proof fn reaches_next(program: [Instruction], state: Machine) {
  require reaches(program, state), state.status is :running
  claim reaches(program, stepped(state, program))
  claim state.registers[0] == 0

  prove every steps: Steps {
    if steps.count >= 0 and state_after(program, steps.count) == state {
      reaches(program, stepped(state, program)) and state.registers[0] == 0
    }
  } by {
    reaches_after(program, Steps { count: steps.count + 1 })
  }
}

// However a stopped state was reached, it's the one that a Process ends in.
pub proof fn reaches_one_end(state: Machine, process: Process) {
  require reaches(process.program, state)
  require state.status is not :running, process.machine.status is not :running
  claim state == process.machine

  prove every steps: Steps {
    if steps.count >= 0 and state_after(process.program, steps.count) == state {
      state == process.machine
    }
  } by {
    stays_stopped(
      process.program,
      min(steps.count, process.steps.count),
      max(steps.count, process.steps.count),
    )
  }
}

proof fn reaches_after(program: [Instruction], steps: Steps) {
  require steps.count >= 0
  claim reaches(program, state_after(program, steps.count))
}

proof fn stays_stopped(program: [Instruction], earlier: Int, later: Int) {
  require 0 <= earlier <= later, state_after(program, earlier).status is not :running
  claim state_after(program, later) == state_after(program, earlier)

  if earlier < later { stays_stopped(program, earlier, later - 1) }
}

spec fn state_after(program: [Instruction], steps: Int) -> Machine {
  claim result.registers[0] == 0

  if steps <= 0 { return Machine() }
  before = state_after(program, steps - 1)
  if before.status is :running { stepped(before, program) } else { before }
}

pub fn stepped(take state: Machine, program: [Instruction]) -> Machine {
  _ = state.step(program)
  state
}

fn next_executed(take state: Machine, program: [Instruction]) -> Executed { state.step(program) }
