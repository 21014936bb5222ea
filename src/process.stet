// A program as it runs, and the proof that its answer can't depend on how it's scheduled.
import ./bytecode { Instruction }
import ./machine { Executed, Machine }

spec data Steps { count: Int }
spec data Restarts { count: Int }

pub type Process {
  pub readonly program: List<Instruction>,
  pub readonly machine: Machine = Machine(),
  steps: ProofOnly<Steps> = proof_only(Steps { count: 0 }),
  restarts: ProofOnly<Restarts> = proof_only(Restarts { count: 0 }),
  pub readonly executed: ProofOnly<List<Executed>> = proof_only([]),
}
  // Only the program's own steps have ever changed the machine, and a restart after each halt.
  claim @steps.count >= 0 and {
    (state, run) = (state_after(@program, @steps.count), run_after(@program, @steps.count))
    (@machine == state and @restarts.count == run)
      or (state.status is :halted(_) and @machine == resumed(state) and @restarts.count == run + 1)
  }

  claim @executed.size == @steps.count
  claim every n, executed in @executed {
    executed == next_executed(resumed(state_after(@program, n)), @program)
  }

// Which run of the program this is, counted from 0.
pub spec fn Process.run(self) -> Int { @restarts.count }

pub fn Process.new(program: [Instruction]) -> Process {
  claim result.program == program and result.run() == 0

  Process { program }
}

// For a thread with no job: an empty program that has already stopped.
pub fn Process.idle() -> Process {
  claim result.is_idle() and result.run() == 0

  var process = Process([])
  _ = process.step()
  process
}

pub spec fn Process.is_idle(self) -> Bool {
  @program.is_empty() and @machine.status is not :running
}

pub inline fn Process.step(edit self) -> Executed {
  proved require @machine.status is :running
  claim never panics
  claim @program == old @program and @executed == old @executed + [result]
  claim @run() == (old self).run()

  @steps = proof_only(Steps { count: @steps.count + 1 })
  executed = @machine.step(@program)
  @executed = proof_only(@executed + [executed])
  executed
}

// A fault ends a program for good, so it can only run again if it halted.
pub fn Process.restart(edit self) {
  proved require @machine.status is :halted(_)
  claim @program == old @program and @executed == old @executed and @run() == (old self).run() + 1
  claim @machine.status is :running and @machine.program_counter == 0
  claim @machine.registers == (old @machine).registers and @machine.memory == (old @machine).memory

  @restarts = proof_only(Restarts { count: @restarts.count + 1 })
  @machine.restart()
}

// Any two runs of a program execute the same instructions in the same order, as far as both go.
pub proof fn runs_do_the_same_work(a: Process, b: Process) {
  require a.program == b.program
  claim every n in 0..min(a.executed.size, b.executed.size) { a.executed[n] == b.executed[n] }
}

// Any two runs of a program that have stopped, after as many restarts, have the same answer,
// registers and memory. That covers one that ran alone and one that ran beside any other, on any
// core.
pub proof fn runs_end_alike(a: Process, b: Process) {
  require a.program == b.program, a.run() == b.run()
  require a.machine.status is not :running, b.machine.status is not :running
  claim a.machine == b.machine

  stays_stopped(a.program, min(a.steps.count, b.steps.count), max(a.steps.count, b.steps.count))
}

// Whether this run of the program halts with this answer.
pub spec fn is_answer(program: [Instruction], run: Int, answer: u32) -> Bool {
  opaque
  any steps: Steps { halts_after(program, steps.count, run, answer) }
}

spec fn halts_after(program: [Instruction], steps: Int, run: Int, answer: u32) -> Bool {
  steps >= 0
    and run_after(program, steps) == run
    and state_after(program, steps).status == :halted(answer)
}

pub proof fn halts_with_its_answer(process: Process, answer: u32) {
  require process.machine.status == :halted(answer)
  claim is_answer(process.program, process.run(), answer)
}

pub proof fn a_run_has_one_answer(program: [Instruction], run: Int, a: u32, b: u32) {
  require is_answer(program, run, a), is_answer(program, run, b)
  claim a == b

  prove every first: Steps {
    every second: Steps {
      if halts_after(program, first.count, run, a) and halts_after(program, second.count, run, b) {
        a == b
      }
    }
  } by {
    // Nothing changes from a run's halt until the next run.
    stays_stopped(program, min(first.count, second.count), max(first.count, second.count))
  }
}

// Whether the program's first run gets into this state, by nothing but its own steps.
pub spec fn reaches(program: [Instruction], state: Machine) -> Bool {
  opaque
  any steps: Steps { is_first_run_after(program, steps.count, state) }
}

spec fn is_first_run_after(program: [Instruction], steps: Int, state: Machine) -> Bool {
  steps >= 0 and run_after(program, steps) == 0 and state_after(program, steps) == state
}

pub proof fn reaches_next(program: [Instruction], state: Machine) {
  require reaches(program, state), state.status is :running
  claim reaches(program, stepped(state, program))
  claim state.registers[0] == 0

  prove every steps: Steps {
    if is_first_run_after(program, steps.count, state) {
      reaches(program, stepped(state, program)) and state.registers[0] == 0
    }
  } by {
    reaches_after(program, Steps { count: steps.count + 1 })
  }
}

// However a stopped state was reached, it's the one that a Process's first run ends in.
pub proof fn reaches_one_end(state: Machine, process: Process) {
  require reaches(process.program, state), process.run() == 0
  require state.status is not :running, process.machine.status is not :running
  claim state == process.machine

  prove every steps: Steps {
    if is_first_run_after(process.program, steps.count, state) { state == process.machine }
  } by {
    stays_stopped(
      process.program,
      min(steps.count, process.steps.count),
      max(steps.count, process.steps.count),
    )
  }
}

proof fn reaches_after(program: [Instruction], steps: Steps) {
  require steps.count >= 0, run_after(program, steps.count) == 0
  claim reaches(program, state_after(program, steps.count))
}

proof fn stays_stopped(program: [Instruction], earlier: Int, later: Int) {
  require 0 <= earlier <= later, state_after(program, earlier).status is not :running
  claim run_after(program, later) >= run_after(program, earlier)
  claim if run_after(program, later) == run_after(program, earlier) {
    state_after(program, later) == state_after(program, earlier)
  }

  if earlier < later { stays_stopped(program, earlier, later - 1) }
}

// The steps are counted over all of the program's runs.
spec fn state_after(program: [Instruction], steps: Int) -> Machine {
  claim result.registers[0] == 0

  if steps <= 0 { return Machine() }
  before = resumed(state_after(program, steps - 1))
  if before.status is :running { stepped(before, program) } else { before }
}

// Which run the last of those steps was in.
spec fn run_after(program: [Instruction], steps: Int) -> Int {
  if steps <= 0 { return 0 }
  run_after(program, steps - 1) + Int(state_after(program, steps - 1).status is :halted(_))
}

spec fn resumed(state: Machine) -> Machine {
  if state.status is :halted(_) {
    Machine.of(state.registers, state.memory, 0, :running)
  } else {
    state
  }
}

pub fn stepped(take state: Machine, program: [Instruction]) -> Machine {
  _ = state.step(program)
  state
}

fn next_executed(take state: Machine, program: [Instruction]) -> Executed { state.step(program) }
