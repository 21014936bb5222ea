// The smt command. Only this module reads or writes anything.
import cli
import io
import system
import ./arrivals { Arrivals }
import ./assembler
import ./bytecode { Instruction }
import ./compare_report
import ./core { Config, Core }
import ./experiment { Cycles, Experiment }
import ./machine { Status }
import ./options { Command, Hardware, Jobs, Objective, Requests, Sharing, Window }
import ./report
import ./run_report
import ./search { Search }
import ./serve_report
import ./thread { Thread }
import ./timeline
import ./workload { Workload }

// The only file that's ever written is one that text has been assembled for.
claim never uses files except [files.read, io.save_or_print]
claim before io.save_or_print(_, _) { assembler.assemble returned _ }

const exit_job_faulted: u8 = 1
const exit_refused: u8 = 2

data Refusal { message: Text }

fn load(file: cli.File) -> List<Instruction> {
  bytes = io.reader(file.path()).read_all()
  if bytes.starts_with(bytecode.magic) {
    return bytecode.decode(bytes) catch damage { fail bad_file(file, "{damage}") }
  }

  assemble_text(file, bytes)
}

fn assemble_text(file: cli.File, bytes: [u8]) -> List<Instruction> {
  source = bytes.utf8() else fail bad_file(file, "it's neither a byte program nor UTF-8 text")
  assembler.assemble(source) catch mistake { fail bad_file(file, "{mistake}") }
}

fn load_arrivals(file: cli.File) -> Arrivals {
  bytes = io.reader(file.path()).read_all()
  arrivals.parse(bytes) catch mistake { fail bad_file(file, "{mistake}") }
}

fn bad_file(file: cli.File, reason: Str) -> Refusal {
  Refusal { message: "{file.text()}: {reason}" }
}

fn bad_reservations() -> Refusal {
  Refusal { message: "the reserved entries have to fit in --queue, and leave each job one" }
}

fn configure(sharing: Sharing, hardware: Hardware) -> Config {
  hardware.config(sharing) else fail bad_reservations()
}

fn prepare(jobs: Jobs, sharing: Sharing, hardware: Hardware, max_cycles: Cycles) -> Experiment {
  config = configure(sharing, hardware)
  Experiment { programs: [load(jobs.urgent), load(jobs.background)], config, max_cycles }
}

fn run(setup: Experiment) -> u8 {
  results = setup.run()
  io.with_stdout(print => print(run_report.run_text(setup.config, results)))
  report_faults(job => [results.together[Int(job)].status, results.alone[Int(job)].status])
}

fn compare(setup: Experiment) -> u8 {
  trials = setup.compare()
  io.with_stdout(print => print(compare_report.comparison_text(setup.config, trials)))
  report_faults(job => trials.map(trial => trial.overlap.shares[Int(job)].status))
}

fn serve(
  jobs: Jobs,
  requests: Requests,
  search: Search,
  objective: Objective,
  hardware: Hardware,
  max_cycles: Cycles,
) -> u8 {
  configs = search.configs(configure(Sharing {}, hardware))
  if configs.is_empty() { fail bad_reservations() }

  warmup = requests.warmup
  if warmup >= max_cycles {
    fail Refusal { message: "--warmup has to be less than --cycles" }
  }

  programs = [load(jobs.urgent), load(jobs.background)]
  arriving = load_arrivals(requests.arrivals)
  if arriving.count_after(warmup) == 0 {
    fail bad_file(requests.arrivals, "no request arrives after --warmup")
  }

  sweep = Workload { programs, arrivals: arriving, configs, max_cycles, warmup }.serve()
  io.with_stdout(print => print(serve_report.sweep_text(configs[0], sweep, objective.target)))
  report_faults(job => sweep.statuses(job))
}

fn draw_timeline(jobs: Jobs, config: Config, window: Window) -> u8 {
  var together = Core(config, load(jobs.urgent), load(jobs.background))
  io.with_stdout(print => timeline.draw(edit together, config, window.from, window.count, print))
  report_faults(job => [together.status(job)])
}

fn assemble(source: cli.File, out: Path) -> u8 {
  claim if fails Refusal(_) { io.save_or_print never called }

  bytes = io.reader(source.path()).read_all()
  if bytes.starts_with(bytecode.magic) { fail bad_file(source, "it's already a byte program") }
  if io.is_same_file(source.path(), out) { fail bad_file(source, "--out would overwrite it") }

  encoded = bytecode.encode(assemble_text(source, bytes))
  io.save_or_print(out, add => add(encoded))
  0
}

// Takes a job's status in each of its runs, since only some of them may get to its end. Returns the
// exit code.
fn report_faults(statuses_of: fn(Thread) -> List<Status>) -> u8 {
  var exit_code = u8(0)
  for job in Thread.all {
    statuses = statuses_of(job)
    if statuses.first_where(status => status is :faulted(_, _)) is some(:faulted(index, fault)) {
      message = "the {job.name} job faulted at instruction {index}: {report.fault_text(fault)}"
      exit_code = complain(exit_job_faulted, message)
    }
  }

  exit_code
}

fn dispatch(command: Command) -> u8 {
  match command {
    :assemble(assembly) => assemble(assembly.source, assembly.out.path())
    :run(jobs, sharing, hardware, budget) => run(prepare(jobs, sharing, hardware, budget.cycles))
    :compare(jobs, hardware, budget) => compare(prepare(jobs, Sharing {}, hardware, budget.cycles))
    :serve(jobs, requests, search, objective, hardware, budget) => {
      serve(jobs, requests, search, objective, hardware, budget.cycles)
    }
    :timeline(jobs, sharing, hardware, window) => {
      draw_timeline(jobs, configure(sharing, hardware), window)
    }
  }
}

fn complain(exit_code: u8, message: Str) -> u8 {
  io.report(exit_code, "smt: {system.unquoted_line(message)}")
}

fn main() -> u8 {
  command = cli.read<Command>("smt") catch e { return cli.report(e) }
  dispatch(command) catch e {
    match e {
      Refusal(refusal) => complain(exit_refused, refusal.message)
      io.Error(error) => complain(exit_refused, "{error}")
    }
  }
}
