// Measures how much two jobs slow each other, by running them together and then each alone.
//
// The survey does that quickly, if the jobs keep getting into the same situations. If it gives up,
// they're run directly on the Core. REPLAY.md says how the parts fit together.
import ./bytecode { Instruction }
import ./core { Config, Counters }
import ./direct
import ./machine { Status }
import ./search { Search }
import ./survey
import ./tuning { Tuning }

pub type Cycles = Int where it >= 1

// A job is cut off after `max_cycles`, since a program may never stop.
pub data Experiment {
  programs: [List<Instruction>; 2],
  config: Config,
  max_cycles: Cycles,
  tuning: Tuning = Tuning {},
}

// The cycles until the first job finished. After that, the other has nobody to slow it down.
pub data Overlap { cycles: Int, shares: [Share; 2] }

// Whether the cycles ran out before either job had finished.
pub fn Overlap.is_cut_off(self) -> Bool { @shares.all(share => share.status is :running) }

// What a job did during the overlap, and how long it takes to get as far alone.
pub data Share { issued: Size, cycles_alone: Int, status: Status }

pub data Ending { cycle: Int, status: Status }

// Whether the cycles ran out before the job had finished.
pub fn Ending.is_cut_off(self) -> Bool { @status is :running }

// A job may be faster beside the other. Alone, it may then have to run past the cutoff to catch up
// with the overlap, and that doesn't count towards the whole job.
pub fn Ending.limited_to(self, max_cycles: Cycles) -> Ending {
  if @cycle > max_cycles { Ending { cycle: max_cycles, status: :running } } else { self }
}

// The counters cover the overlap.
pub data Results {
  overlap: Overlap,
  counters: [Counters; 2],
  together: [Ending; 2],
  alone: [Ending; 2],
}

pub data Trial { config: Config, overlap: Overlap }

// Tries each policy with each reservation.
pub fn Experiment.compare(self) -> List<Trial> {
  configs = Search {}.configs(@config)
  var overlaps = survey.overlaps(@programs, configs, @max_cycles, @tuning)
  missing = List.filled_by(configs.size, at => at).filter(at => overlaps[at] is none)
  if not missing.is_empty() {
    found = direct.overlaps(@programs, missing.map(at => configs[at]), @max_cycles)
    for nth, at in missing { overlaps[at] = found[nth] }
  }

  List.filled_by(configs.size, at => Trial {
    config: configs[at],
    overlap: overlaps[at] else panic("every trial has been run one way or the other"),
  })
}

// Runs the jobs to their ends.
pub fn Experiment.run(self) -> Results {
  survey.results(@programs, @config, @max_cycles, @tuning)
    else direct.results(@programs, @config, @max_cycles)
}
