import ./samples { default_config, program }
import ./waiting_queue { Limits }

const config = Config { ..default_config, limits: Limits { size: 8 }, miss_penalty: 0 }

fn time_alone(source: Str, runs: Runs, issued: Size) -> Int {
  work = Work { issued, cycles: 100 }
  times_alone(config, program(source), runs, [work])[work]
}

// The first job issues in cycles 2, 4, 6 and so on, and the second faults in cycle 2.
test time_alone {
  "halt r0", :once, 1             => 2
  "halt r0", :repeatedly, 1       => 3
  "halt r0", :repeatedly, 3       => 7
  "halt r0", :repeatedly, 50      => 100
  "div r1, r1, 0", :repeatedly, 1 => 2
}
