// How much the survey may spend before it gives up, and how its work is cut up. None of this may
// change a report. Tests use small values, to reach with short jobs what only long ones would.
pub data Tuning {
  // A memo this full takes 12 MB.
  max_edges: Int = 1 << 18,
  max_state_bytes: Int = 16 << 20,

  // The work that a replay may do to get started, which is about 40 ms.
  allowance: Int = 1_500_000,

  // A trace is kept from its slowest reader to its fastest. Past an eighth of this size it only
  // grows if nobody can read, and past all of it the survey gives up.
  max_trace_bytes: Int = 128 << 20,

  // The most work in a tracer's turn, and how much of each trace a replay is given for one.
  max_budget: Int = 1 << 20,
  turn_bytes: Int = 1 << 19,
}
