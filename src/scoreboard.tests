import ./machine { Machine }
import ./samples { program }

// Issues each instruction as soon as its inputs are ready, from cycle 0. Returns the cycle of the
// last issue, and the cycle in which fetch resumes.
fn timing(source: Str) -> (Int, Int) {
  code = program(source)
  var state = Machine(), scoreboard = Scoreboard(miss_penalty: 100), issue = 0
  while state.status is :running {
    executed = state.step(code)
    issue = scoreboard.inputs_ready(executed)
    scoreboard.record(executed, issue)
  }

  (issue, scoreboard.fetch_resumes)
}

test "an instruction waits only for the last write to each register that it reads" {
  expect timing("mul r1, r1, 2 / add r2, r0, r1 / halt r2").0 == 4
  expect timing("div r1, r1, 2 / halt r1").0 == 20
  expect timing("div r1, r1, 2 / set r1, 0 / halt r1").0 == 1
  expect timing("div r0, r1, 2 / halt r0").0 == 0
}

test "an access waits for the last miss or store in its cache slot" {
  expect timing("load r1, r0, 0 / halt r1").0 == 103
  expect timing("load r1, r0, 0 / load r1, r0, 8 / halt r1").0 == 103  // The misses overlap.
  expect timing("load r1, r0, 0 / load r1, r0, 1 / load r1, r0, 7 / halt r1").0 == 106
  expect timing("load r1, r0, 0 / store r0, r0, 1 / load r1, r0, 1 / halt r1").0 == 107
  expect timing("load r1, r0, 0 / load r1, r0, 1024 / load r1, r0, 0 / halt r1").0 == 309
}

test "only a mispredicted branch holds up fetch" {
  expect timing("bne r0, r0, end / jump end / end: halt r0").1 == 0
  expect timing("beq r0, r0, end / end: halt r0").1 == 4
  expect timing("set r1, 2 / top: sub r1, r1, 1 / bne r1, r0, top / halt r0").1 == 7
}
