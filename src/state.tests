pub fn numbered(number: Int) -> State {
  State(u32(number), Summary { finished: Threads([false, false]) })
}

test "a state has each of its parts, whatever the others are" {
  (number, phase, least_nearness) = (each(1, (1 << 20) - 1), each(Phase.all), u8(each(0, 255)))
  finished = [each(false, true), each(false, true)]
  state = State(u32(number), Summary { finished: Threads(finished), phase, least_nearness })
  expect state.number() == number and state.phase() == phase
  expect state.least_nearness() == least_nearness
  for job in Thread.all { expect state.has_finished(job) == finished[Int(job)] }
}
