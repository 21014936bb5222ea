test "a full cycle delays a booking, and a later booking can fill an earlier gap" {
  var calendar = Calendar(2, horizon: 4)
  expect calendar.book(:background, 3) == 3
  expect calendar.book(:background, 3) == 3
  expect calendar.book(:urgent, 3) == 4
  expect calendar.book(:urgent, 0) == 1
  expect calendar.book(:background, 1) == 1

  for issued in [[u8(1), 1], [0, 0], [0, 2], [1, 0]] { expect calendar.advance() == issued }
}

test "slots are free again each time around the ring" {
  horizon = each(1..=9)
  var calendar = Calendar(1, horizon)
  for now in 0..40 {
    expect calendar.book(:urgent, now + horizon) == now + horizon
    expect calendar.advance() == if now + 1 < horizon { [0, 0] } else { [1, 0] }
  }
}
