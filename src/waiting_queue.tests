test "a greedy thread stops at the other's reservation" {
  var queue = Queue(Limits { size: 8, reserved: [3, 1] })
  expect queue.room(:urgent) == 7 and queue.room(:background) == 5

  queue.enter(:background, 5)
  expect queue.room(:urgent) == 3 and queue.room(:background) == 0

  // A reserved entry is still reserved after it has been used.
  queue.enter(:urgent, 3)
  queue.leave(:urgent, 2)
  expect queue.room(:urgent) == 2 and queue.room(:background) == 0

  // An unreserved entry goes to whoever comes first.
  queue.leave(:background, 1)
  expect queue.room(:urgent) == 3 and queue.room(:background) == 1
  queue.enter(:urgent, 3)
  expect queue.room(:background) == 0
}

test can_reserve {
  1, 0, 0 => true
  8, 7, 1 => true
  8, 5, 4 => false
  8, 8, 0 => false
  8, 0, 8 => false
  0, 0, 0 => false
}
