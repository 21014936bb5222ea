// Each latency is its own rank, and they come slowest first.
fn ranks(served: Size, requests: Size) -> [Int?; 3] {
  Latencies { median, p99, worst } = rank(List.filled_by(served, at => served - at), requests)
  [median, p99, worst]
}

test ranks {
  1, 1     => [1, 1, 1]
  2, 2     => [1, 2, 2]
  3, 3     => [2, 3, 3]
  99, 99   => [50, 99, 99]
  100, 100 => [50, 99, 100]
  101, 101 => [51, 100, 101]
  99, 100  => [50, 99, none]
  98, 100  => [50, none, none]
  2, 5     => [none, none, none]
  0, 1     => [none, none, none]
}
