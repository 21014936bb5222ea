// Ranks the latencies of a trial's requests, fastest first. Those that weren't served rank last.

// Each is none if the request of that rank wasn't served.
pub data Latencies { median: Int?, p99: Int?, worst: Int? }

// Takes the latencies of those that were served, and how many requests there were in all.
pub fn rank(take served: List<Int>, requests: Size) -> Latencies {
  served.sort()
  Latencies {
    median: percentile(served, requests, 50),
    p99: percentile(served, requests, 99),
    worst: percentile(served, requests, 100),
  }
}

fn percentile(sorted: [Int], requests: Size, percent: Int) -> Int? {
  sorted.get((requests * percent).ceil_div(100) - 1)
}
