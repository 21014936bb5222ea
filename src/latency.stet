// Ranks the latencies of a trial's requests, fastest first. Those that weren't served rank last.

// Each is none if the request of that rank wasn't served.
pub data Latencies { median: Int?, p99: Int?, worst: Int? }

// Whether it's the least latency that this share of all the requests were served within.
spec fn is_percentile(served: [Int], requests: Int, percent: Int, latency: Int?) -> Bool {
  cycles = latency else return 100 * served.size < percent * requests
  100 * served.count(each => each < cycles)
    < percent * requests
    <= 100 * served.count(each => each <= cycles)
}

pub spec fn Latencies.are_of(self, served: [Int], requests: Int) -> Bool {
  is_percentile(served, requests, 50, @median)
    and is_percentile(served, requests, 99, @p99)
    and is_percentile(served, requests, 100, @worst)
}

// Takes the latencies of those that were served, and how many requests there were in all.
pub fn rank(take served: List<Int>, requests: Size) -> Latencies {
  require requests > 0
  claim result.are_of(old served, requests)

  served.sort()
  Latencies {
    median: percentile(served, requests, 50),
    p99: percentile(served, requests, 99),
    worst: percentile(served, requests, 100),
  }
}

fn percentile(sorted: [Int], requests: Size, percent: Int) -> Int? {
  proved require requests > 0 and 0 < percent <= 100 and is_in_order(sorted)
  claim is_percentile(sorted, requests, percent, result)

  sorted.get((requests * percent).ceil_div(100) - 1)
}

spec fn is_in_order(latencies: [Int]) -> Bool {
  every later in 0..latencies.size {
    every earlier in 0..later { latencies[earlier] <= latencies[later] }
  }
}
