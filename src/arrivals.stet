// The cycles in which requests arrive. A file has one on each line.
must not panic

pub type Arrival = Int where 1 <= it <= 1_000_000_000_000_000_000

pub type Arrivals { pub readonly cycles: List<Arrival> }
  claim @cycles.size > 0 and every at in 1..@cycles.size { @cycles[at - 1] <= @cycles[at] }

// How many requests arrive after this cycle. They're the last ones.
pub fn Arrivals.count_after(self, cycle: Int) -> Size {
  claim result == @cycles.count(arrival => arrival > cycle)
  claim every at, arrival in @cycles { (arrival > cycle) == (at >= @cycles.size - result) }

  @cycles.size - @cycles.partition_point(arrival => arrival <= cycle)
}

// A case's number is that of the line, counted from 1.
pub type BadArrivals = not_a_cycle(Int) | out_of_order(Int) | no_requests

pub BadArrivals is Shown {
  fn text(self) -> Text {
    match self {
      :not_a_cycle(line) => "line {line}: expected a decimal number from 1 to 10^18"
      :out_of_order(line) => "line {line}: the arrival is earlier than the one before"
      :no_requests => "it has no requests"
    }
  }
}

pub fn parse(file: [u8]) -> Arrivals fails BadArrivals {
  var cycles = List<Arrival>()
  for index, line in file.split('\n') {
    digits = line.trim()
    if digits.is_empty() { continue }

    cycle = parse_cycle(digits) else fail :not_a_cycle(index + 1)
    if cycles.last() is some(before) and cycle < before { fail :out_of_order(index + 1) }
    cycles.push(cycle)
  }

  if cycles.is_empty() { fail :no_requests }
  Arrivals { cycles }
}

fn parse_cycle(digits: [u8]) -> Arrival? { Arrival.of(try digits.parse_digits(10)) }
