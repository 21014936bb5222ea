test "blank lines and whitespace are ignored, and requests may arrive together" {
  expect parse("\n 1\t\r\n \r\n5\n5\n007").cycles == [1, 5, 5, 7]
}

test "the last cycle is 10^18" {
  expect parse("1000000000000000000\n").cycles == [10.pow(18)]
  expect parse(each("1000000000000000001", "18446744073709551617")) fails :not_a_cycle(1)
}

test "a line has one plain number" {
  line = each("0", "-1", "+2", "2 3", "2.0", "2e3", "0x10", "1,000", "1_000", "2 ; soon", "٢")
  expect parse("1\n\n{line}\n9999") fails :not_a_cycle(3)
  expect parse(concat(["1\n", [0xFF]])) fails :not_a_cycle(2)
}

fn complaint(file: Str) -> Text {
  _ = parse(file) catch mistake { return "{mistake}" }
  "accepted"
}

test complaint {
  "1\nsoon"      => "line 2: expected a decimal number from 1 to 10^18"
  "10\n\n30\n20" => "line 4: the arrival is earlier than the one before"
  ""             => "it has no requests"
  " \n\r\n"      => "it has no requests"
}

test "any arrivals in order are read back" (first: Arrival, others: List<Arrival>) {
  cycles = (others + [first]).sorted()
  expect parse(cycles.map(cycle => "{cycle}\n").join("")).cycles == cycles
}
