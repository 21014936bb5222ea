test "items are numbered in the order in which they first came" (items: List<List<u64>>) {
  var interner = Interner(), seen = List<List<u64>>()
  for item in items + List.filled_by(100, n => List.filled(n % 5, u64(n % 40))) + items {
    seen.push_unique(item)
    number = interner.add(item)
    expect seen.find(item) == number
    expect interner.get(number) == item
  }
}
