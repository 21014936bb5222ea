test "a budget is overspent as soon as any count passes what's allowed" {
  (at, allowed) = (each(0..4), each(0, 1, 700))
  var limits = [5000; 4], counts = [u16(0); 4]
  (limits[at], counts[at]) = (allowed, 1)
  one = Spent([counts[0], counts[1]], [counts[2], counts[3]], cycles: 16)
  first = Budget([limits[0], limits[1]], [limits[2], limits[3]])

  var budget = first
  for _ in 0..allowed { budget = budget.after(one) }
  expect not budget.is_overspent() and budget.after(one).is_overspent()

  spent = budget.spent_since(first)
  expect [spent.issued(0), spent.issued(1), spent.repeats(0), spent.repeats(1)]
    == counts.map(count => count * allowed)
}
