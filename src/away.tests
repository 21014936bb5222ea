import random

test "a batch returns one penalty after it left" {
  penalty = each(16, 17, 63, 200, 1000)
  var rng = random.new(1), away = Away(), due = Set<Int>(), now = 0
  while now < 20_000 {
    offset = away.offset(now)
    returning = List.filled_by(horizon, n => Int(due.has(now + n + 1)) << n).sum()
    expect away.returning(offset) == returning
    if away.is_empty(offset) { expect due.all(cycle => cycle <= now) }

    cycles = rng.below(horizon + 1)
    sent = rng.below(1 << cycles) * Int(now % 5000 < 2500)
    away.send(offset, u16(sent), penalty)
    for n in 0..cycles {
      if (sent >> n) % 2 == 1 { due.add(now + n + 1 + penalty) }
    }

    now += cycles
    due.retain(cycle => cycle > now)
  }
}
