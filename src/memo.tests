import ./state { numbered }

fn question(n: Int) -> Question {
  Question { from: numbered(n + 1), token: u32(n % 7), returning: u16(n % 5) }
}

test "a large memo finds each edge and no other, and keeps its visits as it grows" {
  var known = Memo(keeps_tallies: true)
  for n in 0..70_000 {
    slot = known.add(Edge.of(question(n), Segment { to: numbered(n), cycles: 16 }), [Tally {}; 2])
    known.visits[slot].count = n
    expect known.size <= known.edges.size / 4 * 3
  }

  for n in 0..70_000 {
    slot = find(known.edges, question(n)) else panic("an edge was lost")
    expect known.edges[slot].to == numbered(n) and known.visits[slot].count == n
    expect find(known.edges, Question { ..question(n), returning: 8 }) is none
  }
}
