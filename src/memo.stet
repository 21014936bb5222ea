// The segments that a core has run, so that it needn't run them again.
import ./core { Counters }
import ./pipeline { Question, Segment, Tally }
import ./spent { Spent }
import ./state { State, no_state }
import ./token { Token }

// A segment from a state, given a token. It's right if the batches of misses that return in its
// cycles are those in `returning`.
pub data Edge {
  key: u64 = 0,  // the token above the state, or 0 in an empty slot
  spent: Spent = Spent {},
  to: State = no_state,
  misses: u32 = 0,  // `sent` above `returning`
}

pub inline fn Edge.returning(self) -> u16 { u16.wrap(@misses) }
pub inline fn Edge.sent(self) -> u16 { u16(@misses >> 16) }

pub fn Edge.of(question: Question, segment: Segment) -> Edge {
  claim result.to == segment.to and result.sent() == segment.sent
  claim if max(segment.repeats_used[0], segment.repeats_used[1]) < 1 << 12 {
    result.answers(question)
  }

  Edge {
    key: key_of(question),
    spent: Spent(segment.issued, segment.repeats_used, segment.cycles),
    to: segment.to,
    misses: (u32(segment.sent) << 16) | within(question.returning, segment.cycles),
  }
}

// Whether it leaves the same state, with the same token, and the same misses return in its cycles.
pub spec fn Edge.answers(self, question: Question) -> Bool {
  @key >> 32 == question.token
    and @key % (1 << 32) == question.from.bits
    and @returning() == within(question.returning, @spent.cycles())
}

inline fn key_of(question: Question) -> u64 {
  (u64(question.token) << 32) | u64(question.from.bits)
}

inline fn within(returning: u16, cycles: Int) -> u16 {
  u16.wrap(u32(returning) & ((u32(1) << (cycles % 32)) - 1))
}

// An edge's tallies, and how often it has been taken.
pub data Visits { tallies: [Tally; 2] = [Tally {}; 2], count: Int = 0 }

pub type Memo {
  // A hash table, whose size is a power of two.
  pub readonly edges: List<Edge>,
  pub readonly size: Int = 0,

  // This has an item for each slot, or none if nobody wants the tallies.
  pub visits: List<Visits>,
}

const first_slots = 64

pub fn Memo.new(keeps_tallies: Bool) -> Memo {
  Memo {
    edges: List.filled(first_slots, Edge {}),
    visits: List.filled(first_slots * Int(keeps_tallies), Visits {}),
  }
}

// Returns the slot of the edge that answers the question.
//
// How many of the coming returns matter depends on how long the edge is. So it looks for one with
// none of them, then for one with the first, and so on.
pub inline fn find(edges: [Edge], question: Question) -> Int? {
  claim if result is some(slot) { edges[slot].answers(question) }

  key = key_of(question)
  var returning = u16(0), rest = question.returning
  if rest != 0 { edges.prefetch(home(key, rest & ~(rest - 1), edges.size)) }
  loop {
    var slot = home(key, returning, edges.size)
    loop {
      edge = edges[slot]
      if edge.key == key and within(question.returning, edge.spent.cycles()) == edge.returning() {
        return slot
      }

      if edge.key == 0 or (edge.key == key and edge.returning() == returning) { break }
      slot = (slot + 1) & (edges.size - 1)
    }

    if rest == 0 { return none }
    rest &= rest - 1
    returning = question.returning ^ rest
  }
}

// The same, for an edge in which no misses leave or return.
pub inline fn find_quiet(edges: [Edge], from: State, token: Token) -> Int? {
  claim if result is some(slot) {
    edges[slot].answers(Question { from, token, returning: 0 }) and edges[slot].sent() == 0
  }

  key = key_of(Question { from, token, returning: 0 })
  var slot = home(key, 0, edges.size)
  while edges[slot].key != key or edges[slot].misses != 0 {
    if edges[slot].key == 0 { return none }
    slot = (slot + 1) & (edges.size - 1)
  }

  slot
}

inline fn home(key: u64, returning: u16, slots: Int) -> Int {
  hash = (key +% (u64(returning) << 40)) *% 0x9E37_79B9_7F4A_7C15
  Int.wrap(hash >> ((64 - slots.trailing_zeros()) % 64))
}

// Returns the edge's slot.
pub fn Memo.add(edit self, edge: Edge, tallies: [Tally; 2]) -> Int {
  claim @edges[result] == edge

  // It makes up no other edge, even as it grows.
  claim every filed in @edges { filed.key == 0 or filed == edge or (old @edges).has(filed) }

  @size += 1
  if @size > capacity(@edges.size) { @grow() }
  @file(edge, Visits { tallies })
}

// A small table is kept nearly empty, since a clash on a busy edge is costly. The edges that come
// late to a large one are seldom taken.
fn capacity(slots: Int) -> Int {
  if slots < 1 << 13 { slots / 8 } else if slots < 1 << 15 { slots / 2 } else { slots / 4 * 3 }
}

fn Memo.grow(edit self) {
  claim every filed in @edges { filed.key == 0 or (old @edges).has(filed) }

  edges = replace(edit @edges, List.filled(@edges.size * 2, Edge {}))
  visits = replace(edit @visits, List.filled(@visits.size * 2, Visits {}))
  for slot, edge in edges {
    if edge.key != 0 { _ = @file(edge, visits.get(slot) else Visits {}) }
  }
}

inline fn Memo.file(edit self, edge: Edge, visits: Visits) -> Int {
  var slot = home(edge.key, edge.returning(), @edges.size)
  while @edges[slot].key != 0 { slot = (slot + 1) & (@edges.size - 1) }
  @edges[slot] = edge
  if not @visits.is_empty() { @visits[slot] = visits }
  slot
}

// Adds the tallies to counters, once for each visit.
pub fn Visits.add_to(self, edit counters: [Counters; 2]) {
  for at, tally in @tallies {
    counters[at].entries_held += @count * tally.entries_held
    counters[at].shut_out += @count * tally.shut_out
    counters[at].passed_over += @count * tally.passed_over
  }
}
