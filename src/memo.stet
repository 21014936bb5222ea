// The segments that a core has run, so that it needn't run them again.
import ./core { Counters }
import ./pipeline { Question, Segment, State, Tally }
import ./slots { horizon }

// A memo this full takes 16 MB.
pub const max_edges = 1 << 18

// A segment from a state, given a token. It's right if the batches of misses that return in its
// cycles are those in `returning`.
//
// The first edge that's learned for a state and a token is filed under their hash. If other batches
// return, those are hashed in to find the next edge to try, and so on.
pub data Edge {
  key: u64 = 0,    // the token above the state, or 0 in an empty slot
  spent: u64 = 0,  // the counts in `spending`
  to: State = 0,
  returning: u16 = 0,
  sent: u16 = 0,
  hash: Hash = 0,
  cycles: Span = 0,
}

// A hash has 24 bits.
type Hash = u32 where it < 1 << 24

type Span = u8 where it <= horizon

// Packs what each thread issues, and then how many repeats each uses.
pub fn spending(issued: [u16; 2], repeats: [u16; 2]) -> u64 {
  u64(issued[0]) | (u64(issued[1]) << 16) | (u64(repeats[0]) << 32) | (u64(repeats[1]) << 48)
}

pub fn issued_in(spent: u64, at: Int) -> Int { u16.wrap(spent >> (16 * at)) }
pub fn repeats_in(spent: u64, at: Int) -> Int { u16.wrap(spent >> (32 + 16 * at)) }

inline fn key_of(question: Question) -> u64 { (u64(question.token) << 32) | u64(question.from) }

inline fn within(returning: u16, cycles: Span) -> u16 {
  u16.wrap(u32(returning) & ((u32(1) << cycles) - 1))
}

pub fn Edge.of(question: Question, segment: Segment) -> Edge {
  Edge {
    key: key_of(question),
    spent: spending(segment.issued, segment.repeats_used),
    to: segment.to,
    returning: within(question.returning, segment.cycles),
    sent: segment.sent,
    cycles: segment.cycles,
  }
}

// An edge's tallies, and how often it has been taken.
pub data Visits { tallies: [Tally; 2] = [Tally {}; 2], count: Int = 0 }

pub type Memo {
  // A hash table that's at most half full. Its size is a power of two.
  pub readonly edges: List<Edge>,
  pub readonly size: Int = 0,

  // This has an item for each slot, or none if nobody wants the tallies.
  pub visits: List<Visits>,
}

const first_slots = 64

// A table that's smaller than this is kept emptier, since a clash on a busy edge is costly.
const sparse_slots = 1 << 13

pub fn Memo.new(keeps_tallies: Bool) -> Memo {
  Memo {
    edges: List.filled(first_slots, Edge {}),
    visits: List.filled(first_slots * Int(keeps_tallies), Visits {}),
  }
}

// Where a search ended. If the slot is empty, that's where the missing edge belongs.
pub data Search { is_found: Bool, slot: Int, hash: Hash }

pub inline fn find(edges: [Edge], question: Question) -> Search {
  (key, mask) = (key_of(question), edges.size - 1)
  var hash = mix(key)
  var slot = home(hash, edges.size), cycles_tried = 0
  loop {
    edge = edges[slot]
    if edge.key == key {
      actual = within(question.returning, edge.cycles)
      if actual == edge.returning { return Search { is_found: true, slot, hash } }

      // Each edge in the chain is longer than the last, so no clash of hashes can make it a circle.
      if edge.hash == hash and edge.cycles > cycles_tried {
        hash = mix((u64(hash) << 32) | u64(actual))
        (slot, cycles_tried) = (home(hash, edges.size), edge.cycles)
        continue
      }
    } else if edge.key == 0 {
      return Search { is_found: false, slot, hash }
    }

    slot = (slot + 1) & mask
  }
}

inline fn mix(word: u64) -> Hash { u32((word *% 0x9E37_79B9_7F4A_7C15) >> 40) }

// Only a hash's top bits depend on all of the key.
inline fn home(hash: Hash, slots: Int) -> Int { ((Int(hash) *% slots) >> 24) & (slots - 1) }

// Returns the edge's slot.
pub fn Memo.add(edit self, search: Search, edge: Edge, tallies: [Tally; 2]) -> Int {
  @size += 1
  if @size * (if @edges.size < sparse_slots { 8 } else { 2 }) > @edges.size { @grow() }
  @file(Edge { ..edge, hash: search.hash }, Visits { tallies })
}

fn Memo.grow(edit self) {
  edges = replace(edit @edges, List.filled(@edges.size * 2, Edge {}))
  visits = replace(edit @visits, List.filled(@visits.size * 2, Visits {}))
  for slot, edge in edges {
    if edge.key != 0 { _ = @file(edge, visits.get(slot) else Visits {}) }
  }
}

inline fn Memo.file(edit self, edge: Edge, visits: Visits) -> Int {
  var slot = home(edge.hash, @edges.size)
  while @edges[slot].key != 0 { slot = (slot + 1) & (@edges.size - 1) }
  @edges[slot] = edge
  if not @visits.is_empty() { @visits[slot] = visits }
  slot
}

// Adds the tallies to counters, once for each visit.
pub fn Visits.add_to(self, edit counters: [Counters; 2]) {
  for at, tally in @tallies {
    counters[at].entries_held += @count * tally.entries_held
    counters[at].shut_out += @count * tally.shut_out
    counters[at].passed_over += @count * tally.passed_over
  }
}
