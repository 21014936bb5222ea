// The segments that a core has run, so that it needn't run them again.
import hint
import ./core { Counters }
import ./pipeline { Segment, State, Tally }
import ./token { Token }

// A memo takes 40 bytes for each edge, and up to 16 more in its table.
pub const max_edges = 1 << 18

// A segment from a state, given a token. It's right if the batches of misses that return in its
// cycles are those in `returning`.
//
// The first edge that's learned for a state and a token has those as its key. If other batches
// return, they and that edge's number are the key of the next one to try, and so on.
pub data Edge {
  key: u64,
  spent: u64,  // the 16-bit counts in `spending`
  to: State,
  returning: u32,
  sent: u32,
  cycles: u8,
  visits: u16 = 0,  // since its tallies were last added up
}

// Packs what each thread issues, and then how many repeats each uses.
pub fn spending(issued: [Int; 2], repeats: [Int; 2]) -> u64 {
  u64(issued[0] | (issued[1] << 16) | (repeats[0] << 32)) | (u64(repeats[1]) << 48)
}

pub fn issued_in(spent: u64, at: Int) -> Int { u16.wrap(spent >> (16 * at)) }
pub fn repeats_in(spent: u64, at: Int) -> Int { u16.wrap(spent >> (32 + 16 * at)) }

pub fn Edge.of(segment: Segment, key: u64, returning: u32) -> Edge {
  Segment { to, cycles, sent, issued, repeats_used, .. } = segment
  Edge {
    key,
    spent: spending([issued[0], issued[1]], [repeats_used[0], repeats_used[1]]),
    to,
    returning: within(returning, cycles),
    sent,
    cycles,
  }
}

inline fn within(returning: u32, cycles: u8) -> u32 {
  u32.wrap(u64(returning) & ((u64(1) << (cycles % 64)) - 1))
}

pub type Memo {
  // Edge 0 isn't real. Empty slots name it, and no key matches it.
  pub readonly edges: List<Edge> = [Edge.of(Segment {}, u64.max_value(), 0)],
  tallies: List<[Tally; 2]> = [[Tally {}; 2]],

  // A hash table of the edges' numbers. Its size is a power of two.
  slots: List<u32> = List.filled(256, u32(0)),
  totals: [Counters; 2] = [Counters {}; 2],
}

pub fn Memo.new() -> Memo { Memo {} }

// Returns the number of the edge that's right for these inputs. If there's none, returns 0 and the
// key that it should have.
pub inline fn Memo.find(self, from: State, token: Token, returning: u32) -> (Int, u64) {
  var key = (u64(token) << 32) | u64(from)
  var slot = first_slot(key)
  loop {
    number = @slots[slot & (@slots.size - 1)]
    edge = @edges[number]
    if edge.key == key {
      actual = within(returning, edge.cycles)
      if actual == edge.returning { return (number, key) }
      key = (u64(actual) << 32) | u64(number | follows_edge)
      slot = first_slot(key)
    } else if number == 0 {
      return (0, key)
    } else {
      slot += 1
    }
  }
}

// No state has this bit, since there are fewer than twice `max_edges` of them.
const follows_edge: u32 = 1 << 31

inline fn first_slot(key: u64) -> Int { Int((key *% 0x9E37_79B9_7F4A_7C15) >> 40) }

pub fn Memo.add(edit self, edge: Edge, tallies: [Tally; 2]) -> Int {
  @edges.push(edge)
  @tallies.push(tallies)
  if @edges.size * 2 > @slots.size {
    @slots = List.filled(@slots.size * 2, u32(0))
    for number in 1..@edges.size - 1 { @file(number) }
  }

  @file(@edges.size - 1)
  @edges.size - 1
}

fn Memo.file(edit self, number: Int) {
  var slot = first_slot(@edges[number].key)
  while @slots[slot & (@slots.size - 1)] != 0 { slot += 1 }
  @slots[slot & (@slots.size - 1)] = u32(number)
}

// Counts an edge's tallies toward the totals.
pub inline fn Memo.visit(edit self, number: Int) {
  if @edges[number].visits == u16.max_value() {
    hint.cold_path()
    @count(@tallies[number], replace(edit @edges[number].visits, 0))
  }

  @edges[number].visits += 1
}

pub fn Memo.count(edit self, tallies: [Tally; 2], times: Int) {
  for at, tally in tallies {
    @totals[at].entries_held += times * tally.entries_held
    @totals[at].shut_out += times * tally.shut_out
    @totals[at].passed_over += times * tally.passed_over
  }
}

// Returns all that has been counted, which leaves out `issued`.
pub fn Memo.add_up(edit self) -> [Counters; 2] {
  for number in 1..@edges.size {
    @count(@tallies[number], replace(edit @edges[number].visits, 0))
  }

  @totals
}
