// What a segment uses up, packed in a word so that one addition keeps track of it all.
//
// From the bottom, it has what each thread issues in 16 bits, how many repeats each uses in 12, and
// the cycles in 8.
import ./slots { Side }

pub data Spent { word: u64 = 0 }

pub fn Spent.new(issued: [u16; 2], repeats: [u16; 2], cycles: u8) -> Spent {
  claim result.issued(0) == issued[0] and result.issued(1) == issued[1]
  claim if max(repeats[0], repeats[1]) < 1 << 12 {
    result.repeats(0) == repeats[0]
      and result.repeats(1) == repeats[1]
      and result.cycles() == cycles
  }

  Spent {
    word: u64(issued[0])
      + (u64(issued[1]) << 16)
      + (u64(repeats[0]) << 32)
      + (u64(repeats[1]) << 44)
      + (u64(cycles) << 56),
  }
}

pub inline fn Spent.issued(self, at: Side) -> Int { u16.wrap(@word >> (16 * at)) }
pub inline fn Spent.repeats(self, at: Side) -> Int { Int(@word >> (32 + 12 * at)) % (1 << 12) }
pub inline fn Spent.cycles(self) -> Int { Int(@word >> 56) }

// How much more each thread may issue and repeat. Each count starts just far enough below its top
// bit that overspending sets that bit, and no segment is large enough to carry past it. The cycles
// wrap around, and aren't used.
pub type Budget { word: u64 }

const max_issued = (1 << 15) - 1
const max_repeats = (1 << 11) - 1
const top_bits = Spent([max_issued + 1; 2], [max_repeats + 1; 2], 0).word

// It may allow less than it's given.
pub fn Budget.new(issued: [Int; 2], repeats: [Int; 2]) -> Budget {
  start = Spent(
    [below(max_issued, issued[0]), below(max_issued, issued[1])],
    [below(max_repeats, repeats[0]), below(max_repeats, repeats[1])],
    cycles: 0,
  )

  Budget { word: start.word }
}

fn below(limit: Int, allowed: Int) -> u16 { u16(limit - min(allowed, limit)) }

pub inline fn Budget.after(self, spent: Spent) -> Budget { Budget { word: @word +% spent.word } }
pub inline fn Budget.is_overspent(self) -> Bool { @word & top_bits != 0 }

// Leaves out the cycles.
pub fn Budget.spent_since(self, earlier: Budget) -> Spent {
  Spent { word: (@word -% earlier.word) % (1 << 56) }
}
