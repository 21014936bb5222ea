// The issue slots of a segment's cycles, which are booked as the Calendar's are.
import ./calendar { Width }

// A segment has at most this many cycles. With more, it could meet many more patterns of misses.
pub const horizon = 16

// A cycle, counted from the segment's start. All those from `later` on are past its end.
pub type Cycle = u8
pub const later = 64

pub type Slots {
  pub readonly width: Width,
  pub readonly booked: [[u8; horizon + 1]; 2] = [[0; horizon + 1]; 2],  // by thread, then cycle
  free: [u8; horizon + 1],
  full_cycles: u64 = 0,

  // Bit n is set if a batch of misses leaves in cycle n.
  pub sent: u32 = 0,
}
  // No cycle issues more instructions than there are slots.
  claim every cycle in 0..=horizon {
    @booked[0][cycle] + @booked[1][cycle] + @free[cycle] == @width
  }
  claim every cycle in 0..=horizon { has_bit(@full_cycles, cycle) == (@free[cycle] == 0) }

pub fn Slots.new(width: Width) -> Slots { Slots { width, free: [u8(width); horizon + 1] } }

// Books a slot in the first cycle that has one, from `ready` on. Returns none if that's past the
// end.
pub inline fn Slots.book(edit self, thread: Side, ready: Cycle) -> Cycle? {
  claim never panics
  claim @width == old @width
  claim if result is some(cycle) { ready <= cycle <= horizon }

  if ready > horizon { return none }
  cycle = ready + (~@full_cycles >> ready).trailing_zeros()
  if cycle > horizon { return none }
  @booked[thread][cycle] += 1
  @free[cycle] -= 1
  @full_cycles = with_bit(@full_cycles, cycle, @free[cycle] == 0)
  u8(cycle)
}

spec fn has_bit(bits: u64, n: Int) -> Bool { 0 <= n < 64 and (bits >> n) % 2 == 1 }

inline fn with_bit(bits: u64, n: Int, is_set: Bool) -> u64 {
  require 0 <= n <= horizon
  claim every at in 0..=horizon {
    has_bit(result, at) == (has_bit(bits, at) or (at == n and is_set))
  }

  bits | (u64(Int(is_set)) << n)
}

// A thread's index.
pub type Side = Int where 0 <= it <= 1
