// The issue slots of a segment's cycles, which are booked as the Calendar's are.
import ./calendar { Width }

// A segment has at most this many cycles. With more, it could meet many more patterns of misses.
pub const horizon = 16

// A cycle, counted from the segment's start. All those from `later` on are past its end.
pub type Cycle = u8
pub const later = 64

pub type Slots {
  pub readonly booked: [[u8; horizon + 1]; 2] = [[0; horizon + 1]; 2],  // by thread, then cycle
  free: [u8; horizon + 1],
  full_cycles: u64 = 0,

  // Bit n is set if a batch of misses leaves in cycle n.
  pub sent: u32 = 0,
}

pub fn Slots.new(width: Width) -> Slots { Slots { free: [u8(width); horizon + 1] } }

// Books a slot in the first cycle that has one, from `ready` on. Returns none if that's past the
// end.
pub inline fn Slots.book(edit self, thread: Side, ready: Cycle) -> Cycle? {
  if ready > horizon { return none }
  cycle = ready + (~@full_cycles >> ready).trailing_zeros()
  if cycle > horizon { return none }
  @booked[thread][cycle] += 1
  @free[cycle] -= 1
  @full_cycles |= u64(Int(@free[cycle] == 0)) << cycle
  u8(cycle)
}

// A thread's index.
pub type Side = Int where 0 <= it <= 1
