// The shared issue slots of the coming cycles.
//
// The core issues the oldest ready instructions first, so one that's fetched later can never delay
// an earlier one. An instruction's issue cycle is therefore settled when it's fetched: it's the
// first with a free slot once its inputs are ready. Booking that slot here gives the same timing as
// searching the queue in every cycle, for a small part of the work.
import ./thread { Thread }

pub const max_width = 16

pub type Width = Int where 1 <= it <= max_width

pub type Calendar {
  pub readonly width: Width,
  pub readonly now: Int = 0,

  // How many slots each thread has booked in each of the next cycles, as a ring.
  bookings: List<[u8; 2]>,

  // The cycles in `full_from..full_until` are known to be full. When issue is the bottleneck, this
  // saves each booking from searching a whole queue's worth of them again.
  full_from: Int = 0,
  full_until: Int = 0,
}
  // No cycle issues more instructions than there are slots.
  claim every booked in @bookings { booked[0] + booked[1] <= @width }

// No booking may be more than `horizon` cycles ahead.
pub fn Calendar.new(width: Width, horizon: Size) -> Calendar {
  Calendar { width, bookings: List.filled(1 << horizon.bit_width(), [u8(0), 0]) }
}

// Books a slot in the first cycle after now that has one and isn't before `ready`, and returns that
// cycle.
pub fn Calendar.book(edit self, thread: Thread, ready: Int) -> Int {
  claim result >= ready and result > @now

  var cycle = max(ready, @now + 1)
  if @is_full(cycle) { cycle = @skip_full_cycles(cycle) }

  if cycle - @now >= @bookings.size { panic("a booking is past the calendar's horizon") }
  @bookings[@position(cycle)][Int(thread)] += 1
  cycle
}

// Moves on to the next cycle, and returns how many instructions each thread issues in it.
pub fn Calendar.advance(edit self) -> [u8; 2] {
  claim result[0] + result[1] <= @width
  claim @now == old @now + 1

  @now += 1
  replace(edit @bookings[@position(@now)], [0, 0])
}

pub fn Calendar.is_next_cycle_empty(self) -> Bool { @bookings[@position(@now + 1)] == [0, 0] }

// Returns the first cycle after a full one that has a free slot.
fn Calendar.skip_full_cycles(edit self, full: Int) -> Int {
  if not (@full_from <= full <= @full_until) { (@full_from, @full_until) = (full, full + 1) }
  while @is_full(@full_until) { @full_until += 1 }
  @full_until
}

fn Calendar.is_full(self, cycle: Int) -> Bool {
  [urgent, background] = @bookings[@position(cycle)]
  Int(urgent) + background >= @width
}

// The ring's size is a power of two.
fn Calendar.position(self, cycle: Int) -> Int { cycle & (@bookings.size - 1) }
