// The shared issue slots of the coming cycles.
//
// The core issues the oldest ready instructions first, so one that's fetched later can never delay
// an earlier one. An instruction's issue cycle is therefore settled when it's fetched: it's the
// first with a free slot once its inputs are ready. Booking that slot here gives the same timing as
// searching the queue in every cycle, for a small part of the work.
import ./slots { Side }
import ./thread { Thread }

pub const max_width = 16

// Counts of cycles can't overflow before this one, which would take years to reach.
pub const max_cycle = 1 << 54

pub type Width = Int where 1 <= it <= max_width

// Every cycle that each thread has ever booked, in the order of its instructions.
pub spec data Booked { cycles: [List<Int>; 2] }

pub spec fn Booked.with_booking(self, thread: Thread, cycle: Int) -> Booked {
  [urgent, background] = @cycles
  Booked {
    cycles: if thread is :urgent {
      [urgent + [cycle], background]
    } else {
      [urgent, background + [cycle]]
    },
  }
}

pub type Calendar {
  pub readonly width: Width,
  pub readonly now: Int = 0,

  // How many slots each thread has booked in each of the next cycles, as a ring.
  bookings: List<[u8; 2]>,

  // The cycles in `full_from..full_until` are known to be full. When issue is the bottleneck, this
  // saves each booking from searching a whole queue's worth of them again.
  full_from: Int = 0,
  full_until: Int = 0,

  pub readonly booked: ProofOnly<Booked> = proof_only(Booked { cycles: [[], []] }),
  pub readonly latest: ProofOnly<Int> = proof_only(0),  // the last cycle that's booked, or now
}
  // No cycle issues more instructions than there are slots.
  claim every booked in @bookings { booked[0] + booked[1] <= @width }

  // The ring holds just what was booked, so no booking has wrapped around onto another cycle.
  claim @bookings.size.is_power_of_two() and 0 <= @now <= @latest < @now + @bookings.size
  claim every side in 0..2 {
    every cycle in @booked.cycles[side] { cycle <= @latest }
  }

  claim every side in 0..2 {
    every cycle in @now + 1..@now + @bookings.size + 1 {
      @bookings[cycle % @bookings.size][side]
        == @booked.cycles[side].count(booked => booked == cycle)
    }
  }

  claim @full_until <= @latest + 1
  claim @now <= max_cycle

// How many of a thread's instructions issue after the cycle.
pub spec fn Calendar.booked_after(self, side: Side, cycle: Int) -> Int {
  @booked.cycles[side].count(booked => booked > cycle)
}

// Whether something issues at least once in each `gap` cycles, until the latest booking.
pub spec fn Calendar.has_no_gap_over(self, gap: Int) -> Bool {
  every cycle in @now..@latest {
    @latest <= cycle + gap * (@booked_after(0, cycle) + @booked_after(1, cycle))
  }
}

// With room for one more instruction, there's room for one more gap.
pub proof fn Calendar.has_room_for_gap(self, gap: Int, entries: Int) {
  require gap > 0, @has_no_gap_over(gap), entries * gap <= @reach()
  require @booked_after(0, @now) + @booked_after(1, @now) < entries
  claim @latest + gap <= @now + @reach()

  // Each waiting instruction accounts for at most one gap.
  prove @latest <= @now + gap * (@booked_after(0, @now) + @booked_after(1, @now))
}

// How many cycles ahead a booking may be.
pub spec fn Calendar.reach(self) -> Int { @bookings.size - 1 }

pub fn Calendar.new(width: Width, horizon: Size) -> Calendar {
  claim result.reach() >= horizon and result.width == width
  claim result.now == 0
    and result.latest == 0
    and result.booked.cycles[0] == []
    and result.booked.cycles[1] == []

  Calendar { width, bookings: List.filled(1 << horizon.bit_width(), [u8(0), 0]) }
}

// Books a slot in the first cycle after now that has one and isn't before `ready`, and returns that
// cycle.
pub fn Calendar.book(edit self, thread: Thread, ready: Int) -> Int {
  proved require max(ready, @latest + 1) <= @now + @reach() and @now < max_cycle
  claim never panics
  claim terminates
  claim result >= ready and result > @now
  claim result <= max(ready, old @latest + 1) and @latest == max(old @latest, result)
  claim @booked == (old @booked).with_booking(thread, result)
  claim every side in 0..2 {
    @booked_after(side, @now) == (old self).booked_after(side, @now) + Int(side == Int(thread))
  }

  // A booking that's at most `gap` after the latest leaves no longer gap than that.
  claim every gap: Size {
    if (old self).has_no_gap_over(gap) and result <= old @latest + gap { @has_no_gap_over(gap) }
  }

  claim @now == old @now and @reach() == old @reach() and @width == old @width

  var cycle = max(ready, @now + 1)
  if @is_full(cycle) { cycle = @skip_full_cycles(cycle) }

  @bookings[@position(cycle)][Int(thread)] += 1
  @booked = proof_only(@booked.with_booking(thread, cycle))
  @latest = proof_only(max(@latest, cycle))
  cycle
}

// Moves on to the next cycle, and returns how many instructions each thread issues in it.
pub fn Calendar.advance(edit self) -> [u8; 2] {
  proved require @now < max_cycle
  claim never panics
  claim result[0] + result[1] <= @width
  claim @now == old @now + 1

  // Each instruction issues in the cycle that it booked.
  claim every side in 0..2 {
    result[side] == @booked.cycles[side].count(booked => booked == @now)
  }

  claim every side in 0..2 {
    @booked_after(side, @now) == (old self).booked_after(side, old @now) - result[side]
  }

  claim @booked == old @booked and @latest == max(old @latest, @now)
  claim @reach() == old @reach() and @width == old @width

  issuing = @position(@now + 1)
  @now += 1
  @latest = proof_only(max(@latest, @now))
  replace(edit @bookings[issuing], [0, 0])
}

pub fn Calendar.is_next_cycle_empty(self) -> Bool { @bookings[@position(@now + 1)] == [0, 0] }

// Returns the first cycle after a full one that has a free slot.
fn Calendar.skip_full_cycles(edit self, full: Int) -> Int {
  proved require @now < full <= @latest < @now + @reach() and @now < max_cycle
  claim full <= result <= @latest + 1 and not @is_full(result)

  if not (@full_from <= full <= @full_until) { (@full_from, @full_until) = (full, full + 1) }
  while @is_full(@full_until) {
    decreases @now + @bookings.size - @full_until

    @full_until += 1
  }

  @full_until
}

fn Calendar.is_full(self, cycle: Int) -> Bool {
  claim if result and @now < cycle <= @now + @reach() { cycle <= @latest }

  [urgent, background] = @bookings[@position(cycle)]
  Int(urgent) + background >= @width
}

// The ring's size is a power of two.
fn Calendar.position(self, cycle: Int) -> Int {
  claim if cycle >= 0 { result == cycle % @bookings.size }

  cycle & (@bookings.size - 1)
}
