// When the batches of misses that are away will return, as a strip of bits. Bit n is set if one
// returns n + 1 cycles after `base`.
import ./scoreboard { MissPenalty, max_miss_penalty }
import ./slots { horizon }

const strip_bytes = 1024

// How many bytes can have a bit set, from the present cycle's on.
const live_bytes = max_miss_penalty / 8 + 8

// A count of the cycles since `base`.
pub const max_offset = 8 * (strip_bytes - live_bytes)
pub type Offset = Int where 0 <= it <= max_offset

pub type Away { pub readonly base: Int = 0, strip: [u8; strip_bytes] = [0; strip_bytes] }

pub fn Away.new() -> Away { Away {} }

// Bit n is set if a batch returns n + 1 cycles after the offset.
pub inline fn Away.returning(self, offset: Offset) -> u16 {
  u16.wrap(@strip.load_le32(offset >> 3) >> (offset & 7))
}

// Bit n of `sent` is set if a batch leaves n + 1 cycles after the offset.
pub inline fn Away.send(edit self, offset: Offset, sent: u16, miss_penalty: MissPenalty) {
  due = offset + miss_penalty
  @strip.store_le32(due >> 3, @strip.load_le32(due >> 3) | (u32(sent) << (due & 7)))
}

const nothing = [u8(0); live_bytes]

// It may be false for a little while after the last batch has returned.
pub fn Away.is_empty(self, offset: Offset) -> Bool {
  @strip[offset >> 3..(offset >> 3) + live_bytes] == nothing[..]
}

// Returns the offset of the cycle `now`, after moving the base up if that's needed to leave room
// for some segments. The cycle can only be past `max_offset` if nothing is away.
pub fn Away.offset(edit self, now: Int) -> Offset {
  if now - @base <= max_offset - 8 * horizon { return now - @base }

  passed = (now - @base) >> 3
  kept = max(strip_bytes - passed, 0)
  @strip.copy_items(strip_bytes - kept, 0, kept)
  @strip[kept..].fill(0)
  @base += 8 * passed
  now - @base
}
