// When the batches of misses that are away will return.
//
// It's a strip with a bit for each cycle after `base`. Word n covers the 64 cycles from 32 * (n -
// 1), so the words overlap, and the batches of a segment can be added to just one of them.
import ./lane { horizon }
import ./scoreboard { MissPenalty, max_miss_penalty }

const strip_words = 256

// How many words can have a bit set, from the one before the present cycle's.
const live_words = max_miss_penalty / 32 + 4

// A count of the cycles since `base`.
pub const max_offset = 32 * (strip_words - live_words)
pub type Offset = Int where 0 <= it <= max_offset

pub type Away { pub readonly base: Int = 0, words: [u64; strip_words] = [0; strip_words] }

pub fn Away.new() -> Away { Away {} }

// Bit n is set if a batch returns n + 1 cycles after the offset.
pub inline fn Away.returning(self, offset: Offset) -> u32 {
  at = offset >> 5
  u32.wrap(((@words[at] >> 32) | @words[at + 1] | (@words[at + 2] <<% 32)) >> (offset & 31))
}

// Bit n of `sent` is set if a batch leaves n + 1 cycles after the offset.
pub inline fn Away.send(edit self, offset: Offset, sent: u32, miss_penalty: MissPenalty) {
  due = offset + miss_penalty
  @words[(due >> 5) + 1] |= u64(sent) <<% (due & 31)
}

// It may be false for a little while after the last batch has returned.
pub fn Away.is_empty(self, offset: Offset) -> Bool {
  @words[offset >> 5..(offset >> 5) + live_words].all(word => word == 0)
}

// Returns the offset of the cycle `now`, after moving the base up if that's needed to leave room
// for some segments. The cycle can only be past `max_offset` if nothing is away.
pub fn Away.offset(edit self, now: Int) -> Offset {
  if now - @base <= max_offset - 8 * horizon { return now - @base }

  passed = (now - @base) >> 5
  for at in 0..strip_words { @words[at] = @words.get(passed + at) else 0 }
  @base += 32 * passed
  now - @base
}
