// Numbers each different list of words, from 0, and keeps one copy of it.

pub type Interner {
  words: List<u64> = [],
  bounds: List<u32> = [0],  // item n is `words[bounds[n]..bounds[n + 1]]`

  // A hash table that's at most half full. Its size is a power of two.
  slots: List<Slot> = List.filled(16, Slot {}),
}
  claim @bounds.size > 0 and @bounds[@bounds.size - 1] == @words.size
  claim every n in 0..@bounds.size - 1 { @bounds[n] <= @bounds[n + 1] <= @words.size }

data Slot { hash: u32 = 0, number_after: u32 = 0 }

pub fn Interner.new() -> Interner {
  claim result.size() == 0

  Interner {}
}

pub fn Interner.size(self) -> Int { @bounds.size - 1 }
pub fn Interner.word_count(self) -> Int { @words.size }

pub fn Interner.get(self, number: Int) -> [u64] {
  require 0 <= number < @size()
  claim never panics

  @words[@bounds[number]..@bounds[number + 1]]
}

// Returns the item's number, and adds it if it's new.
pub fn Interner.add(edit self, item: [u64]) -> Int {
  claim 0 <= result < @size() and @get(result) == item

  // No other item is added or changed.
  claim @size() == max(old @size(), result + 1) and result <= old @size()
  claim every n in 0..old @size() { @get(n) == (old self).get(n) }

  (hash, mask) = (hash_of(item), @slots.size - 1)
  var at = hash & mask
  while @slots[at].number_after != 0 {
    number = @slots[at].number_after - 1
    if @slots[at].hash == hash and @get(number) == item { return number }
    at = (at + 1) & mask
  }

  @words.extend(item)
  @bounds.push(u32(@words.size))
  @slots[at] = Slot { hash, number_after: u32(@size()) }
  if @size() * 2 > @slots.size { @grow() }
  @size() - 1
}

fn Interner.grow(edit self) {
  for slot in replace(edit @slots, List.filled(@slots.size * 2, Slot {})) {
    if slot.number_after == 0 { continue }
    var at = slot.hash & (@slots.size - 1)
    while @slots[at].number_after != 0 { at = (at + 1) & (@slots.size - 1) }
    @slots[at] = slot
  }
}

fn hash_of(item: [u64]) -> u32 {
  var sum = u64(0)
  for word in item { sum = sum.rotate_left(23) +% word *% 0x9E37_79B9_7F4A_7C15 }
  u32(((sum ^ (sum >> 32)) *% 0x9E37_79B9_7F4A_7C15) >> 32)
}
