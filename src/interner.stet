// Numbers each different list of words, from 0, and keeps one copy of it.

pub type Interner {
  words: List<u64> = [],
  bounds: List<u32> = [0],  // item n is `words[bounds[n]..bounds[n + 1]]`

  // A hash table, at most half full, of the items' numbers plus 1. Its size is a power of two.
  slots: List<u32> = List.filled(16, u32(0)),
}

pub fn Interner.new() -> Interner { Interner {} }

pub fn Interner.size(self) -> Int { @bounds.size - 1 }
pub fn Interner.word_count(self) -> Int { @words.size }

pub fn Interner.get(self, number: Int) -> [u64] { @words[@bounds[number]..@bounds[number + 1]] }

// Returns the item's number, and adds it if it's new.
pub fn Interner.add(edit self, item: [u64]) -> Int {
  slot = @find_slot(item)
  if @slots[slot] != 0 { return @slots[slot] - 1 }

  @words.extend(item)
  @bounds.push(u32(@words.size))
  @slots[slot] = u32(@size())
  if @size() * 2 > @slots.size { @grow() }
  @size() - 1
}

// Returns the item's slot, or else the empty one where it belongs.
fn Interner.find_slot(self, item: [u64]) -> Int {
  var slot = hash(item) & (@slots.size - 1)
  while @slots[slot] != 0 and @get(@slots[slot] - 1) != item {
    slot = (slot + 1) & (@slots.size - 1)
  }

  slot
}

fn Interner.grow(edit self) {
  @slots = List.filled(@slots.size * 2, u32(0))
  for number in 0..@size() {
    slot = @find_slot(@get(number))
    @slots[slot] = u32(number + 1)
  }
}

fn hash(item: [u64]) -> Int {
  var sum = u64(0)
  for word in item {
    sum = sum.rotate_left(23) +% (word ^ (word >> 32)) *% 0x9E37_79B9_7F4A_7C15
  }

  Int(((sum ^ (sum >> 32)) *% 0x9E37_79B9_7F4A_7C15) >> 32)
}
