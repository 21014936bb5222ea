// A token holds a few of a program's outcomes: the facts about its run that timing depends on, and
// that can't be read from its code.
//
// The top byte has a 1, and below that a bit for each of up to seven outcomes, the first highest.
// A conditional branch's bit says that it was taken, an access's that it missed, and a division's
// is 0.
//
// The other bytes, lowest first, belong to up to three accesses. An access waits for the last
// *writer* of its cache slot, which is a miss or a store, and the byte says how near that one is.
// Counting writers from the token's start, the token's second has 255, its first 254, the one
// before the token 253, and so on. 0 stands for all those that are too far back to name.

pub type Token = u32

// With no outcomes, this says that the next instruction that needs one halts or faults.
pub const stop: Token = 1 << 24

pub const max_outcomes = 7
pub const max_accesses = 3

const nearness_before_token = 253

pub fn pack(outcomes: u32, accesses: u32) -> Token { (outcomes <<% 24) | accesses }

// Writers are numbered in order. Those from before the count began have negative numbers.
pub type Writer = Int where -(1 << 62) < it < 1 << 62

// `start` is the last writer before the token.
pub inline fn nearness(writer: Writer, start: Writer) -> u8 {
  u8(max(writer - start + nearness_before_token, 0))
}

pub fn writer_at(nearness: u8, start: Int) -> Int { start + nearness - nearness_before_token }

// Removes the first outcome and returns it. A token that has no more becomes 0.
pub fn take_outcome(edit token: Token) -> Bool {
  first = u32(1) << (token.bit_width() - 2)
  outcome = token & first != 0
  token = if first == stop { 0 } else { (token & (first - 1)) | first }
  outcome
}

// Removes the first access's byte and returns it.
pub fn take_access(edit token: Token) -> u8 {
  nearness = u8.wrap(token)
  token = pack(token >> 24, (token % (1 << 24)) >> 8)
  nearness
}

// Added to the low 7 bits of each access, this carries if they reach those of `least`. That's no
// test unless `least` is above 128, so the others set the top byte.
const carry_if_near = carries()

fn carries() -> [u32; 256] {
  var addends = [u32(0xFF00_0000); 256]
  for least in 129..256 { addends[least] = u32(256 - least) * 0x010101 }
  addends
}

// Clears each access whose writer is less near than `least`.
pub inline fn without_far_writers(token: Token, least: u8) -> Token {
  // Most tokens keep none, and one sum can usually show that.
  if ((token & 0x7F7F7F) +% carry_if_near[least]) & token & 0xFF80_8080 == 0 {
    return token & 0xFF00_0000
  }

  pack(token >> 24, if_near(token, 0, least) | if_near(token, 8, least) | if_near(token, 16, least))
}

inline fn if_near(token: Token, shift: Int, least: u8) -> u32 {
  if u8.wrap(token >> shift) < least { 0 } else { token & (0xFF << shift) }
}
