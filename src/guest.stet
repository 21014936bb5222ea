// What a traced program can change: its registers, its memory and its cache.
import ./bytecode { register_count }
import ./machine { Address, memory_words }
import ./scoreboard { cache_slots, line_words }
import ./token { Writer }

pub data Guest {
  registers: [u32; register_count] = [0; register_count],
  memory: Box<[u32; memory_words]> = Box.of([0; memory_words]),
  cache: Cache = Cache {},
}

pub spec fn Guest.is_sound(self) -> Bool { @registers[0] == 0 and @cache.is_sound() }

// Each slot's line and last writer. It starts with a line that no address is in, and a writer
// that's too far back to name.
pub data Cache {
  lines: [u32; cache_slots] = [memory_words; cache_slots],
  last_writers: [Writer; cache_slots] = [-256; cache_slots],
  writers: Writer = 0,
}

// No slot names a writer that's yet to come.
pub spec fn Cache.has_seen_only(self, writers: Int) -> Bool {
  writers >= 0 and every writer in @last_writers { -256 <= writer <= writers }
}

pub spec fn Cache.is_sound(self) -> Bool { @has_seen_only(@writers) }

// Returns twice the nearness of the slot's last writer, plus 1 for a miss. `start` is the number of
// writers before the token, and `writers` stands in for the field, so that it can be in a register.
pub inline fn Cache.look_up(
  edit self,
  address: Address,
  is_store: Bool,
  start: Writer,
  edit writers: Writer,
) -> u32 {
  line = address / line_words
  slot = line % cache_slots
  is_miss = @lines[slot] != line
  nearness = token.nearness(@last_writers[slot], start)
  if is_store or is_miss {
    writers += 1
    (@lines[slot], @last_writers[slot]) = (line, writers)
  }

  2 * u32(nearness) + u32(Int(is_miss))
}
