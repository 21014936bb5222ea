// The terms in which a Builder is proved. In any pass that stays in the loop, just one path is
// *live*: its mask is set, and it has the Machine's registers. The rest are *idle*.
part of dataflow

// Whether the pass fits the nodes so far, and hasn't left.
spec fn Builder.allows(self, pass: Pass) -> Bool {
  not @is_too_large and pass.fits(@nodes) and pass.values[@leaves] == 0
}

spec fn Builder.memory(self, pass: Pass) -> Memory { pass.last_memory(@nodes) }

// For a pass that it allows, this says that it has only gained nodes that aren't stores.
spec fn Builder.extends(self, earlier: Builder, pass: Pass) -> Bool {
  earlier.allows(pass) and @memory(pass) == earlier.memory(pass)
}

spec fn Builder.has_added(self, earlier: Builder, id: Id, node: Node) -> Bool {
  every pass: Pass {
    if @allows(pass) {
      @extends(earlier, pass) and pass.has(id, node, @memory(pass))
    }
  }
}

spec fn starts_at(pass: Pass, program: [Instruction], head: Int) -> Bool {
  is_at(program, pass.registers, pass.memories[0], head)
}

// Whether they differ only in their tokens.
spec fn Path.is_like(self, other: Path) -> Bool {
  @mask == other.mask
    and every register in 0..register_count { @values[register] == other.values[register] }
}

spec fn Path.is_idle(self, pass: Pass) -> Bool { pass.values[@mask] == 0 }

spec fn Builder.is_live(self, pass: Pass, at: Int, path: Path) -> Bool {
  pass.values[path.mask] == all_ones
    and is_at(@program, pass.gather(path.values), @memory(pass), at)
}

spec fn Builder.are_all_idle(self, pass: Pass) -> Bool {
  every _, path in @arrivals { path.is_idle(pass) }
}

// Whether one of the arrivals is live, and the others are idle.
spec fn Builder.is_waiting(self, pass: Pass) -> Bool {
  any at, live in @arrivals {
    @is_live(pass, at, live)
      and every other, path in @arrivals { other == at or path.is_idle(pass) }
  }
}

// The same, counting a path that's in hand.
spec fn Builder.accounts_for(self, pass: Pass, at: Int, path: Path) -> Bool {
  (@is_live(pass, at, path) and @are_all_idle(pass)) or (path.is_idle(pass) and @is_waiting(pass))
}

// Whether the path has been taken through the instruction, and is still in hand.
spec fn Builder.has_moved_on(self, earlier: Builder, at: Int, path: Path, after: Path) -> Bool {
  every pass: Pass {
    if @allows(pass) {
      earlier.allows(pass)
        and if earlier.accounts_for(pass, at, path) { @accounts_for(pass, at + 1, after) }
    }
  }
}

// Whether the path has been taken through the instruction, and added to the arrivals.
spec fn Builder.has_followed(self, earlier: Builder, at: Int, path: Path) -> Bool {
  every pass: Pass {
    if @allows(pass) {
      earlier.allows(pass) and if earlier.accounts_for(pass, at, path) { @is_waiting(pass) }
    }
  }
}

// Whether the path has been added to the arrivals.
spec fn Builder.has_received(self, earlier: Builder, at: Int, path: Path) -> Bool {
  every pass: Pass {
    if @allows(pass) {
      @extends(earlier, pass)
        and (if earlier.accounts_for(pass, at, path) { @is_waiting(pass) })
        and (if earlier.are_all_idle(pass) and path.is_idle(pass) { @are_all_idle(pass) })
    }
  }
}

proof fn Builder.goes_on(self, at: Int, path: Path) {
  require 0 <= at < @program.size < 1 << 32
  claim every pass: Pass {
    if @is_live(pass, at, path) {
      goes_on(@program, pass.gather(path.values), @memory(pass), at)
    }
  } by {
    machine_goes_on(@program, pass.gather(path.values), @memory(pass), at)
  }
}
