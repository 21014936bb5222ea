// The rules of fetch for one cycle. The Core and the replay each claim them of what they fetch.
import ./arbiter { Policy }
import ./thread { Thread }
import ./waiting_queue { Limits }

// How things stand once the cycle's instructions have issued. The favorite is the thread whose turn
// it is, or that wins the next tie.
pub spec data Contest {
  policy: Policy,
  limits: Limits,
  backlogs: [Int; 2],
  wants_fetch: [Bool; 2],
  favorite: Thread,
}

// It needs an entry that's neither used by the other thread nor reserved for it.
pub spec fn Contest.is_eligible(self, thread: Thread) -> Bool {
  (own, other) = (Int(thread), 1 - Int(thread))
  @wants_fetch[own]
    and @backlogs[own] + @backlogs[other] < @limits.size
    and @backlogs[own] + @limits.reserved[other] < @limits.size
}

pub spec fn Contest.is_tie(self) -> Bool {
  @policy is :fewest_waiting
    and @is_eligible(:urgent)
    and @is_eligible(:background)
    and @backlogs[0] == @backlogs[1]
}

pub spec fn Contest.winner(self) -> Thread? {
  if not @is_eligible(:background) {
    return if @is_eligible(:urgent) { :urgent } else { none }
  }

  if not @is_eligible(:urgent) { return :background }
  match @policy {
    :priority => :urgent
    :fewest_waiting if @backlogs[0] < @backlogs[1] => :urgent
    :fewest_waiting if @backlogs[1] < @backlogs[0] => :background
    :fewest_waiting | :turns => @favorite
  }
}

// The thread that fetches loses the next turn, and a tie's winner loses the next tie.
pub spec fn Contest.next_favorite(self) -> Thread {
  if @winner() is some(winner) and (@policy is :turns or @is_tie()) {
    winner.other()
  } else {
    @favorite
  }
}
