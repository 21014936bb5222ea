// The rules of fetch for one cycle. The Core and the replay each claim them of what they fetch.
import ./arbiter { Policy }
import ./thread { Thread }
import ./waiting_queue { Limits }

// How things stand once the cycle's instructions have issued. The favorite is the thread whose turn
// it is, or that wins the next tie.
pub spec data Contest {
  policy: Policy,
  limits: Limits,
  backlogs: [Int; 2],
  wants_fetch: [Bool; 2],
  favorite: Thread,
}

// It needs an entry that's neither used by the other thread nor reserved for it.
pub spec fn Contest.is_eligible(self, thread: Thread) -> Bool {
  (own, other) = (Int(thread), 1 - Int(thread))
  @wants_fetch[own]
    and @backlogs[own] + @backlogs[other] < @limits.size
    and @backlogs[own] + @limits.reserved[other] < @limits.size
}

pub spec fn Contest.is_tie(self) -> Bool {
  @policy is :fewest_waiting
    and @is_eligible(:urgent)
    and @is_eligible(:background)
    and @backlogs[0] == @backlogs[1]
}

pub spec fn Contest.winner(self) -> Thread? {
  if not @is_eligible(:background) {
    return if @is_eligible(:urgent) { :urgent } else { none }
  }

  if not @is_eligible(:urgent) { return :background }
  match @policy {
    :priority => :urgent
    :fewest_waiting if @backlogs[0] < @backlogs[1] => :urgent
    :fewest_waiting if @backlogs[1] < @backlogs[0] => :background
    :fewest_waiting | :turns => @favorite
  }
}

// The thread that fetches loses the next turn, and a tie's winner loses the next tie.
pub spec fn Contest.next_favorite(self) -> Thread {
  if @winner() is some(winner) and (@policy is :turns or @is_tie()) {
    winner.other()
  } else {
    @favorite
  }
}

// The proofs below say in SPEC.md's terms what those rules come to.

// Fetch only goes to an eligible thread, and is never wasted while there is one.
pub proof fn fetch_is_never_wasted(contest: Contest) {
  claim if contest.winner() is some(winner) { contest.is_eligible(winner) }
  claim every thread: Thread {
    if contest.is_eligible(thread) { contest.winner() is not none }
  }
}

// Under fewest-waiting, an eligible thread never loses to one with a longer backlog.
pub proof fn shorter_backlog_wins(contest: Contest, thread: Thread) {
  require contest.policy is :fewest_waiting and contest.is_eligible(thread)
  require contest.backlogs[Int(thread)] < contest.backlogs[Int(thread.other())]
  claim contest.winner() == thread
}

// Under fewest-waiting, a tie's winner loses the next tie, whatever is fetched in between.
pub proof fn ties_alternate(contest: Contest) {
  require contest.policy is :fewest_waiting
  claim if contest.is_tie() {
    contest.winner() == contest.favorite and contest.next_favorite() != contest.favorite
  } else {
    contest.next_favorite() == contest.favorite
  }
}
