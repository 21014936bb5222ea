// Which thread fetches in a cycle.
import ./thread { Thread }

pub table Policy | title: Str {
  turns          | "turns"
  fewest_waiting | "fewest-waiting"
  priority       | "priority"
}

// A thread is eligible if it could fetch at least one instruction in this cycle.
pub data Bid { is_eligible: Bool, backlog: Int }

// The favorite is the thread that would win if both bid with the same backlog.
pub type Arbiter { pub readonly policy: Policy, pub readonly favorite: Thread = :urgent }
  claim @policy is not :priority or @favorite is :urgent

pub fn Arbiter.new(policy: Policy) -> Arbiter { Arbiter { policy } }

pub fn Arbiter.favoring(policy: Policy, favorite: Thread) -> Arbiter {
  proved require policy is not :priority or favorite is :urgent
  claim result.policy == policy and result.favorite == favorite

  Arbiter { policy, favorite }
}

pub fn Arbiter.choose(edit self, urgent: Bid, background: Bid) -> Thread? {
  // Fetch only goes to a thread that can use it, and is never wasted while one can.
  claim if result == :urgent { urgent.is_eligible }
  claim if result == :background { background.is_eligible }
  claim (result is not none) == (urgent.is_eligible or background.is_eligible)

  // Under fewest-waiting, the shorter backlog wins.
  claim if @policy is :fewest_waiting and is_contest(urgent, background) {
    (if urgent.backlog < background.backlog { result == :urgent })
      and (if background.backlog < urgent.backlog { result == :background })
  }

  // Ties alternate: a tie's winner loses the next one, and nothing else changes who wins that.
  claim if @policy is :fewest_waiting {
    if is_tie(urgent, background) {
      result == old @favorite and result != @favorite
    } else {
      @favorite == old @favorite
    }
  }

  // By turns, a contest goes to the thread that didn't fetch last.
  claim if @policy is :turns {
    (if result is some(winner) { @favorite != winner } else { @favorite == old @favorite })
      and (if is_contest(urgent, background) { result == old @favorite })
  }

  claim if @policy is :priority and urgent.is_eligible { result == :urgent }
  claim @policy == old @policy

  match (urgent.is_eligible, background.is_eligible) {
    (false, false) => none
    (true, false) => @grant_unopposed(:urgent)
    (false, true) => @grant_unopposed(:background)
    (true, true) => @settle_contest(urgent.backlog, background.backlog)
  }
}

spec fn is_contest(a: Bid, b: Bid) -> Bool { a.is_eligible and b.is_eligible }
spec fn is_tie(a: Bid, b: Bid) -> Bool { is_contest(a, b) and a.backlog == b.backlog }

// That uses up the thread's turn, but it isn't a tie.
fn Arbiter.grant_unopposed(edit self, thread: Thread) -> Thread {
  if @policy is :turns { @favorite = thread.other() }
  thread
}

fn Arbiter.settle_contest(edit self, urgent_backlog: Int, background_backlog: Int) -> Thread {
  match @policy {
    :priority => :urgent
    :fewest_waiting if urgent_backlog < background_backlog => :urgent
    :fewest_waiting if background_backlog < urgent_backlog => :background
    :fewest_waiting | :turns => replace(edit @favorite, @favorite.other())
  }
}
