// A Pipeline's queue and arbiter, and the fetch that's under way. A segment may end in the middle
// of a fetch, so all three are saved with each state, in one word.
import ./arbiter { Arbiter, Bid, Policy }
import ./calendar { Width, max_width }
import ./fetch_rules { Contest }
import ./thread { Thread }
import ./waiting_queue { Entries, Limits, Queue }

pub type FrontEnd {
  pub readonly queue: Queue,
  pub readonly arbiter: Arbiter,
  pub readonly fetcher: Thread = :urgent,
  pub readonly fetch_slots: Int = 0,  // how many more the fetcher may fetch in this cycle
}
  // The queue has room for all that may yet be fetched.
  claim 0 <= @fetch_slots <= max_width and @fetch_slots <= @queue.room(@fetcher)

pub fn FrontEnd.new(policy: Policy, limits: Limits) -> FrontEnd {
  claim result.runs(policy, limits) and result.saved() == 0

  FrontEnd { queue: Queue(limits), arbiter: Arbiter(policy) }
}

pub spec fn FrontEnd.runs(self, policy: Policy, limits: Limits) -> Bool {
  @arbiter.policy == policy and @queue.limits == limits
}

pub spec fn FrontEnd.contest(self, issued: [u8; 2], wants_fetch: [Bool; 2]) -> Contest {
  Contest {
    policy: @arbiter.policy,
    limits: @queue.limits,
    backlogs: [@queue.backlogs[0] - issued[0], @queue.backlogs[1] - issued[1]],
    wants_fetch,
    favorite: @arbiter.favorite,
  }
}

// Whether it's just as the rules of fetch would leave it, before the winner fetches.
pub spec fn FrontEnd.has_settled(self, contest: Contest) -> Bool {
  @runs(contest.policy, contest.limits)
    and (every at in 0..2 { @queue.backlogs[at] == contest.backlogs[at] })
    and @arbiter.favorite == contest.next_favorite()
    and if contest.winner() is some(winner) {
      @fetcher == winner and @fetch_slots > 0
    } else {
      @fetch_slots == 0
    }
}

// Lets instructions leave, and chooses the thread that fetches. Returns which were eligible.
pub inline fn FrontEnd.begin_cycle(
  edit self,
  issued: [u8; 2],
  wants_fetch: [Bool; 2],
  width: Width,
) -> [Bool; 2] {
  proved require @fetch_slots == 0
  claim @has_settled((old self).contest(issued, wants_fetch)) and @fetch_slots <= width

  @queue.leave(:urgent, issued[0])
  @queue.leave(:background, issued[1])
  bids = [@bid(:urgent, wants_fetch[0]), @bid(:background, wants_fetch[1])]
  if @arbiter.choose(bids[0], bids[1]) is some(winner) {
    (@fetcher, @fetch_slots) = (winner, min(width, @queue.room(winner)))
  }

  [bids[0].is_eligible, bids[1].is_eligible]
}

inline fn FrontEnd.bid(self, thread: Thread, wants_fetch: Bool) -> Bid {
  Bid {
    is_eligible: wants_fetch & (@queue.room(thread) > 0),
    backlog: @queue.backlogs[Int(thread)],
  }
}

// Puts the fetcher's instructions in the queue.
pub inline fn FrontEnd.enter(edit self, count: Entries) {
  proved require count <= @fetch_slots

  @queue.enter(@fetcher, count)
  @fetch_slots -= count
}

pub inline fn FrontEnd.end_fetch(edit self) { @fetch_slots = 0 }

// From the bottom, the word has a bit for the favorite, one for the fetcher, 5 for its slots, and 9
// for each backlog.
pub inline fn FrontEnd.saved(self) -> u64 {
  claim is_saved_from(result, @arbiter.policy, @queue.limits)
  claim favorite_in(result) == @arbiter.favorite and fetch_slots_in(result) == @fetch_slots
  claim backlog_in(result, 0) == @queue.backlogs[0] and backlog_in(result, 1) == @queue.backlogs[1]
  claim @fetch_slots == 0 or fetcher_in(result) == @fetcher

  fetcher = if @fetch_slots > 0 { Int(@fetcher) } else { 0 }
  backlogs = @queue.backlogs[0] + 512 * @queue.backlogs[1]
  u64(Int(@arbiter.favorite) + 2 * fetcher + 4 * @fetch_slots + 128 * backlogs)
}

pub inline fn favorite_in(word: u64) -> Thread { Thread.all[word % 2] }
inline fn fetcher_in(word: u64) -> Thread { Thread.all[word / 2 % 2] }
inline fn fetch_slots_in(word: u64) -> Int { Int(word / 4 % 32) }

inline fn backlog_in(word: u64, at: Int) -> Int {
  Int(if at == 0 { word / 128 % 512 } else { word / 65536 % 512 })
}

// Whether a front end with this policy and these limits could have saved the word.
pub spec fn is_saved_from(word: u64, policy: Policy, limits: Limits) -> Bool {
  (urgent, background) = (backlog_in(word, 0), backlog_in(word, 1))
  slots = fetch_slots_in(word)
  (most_urgent, most_background) = if fetcher_in(word) is :urgent {
    (urgent + slots, background)
  } else {
    (urgent, background + slots)
  }

  word < 1 << 25
    and slots <= max_width
    and (slots > 0 or fetcher_in(word) is :urgent)
    and (policy is not :priority or favorite_in(word) is :urgent)
    and most_urgent + most_background <= limits.size
    and most_urgent + limits.reserved[1] <= limits.size
    and most_background + limits.reserved[0] <= limits.size
}

pub inline fn FrontEnd.restored(word: u64, policy: Policy, limits: Limits) -> FrontEnd {
  proved require is_saved_from(word, policy, limits)
  claim result.runs(policy, limits) and result.saved() == word

  var queue = Queue(limits)
  queue.enter(:urgent, backlog_in(word, 0))
  queue.enter(:background, backlog_in(word, 1))
  FrontEnd {
    queue,
    arbiter: Arbiter.favoring(policy, favorite_in(word)),
    fetcher: fetcher_in(word),
    fetch_slots: fetch_slots_in(word),
  }
}

// Saving loses nothing. The queue and its reservations, the next turn or tie, and a fetch that's
// under way all come back as they were.
pub proof fn survives_saving(before: FrontEnd) {
  spec after = FrontEnd.restored(before.saved(), before.arbiter.policy, before.queue.limits)
  claim after.queue == before.queue and after.arbiter.policy == before.arbiter.policy
  claim after.arbiter.favorite == before.arbiter.favorite
  claim after.fetch_slots == before.fetch_slots
  claim before.fetch_slots == 0 or after.fetcher == before.fetcher
}
