// The hot loop of a replay, which follows edges that are in the memo.
import ./away { Away, max_offset }
import ./memo { Edge, Memo, Visits }
import ./pipeline { Question }
import ./scoreboard { MissPenalty }
import ./spent { Budget }
import ./state { Phase, State, Threads }
import ./token { Token }

// The offsets are cycles, counted as Away counts them. A walk is quiet if no miss is away.
pub data Walk {
  state: State,
  offset: Int,
  last_offset: Int,
  budget: Budget,
  finished: Threads,  // it stops once any of these has finished
  miss_penalty: MissPenalty,
  is_quiet: Bool,
}

// Goes as far as it can, and returns how many of each thread's tokens it read.
pub fn Walk.go(
  edit self,
  urgent: [Token],
  background: [Token],
  edit known: Memo,
  edit strip: Away,
) -> [Int; 2] {
  var counts = [0, 0]
  loop {
    is_urgent = @state.phase() is not :background_asks
    (asking, other): (Phase, Phase) = if is_urgent {
      (:urgent_asks, :background_asks)
    } else {
      (:background_asks, :urgent_asks)
    }

    tokens = if is_urgent { urgent[counts[0]..] } else { background[counts[1]..] }
    counts[Int(not is_urgent)] += if not @is_quiet {
      @with_misses(asking, tokens, known.edges, edit known.visits, edit strip)
    } else if known.visits.is_empty() {
      @quietly(asking, tokens, known.edges)
    } else {
      @quietly_with_visits(asking, tokens, known.edges, edit known.visits)
    }

    if @state.phase() != other or @state.has_finished_any(@finished) { return counts }
  }
}

// The three loops below read only one thread's tokens, and return how many. A `simd fn` isn't
// inlined, so each has the registers to itself.
simd fn Walk.with_misses(
  edit self,
  asking: Phase,
  tokens: [Token],
  edges: [Edge],
  edit visits: [Visits],
  edit strip: Away,
) -> Int {
  require edges.size.is_power_of_two()

  (last_offset, miss_penalty) = (min(@last_offset, max_offset), @miss_penalty)
  if @offset > last_offset { return 0 }
  var offset: Size = @offset, budget = @budget
  count = follow(edit @state, asking, @finished, tokens, (from, token) => {
    slot = try memo.find(edges, Question { from, token, returning: strip.returning(offset) })
    edge = edges[slot]
    (budget_after, offset_after) = (budget.after(edge.spent), offset + edge.spent.cycles())
    if budget_after.is_overspent() or offset_after > last_offset { return none }

    strip.send(offset, edge.sent(), miss_penalty)
    if slot < visits.size { visits[slot].count += 1 }
    (offset, budget) = (offset_after, budget_after)
    edge.to
  })

  (@offset, @budget) = (offset, budget)
  count
}

simd fn Walk.quietly(edit self, asking: Phase, tokens: [Token], edges: [Edge]) -> Int {
  @follow_quietly(asking, tokens, edges, _ => {})
}

simd fn Walk.quietly_with_visits(
  edit self,
  asking: Phase,
  tokens: [Token],
  edges: [Edge],
  edit visits: [Visits],
) -> Int {
  @follow_quietly(asking, tokens, edges, slot => { visits[slot].count += 1 })
}

inline fn Walk.follow_quietly(
  edit self,
  asking: Phase,
  tokens: [Token],
  edges: [Edge],
  visit: fn(Int),
) -> Int {
  require edges.size.is_power_of_two()

  var cycles_left: Size = min(@last_offset - @offset, 1 << 40), budget = @budget
  allowed = cycles_left
  count = follow(edit @state, asking, @finished, tokens, (from, token) => {
    slot = try memo.find_quiet(edges, from, token)
    edge = edges[slot]
    if budget.after(edge.spent).is_overspent() or edge.spent.cycles() > cycles_left { return none }

    visit(slot)
    (cycles_left, budget) = (cycles_left - edge.spent.cycles(), budget.after(edge.spent))
    edge.to
  })

  (@offset, @budget) = (@offset + allowed - cycles_left, budget)
  count
}

// `step` takes an edge and returns where it leads, or returns none if it can't.
inline fn follow(
  edit last_state: State,
  asking: Phase,
  finished: Threads,
  tokens: [Token],
  step: fn(State, Token) -> State?,
) -> Int {
  var state = last_state, count: Size = 0
  loop {
    if state.is_in(asking, finished) {
      token = tokens.get(count) else break
      state = step(state, as_seen_from(state, token)) else break
      count += 1
    } else if state.is_in(:cycle_ended, finished) or state.is_in(:repeater_fetches, finished) {
      state = step(state, 0) else break
    } else {
      break
    }
  }

  last_state = state
  count
}

// Tokens that differ only in writers that are done share an edge.
pub inline fn as_seen_from(state: State, whole: Token) -> Token {
  token.without_far_writers(whole, state.least_nearness())
}
