// The hot loop of a replay, which follows edges that are in the memo.
import hint
import ./away { Away, max_offset }
import ./memo { Edge, Memo, Visits }
import ./pipeline { Phase, Question, State }
import ./scoreboard { MissPenalty }
import ./spent { Budget }
import ./token { Token }

// The offsets are cycles, counted as Away counts them. A walk is quiet if no miss is away.
pub data Walk {
  state: State,
  offset: Int,
  last_offset: Int,
  budget: Budget,
  finished: State,  // it stops at a state that has any of these bits
  miss_penalty: MissPenalty,
  is_quiet: Bool,
}

// Goes as far as it can, and returns how many of each thread's tokens it read.
pub fn Walk.go(
  edit self,
  urgent: [Token],
  background: [Token],
  edit known: Memo,
  edit strip: Away,
) -> [Int; 2] {
  var counts = [0, 0]
  loop {
    is_urgent = pipeline.phase(@state) is not :background_asks
    (asking, other): (Phase, Phase) = if is_urgent {
      (:urgent_asks, :background_asks)
    } else {
      (:background_asks, :urgent_asks)
    }

    tokens = if is_urgent { urgent[counts[0]..] } else { background[counts[1]..] }
    counts[Int(not is_urgent)] += if @is_quiet {
      @quietly(asking, tokens, known.edges, edit known.visits, edit strip)
    } else {
      @with_misses(asking, tokens, known.edges, edit known.visits, edit strip)
    }

    if pipeline.phase(@state) != other or @state & @finished != 0 { return counts }
  }
}

// These two are compiled apart, so that each loop has the registers to itself.
simd fn Walk.quietly(
  edit self,
  asking: Phase,
  tokens: [Token],
  edges: [Edge],
  edit visits: [Visits],
  edit strip: Away,
) -> Int {
  hint.no_inline()
  @follow(asking, tokens, edges, edit visits, edit strip, is_quiet: true)
}

simd fn Walk.with_misses(
  edit self,
  asking: Phase,
  tokens: [Token],
  edges: [Edge],
  edit visits: [Visits],
  edit strip: Away,
) -> Int {
  hint.no_inline()
  @follow(asking, tokens, edges, edit visits, edit strip, is_quiet: false)
}

// Reads only one thread's tokens, and returns how many. A quiet walk can't send a miss away.
inline fn Walk.follow(
  edit self,
  asking: Phase,
  tokens: [Token],
  edges: [Edge],
  edit visits: [Visits],
  edit strip: Away,
  is_quiet: Bool,
) -> Int {
  require edges.size.is_power_of_two()

  (wanted, watched, miss_penalty) = (u32(Int(asking)), @finished | 3, @miss_penalty)
  last_offset = min(@last_offset, if is_quiet { 1 << 40 } else { max_offset })
  var state = @state, offset: Size = @offset, budget = @budget, count: Size = 0
  if offset > last_offset { return 0 }
  loop {
    var token = Token(0), next = count
    if state & watched == wanted {
      token = as_seen_from(state, tokens.get(count) else break)
      next += 1
    } else if state & watched != 0 and state & watched != 3 {
      break
    }

    returning = if is_quiet { 0 } else { strip.returning(offset) }
    slot = memo.find(edges, Question { from: state, token, returning }) else break
    edge = edges[slot]
    (budget_after, offset_after) = (budget.after(edge.spent), offset + edge.spent.cycles())
    if budget_after.is_overspent() or offset_after > last_offset { break }
    if is_quiet and edge.sent != 0 { break }

    if not is_quiet { strip.send(offset, edge.sent, miss_penalty) }
    if slot < visits.size { visits[slot].count += 1 }
    (state, offset, budget, count) = (edge.to, offset_after, budget_after, next)
  }

  (@state, @offset, @budget) = (state, offset, budget)
  count
}

// Tokens that differ only in writers that are done share an edge.
pub inline fn as_seen_from(state: State, whole: Token) -> Token {
  token.without_far_writers(whole, pipeline.least_nearness(state))
}
