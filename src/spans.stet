// Finds positions that keep a set of distances within their limits, or a loop that shows that
// there are none. This is the Bellman-Ford method for difference constraints, with Tarjan's subtree
// disassembly. The graph library's version has 32-bit costs, which can't hold a Length.
import ./length { Bounds, Length, Limits }

// The position of `to`, minus that of `from`, has to be within `limits`.
pub data Span { from: Size, to: Size, limits: Bounds }

fn Span.is_met_by(self, positions: [Length]) -> Bool {
  @limits.contains(positions[@to] - positions[@from])
}

// The same test for claims, whose arithmetic can't overflow.
pub spec fn Span.allows(self, positions: [Length]) -> Bool {
  @from < positions.size
    and @to < positions.size
    and @limits.allows(positions[@to] - positions[@from])
}

// The same span on an axis that points the other way.
fn Span.mirrored(self) -> Span { Span { from: @to, to: @from, limits: @limits } }

// A move along a span, by its index. A forward move goes from `from` to `to`.
pub data Move { span: Size, is_forward: Bool }

pub type Outcome =
  | settled(List<Length>)
  // Each move starts where the last one ended, and the last ends where the first starts. Even if
  // each goes as far up the axis as it may, they end below where they began.
  | contradiction(List<Move>)

// Lowers the positions as little as it can, until every span is met.
pub fn settle(spans: [Span], take positions: List<Length>) -> Outcome {
  claim if result is :settled(settled) {
    settled.size == (old positions).size and every span in spans { span.is_met_by(settled) }
  }

  // No positions at all could keep the spans of a contradiction.
  claim if result is :contradiction(moves) {
    every move in moves { move.span < spans.size } and every other: List<Length> {
      any move in moves { not spans[move.span].allows(other) }
    }
  }

  if lower(spans, edit positions) is some(moves) {
    if not cannot_close(spans, moves) { panic("positions that lower each other can't settle") }
    return :contradiction(moves)
  }

  if not spans.all(span => span.is_met_by(positions)) {
    panic("lowering ends when every span is met")
  }

  :settled(positions)
}

// Returns how low and how high each of `count` positions can be, when the first is at 0. The spans
// have to limit them all on both sides, with no contradiction.
pub fn extremes(spans: [Span], count: Size) -> List<Limits> {
  require count > 0
  claim result.size == count and result[0].low == 0 and result[0].high == 0
  claim every span in spans {
    span.limits.allows(result[span.to].low - result[span.from].low)
      and span.limits.allows(result[span.to].high - result[span.from].high)
  }

  highs = highest(spans, count)
  mirrored_lows = highest(spans.map(span => span.mirrored()), count)
  List.filled_by(count, at => Limits { low: -mirrored_lows[at], high: highs[at] })
}

fn highest(spans: [Span], count: Size) -> List<Length> {
  require count > 0
  claim result.size == count and result[0] == 0
  claim every span in spans { span.is_met_by(result) }

  beyond_any_chain =
    spans.sum(span => (span.limits.low else 0).abs() + (span.limits.high else 0).abs())
  var start = List.filled(count, beyond_any_chain)
  start[0] = 0
  :settled(positions) = settle(spans, start) else panic("the spans have no contradiction")
  positions.map(position => position - positions[0])
}

fn Move.start(self, spans: [Span]) -> Size {
  if @is_forward { spans[@span].from } else { spans[@span].to }
}

pub fn Move.end(self, spans: [Span]) -> Size {
  if @is_forward { spans[@span].to } else { spans[@span].from }
}

// How far up the axis the move may go, or none if it may go any distance.
pub fn Move.reach(self, spans: [Span]) -> Length? {
  if @is_forward { spans[@span].limits.high } else { -(try spans[@span].limits.low) }
}

// Whether the moves make a loop that ends below where it began, however far up each of them goes.
fn cannot_close(spans: [Span], moves: [Move]) -> Bool {
  claim if result {
    every move in moves { move.span < spans.size } and every other: List<Length> {
      any move in moves { not spans[move.span].allows(other) }
    }
  }

  first = moves[0].start(spans)
  var at = first, furthest: Length = 0
  for index, move in moves {
    // Positions that keep the spans so far have `at` no more than `furthest` above `first`.
    invariant every other: List<Length> {
      (any done in moves[..index] { not spans[done.span].allows(other) })
        or (index == 0 and at == first and furthest == 0)
        or (at < other.size and first < other.size and other[at] - other[first] <= furthest)
    }

    if move.start(spans) != at { return false }
    at = move.end(spans)
    reach = move.reach(spans) else return false
    furthest += reach
  }

  at == first and furthest < 0
}

// What `lower` knows about one position.
type Progress {
  moves: List<Move> = [],  // Those that start here.
  lowered_by: Move? = none,
  is_waiting: Bool = true,  // It's in the queue to have its moves tried.
  is_stale: Bool = false,   // What lowered it has fallen since, so it's going to fall again.
}

// Has each position pull down its neighbors until none has to. Returns a loop if some positions
// lower each other in a circle, since they would go on falling forever.
fn lower(spans: [Span], edit positions: [Length]) -> List<Move>? {
  var progress = List.filled_by(positions.size, _ => Progress {}), waiting = Deque<Size>()
  for index, span in spans {
    progress[span.from].moves.push(Move { span: index, is_forward: true })
    progress[span.to].moves.push(Move { span: index, is_forward: false })
  }

  for at in 0..positions.size { waiting.push_back(at) }
  while waiting.pop_front() is some(at) {
    progress[at].is_waiting = false
    if progress[at].is_stale { continue }
    for index in 0..progress[at].moves.size {
      move = progress[at].moves[index]
      reach = move.reach(spans) else continue
      (next, furthest) = (move.end(spans), positions[at] + reach)
      if positions[next] <= furthest { continue }

      positions[next] = furthest
      mark_stale(next, spans, edit progress)
      progress[next].lowered_by = move

      // This is so only if `next` had lowered `at`, which closes a circle.
      if progress[at].is_stale { return loop_through(next, spans, progress) }

      progress[next].is_stale = false
      if not progress[next].is_waiting { waiting.push_back(next) }
      progress[next].is_waiting = true
    }
  }

  none
}

// Marks a position and all that it has lowered, directly or not. To go on from those would be
// wasted work, and a chain would then be walked again for each of its links.
fn mark_stale(first: Size, spans: [Span], edit progress: [Progress]) {
  var rest: List<Size> = [first]
  while rest.pop() is some(at) {
    may_have_lowered = not progress[at].is_stale and not progress[at].is_waiting
    progress[at].is_stale = true
    if not may_have_lowered { continue }
    for move in progress[at].moves {
      if progress[move.end(spans)].lowered_by == move { rest.push(move.end(spans)) }
    }
  }
}

fn loop_through(first: Size, spans: [Span], progress: [Progress]) -> List<Move> {
  var moves = List<Move>(), at = first
  loop {
    move = progress[at].lowered_by else panic("every position in a loop was lowered")
    moves.push(move)
    at = move.start(spans)
    if at == first { return moves.reversed() }
  }
}
