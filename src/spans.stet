// Finds positions that keep a set of distances within their limits, or a loop that shows that
// there are none. This is the Bellman-Ford method for difference constraints. The graph library's
// version has 32-bit costs, which can't hold a Length.
import ./length { Length, Limits }

// The position of `to`, minus that of `from`, has to be at least `least` and at most `most`.
pub data Span { from: Size, to: Size, least: Length, most: Length }

pub fn Span.holds(self, positions: [Length]) -> Bool {
  @least <= positions[@to] - positions[@from] <= @most
}

// The same test for claims, whose arithmetic can't overflow.
pub spec fn Span.allows(self, positions: [Length]) -> Bool {
  @from < positions.size
    and @to < positions.size
    and @least <= positions[@to] - positions[@from] <= @most
}

// The same span on an axis that points the other way.
fn Span.mirrored(self) -> Span { Span { from: @to, to: @from, least: @least, most: @most } }

// A move along a span, by its index. A forward move goes from `from` to `to`.
pub data Move { span: Size, is_forward: Bool }

pub type Outcome =
  | settled(List<Length>)
  // Each move starts where the last one ended, and the last ends where the first starts. Even if
  // each goes as far up the axis as it may, they end below where they began.
  | contradiction(List<Move>)

// Lowers the positions as little as it can, until every span holds. It takes only a few sweeps if
// the spans are in order along their chains.
pub fn settle(spans: [Span], take positions: List<Length>) -> Outcome {
  claim if result is :settled(settled) {
    settled.size == (old positions).size and every span in spans { span.holds(settled) }
  }

  // No positions at all could keep the spans of a contradiction.
  claim if result is :contradiction(moves) {
    every move in moves { move.span < spans.size } and every other: List<Length> {
      any move in moves { not spans[move.span].allows(other) }
    }
  }

  var lowered_by = List<Move?>.filled(positions.size, none)
  while not spans.all(span => span.holds(positions)) {
    for index, span in spans { enforce(span, index, edit positions, edit lowered_by) }
    for index, span in reverse spans { enforce(span, index, edit positions, edit lowered_by) }
    if find_loop(spans, lowered_by) is some(moves) {
      if not cannot_close(spans, moves) { panic("positions that lower each other can't settle") }
      return :contradiction(moves)
    }
  }

  :settled(positions)
}

// Returns how low and how high each of `count` positions can be, when the first is at 0. The spans
// have to join them all, with no contradiction.
pub fn extremes(spans: [Span], count: Size) -> List<Limits> {
  require count > 0
  claim result.size == count and result[0].low == 0 and result[0].high == 0
  claim every span in spans {
    span.least <= result[span.to].low - result[span.from].low <= span.most
      and span.least <= result[span.to].high - result[span.from].high <= span.most
  }

  highs = highest(spans, count)
  mirrored_lows = highest(spans.map(span => span.mirrored()), count)
  List.filled_by(count, at => Limits { low: -mirrored_lows[at], high: highs[at] })
}

fn highest(spans: [Span], count: Size) -> List<Length> {
  require count > 0
  claim result.size == count and result[0] == 0
  claim every span in spans { span.holds(result) }

  beyond_any_chain = spans.sum(span => span.least.abs() + span.most.abs())
  var start = List.filled(count, beyond_any_chain)
  start[0] = 0
  :settled(positions) = settle(spans, start) else panic("the spans have no contradiction")
  positions.map(position => position - positions[0])
}

fn enforce(span: Span, index: Size, edit positions: [Length], edit lowered_by: [Move?]) {
  if positions[span.to] > positions[span.from] + span.most {
    positions[span.to] = positions[span.from] + span.most
    lowered_by[span.to] = Move { span: index, is_forward: true }
  }

  if positions[span.from] > positions[span.to] - span.least {
    positions[span.from] = positions[span.to] - span.least
    lowered_by[span.from] = Move { span: index, is_forward: false }
  }
}

fn Move.start(self, spans: [Span]) -> Size {
  if @is_forward { spans[@span].from } else { spans[@span].to }
}

// Whether the moves make a loop that ends below where it began, however far up each of them goes.
fn cannot_close(spans: [Span], moves: [Move]) -> Bool {
  claim if result {
    every move in moves { move.span < spans.size } and every other: List<Length> {
      any move in moves { not spans[move.span].allows(other) }
    }
  }

  first = moves[0].start(spans)
  var at = first, furthest: Length = 0
  for index, move in moves {
    // Positions that keep the spans so far have `at` no more than `furthest` above `first`.
    invariant every other: List<Length> {
      (any done in moves[..index] { not spans[done.span].allows(other) })
        or (index == 0 and at == first and furthest == 0)
        or (at < other.size and first < other.size and other[at] - other[first] <= furthest)
    }

    if move.start(spans) != at { return false }
    span = spans[move.span]
    at = if move.is_forward { span.to } else { span.from }
    furthest += if move.is_forward { span.most } else { -span.least }
  }

  at == first and furthest < 0
}

// Positions that lowered each other in a circle would go on falling forever. If the spans can't all
// hold, such a circle appears within as many sweeps as there are positions.
fn find_loop(spans: [Span], lowered_by: [Move?]) -> List<Move>? {
  var reached_from = List<Size?>.filled(lowered_by.size, none)
  for first in 0..lowered_by.size {
    var at = first
    while reached_from[at] is none and lowered_by[at] is some(move) {
      reached_from[at] = first
      at = move.start(spans)
    }

    if reached_from[at] == first { return loop_through(at, spans, lowered_by) }
  }

  none
}

fn loop_through(first: Size, spans: [Span], lowered_by: [Move?]) -> List<Move> {
  var moves = List<Move>(), at = first
  loop {
    move = lowered_by[at] else panic("every position in a loop was lowered")
    moves.push(move)
    at = move.start(spans)
    if at == first { return moves.reversed() }
  }
}
