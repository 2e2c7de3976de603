// Finds positions that keep a set of distances within their limits, or a loop that shows that
// there are none. This is the Bellman-Ford method for difference constraints. The graph library's
// version has 32-bit costs, which can't hold a Length.
import ./length { Length }

// The position of `to`, minus that of `from`, has to be at least `least` and at most `most`.
pub data Span { from: Size, to: Size, least: Length, most: Length }

pub fn Span.holds(self, positions: [Length]) -> Bool {
  @least <= positions[@to] - positions[@from] <= @most
}

// The same span on an axis that points the other way.
pub fn Span.mirrored(self) -> Span { Span { from: @to, to: @from, least: @least, most: @most } }

// A move along a span, by its index. A forward move goes from `from` to `to`.
pub data Move { span: Size, is_forward: Bool }

pub type Outcome =
  | settled(List<Length>)
  // Each move starts where the last one ended, and the last ends where the first starts. Even if
  // each goes as far up the axis as it may, they end below where they began.
  | contradiction(List<Move>)

// Lowers the positions as little as it can, until every span holds. It takes only a few sweeps if
// the spans are in order along their chains.
pub fn settle(spans: [Span], take positions: List<Length>) -> Outcome {
  claim if result is :settled(settled) {
    settled.size == (old positions).size and every span in spans { span.holds(settled) }
  }

  var lowered_by = List<Move?>.filled(positions.size, none)
  while not spans.all(span => span.holds(positions)) {
    for index, span in spans { enforce(span, index, edit positions, edit lowered_by) }
    for index, span in reverse spans { enforce(span, index, edit positions, edit lowered_by) }
    if find_loop(spans, lowered_by) is some(moves) { return :contradiction(moves) }
  }

  :settled(positions)
}

fn enforce(span: Span, index: Size, edit positions: [Length], edit lowered_by: [Move?]) {
  if positions[span.to] > positions[span.from] + span.most {
    positions[span.to] = positions[span.from] + span.most
    lowered_by[span.to] = Move { span: index, is_forward: true }
  }

  if positions[span.from] > positions[span.to] - span.least {
    positions[span.from] = positions[span.to] - span.least
    lowered_by[span.from] = Move { span: index, is_forward: false }
  }
}

fn Move.start(self, spans: [Span]) -> Size {
  if @is_forward { spans[@span].from } else { spans[@span].to }
}

// Positions that lowered each other in a circle would go on falling forever. If the spans can't all
// hold, such a circle appears within as many sweeps as there are positions.
fn find_loop(spans: [Span], lowered_by: [Move?]) -> List<Move>? {
  var reached_from = List<Size?>.filled(lowered_by.size, none)
  for first in 0..lowered_by.size {
    var at = first
    while reached_from[at] is none and lowered_by[at] is some(move) {
      reached_from[at] = first
      at = move.start(spans)
    }

    if reached_from[at] == first { return loop_through(at, spans, lowered_by) }
  }

  none
}

fn loop_through(first: Size, spans: [Span], lowered_by: [Move?]) -> List<Move> {
  var moves = List<Move>(), at = first
  loop {
    move = lowered_by[at] else panic("every position in a loop was lowered")
    moves.push(move)
    at = move.start(spans)
    if at == first { return moves.reversed() }
  }
}
