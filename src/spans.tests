import random
import tasks

type Point = Int where 0 <= it < 4
type Offset = Int where -4 <= it <= 4
type Width = Int where -1 <= it <= 6
type Sides = both | only_least | only_most
data SmallSpan { from: Point, to: Point, least: Offset, width: Width, sides: Sides }

fn span_of(from: Size, to: Size, least: Length?, most: Length?) -> Span {
  Span { from, to, limits: Bounds { low: least, high: most } }
}

test "positions are lowered no further than they have to be" {
  spans = [span_of(1, 2, 1, 2), span_of(0, 1, 5, 7)]
  expect settle(spans, [0, 100, 100, 100]) == :settled([0, 7, 9, 100])
}

test "the answer is either positions that fit, or a loop that can't close" (
  drawn: List<SmallSpan>,
) {
  spans = drawn.map(each => {
    least: Length? = if each.sides == :only_most { none } else { i128(each.least) }
    most: Length? = if each.sides == :only_least { none } else { i128(each.least + each.width) }
    span_of(each.from, each.to, least, most)
  })

  match settle(spans, [0, 0, 0, 0]) {
    :settled(positions) => for span in spans {
      distance = positions[span.to] - positions[span.from]
      if span.limits.low is some(least) { expect least <= distance }
      if span.limits.high is some(most) { expect distance <= most }
    }
    :contradiction(moves) => {
      var at = moves[0].start(spans), furthest: Length = 0
      for move in moves {
        span = spans[move.span]
        expect at == if move.is_forward { span.from } else { span.to }
        at = if move.is_forward { span.to } else { span.from }
        limit =
          (if move.is_forward { span.limits.high } else { span.limits.low }) else panic("it's open")
        furthest += if move.is_forward { limit } else { -limit }
      }

      expect at == moves[0].start(spans) and furthest < 0
    }
  }
}

test "the extremes take every chain into account" {
  spans = [span_of(0, 1, 5, 7), span_of(2, 1, 8, 9), span_of(2, 0, 0, 2)]
  expect extremes(spans, 3).map(limits => (limits.low, limits.high)) == [(0, 0), (6, 7), (-2, -1)]
}

test "a span that's open on one side limits just the other" {
  spans = [span_of(0, 1, 5, none), span_of(1, 2, 3, none), span_of(0, 2, none, 20)]
  expect extremes(spans, 3).map(limits => (limits.low, limits.high)) == [(0, 0), (5, 17), (8, 20)]

  // This loop goes up the axis along an open side, so it can always close.
  expect not cannot_close(spans, [
    Move { span: 0, is_forward: true },
    Move { span: 0, is_forward: false },
  ])
}

test "only a loop that ends below where it began passes for a contradiction" {
  spans = [span_of(0, 1, 5, 7), span_of(0, 1, 8, 9), span_of(0, 1, 7, 9), span_of(0, 2, 8, 9)]
  out = Move { span: 0, is_forward: true }
  expect cannot_close(spans, [out, Move { span: 1, is_forward: false }])
  expect not cannot_close(spans, [out, Move { span: each(2, 3), is_forward: false }])
  expect not cannot_close(spans, [Move { span: 1, is_forward: false }])
}

// A span may reach much further below zero than above it, as `1 +0 -5` does.
test "along one chain, the extremes are the sums of the limits" (links: List<(i8, i8, Bool)>) {
  var spans = List<Span>(), expected: List<Limits> = [Limits { low: 0, high: 0 }]
  for at, (one, other, is_forward) in links {
    (least, most) = (i128(min(one, other)), i128(max(one, other)))
    Limits { low, high } = expected[at]
    if is_forward {
      spans.push(span_of(at, at + 1, least, most))
      expected.push(Limits { low: low + least, high: high + most })
    } else {
      spans.push(span_of(at + 1, at, least, most))
      expected.push(Limits { low: low - most, high: high - least })
    }
  }

  expect extremes(spans, expected.size) == expected
}

// Returns the numbers below `count` in order, in reverse, with the even ones first, or shuffled.
fn in_some_order(count: Size, edit rng: random.Rng) -> List<Size> {
  var numbers = List.filled_by(count, at => Size(at))
  match rng.below(4) {
    0 => {}
    1 => numbers.reverse()
    2 => numbers.sort_by(number => number % 2)
    else => rng.shuffle(edit numbers)
  }

  numbers
}

// A solver that needed a pass over all the spans for each link would take many times the limit.
test "a long chain settles quickly, in whatever order it comes" (seed: u64) {
  set_time_limit(120s)
  count = 20_000
  loose: Length = 1_000_000_000
  var rng = random.new(seed)
  points = in_some_order(count, edit rng)

  // Either every link pulls the next point down, or one pull has to travel the whole chain.
  every_link_pulls = rng.below(2) == 0
  var start = List<Length>.filled(count, 0), links = List<Span>()
  if not every_link_pulls { start[points[0]] = -10 * count }
  var expected = start
  for at in 1..count {
    (from, to) = (points[at - 1], points[at])
    most = i128(1 + rng.below(9)) * if every_link_pulls { -1 } else { 1 }
    link = span_of(from, to, -loose, most)
    links.push(if rng.below(2) == 0 { link } else { span_of(to, from, -most, loose) })
    links.push(span_of(points[0], to, -loose, loose))
    expected[to] = expected[from] + most
  }

  var spans = in_some_order(links.size, edit rng).map(index => links[index])
  limits = tasks.Limits { cpu: :total(2s) }
  expect tasks.isolated(limits: limits, () => settle(spans, start) == :settled(expected))

  // One more span asks for just more than the whole chain can give.
  (first, last) = (points[0], points[count - 1])
  spans.push(span_of(first, last, expected[last] - expected[first] + 1, loose))

  expect tasks.isolated(limits: limits, () => {
    settle(spans, start) is :contradiction(moves) and moves.size == count
  })
}
