// Compares conversions of small drawings with a slow model, which shares no code with them.
import random
import ./drawing { Feature }
import ./tightening

// The model counts in tenths of a micrometer, so that rounding matters.
const tenth: Length = 100_000
const count = 5

type Place = Int where 0 <= it < count
type Deviation = Int where -20 <= it <= 150
type Hold = Int where 1 <= it <= 35

// A dimension between features that are nominally 10 micrometers apart for each place.
data Drawn { from: Place, to: Place, below: Deviation, above: Deviation }

// Variable `to`, minus variable `from`, is at most `most`.
data AtMost { from: Int, to: Int, most: Int }

fn Drawn.low(self) -> Int { 100 * (@to - @from) + min(-@below, @above) }
fn Drawn.high(self) -> Int { 100 * (@to - @from) + max(-@below, @above) }

fn sample_axis(drawn: [Drawn], holds: [Hold]) -> Axis {
  Axis {
    name: "X",
    features: List.filled_by(count, at => {
      Feature { name: "f{at}", hold: if at == 0 { 0 } else { holds[at] * tenth } }
    }),
    dimensions: List.filled_by(drawn.size, line => {
      one = drawn[line]
      limits = Limits { low: one.low() * tenth, high: one.high() * tenth }
      nominal = 100 * (one.to - one.from) * tenth
      Dimension { line, from: one.from, to: one.to, nominal, limits }
    }),
  }
}

// For each two variables, the most that the second can be above the first, by Floyd and Warshall's
// method.
fn greatest_differences(rules: [AtMost]) -> List<List<Int>> {
  size = 2 * count
  var most = List.filled(size, List.filled(size, 1_000_000))
  for at in 0..size { most[at][at] = 0 }
  for rule in rules {
    most[rule.from][rule.to] = min(most[rule.from][rule.to], rule.most)
  }

  for via in 0..size {
    for from in 0..size {
      for to in 0..size {
        most[from][to] = min(most[from][to], most[from][via] + most[via][to])
      }
    }
  }

  most
}

fn can_all_hold(rules: [AtMost]) -> Bool {
  most = greatest_differences(rules)
  List.filled_by(most.size, at => most[at][at]).all(round_trip => round_trip >= 0)
}

fn part_rules(drawn: [Drawn]) -> List<AtMost> {
  drawn.flat_map(one => [
    AtMost { from: one.from, to: one.to, most: one.high() },
    AtMost { from: one.to, to: one.from, most: -one.low() },
  ])
}

fn some_part_exists(drawn: [Drawn]) -> Bool { can_all_hold(part_rules(drawn)) }

// Whether there are safe limits, in whole micrometers, with at least these bands. Variable `at` is
// a feature's low limit, and `count + at` is its high one.
fn limits_exist(drawn: [Drawn], bands: [Int]) -> Bool {
  var rules = List.filled_by(count, at => AtMost { from: count + at, to: at, most: -bands[at] })
  for one in drawn {
    rules.push(AtMost { from: one.from, to: count + one.to, most: one.high().floor_div(10) })
    rules.push(AtMost { from: one.to, to: count + one.from, most: (-one.low()).floor_div(10) })
  }

  can_all_hold(rules)
}

fn unchained_features(drawn: [Drawn]) -> List<Int> {
  var reached = Set.of([0])
  for _ in 0..count {
    for one in drawn {
      if reached.has(one.from) or reached.has(one.to) { reached.extend([one.from, one.to]) }
    }
  }

  List.filled_by(count, at => at).filter(at => not reached.has(at))
}

fn deal_one_at_a_time(drawn: [Drawn], take bands: List<Int>) -> List<Int> {
  loop {
    before = bands.sum()
    for at in 1..count {
      bands[at] += 1
      if not limits_exist(drawn, bands) { bands[at] -= 1 }
    }

    if bands.sum() == before { return bands }
  }
}

// Tries every part whose features are each at one end of their limits.
fn accepts_a_bad_part(drawn: [Drawn], limits: [Limits]) -> Bool {
  for corner in 0..1 << count {
    part = List.filled_by(count, at => {
      (if (corner >> at) % 2 == 0 { limits[at].low } else { limits[at].high }) / tenth
    })

    if drawn.any(one => not one.low() <= part[one.to] - part[one.from] <= one.high()) {
      return true
    }
  }

  false
}

fn check_against_model(drawn: [Drawn], holds: [Hold]) {
  needs = List.filled_by(count, at => if at == 0 { 0 } else { holds[at].ceil_div(10) })
  unchained = unchained_features(drawn)
  conversion = convert(sample_axis(drawn, holds)) catch refusal {
    found = refusal.problems
    expect not unchained.is_empty() or not limits_exist(drawn, needs)
    expect found.filter(problem => problem is :unchained(_))
      == unchained.map(at => Problem.unchained(at))
    expect found.any(problem => problem is :conflict(_)) == not some_part_exists(drawn)
    if some_part_exists(drawn) {
      expect found.any(problem => problem is :too_tight(_)) == not limits_exist(drawn, needs)
    }

    return
  }

  expect unchained.is_empty() and limits_exist(drawn, needs)
  expect conversion.limits.map(limits => Int(limits.band() / (10 * tenth)))
    == deal_one_at_a_time(drawn, needs)
  expect not accepts_a_bad_part(drawn, conversion.limits)
  for at in 1..count {
    for side in tightening.Side.all {
      expect accepts_a_bad_part(drawn, loosened(conversion.limits, at, side))
    }
  }

  check_explanations(drawn, conversion)
}

// Moves one limit outward by a micrometer.
fn loosened(take limits: List<Limits>, at: Int, side: tightening.Side) -> List<Limits> {
  if side == :low { limits[at].low -= 10 * tenth } else { limits[at].high += 10 * tenth }
  limits
}

fn check_explanations(drawn: [Drawn], conversion: Conversion) {
  most = greatest_differences(part_rules(drawn))
  found = tightening.find(conversion)
  for at, limits in conversion.limits {
    by_drawing = Limits { low: -most[at][0] * tenth, high: most[0][at] * tenth }
    tighter = found.first_where(one => one.feature == at) else {
      expect limits == by_drawing
      continue
    }

    expect tighter.by_drawing == by_drawing
    amounts: List<(tightening.Side, Length)> = [
      (:low, limits.low - by_drawing.low),
      (:high, by_drawing.high - limits.high),
    ]
    expect tighter.changes.map(change => (change.side, change.amount))
      == amounts.filter(((_, amount)) => amount > 0)
    for change in tighter.changes {
      match change.cause {
        :rounding => expect change.amount < 10 * tenth
        :shares(dimension) => {
          wider = loosened(conversion.limits, at, change.side)
          expect accepts_a_bad_part([drawn[dimension.line]], wider)
        }
      }
    }
  }
}

test "any drawing is refused or converted as the model says" (
  drawn: List<Drawn>,
  holds: [Hold; 5],
) {
  check_against_model(drawn.filter(one => one.from != one.to), holds)
}

// Most of the drawings above are refused, so these have a chain to every feature and roomier sizes.
test "a sound drawing is converted as the model says" (seed: u64) {
  var rng = random.new(seed), drawn = List<Drawn>()
  for index in 1..count + rng.below(5) {
    newest = if index < count { index } else { 1 + rng.below(count - 1) }
    older = rng.below(newest)
    (from, to) = if rng.below(2) == 0 { (older, newest) } else { (newest, older) }
    drawn.push(Drawn { from, to, below: rng.below(171) - 20, above: 60 + rng.below(91) })
  }

  check_against_model(drawn, List.filled_by(count, _ => Hold(1 + rng.below(35))))
}
