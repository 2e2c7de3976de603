// Compares conversions of small drawings with a slow model.
import ./model { Drawn, HoldTenths, count, tenth }
import ./report
import ./samples
import ./tightening

fn check_against_model(drawn: [Drawn], holds: [HoldTenths]) {
  needs = model.needs(holds)
  unchained = model.unchained_features(drawn)
  open = model.open_sides(drawn)
  conversion = convert(model.as_axis(drawn, holds)) catch refusal {
    found = refusal.problems
    expect not unchained.is_empty() or not open.is_empty() or not model.limits_exist(drawn, needs)
    expect found.filter(problem => problem is :unchained(_))
      == unchained.map(at => Problem.unchained(at))
    expect found.filter_map(problem => {
      :unlimited(at, side) = problem else return none
      (Int(at), "{side.name}")
    }) == open

    expect found.any(problem => problem is :conflict(_)) == not model.some_part_exists(drawn)
    if model.some_part_exists(drawn) {
      expect found.any(problem => problem is :too_tight(_)) == not model.limits_exist(drawn, needs)
    }

    return
  }

  expect unchained.is_empty() and open.is_empty() and model.limits_exist(drawn, needs)
  bands = model.deal_one_at_a_time(drawn, needs)
  expect conversion.limits.map(limits => Int(limits.band() / (10 * tenth))) == bands

  // Each band is halfway between its lowest and highest places.
  most = model.greatest_differences(model.limit_rules(drawn, bands))
  expect conversion.limits.map(limits => Int(limits.low / (10 * tenth)))
    == List.filled_by(count, at => (most[0][at] - most[at][0]).floor_div(2))

  expect not model.accepts_a_bad_part(drawn, conversion.limits)
  for at in 1..count {
    for side in length.Side.all {
      expect model.accepts_a_bad_part(drawn, loosened(conversion.limits, at, side))
    }
  }

  check_explanations(drawn, conversion)
}

// Moves one limit outward by a micrometer.
fn loosened(take limits: List<Limits>, at: Int, side: length.Side) -> List<Limits> {
  if side == :low { limits[at].low -= 10 * tenth } else { limits[at].high += 10 * tenth }
  limits
}

fn check_explanations(drawn: [Drawn], conversion: Conversion) {
  most = model.greatest_differences(model.part_rules(drawn))
  found = tightening.find(conversion)
  for at, limits in conversion.limits {
    by_drawing = Limits { low: -most[at][0] * tenth, high: most[0][at] * tenth }
    tighter = found.first_where(one => one.feature == at) else {
      expect limits == by_drawing
      continue
    }

    expect tighter.by_drawing == by_drawing
    amounts: List<(length.Side, Length)> = [
      (:low, limits.low - by_drawing.low),
      (:high, by_drawing.high - limits.high),
    ]
    expect tighter.changes.map(change => (change.side, change.amount))
      == amounts.filter(((_, amount)) => amount > 0)
    for change in tighter.changes {
      match change.cause {
        :rounding => expect change.amount < 10 * tenth
        :shares(dimension) => {
          wider = loosened(conversion.limits, at, change.side)
          expect model.accepts_a_bad_part([drawn[dimension.line]], wider)
        }
      }
    }
  }
}

test "any drawing is refused or converted as the model says" (
  drawn: List<Drawn>,
  holds: [HoldTenths; 5],
) {
  sound = drawn.filter(one => one.from != one.to)
  check_against_model(sound, holds)
  check_against_model(model.with_two_limits(sound), holds)
}

test "a sound drawing is converted as the model says" (seed: u64) {
  (drawn, holds) = model.roomy_drawing(seed)
  check_against_model(drawn, holds)
  check_against_model(model.with_mins_and_maxes(drawn, seed), holds)
}

test "a cramped drawing is refused or converted as the model says" (seed: u64) {
  (drawn, holds) = model.cramped_drawing(seed)
  check_against_model(drawn, holds)
  check_against_model(model.with_mins_and_maxes(drawn, seed), holds)
}

// A chain can add up to far more than any one number. The last of these scales gives lengths that
// would take a chain of over a million million of the largest numbers.
test "a drawing that's converted still is, and is reported, at any scale" (seed: u64) {
  sample = samples.generate(seed, has_mins_and_maxes: true) else return
  var axis = sample.converted.axis
  scale = i128(1) << each(20, 40, 60, 80)
  for edit dimension in axis.dimensions {
    dimension.nominal = dimension.nominal.map(size => size * scale)
    dimension.limits.low = dimension.limits.low.map(size => size * scale)
    dimension.limits.high = dimension.limits.high.map(size => size * scale)
  }

  // It's proved that any limits which are returned are safe, and waste nothing.
  converted = convert(axis)
  expect converted.limits.any(limits => limits.band() >= scale * tenth)
  expect report.csv_text([converted]).lines().size == count
  expect report.text([converted]).contains(converted.accepted(axis.dimensions[0]).show())
}
