import random
import ./model { count, tenth }
import ./part { Reading }
import ./samples { Sample }

// The last place that a reading can have.
const least: Length = 10

fn part_at(axes: [List<Length?>]) -> Part {
  var measured = Part { name: "p" }
  for axis, positions in axes {
    for feature, position in positions {
      measured.readings[Place { axis, feature }] = Reading { line: 0, position }
    }
  }

  measured
}

// The new limits are 19.950 to 20.050 for a, and 49.950 to 50.050 for b.
fn verdict_at(a: Length?, b: Length?) -> Verdict {
  axis = samples.axis_of(["edge to a 20 ±0.1", "a to b 30 ±0.1"])
  converted = conversion.convert(axis) catch _ { panic("the sample is sound") }
  judge([converted], part_at([[none, a, b]])).verdict
}

fn um(micrometers: Length) -> Length { micrometers * length.micrometer }

test "exactly on a new limit is within it" {
  expect verdict_at(um(each(19_950, 20_050)), um(each(49_950, 50_050))) == :pass
  expect verdict_at(each(um(19_950) - least, um(20_050) + least), um(50_000)) == :usable
  expect verdict_at(um(20_000), each(um(49_950) - least, um(50_050) + least)) == :usable
}

test "exactly on a limit of the drawing is within it" {
  expect verdict_at(um(20_100), um(each(50_000, 50_200))) == :usable
  expect verdict_at(um(20_100), each(um(50_000) - least, um(50_200) + least)) == :reject
  expect verdict_at(each(um(19_900) - least, um(20_100) + least), um(50_000)) == :reject
}

test "a broken dimension outranks a missing reading, but needs both its ends" {
  expect verdict_at(um(21_000), none) == :reject
  expect verdict_at(each(none, um(20_000), um(20_100)), none) == :incomplete

  // No position of a could save this part, but the rule looks at one dimension at a time.
  expect verdict_at(none, um(99_000)) == :incomplete
}

test "no size is too great for a min, or too small for a max" {
  axis =
    samples.axis_of(["edge to a 20 ±99", "edge to a 3 min", "edge to b 0 ±99", "edge to b 1 max"])
  converted = conversion.convert(axis) catch _ { panic("the sample is sound") }
  far = um(92_000_000_000_000)
  broken = judge([converted], part_at([[none, far, -far]])).broken
  expect broken.map(one => one.dimension.line) == [3, 5]
}

// One axis of a generated drawing, and a part's positions on it, in tenths of a micrometer.
type MeasuredAxis { sample: Sample, positions: List<Int?> }

// Most positions are on a limit or within the two, so that every verdict is common.
fn measure_new_axis(edit rng: random.Rng, has_mins_and_maxes: Bool) -> MeasuredAxis {
  loop {
    sample = samples.generate(u64(rng.below(1 << 40)), has_mins_and_maxes) else continue
    var positions: List<Int?> = [0]
    for feature in 1..count {
      (low, high) = (sample.lows[feature], sample.highs[feature])
      positions.push(match rng.below(20) {
        0 => none
        1 => low - 1
        2 => high + 1
        3 => low - 100 + rng.below(high - low + 201)
        4..=7 => low
        8..=11 => high
        else => low + rng.below(high - low + 1)
      })
    }

    return MeasuredAxis { sample, positions }
  }
}

fn check_judgement(seed: u64, has_mins_and_maxes: Bool) {
  var rng = random.new(seed)
  axes = List.filled_by(1 + rng.below(3), _ => measure_new_axis(edit rng, has_mins_and_maxes))
  var broken = List<(Int, Int, Int)>(), flagged = List<(Int, Int, Int?)>()
  for axis in 0..axes.size {
    MeasuredAxis { sample, positions } = axes[axis]
    for line, one in sample.drawn {
      (some(from), some(to)) = (positions[one.from], positions[one.to]) else continue
      if one.is_broken_by(to - from) { broken.push((axis, line, to - from)) }
    }

    for feature in 1..count {
      (position, limits) = (positions[feature], sample.converted.limits[feature])
      is_outside = position is some(at) and (at * tenth < limits.low or at * tenth > limits.high)
      if position is none or is_outside { flagged.push((axis, feature, position)) }
    }
  }

  applies: List<(Verdict, Bool)> = [
    (:reject, broken.size > 0),
    (:incomplete, axes.any(axis => axis.positions.has(none))),
    (:usable, flagged.size > 0),
    (:pass, true),
  ]
  measured = part_at(axes.map(axis => axis.positions.map(one => one.map(at => at * tenth))))
  judged = judge(axes.map(axis => axis.sample.converted), measured)
  expect judged.verdict == applies.filter(rule => rule.1)[0].0
  expect judged.broken.map(one => (Int(one.axis), one.dimension.line, Int(one.size / tenth)))
    == broken
  expect judged.flagged.map(one => {
    (Int(one.place.axis), Int(one.place.feature), one.position.map(at => Int(at / tenth)))
  }) == flagged
}

test "a part gets the first verdict that applies, with all that's broken or flagged" (seed: u64) {
  check_judgement(seed, has_mins_and_maxes: false)
  check_judgement(seed, has_mins_and_maxes: true)
}
