// Small drawings, and a slow model of how they convert, which shares no code with the program.
import random
import ./drawing { Axis, Dimension, Feature }
import ./length { Bounds, Length, Limits }

// The model counts in tenths of a micrometer, so that rounding matters.
pub const tenth: Length = 100_000
pub const count = 5

pub type FeatureIndex = Int where 0 <= it < count
pub type Deviation = Int where -20 <= it <= 150
pub type HoldTenths = Int where 1 <= it <= 35

// Where each feature nominally is. Two of them are before the reference edge.
pub const nominals = [0, 100, -100, 20_300, -12_000]

pub type Form = two_limits | min | max

// A dimension between two of those features.
pub data Drawn {
  from: FeatureIndex,
  to: FeatureIndex,
  below: Deviation,
  above: Deviation,
  form: Form = :two_limits,
}

// Variable `to`, minus variable `from`, is at most `most`.
pub data AtMost { from: Int, to: Int, most: Int }

fn Drawn.size(self) -> Int { nominals[@to] - nominals[@from] }
pub fn Drawn.low(self) -> Int { @size() + min(-@below, @above) }
pub fn Drawn.high(self) -> Int { @size() + max(-@below, @above) }
pub fn Drawn.is_too_short(self, size: Int) -> Bool { @form != :max and size < @low() }
pub fn Drawn.is_too_long(self, size: Int) -> Bool { @form != :min and size > @high() }
pub fn Drawn.is_broken_by(self, size: Int) -> Bool { @is_too_short(size) or @is_too_long(size) }

pub fn as_axis(drawn: [Drawn], holds: [HoldTenths]) -> Axis {
  Axis {
    name: "X",
    features: List.filled_by(count, at => {
      Feature { name: "f{at}", hold: if at == 0 { 0 } else { holds[at] * tenth } }
    }),
    dimensions: List.filled_by(drawn.size, line => {
      one = drawn[line]
      limits = Bounds {
        low: if one.form == :max { none } else { one.low() * tenth },
        high: if one.form == :min { none } else { one.high() * tenth },
      }

      nominal: Length? = if one.form == :two_limits { one.size() * tenth } else { none }
      Dimension { line, from: one.from, to: one.to, nominal, limits }
    }),
  }
}

// The band that the shop needs for each feature, in whole micrometers.
pub fn needs(holds: [HoldTenths]) -> List<Int> {
  List.filled_by(count, at => if at == 0 { 0 } else { holds[at].ceil_div(10) })
}

// For each two variables, the most that the second can be above the first, by Floyd and Warshall's
// method.
pub fn greatest_differences(rules: [AtMost]) -> List<List<Int>> {
  size = 2 * count
  var most = List.filled(size, List.filled(size, 1_000_000))
  for at in 0..size { most[at][at] = 0 }
  for rule in rules {
    most[rule.from][rule.to] = min(most[rule.from][rule.to], rule.most)
  }

  for via in 0..size {
    for from in 0..size {
      for to in 0..size {
        most[from][to] = min(most[from][to], most[from][via] + most[via][to])
      }
    }
  }

  most
}

fn can_all_hold(rules: [AtMost]) -> Bool {
  most = greatest_differences(rules)
  List.filled_by(most.size, at => most[at][at]).all(round_trip => round_trip >= 0)
}

pub fn part_rules(drawn: [Drawn]) -> List<AtMost> {
  var rules = List<AtMost>()
  for one in drawn {
    if one.form != :min {
      rules.push(AtMost { from: one.from, to: one.to, most: one.high() })
    }

    if one.form != :max {
      rules.push(AtMost { from: one.to, to: one.from, most: -one.low() })
    }
  }

  rules
}

pub fn some_part_exists(drawn: [Drawn]) -> Bool { can_all_hold(part_rules(drawn)) }

// The rules for safe limits, in whole micrometers, with at least these bands. Variable `at` is a
// feature's low limit, and `count + at` is its high one.
pub fn limit_rules(drawn: [Drawn], bands: [Int]) -> List<AtMost> {
  var rules = List.filled_by(count, at => AtMost { from: count + at, to: at, most: -bands[at] })
  for rule in part_rules(drawn) {
    rules.push(AtMost { from: rule.from, to: count + rule.to, most: rule.most.floor_div(10) })
  }

  rules
}

pub fn limits_exist(drawn: [Drawn], bands: [Int]) -> Bool {
  can_all_hold(limit_rules(drawn, bands))
}

pub fn unchained_features(drawn: [Drawn]) -> List<Int> {
  var reached = Set.of([0])
  for _ in 0..count {
    for one in drawn {
      if reached.has(one.from) or reached.has(one.to) { reached.extend([one.from, one.to]) }
    }
  }

  List.filled_by(count, at => at).filter(at => not reached.has(at))
}

// The features that have a chain, but could be any distance down ("low") or up ("high") the axis.
pub fn open_sides(drawn: [Drawn]) -> List<(Int, Text)> {
  // How far a rule reaches doesn't matter here, and a loop of these can't conflict.
  most = greatest_differences(part_rules(drawn).map(rule => AtMost { ..rule, most: 0 }))
  var open = List<(Int, Text)>()
  for at in 0..count {
    if unchained_features(drawn).has(at) { continue }
    if most[at][0] > 0 { open.push((at, "low")) }
    if most[0][at] > 0 { open.push((at, "high")) }
  }

  open
}

pub fn nominal_position(drawn: [Drawn], at: Int) -> Int? {
  sized = drawn.filter(one => one.form == :two_limits)
  if unchained_features(sized).has(at) { none } else { nominals[at] }
}

pub fn deal_one_at_a_time(drawn: [Drawn], take bands: List<Int>) -> List<Int> {
  loop {
    before = bands.sum()
    for at in 1..count {
      bands[at] += 1
      if not limits_exist(drawn, bands) { bands[at] -= 1 }
    }

    if bands.sum() == before { return bands }
  }
}

// Tries every part whose features are each at one end of their limits.
pub fn accepts_a_bad_part(drawn: [Drawn], limits: [Limits]) -> Bool {
  for corner in 0..1 << count {
    part = List.filled_by(count, at => {
      (if (corner >> at) % 2 == 0 { limits[at].low } else { limits[at].high }) / tenth
    })

    if drawn.any(one => one.is_broken_by(Int(part[one.to] - part[one.from]))) { return true }
  }

  false
}

// Most generated drawings are refused, so these have a chain to every feature and roomier sizes.
pub fn roomy_drawing(seed: u64) -> (List<Drawn>, List<HoldTenths>) {
  var rng = random.new(seed), drawn = List<Drawn>()
  for index in 1..count + rng.below(5) {
    newest = if index < count { index } else { 1 + rng.below(count - 1) }
    older = rng.below(newest)
    (from, to) = if rng.below(2) == 0 { (older, newest) } else { (newest, older) }
    drawn.push(Drawn { from, to, below: rng.below(171) - 20, above: 60 + rng.below(91) })
  }

  (drawn, List.filled_by(count, _ => HoldTenths(1 + rng.below(35))))
}

// Turns some dimensions into a min, some into a max, and some into one of each.
pub fn with_mins_and_maxes(drawn: [Drawn], seed: u64) -> List<Drawn> {
  var rng = random.new(~seed), changed = List<Drawn>()
  for one in drawn {
    forms: List<Form> = match rng.below(6) {
      0 => [:min]
      1 => [:max]
      2 => [:min, :max]
      else => [:two_limits]
    }

    for form in forms { changed.push(Drawn { ..one, form }) }
  }

  changed
}

pub fn with_two_limits(drawn: [Drawn]) -> List<Drawn> {
  drawn.map(one => Drawn { ..one, form: :two_limits })
}

// Formats tenths of a micrometer as millimeters.
pub fn mm(tenths: Int) -> Text {
  sign = if tenths < 0 { "-" } else { "" }
  "{sign}{tenths.abs() / 10_000}.{(tenths.abs() % 10_000).zero_pad(4).trim_suffix("0")}"
}

// These have many loops, and limits that often leave out the nominal size, so that loops conflict
// or are too tight by a few micrometers.
pub fn cramped_drawing(seed: u64) -> (List<Drawn>, List<HoldTenths>) {
  var rng = random.new(seed), drawn = List<Drawn>()
  for _ in 0..2 + rng.below(8) {
    from = rng.below(count)
    to = (from + 1 + rng.below(count - 1)) % count
    (near, far) = (rng.below(31) - 20, 20 + rng.below(131))
    (below, above) = if rng.below(2) == 0 { (near, far) } else { (far, near) }
    drawn.push(Drawn { from, to, below, above })
  }

  (drawn, List.filled_by(count, _ => HoldTenths(1 + rng.below(35))))
}
