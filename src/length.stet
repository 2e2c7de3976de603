// Exact lengths: reading them, rounding them to micrometers, and printing them.
import decimal

// A count of picometers, so that sizes in inches are exact too. The largest number that can be read
// takes 71 bits, which leaves room for the sum of any chain.
pub type Length = i128

pub const micrometer: Length = 1_000_000
const max_places = 8

// What `read` accepts, in words for a message.
pub const number_form: Text = "a number up to 92 billion with at most {max_places} decimal places"

// `last_place` is the length of a 1 in the last of the `max_places` decimal places.
pub table Unit | last_place: Length {
  mm           | 10
  inch         | 254
}

// Reads digits with an optional point, as in 12.5 or .125. It never rounds.
pub fn read(text: Str, unit: Unit) -> Length? {
  if not text.bytes.all(byte => byte.is_digit() or byte == '.') { return none }
  count = try decimal.read(text, max_places)
  i128(count) * unit.last_place
}

// The same, after a + or a - if there is one.
pub fn read_signed(text: Str, unit: Unit) -> Length? {
  if text.strip_prefix("-") is some(digits) { return -(try read(digits, unit)) }
  read(text.trim_prefix("+"), unit)
}

pub spec fn is_whole(length: Int) -> Bool { length % 1_000_000 == 0 }

// Returns the greatest whole number of micrometers that isn't above `length`.
pub fn round_down(length: Length) -> Length {
  claim is_whole(result) and result <= length < result + micrometer

  length - length.floor_mod(micrometer)
}

// Returns the least whole number of micrometers that isn't below `length`.
pub fn round_up(length: Length) -> Length {
  claim is_whole(result) and result - micrometer < length <= result

  -round_down(-length)
}

// The lengths from `low` to `high`, including both.
pub data Limits { low: Length, high: Length }

pub fn Limits.band(self) -> Length { @high - @low }

pub fn Limits.contains(self, length: Length) -> Bool { @low <= length <= @high }

// The same test for claims, whose arithmetic can't overflow.
pub spec fn Limits.allows(self, length: Int) -> Bool { @low <= length <= @high }

pub fn Limits.bounds(self) -> Bounds { Bounds { low: @low, high: @high } }

pub type Side = low | high

// Limits that may be open on a side, as those of a `min` or a `max` are.
pub data Bounds { low: Length?, high: Length? }

pub fn Bounds.at(self, side: Side) -> Length? {
  match side {
    :low => @low
    :high => @high
  }
}

pub fn Bounds.band(self) -> Length? { (try @high) - (try @low) }

pub fn Bounds.contains(self, length: Length) -> Bool {
  not (@low is some(low) and length < low) and not (@high is some(high) and length > high)
}

pub spec fn Bounds.allows(self, length: Int) -> Bool { @covers(length, length) }

// Whether they allow all of the lengths from `least` to `most`.
pub spec fn Bounds.covers(self, least: Int, most: Int) -> Bool {
  (if @low is some(low) { low <= least }) and (if @high is some(high) { most <= high })
}

// A min allows its limit and every greater size, and a max its limit and every smaller one.
pub proof fn one_limit_binds_one_side(limit: Length, size: Int) {
  claim Bounds { low: limit, high: none }.allows(size) == (size >= limit)
  claim Bounds { low: none, high: limit }.allows(size) == (size <= limit)
}

// How far the inner limits stay from the bound on that side, if there is one.
pub fn Bounds.margin(self, inner: Limits, side: Side) -> Length? {
  match side {
    :low => inner.low - (try @low)
    :high => (try @high) - inner.high
  }
}

// If no whole micrometer is within the bounds, the result's band is negative.
pub fn Bounds.rounded_inward(self) -> Bounds {
  claim if @low is some(low) {
    result.low is some(rounded) and is_whole(rounded) and low <= rounded
  }

  claim if @high is some(high) {
    result.high is some(rounded) and is_whole(rounded) and rounded <= high
  }

  claim every length: Int {
    if is_whole(length) and @allows(length) { result.allows(length) }
  }

  Bounds { low: @low.map(low => round_up(low)), high: @high.map(high => round_down(high)) }
}

// Formats a length in millimeters, with three decimal places, or more if it takes more to be exact.
pub fn show(length: Length) -> Text {
  var text = decimal.text(length, 9)
  for _ in 0..6 {
    if text.ends_with("0") { _ = text.pop() }
  }

  text
}

pub fn Limits.show(self) -> Text { "{show(@low)} to {show(@high)}" }

pub fn Bounds.show(self) -> Text {
  match (@low, @high) {
    (some(low), some(high)) => Limits { low, high }.show()
    (some(low), none) => "{show(low)} min"
    (none, some(high)) => "{show(high)} max"
    (none, none) => panic("a dimension has at least one limit")
  }
}

// Says that a size is within the bound on that side, which has to have one.
pub fn Bounds.describe(self, side: Side) -> Text {
  limit = @at(side) else panic("an open side causes nothing")
  "at {if side == :low { "least" } else { "most" }} {show(limit)}"
}
