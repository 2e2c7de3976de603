// Exact lengths: reading them, rounding them to micrometers, and printing them.
import decimal

// A count of picometers, so that sizes in inches are exact too. The largest number that can be read
// takes 71 bits, which leaves room for the sum of any chain.
pub type Length = i128

pub const micrometer: Length = 1_000_000
const max_places = 8

// What `read` accepts, in words for a message.
pub const number_form: Text = "a number up to 92 billion with at most {max_places} decimal places"

// `last_place` is the length of a 1 in the last of the `max_places` decimal places.
pub table Unit | last_place: Length {
  mm           | 10
  inch         | 254
}

// Reads digits with an optional point, as in 12.5 or .125. It never rounds.
pub fn read(text: Str, unit: Unit) -> Length? {
  if not text.bytes.all(byte => byte.is_digit() or byte == '.') { return none }
  count = try decimal.read(text, max_places)
  i128(count) * unit.last_place
}

// The same, after a + or a - if there is one.
pub fn read_signed(text: Str, unit: Unit) -> Length? {
  if text.strip_prefix("-") is some(digits) { return -(try read(digits, unit)) }
  read(text.trim_prefix("+"), unit)
}

pub spec fn is_whole(length: Int) -> Bool { length % 1_000_000 == 0 }

// Returns the greatest whole number of micrometers that isn't above `length`.
pub fn round_down(length: Length) -> Length {
  claim is_whole(result) and result <= length < result + micrometer

  length - length.floor_mod(micrometer)
}

// Returns the least whole number of micrometers that isn't below `length`.
pub fn round_up(length: Length) -> Length {
  claim is_whole(result) and result - micrometer < length <= result

  -round_down(-length)
}

// The lengths from `low` to `high`, including both.
pub data Limits { low: Length, high: Length }

pub fn Limits.band(self) -> Length { @high - @low }

pub fn Limits.contains(self, length: Length) -> Bool { @low <= length <= @high }

// The same test for claims, whose arithmetic can't overflow.
pub spec fn Limits.allows(self, length: Int) -> Bool { @low <= length <= @high }

// If no whole micrometer is within the limits, the result's band is negative.
pub fn Limits.rounded_inward(self) -> Limits {
  claim is_whole(result.low) and is_whole(result.high)
  claim @low <= result.low and result.high <= @high
  claim every length: Int {
    if is_whole(length) and @allows(length) { result.allows(length) }
  }

  Limits { low: round_up(@low), high: round_down(@high) }
}

// Formats a length in millimeters, with three decimal places, or more if it takes more to be exact.
pub fn show(length: Length) -> Text {
  var text = decimal.text(length, 9)
  for _ in 0..6 {
    if text.ends_with("0") { _ = text.pop() }
  }

  text
}

pub fn Limits.show(self) -> Text { "{show(@low)} to {show(@high)}" }
