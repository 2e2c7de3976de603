// Parses the sizes and tolerances in a drawing's lines.
import ./input_error { Mistake, expected }
import ./length { Bounds, Length, Side, Unit }

pub data Distance { nominal: Length?, limits: Bounds }

// Parses all that follows the two features of a dimension.
pub fn parse(text: Str, unit: Unit) -> Distance {
  // A min or a max has no nominal size, and no limit but the number that's written.
  claim if succeeds and text.strip_suffix(" min") is some(size) {
    result
        == Distance { nominal: none, limits: Bounds { low: length.read(size, unit), high: none } }
      and result.limits.low is not none
  }

  claim if succeeds and text.strip_suffix(" max") is some(size) {
    result
        == Distance { nominal: none, limits: Bounds { low: none, high: length.read(size, unit) } }
      and result.limits.high is not none
  }

  if text.strip_suffix(" min") is some(size) { return parse_min_or_max(size, :low, unit) }
  if text.strip_suffix(" max") is some(size) { return parse_min_or_max(size, :high, unit) }
  if text.starts_with("-") {
    fail Mistake { message: "a distance can't be negative, so swap the two features" }
  }

  if with_plus_minus(text).cut_text("±") is (size, some(tolerance)) {
    return parse_even(size, tolerance, unit)
  }

  if text.cut_text("..") is (first, some(second)) { return parse_two_limits(first, second, unit) }

  [size, first, second] = text.words().list() else fail expected(
    "a size and a tolerance, as in '20 ±0.1', '20 +0.2 -0.1' or '19.9..20.1', "
      + "or one limit, as in '3 min' or '0.5 max'"
  )
  parse_uneven(size, first, second, unit)
}

// `3 min` limits the low side, and `0.5 max` the high one.
fn parse_min_or_max(size: Str, side: Side, unit: Unit) -> Distance {
  limit = length.read(size, unit)
    else fail expected("only {length.number_form}, and no sign, before min or max, not '{size}'")
  limits = match side {
    :low => Bounds { low: limit, high: none }
    :high => Bounds { low: none, high: limit }
  }

  Distance { nominal: none, limits }
}

// `20 ±0.1`
fn parse_even(size: Str, tolerance: Str, unit: Unit) -> Distance {
  nominal = parse_number(size, unit)
  error = parse_number(tolerance, unit)
  Distance { nominal, limits: Bounds { low: nominal - error, high: nominal + error } }
}

// `19.9..20.1`
fn parse_two_limits(first: Str, second: Str, unit: Unit) -> Distance {
  // In `0...5`, the third point could belong to either number.
  if second.starts_with(".") {
    fail expected("two points between the limits, as in '0..0.5'")
  }

  (low, high) = (parse_number(first, unit), parse_number(second, unit))
  if high < low {
    fail Mistake { message: "the lower limit has to come first" }
  }

  Distance { nominal: (low + high) / 2, limits: Bounds { low, high } }
}

// `20 +0.2 -0.1`, whose deviations may come in either order.
fn parse_uneven(size: Str, first: Str, second: Str, unit: Unit) -> Distance {
  nominal = parse_number(size, unit)
  one_end = nominal + parse_deviation(first, unit)
  other_end = nominal + parse_deviation(second, unit)
  Distance {
    nominal,
    limits: Bounds { low: min(one_end, other_end), high: max(one_end, other_end) },
  }
}

fn parse_deviation(text: Str, unit: Unit) -> Length {
  if text.strip_prefix("+") is some(digits) { return parse_number(digits, unit) }
  if text.strip_prefix("-") is some(digits) { return -parse_number(digits, unit) }

  // Only zero needs no sign, but the 000 of `1 000 +0.1` is part of the size.
  if parse_number(text, unit) != 0 or text.starts_with("00") {
    fail expected("+ or - before '{text}', or no space inside a number")
  }

  0
}

pub fn parse_number(text: Str, unit: Unit) -> Length {
  length.read(text.trim(), unit) else fail expected("{length.number_form}, not '{text.trim()}'")
}

// Writes ± for each of the other ways to type it.
pub fn with_plus_minus(text: Str) -> Text { text.replace("+/-", "±").replace("+-", "±") }
