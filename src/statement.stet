// Parses one line of a drawing file.
import unicode
import ./holds { Scope }
import ./input_error { Mistake, expected }
import ./length { Bounds, Length, Unit }
import ./spelling { Kind }

pub type Statement =
  | units(Unit)
  | axis(name: Text, edge: Text)
  | hold(scope: Scope, band: Length)
  | dimension(from: Text, to: Text, distance: Distance)

pub data Distance { nominal: Length?, limits: Bounds }

// The features and axes that it names, in the line's order.
pub fn Statement.names(self) -> List<(Kind, Text)> {
  match self {
    :units(_) => []
    :axis(name, edge) => [(:axis, name), (:feature, edge)]
    :hold(scope, _) => [
      scope.feature.map(name => (Kind.feature, name)),
      scope.axis.map(name => (Kind.axis, name)),
    ].filter_map(named => named)
    :dimension(from, to, _) => [(:feature, from), (:feature, to)]
  }
}

// Returns none for a line that's blank or only a comment.
pub fn parse(line: Str, unit: Unit) -> Statement? {
  words = words_before_comment(line)
  match words {
    [] => none
    [from, "to", to, ..] => :dimension(from, to, parse_distance(words[3..].join(" "), unit))
    ["units", name] => :units(Unit.from_name(name) else fail expected("'units mm' or 'units inch'"))
    ["axis", name, "from", edge] => :axis(name, edge)
    ["axis", ..] => fail expected("'axis NAME from EDGE'")
    ["hold", ..] => parse_hold(words[1..], unit)
    else => fail expected("a dimension such as 'A to B 20 ±0.1', or 'axis', 'hold' or 'units'")
  }
}

fn words_before_comment(line: Str) -> List<Str> {
  // A lone carriage return looks like a line break, and would hide the next line in a comment.
  if line.chars.any(char => char != '\t' and char.is_unsafe_to_print()) {
    fail Mistake { message: "the line has a control character" }
  }

  var words = List<Str>()
  for word in unicode.words(line) {
    if word.bytes.all(byte => byte == '#') { break }

    // To take `#1 to #2 20 ±0.1` for a comment would quietly drop a dimension.
    if word.starts_with("#") {
      fail Mistake { message: "a name can't begin with #, and a comment needs a space after it" }
    }

    words.push(word)
  }

  words
}

fn parse_hold(words: [Str], unit: Unit) -> Statement {
  scope_at = words.find_where(word => word == "for" or word == "on") else words.size
  form = "'hold ±0.01', and then perhaps 'for FEATURE' and 'on AXIS'"
  scope = match words[scope_at..] {
    [] => Scope {}
    ["for", feature] => Scope { feature }
    ["on", axis] => Scope { axis }
    ["for", feature, "on", axis] => Scope { feature, axis }
    else => fail expected(form)
  }

  tolerance = with_plus_minus(words[..scope_at].join(" "))
  error = parse_number(tolerance.strip_prefix("±") else fail expected(form), unit)
  if error == 0 { fail Mistake { message: "no shop can hold ±0" } }
  :hold(scope, 2 * error)
}

// Parses `20 ±0.1`, `20 +0.2 -0.1`, `19.9..20.1`, `3 min` or `0.5 max`.
fn parse_distance(text: Str, unit: Unit) -> Distance {
  // A min or a max has no nominal size, and no limit but the number that's written.
  claim if succeeds and text.strip_suffix(" min") is some(size) {
    result
        == Distance { nominal: none, limits: Bounds { low: length.read(size, unit), high: none } }
      and result.limits.low is not none
  }

  claim if succeeds and text.strip_suffix(" max") is some(size) {
    result
        == Distance { nominal: none, limits: Bounds { low: none, high: length.read(size, unit) } }
      and result.limits.high is not none
  }

  if text.strip_suffix(" min") is some(size) {
    return Distance { nominal: none, limits: Bounds { low: parse_alone(size, unit), high: none } }
  }

  if text.strip_suffix(" max") is some(size) {
    return Distance { nominal: none, limits: Bounds { low: none, high: parse_alone(size, unit) } }
  }

  if text.starts_with("-") {
    fail Mistake { message: "a distance can't be negative, so swap the two features" }
  }

  if with_plus_minus(text).cut_text("±") is (size, some(tolerance)) {
    nominal = parse_number(size, unit)
    error = parse_number(tolerance, unit)
    return Distance { nominal, limits: Bounds { low: nominal - error, high: nominal + error } }
  }

  if text.cut_text("..") is (first, some(second)) {
    // In `0...5`, the third point could belong to either number.
    if second.starts_with(".") {
      fail expected("two points between the limits, as in '0..0.5'")
    }

    (low, high) = (parse_number(first, unit), parse_number(second, unit))
    if high < low {
      fail Mistake { message: "the lower limit has to come first" }
    }

    return Distance { nominal: (low + high) / 2, limits: Bounds { low, high } }
  }

  [size, first, second] = text.words().list() else fail expected(
    "a size and a tolerance, as in '20 ±0.1', '20 +0.2 -0.1' or '19.9..20.1', "
      + "or one limit, as in '3 min' or '0.5 max'"
  )
  nominal = parse_number(size, unit)
  one_end = nominal + parse_deviation(first, unit)
  other_end = nominal + parse_deviation(second, unit)
  Distance {
    nominal,
    limits: Bounds { low: min(one_end, other_end), high: max(one_end, other_end) },
  }
}

// Parses all that comes before a `min` or a `max`.
fn parse_alone(text: Str, unit: Unit) -> Length {
  length.read(text, unit)
    else fail expected("only {length.number_form}, and no sign, before min or max, not '{text}'")
}

fn with_plus_minus(text: Str) -> Text { text.replace("+/-", "±").replace("+-", "±") }

fn parse_deviation(text: Str, unit: Unit) -> Length {
  if text.strip_prefix("+") is some(digits) { return parse_number(digits, unit) }
  if text.strip_prefix("-") is some(digits) { return -parse_number(digits, unit) }

  // Only zero needs no sign, but the 000 of `1 000 +0.1` is part of the size.
  if parse_number(text, unit) != 0 or text.starts_with("00") {
    fail expected("+ or - before '{text}', or no space inside a number")
  }

  0
}

fn parse_number(text: Str, unit: Unit) -> Length {
  length.read(text.trim(), unit) else fail expected("{length.number_form}, not '{text.trim()}'")
}
