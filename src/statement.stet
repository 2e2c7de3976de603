// Parses one line of a drawing file.
import unicode
import ./distance { Distance, parse_number, with_plus_minus }
import ./holds { Scope }
import ./input_error { Mistake, expected }
import ./length { Length, Unit }
import ./spelling { Kind }

pub type Statement =
  | units(Unit)
  | axis(name: Text, edge: Text)
  | hold(scope: Scope, band: Length)
  | dimension(from: Text, to: Text, distance: Distance)

// The features and axes that it names, in the line's order.
pub fn Statement.names(self) -> List<(Kind, Text)> {
  match self {
    :units(_) => []
    :axis(name, edge) => [(:axis, name), (:feature, edge)]
    :hold(scope, _) => [
      scope.feature.map(name => (Kind.feature, name)),
      scope.axis.map(name => (Kind.axis, name)),
    ].filter_map(named => named)
    :dimension(from, to, _) => [(:feature, from), (:feature, to)]
  }
}

// Returns none for a line that's blank or only a comment.
pub fn parse(line: Str, unit: Unit) -> Statement? {
  words = words_before_comment(line)
  match words {
    [] => none
    [from, "to", to, ..] => :dimension(from, to, distance.parse(words[3..].join(" "), unit))
    ["units", name] => :units(Unit.from_name(name) else fail expected("'units mm' or 'units inch'"))
    ["axis", name, "from", edge] => :axis(name, edge)
    ["axis", ..] => fail expected("'axis NAME from EDGE'")
    ["hold", ..] => parse_hold(words[1..], unit)
    else => fail expected("a dimension such as 'A to B 20 ±0.1', or 'axis', 'hold' or 'units'")
  }
}

fn words_before_comment(line: Str) -> List<Str> {
  // A lone carriage return looks like a line break, and would hide the next line in a comment.
  if line.chars.any(char => char != '\t' and char.is_unsafe_to_print()) {
    fail Mistake { message: "the line has a control character" }
  }

  var words = List<Str>()
  for word in unicode.words(line) {
    if word.bytes.all(byte => byte == '#') { break }

    // To take `#1 to #2 20 ±0.1` for a comment would quietly drop a dimension.
    if word.starts_with("#") {
      fail Mistake { message: "a name can't begin with #, and a comment needs a space after it" }
    }

    words.push(word)
  }

  words
}

fn parse_hold(words: [Str], unit: Unit) -> Statement {
  scope_at = words.find_where(word => word == "for" or word == "on") else words.size
  form = "'hold ±0.01', and then perhaps 'for FEATURE' and 'on AXIS'"
  scope = match words[scope_at..] {
    [] => Scope {}
    ["for", feature] => Scope { feature }
    ["on", axis] => Scope { axis }
    ["for", feature, "on", axis] => Scope { feature, axis }
    else => fail expected(form)
  }

  tolerance = with_plus_minus(words[..scope_at].join(" "))
  error = parse_number(tolerance.strip_prefix("±") else fail expected(form), unit)
  if error == 0 { fail Mistake { message: "no shop can hold ±0" } }
  :hold(scope, 2 * error)
}
