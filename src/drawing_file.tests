import unicode
import ./input_error { refusal }
import ./length { Bounds, micrometer }

test "each axis has its own features, with the reference edge first" {
  axes = parse("""
    hold ±0.01
    axis X from left
    hole to left 20 ±0.1
    units inch
    axis Y from base
    base to hole 1 ±0
    """).axes
  expect axes.map(axis => axis.features.map(feature => feature.name))
    == [["left", "hole"], ["base", "hole"]]

  limits = Bounds { low: 19_900 * micrometer, high: 20_100 * micrometer }
  expect axes[0].dimensions
    == [Dimension { line: 3, from: 1, to: 0, nominal: 20_000 * micrometer, limits }]
  expect axes[1].dimensions[0].nominal == 25_400 * micrometer
}

test "the most specific hold wins, wherever its line is" {
  axes = parse("""
    hold ±0.001 for a on Y
    axis X from edge
    edge to a 1 ±1
    edge to b 1 ±1
    hold ±0.002 for b
    axis Y from edge
    edge to a 1 ±1
    edge to b 1 ±1
    edge to c 1 ±1
    hold ±0.003 on Y
    hold ±0.004
    hold ±0.005 for a
    hold ±0.006 for edge
    axis Z from edge
    edge to c 1 ±1
    """).axes
  expect axes.map(axis => axis.features.map(feature => feature.hold / micrometer))
    == [[0, 10, 4], [0, 2, 4, 6], [0, 8]]
}

test "a file from Windows is read" {
  expect parse("\u{feff}hold ±1\r\naxis X from a\r\na to b 1 ±1\r\n").axes.size == 1
}

test "a mistake is reported with its line" {
  good = "hold ±1\naxis X from a\na to b 1 ±1\n"
  expect refusal(parse, good + "b to b 1 ±1") == "4: a dimension needs two different features"
  expect refusal(parse, good + "axis X from b") == "4: axis X already began on line 2"
  expect refusal(parse, good + "axis Y from b") == "4: axis Y has no dimensions"
  expect refusal(parse, good + "\nhold ±2") == "5: line 1 already gives this hold"
  expect refusal(parse, good + "hold ±2 " + each("for c", "on Y", "for b on Y", "for x", "on B"))
    == "4: the drawing has no such feature or axis"
  expect refusal(parse, good + "hold ±2 for B")
    == "4: feature B differs only in case from b on line 3"
  expect refusal(parse, "a to b 1 ±1") == "1: expected 'axis NAME from EDGE' first"
  expect refusal(parse, "") == "0: the drawing has no axis"
  expect refusal(parse, [0xb1]) == "0: the drawing isn't UTF-8 text"
}

test "what the shop can hold is never guessed" {
  expect refusal(parse, "axis X from a\na to b 1 ±1")
    == "1: no line such as 'hold ±0.01' says what the shop can hold for b on X"
}

test "a unit lasts until the next one, even past a new axis" {
  axes = parse("""
    units inch
    hold ±0.01 on X
    axis X from edge
    edge to a 1.99..2.01
    axis Y from edge
    edge to a 1.99..2.01
    units mm
    hold ±0.01 on Y
    edge to b 1.99..2.01
    """).axes
  expect axes.map(axis => axis.dimensions.map(dimension => dimension.limits.show()))
    == [["50.546 to 51.054"], ["50.546 to 51.054", "1.990 to 2.010"]]
  expect axes.map(axis => axis.features[1].hold / micrometer) == [508, 20]
}

test "of any set of holds that cover a feature, the most specific wins" {
  scopes = ["for a on X", "for a", "on X", ""]
  chosen = each(1..16)
  given = [0, 1, 2, 3].filter(rank => (chosen >> rank) % 2 == 1)
  var lines = given.map(rank => "hold ±{rank + 1} {scopes[rank]}")
  lines.insert(each(0, 1), "axis X from edge\nedge to a 1 ±1")
  if each(false, true) { lines.reverse() }
  expect parse(lines.join("\n")).axes[0].features[1].hold == (given[0] + 1) * 2000 * micrometer
}

test "a second hold is refused just when it covers exactly what an earlier one does" {
  scopes = ["", "on X", "on Y", "for a", "for b", "for a on X", "for a on Y", "for b on X"]
  (first, second) = (each(scopes), each(scopes))
  axes = "axis X from e\ne to a 1 ±1\ne to b 1 ±1\naxis Y from e\ne to a 1 ±1\n"
  before = "hold ±2 {first}\n" + each("", axes)
  text = before
    + "hold ±{each(1, 2, 3)} {second}\n"
    + (if before.contains(axes) { "" } else { axes })
    + (if first == "" or second == "" { "" } else { "hold ±1" })
  expect refusal(parse, text)
    == if first == second {
      "{before.count("\n") + 1}: line 1 already gives this hold"
    } else {
      "accepted"
    }
}

// Expects a name to be kept as it's typed, and refused if any one place has it typed another way.
fn check_lookalikes(usual: Str, other: Str) {
  lines_of_places = [2, 2, 3, 4, 5, 6, 7]
  for odd_place in 0..=lines_of_places.size {
    names = List.filled_by(7, place => if place == odd_place { other } else { usual })
    text = """
      hold ±1
      hold ±2 for {names[0]} on {names[1]}
      axis {names[2]} from edge
      edge to {names[3]} 1 ±1
      {names[4]} to b 1 ±1
      axis Y from {names[5]}
      {names[6]} to c 1 ±1
      """
    if odd_place == lines_of_places.size {
      expect parse(text).axes.map(axis => axis.features.map(feature => feature.name))
        == [["edge", usual, "b"], [usual, "c"]]
    } else {
      second = max(odd_place, 1)
      expect refusal(parse, text)
        == "{lines_of_places[second]}: {names[second]} looks like {names[0]} on line 2, "
          + "but is typed with other characters"
    }
  }
}

test "no invisible character makes a second name" (choice: u16, position: u8) {
  // These are pairs of a first and a last code point.
  ranges = unicode.property_ranges("Default_Ignorable_Code_Point") else panic("Unicode has it")
  for range in ranges.chunks(2) {
    code = range[0] + Int(choice) % (range[1] - range[0] + 1)
    hidden = Char.of(u32(code)) else panic("it's a character")
    if hidden.is_unsafe_to_print() { continue }  // No line may have one of these.
    at = Int(position) % 5
    check_lookalikes("hole", "{"hole"[..at]}{hidden}{"hole"[at..]}")
  }
}

test "no other way to type a letter makes a second name" {
  (one, other) = each(
    ("al\u{e9}sage", "ale\u{301}sage"),
    ("al\u{e9}sage", "ale\u{200b}\u{301}sage"),
    ("\u{b5}1", "\u{3bc}1"),
    ("fillet", "\u{fb01}llet"),
    ("A1", "\u{ff21}1"),
  )
  check_lookalikes(one, other)
  check_lookalikes(other, one)
}

test "names that differ in an accent are different" {
  axes = parse("hold ±1\naxis X from cote\ncote to côte 1 ±1\ncôte to côté 1 ±1").axes
  expect axes[0].features.size == 3
}

// Each place where a name can stand, which is on the first of its lines. AXIS is a new axis.
table NameSlot     | kind: Str | lines: Str {
  dimension_start  | "feature" | "NAME to b 1 ±1"
  dimension_end    | "feature" | "b to NAME 1 ±1"
  reference_edge   | "feature" | "axis AXIS from NAME\nNAME to b 1 ±1"
  hold_for         | "feature" | "hold ±2 for NAME\nNAME to b 1 ±1"
  hold_for_on_axis | "feature" | "hold ±2 for NAME on AXIS\naxis AXIS from b\nb to NAME 1 ±1"
  axis             | "axis"    | "axis NAME from b\nb to c 1 ±1"
  hold_on          | "axis"    | "hold ±2 on NAME\naxis NAME from b\nb to c 1 ±1"
  hold_on_for_c    | "axis"    | "hold ±2 for c on NAME\naxis NAME from b\nb to c 1 ±1"
}

test "two features or two axes can't differ only in case, wherever they stand" {
  (one, other) = each(("hole", "Hole"), ("ПАЗ", "паз"), ("al\u{e9}sage", "ALE\u{200b}\u{301}SAGE"))
  (first, second) = (each(NameSlot.all), each(NameSlot.all))
  before = "hold ±1\naxis X from b\nb to c 1 ±1\n"
    + first.lines.replace("AXIS", "Y").replace("NAME", one)
    + each("\n", "\naxis W from c\nc to b 1 ±1\n")
  text = before + second.lines.replace("AXIS", "Z").replace("NAME", other)
  if first.kind == second.kind {
    expect refusal(parse, text)
      == "{before.count("\n") + 1}: {second.kind} {other} differs only in case from {one} on line 4"
  } else {
    names =
      parse(text).axes.flat_map(axis => [axis.name] + axis.features.map(feature => feature.name))
    expect names.has(one) and names.has(other)
  }
}

// Gives each name a line, from line 3 on.
fn with_features(names: [Text]) -> Text {
  "hold ±1\naxis X from edge\n" + names.map(name => "edge to {name} 1 ±1\n").join("")
}

fn check_case_clash(one: Str, other: Str) {
  expect refusal(parse, with_features([one, other]))
    == "4: feature {other} differs only in case from {one} on line 3"
}

test "no letter of any alphabet makes a second name by changing its case" {
  ranges = unicode.category_ranges("L") else panic("Unicode has it")
  for range in ranges.chunks(2) {
    for code in range[0]..=range[1] {
      letter = Char.of(u32(code)) else panic("it's a character")
      if not unicode.is_lower(letter) and unicode.lower_char(letter) == letter { continue }
      name = "1{letter}"
      for other in [unicode.upper(name), unicode.lower(name), "1{unicode.title_char(letter)}"] {
        if other != name { check_case_clash(name, other) }
      }
    }
  }
}

test "case is ignored in whole words, and along with how a letter is typed" {
  (one, other) = each(
    ("Maß", "MASS"),
    ("Maße", "Masse"),
    ("οδος", "ΟΔΟΣ"),
    ("dış_iç", "DIŞ_İÇ"),
    ("kırık_pim", "KIRIK_PIM"),
    ("\u{fb01}llet", "Fillet"),
    ("a1", "\u{ff21}1"),
    ("h²", "H2"),
    ("№1", "NO1"),
  )
  check_case_clash(one, other)
  check_case_clash(other, one)
}

// The two cases of a letter. Turkish pairs ı with I, and i with İ.
table Letter | small: Str | capital: Str {
  o          | "o"        | "O"
  accented_o | "ô"        | "Ô"
  cyrillic_o | "\u{43e}"  | "\u{41e}"
  i          | "i"        | "I"
  accented_i | "í"        | "Í"
  dotless_i  | "ı"        | "I"
  dotted_i   | "i"        | "İ"
}

data Typed { letter: Letter, is_capital: Bool }

fn Typed.text(self) -> Str {
  if @is_capital { @letter.capital } else { @letter.small }
}

fn Typed.could_be(self, other: Typed) -> Bool {
  Letter.all.any(letter => {
    [@text(), other.text()].all(text => text == letter.small or text == letter.capital)
  })
}

test "a file is refused just when two names differ only in case" (words: List<(Typed, Typed)>) {
  names = words.map(((first, second)) => "{first.text()}-{second.text()}")
  for at, word in words {
    for earlier_at, earlier in words[..at] {
      if names[earlier_at] != names[at]
          and word.0.could_be(earlier.0)
          and word.1.could_be(earlier.1) {
        expect refusal(parse, with_features(names))
          == "{at + 3}: feature {names[at]} differs only in case from {names[earlier_at]} "
            + "on line {earlier_at + 3}"
        return
      }
    }
  }

  expect parse(with_features(names + ["end"])).axes[0].features.map(feature => feature.name)
    == ["edge"] + Set.of(names).keys() + ["end"]
}

test "an I with a dot and one without are different letters" {
  (one, other) = each(("kir", "kır"), ("KİR", "KIR"), ("KİR", "kır"))
  expect refusal(parse, with_features([one, other])) == "accepted"

  // This one is a second spelling of only the later name.
  expect refusal(parse, with_features(["kır", "kir", "KİR"]))
    == "5: feature KİR differs only in case from kir on line 4"
}

// The rest of this file writes out generated drawings, and works out by itself what they say.
type Name = edge | a | b | c
type DecimalPlaces = Int where 0 <= it <= 8
data Number { digits: u32, places: DecimalPlaces }

type Written =
  | even(size: Number, error: Number)
  | uneven(size: Number, above: Number, below: Number)
  | oversize(size: Number, least: Number, most: Number)
  | two_limits(Number, Number)
  | at_least(Number)
  | at_most(Number)

type WrittenLine = units(Unit) | axis(edge: Name) | dimension(Name, Name, Written) | comment | blank

// A dimension as its line, its features' names, its nominal size, and its low and high limits.
type Said = (Int, Text, Text, Length?, Length?, Length?)

data SaidAxis { name: Text, edge: Text, dimensions: List<Said> = [] }

fn Number.text(self) -> Text {
  digits = Int(@digits).zero_pad(@places + 1)
  point = digits.size - @places
  if @places == 0 { digits } else { "{digits[..point]}.{digits[point..]}" }
}

fn Number.picometers(self, unit: Unit) -> Length {
  whole: Length = if unit == :inch { 25_400_000_000 } else { 1_000_000_000 }
  whole * i128(@digits) / i128(Int(10).pow(@places))
}

// Returns the text, the nominal size, and the low and high limits.
fn Written.meaning(self, unit: Unit) -> (Text, Length?, Length?, Length?) {
  match self {
    :even(size, error) => {
      (nominal, either_way) = (size.picometers(unit), error.picometers(unit))
      ("{size.text()} ±{error.text()}", nominal, nominal - either_way, nominal + either_way)
    }
    :uneven(size, above, below) => {
      nominal = size.picometers(unit)
      (low, high) = (nominal - below.picometers(unit), nominal + above.picometers(unit))
      ("{size.text()} +{above.text()} -{below.text()}", nominal, low, high)
    }
    :oversize(size, one, other) => {
      nominal = size.picometers(unit)
      ends = [one, other].map(number => nominal + number.picometers(unit)).sorted()
      ("{size.text()} +{one.text()} +{other.text()}", nominal, ends[0], ends[1])
    }
    :two_limits(one, other) => {
      ends = [one, other].sorted_by(number => number.picometers(unit))
      (low, high) = (ends[0].picometers(unit), ends[1].picometers(unit))
      ("{ends[0].text()}..{ends[1].text()}", (low + high) / 2, low, high)
    }
    :at_least(size) => ("{size.text()} min", none, size.picometers(unit), none)
    :at_most(size) => ("{size.text()} max", none, none, size.picometers(unit))
  }
}

fn as_said(axis: Axis) -> SaidAxis {
  dimensions = axis.dimensions.map(one => {
    (from, to) = (axis.features[one.from].name, axis.features[one.to].name)
    (one.line, from, to, one.nominal, one.limits.low, one.limits.high)
  })

  SaidAxis { name: axis.name, edge: axis.features[0].name, dimensions }
}

test "every axis and dimension is read as it was written" (
  lines: List<WrittenLine>,
  first: Written,
) {
  var text: List<Text> = ["hold ±1"], unit = Unit.mm, said = List<SaidAxis>()

  // An axis needs a dimension, so each is given one.
  for line in [WrittenLine.axis(:edge)] + lines {
    steps: List<WrittenLine> = if line is :axis(_) {
      [line, :dimension(:a, :b, first)]
    } else {
      [line]
    }

    for step in steps {
      match step {
        :units(next) => {
          unit = next
          text.push("units {next.name}")
        }
        :axis(origin) => {
          text.push("axis X{said.size} from {origin.name}")
          said.push(SaidAxis { name: "X{said.size}", edge: origin.name })
        }
        :dimension(from, to, written) => if from != to {
          (distance, nominal, low, high) = written.meaning(unit)
          text.push("{from.name} to {to.name} {distance}")
          said[said.size - 1].dimensions.push((text.size, from.name, to.name, nominal, low, high))
        }
        :comment => text.push("# a to b 1 ±1")
        :blank => text.push("")
      }
    }
  }

  axes = parse(text.join("\n")).axes
  expect axes.map(axis => as_said(axis)) == said

  // A name stands for one feature, and an axis has no feature that it doesn't name.
  for at, axis in axes {
    var named: List<Text> = [said[at].edge]
    for (_, from, to, _, _, _) in said[at].dimensions {
      named.push_unique(from)
      named.push_unique(to)
    }

    expect axis.features.map(feature => feature.name) == named
  }
}
