fn shown_distance(text: Str, unit: Unit = :mm) -> Text {
  some(:dimension(_, _, distance)) = parse("a to b {text}", unit) else panic("it's a dimension")
  "{distance.nominal.map(size => length.show(size)) else "none"}: {distance.limits.show()}"
}

test "each way to write an even tolerance" {
  text = each("20 ±0.1", "20±.1", "20 ± 0.1", "20 +-0.1", "20 +/-0.1", "19.9..20.1", "19.9 .. 20.1")
  expect shown_distance(text) == "20.000: 19.900 to 20.100"
}

test "an uneven tolerance may come in either order, and may leave out the nominal size" {
  expect shown_distance(each("20 +0.2 -0.1", "20 -0.1 +0.2")) == "20.000: 19.900 to 20.200"
  expect shown_distance("20 +0.05 +0.02") == "20.000: 20.020 to 20.050"
  expect shown_distance("20 0 -0.1") == "20.000: 19.900 to 20.000"
}

test "a min or a max has one limit, and no nominal size" {
  expect shown_distance(each("3 min", "3.0 \t min", "3 min  # the wall")) == "none: 3.000 min"
  expect shown_distance(".5 max") == "none: 0.500 max"
  expect shown_distance("0 min") == "none: 0.000 min"
  expect shown_distance(".125 min", :inch) == "none: 3.175 min"
  expect shown_distance(".0001 max", :inch) == "none: 0.00254 max"
}

test "a min or a max follows one plain number, and ends the line" {
  form = each(
    "W",
    "3W",
    "W 3",
    "+3 W",
    "-3 W",
    "±3 W",
    "3 ±0.1 W",
    "3±0.1 W",
    "3 +1 -1 W",
    "3 0 W",
    "3..5 W",
    "3 W 5 max",
    "3 W 5 min",
    "3 W W",
    "3 W ±0.1",
    "3 W 0",
    "3 W..5",
    "3 W.",
    "3 mm W",
    "3 W#",
  )
  expect parse("a to b {form.replace("W", each("min", "max"))}", :mm) fails Mistake { .. }
  expect parse("a to b 3 {each("MIN", "Max", "minimum")}", :mm) fails Mistake { .. }
}

test "inches lose nothing" {
  expect shown_distance("1 ±.0001", :inch) == "25.400: 25.39746 to 25.40254"
}

test "a distance that could be misread is refused" {
  text =
    each("", "20", "20 +0.1", "20 0.1 0.2", "-20 ±0.1", "20 ±-0.1", "20,5 ±0.1", "2..1", "0...5")
  expect parse("a to b {text}", :mm) fails Mistake { .. }
}

test "a size with a space before its thousands isn't cut short" {
  expect parse("a to b 1 000 +0.1", :mm) fails Mistake { .. }
}

type Thousands = Int where 1 <= it <= 2000
type Units = Int where 0 <= it <= 999

test "a number in groups is refused, wherever it stands" (thousands: Thousands, units: Units) {
  for space in [" ", "\u{a0}", "\u{202f}"] {
    for fraction in ["", ".", ".0", ".5"] {
      number = "{(1000 * thousands + units).with_commas().replace(",", space)}{fraction}"
      for form in [
        "N", "N ±1", "N +1", "N -1", "N 0", "N +1 -1", "N..9999999", "1 ±N", "1 +N", "N min",
        "N max",
      ] {
        expect parse("a to b {form.replace("N", number)}", :mm) fails Mistake { .. }
      }

      expect parse("hold ±{number}", :mm) fails Mistake { .. }
    }
  }
}

test "a deviation of zero needs no sign" {
  zero = each("0", "0.", "0.000", ".000", "+0", "-000")
  expect shown_distance(each("20 +0.1 {zero}", "20 {zero} +0.1")) == "20.000: 20.000 to 20.100"
}

test "a hold is the whole band, and may name a feature and an axis" {
  band = 20 * length.micrometer
  expect parse("hold ±0.01", :mm) == :hold(Scope {}, band)
  expect parse("hold +- 0.01 on Z", :mm) == :hold(Scope { axis: "Z" }, band)
  expect parse("hold ±0.01 for bore", :mm) == :hold(Scope { feature: "bore" }, band)
  expect parse("hold ±0.01 for bore on Z", :mm) == :hold(Scope { feature: "bore", axis: "Z" }, band)
  expect parse(
    each("hold", "hold 0.01", "hold ±0", "hold ±0.01 for", "hold ±0.01 bore"),
    :mm,
  ) fails Mistake { .. }
}

test "comments are skipped, but nothing that could be a dimension is" {
  expect parse(each("", " \t", "# a to b 1 ±1", "####"), :mm) is none
  expect parse("axis X from face#1  # the milled side", :mm) == :axis("X", "face#1")
  expect parse(each("#1 to #2 20 ±0.1", "# note\ra to b 20 ±0.1"), :mm) fails Mistake { .. }
}

test "units are named" {
  expect parse("units inch", :mm) == :units(:inch)
  expect parse("units feet", :mm) fails Mistake { .. }
}

test "every number on a line is in the current unit" {
  expect shown_distance(each("2 ±0.01", "2 +0.01 -0.01", "1.99..2.01"), :inch)
    == "50.800: 50.546 to 51.054"
  expect parse("hold ±0.01", :inch) == :hold(Scope {}, 508 * length.micrometer)
}

test "two limits may be equal, and their middle is exact" {
  expect shown_distance("2..2") == "2.000: 2.000 to 2.000"
  expect shown_distance("0..0.00000001") == "0.000000005: 0.000 to 0.00000001"
}

test "a line with words left over or missing is refused, and not skipped" {
  line = each(
    "a to b 20 ±0.1 mm",
    "a to b 20 +0.2 -0.1 0",
    "a to b 1..2 3",
    "a to b",
    "a b 20 ±0.1",
    "units",
    "units inch mm",
    "axis X from a b",
    "hold ±0.01 on X for a",
  )
  expect parse(line, :mm) fails Mistake { .. }
}
