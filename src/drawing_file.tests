import ./length { Limits, micrometer }

test "each axis has its own features, with the reference edge first" {
  axes = parse("""
    hold ±0.01
    axis X from left
    hole to left 20 ±0.1
    units inch
    axis Y from base
    base to hole 1 ±0
    """)
  expect axes.map(axis => axis.features.map(feature => feature.name))
    == [["left", "hole"], ["base", "hole"]]

  limits = Limits { low: 19_900 * micrometer, high: 20_100 * micrometer }
  expect axes[0].dimensions
    == [Dimension { line: 3, from: 1, to: 0, nominal: 20_000 * micrometer, limits }]
  expect axes[1].dimensions[0].nominal == 25_400 * micrometer
}

test "the most specific hold wins, wherever its line is" {
  axes = parse("""
    hold ±0.001 for a on Y
    axis X from edge
    edge to a 1 ±1
    edge to b 1 ±1
    hold ±0.002 for b
    axis Y from edge
    edge to a 1 ±1
    edge to b 1 ±1
    edge to c 1 ±1
    hold ±0.003 on Y
    hold ±0.004
    hold ±0.005 for a
    hold ±0.006 for edge
    axis Z from edge
    edge to c 1 ±1
    """)
  expect axes.map(axis => axis.features.map(feature => feature.hold / micrometer))
    == [[0, 10, 4], [0, 2, 4, 6], [0, 8]]
}

test "a file from Windows is read" {
  expect parse("\u{feff}hold ±1\r\naxis X from a\r\na to b 1 ±1\r\n").size == 1
}

fn refusal(contents: [u8]) -> Text {
  _ = parse(contents) catch invalid { return "{invalid.line else 0}: {invalid.message}" }
  "accepted"
}

test "a mistake is reported with its line" {
  good = "hold ±1\naxis X from a\na to b 1 ±1\n"
  expect refusal(good + "b to b 1 ±1") == "4: a dimension needs two different features"
  expect refusal(good + "axis X from b") == "4: axis X already began on line 2"
  expect refusal(good + "axis Y from b") == "4: axis Y has no dimensions"
  expect refusal(good + "\nhold ±2") == "5: line 1 already gives this hold"
  expect refusal(good + "hold ±2 " + each("for B", "on Y", "for b on Y"))
    == "4: the drawing has no such feature or axis"
  expect refusal("a to b 1 ±1") == "1: expected 'axis NAME from EDGE' first"
  expect refusal("") == "0: the drawing has no axis"
  expect refusal([0xb1]) == "0: the drawing isn't UTF-8 text"
}

test "what the shop can hold is never guessed" {
  expect refusal("axis X from a\na to b 1 ±1")
    == "1: no line such as 'hold ±0.01' says what the shop can hold for b on X"
}
