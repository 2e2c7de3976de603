import ./samples { axis_of }

fn described(lines: [Str]) -> Text {
  axis = axis_of(lines)
  find(axis, chains.follow(axis)).map(problem => problem.describe(axis)).join("\n")
}

test "work that's just what the shop can hold is no problem" {
  expect described(["edge to a 20 ±0.01", "a to b 30 ±1", "b to c 5 ±0.02"]) == ""
}

test "each feature with no chain is named" {
  expect described(["edge to a 20 ±0.1", "b to c 5 ±0.1"]) == """
    axis X: b has no chain of dimensions to edge
    axis X: c has no chain of dimensions to edge
    """
}

test "a conflicting loop is shown, with how far it misses" {
  expect described(["edge to a 20 ±0.1", "a to b 30 ±0.1", "edge to b 50.4 ±0.1"]) == """
    axis X: these dimensions conflict, by 0.100 mm at best
      line 3: edge to a is at most 20.100
      line 4: a to b is at most 30.100
      line 5: edge to b is at least 50.300
    """
}

test "a dimension that's a micrometer too tight for its two features is reported" {
  expect described(["edge to a 20 ±0.1", "a to b 30 +0.039 0"]) == """
    axis X: tighter work than the shop can hold is needed for a, b
      line 4: a to b is at most 30.039
      line 4: a to b is at least 30.000
      that leaves 0.039 mm of band, and the shop needs 0.020 + 0.020 = 0.040 mm
    """
}

test "a loop can be too tight though none of its dimensions is" {
  expect described(["edge to a 20 ±0.1", "a to b 30 ±0.1", "edge to b 50.27 ±0.1"]) == """
    axis X: tighter work than the shop can hold is needed for a, b
      line 3: edge to a is at most 20.100
      line 4: a to b is at most 30.100
      line 5: edge to b is at least 50.170
      that leaves 0.030 mm of band, and the shop needs 0.020 + 0.020 = 0.040 mm
    """
}

test "a loop that only rounding keeps from closing isn't called a conflict" {
  text = described(["edge to a 19..20.0006", "edge to a 20.0004..21"])
  expect text.starts_with("axis X: tighter work")
  expect text.ends_with("that leaves no whole micrometer, and the shop needs 0.020 mm")
}

test "a hold that isn't whole is rounded up" {
  expect described(["edge to a 20 +0.0209 0", "hold ±0.0102 for a"])
    .ends_with("that leaves 0.020 mm of band, and the shop needs 0.021 mm")
}

test "problems of every kind are found in one run, even where there's no chain" {
  text = described([
    "edge to a 1 ±0.1", "edge to a 2 ±0.1", "b to c 1 ±0.1", "c to b 1 ±0.1", "a to d 1 ±0",
  ])
  expect (text.count("no chain"), text.count("conflict"), text.count("tighter work")) == (2, 2, 1)
}
