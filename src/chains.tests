import ./length
import ./samples { axis_of }

fn shown_nominals(lines: [Str]) -> List<Text> {
  follow(axis_of(lines)).map(chain => chain.map(found => length.show(found.nominal)) else "none")
}

test "a chain is followed in either direction, and in any order of lines" {
  expect shown_nominals(["b to a 5 ±1", "edge to a 20 ±1", "lug to edge 3 ±1"])
    == ["0.000", "15.000", "20.000", "-3.000"]
}

test "features that only lead to each other have no chain" {
  expect shown_nominals(["edge to a 20 ±1", "b to c 5 ±1"]) == ["0.000", "20.000", "none", "none"]
}

test "the shortest chain gives the nominal position, and a loop that disagrees is found" {
  lines: List<Str> = ["edge to a 20 ±1", "a to b 30 ±1", "edge to b 50.5 ±1"]
  expect shown_nominals(lines) == ["0.000", "20.000", "50.500"]

  axis = axis_of(lines)
  found = mismatches(axis, follow(axis).filter_map(chain => chain?.nominal))
  expect found.map(each => (each.dimension.line, length.show(each.by_chains))) == [(4, "30.500")]
}
