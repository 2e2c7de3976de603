import ./drawing { Feature }
import ./length
import ./samples { axis_of }

fn shown_nominals(lines: [Str]) -> List<Text> {
  add_up(axis_of(lines)).map(one => one.position().map(at => length.show(at)) else "none")
}

test "a chain is followed in either direction, and in any order of lines" {
  expect shown_nominals(["b to a 5 ±1", "edge to a 20 ±1", "lug to edge 3 ±1"])
    == ["0.000", "15.000", "20.000", "-3.000"]
}

test "features that only lead to each other have no nominal position" {
  expect shown_nominals(["edge to a 20 ±1", "b to c 5 ±1"]) == ["0.000", "20.000", "none", "none"]
}

test "the shortest chain gives the nominal position, and a loop that disagrees is found" {
  lines: List<Str> = ["edge to a 20 ±1", "a to b 30 ±1", "edge to b 50.5 ±1"]
  expect shown_nominals(lines) == ["0.000", "20.000", "50.500"]

  axis = axis_of(lines)
  found = mismatches(axis, add_up(axis))
  expect found.map(each => (each.dimension.line, length.show(each.by_chains))) == [(4, "30.500")]
}

test "of two chains that are equally short, the first that's met is taken" {
  lines: List<Str> = ["edge to a 1 ±1", "edge to b 2 ±1", "b to c 2.5 ±1", "a to c 3 ±1"]
  expect shown_nominals(lines) == ["0.000", "1.000", "2.000", "4.000"]
}

type OneOfSix = Int where 0 <= it < 6

// Returns the sum of every walk from the reference edge to each feature, among the shortest walks.
fn shortest_sums(dimensions: [Dimension]) -> List<Set<Length>> {
  var sums = List.filled(6, Set<Length>())
  sums[0].add(0)
  for _ in 0..6 {
    known = copy sums
    for one in dimensions {
      size = one.nominal else continue
      for (from, to, step) in [(one.from, one.to, size), (one.to, one.from, -size)] {
        if known[to].is_empty() { sums[to].extend(known[from].map(sum => sum + step)) }
      }
    }
  }

  sums
}

test "every nominal position is the sum along a shortest chain" (
  drawn: List<(OneOfSix, OneOfSix, u8?)>,
) {
  var dimensions = List<Dimension>()
  for line, (from, to, size) in drawn {
    limits = length.Bounds { low: 0, high: size.map(_ => i128(255)) }
    if from != to {
      dimensions.push(Dimension { line, from, to, nominal: size.map(known => i128(known)), limits })
    }
  }

  features = List.filled(6, Feature { name: "f", hold: 0 })
  found = add_up(Axis { name: "X", features, dimensions })
  for at, sums in shortest_sums(dimensions) {
    expect if found[at].position() is some(sum) { sums.has(sum) } else { sums.is_empty() }
  }
}

test "a min or a max plays no part in nominal positions, and never disagrees with them" {
  lines: List<Str> = ["edge to b 45 min", "edge to a 20 ±1", "a to b 30 ±1", "edge to a 22 max"]
  expect shown_nominals(lines) == ["0.000", "50.000", "20.000"]

  axis = axis_of(lines)
  expect mismatches(axis, add_up(axis)).is_empty()
}

test "a loop that disagrees is found even if its features have no nominal position" {
  lines: List<Str> = ["edge to a 9 min", "a to b 2 ±1", "b to c 3 ±1", "a to c 5.5 ±1"]
  expect shown_nominals(lines) == ["0.000", "none", "none", "none"]

  axis = axis_of(lines)
  found = mismatches(axis, add_up(axis))
  expect found.map(each => (each.dimension.line, length.show(each.by_chains))) == [(5, "3.500")]
}
