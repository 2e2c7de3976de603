import ./samples { axis_of }

test "features that only lead to each other have no chain" {
  expect are_chained(axis_of(["edge to a 20 ±1", "b to c 5 ±1"])) == [true, true, false, false]
}

test "a min or a max is a chain, but limits only one side" {
  axis = axis_of(["edge to a 20 min", "edge to b 5 max"])
  expect are_chained(axis) == [true, true, true]
  expect are_limited(axis, :low) == [true, true, false]
  expect are_limited(axis, :high) == [true, false, true]
}
