import ./samples { axis_of }

test "features that only lead to each other have no chain" {
  expect follow(axis_of(["edge to a 20 ±1", "b to c 5 ±1"])).map(chain => chain is none)
    == [false, false, true, true]
}
