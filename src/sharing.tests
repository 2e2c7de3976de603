import ./samples { axis_of }

fn shared_out(lines: [Str], micrometers: [Int]) -> List<Length> {
  narrowest = micrometers.map(count => count * micrometer)
  share(axis_of(lines).dimensions, narrowest).map(band => band / micrometer)
}

test "a dimension from the reference edge gives its feature all of its tolerance" {
  expect shared_out(["edge to a 20 ±0.1"], [0, 20]) == [0, 200]
}

test "two features share what's left after the shop's needs, and the first gets the odd one" {
  lines: List<Str> = ["edge to a 20 ±0.1", "a to b 30 ±0.1"]
  expect shared_out(lines, [0, 20, 20]) == [0, 100, 100]
  expect shared_out(lines, [0, 20, 120]) == [0, 50, 150]
  expect shared_out(lines, [0, 20, 21]) == [0, 100, 100]
  expect shared_out(lines, [0, 20, 180]) == [0, 20, 180]
}

test "what one feature can't use goes to its neighbor" {
  expect shared_out(["edge to a 20 ±0.02", "a to b 30 ±0.5"], [0, 20, 20]) == [0, 40, 960]
}

test "the features of a loop share its slack" {
  lines: List<Str> = ["edge to a 20 ±0.1", "a to b 30 ±0.1", "edge to b 50.2 ±0.1"]
  expect shared_out(lines, [0, 20, 20]) == [0, 50, 50]
}

test "a vast tolerance doesn't take a round for each micrometer" {
  expect shared_out(["edge to a 0 ±90000000000"], [0, 20]) == [0, 180_000_000_000_000]
}
