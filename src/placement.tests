import ./length { micrometer }
import ./samples { axis_of }

fn placed(lines: [Str], micrometers: [Int]) -> List<Text> {
  bands = micrometers.map(count => count * micrometer)
  place(axis_of(lines).dimensions, bands).map(limits => limits.show())
}

test "bands with room to move are centered" {
  expect placed(["edge to a 20 ±0.5", "a to b 30 ±0.5"], [0, 100, 200])
    == ["0.000 to 0.000", "19.950 to 20.050", "49.900 to 50.100"]
}

test "bands follow the tolerance, and not the nominal size" {
  expect placed(["edge to a 20 +0.2 0", "b to a 30 +0.2 0"], [0, 100, 100])
    == ["0.000 to 0.000", "20.050 to 20.150", "-10.050 to -9.950"]
}

test "a loop moves the bands to where all of its dimensions agree" {
  expect placed(["edge to a 20 ±0.1", "a to b 30 ±0.1", "edge to b 50.2 ±0.1"], [0, 50, 50])
    == ["0.000 to 0.000", "20.050 to 20.100", "50.100 to 50.150"]
}
