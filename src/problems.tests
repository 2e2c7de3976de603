import ./model { Drawn, HoldTenths, count, mm }
import ./samples { axis_of }

fn described(lines: [Str]) -> Text {
  axis = axis_of(lines)
  find(axis).map(problem => problem.describe(axis)).join("\n")
}

test "work that's just what the shop can hold is no problem" {
  expect described(["edge to a 20 ±0.01", "a to b 30 ±1", "b to c 5 ±0.02"]) == ""
}

test "each feature with no chain is named" {
  expect described(["edge to a 20 ±0.1", "b to c 5 ±0.1"]) == """
    axis X: b has no chain of dimensions to edge
    axis X: c has no chain of dimensions to edge
    """
}

test "each side of a feature that nothing limits is named" {
  expect described(["edge to a 20 min", "a to b 5 ±1", "edge to c 9 max", "d to a 1 min"]) == """
    axis X: a has no chain of dimensions to edge that limits how high it may be
    axis X: b has no chain of dimensions to edge that limits how high it may be
    axis X: c has no chain of dimensions to edge that limits how low it may be
    axis X: d has no chain of dimensions to edge that limits how low it may be
    axis X: d has no chain of dimensions to edge that limits how high it may be
    """
}

test "a min and a max can limit both sides, but can conflict or be too tight" {
  expect described(["edge to a 20 min", "edge to a 20.02 max"]) == ""
  expect described(["edge to a 20 min", "edge to a 20.019 max"]).starts_with("axis X: tighter work")
  expect described(["edge to a 20 min", "edge to a 19.999 max"]).contains("conflict, by 0.001 mm")
}

test "a conflicting loop is shown, with how far it misses" {
  expect described(["edge to a 20 ±0.1", "a to b 30 ±0.1", "edge to b 50.4 ±0.1"]) == """
    axis X: these dimensions conflict, by 0.100 mm at best
      line 3: edge to a is at most 20.100
      line 4: a to b is at most 30.100
      line 5: edge to b is at least 50.300
    """
}

test "a dimension that's a micrometer too tight for its two features is reported" {
  expect described(["edge to a 20 ±0.1", "a to b 30 +0.039 0"]) == """
    axis X: tighter work than the shop can hold is needed for a, b
      line 4: a to b is at most 30.039
      line 4: a to b is at least 30.000
      that leaves 0.039 mm of band, and the shop needs 0.020 + 0.020 = 0.040 mm
    """
}

test "a loop can be too tight though none of its dimensions is" {
  expect described(["edge to a 20 ±0.1", "a to b 30 ±0.1", "edge to b 50.27 ±0.1"]) == """
    axis X: tighter work than the shop can hold is needed for a, b
      line 3: edge to a is at most 20.100
      line 4: a to b is at most 30.100
      line 5: edge to b is at least 50.170
      that leaves 0.030 mm of band, and the shop needs 0.020 + 0.020 = 0.040 mm
    """
}

test "a loop that only rounding keeps from closing isn't called a conflict" {
  text = described(["edge to a 19..20.0006", "edge to a 20.0004..21"])
  expect text.starts_with("axis X: tighter work")
  expect text.ends_with("that leaves no whole micrometer, and the shop needs 0.020 mm")
}

test "a hold that isn't whole is rounded up" {
  expect described(["edge to a 20 +0.0209 0", "hold ±0.0102 for a"])
    .ends_with("that leaves 0.020 mm of band, and the shop needs 0.021 mm")
}

test "problems of every kind are found in one run, even where there's no chain" {
  text = described([
    "edge to a 1 ±0.1", "edge to a 2 ±0.1", "b to c 1 ±0.1", "c to b 1 ±0.1", "a to d 1 ±0",
  ])
  expect (text.count("no chain"), text.count("conflict"), text.count("tighter work")) == (2, 2, 1)
}

test "a conflict's figure comes from the drawing's own limits, and not from rounded ones" {
  expect described(["units inch", "edge to a 1 ±0.001", "edge to a 1.003 ±0.001"]) == """
    axis X: these dimensions conflict, by 0.0254 mm at best
      line 4: edge to a is at most 25.4254
      line 5: edge to a is at least 25.4508
    """
}

// One line of a reported loop, as the model's drawing has it. `most` is how far up the axis it
// goes.
data Step { start: Int, end: Int, most: Int, text: Text }

fn Loop.lines(self) -> List<Int> { @moves.map(move => @dimensions[move.span].line) }

// Expects the moves to be a single loop, in the order of their lines.
fn steps_of(drawn: [Drawn], found: Loop) -> List<Step> {
  expect found.lines().is_sorted()
  steps = found.moves.map(move => {
    line = found.dimensions[move.span].line
    one = drawn[line]
    expect one.form != if move.is_forward { :min } else { :max }
    label = "\n  line {line}: f{one.from} to f{one.to} is at"
    if move.is_forward {
      Step { start: one.from, end: one.to, most: one.high(), text: "{label} most {mm(one.high())}" }
    } else {
      Step { start: one.to, end: one.from, most: -one.low(), text: "{label} least {mm(one.low())}" }
    }
  })

  var at = steps[0].start, visited = Set<Int>()
  for _ in steps {
    at = steps.first_where(step => step.start == at)?.end else panic("the loop has a gap")
    visited.add(at)
  }

  expect at == steps[0].start and visited.size == steps.size
  steps
}

fn conflict_text(steps: [Step]) -> Text {
  gap = -steps.sum(step => step.most)
  expect gap > 0
  "these dimensions conflict, by {mm(gap)} mm at best{steps.map(step => step.text).join("")}"
}

// `needs` is each feature's band in whole micrometers.
fn tight_work_text(steps: [Step], needs: [Int]) -> Text {
  features = List.filled_by(count - 1, at => at + 1).filter(at => steps.any(one => one.start == at))
  room = steps.sum(step => step.most.floor_div(10))
  total = features.sum(at => needs[at])
  expect room < total

  names = features.map(at => "f{at}").join(", ")
  leaves = if room < 0 { "no whole micrometer" } else { "{mm(10 * room)} mm of band" }
  parts = features.map(at => mm(10 * needs[at])).join(" + ")
  needed = if features.size == 1 { parts } else { "{parts} = {mm(10 * total)}" }
  "tighter work than the shop can hold is needed for {names}{steps.map(one => one.text).join("")}"
    + "\n  that leaves {leaves}, and the shop needs {needed} mm"
}

fn check_refusal(drawn: [Drawn], holds: [HoldTenths]) {
  axis = model.as_axis(drawn, holds)
  needs = model.needs(holds)
  var loops = List<List<Int>>(), too_tight_alone = List<Int>()
  for problem in find(axis) {
    expected = match problem {
      :unchained(at) => "f{at} has no chain of dimensions to f0"
      :unlimited(at, side) => {
        "f{at} has no chain of dimensions to f0 that limits how {side.name} it may be"
      }
      :conflict(found) => conflict_text(steps_of(drawn, found))
      :too_tight(found) => tight_work_text(steps_of(drawn, found), needs)
    }

    expect problem.describe(axis) == "axis X: {expected}"
    if problem is :conflict(found) | :too_tight(found) {
      lines = found.lines()
      expect not loops.has(lines)
      loops.push(lines)
      if lines[0] == lines[1] { too_tight_alone.push(lines[0]) }

      // The lines of a conflict are enough to show it, and those of tight work aren't a conflict.
      expect model.some_part_exists(lines.map(line => drawn[line])) == (problem is :too_tight(_))
    }
  }

  all_lines = List.filled_by(drawn.size, line => line)
  expect too_tight_alone == all_lines.filter(line => not model.limits_exist([drawn[line]], needs))

  // A loop that wasn't reported runs through the last line of one that was.
  rest = all_lines.filter(line => not loops.any(lines => lines.last() == line))
  expect model.limits_exist(rest.map(line => drawn[line]), needs)
}

test "every line and figure of a refusal is true" (drawn: List<Drawn>, holds: [HoldTenths; 5]) {
  sound = drawn.filter(one => one.from != one.to)
  check_refusal(sound, holds)
  check_refusal(model.with_two_limits(sound), holds)
}

test "every line and figure is true when loops only just miss" (seed: u64) {
  (drawn, holds) = model.cramped_drawing(seed)
  check_refusal(drawn, holds)
  check_refusal(model.with_mins_and_maxes(drawn, seed), holds)
}
