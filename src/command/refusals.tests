// Drawings that can have no limits, which get exit code 1.
import server/scenarios { CommandResult, run_command }
import ../main { with_tool }
import ../samples { block, one_hole, readings_header, shaft, wall }

test "a problem on one axis means no limits on any" with scenarios {
  (input, first, second) = each(
    (block + "c to d 1 ±1", "c", "d"),
    (one_hole + "axis Y from base\nbase to hole 12 ±0.1\nslot to pin 5 ±0.1\n", "slot", "pin"),
  )
  stderr = """
    axis Y: {first} has no chain of dimensions to base
    axis Y: {second} has no chain of dimensions to base
    chaindim: 2 problems, so no limits were written

    """
  with_tool(() => {
    expect run_command(each("", "--csv"), input: input) == CommandResult { exit_code: 1, stderr }
  })
}

// An axis of each kind, whose reference edge is `e`.
table AxisKind | dimensions: Str                | problem_count: Int {
  sound        | "e to a 1 ±0.1\ne to b 2 ±0.1" | 0
  unchained    | "e to a 1 ±0.1\nb to c 2 ±0.1" | 2
  conflict     | "e to a 1 ±0.1\ne to a 2 ±0.1" | 1
  too_tight    | "e to a 1 ±0.1\ne to b 2 ±0"   | 1
}

fn AxisKind.problems(self, axis: Str, first_line: Int) -> Text {
  match self {
    :sound => ""
    :unchained => """
      axis {axis}: b has no chain of dimensions to e
      axis {axis}: c has no chain of dimensions to e

      """
    :conflict => """
      axis {axis}: these dimensions conflict, by 0.800 mm at best
        line {first_line}: e to a is at most 1.100
        line {first_line + 1}: e to a is at least 1.900

      """
    :too_tight => """
      axis {axis}: tighter work than the shop can hold is needed for b
        line {first_line + 1}: e to b is at most 2.000
        line {first_line + 1}: e to b is at least 2.000
        that leaves 0.000 mm of band, and the shop needs 0.020 mm

      """
  }
}

test "every axis's problems are reported, or else every axis gets a table" with scenarios {
  kinds = [each(AxisKind.all), each(AxisKind.all), each(AxisKind.all)]
  var input = "hold ±0.01\n", stderr = ""
  for at, kind in kinds {
    input.add("axis X{at} from e\n{kind.dimensions}\n")
    stderr.add(kind.problems("X{at}", 3 * at + 3))
  }

  total = kinds.sum(kind => kind.problem_count)
  stderr.add("chaindim: {total} problem{if total == 1 { "" } else { "s" }}, ")
  stderr.add("so no limits were written\n")
  with_tool(() => {
    (as_report, as_csv) = (run_command("", input: input), run_command("--csv", input: input))
    if total > 0 {
      expect as_report == CommandResult { exit_code: 1, stderr }
      expect as_csv == as_report
    } else {
      expect (as_report.exit_code, as_csv.exit_code) == (0, 0)
      for at in 0..3 {
        expect as_report.stdout.count("Axis X{at}, in mm from e\n") == 1
        expect as_csv.stdout.count("X{at},e,") == 2
      }
    }
  })
}

test "a min or a max that can't be kept is refused" with scenarios {
  conflict = """
    axis X: these dimensions conflict, by 0.400 mm at best
      line 3: left to hole is at least 19.800
      line 4: left to right is at most 23.400
      line 5: hole to right is at least 4.000
    chaindim: 1 problem, so no limits were written

    """
  too_tight = """
    axis X: tighter work than the shop can hold is needed for hole, right
      line 3: left to hole is at most 20.200
      line 4: left to right is at least 23.000
      line 5: hole to right is at most 2.850
      that leaves 0.050 mm of band, and the shop needs 0.040 + 0.040 = 0.080 mm
    chaindim: 1 problem, so no limits were written

    """
  with_tool(() => {
    expect run_command("", input: wall + "hole to right 4 min\n")
      == CommandResult { exit_code: 1, stderr: conflict }
    expect run_command("", input: wall + "hole to right 2.85 max\n")
      == CommandResult { exit_code: 1, stderr: too_tight }
  })
}

test "a feature that has only a min is refused, and gets no made-up limit" with scenarios {
  others = each(wall, "hold ±0.02\naxis X from left\nleft to hole 20 ±0.2\n")
  stderr = "axis X: bore has no chain of dimensions to left that limits how high it may be\n"
    + "chaindim: 1 problem, so no limits were written\n"
  with_tool(() => {
    expect run_command(each("", "--csv"), input: others + "left to bore 49.9 min")
      == CommandResult { exit_code: 1, stderr }
  })
}

test "a drawing is refused as it is without --parts, whatever the readings" with scenarios {
  (input, exit_code, reason) = each(
    ("hold ±0.03\naxis X from left\nleft to hole 20 ±0.1\nhole to bore 30 ±0.05\n", 1, "tighter"),
    (shaft + "axis Z", 2, "line 6"),
  )
  with_tool(() => {
    scenarios.write_file("good", readings_header + "p1,X,hole,20\np1,X,bore,50\n")
    outcome = run_command("--parts {each("good", "block", "missing")}", input: input)
    expect outcome == run_command("", input: input)
    expect outcome.exit_code == exit_code and outcome.stdout == ""
    expect outcome.stderr.contains(reason)
  })
}
