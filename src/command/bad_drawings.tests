// Drawings that can't be read, which get exit code 2.
import server/scenarios { CommandResult, run_command }
import ../main { with_tool }
import ../samples { block, wall }

test "input that can't be read exits with 2" with scenarios {
  with_tool(() => {
    expect run_command("x")
      == CommandResult { exit_code: 2, stderr: "chaindim: \"x\": no such file or folder\n" }
    expect run_command("", input: block + "axis Z") == CommandResult {
      exit_code: 2,
      stderr: "chaindim: line 7: expected 'axis NAME from EDGE'\n",
    }

    expect run_command("", input: "# nothing")
      == CommandResult { exit_code: 2, stderr: "chaindim: the drawing has no axis\n" }
  })
}

test "a min can't have a tolerance" with scenarios {
  stderr = "chaindim: line 5: expected only a number up to 92 billion with at most 8 decimal "
    + "places, and no sign, before min or max, not '3 ±0.1'\n"
  with_tool(() => {
    expect run_command("", input: wall + "hole to right 3 ±0.1 min\n")
      == CommandResult { exit_code: 2, stderr }
  })
}

test "a name with a hidden character in it doesn't become a second feature" with scenarios {
  input = """
    hold ±0.01
    axis X from left
    left to a 20 ±0.5
    left to b 50 ±0.5
    a\u{200b} to b 30 ±0.05
    """
  stderr =
    "chaindim: line 5: a\u{200b} looks like a on line 3, but is typed with other characters\n"
  with_tool(() => {
    expect run_command("--csv", input: input) == CommandResult { exit_code: 2, stderr }
  })
}

test "a name with a ligature in it doesn't become a second feature" with scenarios {
  input = """
    hold ±0.01
    axis X from left
    left to fillet 20 ±0.5
    left to bore 50 ±0.5
    \u{fb01}llet to bore 30 ±0.05

    """
  stderr = "chaindim: line 5: \u{fb01}llet looks like fillet on line 3, "
    + "but is typed with other characters\n"
  with_tool(() => {
    expect run_command("", input: input) == CommandResult { exit_code: 2, stderr }
  })
}

test "a stray capital letter doesn't make a second feature or axis" with scenarios {
  (options, input, message) = each(
    (
      "",
      "hold ±0.01\naxis X from left\nleft to hole 20 ±0.5\nleft to bore 50 ±0.5\n"
        + "Hole to bore 30 ±0.05\n",
      "line 5: feature Hole differs only in case from hole on line 3",
    ),
    (
      "--csv",
      "hold ±0.02\nhold ±0.005 for bore\naxis X from left\nleft to bore 50 ±0.1\n"
        + "axis Y from base\nbase to BORE 12 ±0.1\n",
      "line 6: feature BORE differs only in case from bore on line 2",
    ),
    (
      "",
      "hold ±0.01\naxis X from край\nкрай to паз 20 ±0.1\nКрай to бурт 50 ±0.1\n",
      "line 4: feature Край differs only in case from край on line 2",
    ),
    (
      "",
      "hold ±0.01\naxis X from left\nleft to a 20 ±0.5\nleft to b 50 ±0.5\n"
        + "axis x from a\na to b 30 ±0.05\n",
      "line 5: axis x differs only in case from X on line 2",
    ),
  )
  with_tool(() => {
    expect run_command(options, input: input)
      == CommandResult { exit_code: 2, stderr: "chaindim: {message}\n" }
  })
}

test "a later hold doesn't replace one that the work is too tight for" with scenarios {
  scope = each("", " on X", " for a", " for a on X")
  input = "hold ±0.06{scope}\naxis X from left\nleft to a 20 ±0.05\nhold ±0.01{scope}\n"
  stderr = "chaindim: line 4: line 1 already gives this hold\n"
  with_tool(() => {
    expect run_command("", input: input) == CommandResult { exit_code: 2, stderr }
  })
}
