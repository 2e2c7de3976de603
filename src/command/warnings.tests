// The warnings of a drawing that's converted.
import server/scenarios { CommandResult, run_command }
import ../main { expect_judged, with_tool }
import ../samples { block, gap, readings_header, shaft, table_header }

test "a loop whose nominal sizes don't add up is converted, with a warning" with scenarios {
  with_tool(() => {
    outcome = run_command("", input: block + "base to a 10.15 ±0.1")
    expect outcome.exit_code == 0
    expect outcome.stderr
      == "chaindim: warning: line 7: base to a is nominally 10.150 mm, "
        + "but other dimensions make it 10.000 mm\n"
  })
}

test "the warning is for the dimension that's on no shortest chain" with scenarios {
  input = "hold ±0.01\naxis X from left\nleft to a 20 ±0.1\na to b 30 ±0.1\nleft to b 50.2 ±0.1\n"
  stdout = table_header + "X,left,a,20.000,20.050,20.100\r\nX,left,b,50.200,50.100,50.150\r\n"
  stderr = "chaindim: warning: line 4: a to b is nominally 30.000 mm, "
    + "but other dimensions make it 30.200 mm\n"
  with_tool(() => {
    expect run_command("--csv", input: input) == CommandResult { stdout, stderr }
  })
}

test "every loop that doesn't add up gets its warning, and none is written into the CSV"
    with scenarios {
  loops = "e to a 1 ±1\ne to a 1.1 ±1\ne to a 0.9 ±1\n"
  input = "hold ±0.01\naxis X from e\n{loops}axis Y from e\n{loops}"
  stdout = table_header + "X,e,a,1.000,0.100,1.900\r\nY,e,a,1.000,0.100,1.900\r\n"
  warnings = [(4, "1.100"), (5, "0.900"), (8, "1.100"), (9, "0.900")].map(((line, size)) => {
    "chaindim: warning: line {line}: e to a is nominally {size} mm, "
      + "but other dimensions make it 1.000 mm\n"
  })

  with_tool(() => {
    expect run_command("--csv", input: input) == CommandResult { stdout, stderr: warnings.join("") }
  })
}

test "a max that's the wrong way round gets a warning, and is taken as written" with scenarios {
  input = gap + "groove to step 0.5 max\n"
  stderr = "chaindim: warning: line 5: groove to step is at most -0.200 mm on accepted parts, "
    + "so the features of this max may be the wrong way round\n"
  stdout =
    table_header + "Z,face,step,10.000,9.900,10.100\r\nZ,face,groove,10.400,10.300,10.500\r\n"
  with_tool(() => {
    expect run_command("--csv", input: input) == CommandResult { stdout, stderr }
    as_report = run_command("", input: input)
    expect (as_report.exit_code, as_report.stderr) == (0, stderr)
    expect as_report.stdout.contains("0.500 max  -0.600 to -0.200")
  })

  verdicts = "p1: pass\n\n1 part: 1 pass, 0 usable, 0 reject, 0 incomplete\n"
  rows = "p1,Z,step,9.9\np1,Z,groove,10.5\n"
  expect_judged(input, readings_header + rows, CommandResult { stdout: verdicts, stderr })
}

test "a max gets its warning at a micrometer below zero, but not at zero" with scenarios {
  reversed = gap + "groove to step 0.5 max\n"
  with_tool(() => {
    expect run_command("", input: reversed.replace("10.4", "10.2")).stderr == ""
    expect run_command("", input: reversed.replace("10.4", "10.201")).stderr
      .contains("line 5: groove to step is at most -0.001 mm")
  })
}

const hold_above_inches = "hold ±.001\nunits inch\naxis X from left\nleft to bore 1 ±.0002\n"

fn hold_warning(line: Int) -> Text {
  "chaindim: warning: line {line}: this hold is read in mm, since no units line is above it, "
    + "but the first dimension is in inches\n"
}

test "a hold above units inch gets a warning, and is still read in mm" with scenarios {
  stderr = hold_warning(1)
  stdout = table_header + "X,left,bore,25.400,25.395,25.405\r\n"
  with_tool(() => {
    expect run_command("--csv", input: hold_above_inches) == CommandResult { stdout, stderr }
    as_stated = run_command("", input: "units mm\n" + hold_above_inches)
    expect (as_stated.exit_code, as_stated.stderr) == (0, "")
    expect run_command("", input: "\n" + hold_above_inches)
      == CommandResult { stdout: as_stated.stdout, stderr: hold_warning(2) }
  })

  verdicts = "p: pass\n\n1 part: 1 pass, 0 usable, 0 reject, 0 incomplete\n"
  expected = CommandResult { stdout: verdicts, stderr }
  expect_judged(hold_above_inches, readings_header + "p,X,bore,25.4", expected)
}

// AT is the line's index.
table LineKind | typed: Str {
  hold         | "hold ±.001 for fAT"
  mm           | "units mm"
  inch         | "units inch"
  dimension    | "e to gAT 1 ±0.1"
}

test "a hold is warned of just when it has no unit and the first dimension is in inches"
    with scenarios {
  lines = List.filled_by(4, _ => each(LineKind.all))
  var input = "axis X from e\n"
  for at, line in lines { input.add(line.typed.replace("AT", "{at}") + "\n") }
  if lines.has(:dimension) { input.add("axis Y from e\n") }
  for at in 0..4 { input.add("e to f{at} 1 ±0.1\n") }
  input.add("hold ±.001\n")

  first_dimension = lines.find(:dimension) else lines.size
  var stderr = ""
  if lines[..first_dimension].last_where(line => line is :mm | :inch) == :inch {
    for at, line in lines {
      if line == :hold and not lines[..at].any(above => above is :mm | :inch) {
        stderr.add(hold_warning(at + 2))
      }
    }
  }

  with_tool(() => {
    outcome = run_command("--csv", input: input)
    expect (outcome.exit_code, outcome.stderr) == (0, stderr)
  })
}

test "warnings come in line order, and only if the drawing is converted" with scenarios {
  input = hold_above_inches + "bore to left 1 max\nleft to bore 1.01 ±1\nbore to left 2 max\n"
  with_tool(() => {
    expect run_command("", input: input).stderr.lines().map(line => line.split(':').list()[2])
      == [" line 1", " line 5", " line 6", " line 7"]
    refused = run_command("", input: input + "axis Y from e\ne to a 1 ±0")
    expect refused.exit_code == 1 and not refused.stderr.contains("warning")
  })
}

test "a drawing's warnings are given with --parts too" with scenarios {
  stderr = "chaindim: warning: line 6: left to hole is nominally 20.010 mm, "
    + "but other dimensions make it 20.000 mm\n"
  stdout = "p: incomplete\n  bore on X has no reading\n\n"
    + "1 part: 0 pass, 0 usable, 0 reject, 1 incomplete\n"
  expected = CommandResult { exit_code: 4, stdout, stderr }
  expect_judged(shaft + "left to hole 20.01 ±1", readings_header + "p,X,hole,20", expected)
}
