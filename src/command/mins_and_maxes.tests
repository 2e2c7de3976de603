// The tables of drawings that have a `min` or a `max`.
import server/scenarios { CommandResult, run_command }
import ../main { with_tool }
import ../samples { gap, table_header, wall }

test "a min tightens the limits on its one side" with scenarios {
  input = wall + "hole to right 3 min\n"
  stdout = """
    Axis X, in mm from left

    Feature  Nominal     Low    High   Band  Shop holds
    hole      20.000  19.800  20.100  0.300       0.040
    right     23.200  23.100  23.400  0.300       0.040

    Tighter than the drawing:
    hole, which the drawing allows from 19.800 to 20.200
      high is down 0.100: right may be as low as 23.100, and hole to right is at least 3.000 (line 5)
    right, which the drawing allows from 23.000 to 23.400
      low is up 0.100: hole may be as high as 20.100, and hole to right is at least 3.000 (line 5)

    How each tolerance is divided:
    Line  Dimension               Drawing    Accepted parts         Shares  Unused
       3  left to hole   19.800 to 20.200  19.800 to 20.100  0.000 + 0.300   0.100
       4  left to right  23.000 to 23.400  23.100 to 23.400  0.000 + 0.300   0.100
       5  hole to right         3.000 min    3.000 to 3.600  0.300 + 0.300   0.000

    """
  with_tool(() => {
    expect run_command("", input: input) == CommandResult { stdout }
  })
}

test "a max tightens the limits on its one side" with scenarios {
  input = gap + "step to groove 0.5 max  # the gap\n"
  stdout = """
    Axis Z, in mm from face

    Feature  Nominal     Low    High   Band  Shop holds
    step      10.000   9.950  10.100  0.150       0.040
    groove    10.400  10.300  10.450  0.150       0.040

    Tighter than the drawing:
    step, which the drawing allows from 9.900 to 10.100
      low is up 0.050: groove may be as high as 10.450, and step to groove is at most 0.500 (line 5)
    groove, which the drawing allows from 10.300 to 10.500
      high is down 0.050: step may be as low as 9.950, and step to groove is at most 0.500 (line 5)

    How each tolerance is divided:
    Line  Dimension                Drawing    Accepted parts         Shares  Unused
       3  face to step     9.900 to 10.100   9.950 to 10.100  0.000 + 0.150   0.050
       4  face to groove  10.300 to 10.500  10.300 to 10.450  0.000 + 0.150   0.050
       5  step to groove         0.500 max    0.200 to 0.500  0.150 + 0.150   0.000

    """
  with_tool(() => {
    expect run_command("", input: input) == CommandResult { stdout }
  })
}

test "a min or a max moves no nominal, gets no warning, and shows what's unused" with scenarios {
  input = """
    hold ±0.02
    axis X from left
    left to bore 45 min
    left to hole 20 ±0.1
    hole to bore 30 ±0.1
    left to hole 21 max

    """
  stdout = """
    Axis X, in mm from left

    Feature  Nominal     Low    High   Band  Shop holds
    bore      50.000  49.950  50.050  0.100       0.040
    hole      20.000  19.950  20.050  0.100       0.040

    Tighter than the drawing:
    bore, which the drawing allows from 49.800 to 50.200
      low is up 0.150: hole may be as high as 20.050, and hole to bore is at least 29.900 (line 5)
      high is down 0.150: hole may be as low as 19.950, and hole to bore is at most 30.100 (line 5)
    hole, which the drawing allows from 19.900 to 20.100
      low is up 0.050: bore may be as high as 50.050, and hole to bore is at most 30.100 (line 5)
      high is down 0.050: bore may be as low as 49.950, and hole to bore is at least 29.900 (line 5)

    How each tolerance is divided:
    Line  Dimension              Drawing    Accepted parts         Shares  Unused
       3  left to bore        45.000 min  49.950 to 50.050  0.000 + 0.100   4.950
       4  left to hole  19.900 to 20.100  19.950 to 20.050  0.000 + 0.100   0.100
       5  hole to bore  29.900 to 30.100  29.900 to 30.100  0.100 + 0.100   0.000
       6  left to hole        21.000 max  19.950 to 20.050  0.000 + 0.100   0.950

    """
  with_tool(() => {
    expect run_command("", input: input) == CommandResult { stdout }
  })
}

test "a min is in the current unit" with scenarios {
  input = """
    units inch
    hold ±0.001
    axis X from left
    left to hole 1 ±0.01
    left to right 1.135 ±0.01
    hole to right .125 min

    """
  stdout =
    table_header + "X,left,hole,25.400,25.146,25.527\r\nX,left,right,28.829,28.702,29.083\r\n"
  with_tool(() => {
    expect run_command("--csv", input: input) == CommandResult { stdout }
  })
}

test "a feature between a min and a max gets limits, but no nominal" with scenarios {
  input = wall + "left to bore 21.2 min\nbore to right 1 min\n"
  with_tool(() => {
    as_report = run_command("", input: input)
    expect (as_report.exit_code, as_report.stderr) == (0, "")
    expect as_report.stdout.contains("\nbore        none  21.200  22.000  0.800       0.040\n")
    expect run_command("--csv", input: input).stdout.ends_with("\nX,left,bore,,21.200,22.000\r\n")
  })
}

test "two mins from either side are enough to limit a feature" with scenarios {
  input = "hold ±0.02\naxis X from left\nleft to right 23.2 ±0.2\n"
    + "left to bore 21.2 min\nbore to right 1 min\n"
  stdout = table_header + "X,left,right,23.200,23.000,23.400\r\nX,left,bore,,21.200,22.000\r\n"
  with_tool(() => {
    expect run_command("--csv", input: input) == CommandResult { stdout }
  })
}
