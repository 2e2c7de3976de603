// The report and the CSV that a drawing is converted to.
import server/scenarios { CommandResult, run_command }
import ../main { with_tool }
import ../samples { block, table_header }

test "a drawing gets a table for each axis, from a file or from standard input" with scenarios {
  expected = """
    Axis X, in mm from left

    Feature  Nominal     Low    High   Band  Shop holds
    a         20.000  19.950  20.050  0.100       0.020
    b         50.000  49.950  50.050  0.100       0.020

    Tighter than the drawing:
    a, which the drawing allows from 19.900 to 20.100
      low is up 0.050: b may be as high as 50.050, and a to b is at most 30.100 (line 4)
      high is down 0.050: b may be as low as 49.950, and a to b is at least 29.900 (line 4)
    b, which the drawing allows from 49.800 to 50.200
      low is up 0.150: a may be as high as 20.050, and a to b is at least 29.900 (line 4)
      high is down 0.150: a may be as low as 19.950, and a to b is at most 30.100 (line 4)

    How each tolerance is divided:
    Line  Dimension           Drawing    Accepted parts         Shares  Unused
       3  left to a  19.900 to 20.100  19.950 to 20.050  0.000 + 0.100   0.100
       4  a to b     29.900 to 30.100  29.900 to 30.100  0.100 + 0.100   0.000

    Axis Y, in mm from base

    Feature  Nominal     Low    High   Band  Shop holds
    a         10.000  10.100  10.200  0.100       0.020  (nominal is outside the limits)

    No limit is tighter than the drawing.

    How each tolerance is divided:
    Line  Dimension           Drawing    Accepted parts         Shares  Unused
       6  base to a  10.100 to 10.200  10.100 to 10.200  0.000 + 0.100   0.000

    """
  with_tool(() => {
    expect run_command("block") == CommandResult { stdout: expected }
    expect run_command("", input: block) == CommandResult { stdout: expected }
  })
}

test "a feature that's before the reference edge keeps its minus signs" with scenarios {
  input = "hold ±0.01\naxis X from face\nlug to face 3 +0.2 -0.1\ntip to lug 0.5 ±0.1"
  stdout = """
    Axis X, in mm from face

    Feature  Nominal     Low    High   Band  Shop holds
    lug       -3.000  -3.100  -3.000  0.100       0.020
    tip       -3.500  -3.600  -3.500  0.100       0.020

    Tighter than the drawing:
    lug, which the drawing allows from -3.200 to -2.900
      low is up 0.100: tip may be as high as -3.500, and tip to lug is at least 0.400 (line 4)
      high is down 0.100: tip may be as low as -3.600, and tip to lug is at most 0.600 (line 4)
    tip, which the drawing allows from -3.800 to -3.300
      low is up 0.200: lug may be as high as -3.000, and tip to lug is at most 0.600 (line 4)
      high is down 0.200: lug may be as low as -3.100, and tip to lug is at least 0.400 (line 4)

    How each tolerance is divided:
    Line  Dimension           Drawing  Accepted parts         Shares  Unused
       3  lug to face  2.900 to 3.200  3.000 to 3.100  0.100 + 0.000   0.200
       4  tip to lug   0.400 to 0.600  0.400 to 0.600  0.100 + 0.100   0.000

    """
  with_tool(() => {
    expect run_command("", input: input) == CommandResult { stdout }
  })
}

test "limits from inches are rounded inward, and the report says so" with scenarios {
  input = "units inch\nhold ±.0005\naxis Z from face\nface to step 1 ±.001"
  with_tool(() => {
    stdout = run_command("", input: input).stdout
    expect stdout.contains("25.400  25.375  25.425  0.050      0.0254\n")
    expect stdout.contains("""
      step, which the drawing allows from 25.3746 to 25.4254
        low is up 0.0004: rounded inward to a whole micrometer
        high is down 0.0004: rounded inward to a whole micrometer
      """)
  })
}

test "inch limits are rounded inward on both sides of the reference edge" with scenarios {
  input = """
    units inch
    hold ±.0002
    axis Z from face
    face to step 1 +.002 +.001
    nose to face .5 +/-.001

    """
  stdout = """
    Axis Z, in mm from face

    Feature  Nominal      Low     High   Band  Shop holds
    step      25.400   25.426   25.450  0.024     0.01016  (nominal is outside the limits)
    nose     -12.700  -12.725  -12.675  0.050     0.01016

    Tighter than the drawing:
    step, which the drawing allows from 25.4254 to 25.4508
      low is up 0.0006: rounded inward to a whole micrometer
      high is down 0.0008: rounded inward to a whole micrometer
    nose, which the drawing allows from -12.7254 to -12.6746
      low is up 0.0004: rounded inward to a whole micrometer
      high is down 0.0004: rounded inward to a whole micrometer

    How each tolerance is divided:
    Line  Dimension                Drawing    Accepted parts         Shares  Unused
       4  face to step  25.4254 to 25.4508  25.426 to 25.450  0.000 + 0.024  0.0014
       5  nose to face  12.6746 to 12.7254  12.675 to 12.725  0.050 + 0.000  0.0008

    """
  with_tool(() => {
    expect run_command("", input: input) == CommandResult { stdout }
  })
}

test "each feature shows the hold that covers it most closely" with scenarios {
  input = """
    hold ±0.04
    hold ±0.03 on Y
    hold ±0.02 for bore
    hold ±0.01 for bore on Z
    axis X from left
    left to hole 20 ±0.1
    units inch
    axis Y from base
    base to hole 1 ±.005
    base to bore 2 ±.005
    axis Z from face
    face to bore 0.495..0.505

    """
  stdout = """
    Axis X, in mm from left

    Feature  Nominal     Low    High   Band  Shop holds
    hole      20.000  19.900  20.100  0.200       0.080

    No limit is tighter than the drawing.

    How each tolerance is divided:
    Line  Dimension              Drawing    Accepted parts         Shares  Unused
       6  left to hole  19.900 to 20.100  19.900 to 20.100  0.000 + 0.200   0.000

    Axis Y, in mm from base

    Feature  Nominal     Low    High   Band  Shop holds
    hole      25.400  25.273  25.527  0.254       0.060
    bore      50.800  50.673  50.927  0.254       0.040

    No limit is tighter than the drawing.

    How each tolerance is divided:
    Line  Dimension              Drawing    Accepted parts         Shares  Unused
       9  base to hole  25.273 to 25.527  25.273 to 25.527  0.000 + 0.254   0.000
      10  base to bore  50.673 to 50.927  50.673 to 50.927  0.000 + 0.254   0.000

    Axis Z, in mm from face

    Feature  Nominal     Low    High   Band  Shop holds
    bore      12.700  12.573  12.827  0.254       0.020

    No limit is tighter than the drawing.

    How each tolerance is divided:
    Line  Dimension              Drawing    Accepted parts         Shares  Unused
      12  face to bore  12.573 to 12.827  12.573 to 12.827  0.000 + 0.254   0.000

    """
  with_tool(() => {
    expect run_command("", input: input) == CommandResult { stdout }
  })
}

test "--csv writes one table for all the axes" with scenarios {
  rows = [
    "X,left,a,20.000,19.950,20.050",
    "X,left,b,50.000,49.950,50.050",
    "Y,base,a,10.000,10.100,10.200",
    `Y,base,"Ø6,5",-3.000,-3.100,-2.900`,
  ]
  with_tool(() => {
    expect run_command("--csv", input: block + "Ø6,5 to base 3 ±0.1")
      == CommandResult { stdout: table_header + rows.join("\r\n") + "\r\n" }
  })
}

test "names keep their capitals and accents, and axis X may have a feature x" with scenarios {
  (dimensions, rows) = each(
    (
      "left to Hole 20 ±0.5\nleft to bore 50 ±0.5\nHole to bore 30 ±0.05\n",
      "X,left,Hole,20.000,19.975,20.025\r\nX,left,bore,50.000,49.975,50.025\r\n",
    ),
    (
      "left to x 10 ±0.1\nleft to cote 20 ±0.1\nleft to côte 20 ±0.2\n",
      "X,left,x,10.000,9.900,10.100\r\nX,left,cote,20.000,19.900,20.100\r\n"
        + "X,left,côte,20.000,19.800,20.200\r\n",
    ),
  )
  with_tool(() => {
    expect run_command("--csv", input: "hold ±0.01\naxis X from left\n{dimensions}")
      == CommandResult { stdout: table_header + rows }
  })
}

test "the largest sizes are converted exactly" with scenarios {
  input = """
    units inch
    hold ±.00000001
    axis X from e
    a to e 92000000000 ±92000000000
    b to a 92000000000 ±92000000000
    """
  with_tool(() => {
    expect run_command("--csv", input: input).stdout.lines()[1..] == [
      "X,e,a,-2336800000000.000,-3505200000000.000,-1168400000000.000",
      "X,e,b,-4673600000000.000,-5842000000000.000,-3505200000000.000",
    ]
    expect run_command("", input: input).stdout
      .contains("b, which the drawing allows from -9347200000000.000 to 0.000\n")
  })
}

test "a band is converted even if it's as wide as a long chain of the largest sizes"
    with scenarios {
  links = each(61, 62, 63, 200)
  names: List<Text> = ["left"] + List.filled_by(links - 1, at => "f{at + 1}") + ["a"]
  var input = "units inch\nhold ±0.001\naxis X from left\n"
  var stdout: Text = table_header
  for at in 1..=links {
    input.add("{names[at - 1]} to {names[at]} 92000000000 ±0.1\n")
    mm = at * 2_336_800_000_000
    stdout.add("X,left,{names[at]},{mm}.000,{mm}.000,{mm + 2}.540\r\n")
  }

  input.add("a to z 0 max\nleft to z 0 min\n")
  stdout.add("X,left,z,,0.000,{links * 2_336_800_000_000}.000\r\n")
  with_tool(() => {
    expect run_command("--csv", input: input) == CommandResult { stdout }
    expect run_command("", input: input).exit_code == 0
  })
}
