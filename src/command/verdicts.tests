// The verdicts that --parts gives.
import server/scenarios { CommandResult }
import ../main { expect_judged }
import ../samples { gap_axis, plate, readings_header, shaft, verdicts_header, wall }

test "--parts gives each part a verdict, with its reasons" with scenarios {
  rows = "p1,X,hole,20\np1,X,bore,50\np2,X,hole,20.04\np2,X,bore,50.01\n"
    + "p3,X,hole,20.09\np3,X,bore,50\np4,X,hole,20.01\n"
  stdout = """
    p1: pass
    p2: usable
      hole on X is 20.040, 0.008 above its limit of 20.032
    p3: reject
      line 5: hole to bore is 29.910, 0.040 below the drawing's 29.950
      hole on X is 20.090, 0.058 above its limit of 20.032
    p4: incomplete
      bore on X has no reading

    4 parts: 1 pass, 1 usable, 1 reject, 1 incomplete

    """
  expect_judged(shaft, readings_header + rows, CommandResult { exit_code: 4, stdout })
}

test "parts that are exactly on their limits are good, and exit with 0" with scenarios {
  rows = "on limits,X,left,0\non limits,X,hole,20.032\non limits,X,bore,49.982\n"
    + "on drawing,X,hole,19.9\non drawing,X,bore,+49.85\n"
  stdout = """
    on limits: pass
    on drawing: usable
      hole on X is 19.900, 0.067 below its limit of 19.967
      bore on X is 49.850, 0.132 below its limit of 49.982

    2 parts: 1 pass, 1 usable, 0 reject, 0 incomplete

    """
  expect_judged(shaft, readings_header + rows, CommandResult { stdout })
}

test "an inch drawing's own limits are used unrounded" with scenarios {
  drawing = "units inch\nhold ±0.0001\naxis Z from face\n"
    + "face to step 1 ±0.0005\nnose to face 0.5 ±0.001\n"
  rows = "a,Z,step,25.4127\na,Z,nose,-12.7\nb,Z,step,25.41270001\nb,Z,nose,-12.7254\n"
    + "c,Z,step,25.412\nc,Z,nose,-12.725\n"
  stdout = """
    a: usable
      step on Z is 25.4127, 0.0007 above its limit of 25.412
    b: reject
      line 4: face to step is 25.41270001, 0.00000001 above the drawing's 25.4127
      step on Z is 25.41270001, 0.00070001 above its limit of 25.412
      nose on Z is -12.7254, 0.0004 below its limit of -12.725
    c: pass

    3 parts: 1 pass, 1 usable, 1 reject, 0 incomplete

    """
  expect_judged(drawing, readings_header + rows, CommandResult { exit_code: 4, stdout })
}

test "a part is rejected if it breaks a min or a max, but not if it's exactly on one"
    with scenarios {
  drawing = wall + "hole to right 3 min\n" + gap_axis + "step to groove 0.5 max\n"
  rows = "p1,X,hole,20.1\np1,X,right,23.1\np1,Z,step,9.95\np1,Z,groove,10.45\n"
    + "p2,X,hole,19.8\np2,X,right,23.4\np2,Z,step,10.1\np2,Z,groove,10.3\n"
    + "p3,X,hole,20.2\np3,X,right,23.2\np3,Z,step,10\np3,Z,groove,10.5\n"
    + "p4,X,hole,20.15\np4,X,right,23.149\np4,Z,step,9.9\np4,Z,groove,10.42\n"
  stdout = """
    p1: pass
    p2: pass
    p3: usable
      hole on X is 20.200, 0.100 above its limit of 20.100
      groove on Z is 10.500, 0.050 above its limit of 10.450
    p4: reject
      line 5: hole to right is 2.999, 0.001 below the drawing's 3.000
      line 9: step to groove is 0.520, 0.020 above the drawing's 0.500
      hole on X is 20.150, 0.050 above its limit of 20.100
      step on Z is 9.900, 0.050 below its limit of 9.950

    4 parts: 2 pass, 1 usable, 1 reject, 0 incomplete

    """
  expect_judged(drawing, readings_header + rows, CommandResult { exit_code: 4, stdout })
}

test "the largest readings are judged exactly" with scenarios {
  stdout = """
    p: reject
      line 4: left to hole is 92000000000.000, 91999999979.900 above the drawing's 20.100
      line 5: hole to bore is -184000000000.000, 184000000029.950 below the drawing's 29.950
      hole on X is 92000000000.000, 91999999979.968 above its limit of 20.032
      bore on X is -92000000000.000, 92000000049.982 below its limit of 49.982

    1 part: 0 pass, 0 usable, 1 reject, 0 incomplete

    """
  rows = "p,X,hole,92000000000\np,X,bore,-92000000000"
  expect_judged(shaft, readings_header + rows, CommandResult { exit_code: 4, stdout })
}

test "a part's features are listed in the tables' order, and not its rows'" with scenarios {
  rows = "s1,Y,bore,12.11\ns1,Y,hole,12.1\ns1,X,shoulder,65.3\ns1,X,bore,\ns1,X,hole,19.95\n"
  stdout = """
    s1: reject
      line 12: base to bore is 12.110, 0.010 above the drawing's 12.100
      hole on X is 19.950, 0.017 below its limit of 19.967
      bore on X has no reading
      shoulder on X is 65.300, 0.118 above its limit of 65.182
      hole on Y is 12.100, 0.078 above its limit of 12.022
      bore on Y is 12.110, 0.103 above its limit of 12.007

    1 part: 0 pass, 0 usable, 1 reject, 0 incomplete

    """
  expect_judged(plate, readings_header + rows, CommandResult { exit_code: 4, stdout })
}

test "--parts with --csv writes a row for each part" with scenarios {
  lot = `"lot 7, no. 2"`
  lines: List<Text> = [
    "\u{feff}measured_mm,feature,probe,axis,part",
    "20.2,hole,T1,X,{lot}",
    "20,hole,T1,X,10",
    "50,bore,T2,X,10",
    "65.1,shoulder,T1,X,10",
    "",
    "50,bore,T2,X,{lot}",
    "65.1,shoulder,T1,X,{lot}",
    "12.05,hole,T1,Y,{lot}",
    "12,bore,T2,Y,{lot}",
    "12.06,hole,T1,Y,9",
    "12.06,bore,T2,Y,9",
    "20,hole,T1,X,9",
    "50,bore,T2,X,9",
    `"65.1","shoulder",T1,X,9`,
    "",
  ]
  stdout = verdicts_header + "{lot},reject,6 7 13\r\n10,incomplete,\r\n9,usable,\r\n"
  expect_judged(plate, lines.join("\r\n"), CommandResult { exit_code: 4, stdout }, "--csv")
}

test "the CSV gives a part's name as it was written" with scenarios {
  name = each(`"6"" shaft"`, "=1+1", "007", " вал ")
  rows = "{name},X,hole,20\n{name},X,bore,50"
  stdout = verdicts_header + "{name},pass,\r\n"
  expect_judged(shaft, readings_header + rows, CommandResult { stdout }, "--csv")
}
