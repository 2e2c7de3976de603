// Which readings files can't be read, and get exit code 2.
import server/scenarios { CommandResult, run_command }
import ../main { expect_judged, with_tool }
import ../samples { one_hole, readings_header, shaft, verdicts_header }

test "readings that can't be read exit with 2" with scenarios {
  with_tool(() => {
    expect run_command("--parts x block")
      == CommandResult { exit_code: 2, stderr: "chaindim: \"x\": no such file or folder\n" }
  })
}

test "a fault in the readings names the file, and no part is judged" with scenarios {
  (rows, message) = each(
    ("", "the file has no parts"),
    (
      "p1,X,hole,20.2\np1,X,bore,50\np1,X,hole,20\n",
      "line 4: line 2 already gives hole on X for part p1",
    ),
    (
      "p1,X,hole,20\np1,X,bore,50\np2,X,hole,20\np2,X,left,0.004\np2,X,bore,50\n",
      "line 5: left is the reference edge of X, so its reading can only be 0",
    ),
  )
  stderr = "chaindim: readings.csv: {message}\n"
  expect_judged(
    shaft,
    readings_header + rows,
    CommandResult { exit_code: 2, stderr },
    each("", "--csv"),
  )
}

test "a header that lacks a column is refused with its line" with scenarios {
  readings = "part,axis,feature,measured\np1,X,hole,20\n"
  stderr = "chaindim: readings.csv: line 1: the header lacks the column measured_mm\n"
  expect_judged(one_hole, readings, CommandResult { exit_code: 2, stderr })
}

test "ditto marks in one column can't hide a bad part" with scenarios {
  readings = each(
    "part,note,axis,feature,measured_mm\np1,new probe,X,hole,20\n"
      + "p2,\",X,hole,25\np3,\",X,hole,20\n",
    "part,axis,feature,measured_mm,note\r\np1,X,hole,20,new probe\r\n"
      + "p2,X,hole,20,\"\r\np3,X,hole,25,\"\r\n",
  )
  stderr = "chaindim: readings.csv: line 3: a quoted cell has a line break and enough commas "
    + "for a row, so a ditto mark (\") may be hiding one\n"
  expect_judged(one_hole, readings, CommandResult { exit_code: 2, stderr }, each("", "--csv"))
}

test "a note may have several lines, or many commas" with scenarios {
  readings = """
    part,axis,feature,measured_mm,note
    p1,X,hole,20,"burr, scratch, dent
    cleaned, measured again"
    p2,X,hole,25,"probes 1, 2, 3, 4, 5"

    """
  stdout = verdicts_header + "p1,pass,\r\np2,reject,3\r\n"
  expect_judged(one_hole, readings, CommandResult { exit_code: 4, stdout }, "--csv")
}
