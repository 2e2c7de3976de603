// Runs the real main on a simulated machine. The tests here are of its options and its streams.
// Those of what it answers are in command/, which has a file for each subject.
import tasks
import server/scenarios { CommandResult, run_command, start_command }
import ./samples { block, one_hole, readings_header, verdicts_header }

// The machine has one file, `block`.
pub fn with_tool(scene: fn()) {
  scenarios.run(main, autostart: false, files: [("block", block)], scene)
}

// Judges the readings, against the drawing as a file and as standard input.
pub fn expect_judged(drawing: Str, readings: Str, expected: CommandResult, options: Str = "") {
  files: [(Str, [u8])] = [("drawing.txt", drawing), ("readings.csv", readings)]
  scenarios.run(main, autostart: false, files: files, () => {
    expect run_command("--parts readings.csv {options} drawing.txt") == expected
    expect run_command("{options} --parts readings.csv", input: drawing) == expected
  })
}

test "an unknown option exits with 2, and --help gives the usage" with scenarios {
  with_tool(() => {
    expect run_command("block --inch").exit_code == 2
    expect run_command("--help").stdout.contains("usage")
  })
}

test "a second --parts is refused, however it's written" with scenarios {
  first = "--parts{each(" ", "=")}{each("morning.csv", "evening.csv", "missing.csv")}"
  second = "--parts{each(" ", "=")}evening.csv"
  stderr = "chaindim: --parts was given twice (see --help)\n"
  with_tool(() => {
    scenarios.write_file("drawing.txt", one_hole)
    scenarios.write_file("morning.csv", readings_header + "p1,X,hole,25\n")
    scenarios.write_file("evening.csv", readings_header + "p2,X,hole,20\n")
    for line in ["{first} {second} drawing.txt", "{first} drawing.txt --csv {second}"] {
      expect run_command(line) == CommandResult { exit_code: 2, stderr }
    }
  })
}

test "a second --csv loses nothing, and is accepted" with scenarios {
  stdout = verdicts_header + "p,pass,\r\n"
  expect_judged(one_hole, readings_header + "p,X,hole,20", CommandResult { stdout }, "--csv --csv")
}

test "a reader that goes away ends the tool with 141" with scenarios {
  with_tool(() => {
    process = start_command("block")
    process.close_output()
    expect process.wait_for_exit(1m) == 141
  })
}

test "a reader of verdicts that goes away ends the tool with 141, and not 4" with scenarios {
  with_tool(() => {
    scenarios.write_file("readings", readings_header + "p,X,a,99")
    process = start_command("--parts readings block")
    process.close_output()
    expect process.wait_for_exit(1m) == 141
  })
}

// Changes one byte of a valid drawing, or cuts the drawing off there.
test "a damaged drawing doesn't hang or crash the program" (position: u16, new_byte: u8?) {
  var input = copy block.bytes
  index = Int(position) % input.size
  if new_byte is some(byte) { input[index] = byte } else { input.truncate(index) }
  _ = tasks.isolated(
    limits: tasks.Limits { cpu: :total(1s), memory: 1 << 28 },
    () => report.text(convert_all(drawing_file.parse(input).axes)).size catch _ { 0 },
  )
}
