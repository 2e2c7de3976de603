// These tests run the real main on a simulated machine.
import tasks
import server/scenarios { CommandResult, run_command, start_command }

const plate = """
  hold ±0.01
  axis X from left
  left to a 20 ±0.1
  a to b 30 ±0.1
  axis Y from base
  base to a 10 +0.2 +0.1

  """

fn with_tool(scene: fn()) {
  scenarios.run(main, autostart: false, files: [("plate", plate)], scene)
}

test "a drawing gets a table for each axis, from a file or from standard input" with scenarios {
  expected = """
    Axis X, in mm from left

    Feature  Nominal     Low    High   Band  Shop holds
    a         20.000  19.950  20.050  0.100       0.020
    b         50.000  49.950  50.050  0.100       0.020

    Axis Y, in mm from base

    Feature  Nominal     Low    High   Band  Shop holds
    a         10.000  10.100  10.200  0.100       0.020  (nominal is outside the limits)

    """
  with_tool(() => {
    expect run_command("plate") == CommandResult { stdout: expected }
    expect run_command("", input: plate) == CommandResult { stdout: expected }
  })
}

test "a problem on one axis means no limits on any" with scenarios {
  stderr = """
    axis Y: c has no chain of dimensions to base
    axis Y: d has no chain of dimensions to base
    chaindim: 2 problems, so no limits were written

    """
  with_tool(() => {
    expect run_command("", input: plate + "c to d 1 ±1") == CommandResult { exit_code: 1, stderr }
  })
}

test "a loop whose nominal sizes don't add up is converted, with a warning" with scenarios {
  with_tool(() => {
    outcome = run_command("", input: plate + "base to a 10.15 ±0.1")
    expect outcome.exit_code == 0
    expect outcome.stderr
      == "chaindim: warning: line 7: base to a is nominally 10.150 mm, "
        + "but other dimensions make it 10.000 mm\n"
  })
}

test "input that can't be read exits with 2" with scenarios {
  with_tool(() => {
    expect run_command("x")
      == CommandResult { exit_code: 2, stderr: "chaindim: \"x\": no such file or folder\n" }
    expect run_command("", input: plate + "axis Z") == CommandResult {
      exit_code: 2,
      stderr: "chaindim: line 7: expected 'axis NAME from EDGE'\n",
    }

    expect run_command("--help").stdout.contains("usage")
  })
}

// Changes one byte of a valid drawing, or cuts the drawing off there.
test "a damaged drawing doesn't hang or crash the program" (position: u16, new_byte: u8?) {
  var input = copy plate.bytes
  index = Int(position) % input.size
  if new_byte is some(byte) { input[index] = byte } else { input.truncate(index) }
  _ = tasks.isolated(
    limits: tasks.Limits { cpu: :total(1s), memory: 1 << 28 },
    () => report.text(convert_all(drawing_file.parse(input))).size catch _ { 0 },
  )
}

test "a reader that goes away ends the tool with 141" with scenarios {
  with_tool(() => {
    process = start_command("plate")
    process.close_output()
    expect process.wait_for_exit(1m) == 141
  })
}
