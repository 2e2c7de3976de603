// README.md's examples run as they're shown.
import server/scenarios { run_command }
import ../main { with_tool }
import ../samples { plate }

const readme: Str = embed "../../README.md"
const readings: Str = embed "../../examples/readings.csv"

// Whether these lines are in README.md, indented and between blank lines.
fn is_shown(text: Str) -> Bool {
  lines: List<Text> = text.lines().map(line => if line.is_empty() { "" } else { "    {line}" })
  readme.contains("\n\n{lines.join("\n")}\n\n")
}

test "README.md shows the plate, and all that's printed for it" with scenarios {
  expect is_shown(plate)
  with_tool(() => {
    scenarios.write_file("readings.csv", readings)
    (options, exit_code) = each(("", 0), ("--csv", 0), ("--parts readings.csv", 4))
    outcome = run_command(options, input: plate)
    expect outcome.exit_code == exit_code and outcome.stderr == ""
    expect is_shown(outcome.stdout)
  })
}
