// The command: reads a drawing, converts every axis, and writes the tables.
import cli
import io
import system
import ./conversion { Conversion }
import ./drawing { Axis }
import ./drawing_file
import ./report

// Converts a drawing's chained dimensions into limits from one reference edge for each axis.
data Options {
  drawing: cli.File?,  // the drawing to convert, or else standard input
  csv: Bool,           // write only the inspection table, as CSV
}

Options is cli.Cli { drawing as "DRAWING" }

type Failure = refused(problems: List<Text>) | bad_input(Text) | write_failed(Text)

fn read_axes(file: cli.File?) -> List<Axis> {
  contents = io.reader_or_stdin(file?.path()).read_all() catch e { fail Failure.bad_input("{e}") }
  drawing_file.parse(contents) catch invalid {
    place = if invalid.line is some(line) { "line {line}: " } else { "" }
    fail Failure.bad_input("{place}{invalid.message}")
  }
}

// A problem on one axis refuses them all, since a table with a gap in it could accept a bad part.
fn convert_all(axes: [Axis]) -> List<Conversion> {
  claim if succeeds {
    result.size == axes.size and every at, axis in axes { result[at].axis == axis }
  }

  claim if fails {
    any axis in axes { conversion.convert(axis) fails conversion.Refusal { .. } }
  }

  // No problem of any axis is left out.
  claim every axis in axes {
    if conversion.convert(axis) fails conversion.Refusal { problems: found } {
      fails :refused(reported) and every problem in found { reported.has(problem.describe(axis)) }
    }
  }

  var conversions = List<Conversion>(), problems = List<Text>()
  for axis in axes {
    converted = conversion.convert(axis) catch refusal {
      problems.append(refusal.problems.map(problem => problem.describe(axis)))
      continue
    }

    conversions.push(converted)
  }

  if conversions.size < axes.size { fail Failure.refused(problems) }
  conversions
}

fn run(options: Options) {
  claim if fails :refused(_) | :bad_input(_) { io.printed() == [] }

  // What's printed covers every axis that was read.
  claim if succeeds {
    any drawing_file.parse(_) returned axes {
      convert_all(axes) returns all
        and io.printed()
          == if options.csv { report.csv_text(all).bytes } else { report.text(all).bytes }
    }
  }

  conversions = convert_all(read_axes(options.drawing))
  for converted in conversions {
    for warning in report.warnings(converted) { io.print_error("chaindim: warning: {warning}") }
  }

  output = if options.csv { report.csv_text(conversions) } else { report.text(conversions) }
  io.with_stdout(add => add(output)) catch e {
    fail Failure.write_failed("the output is incomplete: {e.text()}")
  }
}

fn report_error(exit_code: u8, message: Str) -> u8 {
  io.report(exit_code, "chaindim: {system.unquoted_line(message)}")
}

fn main() -> u8 {
  claim if convert_all failed :refused(_) { result == 1 and io.printed() == [] }

  // Once the options are accepted, the exit code is 0 only if the tables were written.
  claim if result == 0 { run returned _ or cli.read failed _ }

  options = cli.read<Options>("chaindim") catch e { return cli.report(e) }
  run(options) catch failure {
    return match failure {
      :refused(problems) => {
        for problem in problems { io.print_error(problem) }
        report_error(
          1,
          "{problems.size.with_noun("problem", "problems")}, so no limits were written",
        )
      }
      :bad_input(message) => report_error(2, message)
      :write_failed(message) => report_error(3, message)
    }
  }

  0
}
