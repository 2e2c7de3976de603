// The command: reads a drawing, converts every axis, and writes the tables, or else a verdict for
// each part that was measured.
import cli
import io
import system
import ./conversion { Conversion }
import ./drawing { Axis }
import ./drawing_file { Drawing }
import ./judgement
import ./part { Part }
import ./readings_file
import ./report
import ./verdict_report
import ./warnings

// Converts a drawing's chained dimensions into limits from one reference edge for each axis.
data Options {
  drawing: cli.File?,  // the drawing to convert, or else standard input
  csv: Bool,           // write only the inspection table, or the verdicts, as CSV
  parts: cli.File?,    // judge the parts in this CSV file of readings, in place of the tables
}

Options is cli.Cli { drawing as "DRAWING", parts as "--parts READINGS" }

type Failure = refused(problems: List<Text>) | bad_input(Text) | write_failed(Text)

fn read_drawing(file: cli.File?) -> Drawing {
  contents = io.reader_or_stdin(file?.path()).read_all() catch e { fail Failure.bad_input("{e}") }
  drawing_file.parse(contents) catch invalid { fail Failure.bad_input(invalid.describe()) }
}

fn read_parts(file: cli.File, axes: [Axis]) -> List<Part> {
  contents = io.reader(file.path()).read_all() catch e { fail Failure.bad_input("{e}") }
  readings_file.parse(contents, axes) catch invalid {
    fail Failure.bad_input("{file.text()}: {invalid.describe()}")
  }
}

// A problem on one axis refuses them all, since a table with a gap in it could accept a bad part.
fn convert_all(axes: [Axis]) -> List<Conversion> {
  claim if succeeds {
    result.size == axes.size and every at, axis in axes { result[at].axis == axis }
  }

  claim if fails {
    any axis in axes { conversion.convert(axis) fails conversion.Refusal { .. } }
  }

  // No problem of any axis is left out.
  claim every axis in axes {
    if conversion.convert(axis) fails conversion.Refusal { problems: found } {
      fails :refused(reported) and every problem in found { reported.has(problem.describe(axis)) }
    }
  }

  var conversions = List<Conversion>(), problems = List<Text>()
  for axis in axes {
    converted = conversion.convert(axis) catch refusal {
      problems.append(refusal.problems.map(problem => problem.describe(axis)))
      continue
    }

    conversions.push(converted)
  }

  if conversions.size < axes.size { fail Failure.refused(problems) }
  conversions
}

// Returns the exit code.
fn run(options: Options) -> u8 {
  claim if fails :refused(_) | :bad_input(_) { io.printed() == [] }

  // What's printed covers every axis that was read.
  claim if succeeds and options.parts is none {
    any drawing_file.parse(_) returned parsed {
      convert_all(parsed.axes) returns all
        and io.printed()
          == if options.csv { report.csv_text(all).bytes } else { report.text(all).bytes }
    }
  }

  claim if succeeds and options.parts is none { result == 0 }

  // With --parts, it covers every part that was read, against those same axes.
  claim if succeeds and options.parts is not none {
    any drawing_file.parse(_) returned parsed {
      any readings_file.parse(_, given) returned parts {
        given == parsed.axes
          and convert_all(parsed.axes) returns all
          and io.printed()
            == (if options.csv {
              verdict_report.csv_text(judgement.judge_all(all, parts)).bytes
            } else {
              verdict_report.text(all, judgement.judge_all(all, parts)).bytes
            })
          and result == if every one in parts { judgement.is_good_part(all, one) } { 0 } else { 4 }
      }
    }
  }

  drawing = read_drawing(options.drawing)
  conversions = convert_all(drawing.axes)
  for warning in warnings.find(drawing, conversions) {
    io.print_error("chaindim: warning: line {warning.line}: {warning.message}")
  }

  readings = options.parts else {
    print(if options.csv { report.csv_text(conversions) } else { report.text(conversions) })
    return 0
  }

  judgements = judgement.judge_all(conversions, read_parts(readings, drawing.axes))
  print(
    if options.csv {
      verdict_report.csv_text(judgements)
    } else {
      verdict_report.text(conversions, judgements)
    }
  )

  if judgements.all(judged => judged.verdict.is_good) { 0 } else { 4 }
}

fn print(output: Str) {
  io.with_stdout(add => add(output)) catch e {
    fail Failure.write_failed("the output is incomplete: {e.text()}")
  }
}

fn report_error(exit_code: u8, message: Str) -> u8 {
  io.report(exit_code, "chaindim: {system.unquoted_line(message)}")
}

fn main() -> u8 {
  claim if convert_all failed :refused(_) { result == 1 and io.printed() == [] }

  // Once the options are accepted, the exit code is 0 only if the output was written.
  claim if result == 0 { run returned 0 or cli.read failed _ }

  // A second --parts would otherwise replace the first, whose parts would get no verdict.
  options = cli.read<Options>("chaindim", reject_repeats: true) catch e { return cli.report(e) }
  run(options) catch failure {
    match failure {
      :refused(problems) => {
        for problem in problems { io.print_error(problem) }
        report_error(
          1,
          "{problems.size.with_noun("problem", "problems")}, so no limits were written",
        )
      }
      :bad_input(message) => report_error(2, message)
      :write_failed(message) => report_error(3, message)
    }
  }
}
