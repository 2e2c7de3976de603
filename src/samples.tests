// Drawings, and the headers of CSV files, that several files of tests use.
import ./drawing { Axis }
import ./drawing_file

pub const plate: Str = embed "../examples/plate.txt"

pub const block = """
  hold ±0.01
  axis X from left
  left to a 20 ±0.1
  a to b 30 ±0.1
  axis Y from base
  base to a 10 +0.2 +0.1

  """

pub const shaft = """
  hold ±0.02
  hold ±0.005 for bore
  axis X from left
  left to hole 20 ±0.1
  hole to bore 30 ±0.05

  """

pub const one_hole = "hold ±0.01\naxis X from left\nleft to hole 20 ±0.1\n"

// The wall is from hole to right, and a test adds a limit on it.
pub const wall = """
  hold ±0.02
  axis X from left
  left to hole 20 ±0.2
  left to right 23.2 ±0.2

  """

// The gap is from step to groove, and a test adds a limit on it.
pub const gap_axis = "axis Z from face\nface to step 10 ±0.1\nface to groove 10.4 ±0.1\n"
pub const gap = "hold ±0.02\n" + gap_axis

pub const readings_header = "part,axis,feature,measured_mm\n"
pub const table_header = "axis,reference,feature,nominal_mm,low_mm,high_mm\r\n"
pub const verdicts_header = "part,verdict,broken_lines\r\n"

// Returns an axis from `edge`, in a shop that holds ±0.01. The first of `lines` is line 3.
pub fn axis_of(lines: [Str]) -> Axis {
  text = "hold ±0.01\naxis X from edge\n{lines.join("\n")}"
  parsed = drawing_file.parse(text) catch invalid { panic("a bad sample: {invalid.message}") }
  parsed.axes[0]
}
