// Drawings for the other tests.
import ./drawing { Axis }
import ./drawing_file

// Returns an axis from `edge`, in a shop that holds ±0.01. The first of `lines` is line 3.
pub fn axis_of(lines: [Str]) -> Axis {
  text = "hold ±0.01\naxis X from edge\n{lines.join("\n")}"
  parsed = drawing_file.parse(text) catch invalid { panic("a bad sample: {invalid.message}") }
  parsed.axes[0]
}
