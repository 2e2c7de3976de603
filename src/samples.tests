// Drawings, and the headers of CSV files, that several files of tests use.
import ./conversion { Conversion }
import ./drawing { Axis }
import ./drawing_file
import ./model { Drawn, HoldTenths, tenth }

pub const plate: Str = embed "../examples/plate.txt"

pub const block = """
  hold ±0.01
  axis X from left
  left to a 20 ±0.1
  a to b 30 ±0.1
  axis Y from base
  base to a 10 +0.2 +0.1

  """

pub const shaft = """
  hold ±0.02
  hold ±0.005 for bore
  axis X from left
  left to hole 20 ±0.1
  hole to bore 30 ±0.05

  """

pub const one_hole = "hold ±0.01\naxis X from left\nleft to hole 20 ±0.1\n"

// The wall is from hole to right, and a test adds a limit on it.
pub const wall = """
  hold ±0.02
  axis X from left
  left to hole 20 ±0.2
  left to right 23.2 ±0.2

  """

// The gap is from step to groove, and a test adds a limit on it.
pub const gap_axis = "axis Z from face\nface to step 10 ±0.1\nface to groove 10.4 ±0.1\n"
pub const gap = "hold ±0.02\n" + gap_axis

pub const readings_header = "part,axis,feature,measured_mm\n"
pub const table_header = "axis,reference,feature,nominal_mm,low_mm,high_mm\r\n"
pub const verdicts_header = "part,verdict,broken_lines\r\n"

// Returns an axis from `edge`, in a shop that holds ±0.01. The first of `lines` is line 3.
pub fn axis_of(lines: [Str]) -> Axis {
  text = "hold ±0.01\naxis X from edge\n{lines.join("\n")}"
  parsed = drawing_file.parse(text) catch invalid { panic("a bad sample: {invalid.message}") }
  parsed.axes[0]
}

// A generated axis that was converted, with its limits in tenths of a micrometer.
pub data Sample {
  converted: Conversion,
  drawn: List<Drawn>,
  holds: List<HoldTenths>,
  lows: List<Int>,
  highs: List<Int>,
}

// Converts one of the model's roomy drawings. Returns none if it's refused.
pub fn generate(seed: u64, has_mins_and_maxes: Bool, name: Str = "X") -> Sample? {
  (plain, holds) = model.roomy_drawing(seed)
  drawn = if has_mins_and_maxes { model.with_mins_and_maxes(plain, seed) } else { plain }
  axis = Axis { ..model.as_axis(drawn, holds), name }
  converted = conversion.convert(axis) catch _ { return none }
  lows = converted.limits.map(limits => Int(limits.low / tenth))
  highs = converted.limits.map(limits => Int(limits.high / tenth))
  Sample { converted, drawn, holds, lows, highs }
}

// Each seed gives an axis without mins and maxes and one with them, unless they're refused. They're
// named X0, X1 and so on.
pub fn generate_axes(seeds: [u64]) -> List<Sample> {
  var found = List<Sample>()
  for seed in seeds {
    for has_mins_and_maxes in [false, true] {
      found.push(generate(seed, has_mins_and_maxes, "X{found.size}") else continue)
    }
  }

  found
}
