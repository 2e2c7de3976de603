// Finds the lines that may be slips, in a drawing that was converted.
import ./conversion { Conversion }
import ./drawing { Axis, Dimension }
import ./drawing_file { Drawing }
import ./length { show }
import ./nominals

pub data Warning { line: Int, message: Text }

// Returns the warnings in the order of their lines, whatever their kinds.
pub fn find(drawing: Drawing, conversions: [Conversion]) -> List<Warning> {
  var found = holds_without_units(drawing)
  for converted in conversions {
    found.append(mismatched_loops(converted))
    found.append(reversed_maxes(converted))
  }

  found.sort_by_int(warning => warning.line)
  found
}

// A hold that was meant in inches is 25.4 times too fine in mm, and lets tight work through.
fn holds_without_units(drawing: Drawing) -> List<Warning> {
  first_dimension = drawing.axes[0].dimensions[0]
  in_force = drawing.units_lines.last_where(units => units.line < first_dimension.line)
  if in_force?.unit != :inch { return [] }

  message = "this hold is read in mm, since no units line is above it, "
    + "but the first dimension is in inches"
  drawing.hold_lines
    .filter(line => line < drawing.units_lines[0].line)
    .map(line => Warning { line, message })
}

// These loops can close, but not at their nominal sizes.
fn mismatched_loops(converted: Conversion) -> List<Warning> {
  nominals.mismatches(converted.axis, converted.nominals).map(mismatch => {
    doubt = "is nominally {show(mismatch.nominal)} mm, "
      + "but other dimensions make it {show(mismatch.by_chains)} mm"
    about_dimension(converted.axis, mismatch.dimension, doubt)
  })
}

// A max has no least size, so it checks nothing if its second feature always comes first.
fn reversed_maxes(converted: Conversion) -> List<Warning> {
  converted.axis.dimensions.filter_map(dimension => {
    greatest = converted.accepted(dimension).high
    if dimension.limits.low is not none or greatest >= 0 { return none }
    doubt = "is at most {show(greatest)} mm on accepted parts, "
      + "so the features of this max may be the wrong way round"
    about_dimension(converted.axis, dimension, doubt)
  })
}

fn about_dimension(axis: Axis, dimension: Dimension, doubt: Str) -> Warning {
  Warning { line: dimension.line, message: "{axis.label(dimension)} {doubt}" }
}
