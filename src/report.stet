// Lays out conversions for people to read.
import unicode
import ./chains
import ./conversion { Conversion }
import ./drawing { reference }
import ./length { show }

pub fn text(conversions: [Conversion]) -> Text { conversions.map(one => axis_text(one)).join("\n") }

fn axis_text(converted: Conversion) -> Text {
  axis = converted.axis
  "Axis {axis.name}, in mm from {axis.features[reference].name}\n\n{inspection_table(converted)}"
}

fn inspection_table(converted: Conversion) -> Text {
  var rows: List<List<Text>> = [["Feature", "Nominal", "Low", "High", "Band", "Shop holds"]]
  for at, feature in converted.axis.features {
    if at == reference { continue }
    nominal = converted.nominals[at]
    limits = converted.limits[at]
    var row = [nominal, limits.low, limits.high, limits.band(), feature.hold].map(one => show(one))
    row.insert(0, feature.name)
    if not limits.low <= nominal <= limits.high { row.push("(nominal is outside the limits)") }
    rows.push(row)
  }

  unicode.format_table(rows, [:left, :right, :right, :right, :right, :right])
}

// Returns a line for each loop that can close, but not at its nominal sizes, which may be a typo.
pub fn warnings(converted: Conversion) -> List<Text> {
  axis = converted.axis
  chains.mismatches(axis, converted.nominals).map(mismatch => {
    dimension = mismatch.dimension
    "line {dimension.line}: {axis.label(dimension)} is nominally {show(dimension.nominal)} mm, "
      + "but other dimensions make it {show(mismatch.by_chains)} mm"
  })
}
