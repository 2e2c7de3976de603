// Lays out conversions, as a report for people or as CSV for the inspection system.
import csv
import unicode
import ./chains
import ./conversion { Conversion }
import ./drawing { Dimension, reference }
import ./length { show }
import ./tightening { Change, Side }

pub fn text(conversions: [Conversion]) -> Text { conversions.map(one => axis_text(one)).join("\n") }

fn axis_text(converted: Conversion) -> Text {
  axis = converted.axis
  sections: List<Text> = [
    "Axis {axis.name}, in mm from {axis.features[reference].name}\n",
    inspection_table(converted),
    tighter_limits(converted),
    "How each tolerance is divided:\n{shares_table(converted)}",
  ]
  sections.join("\n")
}

fn inspection_table(converted: Conversion) -> Text {
  var rows: List<List<Text>> = [["Feature", "Nominal", "Low", "High", "Band", "Shop holds"]]
  for at, feature in converted.axis.features {
    if at == reference { continue }
    nominal = converted.nominals[at]
    limits = converted.limits[at]
    var row = [nominal, limits.low, limits.high, limits.band(), feature.hold].map(one => show(one))
    row.insert(0, feature.name)
    if not limits.low <= nominal <= limits.high { row.push("(nominal is outside the limits)") }
    rows.push(row)
  }

  unicode.format_table(rows, [:left, :right, :right, :right, :right, :right])
}

fn tighter_limits(converted: Conversion) -> Text {
  found = tightening.find(converted)
  if found.is_empty() { return "No limit is tighter than the drawing.\n" }

  var lines = "Tighter than the drawing:\n"
  for tighter in found {
    name = converted.axis.features[tighter.feature].name
    lines.add("{name}, which the drawing allows from {tighter.by_drawing.show()}\n")
    for change in tighter.changes {
      lines.add("  {describe_change(converted, tighter.feature, change)}\n")
    }
  }

  lines
}

fn describe_change(converted: Conversion, feature: Size, change: Change) -> Text {
  moved = match change.side {
    :low => "low is up"
    :high => "high is down"
  }

  cause = match change.cause {
    :rounding => "rounded inward to a whole micrometer"
    :shares(dimension) => describe_sharing(converted, feature, change.side, dimension)
  }

  "{moved} {show(change.amount)}: {cause}"
}

// A low limit is held up by how high the other feature may be, and a high one by how low.
fn describe_sharing(
  converted: Conversion,
  feature: Size,
  side: Side,
  dimension: Dimension,
) -> Text {
  other = dimension.other_end(feature)
  other_end = match side {
    :low => "as high as {show(converted.limits[other].high)}"
    :high => "as low as {show(converted.limits[other].low)}"
  }

  bound = match tightening.side_of(dimension, feature, side) {
    :low => "at least {show(dimension.limits.low)}"
    :high => "at most {show(dimension.limits.high)}"
  }

  "{converted.axis.features[other].name} may be {other_end}, "
    + "and {converted.axis.label(dimension)} is {bound} (line {dimension.line})"
}

fn shares_table(converted: Conversion) -> Text {
  var rows: List<List<Text>> = [
    ["Line", "Dimension", "Drawing", "Accepted parts", "Shares", "Unused"],
  ]
  for dimension in converted.axis.dimensions {
    accepted = converted.accepted(dimension)
    shares = [dimension.from, dimension.to].map(feature => show(converted.limits[feature].band()))
    rows.push([
      "{dimension.line}",
      converted.axis.label(dimension),
      dimension.limits.show(),
      accepted.show(),
      shares.join(" + "),
      show(dimension.limits.band() - accepted.band()),
    ])
  }

  unicode.format_table(rows, [:right, :left, :right, :right, :right, :right])
}

pub fn csv_text(conversions: [Conversion]) -> Text {
  var writer = csv.Writer.for_programs(',')
  writer.write_row(["axis", "reference", "feature", "nominal_mm", "low_mm", "high_mm"])
  for converted in conversions {
    axis = converted.axis
    for at, limits in converted.limits {
      if at == reference { continue }
      for name in [axis.name, axis.features[reference].name, axis.features[at].name] {
        writer.write_cell(name)
      }

      for size in [converted.nominals[at], limits.low, limits.high] {
        writer.write_cell(show(size))
      }

      writer.end_row()
    }
  }

  writer.take_text()
}

// Returns a line for each loop that can close, but not at its nominal sizes, which may be a typo.
pub fn warnings(converted: Conversion) -> List<Text> {
  axis = converted.axis
  chains.mismatches(axis, converted.nominals).map(mismatch => {
    dimension = mismatch.dimension
    "line {dimension.line}: {axis.label(dimension)} is nominally {show(dimension.nominal)} mm, "
      + "but other dimensions make it {show(mismatch.by_chains)} mm"
  })
}
