// Lays out conversions, as a report for people or as CSV for the inspection system.
import csv
import unicode
import ./conversion { Conversion }
import ./drawing { Dimension, reference }
import ./length { Side, show }
import ./tightening { Change }

pub fn text(conversions: [Conversion]) -> Text {
  claim every converted in conversions { result.contains(inspection_table(converted)) }

  conversions.map(one => axis_text(one)).join("\n")
}

fn axis_text(converted: Conversion) -> Text {
  claim result.contains(inspection_table(converted))

  axis = converted.axis
  sections: List<Text> = [
    "Axis {axis.name}, in mm from {axis.features[reference].name}\n",
    inspection_table(converted),
    tighter_limits(converted),
    "How each tolerance is divided:\n{shares_table(converted)}",
  ]
  sections.join("\n")
}

fn inspection_table(converted: Conversion) -> Text {
  unicode.format_table(inspection_rows(converted), [:left, :right, :right, :right, :right, :right])
}

// The headings take the place of the reference edge, so each other feature's row has its index.
fn inspection_rows(converted: Conversion) -> List<List<Text>> {
  claim result.size == converted.axis.features.size
  claim every at in 1..result.size {
    result[at][0] == converted.axis.features[at].name
      and result[at][2] == show(converted.limits[at].low)
      and result[at][3] == show(converted.limits[at].high)
  }

  var rows: List<List<Text>> = [["Feature", "Nominal", "Low", "High", "Band", "Shop holds"]]
  for at, feature in converted.axis.features {
    if at == reference { continue }
    nominal = converted.nominals[at].position()
    limits = converted.limits[at]
    var row: List<Text> = [
      feature.name,
      nominal.map(position => show(position)) else "none",
      show(limits.low),
      show(limits.high),
      show(limits.band()),
      show(feature.hold),
    ]
    if nominal is some(position) and not limits.contains(position) {
      row.push("(nominal is outside the limits)")
    }

    rows.push(row)
  }

  rows
}

fn tighter_limits(converted: Conversion) -> Text {
  found = tightening.find(converted)
  if found.is_empty() { return "No limit is tighter than the drawing.\n" }

  var lines = "Tighter than the drawing:\n"
  for tighter in found {
    name = converted.axis.features[tighter.feature].name
    lines.add("{name}, which the drawing allows from {tighter.by_drawing.show()}\n")
    for change in tighter.changes {
      lines.add("  {describe_change(converted, tighter.feature, change)}\n")
    }
  }

  lines
}

fn describe_change(converted: Conversion, feature: Size, change: Change) -> Text {
  moved = match change.side {
    :low => "low is up"
    :high => "high is down"
  }

  cause = match change.cause {
    :rounding => "rounded inward to a whole micrometer"
    :shares(dimension) => describe_sharing(converted, feature, change.side, dimension)
  }

  "{moved} {show(change.amount)}: {cause}"
}

// A low limit is held up by how high the other feature may be, and a high one by how low.
fn describe_sharing(
  converted: Conversion,
  feature: Size,
  side: Side,
  dimension: Dimension,
) -> Text {
  other = dimension.other_end(feature)
  other_end = match side {
    :low => "as high as {show(converted.limits[other].high)}"
    :high => "as low as {show(converted.limits[other].low)}"
  }

  bound = dimension.limits.describe(dimension.side_of(feature, side))
  "{converted.axis.features[other].name} may be {other_end}, "
    + "and {converted.axis.label(dimension)} is {bound} (line {dimension.line})"
}

fn shares_table(converted: Conversion) -> Text {
  var rows: List<List<Text>> = [
    ["Line", "Dimension", "Drawing", "Accepted parts", "Shares", "Unused"],
  ]
  for dimension in converted.axis.dimensions {
    accepted = converted.accepted(dimension)
    shares = [dimension.from, dimension.to].map(feature => show(converted.limits[feature].band()))
    rows.push([
      "{dimension.line}",
      converted.axis.label(dimension),
      dimension.limits.show(),
      accepted.show(),
      shares.join(" + "),
      show(Side.all.filter_map(side => dimension.limits.margin(accepted, side)).sum()),
    ])
  }

  unicode.format_table(rows, [:right, :left, :right, :right, :right, :right])
}

pub fn csv_text(conversions: [Conversion]) -> Text {
  var writer = csv.Writer.for_programs(',')
  writer.write_row(["axis", "reference", "feature", "nominal_mm", "low_mm", "high_mm"])
  for row in csv_rows(conversions) { writer.write_row(row) }
  writer.take_text()
}

fn csv_rows(conversions: [Conversion]) -> List<List<Text>> {
  claim result.size == conversions.sum(converted => converted.axis.features.size - 1)
  claim every converted in conversions {
    every at in 1..converted.axis.features.size {
      any row in result {
        row.size == 6
          and row[0] == converted.axis.name
          and row[2] == converted.axis.features[at].name
          and row[4] == show(converted.limits[at].low)
          and row[5] == show(converted.limits[at].high)
      }
    }
  }

  var rows = List<List<Text>>()
  for converted in conversions {
    axis = converted.axis
    for at in 1..axis.features.size {
      limits = converted.limits[at]
      rows.push([
        axis.name,
        axis.features[reference].name,
        axis.features[at].name,
        converted.nominals[at].position().map(position => show(position)) else "",
        show(limits.low),
        show(limits.high),
      ])
    }
  }

  rows
}
