// Lays out the verdicts on a batch of parts, as a report for people or as CSV.
import csv
import ./conversion { Conversion }
import ./judgement { Broken, Flagged, Judgement, Verdict }
import ./length { Bounds, Length, show }

pub fn text(conversions: [Conversion], judgements: [Judgement]) -> Text {
  var lines = ""
  for judged in judgements {
    lines.add("{judged.name}: {judged.verdict.name}\n")
    for broken in judged.broken { lines.add("  {describe_broken(conversions, broken)}\n") }
    for flagged in judged.flagged { lines.add("  {describe_flagged(conversions, flagged)}\n") }
  }

  lines.add("\n{totals(judgements)}\n")
  lines
}

fn describe_broken(conversions: [Conversion], broken: Broken) -> Text {
  dimension = broken.dimension
  "line {dimension.line}: {conversions[broken.axis].axis.label(dimension)} is "
    + describe_excess(broken.size, dimension.limits, "the drawing's")
}

fn describe_flagged(conversions: [Conversion], flagged: Flagged) -> Text {
  converted = conversions[flagged.place.axis]
  name = "{converted.axis.features[flagged.place.feature].name} on {converted.axis.name}"
  position = flagged.position else return "{name} has no reading"
  limits = converted.limits[flagged.place.feature]
  "{name} is {describe_excess(position, limits.bounds(), "its limit of")}"
}

// Gives a length that's outside its limits, and how far it is beyond the nearer one.
fn describe_excess(measured: Length, limits: Bounds, whose: Str) -> Text {
  (side, limit) = if limits.low is some(low) and measured < low {
    ("below", low)
  } else {
    ("above", limits.high else panic("a length that isn't too low is too high"))
  }

  "{show(measured)}, {show((measured - limit).abs())} {side} {whose} {show(limit)}"
}

fn totals(judgements: [Judgement]) -> Text {
  counts = Verdict.all.map(verdict => {
    "{judgements.count(judged => judged.verdict == verdict)} {verdict.name}"
  })

  // with_noun would put a comma in 1000, and commas separate the counts.
  noun = if judgements.size == 1 { "part" } else { "parts" }
  "{judgements.size} {noun}: {counts.join(", ")}"
}

pub fn csv_text(judgements: [Judgement]) -> Text {
  var writer = csv.Writer.for_programs(',')
  writer.write_row(["part", "verdict", "broken_lines"])
  for judged in judgements {
    broken_lines = judged.broken.map(broken => "{broken.dimension.line}").join(" ")
    writer.write_row([judged.name, judged.verdict.name, broken_lines])
  }

  writer.take_text()
}
