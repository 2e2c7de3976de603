// Checks every line that's printed for generated drawings. conversion.tests checks their limits.
import ./model { count, mm }
import ./samples { Sample, table_header }

fn Sample.band(self, at: Int) -> Int { @highs[at] - @lows[at] }

// Returns the lines that aren't blank, without their padding.
fn unpadded(report: Str) -> List<Text> {
  report.lines().filter(line => not line.is_blank()).map(line => line.words().list().join(" "))
}

fn Sample.inspection_lines(self) -> List<Text> {
  var lines: List<Text> = ["Feature Nominal Low High Band Shop holds"]
  for at in 1..count {
    nominal = model.nominal_position(@drawn, at)
    sizes = [@lows[at], @highs[at], @band(at), @holds[at]].map(size => mm(size))
    is_outside = nominal is some(known) and (known < @lows[at] or known > @highs[at])
    note = if is_outside { " (nominal is outside the limits)" } else { "" }
    lines.push("f{at} {nominal.map(known => mm(known)) else "none"} {sizes.join(" ")}{note}")
  }

  lines
}

// Returns the first true reason why a limit can't move by `step`, which is a micrometer outward.
fn Sample.cause(self, at: Int, step: Int) -> Text {
  for line, one in @drawn {
    if at != one.from and at != one.to { continue }
    other = one.from + one.to - at
    var part = List.filled(count, 0)
    part[at] = step + if step < 0 { @lows[at] } else { @highs[at] }
    part[other] = if step < 0 { @highs[other] } else { @lows[other] }
    distance = part[one.to] - part[one.from]
    if not one.is_broken_by(distance) { continue }

    bound = if one.is_too_short(distance) {
      "at least {mm(one.low())}"
    } else {
      "at most {mm(one.high())}"
    }

    return "f{other} may be as {if step < 0 { "high" } else { "low" }} as {mm(part[other])}, "
      + "and f{one.from} to f{one.to} is {bound} (line {line})"
  }

  "nothing"
}

fn Sample.tighter_lines(self) -> List<Text> {
  most = model.greatest_differences(model.part_rules(@drawn))
  var lines = List<Text>()
  for at in 1..count {
    (least, greatest) = (-most[at][0], most[0][at])
    if (@lows[at], @highs[at]) == (least, greatest) { continue }
    lines.push("f{at}, which the drawing allows from {mm(least)} to {mm(greatest)}")
    for (moved, amount, step) in [
      ("low is up", @lows[at] - least, -10),
      ("high is down", greatest - @highs[at], 10),
    ] {
      cause = if amount < 10 { "rounded inward to a whole micrometer" } else { @cause(at, step) }
      if amount > 0 { lines.push("{moved} {mm(amount)}: {cause}") }
    }
  }

  if lines.is_empty() { return ["No limit is tighter than the drawing."] }
  lines.insert(0, "Tighter than the drawing:")
  lines
}

fn Sample.share_lines(self) -> List<Text> {
  var lines: List<Text> = [
    "How each tolerance is divided:",
    "Line Dimension Drawing Accepted parts Shares Unused",
  ]
  for line, one in @drawn {
    accepted = [@lows[one.to] - @highs[one.from], @highs[one.to] - @lows[one.from]]
    (drawing, unused) = match one.form {
      :two_limits => (
        "{mm(one.low())} to {mm(one.high())}",
        one.high() - one.low() - @band(one.from) - @band(one.to),
      )
      :min => ("{mm(one.low())} min", accepted[0] - one.low())
      :max => ("{mm(one.high())} max", one.high() - accepted[1])
    }

    lines.push(
      "{line} f{one.from} to f{one.to} {drawing} "
        + "{mm(accepted[0])} to {mm(accepted[1])} "
        + "{mm(@band(one.from))} + {mm(@band(one.to))} {mm(unused)}"
    )
  }

  lines
}

test "the report has every axis, with every limit and its cause" (seeds: [u64; 3]) {
  axes = samples.generate_axes(seeds)
  var expected = List<Text>()
  for at, sample in axes {
    expected.push("Axis X{at}, in mm from f0")
    expected.append(sample.inspection_lines() + sample.tighter_lines() + sample.share_lines())
  }

  expect unpadded(text(axes.map(sample => sample.converted))) == expected
}

test "the CSV has every feature of every axis" (seeds: [u64; 3]) {
  axes = samples.generate_axes(seeds)
  var expected: Text = table_header
  for axis, sample in axes {
    for at in 1..count {
      nominal = model.nominal_position(sample.drawn, at).map(known => mm(known)) else ""
      sizes = [sample.lows[at], sample.highs[at]].map(size => mm(size))
      expected.add("X{axis},f0,f{at},{nominal},{sizes.join(",")}\r\n")
    }
  }

  expect csv_text(axes.map(sample => sample.converted)) == expected
}
