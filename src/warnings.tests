// command/warnings.tests has each kind of warning as the command prints it.
import ./model { mm }
import ./samples

// The model's nominal sizes always add up, so there's nothing else to warn of.
test "a max is warned of just when every accepted part has it backwards" (seeds: [u64; 3]) {
  for sample in samples.generate_axes(seeds) {
    var expected = List<Text>()
    for line, one in sample.drawn {
      greatest = sample.highs[one.to] - sample.lows[one.from]
      if one.form != :max or greatest >= 0 { continue }
      expected.push(
        "line {line}: f{one.from} to f{one.to} is at most {mm(greatest)} mm on accepted parts, "
          + "so the features of this max may be the wrong way round"
      )
    }

    drawing = Drawing { axes: [sample.converted.axis], hold_lines: [], units_lines: [] }
    found = find(drawing, [sample.converted])
    expect found.map(warning => "line {warning.line}: {warning.message}") == expected
  }
}
