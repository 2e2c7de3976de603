import ./drawing_file
import ./input_error { refusal }
import ./samples { readings_header }

// `left` is the reference edge of X, and an ordinary feature on Y.
const bracket = """
  hold ±0.01
  axis X from left
  left to hole 20 ±0.1
  hole to bore 30 ±0.1
  units inch
  axis Y from base
  base to left 1 ±0.1
  base to hole 2 ±0.1
  """

fn parse_for_bracket(contents: [u8]) -> List<Part> {
  parsed = drawing_file.parse(bracket) catch _ { panic("the bracket is a valid drawing") }
  parse(contents, parsed.axes)
}

// Each part's name, and then its positions: left, hole and bore on X, and base, left and hole on Y.
fn summary(contents: [u8]) -> List<Text> {
  parse_for_bracket(contents).map(measured => {
    positions = List.filled_by(6, at => measured.position(Place { axis: at / 3, feature: at % 3 }))
    shown = positions.map(position => position.map(known => length.show(known)) else "?")
    "{measured.name}: {shown.join(" ")}"
  })
}

test "rows come in any order, and are in millimeters whatever the drawing's unit" {
  rows = "b,Y,hole,2\na,X,bore,+50.00000001\nb,X,hole,-.5\na,Y,left,25.\n"
  expect summary(readings_header + rows)
    == ["b: 0.000 -0.500 ? 0.000 ? 2.000", "a: 0.000 ? 50.00000001 0.000 25.000 ?"]
}

test "columns come in any order, and others are ignored even if they repeat" {
  contents = "note,measured_mm,,feature,note,axis,,part\n\"two\nlines\",20,x,hole,\t,X,,p"
  expect summary(contents) == ["p: 0.000 20.000 ? 0.000 ? ?"]
}

test "quotes, either line ending, empty lines and a byte order mark are understood" {
  lines = ["", `"part",axis,feature,measured_mm`, "", `"a ""b"", c",X,"hole","20"`, ""]
  contents = each("", "\u{feff}") + lines[each(0, 1)..each(4, 5)].join(each("\n", "\r\n"))
  expect summary(contents) == [`a "b", c: 0.000 20.000 ? 0.000 ? ?`]
}

test "parts' names are matched exactly" {
  names: List<Text> = ["p1", "P1", "p1 ", " ", "1", "01", "é", "e\u{301}", "# 1"]
  contents = readings_header + names.map(name => "{name},X,hole,20\n").join("")
  expect parse_for_bracket(contents).map(measured => measured.name) == names
}

test "an empty reading, or one of a reference edge, still makes a part" {
  row = each("hole,", `hole,""`, "left,", "left,0", "left,-0.000", "left,+.0")
  expect summary("{readings_header}p,X,{row}") == ["p: 0.000 ? ? 0.000 ? ?"]
}

test "a file with no parts is refused" {
  expect refusal(
    parse_for_bracket,
    each("", "\u{feff}", "\n\r\n", readings_header, "{readings_header}\n\n"),
  ) == "0: the file has no parts"
}

test "a header has each of the four columns once" {
  columns = ["part", "axis", "feature", "measured_mm"]
  column = each(columns)
  others = columns.filter(one => one != column).join(",")
  expect refusal(
    parse_for_bracket,
    "\n{others}{each("", ", {column}", ",{column.upper_ascii()}")}\n",
  ) == "2: the header lacks the column {column}"
  expect refusal(parse_for_bracket, "{column},{readings_header}")
    == "1: the header repeats the column {column}"
}

test "a row that's at fault is refused with its line" {
  (row, message) = each(
    ("p,X,hole", "the row has 3 fields, but the header has 4"),
    ("p,X,hole,20,", "the row has 5 fields, but the header has 4"),
    (each(" ", `""`), "the row has 1 field, but the header has 4"),
    (`p,X,hole,"20`, "a quote isn't closed"),
    (`p,X,"hole"s,20`, "there's text after a cell's closing quote"),
    (`p",X,hole,20`, "an unquoted cell contains a quote"),
    ("p\r,X,hole,20", "a CR isn't followed by an LF"),
    (",,,", "the part has no name"),
    ("p,x,hole,20", "the drawing has no axis 'x'"),
    ("p,,hole,", "the drawing has no axis ''"),
    ("p,X,Hole,20", "axis X has no feature 'Hole'"),
    ("p,X, hole,20", "axis X has no feature ' hole'"),
    ("p,Y,bore,", "axis Y has no feature 'bore'"),
    ("p,X,left,0.00000001", "left is the reference edge of X, so its reading can only be 0"),
    ("p,Y,base,-1", "base is the reference edge of Y, so its reading can only be 0"),
  )
  expect refusal(parse_for_bracket, "{readings_header}q,X,hole,20\n\n{row}\nr,X,hole,20\n")
    == "4: {message}"
}

test "a part's name has no control character" {
  char = each("\t", "\n", "\r", "\u{0}", "\u{1b}", "\u{7f}", "\u{85}", "\u{2028}", "\u{202e}")
  expect refusal(parse_for_bracket, "{readings_header}\"p{char}1\",X,hole,20")
    == "2: the part's name has a control character"
}

test "a bad number is refused, and never rounded" {
  number = each(" ", " 20", "20 ", "20,5", "2e1", "20mm", "-", "NaN", "0.000000001", "99999999999")
  expect refusal(parse_for_bracket, "{readings_header}p,X,{each("hole", "left")},\"{number}\"")
    == "2: expected a number up to 92 billion with at most 8 decimal places, not '{number}'"
}

test "a second row for a feature is refused with both lines, even if it's equal or empty" {
  feature = each("hole", "left")
  rows = "p,X,{feature},{each("0", "")}\np,Y,{feature},0\nq,X,{feature},0\n"
  expect refusal(parse_for_bracket, "{readings_header}{rows}p,X,{feature},{each("0", "")}")
    == "5: line 2 already gives {feature} on X for part p"
}

test "lines inside a quoted cell are counted" {
  expect refusal(
    parse_for_bracket,
    "note,{readings_header}\"a\r\nb\",p,X,hole,1\n\"c\nd\",p,X,hole,1",
  ) == "4: line 2 already gives hole on X for part p"
}

test "a cell is refused just when it has a line break and enough commas for a row" {
  (columns, commas) = (each(5, 6), each(3..=6))
  line_break = each("", "\n", "\r\n", "\r")
  cell = "\"a{each("{line_break}{",".repeat(commas)}", "{",".repeat(commas)}{line_break}")}b\""
  padding = ",".repeat(columns - 4)
  var lines: List<Text> = [
    readings_header.trim() + padding,
    "p,X,hole,1{padding}",
    "q,X,hole,1{padding}",
  ]
  at = each(0..3)
  lines[at].add(cell)
  expect refusal(parse_for_bracket, lines.join("\n"))
    == if line_break != "" and commas >= columns - 1 {
      "{at + 1}: a quoted cell has a line break and enough commas for a row, "
        + `so a ditto mark (") may be hiding one`
    } else {
      "accepted"
    }
}

test "bytes that aren't UTF-8 are refused with their line" {
  expect refusal(parse_for_bracket, concat([readings_header, "\np", [0xe9], ",X,hole,20\n"]))
    == "3: the line isn't UTF-8 text"
}

// Changes one byte of a valid file, or cuts the file off there.
test "a damaged file is read or refused" (position: u16, new_byte: u8?) {
  var contents = copy "{readings_header}\"p, 1\",X,hole,-20.5\r\n\né,Y,base,0\n".bytes
  index = Int(position) % contents.size
  if new_byte is some(byte) { contents[index] = byte } else { contents.truncate(index) }
  expect 1 <= (parse_for_bracket(contents).size catch _ { 1 }) <= 2
}

// The header and three rows each have a note at both ends, and any of those may be a ditto mark.
test "every row that was typed is read, or the file is refused" {
  usual = each("", "burr", `"1, 2, 3, 4, 5, 6, 7"`, "\"burr, dent\ncleaned\"")
  notes = List.filled_by(8, _ => if each(false, true) { `"` } else { usual })
  rows = [readings_header.trim(), "p1,X,hole,1", "p2,X,hole,2", "p3,X,hole,3"]
  lines = List.filled_by(4, at => "{notes[2 * at]},{rows[at]},{notes[2 * at + 1]}")
  found = summary(lines.join(each("\n", "\r\n"))) catch _ {
    expect notes.has(`"`)
    return
  }

  // If marks join the lines two by two, end to start, that's a file of 11 columns and one row.
  // Its cells hide no comma, so it has to be accepted. README.md warns users of that.
  is_joined = [0, 1, 2, 3, 4, 5, 6, 7].filter(at => notes[at] == `"`) == [1, 2, 5, 6]
  parts: List<Int> = if is_joined { [2] } else { [1, 2, 3] }
  expect found == parts.map(at => "p{at}: 0.000 {at}.000 ? 0.000 ? ?")
}

// This is README.md's example of the limit. The file is valid CSV, and no cell could hide a row.
test "ditto marks in several columns join two rows, and the first part gets the second's reading" {
  lines = [
    "part,by,date,probe,axis,feature,measured_mm",
    `p2,",",",X,hole,25`,
    `p3,",",",X,hole,20`,
  ]
  expect summary(lines.join("\n")) == ["p2: 0.000 20.000 ? 0.000 ? ?"]
}
