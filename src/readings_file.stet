// Reads a CSV file of measurements into its parts.
import csv
import ./drawing { Axis, reference }
import ./input_error { Invalid, Mistake, expected }
import ./length { Length }
import ./part { Part, Place, Reading }

// Where the four columns are in a row, and how many columns there are in all.
type Header { part: Size, axis: Size, feature: Size, measured: Size, size: Size }

type Row { part: Str, axis: Str, feature: Str, measured: Str }

// For each axis's name, the places of its features by their names.
type Places = Map<Text, Map<Text, Place>>

spec fn are_filed_by_name(parts: Map<Text, Part>) -> Bool {
  every name, measured in parts { measured.name == name }
}

spec fn reading_in(parts: Map<Text, Part>, name: Str, place: Place) -> Reading? {
  measured = try parts.get(name)
  measured.readings.get(place)
}

// Returns the parts in order of first appearance.
pub fn parse(contents: [u8], axes: [Axis]) -> List<Part> {
  claim if succeeds {
    result.size > 0 and every at, one in result {
      every earlier in 0..at { result[earlier].name != one.name }
    }
  }

  var reader = csv.reader(as_text(contents), ',')
  parts = read_parts(edit reader, places_of(axes)) catch failure {
    fail match failure {
      csv.ParseError(broken) => Invalid { line: broken.line, message: "{broken.kind.message()}" }
      Mistake(mistake) => Invalid { line: reader.line, message: mistake.message }
    }
  }

  if parts.is_empty() {
    fail Invalid { line: none, message: "the file has no parts" }
  }

  parts.values()
}

fn as_text(contents: [u8]) -> Str {
  contents.utf8() else {
    line = contents.find_invalid_utf8().map(at => contents[..at].count(byte => byte == '\n') + 1)
    fail Invalid { line, message: "the line isn't UTF-8 text" }
  }
}

fn places_of(axes: [Axis]) -> Places {
  var places: Places = Map()
  for at, axis in axes {
    edit on_axis = places.get_or_insert(axis.name, Map())
    for index, feature in axis.features {
      on_axis[feature.name] = Place { axis: at, feature: index }
    }
  }

  places
}

fn read_parts(edit reader: csv.Reader, places: Places) -> Map<Text, Part> {
  claim if succeeds { are_filed_by_name(result) }

  var parts = Map<Text, Part>()
  if not reader.next() { return parts }
  header = Header.read(reader.row)
  while reader.next() {
    add_row(edit parts, reader.line, header.pick(reader.row), places)
  }

  parts
}

// csv.named_reader would refuse a repeat among the columns that are ignored.
fn Header.read(names: [Text]) -> Header {
  header = Header {
    part: find_column(names, "part"),
    axis: find_column(names, "axis"),
    feature: find_column(names, "feature"),
    measured: find_column(names, "measured_mm"),
    size: names.size,
  }

  check_no_row_is_hidden(names)
  header
}

fn find_column(names: [Text], wanted: Str) -> Size {
  if names.count(name => name == wanted) > 1 {
    fail Mistake { message: "the header repeats the column {wanted}" }
  }

  names.find_where(name => name == wanted)
    else fail Mistake { message: "the header lacks the column {wanted}" }
}

fn Header.pick(self, cells: [Text]) -> Row {
  if cells.size != @size {
    fail Mistake {
      message: "the row has {cells.size.with_noun("field", "fields")}, but the header has {@size}",
    }
  }

  check_no_row_is_hidden(cells)
  Row {
    part: cells[@part],
    axis: cells[@axis],
    feature: cells[@feature],
    measured: cells[@measured],
  }
}

// Two ditto marks in a column are valid quoting, and make one cell of all that's between them.
// There's a cell here for each of the header's columns.
fn check_no_row_is_hidden(cells: [Text]) {
  if cells.any(cell => (cell.has('\n') or cell.has('\r')) and cell.count(",") >= cells.size - 1) {
    fail Mistake {
      message: "a quoted cell has a line break and enough commas for a row, "
        + `so a ditto mark (") may be hiding one`,
    }
  }
}

fn add_row(edit parts: Map<Text, Part>, line: Int, row: Row, places: Places) {
  claim if are_filed_by_name(old parts) { are_filed_by_name(parts) }

  // The row's own part gets its reading, which replaces none.
  claim if succeeds {
    row.place(places) returns place
      and parse_position(row.measured) returns position
      and reading_in(old parts, row.part, place) is none
      and reading_in(parts, row.part, place) == Reading { line, position }
      and every other: Place {
        other == place
          or reading_in(parts, row.part, other) == reading_in(old parts, row.part, other)
      }
  }

  // No other part is added, lost or changed.
  claim every name: Text {
    name == row.part or identical(parts.get(name), (old parts).get(name))
  }

  check_part_name(row.part)
  place = row.place(places)
  position = parse_position(row.measured)
  if place.feature == reference and position is some(offset) and offset != 0 {
    fail Mistake {
      message: "{row.feature} is the reference edge of {row.axis}, so its reading can only be 0",
    }
  }

  edit measured = parts.get_or_insert(row.part, Part { name: row.part })
  if measured.readings.get(place) is some(earlier) {
    fail Mistake {
      message: "line {earlier.line} already gives {row.feature} on {row.axis} for part {row.part}",
    }
  }

  measured.readings[place] = Reading { line, position }
}

fn check_part_name(name: Str) {
  if name.is_empty() { fail Mistake { message: "the part has no name" } }
  if name.chars.any(char => char.is_unsafe_to_print()) {
    fail Mistake { message: "the part's name has a control character" }
  }
}

fn Row.place(self, places: Places) -> Place {
  on_axis = places.get(@axis) else fail Mistake { message: "the drawing has no axis '{@axis}'" }
  on_axis.get(@feature) else fail Mistake { message: "axis {@axis} has no feature '{@feature}'" }
}

// Returns none for an empty cell.
fn parse_position(cell: Str) -> Length? {
  if cell.is_empty() { return none }
  position = length.read_signed(cell, :mm) else fail expected("{length.number_form}, not '{cell}'")
  position
}
