// Reads the layout and the mark list, which are CSV files with a header row.
import csv
import unicode
import ./geometry { Coordinate, Millimeters, Position }
import ./marks { Marks }

pub data InputError { message: Text }

// Reads the columns label, x and y. There's at least one mark.
pub fn read_layout(text: Str) -> Marks {
  claim if succeeds { not result.is_empty() }

  var layout: Marks = Map()
  each_row(text, ["label", "x", "y"], row => {
    label = read_name(row, "label")
    if layout.has(label) {
      fail at_line(row.line, "\"{label}\" is already in the layout")
    }

    layout[label] = read_position(row)
  })

  if layout.is_empty() { fail InputError { message: "there are no marks" } }
  layout
}

// Reads the columns plate, label, x and y, and returns each plate's marks in the file's order.
pub fn read_plates(text: Str) -> Map<Text, Marks> {
  var plates = Map<Text, Marks>()
  each_row(text, ["plate", "label", "x", "y"], row => {
    plate = read_name(row, "plate")
    label = read_name(row, "label")
    edit scanned = plates.get_or_insert(plate, Map())
    if scanned.has(label) {
      fail at_line(row.line, "plate \"{plate}\" already has \"{label}\"")
    }

    scanned[label] = read_position(row)
  })

  if plates.is_empty() { fail InputError { message: "there are no marks" } }
  plates
}

fn each_row(text: Str, columns: [Str], handle: fn(csv.Reader) fails InputError) {
  {
    var reader = csv.named_reader(text, ',')
    reader.rename_columns(name => unicode.trim(name).lower_ascii())
    for column in columns {
      if not reader.names.has(column) {
        fail InputError { message: "the header row has no column \"{column}\"" }
      }
    }

    // A spreadsheet saves an empty row as a line of commas.
    while reader.next() {
      if not reader.row.all(cell => cell.is_blank()) { handle(reader) }
    }
  } catch csv.ParseError(e) {
    fail at_line(e.line, e.kind.message().text())
  }
}

fn read_cell(row: csv.Reader, column: Str) -> Text {
  unicode.trim(row.get(column) else panic("each_row has checked the header"))
}

fn read_name(row: csv.Reader, column: Str) -> Text {
  name = read_cell(row, column)
  if name.is_empty() { fail at_line(row.line, "the {column} is blank") }
  name
}

fn read_position(row: csv.Reader) -> Position {
  Position { x: read_coordinate(row, "x"), y: read_coordinate(row, "y") }
}

fn read_coordinate(row: csv.Reader, column: Str) -> Coordinate {
  cell = read_cell(row, column)
  if Millimeters.read(cell) is some(number) and Coordinate.of(number) is some(coordinate) {
    return coordinate
  }

  expected = "millimeters from -1000000 to 1000000, with at most 6 decimals"
  fail at_line(row.line, "{column} is \"{cell}\", but has to be {expected}")
}

fn at_line(line: Int, problem: Str) -> InputError {
  InputError { message: "line {line}: {problem}" }
}
