// Reads the layout and the mark list, which are CSV files with a header row.
import csv
import unicode
import ./geometry { Coordinate, Millimeters, Position }
import ./marks { Marks }

pub data InputError { message: Text }

// Reads the columns label, x and y. There's at least one mark.
pub fn read_layout(text: Str) -> Marks {
  claim if succeeds { not result.is_empty() }

  var layout: Marks = Map()
  each_row(text, ["label", "x", "y"], row => {
    label = read_name(row, "label")
    if layout.has(label) {
      fail at_line(row.line, "\"{label}\" is already in the layout")
    }

    layout[label] = read_position(row)
  })

  if layout.is_empty() { fail InputError { message: "there are no marks" } }
  layout
}

// Reads the columns plate, label, x and y, and returns each plate's marks in the file's order.
pub fn read_plates(text: Str) -> Map<Text, Marks> {
  var plates = Map<Text, Marks>()
  each_row(text, ["plate", "label", "x", "y"], row => {
    plate = read_name(row, "plate")
    label = read_name(row, "label")
    edit scanned = plates.get_or_insert(plate, Map())
    if scanned.has(label) {
      fail at_line(row.line, "plate \"{plate}\" already has \"{label}\"")
    }

    scanned[label] = read_position(row)
  })

  if plates.is_empty() { fail InputError { message: "there are no marks" } }
  plates
}

// A row's cells, and the name of each one's column.
data Row { line: Int, names: [Text], cells: [Text] }

// This reads the header itself, since `csv.named_reader` is strict about the rows and columns that
// are to be skipped too.
fn each_row(text: Str, columns: [Str], handle: fn(Row) fails InputError) {
  var reader = csv.reader(text, ',')
  header: List<Text> = if next_row(edit reader) { reader.row } else { [] }
  names = header.map(name => unicode.trim(name).lower_ascii())
  for column in columns {
    match names.count(name => name == column) {
      0 => fail InputError { message: "the header row has no column \"{column}\"" }
      1 => {}
      else => fail malformed(reader.line, :duplicate_column)
    }
  }

  while next_row(edit reader) {
    if reader.row.size != names.size { fail malformed(reader.line, :wrong_cell_count) }
    handle(Row { line: reader.line, names, cells: reader.row })
  }
}

// Moves to the next row that isn't empty. A spreadsheet saves an empty one as a line of commas.
fn next_row(edit reader: csv.Reader) -> Bool {
  while (reader.next() catch e { fail malformed(e.line, e.kind) }) {
    // CSV allows this, but then two stray quotes would hide every row between them.
    if reader.row.any(cell => cell.has('\n') or cell.has('\r')) {
      fail at_line(reader.line, "a quoted cell has a line break")
    }

    if not reader.row.all(cell => cell.is_blank()) { return true }
  }

  false
}

fn read_cell(row: Row, column: Str) -> Text {
  at = row.names.find_where(name => name == column) else panic("each_row has checked the header")
  unicode.trim(row.cells[at])
}

fn read_name(row: Row, column: Str) -> Text {
  name = read_cell(row, column)
  if name.is_empty() { fail at_line(row.line, "the {column} is blank") }
  name
}

fn read_position(row: Row) -> Position {
  Position { x: read_coordinate(row, "x"), y: read_coordinate(row, "y") }
}

fn read_coordinate(row: Row, column: Str) -> Coordinate {
  cell = read_cell(row, column)
  if Millimeters.read(cell) is some(number) and Coordinate.of(number) is some(coordinate) {
    return coordinate
  }

  expected = "millimeters from -1000000 to 1000000, with at most 6 decimals"
  fail at_line(row.line, "{column} is \"{cell}\", but has to be {expected}")
}

fn malformed(line: Int, kind: csv.ErrorKind) -> InputError { at_line(line, kind.message().text()) }

fn at_line(line: Int, problem: Str) -> InputError {
  InputError { message: "line {line}: {problem}" }
}
