import random
import ./samples { at }

fn layout_error(text: Str) -> Text {
  _ = read_layout(text) catch e { return e.message }
  "accepted"
}

fn plates_error(text: Str) -> Text {
  _ = read_plates(text) catch e { return e.message }
  "accepted"
}

test "a spreadsheet's export is read, with its columns in any order" {
  layout =
    read_layout("\u{feff}Y, Label ,x,note\r\n2.5, TL ,-1,\"a, b\"\r\n\r\n,,,\r\n0,BR,1e2,\r\n")
  expect layout == Map.of_pairs([("TL", at(-1, 2.5)), ("BR", at(100, 0))])
}

test "other columns may share a name, and an empty row may be anywhere and of any length" {
  text = each(
    "label,x,unit,y,unit\nA,1,mm,2,mm\n",
    ",,\nlabel,x,y\nA,1,2\n",
    "label,x,y\nA,1,2\n \n",
    "label,x,y\n,\nA,1,2\n",
  )
  expect read_layout(text) == Map.of_pairs([("A", at(1, 2))])
}

// Writes the rows with their columns shuffled, among other columns and empty rows.
fn cluttered(rows: [List<Text>], edit rng: random.Rng) -> Text {
  fillers: List<Text> = ["", " ", "unit", "Unit", "x2", "7", "\"a, b\""]
  blanks: List<Text> = ["", " ", "\t", "\u{a0}", "\"\""]
  var order = List.filled_by(rows[0].size + rng.below(4), i => i)
  rng.shuffle(edit order)

  var lines = List<Text>()
  for row in rows {
    var cells = List<Text>()
    for i in order { cells.push(row.get(i) else fillers[rng.below(fillers.size)]) }
    lines.push(cells.join(","))
  }

  for _ in 0..rng.below(4) {
    empty_row = List.filled_by(1 + rng.below(8), _ => blanks[rng.below(blanks.size)]).join(",")
    lines.insert(rng.below(lines.size + 1), empty_row)
  }

  lines.join("\n")
}

test "other columns and empty rows never change what's read" (seed: u32) {
  var rng = random.new(seed)
  rows: List<List<Text>> = [
    ["plate", "label", "x", "y"],
    ["K", "a", "1", "2"],
    ["K", "b", "3", "4"],
  ]
  text = cluttered(rows, edit rng)
  expected: Marks = Map.of_pairs([("a", at(1, 2)), ("b", at(3, 4))])
  expect read_layout(text) == expected
  expect read_plates(text) == Map.of_pairs([("K", expected)])
}

// Lines that each look like a mark or an empty row, with quotes in any of their free cells.
test "each line that isn't an empty row is read as one mark, or the file is refused" (seed: u32) {
  var rng = random.new(seed)
  notes: List<Text> = ["", "ok", "\"a, b\"", "\"\"", "\"", "\"", "\"a", "b\"", "\"\"\""]
  for _ in 0..50 {
    var text = "plate,label,x,y,{notes[rng.below(notes.size)]}", expected: Marks = Map()
    for i in 0..=rng.below(4) {
      text.add(["\n", "\r\n", "\n\n", "\n,,\n", "\r"][rng.below(5)])
      text.add("K,m{i},{i},7,{notes[rng.below(notes.size)]}")
      expected["m{i}"] = at(Millimeters(i), 7)
    }

    if layout_error(text) == "accepted" { expect read_layout(text) == expected }
    if plates_error(text) == "accepted" {
      expect read_plates(text) == Map.of_pairs([("K", expected)])
    }
  }
}

test "a line break in any cell is refused, at the line where its row begins" {
  (template, line) = each(
    ("plate,label,x,y,\"no~te\"\nK,a,1,2,", 1),
    ("\n\"~\"\nplate,label,x,y\nK,a,1,2", 2),
    ("plate,label,x,y\n\"K~\",a,1,2", 2),
    ("plate,label,x,y\nK,\"a~b\",1,2", 2),
    ("plate,label,x,y\nK,a,\"~1\",2", 2),
    ("plate,label,x,y,note\r\n\r\nK,a,1,2,\"b~c~d\"", 3),
    ("plate,label,x,y\nK,a,1,2\n,\"~\",,", 3),
    ("plate,label,x,y\nK,a,1,2\nK,\"b~\"", 3),
  )
  text = template.replace("~", each("\n", "\r\n", "\r"))
  expect layout_error(text) == "line {line}: a quoted cell has a line break"
  expect plates_error(text) == "line {line}: a quoted cell has a line break"
}

test "a column that's needed can't be there twice" {
  header = each("label,x,y,x", "label,x,y, Y", "LABEL,x,y,label")
  expect layout_error("{header}\na,1,2,3") == "line 1: two columns have the same name"
}

test "marks are grouped by plate, in the order that the plates first appear" {
  plates = read_plates("plate,label,x,y\nyellow,a,1,2\ncyan,a,3,4\nyellow,b,5,6")
  expect plates.keys() == ["yellow", "cyan"]
  expect plates.get("yellow") == Map.of_pairs([("a", at(1, 2)), ("b", at(5, 6))])
  expect plates.get("cyan") == Map.of_pairs([("a", at(3, 4))])
}

test "any coordinate is read back exactly" (position: Position) {
  expect read_layout("label,x,y\na,{position.x},{position.y}").get("a") == position
}

test "a label can't be used twice" {
  expect layout_error("label,x,y\na,1,2\n\n a,3,4") == `line 4: "a" is already in the layout`
  expect plates_error("plate,label,x,y\nK,a,1,2\nK,a,1,2") == `line 3: plate "K" already has "a"`
}

test "a coordinate that can't be held exactly is refused" {
  cell = each("", "12mm", "NaN", "inf", "0.0000001", "1000000.000001", "-1e999")
  expect layout_error("label,x,y\na,1,{cell}")
    == "line 2: y is \"{cell}\", but has to be millimeters from -1000000 to 1000000, with at most 6 decimals"
}

test "a damaged file is refused" {
  expect layout_error("") == `the header row has no column "label"`
  expect plates_error("label,x,y\na,1,2") == `the header row has no column "plate"`
  expect layout_error("label,x,y\n") == "there are no marks"
  expect plates_error("plate,label,x,y\n") == "there are no marks"
  expect plates_error("plate,label,x,y\n ,a,1,2") == "line 2: the plate is blank"
  expect layout_error("label,x,y\n{each("a,1,5,2", "a,1")}")
    == "line 2: a row has a different number of cells than the header"
  expect layout_error("label,x,y\na,1,2\n\"b,3,4") == "line 3: a quote isn't closed"
}
