import ./samples { at }

fn layout_error(text: Str) -> Text {
  _ = read_layout(text) catch e { return e.message }
  "accepted"
}

fn plates_error(text: Str) -> Text {
  _ = read_plates(text) catch e { return e.message }
  "accepted"
}

test "a spreadsheet's export is read, with its columns in any order" {
  layout =
    read_layout("\u{feff}Y, Label ,x,note\r\n2.5, TL ,-1,\"a, b\"\r\n\r\n,,,\r\n0,BR,1e2,\r\n")
  expect layout == Map.of_pairs([("TL", at(-1, 2.5)), ("BR", at(100, 0))])
}

test "other columns may share a name, and an empty row may be anywhere and of any length" {
  text = each(
    "label,x,unit,y,unit\nA,1,mm,2,mm\n",
    ",,\nlabel,x,y\nA,1,2\n",
    "label,x,y\nA,1,2\n \n",
    "label,x,y\n,\nA,1,2\n",
  )
  expect read_layout(text) == Map.of_pairs([("A", at(1, 2))])
}

test "marks are grouped by plate, in the order that the plates first appear" {
  plates = read_plates("plate,label,x,y\nyellow,a,1,2\ncyan,a,3,4\nyellow,b,5,6")
  expect plates.keys() == ["yellow", "cyan"]
  expect plates.get("yellow") == Map.of_pairs([("a", at(1, 2)), ("b", at(5, 6))])
  expect plates.get("cyan") == Map.of_pairs([("a", at(3, 4))])
}

test "any coordinate is read back exactly" (position: Position) {
  expect read_layout("label,x,y\na,{position.x},{position.y}").get("a") == position
}

test "a label can't be used twice" {
  expect layout_error("label,x,y\na,1,2\n\n a,3,4") == `line 4: "a" is already in the layout`
  expect plates_error("plate,label,x,y\nK,a,1,2\nK,a,1,2") == `line 3: plate "K" already has "a"`
}

test "a coordinate that can't be held exactly is refused" {
  cell = each("", "12mm", "NaN", "inf", "0.0000001", "1000000.000001", "-1e999")
  expect layout_error("label,x,y\na,1,{cell}")
    == "line 2: y is \"{cell}\", but has to be millimeters from -1000000 to 1000000, with at most 6 decimals"
}

test "a damaged file is refused" {
  expect layout_error("") == `the header row has no column "label"`
  expect plates_error("label,x,y\na,1,2") == `the header row has no column "plate"`
  expect layout_error("label,x,y\n") == "there are no marks"
  expect plates_error("plate,label,x,y\n") == "there are no marks"
  expect plates_error("plate,label,x,y\n ,a,1,2") == "line 2: the plate is blank"
  expect layout_error("label,x,y\na,1,5,2")
    == "line 2: a row has a different number of cells than the header"
}
