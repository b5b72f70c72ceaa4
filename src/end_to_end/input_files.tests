// The files that are read, and those that are refused.
import server/scenarios { CommandResult, run_command }
import ../input
import ../job { Setup }
import ../main {
  corners_and_bottom_middle, inset_corners, plain_heading, refusal, shifted, with_files,
}
import ../report

test "a spreadsheet's export is read, and each tie in it goes to the even micron" with scenarios {
  layout = "x,y,label\r\n10,10,BL\r\n6.9e2,10,BR\r\n10,490,TL\r\n"
  columns = "\u{feff}Y, Label ,note,X,PLATE\r"
  rows = [
    `9.9865,BL,"faint, but ""ok""",10.0125,"PMS 286, blue"`,
    `9.986501, BL ,,10.012501, black`,
    `,,,,`,
    `9.9865,BR,,690.0125,"PMS 286, blue"`,
    "",
    `489.986501,TL,,10.012501,black`,
    `489.9865,TL,,10.0125,"PMS 286, blue"`,
    `9.986501,BR,,690.012501,black`,
  ]
  plates = """
    PMS 286, blue: fitted to 3 of 3 marks
      shift x  -12 µm
      shift y  +14 µm
      turn     0.00°
      size     0 µm/m

    black: fitted to 3 of 3 marks
      shift x  -13 µm
      shift y  +13 µm
      turn     0.00°
      size     0 µm/m
    """
  with_files(layout, rows.join("\r\n"), columns, () => {
    expect run_command("marks layout") == CommandResult { stdout: "{plain_heading()}{plates}\n" }
  })
}

test "bad input is refused, with the file's name" with scenarios {
  with_files(corners_and_bottom_middle, "K,BL,0,0\nK,BL,1,1", () => {
    expect run_command("x layout") == refusal("x: no such file or folder")
    expect run_command("marks layout") == refusal(`marks: line 3: plate "K" already has "BL"`)
    expect run_command("layout marks") == refusal(`layout: the header row has no column "plate"`)
    expect run_command("marks layout -t -1").stderr.contains("can't be negative")
    expect run_command("--help").stdout.contains("usage")
  })
}

fn good_rows() -> Text {
  shifted("black", inset_corners) + shifted("cyan", inset_corners, dx: 0.043)
}

test "a label that's repeated with spaces around it is refused, at its line" with scenarios {
  rows = good_rows() + "cyan, BR ,690.05,10\n"
  with_files(inset_corners, rows, () => {
    expect run_command("marks layout") == refusal(`marks: line 10: plate "cyan" already has "BR"`)
  })
}

test "a coordinate with seven decimals is refused, and not rounded" with scenarios {
  expected = "millimeters from -1000000 to 1000000, with at most 6 decimals"
  with_files(inset_corners.replace("TL,10,", "TL,10.0541667,"), good_rows(), () => {
    expect run_command("marks layout")
      == refusal("layout: line 4: x is \"10.0541667\", but has to be {expected}")
  })
}

test "ditto marks on two rows running are refused, and don't swallow a row" with scenarios {
  rows = """
    black,BL,10,10,ok
    black,BR,690,10,"
    black,TR,690.4,490,"
    black,TL,10,490,

    """
  with_files(inset_corners, rows, columns: "plate,label,x,y,note", scene: () => {
    expect run_command("marks layout") == refusal("marks: line 3: a quoted cell has a line break")
  })
}

// Changes one byte of a valid mark list, or cuts the list there.
test "damaged input is refused or reported on" (position: u16, new_byte: u8?) {
  var bytes = copy "plate,label,x,y\nK,BL,0.1,0\nK,\"BR\",700,0\nK,TL,0,5e2\nK,TR,700,500\n".bytes
  index = Int(position) % bytes.size
  if new_byte is some(byte) { bytes[index] = byte } else { bytes.truncate(index) }
  plates = input.read_plates(bytes.utf8_lossy()) catch _ { return }
  setup = Setup(plates, input.read_layout(corners_and_bottom_middle), 50)
  expect report.build(plates, setup).text().starts_with(plain_heading())
}
