// The files that are read, and those that are refused.
import server/scenarios { run_command }
import ../input
import ../main { corners_and_bottom_middle, inset_corners, plain_heading, refusal, with_files }
import ../report

test "bad input is refused, with the file's name" with scenarios {
  with_files(corners_and_bottom_middle, "K,BL,0,0\nK,BL,1,1", () => {
    expect run_command("x layout") == refusal("x: no such file or folder")
    expect run_command("marks layout") == refusal(`marks: line 3: plate "K" already has "BL"`)
    expect run_command("layout marks") == refusal(`layout: the header row has no column "plate"`)
    expect run_command("marks layout -t -1").stderr.contains("can't be negative")
    expect run_command("--help").stdout.contains("usage")
  })
}

test "ditto marks on two rows running are refused, and don't swallow a row" with scenarios {
  rows = """
    black,BL,10,10,ok
    black,BR,690,10,"
    black,TR,690.4,490,"
    black,TL,10,490,

    """
  with_files(inset_corners, rows, columns: "plate,label,x,y,note", scene: () => {
    expect run_command("marks layout") == refusal("marks: line 3: a quoted cell has a line break")
  })
}

// Changes one byte of a valid mark list, or cuts the list there.
test "damaged input is refused or reported on" (position: u16, new_byte: u8?) {
  var bytes = copy "plate,label,x,y\nK,BL,0.1,0\nK,\"BR\",700,0\nK,TL,0,5e2\nK,TR,700,500\n".bytes
  index = Int(position) % bytes.size
  if new_byte is some(byte) { bytes[index] = byte } else { bytes.truncate(index) }
  plates = input.read_plates(bytes.utf8_lossy()) catch _ { return }
  expect report.build(plates, input.read_layout(corners_and_bottom_middle), 50)
    .text()
    .starts_with(plain_heading())
}
