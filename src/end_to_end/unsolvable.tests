// The plates that get a reason in place of corrections.
import server/scenarios { run_command }
import ../main {
  corners_and_bottom_middle, corners_and_center, expect_report, key_heading, only, plain_heading,
  shifted, with_files,
}

test "an unsolvable plate gets its reason, and doesn't stop the others" with scenarios {
  layout = corners_and_bottom_middle
  rows = """
    few,BL,0,0
    few,BR,700,0
    few,XX,0,500
    row,BL,0,0
    row,BC,350,0.004
    row,BR,700,0
    same,BL,0,0
    same,BR,700,0
    same,TL,0,0

    """
    + shifted("good", only(layout, "BL BR TL"))
  plates = """
    few: unsolvable: fewer than three of its marks are paired with the layout
      ignored  XX, which isn't in the layout

    row: unsolvable: its marks all lie on one line in the layout

    same: unsolvable: its marks have fewer than three distinct positions in the scan

    good: fitted to 3 of 3 marks
      shift x  0 µm
      shift y  0 µm
      turn     0.00°
      size     0 µm/m
    """
  expect_report(layout, rows, 1, plates)
}

test "the other reasons for an unsolvable plate are worded too" with scenarios {
  rows = """
    twice,A,0,0
    twice,A2,1,1
    twice,B,700,0
    flat,A,0,0
    flat,B,700,0
    flat,C,350,0
    mirror,A,700,0
    mirror,B,0,0
    mirror,C,700,700
    mirror,D,0,700
    """
  with_files("label,x,y\nA,0,0\nA2,0,0\nB,700,0\nC,0,700\nD,700,700", rows, () => {
    result = run_command("marks layout")
    expect result.exit_code == 1
    expect result.stdout.lines()[3..].filter(line => not line.is_empty()) == [
      "twice: unsolvable: its marks have fewer than three distinct positions in the layout",
      "flat: unsolvable: its marks all lie on one line in the scan",
      "mirror: unsolvable: no turn or size matches its marks, so the scan may be mirrored or mislabeled",
    ]
  })
}

test "a good plate is reported after ones that can't be fitted for other reasons" with scenarios {
  layout = "label,x,y\nBL,0,0\nBL2,0,0\nBR,500,0\nTL,0,500\nTR,500,500\n"
  unsolvable = """
    twice,BL,0,0
    twice,BL2,0.01,0.01
    twice,BR,500,0
    same,BL,0,0
    same,BR,500,0
    same,TL,0,0
    flat,BL,0,0
    flat,BR,500,0
    flat,TL,250,0
    mirror,BL,500,0
    mirror,BR,0,0
    mirror,TL,500,500
    mirror,TR,0,500
    """
  rows = "{unsolvable}\n" + shifted("good", only(layout, "BL BR TL"), dx: 0.02)
  plates = """
    twice: unsolvable: its marks have fewer than three distinct positions in the layout

    same: unsolvable: its marks have fewer than three distinct positions in the scan

    flat: unsolvable: its marks all lie on one line in the scan

    mirror: unsolvable: no turn or size matches its marks, so the scan may be mirrored or mislabeled

    good: fitted to 3 of 3 marks
      shift x  -20 µm
      shift y  0 µm
      turn     0.00°
      size     0 µm/m
    """
  expect_report(layout, rows, 1, plates, heading: plain_heading("250", "250"))
}

test "no plate gets corrections if the key has no fit" with scenarios {
  layout = corners_and_center
  rows = shifted("cyan", layout, dx: 0.1)
    + "cyan,bar,5,5\n"
    + shifted("black", only(layout, "BL C TR"))
    + shifted("yellow", only(layout, "BL TR"))
  plates = """
    cyan: unsolvable: the key plate has no fit
      ignored  bar, which isn't in the layout

    black: unsolvable: its marks all lie on one line in the layout

    yellow: unsolvable: fewer than three of its marks are paired with the layout
    """
  expect_report(layout, rows, 1, plates, "--key black", key_heading("black"))
}
