// These tests run the real main on a simulated machine.
import server/scenarios { CommandResult, run_command, start_command }
import ./geometry { Millimeters }

// Each of these layouts has its center at (350, 250).
const corners_and_center = "label,x,y\nBL,0,0\nBR,700,0\nTL,0,500\nTR,700,500\nC,350,250"
const corners_and_bottom_middle = "label,x,y\nBL,0,0\nBR,700,0\nTR,700,500\nTL,0,500\nBC,350,0\n"
const inset_corners = "label,x,y\nBL,10,10\nBR,690,10\nTL,10,490\nTR,690,490\n"
const two_rows_of_three = "label,x,y\nBL,0,0\nBM,350,0\nBR,700,0\nTL,0,500\nTM,350,500\nTR,700,500"

// Returns the mark list's rows for a plate whose marks all landed (dx, dy) from the layout's.
fn shifted(plate: Str, layout: Str, dx: Millimeters = 0, dy: Millimeters = 0) -> Text {
  var rows = ""
  for line in layout.lines()[1..] {
    [label, x, y] = line.split(',').list() else panic("a layout has three columns")
    rows.add("{plate},{label},{millimeters(x) + dx},{millimeters(y) + dy}\n")
  }

  rows
}

fn millimeters(cell: Str) -> Millimeters { Millimeters.read(cell) else panic("it's a number") }

// Returns the part of the layout that has these labels, which are set apart by spaces.
fn only(layout: Str, labels: Str) -> Text {
  lines = layout.lines().filter(line => labels.words().has(line.cut(',').0))
  "label,x,y\n{lines.join("\n")}"
}

// Runs a test's commands on a machine with the files `layout` and `marks`.
fn with_files(layout: Str, rows: Str, columns: Str = "plate,label,x,y", scene: fn()) {
  marks = "{columns}\n{rows}"
  scenarios.run(main, autostart: false, files: [("layout", layout), ("marks", marks)], scene: scene)
}

fn plain_heading(pivot_x: Str = "350", pivot_y: Str = "250") -> Text {
  """
    Shift each plate, then turn and resize it about x {pivot_x} mm, y {pivot_y} mm.
    A positive turn goes from +x toward +y.


    """
}

fn key_heading(key: Str, pivot_x: Str = "350") -> Text {
  """
    Leave {key} alone. Shift each other plate, then turn and resize it about x {pivot_x} mm, y 250 mm.
    The axes are the layout's, and a positive turn goes from +x toward +y.


    """
}

// Expects just the heading and the plates' sections to be printed.
fn expect_report(
  layout: Str,
  rows: Str,
  exit_code: u8,
  plates: Str,
  options: Str = "",
  heading: Text = plain_heading(),
) {
  with_files(layout, rows, () => {
    expect run_command("marks layout {options}")
      == CommandResult { exit_code, stdout: "{heading}{plates}\n" }
  })
}

fn refusal(message: Str) -> CommandResult {
  CommandResult { exit_code: 2, stderr: "platereg: {message}\n" }
}

test "each plate's corrections are printed" with scenarios {
  // Cyan is shifted. Black is turned by 0.0004 radians and is 0.02% too large.
  rows = """
    cyan,BL,0.12,-0.035
    black,BL,0.03,-0.19
    cyan,BR,700.12,-0.035
    black,BR,700.17,0.09
    cyan,TL,0.12,499.965
    black,TL,-0.17,499.91
    cyan,T1,5,5
    """
  plates = """
    cyan: fitted to 3 of 4 marks
      shift x  -120 µm
      shift y  +35 µm
      turn     0.00°
      size     0 µm/m
      ignored  T1, which isn't in the layout

    black: fitted to 3 of 3 marks
      shift x  0 µm
      shift y  0 µm
      turn     -0.02°
      size     -200 µm/m
    """
  expect_report(corners_and_bottom_middle, rows, 0, plates)
}

test "an unsolvable plate gets its reason, and doesn't stop the others" with scenarios {
  layout = corners_and_bottom_middle
  rows = """
    few,BL,0,0
    few,BR,700,0
    few,XX,0,500
    row,BL,0,0
    row,BC,350,0.004
    row,BR,700,0
    same,BL,0,0
    same,BR,700,0
    same,TL,0,0

    """
    + shifted("good", only(layout, "BL BR TL"))
  plates = """
    few: unsolvable: fewer than three of its marks are paired with the layout
      ignored  XX, which isn't in the layout

    row: unsolvable: its marks all lie on one line in the layout

    same: unsolvable: its marks have fewer than three distinct positions in the scan

    good: fitted to 3 of 3 marks
      shift x  0 µm
      shift y  0 µm
      turn     0.00°
      size     0 µm/m
    """
  expect_report(layout, rows, 1, plates)
}

test "the other reasons for an unsolvable plate are worded too" with scenarios {
  rows = """
    twice,A,0,0
    twice,A2,1,1
    twice,B,700,0
    flat,A,0,0
    flat,B,700,0
    flat,C,350,0
    mirror,A,700,0
    mirror,B,0,0
    mirror,C,700,700
    mirror,D,0,700
    """
  with_files("label,x,y\nA,0,0\nA2,0,0\nB,700,0\nC,0,700\nD,700,700", rows, () => {
    result = run_command("marks layout")
    expect result.exit_code == 1
    expect result.stdout.lines()[3..].filter(line => not line.is_empty()) == [
      "twice: unsolvable: its marks have fewer than three distinct positions in the layout",
      "flat: unsolvable: its marks all lie on one line in the scan",
      "mirror: unsolvable: no turn or size matches its marks, so the scan may be mirrored or mislabeled",
    ]
  })
}

test "a smudged mark is dropped and listed" with scenarios {
  layout = corners_and_bottom_middle
  rows = shifted("K", only(layout, "BL BR TL"), dx: 0.02) + "K,TR,700.32,499.6"
  plates = """
    K: fitted to 3 of 4 marks
      shift x  -20 µm
      shift y  0 µm
      turn     0.00°
      size     0 µm/m
      dropped  TR, 500 µm from the fit
    """
  expect_report(layout, rows, 0, plates)
}

test "a mark may be 50 µm from the fit, unless the tolerance is set" with scenarios {
  // The middle mark pulls the fit a fifth of the way toward itself.
  (x, fitted) = each(("350.0625", 5), ("350.06375", 4))
  layout = corners_and_center
  rows = shifted("K", only(layout, "BL BR TL TR")) + "K,C,{x},250"
  with_files(layout, rows, () => {
    expect run_command("marks layout").stdout.contains("K: fitted to {fitted} of 5 marks")
  })
}

test "a mark that's 81.4997 µm from the fit is listed as 81" with scenarios {
  layout = corners_and_center
  rows = shifted("K", only(layout, "BL BR TL TR")) + "K,C,350.081,250.009011"
  with_files(layout, rows, () => {
    expect run_command("marks layout").stdout.ends_with("  dropped  C, 81 µm from the fit\n")
  })
}

test "far marks that can't be dropped are flagged, with a warning" with scenarios {
  rows = "K,BL,0.4,0\nK,BR,700,0\nK,TL,0,500"
  plates = """
    K: fitted to 3 of 3 marks
      WARNING  too few marks agree to drop the far ones, so scan again before you adjust
      shift x  -100 µm
      shift y  0 µm
      turn     -0.01°
      size     +189 µm/m
      flagged  BL, 200 µm from the fit
      flagged  TL, 163 µm from the fit
    """
  expect_report(corners_and_bottom_middle, rows, 1, plates, "--tolerance 150")
}

test "a plate that loses half its marks gets a warning, and its farthest comes first"
    with scenarios {
  layout = "label,x,y\nA,0,0\nB,700,0\nC,0,500\nD,700,500\nE,350,0\nF,350,500"
  rows = "K,A,0,0\nK,B,700,0\nK,C,0,500\nK,D,702,500\nK,E,350,9\nK,F,348,500\nK,G,1,1"
  plates = """
    K: fitted to 3 of 7 marks
      WARNING  half or more of the marks were dropped, so scan again before you adjust
      shift x  0 µm
      shift y  0 µm
      turn     0.00°
      size     0 µm/m
      dropped  E, 9000 µm from the fit
      dropped  D, 2000 µm from the fit
      dropped  F, 2000 µm from the fit
      ignored  G, which isn't in the layout
    """
  expect_report(layout, rows, 1, plates)
}

test "a stretched sheet gets a warning, whichever corners its labels drop" with scenarios {
  (corner, turn, first, second) = each(("TR", "-0.01", "BL", "TR"), ("A", "+0.01", "BR", "TL"))
  rows = """
    cyan,BL,0,0
    cyan,BM,350.1,0
    cyan,BR,700.2,0
    cyan,TL,0,500
    cyan,TM,350.1,500
    cyan,{corner},700.2,500
    """
  plates = """
    cyan: fitted to 4 of 6 marks
      WARNING  other marks agree nearly as well, so check the dropped ones before you adjust
      shift x  -100 µm
      shift y  0 µm
      turn     {turn}°
      size     -141 µm/m
      dropped  {first}, 104 µm from the fit
      dropped  {second}, 104 µm from the fit
    """
  expect_report(two_rows_of_three.replace("TR", corner), rows, 1, plates)
}

test "other marks that agree get a warning only if they fit nearly as well" with scenarios {
  rows = """
    cyan,BL,0.009,0.036
    cyan,BR,700,0
    cyan,TR,700.116,500
    cyan,TL,0,500
    magenta,BL,-0.032,0.028
    magenta,BR,700,0
    magenta,TR,700.122,500
    magenta,TL,0,500
    """
  plates = """
    cyan: fitted to 3 of 4 marks
      WARNING  other marks agree nearly as well, so check the dropped ones before you adjust
      shift x  -2 µm
      shift y  -9 µm
      turn     0.00°
      size     +16 µm/m
      dropped  TR, 116 µm from the fit

    magenta: fitted to 3 of 4 marks
      shift x  +8 µm
      shift y  -7 µm
      turn     0.00°
      size     -6 µm/m
      dropped  TR, 122 µm from the fit
    """
  expect_report(corners_and_bottom_middle, rows, 1, plates)
}

test "a small smudge among good marks gets no warning" with scenarios {
  rows = "cyan,BL,0.004,-0.003\ncyan,BR,700,0\ncyan,TR,700.12,500\ncyan,TL,0,500"
  plates = """
    cyan: fitted to 3 of 4 marks
      shift x  -1 µm
      shift y  +1 µm
      turn     0.00°
      size     +1 µm/m
      dropped  TR, 120 µm from the fit
    """
  expect_report(corners_and_bottom_middle, rows, 0, plates)
}

test "a larger plate gets a warning if it loses over a quarter of its marks" with scenarios {
  // The marks are a 4 by 4 grid, and all but the smudged ones are shifted alike.
  smudges: Map<Text, Text> = Map.of_pairs([
    ("A1", "0.43,-0.02"),
    ("B3", "480.03,160.48"),
    ("C2", "239.43,319.98"),
    ("D4", "720.03,479.28"),
  ])
  var layout = "label,x,y\n", cyan = "", magenta = ""
  for row, letter in ["A", "B", "C", "D"] {
    for column in 0..4 {
      label = "{letter}{column + 1}"
      (x, y) = (Millimeters(240 * column), Millimeters(160 * row))
      scanned = smudges.get(label) else "{x + 0.03},{y - 0.02}"
      layout.add("{label},{x},{y}\n")
      cyan.add("cyan,{label},{scanned}\n")
      magenta.add("magenta,{label},{if label == "A4" { "720.33,0.28" } else { scanned }}\n")
    }
  }

  plates = """
    cyan: fitted to 12 of 16 marks
      shift x  -30 µm
      shift y  +20 µm
      turn     0.00°
      size     0 µm/m
      dropped  D4, 700 µm from the fit
      dropped  C2, 600 µm from the fit
      dropped  B3, 500 µm from the fit
      dropped  A1, 400 µm from the fit

    magenta: fitted to 11 of 16 marks
      WARNING  over a quarter of the marks were dropped, so check them before you adjust
      shift x  -30 µm
      shift y  +20 µm
      turn     0.00°
      size     0 µm/m
      dropped  D4, 700 µm from the fit
      dropped  C2, 600 µm from the fit
      dropped  B3, 500 µm from the fit
      dropped  A4, 424 µm from the fit
      dropped  A1, 400 µm from the fit
    """
  expect_report(layout, cyan + magenta, 1, plates, heading: plain_heading("360", "240"))
}

test "a stretched sheet that loses 7 of its 15 good marks gets a warning" with scenarios {
  var layout = "label,x,y\n", rows = ""
  for row, letter in ["A", "B", "C"] {
    for column in 0..5 {
      (x, y) = (Millimeters(175 * column), 250 * row)
      layout.add("{letter}{column},{x},{y}\n")
      rows.add("K,{letter}{column},{x + Millimeters.units(62_500 * column)},{y}\n")
    }
  }

  with_files(layout, rows, () => {
    result = run_command("marks layout")
    expect result.stdout.lines()[3..5] == [
      "K: fitted to 8 of 15 marks",
      "  WARNING  over a quarter of the marks were dropped, so check them before you adjust",
    ]
    expect result.exit_code == 1
  })
}

test "a scan in inches gets a warning" with scenarios {
  rows = """
    cyan,BL,0,0
    cyan,BR,27.5591,0
    cyan,TR,27.5591,19.685
    cyan,TL,0,19.685
    """
  plates = """
    cyan: fitted to 4 of 4 marks
      WARNING  the corrections are too large for a press, so check the units, axes and labels
      shift x  +336220 µm
      shift y  +240158 µm
      turn     0.00°
      size     +24399990 µm/m
    """
  expect_report(corners_and_bottom_middle, rows, 1, plates)
}

test "a correction that's printed as just the limit gets no warning" with scenarios {
  layout = corners_and_bottom_middle
  rows = shifted("a", only(layout, "BL BR TR TL"), dx: 10.0005, dy: -10) + """
    b,BL,4.43429,-6.09439
    b,BR,704.32682,6.17115
    b,TR,695.56571,506.09439
    b,TL,-4.32682,493.82885
    c,BL,3.46535,2.47525
    c,BR,696.53465,2.47525
    c,TR,696.53465,497.52475
    c,TL,3.46535,497.52475
    """
  plates = """
    a: fitted to 4 of 4 marks
      shift x  -10000 µm
      shift y  +10000 µm
      turn     0.00°
      size     0 µm/m

    b: fitted to 4 of 4 marks
      shift x  0 µm
      shift y  0 µm
      turn     -1.00°
      size     0 µm/m

    c: fitted to 4 of 4 marks
      shift x  0 µm
      shift y  0 µm
      turn     0.00°
      size     +10000 µm/m
    """
  expect_report(layout, rows, 0, plates)
}

test "a correction that's one step over the limit gets a warning" with scenarios {
  layout = corners_and_bottom_middle
  rows = shifted("a", only(layout, "BL BR TR TL"), dy: 10.001) + """
    b,BL,-4.35235,6.20826
    b,BR,695.53889,-6.13058
    b,TR,704.35235,493.79174
    b,TL,4.46111,506.13058
    c,BL,-3.53571,-2.52551
    c,BR,703.53571,-2.52551
    c,TR,703.53571,502.52551
    c,TL,-3.53571,502.52551
    """
  plates = """
    a: fitted to 4 of 4 marks
      WARNING  the corrections are too large for a press, so check the units, axes and labels
      shift x  0 µm
      shift y  -10001 µm
      turn     0.00°
      size     0 µm/m

    b: fitted to 4 of 4 marks
      WARNING  the corrections are too large for a press, so check the units, axes and labels
      shift x  0 µm
      shift y  0 µm
      turn     +1.01°
      size     0 µm/m

    c: fitted to 4 of 4 marks
      WARNING  the corrections are too large for a press, so check the units, axes and labels
      shift x  0 µm
      shift y  0 µm
      turn     0.00°
      size     -10001 µm/m
    """
  expect_report(layout, rows, 1, plates)
}

test "too large comes after far marks, and before a rival" with scenarios {
  rows = """
    cyan,BL,20,0
    cyan,BM,370.1,0
    cyan,BR,720.2,0
    cyan,TL,20,500
    cyan,TM,370.1,500
    cyan,TR,720.2,500
    magenta,BL,20,0
    magenta,BR,720,0
    magenta,TL,20.4,500
    """
  plates = """
    cyan: fitted to 4 of 6 marks
      WARNING  the corrections are too large for a press, so check the units, axes and labels
      shift x  -20100 µm
      shift y  0 µm
      turn     -0.01°
      size     -141 µm/m
      dropped  BL, 104 µm from the fit
      dropped  TR, 104 µm from the fit

    magenta: fitted to 3 of 3 marks
      WARNING  too few marks agree to drop the far ones, so scan again before you adjust
      shift x  -20134 µm
      shift y  +47 µm
      turn     +0.02°
      size     +189 µm/m
      flagged  BL, 163 µm from the fit
      flagged  TL, 132 µm from the fit
      flagged  BR, 95 µm from the fit
    """
  expect_report(two_rows_of_three, rows, 1, plates)
}

test "a name can't send codes to the terminal" with scenarios {
  rows = "\u{1b}[2J,\"a\u{8}b\",0,0"
  plates = """
    \u{fffd}[2J: unsolvable: fewer than three of its marks are paired with the layout
      ignored  a\u{fffd}b, which isn't in the layout
    """
  expect_report(corners_and_bottom_middle, rows, 1, plates)
}

test "bad input is refused, with the file's name" with scenarios {
  with_files(corners_and_bottom_middle, "K,BL,0,0\nK,BL,1,1", () => {
    expect run_command("x layout") == refusal("x: no such file or folder")
    expect run_command("marks layout") == refusal(`marks: line 3: plate "K" already has "BL"`)
    expect run_command("layout marks") == refusal(`layout: the header row has no column "plate"`)
    expect run_command("marks layout -t -1").stderr.contains("can't be negative")
    expect run_command("--help").stdout.contains("usage")
  })
}

test "ditto marks on two rows running are refused, and don't swallow a row" with scenarios {
  rows = """
    black,BL,10,10,ok
    black,BR,690,10,"
    black,TR,690.4,490,"
    black,TL,10,490,

    """
  with_files(inset_corners, rows, columns: "plate,label,x,y,note", scene: () => {
    expect run_command("marks layout") == refusal("marks: line 3: a quoted cell has a line break")
  })
}

const hand_laid_report = """
  cyan: fitted to 5 of 5 marks
    shift x  -182 µm
    shift y  +119 µm
    turn     -0.03°
    size     -26 µm/m
    apart    434 µm from black
    left     12 µm after the shift and turn
    verdict  shift and turn it

  magenta: fitted to 4 of 5 marks
    shift x  +32 µm
    shift y  -41 µm
    turn     0.00°
    size     +10 µm/m
    apart    56 µm from black
    left     5 µm after the shift and turn
    verdict  in register
    dropped  TR, 386 µm from the fit

  yellow: fitted to 5 of 5 marks
    shift x  -52 µm
    shift y  -93 µm
    turn     +0.02°
    size     -455 µm/m
    apart    327 µm from black
    left     196 µm after the shift and turn
    verdict  the shift and turn won't be enough

  black: key plate, fitted to 5 of 5 marks
  """

test "the other plates are brought to the key" with scenarios {
  rows = """
    cyan,BL,3.505,-2.404
    cyan,BR,703.499,2.846
    cyan,TL,-0.251,497.589
    cyan,TR,699.753,502.845
    cyan,C,351.632,250.22
    magenta,BL,3.172,-2.059
    magenta,BR,703.144,2.831
    magenta,TL,-0.318,497.93
    magenta,TR,699.952,503.058
    magenta,C,351.411,250.375
    yellow,BL,3.006,-2.002
    yellow,BR,703.307,2.64
    yellow,TL,-0.312,498.214
    yellow,TR,699.983,502.866
    yellow,C,351.498,250.434
    black,BL,3.197,-2.104
    black,BR,703.181,2.786
    black,TL,-0.287,497.889
    black,TR,699.69,502.77
    black,C,351.444,250.343
    """
  expect_report(corners_and_center, rows, 0, hand_laid_report, "--key black", key_heading("black"))
}

test "the key may lie anywhere, at any angle" with scenarios {
  rows = """
    cyan,BL,522.404,18.505
    cyan,BR,517.154,718.499
    cyan,TL,22.411,14.749
    cyan,TR,17.155,714.753
    cyan,C,269.78,366.632
    magenta,BL,522.059,18.172
    magenta,BR,517.169,718.144
    magenta,TL,22.07,14.682
    magenta,TR,16.942,714.952
    magenta,C,269.625,366.411
    yellow,BL,522.002,18.006
    yellow,BR,517.36,718.307
    yellow,TL,21.786,14.688
    yellow,TR,17.134,714.983
    yellow,C,269.566,366.498
    black,BL,522.104,18.197
    black,BR,517.214,718.181
    black,TL,22.111,14.713
    black,TR,17.23,714.69
    black,C,269.657,366.444
    """
  expect_report(corners_and_center, rows, 0, hand_laid_report, "-k black", key_heading("black"))
}

test "the key lists its marks, and corrections are rounded only once" with scenarios {
  layout = corners_and_center
  rows = shifted("black", only(layout, "BL TL TR C"), dx: 0.0204, dy: 0.0106)
    + "black,BR,700.4204,0.0106\nblack,bar,5,5\n"
    + shifted("cyan", layout, dx: 0.0329, dy: -0.0029)
    + shifted("magenta", layout, dx: 0.0226, dy: 0.0106)
  plates = """
    black: key plate, fitted to 4 of 6 marks
      dropped  BR, 400 µm from the fit
      ignored  bar, which isn't in the layout

    cyan: fitted to 5 of 5 marks
      shift x  -12 µm
      shift y  +14 µm
      turn     0.00°
      size     0 µm/m
      apart    18 µm from black
      left     1 µm after the shift and turn
      verdict  in register

    magenta: fitted to 5 of 5 marks
      shift x  -2 µm
      shift y  0 µm
      turn     0.00°
      size     0 µm/m
      apart    2 µm from black
      left     0 µm after the shift and turn
      verdict  in register
    """
  expect_report(layout, rows, 0, plates, "--key black", key_heading("black"))
}

test "the verdict goes by the corners of the layout's box, and the register limit" with scenarios {
  layout = "label,x,y\nL,0,250\nR,700,250\nB,350,0\nT,350,500"
  rows = shifted("K", layout)
    + shifted("C", layout, dx: 0.048, dy: 0.064)
    + shifted("M", layout, dx: 0.081)
    + """
      Y,L,0.0349,250
      Y,R,700.1651,250
      Y,B,350.1,-0.0465
      Y,T,350.1,500.0465
      spot,L,-0.0658,250
      spot,R,700.0658,250
      spot,B,350,-0.047
      spot,T,350,500.047
      """
  plates = """
    K: key plate, fitted to 4 of 4 marks

    C: fitted to 4 of 4 marks
      shift x  -48 µm
      shift y  -64 µm
      turn     0.00°
      size     0 µm/m
      apart    80 µm from K
      left     0 µm after the shift and turn
      verdict  in register

    M: fitted to 4 of 4 marks
      shift x  -81 µm
      shift y  0 µm
      turn     0.00°
      size     0 µm/m
      apart    81 µm from K
      left     0 µm after the shift and turn
      verdict  shift and turn it

    Y: fitted to 4 of 4 marks
      shift x  -100 µm
      shift y  0 µm
      turn     0.00°
      size     -186 µm/m
      apart    172 µm from K
      left     80 µm after the shift and turn
      verdict  shift and turn it

    spot: fitted to 4 of 4 marks
      shift x  0 µm
      shift y  0 µm
      turn     0.00°
      size     -188 µm/m
      apart    81 µm from K
      left     81 µm after the shift and turn
      verdict  the shift and turn won't be enough
    """
  expect_report(layout, rows, 0, plates, "--key K --register 80", key_heading("K"))
}

test "the register limit is 100 µm unless it's set, and a tie goes to the even micron"
    with scenarios {
  (dx, options, verdict) = each<(Millimeters, Text, Text)>(
    (0.1005, "", "in register"),
    (0.100501, "", "shift and turn it"),
    (0.1015, "--register 101", "shift and turn it"),
    (0.101499, "--register 101", "in register"),
    (0.0005, "--register 0", "in register"),
    (9, "--register {Int.max_value()}", "in register"),
  )
  three = only(corners_and_bottom_middle, "BL BR TL")
  rows = shifted("K", three) + shifted("C", three, dx)
  with_files(corners_and_bottom_middle, rows, () => {
    result = run_command("marks layout -k K {options}")
    expect result.stdout.ends_with("  verdict  {verdict}\n") and result.exit_code == 0
  })
}

test "a register limit needs a key, and can't be negative" with scenarios {
  (options, problem) = each(
    ("--register 100", "--register needs --key"),
    ("-k K --register -1", "can't be negative"),
    ("-k K --register 0.5", "--register"),
  )
  with_files(corners_and_bottom_middle, "K,BL,0,0", () => {
    result = run_command("marks layout {options}")
    expect result.exit_code == 2 and result.stdout.is_empty() and result.stderr.contains(problem)
  })
}

test "the key's name can't send codes to the terminal" with scenarios {
  rows = ["BL,0,0", "BR,700,0", "TL,0,500"].map(mark => "\u{1b}K,{mark}\nC,{mark}\n")
  with_files(corners_and_bottom_middle, rows.join(""), () => {
    expect run_command("marks layout -k \u{1b}K").stdout.count("\u{fffd}K") == 3
    expect not run_command("marks layout -k \u{1b}C").stderr.contains("\u{1b}")
  })
}

test "with a key, too large goes by the corrections that are printed" with scenarios {
  layout = corners_and_center
  rows = shifted("black", layout, dx: 25)
    + shifted("cyan", layout, dx: 35)
    + shifted("magenta", layout, dx: 14.999)
    + shifted("yellow", layout)
  plates = """
    black: key plate, fitted to 5 of 5 marks

    cyan: fitted to 5 of 5 marks
      shift x  -10000 µm
      shift y  0 µm
      turn     0.00°
      size     0 µm/m
      apart    10000 µm from black
      left     0 µm after the shift and turn
      verdict  shift and turn it

    magenta: fitted to 5 of 5 marks
      WARNING  the corrections are too large for a press, so check the units, axes and labels
      shift x  +10001 µm
      shift y  0 µm
      turn     0.00°
      size     0 µm/m

    yellow: fitted to 5 of 5 marks
      WARNING  the corrections are too large for a press, so check the units, axes and labels
      shift x  +25000 µm
      shift y  0 µm
      turn     0.00°
      size     0 µm/m
    """
  expect_report(layout, rows, 1, plates, "--key black", key_heading("black"))
}

test "a key that's scanned in inches brings a warning to each plate that has none" with scenarios {
  layout = corners_and_center
  rows = """
    black,BL,0,0
    black,BR,27.5591,0
    black,TL,0,19.685
    black,TR,27.5591,19.685
    black,C,13.7795,9.8425
    cyan,BL,0.01,0
    cyan,BR,27.5691,0
    cyan,TL,0.01,19.685
    cyan,TR,27.5691,19.685
    cyan,C,13.7895,9.8425

    """
    + shifted("magenta", layout, dx: 0.1)
    + "yellow,BL,0,0\nyellow,TR,27.5591,19.685"
  plates = """
    black: key plate, fitted to 5 of 5 marks
      WARNING  the scan isn't the layout's size, so check the units

    cyan: fitted to 5 of 5 marks
      WARNING  the key plate has a warning, so check it before you adjust
      shift x  -254 µm
      shift y  0 µm
      turn     0.00°
      size     0 µm/m

    magenta: fitted to 5 of 5 marks
      WARNING  the corrections are too large for a press, so check the units, axes and labels
      shift x  -8542536 µm
      shift y  -6099998 µm
      turn     0.00°
      size     -960630 µm/m

    yellow: unsolvable: fewer than three of its marks are paired with the layout
    """
  expect_report(layout, rows, 1, plates, "--key black", key_heading("black"))
}

test "no plate gets corrections if the key has no fit" with scenarios {
  layout = corners_and_center
  rows = shifted("cyan", layout, dx: 0.1)
    + "cyan,bar,5,5\n"
    + shifted("black", only(layout, "BL C TR"))
    + shifted("yellow", only(layout, "BL TR"))
  plates = """
    cyan: unsolvable: the key plate has no fit
      ignored  bar, which isn't in the layout

    black: unsolvable: its marks all lie on one line in the layout

    yellow: unsolvable: fewer than three of its marks are paired with the layout
    """
  expect_report(layout, rows, 1, plates, "--key black", key_heading("black"))
}

test "the key's name is matched as plate names are" with scenarios {
  with_files(corners_and_bottom_middle, "black,BL,0,0\nblack,BR,700,0\nblack,TL,0,500", () => {
    expect run_command("marks layout --key Black") == refusal(`marks: there's no plate "Black"`)
    expect run_command("marks layout --key=") == refusal(`marks: there's no plate ""`)
    expect run_command("marks layout --key ' black\u{a0}'") == run_command("marks layout -k black")
  })
}

test "with --brief, a plate that's in register takes one line, in its place" with scenarios {
  layout = inset_corners
  rows = shifted("cyan", layout, dx: 0.043)
    + shifted("magenta", layout, dx: -0.3, dy: 0.4)
    + """
      yellow,BL,9.83,9.88
      yellow,BR,690.17,9.88
      yellow,TL,9.83,490.12
      yellow,TR,690.17,490.12

      """
    + shifted("black", layout)
  plates = """
    cyan: in register, 43 µm from black

    magenta: fitted to 4 of 4 marks
      shift x  +300 µm
      shift y  -400 µm
      turn     0.00°
      size     0 µm/m
      apart    500 µm from black
      left     0 µm after the shift and turn
      verdict  shift and turn it

    yellow: fitted to 4 of 4 marks
      shift x  0 µm
      shift y  0 µm
      turn     0.00°
      size     -500 µm/m
      apart    208 µm from black
      left     208 µm after the shift and turn
      verdict  the shift and turn won't be enough

    black: key plate, fitted to 4 of 4 marks
    """
  expect_report(layout, rows, 0, plates, "--key black --brief", key_heading("black"))
}

test "a plate that's just at the register limit gets the short line" with scenarios {
  layout = inset_corners
  rows = shifted("black", layout)
    + shifted("cyan", layout, dx: 0.06, dy: -0.08)
    + shifted("magenta", layout, dx: 0.1005)
    + shifted("yellow", layout, dx: 0.1006)
  plates = """
    black: key plate, fitted to 4 of 4 marks

    cyan: in register, 100 µm from black

    magenta: in register, 100 µm from black

    yellow: fitted to 4 of 4 marks
      shift x  -101 µm
      shift y  0 µm
      turn     0.00°
      size     0 µm/m
      apart    101 µm from black
      left     0 µm after the shift and turn
      verdict  shift and turn it
    """
  expect_report(layout, rows, 0, plates, "-k black -b", key_heading("black"))
}

test "--register moves the limit for the short line" with scenarios {
  layout = inset_corners
  rows = shifted("black", layout)
    + shifted("cyan", layout, dx: 0.024, dy: 0.032)
    + shifted("magenta", layout, dx: 0.043)
  plates = """
    black: key plate, fitted to 4 of 4 marks

    cyan: in register, 40 µm from black

    magenta: fitted to 4 of 4 marks
      shift x  -43 µm
      shift y  0 µm
      turn     0.00°
      size     0 µm/m
      apart    43 µm from black
      left     0 µm after the shift and turn
      verdict  shift and turn it
    """
  expect_report(layout, rows, 0, plates, "-b -k black --register 40", key_heading("black"))
}

test "the heading and the key's section stay, even if all other plates are in register"
    with scenarios {
  rows = """
    cyan,BL,510,17
    cyan,BR,510,697
    cyan,TL,30,17
    cyan,TR,30,697
    PMS 286 C,BL,510,17
    PMS 286 C,BR,510,697
    PMS 286 C,TL,30,17
    PMS 286 C,TR,30,697
    spot varnish,BL,510.034,17.024
    spot varnish,BR,509.966,697.024
    spot varnish,TL,30.034,16.976
    spot varnish,TR,29.966,696.976
    """
  plates = """
    cyan: in register, 0 µm from PMS 286 C

    PMS 286 C: key plate, fitted to 4 of 4 marks

    spot varnish: in register, 42 µm from PMS 286 C
    """
  expect_report(
    inset_corners,
    rows,
    0,
    plates,
    "--brief --key 'PMS 286 C'",
    key_heading("PMS 286 C"),
  )
}

test "no plate gets the short line if the key has a warning" with scenarios {
  rows = """
    black,BL,3.2,5.2
    black,BR,696.8,5.2
    black,TL,3.2,494.8
    black,TR,696.8,494.8
    cyan,BL,3.2,5.2
    cyan,BR,696.8,5.2
    cyan,TL,3.2,494.8
    cyan,TR,696.8,494.8
    """
  plates = """
    black: key plate, fitted to 4 of 4 marks
      WARNING  the scan isn't the layout's size, so check the units

    cyan: fitted to 4 of 4 marks
      WARNING  the key plate has a warning, so check it before you adjust
      shift x  0 µm
      shift y  0 µm
      turn     0.00°
      size     0 µm/m
    """
  expect_report(inset_corners, rows, 1, plates, "-k black -b", key_heading("black"))
}

test "--brief leaves a plate that's unsolvable or has a warning as it is" with scenarios {
  layout = inset_corners
  rows = shifted("black", layout)
    + shifted("cyan", layout, dy: 0.012)
    + shifted("magenta", only(layout, "BL TR"))
    + shifted("yellow", layout, dx: 12)
  plates = """
    black: key plate, fitted to 4 of 4 marks

    cyan: in register, 12 µm from black

    magenta: unsolvable: fewer than three of its marks are paired with the layout

    yellow: fitted to 4 of 4 marks
      WARNING  the corrections are too large for a press, so check the units, axes and labels
      shift x  -12000 µm
      shift y  0 µm
      turn     0.00°
      size     0 µm/m
    """
  expect_report(layout, rows, 1, plates, "-k black -b", key_heading("black"))
}

test "--brief needs a key, takes no value, and is in the help" with scenarios {
  layout = inset_corners
  rows = shifted("black", layout) + shifted("cyan", layout, dx: 0.043)
  (options, problem) = each(
    ("--brief", "--brief needs --key"),
    ("-b", "--brief needs --key"),
    ("-b --register 80", "needs --key"),
    ("-k black --brief=1", "--brief"),
  )
  with_files(layout, rows, () => {
    result = run_command("marks layout {options}")
    expect result.exit_code == 2 and result.stdout.is_empty() and result.stderr.contains(problem)
    expect run_command("--help").stdout.contains("-b, --brief")
  })
}

test "dropped and ignored marks are still listed under the short line" with scenarios {
  layout = corners_and_center
  rows = shifted("black", only(layout, "BL BR TL"))
    + shifted("cyan", only(layout, "BL BR TL C"), dx: 0.02)
    + "cyan,TR,700.42,500\ncyan,bar,5,5\n"
    + shifted("magenta", only(layout, "BL BR TL"), dy: 0.03)
    + "magenta,tr,700,500.03"
  plates = """
    black: key plate, fitted to 3 of 3 marks

    cyan: in register, 20 µm from black
      dropped  TR, 400 µm from the fit
      ignored  bar, which isn't in the layout

    magenta: in register, 30 µm from black
      ignored  tr, which isn't in the layout
    """
  expect_report(layout, rows, 0, plates, "-k black -b", key_heading("black"))
}

test "the short line's names can't send codes to the terminal" with scenarios {
  rows = ["BL,0,0", "BR,700,0", "TL,0,500"].map(mark => "\u{1b}K,{mark}\n\u{1b}C,{mark}\n")
  with_files(corners_and_bottom_middle, rows.join(""), () => {
    stdout = run_command("marks layout -b -k \u{1b}K").stdout
    expect stdout.ends_with("\n\n\u{fffd}C: in register, 0 µm from \u{fffd}K\n")
  })
}

test "a stretched plate that keeps only its lowest marks gets a warning" with scenarios {
  layout = """
    label,x,y
    B1,10,10
    B2,180,10
    B3,350,10
    B4,520,10
    B5,690,10
    S,10,60
    TL,10,490
    TR,690,490
    """
  rows = shifted("black", layout)
    + shifted("cyan", only(layout, "B1 B2 B3 B4 B5"))
    + "cyan,S,10,60.042\ncyan,TL,10,490.4\ncyan,TR,690,490.4"
  plates = """
    black: key plate, fitted to 8 of 8 marks

    cyan: fitted to 6 of 8 marks
      WARNING  the fitted marks span under half of the layout, so check the marks and the layout
      shift x  -7 µm
      shift y  -6 µm
      turn     0.00°
      size     -5 µm/m
      dropped  TR, 403 µm from the fit
      dropped  TL, 382 µm from the fit
    """
  expect_report(layout, rows, 1, plates, "--key black --brief", key_heading("black"))
}

test "a plate with three marks in one corner gets a warning" with scenarios {
  // Both plates are turned alike, and are 330 µm out.
  layout = """
    label,x,y
    BL,10,10
    BR,690,10
    TR,690,490
    TL,10,490
    A,20,10
    B,10,20
    """
  rows = shifted("black", layout) + shifted("cyan", only(layout, "BL A B")) + """
    magenta,BL,10,10
    magenta,BR,690,10.27
    magenta,TR,689.81,490.27
    magenta,TL,9.81,490
    magenta,A,20,10
    magenta,B,10,20
    """
  plates = """
    black: key plate, fitted to 6 of 6 marks

    cyan: fitted to 3 of 3 marks
      WARNING  the fitted marks span under half of the layout, so check the marks and the layout
      shift x  0 µm
      shift y  0 µm
      turn     0.00°
      size     0 µm/m

    magenta: fitted to 6 of 6 marks
      shift x  +95 µm
      shift y  -134 µm
      turn     -0.02°
      size     0 µm/m
      apart    330 µm from black
      left     21 µm after the shift and turn
      verdict  shift and turn it
    """
  expect_report(layout, rows, 1, plates, "--key black --brief", key_heading("black"))
}

test "a mistyped layout mark brings a warning to each plate, and to the key" with scenarios {
  layout = """
    label,x,y
    BL,10,10
    BC,350,10
    BR,690,10
    TL,10,490
    TR,6900,490
    """
  rows = """
    black,BL,10,10
    black,BC,350,10
    black,BR,690,10
    black,TL,10,490
    black,TR,690,490
    cyan,BL,9.966,9.976
    cyan,BC,350,9.976
    cyan,BR,690.034,9.976
    cyan,TL,9.966,490.024
    cyan,TR,690.034,490.024
    """
  plates = """
    black: key plate, fitted to 4 of 5 marks
      WARNING  the fitted marks span under half of the layout, so check the marks and the layout
      dropped  TR, 6210000 µm from the fit

    cyan: fitted to 4 of 5 marks
      WARNING  the fitted marks span under half of the layout, so check the marks and the layout
      shift x  -310 µm
      shift y  0 µm
      turn     0.00°
      size     -100 µm/m
      dropped  TR, 6210621 µm from the fit
    """
  expect_report(
    layout,
    rows,
    1,
    plates,
    "--key black --brief",
    key_heading("black", pivot_x: "3455"),
  )
}

test "marks that span just half of the layout are enough, and too large comes first"
    with scenarios {
  layout = """
    label,x,y
    BL,0,0
    BC,350,0
    BN,349.999,0
    BR,700,0
    ML,0,250
    MN,0,249.999
    TR,700,500
    """
  rows = shifted("half", only(layout, "BL BC ML"), dx: 0.03, dy: -0.02)
    + shifted("narrow", only(layout, "BL BN ML"), dx: 0.03, dy: -0.02)
    + shifted("low", only(layout, "BL BR MN"), dx: 0.03, dy: -0.02)
    + shifted("far", only(layout, "BL BN MN"), dx: 12)
  plates = """
    half: fitted to 3 of 3 marks
      shift x  -30 µm
      shift y  +20 µm
      turn     0.00°
      size     0 µm/m

    narrow: fitted to 3 of 3 marks
      WARNING  the fitted marks span under half of the layout, so check the marks and the layout
      shift x  -30 µm
      shift y  +20 µm
      turn     0.00°
      size     0 µm/m

    low: fitted to 3 of 3 marks
      WARNING  the fitted marks span under half of the layout, so check the marks and the layout
      shift x  -30 µm
      shift y  +20 µm
      turn     0.00°
      size     0 µm/m

    far: fitted to 3 of 3 marks
      WARNING  the corrections are too large for a press, so check the units, axes and labels
      shift x  -12000 µm
      shift y  0 µm
      turn     0.00°
      size     0 µm/m
    """
  expect_report(layout, rows, 1, plates)
}

test "a plate that keeps other rows than the key on stretched paper gets a warning" with scenarios {
  // Eight of cyan's crosses lie on black's, and magenta is 180 µm out.
  layout = """
    label,x,y
    BL,10,10
    BC,350,10
    BR,690,10
    ML,10,250
    MC,350,250
    MR,690,250
    TL,10,490
    TC,350,490
    TR,690,490
    """
  rows = """
    black,BL,10,10
    black,BC,350,10
    black,BR,690,10
    black,ML,10,250.12
    black,MC,350,250.1
    black,MR,690,250.1
    black,TL,10,490.2
    black,TC,350,490.2
    black,TR,690,490.2
    cyan,BL,10,10
    cyan,BC,350,10
    cyan,BR,690,10
    cyan,ML,10,250.08
    cyan,MC,350,250.1
    cyan,MR,690,250.1
    cyan,TL,10,490.2
    cyan,TC,350,490.2
    cyan,TR,690,490.2
    magenta,BL,10,10.18
    magenta,BC,350,10.18
    magenta,BR,690,10.18
    magenta,ML,10,250.26
    magenta,MC,350,250.28
    magenta,MR,690,250.28
    magenta,TL,10,490.38
    magenta,TC,350,490.38
    magenta,TR,690,490.38
    """
  plates = """
    black: key plate, fitted to 6 of 9 marks
      dropped  BL, 138 µm from the fit
      dropped  BC, 131 µm from the fit
      dropped  BR, 128 µm from the fit

    cyan: fitted to 6 of 9 marks
      WARNING  half or more of the marks were dropped here or on the key, so check for stretch
      shift x  0 µm
      shift y  +92 µm
      turn     0.00°
      size     0 µm/m
      dropped  TL, 138 µm from the fit
      dropped  TC, 131 µm from the fit
      dropped  TR, 128 µm from the fit

    magenta: fitted to 6 of 9 marks
      WARNING  half or more of the marks were dropped here or on the key, so check for stretch
      shift x  0 µm
      shift y  -88 µm
      turn     0.00°
      size     0 µm/m
      dropped  TL, 138 µm from the fit
      dropped  TC, 131 µm from the fit
      dropped  TR, 128 µm from the fit
    """
  expect_report(layout, rows, 1, plates, "--key black --brief", key_heading("black"))
}

test "a plate that loses just half of its shared marks gets a warning, and each counts once"
    with scenarios {
  layout = """
    label,x,y
    BL,10,10
    BC,350,10
    BR,690,10
    TL,10,490
    TC,350,490
    TR,690,490
    """
  rows = shifted("black", only(layout, "BL BR TL TC TR"))
    + "black,BC,350.4,10\n"
    + shifted("cyan", only(layout, "BL BC BR TL TR"), dx: 0.03, dy: -0.04)
    + "cyan,TC,350.03,490.43\ncyan,bar,100,5\n"
    + shifted("magenta", only(layout, "BL BC TC TR"), dx: 0.03, dy: -0.04)
    + "magenta,BR,690.03,9.36\nmagenta,TL,10.53,489.96\n"
    + shifted("yellow", only(layout, "BL BR TL TC"), dx: 0.03, dy: -0.04)
    + "yellow,BC,350.03,10.26\nyellow,TR,689.33,489.96"
  plates = """
    black: key plate, fitted to 5 of 6 marks
      dropped  BC, 400 µm from the fit

    cyan: in register, 50 µm from black
      dropped  TC, 470 µm from the fit
      ignored  bar, which isn't in the layout

    magenta: fitted to 4 of 6 marks
      WARNING  half or more of the marks were dropped here or on the key, so check for stretch
      shift x  -30 µm
      shift y  +40 µm
      turn     0.00°
      size     0 µm/m
      dropped  BR, 600 µm from the fit
      dropped  TL, 500 µm from the fit

    yellow: in register, 50 µm from black
      dropped  TR, 700 µm from the fit
      dropped  BC, 300 µm from the fit
    """
  expect_report(layout, rows, 1, plates, "--key black --brief", key_heading("black"))
}

test "only the labels that a plate shares with the key can bring a warning for stretch"
    with scenarios {
  layout = """
    label,x,y
    KBL,10,10
    KBR,690,10
    KTR,690,490
    KTL,10,490
    KC,350,250
    CBL,15,10
    CBR,695,10
    CTR,695,490
    CTL,15,490
    """
  rows = shifted("black", only(layout, "KBL KBR KTR KTL"))
    + "black,KC,350.4,250\n"
    + shifted("cyan", only(layout, "CBL CBR CTR CTL"), dx: 0.02)
    + shifted("spot", only(layout, "KBL KBR KTL"), dy: 0.01)
  plates = """
    black: key plate, fitted to 4 of 5 marks
      dropped  KC, 400 µm from the fit

    cyan: in register, 20 µm from black

    spot: in register, 10 µm from black
    """
  expect_report(
    layout,
    rows,
    0,
    plates,
    "--key black --brief",
    key_heading("black", pivot_x: "352.5"),
  )
}

// Changes one byte of a valid mark list, or cuts the list there.
test "damaged input is refused or reported on" (position: u16, new_byte: u8?) {
  var bytes = copy "plate,label,x,y\nK,BL,0.1,0\nK,\"BR\",700,0\nK,TL,0,5e2\nK,TR,700,500\n".bytes
  index = Int(position) % bytes.size
  if new_byte is some(byte) { bytes[index] = byte } else { bytes.truncate(index) }
  plates = input.read_plates(bytes.utf8_lossy()) catch _ { return }
  expect report.build(plates, input.read_layout(corners_and_bottom_middle), 50)
    .text()
    .starts_with(plain_heading())
}

test "a reader that goes away ends the tool with 141" with scenarios {
  with_files(corners_and_bottom_middle, "K,BL,0,0", () => {
    process = start_command("marks layout")
    process.close_output()
    expect process.wait_for_exit(1m) == 141
  })
}
