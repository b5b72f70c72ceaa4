// The warnings for corrections that are too large for a press, and for a key of the wrong size.
import server/scenarios
import ../main {
  corners_and_bottom_middle, corners_and_center, expect_report, key_heading, only, shifted,
  two_rows_of_three,
}

test "a scan in inches gets a warning" with scenarios {
  rows = """
    cyan,BL,0,0
    cyan,BR,27.5591,0
    cyan,TR,27.5591,19.685
    cyan,TL,0,19.685
    """
  plates = """
    cyan: fitted to 4 of 4 marks
      WARNING  the corrections are too large for a press, so check the units, axes and labels
      shift x  +336220 µm
      shift y  +240158 µm
      turn     0.00°
      size     +24399990 µm/m
    """
  expect_report(corners_and_bottom_middle, rows, 1, plates)
}

test "a correction that's printed as just the limit gets no warning" with scenarios {
  layout = corners_and_bottom_middle
  rows = shifted("a", only(layout, "BL BR TR TL"), dx: 10.0005, dy: -10) + """
    b,BL,4.43429,-6.09439
    b,BR,704.32682,6.17115
    b,TR,695.56571,506.09439
    b,TL,-4.32682,493.82885
    c,BL,3.46535,2.47525
    c,BR,696.53465,2.47525
    c,TR,696.53465,497.52475
    c,TL,3.46535,497.52475
    """
  plates = """
    a: fitted to 4 of 4 marks
      shift x  -10000 µm
      shift y  +10000 µm
      turn     0.00°
      size     0 µm/m

    b: fitted to 4 of 4 marks
      shift x  0 µm
      shift y  0 µm
      turn     -1.00°
      size     0 µm/m

    c: fitted to 4 of 4 marks
      shift x  0 µm
      shift y  0 µm
      turn     0.00°
      size     +10000 µm/m
    """
  expect_report(layout, rows, 0, plates)
}

test "a correction that's one step over the limit gets a warning" with scenarios {
  layout = corners_and_bottom_middle
  rows = shifted("a", only(layout, "BL BR TR TL"), dy: 10.001) + """
    b,BL,-4.35235,6.20826
    b,BR,695.53889,-6.13058
    b,TR,704.35235,493.79174
    b,TL,4.46111,506.13058
    c,BL,-3.53571,-2.52551
    c,BR,703.53571,-2.52551
    c,TR,703.53571,502.52551
    c,TL,-3.53571,502.52551
    """
  plates = """
    a: fitted to 4 of 4 marks
      WARNING  the corrections are too large for a press, so check the units, axes and labels
      shift x  0 µm
      shift y  -10001 µm
      turn     0.00°
      size     0 µm/m

    b: fitted to 4 of 4 marks
      WARNING  the corrections are too large for a press, so check the units, axes and labels
      shift x  0 µm
      shift y  0 µm
      turn     +1.01°
      size     0 µm/m

    c: fitted to 4 of 4 marks
      WARNING  the corrections are too large for a press, so check the units, axes and labels
      shift x  0 µm
      shift y  0 µm
      turn     0.00°
      size     -10001 µm/m
    """
  expect_report(layout, rows, 1, plates)
}

test "too large comes after far marks, and before a rival" with scenarios {
  rows = """
    cyan,BL,20,0
    cyan,BM,370.1,0
    cyan,BR,720.2,0
    cyan,TL,20,500
    cyan,TM,370.1,500
    cyan,TR,720.2,500
    magenta,BL,20,0
    magenta,BR,720,0
    magenta,TL,20.4,500
    """
  plates = """
    cyan: fitted to 4 of 6 marks
      WARNING  the corrections are too large for a press, so check the units, axes and labels
      shift x  -20100 µm
      shift y  0 µm
      turn     -0.01°
      size     -141 µm/m
      dropped  BL, 104 µm from the fit
      dropped  TR, 104 µm from the fit

    magenta: fitted to 3 of 3 marks
      WARNING  too few marks agree to drop the far ones, so scan again before you adjust
      shift x  -20134 µm
      shift y  +47 µm
      turn     +0.02°
      size     +189 µm/m
      flagged  BL, 163 µm from the fit
      flagged  TL, 132 µm from the fit
      flagged  BR, 95 µm from the fit
    """
  expect_report(two_rows_of_three, rows, 1, plates)
}

test "with a key, too large goes by the corrections that are printed" with scenarios {
  layout = corners_and_center
  rows = shifted("black", layout, dx: 25)
    + shifted("cyan", layout, dx: 35)
    + shifted("magenta", layout, dx: 14.999)
    + shifted("yellow", layout)
  plates = """
    black: key plate, fitted to 5 of 5 marks

    cyan: fitted to 5 of 5 marks
      shift x  -10000 µm
      shift y  0 µm
      turn     0.00°
      size     0 µm/m
      apart    10000 µm from black
      left     0 µm after the shift and turn
      verdict  shift and turn it

    magenta: fitted to 5 of 5 marks
      WARNING  the corrections are too large for a press, so check the units, axes and labels
      shift x  +10001 µm
      shift y  0 µm
      turn     0.00°
      size     0 µm/m

    yellow: fitted to 5 of 5 marks
      WARNING  the corrections are too large for a press, so check the units, axes and labels
      shift x  +25000 µm
      shift y  0 µm
      turn     0.00°
      size     0 µm/m
    """
  expect_report(layout, rows, 1, plates, "--key black", key_heading("black"))
}

test "a key that's scanned in inches brings a warning to each plate that has none" with scenarios {
  layout = corners_and_center
  rows = """
    black,BL,0,0
    black,BR,27.5591,0
    black,TL,0,19.685
    black,TR,27.5591,19.685
    black,C,13.7795,9.8425
    cyan,BL,0.01,0
    cyan,BR,27.5691,0
    cyan,TL,0.01,19.685
    cyan,TR,27.5691,19.685
    cyan,C,13.7895,9.8425

    """
    + shifted("magenta", layout, dx: 0.1)
    + "yellow,BL,0,0\nyellow,TR,27.5591,19.685"
  plates = """
    black: key plate, fitted to 5 of 5 marks
      WARNING  the scan isn't the layout's size, so check the units

    cyan: fitted to 5 of 5 marks
      WARNING  the key plate has a warning, so check it before you adjust
      shift x  -254 µm
      shift y  0 µm
      turn     0.00°
      size     0 µm/m

    magenta: fitted to 5 of 5 marks
      WARNING  the corrections are too large for a press, so check the units, axes and labels
      shift x  -8542536 µm
      shift y  -6099998 µm
      turn     0.00°
      size     -960630 µm/m

    yellow: unsolvable: fewer than three of its marks are paired with the layout
    """
  expect_report(layout, rows, 1, plates, "--key black", key_heading("black"))
}
