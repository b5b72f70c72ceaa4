// The warning that other marks agree nearly as well.
import server/scenarios
import ../main { corners_and_bottom_middle, expect_report, two_rows_of_three }

test "a stretched sheet gets a warning, whichever corners its labels drop" with scenarios {
  (corner, turn, first, second) = each(("TR", "-0.01", "BL", "TR"), ("A", "+0.01", "BR", "TL"))
  rows = """
    cyan,BL,0,0
    cyan,BM,350.1,0
    cyan,BR,700.2,0
    cyan,TL,0,500
    cyan,TM,350.1,500
    cyan,{corner},700.2,500
    """
  plates = """
    cyan: fitted to 4 of 6 marks
      WARNING  other marks agree nearly as well, so check the dropped ones before you adjust
      shift x  -100 µm
      shift y  0 µm
      turn     {turn}°
      size     -141 µm/m
      dropped  {first}, 104 µm from the fit
      dropped  {second}, 104 µm from the fit
    """
  expect_report(two_rows_of_three.replace("TR", corner), rows, 1, plates)
}

test "other marks that agree get a warning only if they fit nearly as well" with scenarios {
  rows = """
    cyan,BL,0.009,0.036
    cyan,BR,700,0
    cyan,TR,700.116,500
    cyan,TL,0,500
    magenta,BL,-0.032,0.028
    magenta,BR,700,0
    magenta,TR,700.122,500
    magenta,TL,0,500
    """
  plates = """
    cyan: fitted to 3 of 4 marks
      WARNING  other marks agree nearly as well, so check the dropped ones before you adjust
      shift x  -2 µm
      shift y  -9 µm
      turn     0.00°
      size     +16 µm/m
      dropped  TR, 116 µm from the fit

    magenta: fitted to 3 of 4 marks
      shift x  +8 µm
      shift y  -7 µm
      turn     0.00°
      size     -6 µm/m
      dropped  TR, 122 µm from the fit
    """
  expect_report(corners_and_bottom_middle, rows, 1, plates)
}

test "a small smudge among good marks gets no warning" with scenarios {
  rows = "cyan,BL,0.004,-0.003\ncyan,BR,700,0\ncyan,TR,700.12,500\ncyan,TL,0,500"
  plates = """
    cyan: fitted to 3 of 4 marks
      shift x  -1 µm
      shift y  +1 µm
      turn     0.00°
      size     +1 µm/m
      dropped  TR, 120 µm from the fit
    """
  expect_report(corners_and_bottom_middle, rows, 0, plates)
}
