// The corrections that are printed for each plate, without a key.
import server/scenarios
import ../main { corners_and_bottom_middle, expect_report }

test "each plate's corrections are printed" with scenarios {
  // Cyan is shifted. Black is turned by 0.0004 radians and is 0.02% too large.
  rows = """
    cyan,BL,0.12,-0.035
    black,BL,0.03,-0.19
    cyan,BR,700.12,-0.035
    black,BR,700.17,0.09
    cyan,TL,0.12,499.965
    black,TL,-0.17,499.91
    cyan,T1,5,5
    """
  plates = """
    cyan: fitted to 3 of 4 marks
      shift x  -120 µm
      shift y  +35 µm
      turn     0.00°
      size     0 µm/m
      ignored  T1, which isn't in the layout

    black: fitted to 3 of 3 marks
      shift x  0 µm
      shift y  0 µm
      turn     -0.02°
      size     -200 µm/m
    """
  expect_report(corners_and_bottom_middle, rows, 0, plates)
}
