// Which marks are far from the fit, and how they're listed.
import server/scenarios { run_command }
import ../main {
  corners_and_bottom_middle, corners_and_center, expect_report, inset_corners, only, shifted,
  with_files,
}

test "a smudged mark is dropped and listed" with scenarios {
  layout = corners_and_bottom_middle
  rows = shifted("K", only(layout, "BL BR TL"), dx: 0.02) + "K,TR,700.32,499.6"
  plates = """
    K: fitted to 3 of 4 marks
      shift x  -20 µm
      shift y  0 µm
      turn     0.00°
      size     0 µm/m
      dropped  TR, 500 µm from the fit
    """
  expect_report(layout, rows, 0, plates)
}

test "a mark may be 50 µm from the fit, unless the tolerance is set" with scenarios {
  // The middle mark pulls the fit a fifth of the way toward itself.
  (x, fitted) = each(("350.0625", 5), ("350.06375", 4))
  layout = corners_and_center
  rows = shifted("K", only(layout, "BL BR TL TR")) + "K,C,{x},250"
  with_files(layout, rows, () => {
    expect run_command("marks layout").stdout.contains("K: fitted to {fitted} of 5 marks")
  })
}

test "--tolerance goes by the rounded distance, so a tie at 30.5 µm is near" with scenarios {
  // The middle mark pulls the fit a fifth of the way toward itself.
  rows = shifted("cyan", inset_corners)
    + "cyan,C,350.038125,250\n"
    + shifted("magenta", inset_corners)
    + "magenta,C,350.0382,250"
  plates = """
    cyan: fitted to 5 of 5 marks
      shift x  -8 µm
      shift y  0 µm
      turn     0.00°
      size     0 µm/m

    magenta: fitted to 4 of 5 marks
      shift x  0 µm
      shift y  0 µm
      turn     0.00°
      size     0 µm/m
      dropped  C, 38 µm from the fit
    """
  expect_report("{inset_corners}C,350,250\n", rows, 0, plates, "--tolerance 30")
}

test "a mark that's 81.4997 µm from the fit is listed as 81" with scenarios {
  layout = corners_and_center
  rows = shifted("K", only(layout, "BL BR TL TR")) + "K,C,350.081,250.009011"
  with_files(layout, rows, () => {
    expect run_command("marks layout").stdout.ends_with("  dropped  C, 81 µm from the fit\n")
  })
}

test "far marks that can't be dropped are flagged, with a warning" with scenarios {
  rows = "K,BL,0.4,0\nK,BR,700,0\nK,TL,0,500"
  plates = """
    K: fitted to 3 of 3 marks
      WARNING  too few marks agree to drop the far ones, so scan again before you adjust
      shift x  -100 µm
      shift y  0 µm
      turn     -0.01°
      size     +189 µm/m
      flagged  BL, 200 µm from the fit
      flagged  TL, 163 µm from the fit
    """
  expect_report(corners_and_bottom_middle, rows, 1, plates, "--tolerance 150")
}
