// The warnings for dropping half of a plate's marks, or over a quarter of a larger plate's.
import server/scenarios { run_command }
import ../geometry { Millimeters }
import ../main { expect_report, inset_corners, only, plain_heading, shifted, with_files }

test "a plate that loses half its marks gets a warning, and its farthest comes first"
    with scenarios {
  layout = "label,x,y\nA,0,0\nB,700,0\nC,0,500\nD,700,500\nE,350,0\nF,350,500"
  rows = "K,A,0,0\nK,B,700,0\nK,C,0,500\nK,D,702,500\nK,E,350,9\nK,F,348,500\nK,G,1,1"
  plates = """
    K: fitted to 3 of 7 marks
      WARNING  half or more of the marks were dropped, so scan again before you adjust
      shift x  0 µm
      shift y  0 µm
      turn     0.00°
      size     0 µm/m
      dropped  E, 9000 µm from the fit
      dropped  D, 2000 µm from the fit
      dropped  F, 2000 µm from the fit
      ignored  G, which isn't in the layout
    """
  expect_report(layout, rows, 1, plates)
}

test "ignored marks don't count toward the half, and ties in a list go by label" with scenarios {
  layout = "{inset_corners}BC,350,10\nTC,350,490\n"
  rows = shifted("cyan", only(layout, "BL BR TL"), dx: 0.06, dy: -0.025) + """
    cyan,BC,350.96,11.175
    cyan,TC,348.06,489.975
    cyan,TR,690.06,488.475
    cyan,bar,100,5
    cyan,Bl,12,10
    """
  plates = """
    cyan: fitted to 3 of 8 marks
      WARNING  half or more of the marks were dropped, so scan again before you adjust
      shift x  -60 µm
      shift y  +25 µm
      turn     0.00°
      size     0 µm/m
      dropped  TC, 2000 µm from the fit
      dropped  BC, 1500 µm from the fit
      dropped  TR, 1500 µm from the fit
      ignored  Bl, which isn't in the layout
      ignored  bar, which isn't in the layout
    """
  expect_report(layout, rows, 1, plates)
}

test "a larger plate gets a warning if it loses over a quarter of its marks" with scenarios {
  // The marks are a 4 by 4 grid, and all but the smudged ones are shifted alike.
  smudges: Map<Text, Text> = Map.of_pairs([
    ("A1", "0.43,-0.02"),
    ("B3", "480.03,160.48"),
    ("C2", "239.43,319.98"),
    ("D4", "720.03,479.28"),
  ])
  var layout = "label,x,y\n", cyan = "", magenta = ""
  for row, letter in ["A", "B", "C", "D"] {
    for column in 0..4 {
      label = "{letter}{column + 1}"
      (x, y) = (Millimeters(240 * column), Millimeters(160 * row))
      scanned = smudges.get(label) else "{x + 0.03},{y - 0.02}"
      layout.add("{label},{x},{y}\n")
      cyan.add("cyan,{label},{scanned}\n")
      magenta.add("magenta,{label},{if label == "A4" { "720.33,0.28" } else { scanned }}\n")
    }
  }

  plates = """
    cyan: fitted to 12 of 16 marks
      shift x  -30 µm
      shift y  +20 µm
      turn     0.00°
      size     0 µm/m
      dropped  D4, 700 µm from the fit
      dropped  C2, 600 µm from the fit
      dropped  B3, 500 µm from the fit
      dropped  A1, 400 µm from the fit

    magenta: fitted to 11 of 16 marks
      WARNING  over a quarter of the marks were dropped, so check them before you adjust
      shift x  -30 µm
      shift y  +20 µm
      turn     0.00°
      size     0 µm/m
      dropped  D4, 700 µm from the fit
      dropped  C2, 600 µm from the fit
      dropped  B3, 500 µm from the fit
      dropped  A4, 424 µm from the fit
      dropped  A1, 400 µm from the fit
    """
  expect_report(layout, cyan + magenta, 1, plates, heading: plain_heading("360", "240"))
}

test "a stretched sheet that loses 7 of its 15 good marks gets a warning" with scenarios {
  var layout = "label,x,y\n", rows = ""
  for row, letter in ["A", "B", "C"] {
    for column in 0..5 {
      (x, y) = (Millimeters(175 * column), 250 * row)
      layout.add("{letter}{column},{x},{y}\n")
      rows.add("K,{letter}{column},{x + Millimeters.units(62_500 * column)},{y}\n")
    }
  }

  with_files(layout, rows, () => {
    result = run_command("marks layout")
    expect result.stdout.lines()[3..5] == [
      "K: fitted to 8 of 15 marks",
      "  WARNING  over a quarter of the marks were dropped, so check them before you adjust",
    ]
    expect result.exit_code == 1
  })
}
