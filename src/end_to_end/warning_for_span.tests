// The warning that the fitted marks span under half of the layout.
import server/scenarios
import ../main { expect_report, key_heading, only, shifted }

test "marks that span just half of the layout are enough, and too large comes first"
    with scenarios {
  layout = """
    label,x,y
    BL,0,0
    BC,350,0
    BN,349.999,0
    BR,700,0
    ML,0,250
    MN,0,249.999
    TR,700,500
    """
  rows = shifted("half", only(layout, "BL BC ML"), dx: 0.03, dy: -0.02)
    + shifted("narrow", only(layout, "BL BN ML"), dx: 0.03, dy: -0.02)
    + shifted("low", only(layout, "BL BR MN"), dx: 0.03, dy: -0.02)
    + shifted("far", only(layout, "BL BN MN"), dx: 12)
  plates = """
    half: fitted to 3 of 3 marks
      shift x  -30 µm
      shift y  +20 µm
      turn     0.00°
      size     0 µm/m

    narrow: fitted to 3 of 3 marks
      WARNING  the fitted marks span under half of the layout, so check the marks and the layout
      shift x  -30 µm
      shift y  +20 µm
      turn     0.00°
      size     0 µm/m

    low: fitted to 3 of 3 marks
      WARNING  the fitted marks span under half of the layout, so check the marks and the layout
      shift x  -30 µm
      shift y  +20 µm
      turn     0.00°
      size     0 µm/m

    far: fitted to 3 of 3 marks
      WARNING  the corrections are too large for a press, so check the units, axes and labels
      shift x  -12000 µm
      shift y  0 µm
      turn     0.00°
      size     0 µm/m
    """
  expect_report(layout, rows, 1, plates)
}

test "a stretched plate that keeps only its lowest marks gets a warning" with scenarios {
  layout = """
    label,x,y
    B1,10,10
    B2,180,10
    B3,350,10
    B4,520,10
    B5,690,10
    S,10,60
    TL,10,490
    TR,690,490
    """
  rows = shifted("black", layout)
    + shifted("cyan", only(layout, "B1 B2 B3 B4 B5"))
    + "cyan,S,10,60.042\ncyan,TL,10,490.4\ncyan,TR,690,490.4"
  plates = """
    black: key plate, fitted to 8 of 8 marks

    cyan: fitted to 6 of 8 marks
      WARNING  the fitted marks span under half of the layout, so check the marks and the layout
      shift x  -7 µm
      shift y  -6 µm
      turn     0.00°
      size     -5 µm/m
      dropped  TR, 403 µm from the fit
      dropped  TL, 382 µm from the fit
    """
  expect_report(layout, rows, 1, plates, "--key black --brief", key_heading("black"))
}

test "a plate with three marks in one corner gets a warning" with scenarios {
  // Both plates are turned alike, and are 330 µm out.
  layout = """
    label,x,y
    BL,10,10
    BR,690,10
    TR,690,490
    TL,10,490
    A,20,10
    B,10,20
    """
  rows = shifted("black", layout) + shifted("cyan", only(layout, "BL A B")) + """
    magenta,BL,10,10
    magenta,BR,690,10.27
    magenta,TR,689.81,490.27
    magenta,TL,9.81,490
    magenta,A,20,10
    magenta,B,10,20
    """
  plates = """
    black: key plate, fitted to 6 of 6 marks

    cyan: fitted to 3 of 3 marks
      WARNING  the fitted marks span under half of the layout, so check the marks and the layout
      shift x  0 µm
      shift y  0 µm
      turn     0.00°
      size     0 µm/m

    magenta: fitted to 6 of 6 marks
      shift x  +95 µm
      shift y  -134 µm
      turn     -0.02°
      size     0 µm/m
      apart    330 µm from black
      left     21 µm after the shift and turn
      verdict  shift and turn it
    """
  expect_report(layout, rows, 1, plates, "--key black --brief", key_heading("black"))
}

test "a mistyped layout mark brings a warning to each plate, and to the key" with scenarios {
  layout = """
    label,x,y
    BL,10,10
    BC,350,10
    BR,690,10
    TL,10,490
    TR,6900,490
    """
  rows = """
    black,BL,10,10
    black,BC,350,10
    black,BR,690,10
    black,TL,10,490
    black,TR,690,490
    cyan,BL,9.966,9.976
    cyan,BC,350,9.976
    cyan,BR,690.034,9.976
    cyan,TL,9.966,490.024
    cyan,TR,690.034,490.024
    """
  plates = """
    black: key plate, fitted to 4 of 5 marks
      WARNING  the fitted marks span under half of the layout, so check the marks and the layout
      dropped  TR, 6210000 µm from the fit

    cyan: fitted to 4 of 5 marks
      WARNING  the fitted marks span under half of the layout, so check the marks and the layout
      shift x  -310 µm
      shift y  0 µm
      turn     0.00°
      size     -100 µm/m
      dropped  TR, 6210621 µm from the fit
    """
  expect_report(
    layout,
    rows,
    1,
    plates,
    "--key black --brief",
    key_heading("black", pivot_x: "3455"),
  )
}
