// The warning that half or more of the marks shared with the key were dropped from either plate.
import server/scenarios
import ../main { expect_report, key_heading, only, shifted }

test "a plate that keeps other rows than the key on stretched paper gets a warning" with scenarios {
  // Eight of cyan's crosses lie on black's, and magenta is 180 µm out.
  layout = """
    label,x,y
    BL,10,10
    BC,350,10
    BR,690,10
    ML,10,250
    MC,350,250
    MR,690,250
    TL,10,490
    TC,350,490
    TR,690,490
    """
  rows = """
    black,BL,10,10
    black,BC,350,10
    black,BR,690,10
    black,ML,10,250.12
    black,MC,350,250.1
    black,MR,690,250.1
    black,TL,10,490.2
    black,TC,350,490.2
    black,TR,690,490.2
    cyan,BL,10,10
    cyan,BC,350,10
    cyan,BR,690,10
    cyan,ML,10,250.08
    cyan,MC,350,250.1
    cyan,MR,690,250.1
    cyan,TL,10,490.2
    cyan,TC,350,490.2
    cyan,TR,690,490.2
    magenta,BL,10,10.18
    magenta,BC,350,10.18
    magenta,BR,690,10.18
    magenta,ML,10,250.26
    magenta,MC,350,250.28
    magenta,MR,690,250.28
    magenta,TL,10,490.38
    magenta,TC,350,490.38
    magenta,TR,690,490.38
    """
  plates = """
    black: key plate, fitted to 6 of 9 marks
      dropped  BL, 138 µm from the fit
      dropped  BC, 131 µm from the fit
      dropped  BR, 128 µm from the fit

    cyan: fitted to 6 of 9 marks
      WARNING  half or more of the marks were dropped here or on the key, so check for stretch
      shift x  0 µm
      shift y  +92 µm
      turn     0.00°
      size     0 µm/m
      dropped  TL, 138 µm from the fit
      dropped  TC, 131 µm from the fit
      dropped  TR, 128 µm from the fit

    magenta: fitted to 6 of 9 marks
      WARNING  half or more of the marks were dropped here or on the key, so check for stretch
      shift x  0 µm
      shift y  -88 µm
      turn     0.00°
      size     0 µm/m
      dropped  TL, 138 µm from the fit
      dropped  TC, 131 µm from the fit
      dropped  TR, 128 µm from the fit
    """
  expect_report(layout, rows, 1, plates, "--key black --brief", key_heading("black"))
}

test "a plate that loses just half of its shared marks gets a warning, and each counts once"
    with scenarios {
  layout = """
    label,x,y
    BL,10,10
    BC,350,10
    BR,690,10
    TL,10,490
    TC,350,490
    TR,690,490
    """
  rows = shifted("black", only(layout, "BL BR TL TC TR"))
    + "black,BC,350.4,10\n"
    + shifted("cyan", only(layout, "BL BC BR TL TR"), dx: 0.03, dy: -0.04)
    + "cyan,TC,350.03,490.43\ncyan,bar,100,5\n"
    + shifted("magenta", only(layout, "BL BC TC TR"), dx: 0.03, dy: -0.04)
    + "magenta,BR,690.03,9.36\nmagenta,TL,10.53,489.96\n"
    + shifted("yellow", only(layout, "BL BR TL TC"), dx: 0.03, dy: -0.04)
    + "yellow,BC,350.03,10.26\nyellow,TR,689.33,489.96"
  plates = """
    black: key plate, fitted to 5 of 6 marks
      dropped  BC, 400 µm from the fit

    cyan: in register, 50 µm from black
      dropped  TC, 470 µm from the fit
      ignored  bar, which isn't in the layout

    magenta: fitted to 4 of 6 marks
      WARNING  half or more of the marks were dropped here or on the key, so check for stretch
      shift x  -30 µm
      shift y  +40 µm
      turn     0.00°
      size     0 µm/m
      dropped  BR, 600 µm from the fit
      dropped  TL, 500 µm from the fit

    yellow: in register, 50 µm from black
      dropped  TR, 700 µm from the fit
      dropped  BC, 300 µm from the fit
    """
  expect_report(layout, rows, 1, plates, "--key black --brief", key_heading("black"))
}

test "only the labels that a plate shares with the key can bring a warning for stretch"
    with scenarios {
  layout = """
    label,x,y
    KBL,10,10
    KBR,690,10
    KTR,690,490
    KTL,10,490
    KC,350,250
    CBL,15,10
    CBR,695,10
    CTR,695,490
    CTL,15,490
    """
  rows = shifted("black", only(layout, "KBL KBR KTR KTL"))
    + "black,KC,350.4,250\n"
    + shifted("cyan", only(layout, "CBL CBR CTR CTL"), dx: 0.02)
    + shifted("spot", only(layout, "KBL KBR KTL"), dy: 0.01)
  plates = """
    black: key plate, fitted to 4 of 5 marks
      dropped  KC, 400 µm from the fit

    cyan: in register, 20 µm from black

    spot: in register, 10 µm from black
    """
  expect_report(
    layout,
    rows,
    0,
    plates,
    "--key black --brief",
    key_heading("black", pivot_x: "352.5"),
  )
}
