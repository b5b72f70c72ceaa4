// The short line that `--brief` prints for a plate that's in register.
import server/scenarios { run_command }
import ../main {
  corners_and_center, expect_report, inset_corners, key_heading, only, shifted, with_files,
}

test "with --brief, a plate that's in register takes one line, in its place" with scenarios {
  layout = inset_corners
  rows = shifted("cyan", layout, dx: 0.043)
    + shifted("magenta", layout, dx: -0.3, dy: 0.4)
    + """
      yellow,BL,9.83,9.88
      yellow,BR,690.17,9.88
      yellow,TL,9.83,490.12
      yellow,TR,690.17,490.12

      """
    + shifted("black", layout)
  plates = """
    cyan: in register, 43 µm from black

    magenta: fitted to 4 of 4 marks
      shift x  +300 µm
      shift y  -400 µm
      turn     0.00°
      size     0 µm/m
      apart    500 µm from black
      left     0 µm after the shift and turn
      verdict  shift and turn it

    yellow: fitted to 4 of 4 marks
      shift x  0 µm
      shift y  0 µm
      turn     0.00°
      size     -500 µm/m
      apart    208 µm from black
      left     208 µm after the shift and turn
      verdict  the shift and turn won't be enough

    black: key plate, fitted to 4 of 4 marks
    """
  expect_report(layout, rows, 0, plates, "--key black --brief", key_heading("black"))
}

test "a plate that's just at the register limit gets the short line" with scenarios {
  layout = inset_corners
  rows = shifted("black", layout)
    + shifted("cyan", layout, dx: 0.06, dy: -0.08)
    + shifted("magenta", layout, dx: 0.1005)
    + shifted("yellow", layout, dx: 0.1006)
  plates = """
    black: key plate, fitted to 4 of 4 marks

    cyan: in register, 100 µm from black

    magenta: in register, 100 µm from black

    yellow: fitted to 4 of 4 marks
      shift x  -101 µm
      shift y  0 µm
      turn     0.00°
      size     0 µm/m
      apart    101 µm from black
      left     0 µm after the shift and turn
      verdict  shift and turn it
    """
  expect_report(layout, rows, 0, plates, "-k black -b", key_heading("black"))
}

test "--register moves the limit for the short line" with scenarios {
  layout = inset_corners
  rows = shifted("black", layout)
    + shifted("cyan", layout, dx: 0.024, dy: 0.032)
    + shifted("magenta", layout, dx: 0.043)
  plates = """
    black: key plate, fitted to 4 of 4 marks

    cyan: in register, 40 µm from black

    magenta: fitted to 4 of 4 marks
      shift x  -43 µm
      shift y  0 µm
      turn     0.00°
      size     0 µm/m
      apart    43 µm from black
      left     0 µm after the shift and turn
      verdict  shift and turn it
    """
  expect_report(layout, rows, 0, plates, "-b -k black --register 40", key_heading("black"))
}

test "--brief works along with --tolerance and --register" with scenarios {
  // The C marks of black and cyan would be dropped at 50 µm.
  layout = "{inset_corners}C,350,250\n"
  rows = shifted("black", inset_corners, dx: 2, dy: -1)
    + "black,C,352,249.15\n"
    + shifted("cyan", inset_corners, dx: 2.02, dy: -1)
    + "cyan,C,352.02,249.15\n"
    + shifted("magenta", inset_corners, dx: 2.04, dy: -0.97)
    + "magenta,C,352.44,249.03"
  plates = """
    black: key plate, fitted to 5 of 5 marks

    cyan: in register, 20 µm from black

    magenta: fitted to 4 of 5 marks
      shift x  -40 µm
      shift y  0 µm
      turn     0.00°
      size     0 µm/m
      apart    40 µm from black
      left     0 µm after the shift and turn
      verdict  shift and turn it
      dropped  C, 400 µm from the fit
    """
  expect_report(layout, rows, 0, plates, "-k black -t 150 --register 30 -b", key_heading("black"))
}

test "dropped and ignored marks are still listed under the short line" with scenarios {
  layout = corners_and_center
  rows = shifted("black", only(layout, "BL BR TL"))
    + shifted("cyan", only(layout, "BL BR TL C"), dx: 0.02)
    + "cyan,TR,700.42,500\ncyan,bar,5,5\n"
    + shifted("magenta", only(layout, "BL BR TL"), dy: 0.03)
    + "magenta,tr,700,500.03"
  plates = """
    black: key plate, fitted to 3 of 3 marks

    cyan: in register, 20 µm from black
      dropped  TR, 400 µm from the fit
      ignored  bar, which isn't in the layout

    magenta: in register, 30 µm from black
      ignored  tr, which isn't in the layout
    """
  expect_report(layout, rows, 0, plates, "-k black -b", key_heading("black"))
}

test "the heading and the key's section stay, even if all other plates are in register"
    with scenarios {
  rows = """
    cyan,BL,510,17
    cyan,BR,510,697
    cyan,TL,30,17
    cyan,TR,30,697
    PMS 286 C,BL,510,17
    PMS 286 C,BR,510,697
    PMS 286 C,TL,30,17
    PMS 286 C,TR,30,697
    spot varnish,BL,510.034,17.024
    spot varnish,BR,509.966,697.024
    spot varnish,TL,30.034,16.976
    spot varnish,TR,29.966,696.976
    """
  plates = """
    cyan: in register, 0 µm from PMS 286 C

    PMS 286 C: key plate, fitted to 4 of 4 marks

    spot varnish: in register, 42 µm from PMS 286 C
    """
  expect_report(
    inset_corners,
    rows,
    0,
    plates,
    "--brief --key 'PMS 286 C'",
    key_heading("PMS 286 C"),
  )
}

test "no plate gets the short line if the key has a warning" with scenarios {
  rows = """
    black,BL,3.2,5.2
    black,BR,696.8,5.2
    black,TL,3.2,494.8
    black,TR,696.8,494.8
    cyan,BL,3.2,5.2
    cyan,BR,696.8,5.2
    cyan,TL,3.2,494.8
    cyan,TR,696.8,494.8
    """
  plates = """
    black: key plate, fitted to 4 of 4 marks
      WARNING  the scan isn't the layout's size, so check the units

    cyan: fitted to 4 of 4 marks
      WARNING  the key plate has a warning, so check it before you adjust
      shift x  0 µm
      shift y  0 µm
      turn     0.00°
      size     0 µm/m
    """
  expect_report(inset_corners, rows, 1, plates, "-k black -b", key_heading("black"))
}

test "--brief leaves a plate that's unsolvable or has a warning as it is" with scenarios {
  layout = inset_corners
  rows = shifted("black", layout)
    + shifted("cyan", layout, dy: 0.012)
    + shifted("magenta", only(layout, "BL TR"))
    + shifted("yellow", layout, dx: 12)
  plates = """
    black: key plate, fitted to 4 of 4 marks

    cyan: in register, 12 µm from black

    magenta: unsolvable: fewer than three of its marks are paired with the layout

    yellow: fitted to 4 of 4 marks
      WARNING  the corrections are too large for a press, so check the units, axes and labels
      shift x  -12000 µm
      shift y  0 µm
      turn     0.00°
      size     0 µm/m
    """
  expect_report(layout, rows, 1, plates, "-k black -b", key_heading("black"))
}

test "--brief needs a key, takes no value, and is in the help" with scenarios {
  layout = inset_corners
  rows = shifted("black", layout) + shifted("cyan", layout, dx: 0.043)
  (options, problem) = each(
    ("--brief", "--brief needs --key"),
    ("-b", "--brief needs --key"),
    ("-b --register 80", "needs --key"),
    ("-k black --brief=1", "--brief"),
  )
  with_files(layout, rows, () => {
    result = run_command("marks layout {options}")
    expect result.exit_code == 2 and result.stdout.is_empty() and result.stderr.contains(problem)
    expect run_command("--help").stdout.contains("-b, --brief")
  })
}
