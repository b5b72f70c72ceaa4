// Each plate's verdict, and the limit that `--register` sets.
import server/scenarios { run_command }
import ../geometry { Millimeters }
import ../main {
  corners_and_bottom_middle, expect_report, inset_corners, key_heading, only, refusal, shifted,
  with_files,
}

test "the verdict goes by the corners of the layout's box, and the register limit" with scenarios {
  layout = "label,x,y\nL,0,250\nR,700,250\nB,350,0\nT,350,500"
  rows = shifted("K", layout)
    + shifted("C", layout, dx: 0.048, dy: 0.064)
    + shifted("M", layout, dx: 0.081)
    + """
      Y,L,0.0349,250
      Y,R,700.1651,250
      Y,B,350.1,-0.0465
      Y,T,350.1,500.0465
      spot,L,-0.0658,250
      spot,R,700.0658,250
      spot,B,350,-0.047
      spot,T,350,500.047
      """
  plates = """
    K: key plate, fitted to 4 of 4 marks

    C: fitted to 4 of 4 marks
      shift x  -48 µm
      shift y  -64 µm
      turn     0.00°
      size     0 µm/m
      apart    80 µm from K
      left     0 µm after the shift and turn
      verdict  in register

    M: fitted to 4 of 4 marks
      shift x  -81 µm
      shift y  0 µm
      turn     0.00°
      size     0 µm/m
      apart    81 µm from K
      left     0 µm after the shift and turn
      verdict  shift and turn it

    Y: fitted to 4 of 4 marks
      shift x  -100 µm
      shift y  0 µm
      turn     0.00°
      size     -186 µm/m
      apart    172 µm from K
      left     80 µm after the shift and turn
      verdict  shift and turn it

    spot: fitted to 4 of 4 marks
      shift x  0 µm
      shift y  0 µm
      turn     0.00°
      size     -188 µm/m
      apart    81 µm from K
      left     81 µm after the shift and turn
      verdict  the shift and turn won't be enough
    """
  expect_report(layout, rows, 0, plates, "--key K --register 80", key_heading("K"))
}

test "the register limit is 100 µm unless it's set, and a tie goes to the even micron"
    with scenarios {
  (dx, options, verdict) = each<(Millimeters, Text, Text)>(
    (0.1005, "", "in register"),
    (0.100501, "", "shift and turn it"),
    (0.1015, "--register 101", "shift and turn it"),
    (0.101499, "--register 101", "in register"),
    (0.0005, "--register 0", "in register"),
    (9, "--register {Int.max_value()}", "in register"),
  )
  three = only(corners_and_bottom_middle, "BL BR TL")
  rows = shifted("K", three) + shifted("C", three, dx)
  with_files(corners_and_bottom_middle, rows, () => {
    result = run_command("marks layout -k K {options}")
    expect result.stdout.ends_with("  verdict  {verdict}\n") and result.exit_code == 0
  })
}

test "a register limit needs a key, and can't be negative" with scenarios {
  (options, problem) = each(
    ("--register 100", "--register needs --key"),
    ("-k K --register -1", "can't be negative"),
    ("-k K --register 0.5", "--register"),
  )
  with_files(corners_and_bottom_middle, "K,BL,0,0", () => {
    result = run_command("marks layout {options}")
    expect result.exit_code == 2 and result.stdout.is_empty() and result.stderr.contains(problem)
  })
}

test "a register limit with no key is refused, even if the plates could be solved" with scenarios {
  rows = shifted("black", inset_corners) + shifted("cyan", inset_corners, dx: 0.043)
  with_files(inset_corners, rows, () => {
    expect run_command("marks layout --register 80")
      == refusal("--register needs --key (see --help)")
  })
}
