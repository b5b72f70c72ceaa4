// Bringing the other plates to a key plate, with `--key`.
import server/scenarios { run_command }
import ../main {
  corners_and_bottom_middle, corners_and_center, expect_report, key_heading, only, refusal, shifted,
  with_files,
}

const hand_laid_report = """
  cyan: fitted to 5 of 5 marks
    shift x  -182 µm
    shift y  +119 µm
    turn     -0.03°
    size     -26 µm/m
    apart    434 µm from black
    left     12 µm after the shift and turn
    verdict  shift and turn it

  magenta: fitted to 4 of 5 marks
    shift x  +32 µm
    shift y  -41 µm
    turn     0.00°
    size     +10 µm/m
    apart    56 µm from black
    left     5 µm after the shift and turn
    verdict  in register
    dropped  TR, 386 µm from the fit

  yellow: fitted to 5 of 5 marks
    shift x  -52 µm
    shift y  -93 µm
    turn     +0.02°
    size     -455 µm/m
    apart    327 µm from black
    left     196 µm after the shift and turn
    verdict  the shift and turn won't be enough

  black: key plate, fitted to 5 of 5 marks
  """

test "the other plates are brought to the key" with scenarios {
  rows = """
    cyan,BL,3.505,-2.404
    cyan,BR,703.499,2.846
    cyan,TL,-0.251,497.589
    cyan,TR,699.753,502.845
    cyan,C,351.632,250.22
    magenta,BL,3.172,-2.059
    magenta,BR,703.144,2.831
    magenta,TL,-0.318,497.93
    magenta,TR,699.952,503.058
    magenta,C,351.411,250.375
    yellow,BL,3.006,-2.002
    yellow,BR,703.307,2.64
    yellow,TL,-0.312,498.214
    yellow,TR,699.983,502.866
    yellow,C,351.498,250.434
    black,BL,3.197,-2.104
    black,BR,703.181,2.786
    black,TL,-0.287,497.889
    black,TR,699.69,502.77
    black,C,351.444,250.343
    """
  expect_report(corners_and_center, rows, 0, hand_laid_report, "--key black", key_heading("black"))
}

test "the key may lie anywhere, at any angle" with scenarios {
  rows = """
    cyan,BL,522.404,18.505
    cyan,BR,517.154,718.499
    cyan,TL,22.411,14.749
    cyan,TR,17.155,714.753
    cyan,C,269.78,366.632
    magenta,BL,522.059,18.172
    magenta,BR,517.169,718.144
    magenta,TL,22.07,14.682
    magenta,TR,16.942,714.952
    magenta,C,269.625,366.411
    yellow,BL,522.002,18.006
    yellow,BR,517.36,718.307
    yellow,TL,21.786,14.688
    yellow,TR,17.134,714.983
    yellow,C,269.566,366.498
    black,BL,522.104,18.197
    black,BR,517.214,718.181
    black,TL,22.111,14.713
    black,TR,17.23,714.69
    black,C,269.657,366.444
    """
  expect_report(corners_and_center, rows, 0, hand_laid_report, "-k black", key_heading("black"))
}

test "the key lists its marks, and corrections are rounded only once" with scenarios {
  layout = corners_and_center
  rows = shifted("black", only(layout, "BL TL TR C"), dx: 0.0204, dy: 0.0106)
    + "black,BR,700.4204,0.0106\nblack,bar,5,5\n"
    + shifted("cyan", layout, dx: 0.0329, dy: -0.0029)
    + shifted("magenta", layout, dx: 0.0226, dy: 0.0106)
  plates = """
    black: key plate, fitted to 4 of 6 marks
      dropped  BR, 400 µm from the fit
      ignored  bar, which isn't in the layout

    cyan: fitted to 5 of 5 marks
      shift x  -12 µm
      shift y  +14 µm
      turn     0.00°
      size     0 µm/m
      apart    18 µm from black
      left     1 µm after the shift and turn
      verdict  in register

    magenta: fitted to 5 of 5 marks
      shift x  -2 µm
      shift y  0 µm
      turn     0.00°
      size     0 µm/m
      apart    2 µm from black
      left     0 µm after the shift and turn
      verdict  in register
    """
  expect_report(layout, rows, 0, plates, "--key black", key_heading("black"))
}

test "the key's name is matched as plate names are" with scenarios {
  with_files(corners_and_bottom_middle, "black,BL,0,0\nblack,BR,700,0\nblack,TL,0,500", () => {
    expect run_command("marks layout --key Black") == refusal(`marks: there's no plate "Black"`)
    expect run_command("marks layout --key=") == refusal(`marks: there's no plate ""`)
    expect run_command("marks layout --key ' black\u{a0}'") == run_command("marks layout -k black")
  })
}
