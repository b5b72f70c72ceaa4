// What the program does about the terminal or the pipe that it prints to.
import server/scenarios { run_command, start_command }
import ../main { corners_and_bottom_middle, expect_report, with_files }

test "a name can't send codes to the terminal" with scenarios {
  rows = "\u{1b}[2J,\"a\u{8}b\",0,0"
  plates = """
    \u{fffd}[2J: unsolvable: fewer than three of its marks are paired with the layout
      ignored  a\u{fffd}b, which isn't in the layout
    """
  expect_report(corners_and_bottom_middle, rows, 1, plates)
}

test "the key's name can't send codes to the terminal" with scenarios {
  rows = ["BL,0,0", "BR,700,0", "TL,0,500"].map(mark => "\u{1b}K,{mark}\nC,{mark}\n")
  with_files(corners_and_bottom_middle, rows.join(""), () => {
    expect run_command("marks layout -k \u{1b}K").stdout.count("\u{fffd}K") == 3
    expect not run_command("marks layout -k \u{1b}C").stderr.contains("\u{1b}")
  })
}

test "the short line's names can't send codes to the terminal" with scenarios {
  rows = ["BL,0,0", "BR,700,0", "TL,0,500"].map(mark => "\u{1b}K,{mark}\n\u{1b}C,{mark}\n")
  with_files(corners_and_bottom_middle, rows.join(""), () => {
    stdout = run_command("marks layout -b -k \u{1b}K").stdout
    expect stdout.ends_with("\n\n\u{fffd}C: in register, 0 µm from \u{fffd}K\n")
  })
}

test "a reader that goes away ends the tool with 141" with scenarios {
  with_files(corners_and_bottom_middle, "K,BL,0,0", () => {
    process = start_command("marks layout")
    process.close_output()
    expect process.wait_for_exit(1m) == 141
  })
}
