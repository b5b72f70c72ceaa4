// Helpers for the tests in end_to_end/, which run the real main on a simulated machine.
import server/scenarios { CommandResult, run_command }
import ./geometry { Millimeters }

// Each of these layouts has its center at (350, 250).
pub const corners_and_center = "label,x,y\nBL,0,0\nBR,700,0\nTL,0,500\nTR,700,500\nC,350,250"

pub const corners_and_bottom_middle =
  "label,x,y\nBL,0,0\nBR,700,0\nTR,700,500\nTL,0,500\nBC,350,0\n"

pub const inset_corners = "label,x,y\nBL,10,10\nBR,690,10\nTL,10,490\nTR,690,490\n"

pub const two_rows_of_three =
  "label,x,y\nBL,0,0\nBM,350,0\nBR,700,0\nTL,0,500\nTM,350,500\nTR,700,500"

// Returns the mark list's rows for a plate whose marks all landed (dx, dy) from the layout's.
pub fn shifted(plate: Str, layout: Str, dx: Millimeters = 0, dy: Millimeters = 0) -> Text {
  var rows = ""
  for line in layout.lines()[1..] {
    [label, x, y] = line.split(',').list() else panic("a layout has three columns")
    rows.add("{plate},{label},{millimeters(x) + dx},{millimeters(y) + dy}\n")
  }

  rows
}

fn millimeters(cell: Str) -> Millimeters { Millimeters.read(cell) else panic("it's a number") }

// Returns the part of the layout that has these labels, which are set apart by spaces.
pub fn only(layout: Str, labels: Str) -> Text {
  lines = layout.lines().filter(line => labels.words().has(line.cut(',').0))
  "label,x,y\n{lines.join("\n")}"
}

// Runs a test's commands on a machine with the files `layout` and `marks`.
pub fn with_files(layout: Str, rows: Str, columns: Str = "plate,label,x,y", scene: fn()) {
  marks = "{columns}\n{rows}"
  scenarios.run(main, autostart: false, files: [("layout", layout), ("marks", marks)], scene: scene)
}

pub fn plain_heading(pivot_x: Str = "350", pivot_y: Str = "250") -> Text {
  """
    Shift each plate, then turn and resize it about x {pivot_x} mm, y {pivot_y} mm.
    A positive turn goes from +x toward +y.


    """
}

pub fn key_heading(key: Str, pivot_x: Str = "350") -> Text {
  """
    Leave {key} alone. Shift each other plate, then turn and resize it about x {pivot_x} mm, y 250 mm.
    The axes are the layout's, and a positive turn goes from +x toward +y.


    """
}

// Expects just the heading and the plates' sections to be printed.
pub fn expect_report(
  layout: Str,
  rows: Str,
  exit_code: u8,
  plates: Str,
  options: Str = "",
  heading: Text = plain_heading(),
) {
  with_files(layout, rows, () => {
    expect run_command("marks layout {options}")
      == CommandResult { exit_code, stdout: "{heading}{plates}\n" }
  })
}

pub fn refusal(message: Str) -> CommandResult {
  CommandResult { exit_code: 2, stderr: "platereg: {message}\n" }
}
