// Solves every plate, and words the answers for the press operator.
import printf { replace_control_chars }
import ./fit { Fit, Tolerance }
import ./geometry { Millimeters }
import ./marks { Defect, Marks, Pair }
import ./plate { Doubt, Solution, Unsolvable }

pub data Report { text: Text, is_trusted: Bool }

pub fn build(plates: Map<Text, Marks>, layout: Marks, tolerance: Tolerance) -> Report {
  require not layout.is_empty()

  pivot = geometry.center(layout.values())
  var text = "Shift each plate, then turn and resize it about x {short(pivot.x)} mm, y {short(pivot.y)} mm.\n"
  text.add("A positive turn goes from +x toward +y.\n")
  var is_trusted = true
  for name, scanned in plates {
    pairing = marks.pair_up(scanned, layout)
    outcome = plate.solve(pairing.pairs, pivot, tolerance)
    if not outcome.is_trusted() { is_trusted = false }

    text.add("\n{replace_control_chars(name)}: ")
    text.add(match outcome {
      :solved(solution) => describe_solution(solution, scanned.size)
      :unsolvable(reason) => "unsolvable: {describe_reason(reason)}\n"
    })

    for label in pairing.unpaired {
      text.add(row("ignored", "{replace_control_chars(label)}, which isn't in the layout"))
    }
  }

  Report { text, is_trusted }
}

fn describe_solution(solution: Solution, scanned_count: Size) -> Text {
  var text = "fitted to {solution.kept.size} of {scanned_count} marks\n"
  if solution.doubt() is some(doubt) { text.add(row("WARNING", describe_doubt(doubt))) }

  correction = solution.correction
  text.add(row("shift x", "{signed(correction.shift_x.decimal())} µm"))
  text.add(row("shift y", "{signed(correction.shift_y.decimal())} µm"))
  text.add(row("turn", "{signed(correction.turn.text())}°"))
  text.add(row("size", "{signed(correction.size.decimal())} µm/m"))

  text.add(list_far_marks("dropped", solution.dropped, solution.fitted))
  text.add(list_far_marks("flagged", solution.flagged, solution.fitted))
  text
}

// The farthest mark comes first, since it's the likeliest to be at fault.
fn list_far_marks(heading: Str, pairs: [Pair], fitted: Fit) -> Text {
  var far_marks = pairs.map(pair => (pair.label, fitted.distance(pair)))
  far_marks.sort_with((a, b) => a.1.compare(b.1) > 0)
  var text = ""
  for (label, distance) in far_marks {
    text.add(row(heading, "{replace_control_chars(label)}, {distance} µm from the fit"))
  }

  text
}

table describe_doubt(doubt: Doubt) -> Str {
  :far_marks_kept => "too few marks agree to drop the far ones, so scan again before you adjust"
  :no_majority    => "half or more of the marks were dropped, so scan again before you adjust"
}

fn describe_reason(reason: Unsolvable) -> Str {
  match reason {
    :breaks_rule(defect) => describe_defect(defect)
    :no_fit => "no turn or size matches its marks, so the scan may be mirrored or mislabeled"
  }
}

table describe_defect(defect: Defect) -> Str {
  :too_few_marks                 => "fewer than three of its marks are paired with the layout"
  :in_layout(:too_few_positions) => "its marks have fewer than three distinct positions in the layout"
  :in_layout(:on_one_line)       => "its marks all lie on one line in the layout"
  :in_scan(:too_few_positions)   => "its marks have fewer than three distinct positions in the scan"
  :in_scan(:on_one_line)         => "its marks all lie on one line in the scan"
}

fn row(heading: Str, value: Str) -> Text { "  {heading.pad_end(7)}  {value}\n" }

// Puts a plus before a number that's over zero.
fn signed(number: Str) -> Text {
  is_zero = number.trim_chars(zero_digits).is_empty()
  if is_zero or number.starts_with("-") { number } else { "+{number}" }
}

const zero_digits = ascii_set("0.")

fn short(length: Millimeters) -> Text { length.text().without_trailing_zeros() }
