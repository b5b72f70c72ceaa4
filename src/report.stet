// Words a job's answers for the press operator.
part proofs/brief_changes_nothing_else

import big { Integer }
import printf { replace_control_chars }
import ./correction { Correction }
import ./fit { Fit }
import ./gap { Gap, Verdict }
import ./geometry { Millimeters, Position }
import ./job { Answer, Setup }
import ./marks { Defect, Marks, Pair }
import ./plate { Doubt, Solution, Unsolvable }

// Some lines of the report, which a blank line sets apart from the rest.
pub data Section { lines: List<Text>, is_trusted: Bool }

pub data Report { heading: List<Text>, plates: List<Section> }

// Each answer is worded as soon as it's given, since holding them all takes twice the memory.
pub fn build(plates: Map<Text, Marks>, setup: Setup, is_brief: Bool = false) -> Report {
  claim result.heading == heading_lines(setup.box.pivot, setup.key?.name)

  // Each plate has its own section, in order. Naming `section_for` lets a proof compare two
  // reports.
  claim result.plates.size == plates.size
  claim every i, entry in plates.entry_list() {
    setup.solve(entry.key, entry.value) returns _
      and if setup.solve(entry.key, entry.value) returns answer {
        reports_on(result.plates[i], answer, is_brief)
          and section_for(answer, is_brief) returns _
          and result.plates[i] == section_for(answer, is_brief)
      }
  }

  Report {
    heading: heading_lines(setup.box.pivot, setup.key?.name),
    plates: plates.map((name, scanned) => section_for(setup.solve(name, scanned), is_brief)),
  }
}

fn heading_lines(pivot: Position, key_name: Text?) -> List<Text> {
  rest = "then turn and resize it about x {short(pivot.x)} mm, y {short(pivot.y)} mm."
  if key_name is some(name) {
    return [
      "Leave {replace_control_chars(name)} alone. Shift each other plate, {rest}",
      "The axes are the layout's, and a positive turn goes from +x toward +y.",
    ]
  }

  ["Shift each plate, {rest}", "A positive turn goes from +x toward +y."]
}

pub fn Report.is_trusted(self) -> Bool { @plates.all(section => section.is_trusted) }

spec fn as_bytes(lines: [Text]) -> [u8] { lines.flat_map(line => "{line}\n".bytes) }

pub spec fn whole_text(report: Report) -> [u8] {
  as_bytes(report.heading) + report.plates.flat_map(section => "\n".bytes + as_bytes(section.lines))
}

pub fn Report.text(self) -> Text {
  claim result.bytes == whole_text(self)

  var text = join_lines(@heading)
  for section in @plates { text.add("\n{join_lines(section.lines)}") }
  text
}

fn join_lines(lines: [Text]) -> Text {
  claim result.bytes == as_bytes(lines)

  var text = ""
  for line in lines { text.add("{line}\n") }
  text
}

// Whether the section has just the lines that the answer calls for, and counts rightly for the exit
// code.
spec fn reports_on(section: Section, answer: Answer, is_brief: Bool) -> Bool {
  opaque
  if replace_control_chars(answer.name) returns shown {
    section.is_trusted == (answer.outcome is :solved(solved) and solved.doubt() is none)
      and (every label in answer.unpaired { lists_ignored(section.lines, label) })
      and match answer.outcome {
        :unsolvable(reason) => section.lines.size == 1 + answer.unpaired.size
          and section.lines[0] == "{shown}: unsolvable: {describe_reason(reason)}"
        :solved(solution) if is_brief and solution.gap?.verdict == Verdict.in_register =>
          section.lines.size == 1 + solution.dropped.size + answer.unpaired.size
            and shows_briefly(section.lines, shown, solution)
        :solved(solution) => section.lines.size == 1 + row_count(solution) + answer.unpaired.size
          and section.lines[0]
            == if solution.role is :key {
              "{shown}: key plate, fitted to {solution.kept.size} of {answer.mark_count} marks"
            } else {
              "{shown}: fitted to {solution.kept.size} of {answer.mark_count} marks"
            }
          and shows_solution(section.lines, solution)
      }
  }
}

spec fn row_count(solution: Solution) -> Int {
  (if solution.role is :key { 0 } else { 4 })
    + (if solution.gap is none { 0 } else { 3 })
    + solution.dropped.size
    + solution.flagged.size
    + if solution.doubt() is none { 0 } else { 1 }
}

spec fn shows_solution(lines: [Text], solution: Solution) -> Bool {
  opaque
  (if solution.doubt() is some(doubt) { lines.has("  WARNING  {describe_doubt(doubt)}") })
    and (solution.role is :key or shows_correction(lines, solution.correction))
    and (if solution.gap is some(measured) { shows_gap(lines, measured) })
    and (every pair in solution.dropped { lists_far(lines, "dropped", pair, solution.fitted) })
    and every pair in solution.flagged { lists_far(lines, "flagged", pair, solution.fitted) }
}

spec fn shows_briefly(lines: [Text], name: Str, solution: Solution) -> Bool {
  opaque
  solution.gap is some(measured)
    and (if replace_control_chars(measured.key_name) returns key_name {
      lines.first() == "{name}: in register, {measured.apart.decimal()} µm from {key_name}"
    })
    and (every pair in solution.dropped { lists_far(lines, "dropped", pair, solution.fitted) })
}

spec fn shows_correction(lines: [Text], correction: Correction) -> Bool {
  Correction { shift_x, shift_y, turn, size } = correction
  lines.any(line => line.bytes == "  shift x  " + with_sign(shift_x.value()) + " µm")
    and lines.any(line => line.bytes == "  shift y  " + with_sign(shift_y.value()) + " µm")
    and lines.any(
      line => line.bytes == "  turn     " + (if turn > 0 { "+" } else { "" }) + turn.text() + "°"
    )
    and lines.any(line => line.bytes == "  size     " + with_sign(size.value()) + " µm/m")
}

spec fn shows_gap(lines: [Text], measured: Gap) -> Bool {
  (if replace_control_chars(measured.key_name) returns shown {
    lines.has("  apart    {measured.apart.decimal()} µm from {shown}")
  })
    and lines.has("  left     {measured.left.decimal()} µm after the shift and turn")
    and lines.has("  verdict  {describe_verdict(measured.verdict)}")
}

spec fn with_sign(number: Int) -> [u8] {
  (if number > 0 { "+" } else { "" }) + signed_decimal(number)
}

spec fn lists_far(lines: [Text], heading: Str, pair: Pair, fitted: Fit) -> Bool {
  if replace_control_chars(pair.label) returns label {
    if fitted.distance(pair) returns microns {
      lines.has("  {heading}  {label}, {microns.decimal()} µm from the fit")
    }
  }
}

spec fn lists_ignored(lines: [Text], label: Str) -> Bool {
  if replace_control_chars(label) returns shown {
    lines.has("  ignored  {shown}, which isn't in the layout")
  }
}

fn section_for(answer: Answer, is_brief: Bool) -> Section {
  claim reports_on(result, answer, is_brief)

  shown = replace_control_chars(answer.name)
  lines = if is_brief
      and answer.outcome is :solved(solution)
      and solution.gap is some(measured)
      and measured.verdict is :in_register {
    brief_lines(shown, solution, measured, answer.unpaired)
  } else {
    full_lines(shown, answer)
  }

  Section { lines, is_trusted: answer.outcome.is_trusted() }
}

fn full_lines(name: Str, answer: Answer) -> List<Text> {
  claim if answer.outcome is :solved(solution) { shows_solution(result, solution) }
  claim every label in answer.unpaired { lists_ignored(result, label) }

  (title, rows) = match answer.outcome {
    :unsolvable(reason) => ("{name}: unsolvable: {describe_reason(reason)}", List<Text>())
    :solved(solution) => {
      role = if solution.role is :key { "key plate, " } else { "" }
      (
        "{name}: {role}fitted to {solution.kept.size} of {answer.mark_count} marks",
        solution_rows(solution),
      )
    }
  }

  var lines: List<Text> = [title]
  lines.extend(rows)
  lines.append(ignored_rows(answer.unpaired))
  prove if answer.outcome is :solved(solution) { shows_solution(lines, solution) } by {
    if answer.outcome is :solved(solution) { more_lines_show_it(rows, lines, solution) }
  }

  lines
}

// The short line. Dropped and ignored marks still follow it, since none may be left out silently.
// There are no flagged ones, as `Setup.solve` claims.
fn brief_lines(name: Str, solution: Solution, measured: Gap, unpaired: [Text]) -> List<Text> {
  claim result.size == 1 + solution.dropped.size + unpaired.size
  claim if solution.gap == measured { shows_briefly(result, name, solution) }
  claim every label in unpaired { lists_ignored(result, label) }

  key_name = replace_control_chars(measured.key_name)
  var lines: List<Text> = ["{name}: in register, {measured.apart.decimal()} µm from {key_name}"]
  lines.append(far_rows("dropped", solution.dropped, solution.fitted))
  lines.append(ignored_rows(unpaired))
  lines
}

fn solution_rows(solution: Solution) -> List<Text> {
  claim result.size == row_count(solution) and shows_solution(result, solution)

  var rows = List<Text>()
  if solution.doubt() is some(doubt) { rows.push("  WARNING  {describe_doubt(doubt)}") }
  if solution.role is not :key { rows.append(correction_rows(solution.correction)) }
  if solution.gap is some(measured) { rows.append(gap_rows(measured)) }
  rows.append(far_rows("dropped", solution.dropped, solution.fitted))
  rows.append(far_rows("flagged", solution.flagged, solution.fitted))
  rows
}

fn correction_rows(correction: Correction) -> List<Text> {
  claim result.size == 4 and shows_correction(result, correction)

  plus = if correction.turn > 0 { "+" } else { "" }
  [
    "  shift x  {signed(correction.shift_x)} µm",
    "  shift y  {signed(correction.shift_y)} µm",
    "  turn     {plus}{correction.turn.text()}°",
    "  size     {signed(correction.size)} µm/m",
  ]
}

fn gap_rows(measured: Gap) -> List<Text> {
  claim result.size == 3 and shows_gap(result, measured)

  [
    "  apart    {measured.apart.decimal()} µm from {replace_control_chars(measured.key_name)}",
    "  left     {measured.left.decimal()} µm after the shift and turn",
    "  verdict  {describe_verdict(measured.verdict)}",
  ]
}

// The farthest mark comes first, since it's the likeliest to be at fault.
fn far_rows(heading: Str, pairs: [Pair], fitted: Fit) -> List<Text> {
  claim result.size == pairs.size
    and every pair in pairs { lists_far(result, heading, pair, fitted) }

  var rows = pairs.map(pair => {
    microns = fitted.distance(pair)
    (
      microns,
      "  {heading}  {replace_control_chars(pair.label)}, {microns.decimal()} µm from the fit",
    )
  })

  rows.sort_with((a, b) => a.0.compare(b.0) > 0)
  rows.map(row => row.1)
}

fn ignored_rows(labels: [Text]) -> List<Text> {
  claim result.size == labels.size and every label in labels { lists_ignored(result, label) }

  labels.map(label => "  ignored  {replace_control_chars(label)}, which isn't in the layout")
}

table describe_doubt(doubt: Doubt) -> Str {
  :far_marks_kept  => "too few marks agree to drop the far ones, so scan again before you adjust"
  :no_majority     => "half or more of the marks were dropped, so scan again before you adjust"
  :too_large       => "the corrections are too large for a press, so check the units, axes and labels"
  :wrong_size      => "the scan isn't the layout's size, so check the units"
  :rival_set       => "other marks agree nearly as well, so check the dropped ones before you adjust"
  :many_dropped    => "over a quarter of the marks were dropped, so check them before you adjust"
  :narrow_span     => "the fitted marks span under half of the layout, so check the marks and the layout"
  :key_has_warning => "the key plate has a warning, so check it before you adjust"
  :shared_dropped  => "half or more of the marks were dropped here or on the key, so check for stretch"
}

table describe_verdict(verdict: Verdict) -> Str {
  :in_register    => "in register"
  :shift_and_turn => "shift and turn it"
  :not_enough     => "the shift and turn won't be enough"
}

fn describe_reason(reason: Unsolvable) -> Str {
  match reason {
    :breaks_rule(defect) => describe_defect(defect)
    :no_fit => "no turn or size matches its marks, so the scan may be mirrored or mislabeled"
    :key_has_no_fit => "the key plate has no fit"
  }
}

table describe_defect(defect: Defect) -> Str {
  :too_few_marks                 => "fewer than three of its marks are paired with the layout"
  :in_layout(:too_few_positions) => "its marks have fewer than three distinct positions in the layout"
  :in_layout(:on_one_line)       => "its marks all lie on one line in the layout"
  :in_scan(:too_few_positions)   => "its marks have fewer than three distinct positions in the scan"
  :in_scan(:on_one_line)         => "its marks all lie on one line in the scan"
}

fn signed(number: Integer) -> Text {
  claim result.bytes == with_sign(number.value())

  if number.sign() > 0 { "+{number.decimal()}" } else { number.decimal() }
}

fn short(length: Millimeters) -> Text { length.text().without_trailing_zeros() }

proof fn more_lines_show_it(rows: [Text], lines: [Text], solution: Solution) {
  require shows_solution(rows, solution), every row in rows { lines.has(row) }
  claim shows_solution(lines, solution)
}
