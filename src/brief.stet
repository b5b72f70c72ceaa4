// The proof that `--brief` changes only the plates that are in register, and never the exit code.
// None of this is built into the program.
part of report

// Whether the two sections count alike for the exit code, and are the same unless it's in register.
spec fn is_same_unless_in_register(full: Section, brief: Section) -> Bool {
  brief.is_trusted == full.is_trusted
    and (brief == full or full.lines.has("  verdict  in register"))
}

pub proof fn brief_changes_nothing_else(
  plates: Map<Text, Marks>,
  layout: Marks,
  tolerance: Microns,
  plain: KeyChoice,
  briefly: KeyChoice,
) {
  require not layout.is_empty(), plates.has(plain.name)
  require not plain.is_brief, briefly == KeyChoice { ..plain, is_brief: true }
  claim if build(plates, layout, tolerance, plain) returns full {
    if build(plates, layout, tolerance, briefly) returns brief {
      brief.heading == full.heading
        and brief.is_trusted() == full.is_trusted()
        and every i in 0..plates.size {
          is_same_unless_in_register(full.plates[i], brief.plates[i])
        }
    }
  }

  if build(plates, layout, tolerance, plain) returns full
      and build(plates, layout, tolerance, briefly) returns brief
      and find_key(plain, plates, layout, full.box, tolerance) returns key {
    prove brief.box == full.box
    prove identical(find_key(briefly, plates, layout, full.box, tolerance), key)
    prove every i, entry in plates.entry_list() {
      is_same_unless_in_register(full.plates[i], brief.plates[i])
    } by {
      brief_keeps_section(
        full.plates[i],
        brief.plates[i],
        entry.key,
        entry.value,
        layout,
        full.box,
        tolerance,
        key,
      )
    }
  }
}

// Whether `section` is just what `report_on` returns.
spec fn is_made_for(
  section: Section,
  name: Str,
  scanned: Marks,
  layout: Marks,
  box: LayoutBox,
  tolerance: Microns,
  key: Key?,
  is_brief: Bool,
) -> Bool {
  opaque
  has_no_gap(key)
    and report_on(name, scanned, layout, box, tolerance, key, is_brief) returns _
    and section == report_on(name, scanned, layout, box, tolerance, key, is_brief)
}

proof fn brief_keeps_section(
  full: Section,
  brief: Section,
  name: Str,
  scanned: Marks,
  layout: Marks,
  box: LayoutBox,
  tolerance: Microns,
  key: Key?,
) {
  require is_made_for(full, name, scanned, layout, box, tolerance, key, false)
  require is_made_for(brief, name, scanned, layout, box, tolerance, key, true)
  claim is_same_unless_in_register(full, brief)

  if marks.pair_up(scanned, layout) returns pairing
      and outcome_for(name, pairing.pairs, box, tolerance, key) returns outcome {
    prove full.is_trusted == outcome.is_trusted()
    prove brief.is_trusted == outcome.is_trusted()
    if outcome is :solved(solution) and solution.gap?.verdict == Verdict.in_register {
      prove reports_on(full, name, scanned, layout, box, tolerance, key, false)
      verdict_is_shown(full.lines, solution)
    } else {
      prove brief.lines == full.lines
    }
  }
}

proof fn verdict_is_shown(lines: [Text], solution: Solution) {
  require shows_solution(lines, solution), solution.gap?.verdict == Verdict.in_register
  claim lines.has("  verdict  in register")
}
