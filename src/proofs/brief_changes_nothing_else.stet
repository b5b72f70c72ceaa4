// The proof that `--brief` changes only the plates that are in register, and never the exit code.
part of report

// Whether the two sections count alike for the exit code, and are the same unless it's in register.
spec fn is_same_unless_in_register(full: Section, brief: Section) -> Bool {
  brief.is_trusted == full.is_trusted
    and (brief == full or full.lines.has("  verdict  in register"))
}

// A Setup isn't told of `--brief`, so both reports are on the same answers.
pub proof fn brief_changes_nothing_else(plates: Map<Text, Marks>, setup: Setup) {
  claim if build(plates, setup, false) returns full and build(plates, setup, true) returns brief {
    brief.heading == full.heading
      and brief.is_trusted() == full.is_trusted()
      and every i in 0..plates.size { is_same_unless_in_register(full.plates[i], brief.plates[i]) }
  }

  if build(plates, setup, false) returns full and build(plates, setup, true) returns brief {
    prove every i, entry in plates.entry_list() {
      is_same_unless_in_register(full.plates[i], brief.plates[i])
    } by {
      if setup.solve(entry.key, entry.value) returns answer { brief_keeps_section(answer) }
    }
  }
}

proof fn brief_keeps_section(answer: Answer) {
  claim if section_for(answer, false) returns full and section_for(answer, true) returns brief {
    is_same_unless_in_register(full, brief)
  }

  if section_for(answer, false) returns full
      and answer.outcome is :solved(solution)
      and solution.gap?.verdict == Verdict.in_register {
    verdict_is_shown(full.lines, solution)
  }
}

proof fn verdict_is_shown(lines: [Text], solution: Solution) {
  require shows_solution(lines, solution), solution.gap?.verdict == Verdict.in_register
  claim lines.has("  verdict  in register")
}
