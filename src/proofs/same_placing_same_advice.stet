// The proof that two scans which place a plate alike on the key give it the same advice. The proofs
// on labels and on the scan's position both end with it.
part of register

import ../plate { has_good_marks, is_small }

// The paired marks of a key and of one other plate.
data Scan { key: List<Pair>, own: List<Pair> }

// Whether the plate, if it has no warning in the first scan, has none in the second, and has the
// same corrections, distances and verdict.
spec fn gets_same_advice(
  first: Scan,
  second: Scan,
  name: Text,
  limit: Microns,
  box: LayoutBox,
  tolerance: Microns,
) -> Bool {
  if Key(name, first.key, box, tolerance, limit) returns first_key {
    if Key(name, second.key, box, tolerance, limit) returns second_key {
      if solve_other(first.own, first_key, box, tolerance) returns before {
        if solve_other(second.own, second_key, box, tolerance) returns after {
          if before is :solved(solution) and solution.doubt() is none {
            after is :solved(other)
              and other.doubt() is none
              and other.correction == solution.correction
              and other.gap == solution.gap
          }
        }
      }
    }
  }
}

// Whether good marks in the first scan are good in the second, and give the same placing, the
// same size for the key, and as many shared labels.
spec fn is_placed_alike(first: Scan, second: Scan, box: LayoutBox, tolerance: Microns) -> Bool {
  if plate.solve(first.key, box, tolerance) returns :solved(key) and has_good_marks(key) {
    if plate.solve(first.own, box, tolerance) returns :solved(own) and has_good_marks(own) {
      if plate.solve(second.key, box, tolerance) returns second_key
          and plate.solve(second.own, box, tolerance) returns after {
        second_key is :solved(other_key)
          and has_good_marks(other_key)
          and after is :solved(other)
          and has_good_marks(other)
          and shared_count(second.own, second.key) == shared_count(first.own, first.key)
          and shared_count(other.kept, other_key.kept) == shared_count(own.kept, key.kept)
          and other_key.correction.size.value() == key.correction.size.value()
          and placing_of(exact(other.fitted), exact(other_key.fitted))
            == placing_of(exact(own.fitted), exact(key.fitted))
      }
    }
  }
}

proof fn same_placing_same_advice(
  first: Scan,
  second: Scan,
  name: Text,
  limit: Microns,
  box: LayoutBox,
  tolerance: Microns,
) {
  require is_small(second.key), is_small(second.own)
  claim if is_placed_alike(first, second, box, tolerance) {
    gets_same_advice(first, second, name, limit, box, tolerance)
  }

  if is_placed_alike(first, second, box, tolerance)
      and Key(name, first.key, box, tolerance, limit) returns first_key
      and Key(name, second.key, box, tolerance, limit) returns second_key
      and solve_other(first.own, first_key, box, tolerance) returns :solved(own)
      and solve_other(second.own, second_key, box, tolerance) returns after
      and own.doubt() is none {
    // `is_placed_alike` only speaks of plates that are solved alone and have good marks. This shows
    // that it applies.
    both_are_solved_alone(first, name, limit, box, tolerance)
    both_are_solved_alone(second, name, limit, box, tolerance)
    if first_key.outcome is :solved(key)
        and second_key.outcome is :solved(other_key)
        and after is :solved(other) {
      // The counts of shared labels are the same, so neither scan gets a warning for those.
      key_counts_its_marks(first.own, own.kept, first_key, first.key, key.kept)
      key_counts_its_marks(second.own, other.kept, second_key, second.key, other_key.kept)

      // The placings are the same Fit, so they give the same corrections and the same gap.
      prove place_on_layout(own.fitted, key.fitted) returns _
      prove place_on_layout(other.fitted, other_key.fitted) returns _
      fit.same_fit(
        place_on_layout(own.fitted, key.fitted),
        place_on_layout(other.fitted, other_key.fitted),
      )
      prove other.correction == own.correction
      prove other.gap == own.gap
    }
  }
}

// Solving a plate under a key solves each of them alone, and it has no warning only if both have
// good marks.
proof fn both_are_solved_alone(
  scan: Scan,
  name: Text,
  limit: Microns,
  box: LayoutBox,
  tolerance: Microns,
) {
  claim if Key(name, scan.key, box, tolerance, limit) returns key
      and solve_other(scan.own, key, box, tolerance) returns outcome {
    plate.solve(scan.key, box, tolerance) returns _
      and plate.solve(scan.own, box, tolerance) returns _
      and if outcome is :solved(solution) and solution.doubt() is none {
        plate.solve(scan.key, box, tolerance) is :solved(held)
          and has_good_marks(held)
          and plate.solve(scan.own, box, tolerance) is :solved(own)
          and has_good_marks(own)
      }
  }
}
