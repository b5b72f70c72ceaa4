// The proofs of what can't change a plate's corrections and verdict, if they come without a
// warning. None of this is built into the program.
part of register

import ./rounding

// The paired marks of a key and of one other plate.
data Scan { key: List<Pair>, own: List<Pair> }

// Whether the plate, if it has no warning in the first scan, has none in the second, and has the
// same corrections, distances and verdict.
spec fn gets_same_advice(
  first: Scan,
  second: Scan,
  name: Text,
  limit: Microns,
  box: LayoutBox,
  tolerance: Microns,
) -> Bool {
  if Key(name, first.key, box, tolerance, limit) returns first_key {
    if Key(name, second.key, box, tolerance, limit) returns second_key {
      if solve_other(first.own, first_key, box, tolerance) returns before {
        if solve_other(second.own, second_key, box, tolerance) returns after {
          if before is :solved(solution) and solution.doubt() is none {
            after is :solved(other)
              and other.doubt() is none
              and other.correction == solution.correction
              and other.gap == solution.gap
          }
        }
      }
    }
  }
}

pub proof fn labels_are_ignored(
  scan: Scan,
  renamed: Scan,
  names: NewLabels,
  name: Text,
  limit: Microns,
  box: LayoutBox,
  tolerance: Microns,
) {
  require is_small(scan.key), are_renamed(scan.key, renamed.key, names)
  require is_small(scan.own), are_renamed(scan.own, renamed.own, names)
  require keeps_apart(scan.own, scan.key, names)
  claim gets_same_advice(scan, renamed, name, limit, box, tolerance)

  // Each plate keeps its own fit, so what's left is to count the labels that they share.
  renamed_are_same_marks(scan.key, renamed.key, names)
  renamed_are_same_marks(scan.own, renamed.own, names)
  plate.labels_keep_fit(scan.key, renamed.key, box, tolerance)
  plate.labels_keep_fit(scan.own, renamed.own, box, tolerance)
  renaming_keeps_count(scan.own, scan.key, renamed.own, renamed.key, names)
  if plate.solve(scan.key, box, tolerance) returns :solved(key)
      and has_good_marks(key)
      and plate.solve(scan.own, box, tolerance) returns :solved(own)
      and has_good_marks(own)
      and plate.solve(renamed.key, box, tolerance) returns :solved(renamed_key)
      and plate.solve(renamed.own, box, tolerance) returns :solved(renamed_own) {
    kept_marks_are_near(scan.key, box, tolerance)
    kept_marks_are_near(scan.own, box, tolerance)
    kept_marks_are_near(renamed.key, box, tolerance)
    kept_marks_are_near(renamed.own, box, tolerance)
    near_marks_are_renamed(scan.key, renamed.key, names, exact(key.fitted), tolerance)
    near_marks_are_renamed(scan.own, renamed.own, names, exact(own.fitted), tolerance)
    parts_stay_apart(own.kept, key.kept, scan.own, scan.key, names)
    renaming_keeps_count(own.kept, key.kept, renamed_own.kept, renamed_key.kept, names)
  }

  prove is_placed_alike(scan, renamed, box, tolerance)
  same_placing_same_advice(scan, renamed, name, limit, box, tolerance)
}

pub proof fn motion_is_ignored(
  scan: Scan,
  moved: Scan,
  motion: Similarity,
  name: Text,
  limit: Microns,
  box: LayoutBox,
  tolerance: Microns,
) {
  require is_small(scan.key), fit.are_moved(scan.key, moved.key, motion)
  require is_small(scan.own), fit.are_moved(scan.own, moved.own, motion)
  claim gets_same_advice(scan, moved, name, limit, box, tolerance)

  plate.motion_keeps_marks(scan.key, moved.key, motion, box, tolerance)
  plate.motion_keeps_marks(scan.own, moved.own, motion, box, tolerance)
  motion_keeps_count(scan.own, scan.key, moved.own, moved.key, motion)
  if plate.solve(scan.key, box, tolerance) returns :solved(key)
      and has_good_marks(key)
      and plate.solve(scan.own, box, tolerance) returns :solved(own)
      and has_good_marks(own)
      and plate.solve(moved.key, box, tolerance) returns :solved(moved_key)
      and plate.solve(moved.own, box, tolerance) returns :solved(moved_own) {
    motion_keeps_count(own.kept, key.kept, moved_own.kept, moved_key.kept, motion)
    s = exact(key.fitted)
    fit.motion_cancels(
      exact(own.fitted),
      exact(moved_own.fitted),
      s,
      exact(moved_key.fitted),
      motion,
    )
    rounding.one_root_is_nearest(
      1_000_000 + key.correction.size.value(),
      1_000_000 + moved_key.correction.size.value(),
      (1_000_000 * s.divisor) * (1_000_000 * s.divisor),
      s.a * s.a + s.b * s.b,
    )
  }

  prove is_placed_alike(scan, moved, box, tolerance)
  same_placing_same_advice(scan, moved, name, limit, box, tolerance)
}

// Whether good marks in the first scan are good in the second, and give the same placing, the
// same size for the key, and as many shared labels.
spec fn is_placed_alike(first: Scan, second: Scan, box: LayoutBox, tolerance: Microns) -> Bool {
  if plate.solve(first.key, box, tolerance) returns :solved(key) and has_good_marks(key) {
    if plate.solve(first.own, box, tolerance) returns :solved(own) and has_good_marks(own) {
      if plate.solve(second.key, box, tolerance) returns second_key
          and plate.solve(second.own, box, tolerance) returns after {
        second_key is :solved(other_key)
          and has_good_marks(other_key)
          and after is :solved(other)
          and has_good_marks(other)
          and shared_count(second.own, second.key) == shared_count(first.own, first.key)
          and shared_count(other.kept, other_key.kept) == shared_count(own.kept, key.kept)
          and other_key.correction.size.value() == key.correction.size.value()
          and placing_of(exact(other.fitted), exact(other_key.fitted))
            == placing_of(exact(own.fitted), exact(key.fitted))
      }
    }
  }
}

proof fn same_placing_same_advice(
  first: Scan,
  second: Scan,
  name: Text,
  limit: Microns,
  box: LayoutBox,
  tolerance: Microns,
) {
  require is_small(second.key), is_small(second.own)
  claim if is_placed_alike(first, second, box, tolerance) {
    gets_same_advice(first, second, name, limit, box, tolerance)
  }

  if is_placed_alike(first, second, box, tolerance)
      and Key(name, first.key, box, tolerance, limit) returns first_key
      and Key(name, second.key, box, tolerance, limit) returns second_key
      and solve_other(first.own, first_key, box, tolerance) returns :solved(own)
      and solve_other(second.own, second_key, box, tolerance) returns after
      and own.doubt() is none {
    prove plate.solve(first.key, box, tolerance) is :solved(alone) and has_good_marks(alone)
    prove plate.solve(first.own, box, tolerance) is :solved(alone) and has_good_marks(alone)
    prove plate.solve(second.key, box, tolerance) returns _
    prove plate.solve(second.own, box, tolerance) returns _
    prove plate.solve(first.key, box, tolerance) returns _
    prove plate.solve(first.own, box, tolerance) returns _
    prove plate.solve(second.key, box, tolerance) is :solved(alone) and has_good_marks(alone)
    prove plate.solve(second.own, box, tolerance) is :solved(alone) and has_good_marks(alone)
    if first_key.outcome is :solved(key)
        and second_key.outcome is :solved(other_key)
        and after is :solved(other) {
      key_counts_its_marks(first.own, own.kept, first_key, first.key, key.kept)
      key_counts_its_marks(second.own, other.kept, second_key, second.key, other_key.kept)
      prove place_on_layout(own.fitted, key.fitted) returns _
      prove place_on_layout(other.fitted, other_key.fitted) returns _
      plate.same_fit(
        place_on_layout(own.fitted, key.fitted),
        place_on_layout(other.fitted, other_key.fitted),
      )
      prove other.correction == own.correction
      prove other.gap == own.gap
    }
  }
}
