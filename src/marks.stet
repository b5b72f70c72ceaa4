// Registration marks, and how a scanned one is paired with its reference.
import ./geometry { Bounds, LayoutBox, Position, Shortfall, has_three_distinct, has_triangle }

// One cross of one plate: where the layout puts it, and where it landed.
pub data Pair { label: Text, reference: Position, scanned: Position }

// Positions by label. A label can't have two, so a scanned mark has at most one reference.
pub type Marks = Map<Text, Position>

pub data Pairing {
  pairs: List<Pair>,
  unpaired: List<Text>,  // the scanned labels that the layout doesn't have
}

// Both lists are sorted by label, so that the order of a file's rows can't change an answer.
pub fn pair_up(scanned: Marks, layout: Marks) -> Pairing {
  claim every pair in result.pairs {
    scanned.get(pair.label) == pair.scanned and layout.get(pair.label) == pair.reference
  }

  claim result.unpaired.is_sorted()
  claim every label in result.unpaired { scanned.has(label) and not layout.has(label) }
  claim every label, _ in scanned {
    result.pairs.count(pair => pair.label == label) + result.unpaired.count(other => other == label)
      == 1
  }

  var pairs = List<Pair>(), unpaired = List<Text>()
  for label, position in scanned {
    if layout.get(label) is some(reference) {
      pairs.push(Pair { label, reference, scanned: position })
    } else {
      unpaired.push(label)
    }
  }

  pairs.sort_by(pair => pair.label[..])
  unpaired.sort()
  Pairing { pairs, unpaired }
}

// Why a plate's marks don't meet the three-mark rule.
pub type Defect = too_few_marks | in_layout(Shortfall) | in_scan(Shortfall)

pub spec fn meets_three_mark_rule(pairs: [Pair]) -> Bool {
  pairs.size >= 3
    and has_triangle(pairs.map(pair => pair.reference))
    and has_triangle(pairs.map(pair => pair.scanned))
}

pub proof fn more_marks_meet_rule(part: [Pair], pairs: [Pair]) {
  require meets_three_mark_rule(part),
    part.size <= pairs.size,
    every pair in part { pairs.has(pair) }
  claim meets_three_mark_rule(pairs)
}

// Whether `defect` is true of the marks.
pub spec fn has_defect(pairs: [Pair], defect: Defect) -> Bool {
  match defect {
    :too_few_marks => pairs.size < 3
    :in_layout(why) => falls_short(pairs.map(pair => pair.reference), why)
    :in_scan(why) => falls_short(pairs.map(pair => pair.scanned), why)
  }
}

spec fn falls_short(positions: [Position], why: Shortfall) -> Bool {
  match why {
    :too_few_positions => not has_three_distinct(positions)
    :on_one_line => has_three_distinct(positions) and not has_triangle(positions)
  }
}

// The rule applies to the layout too, since noise moves a scanned row of marks off its line.
pub fn three_mark_defect(pairs: [Pair]) -> Defect? {
  claim (result is none) == meets_three_mark_rule(pairs)
  claim if result is some(defect) { has_defect(pairs, defect) }

  if pairs.size < 3 { return :too_few_marks }
  if geometry.shortfall(pairs.map(pair => pair.reference)) is some(why) { return :in_layout(why) }
  if geometry.shortfall(pairs.map(pair => pair.scanned)) is some(why) { return :in_scan(why) }
  none
}

// Whether the marks' places in the layout reach across half of its width, and half of its height.
pub spec fn spans_half(pairs: [Pair], box: LayoutBox) -> Bool {
  Bounds { low, high } = box.bounds
  (any a in pairs, b in pairs {
    2 * (a.reference.x.units - b.reference.x.units) >= high.x.units - low.x.units
  })
    and any a in pairs, b in pairs {
      2 * (a.reference.y.units - b.reference.y.units) >= high.y.units - low.y.units
    }
}

pub fn is_narrow(pairs: [Pair], box: LayoutBox) -> Bool {
  require not pairs.is_empty()
  claim result == not spans_half(pairs, box)

  bounds = geometry.bounds_of(pairs.map(pair => pair.reference))
  2 * bounds.width() < box.bounds.width() or 2 * bounds.height() < box.bounds.height()
}

test "marks are paired by label, whatever their order" {
  a = Position { x: 1, y: 2 }
  b = Position { x: 3, y: 4 }
  layout: Marks = Map.of_pairs([("TL", a), ("BR", b), ("BL", a)])
  expect pair_up(Map.of_pairs([("TL", b), ("tl", a), ("BR", a)]), layout) == Pairing {
    pairs: [
      Pair { label: "BR", reference: b, scanned: a },
      Pair { label: "TL", reference: a, scanned: b },
    ],
    unpaired: ["tl"],
  }
}
