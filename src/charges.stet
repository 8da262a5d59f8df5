// What things should cost, in exact numbers. Only claims use this, and it shares no code with the
// functions that work the costs out.

import ./costs { Cost, Weights, one_miss }
import ./groups { Group, marks_in }
import ./stretches { Extent, Stretch }
import ./studies { Mark, Sheet }

pub spec fn seen_by(sheets: [Sheet], annotator: Int, extent: Extent) -> Int {
  claim 0 <= result <= extent.end - extent.start

  sheet = sheets.get(annotator) else return 0
  sheet.coverage.count_between(extent.start, extent.end)
}

// Someone who left out an extent is charged for the share of it that they reviewed.
pub spec fn miss_charge(sheets: [Sheet], annotator: Int, extent: Extent) -> Int {
  opaque

  claim 0 <= result <= one_miss
  claim (result == 0) == (seen_by(sheets, annotator, extent) == 0)

  (seen_by(sheets, annotator, extent) * one_miss).ceil_div(extent.end - extent.start)
}

pub spec fn apart_charge(sheets: [Sheet], a: Mark, b: Mark) -> Int {
  miss_charge(sheets, b.annotator, a.extent) + miss_charge(sheets, a.annotator, b.extent)
}

// The part of a mark that lies in the reviewed region which holds another. It may be empty.
pub spec fn view(mark: Mark, other: Mark) -> Stretch {
  Stretch {
    start: max(mark.extent.start, other.region.start),
    end: min(mark.extent.end, other.region.end),
  }
}

pub spec fn are_comparable(a: Mark, b: Mark) -> Bool {
  view(a, b).start < view(a, b).end and view(b, a).start < view(b, a).end
}

pub spec fn offset_of(a: Stretch, b: Stretch) -> Int {
  (a.start - b.start).abs() + (a.end - b.end).abs()
}

pub spec fn lengths_of(a: Stretch, b: Stretch) -> Int { a.end - a.start + b.end - b.start }

// The square of offset / lengths, in millionths.
pub spec fn distance_of(offset: Int, lengths: Int) -> Int {
  opaque

  require offset >= 0, lengths > 0

  claim result >= 0 and (result == 0) == (offset == 0)

  ratio = (offset * one_miss).ceil_div(lengths)
  (ratio * ratio).ceil_div(one_miss)
}

pub proof fn far_apart(offset: Int, lengths: Int) {
  require offset >= 0, lengths > 0

  claim if offset >= 10 * lengths { distance_of(offset, lengths) >= 100 * one_miss }
  claim if offset < 10 * lengths { distance_of(offset, lengths) <= 100 * one_miss }

  ratio = (offset * one_miss).ceil_div(lengths)
  prove if offset >= 10 * lengths { ratio >= 10 * one_miss }
  prove if ratio >= 10 * one_miss { ratio * ratio >= 100 * one_miss * one_miss }
}

pub spec fn boundary_charge(sheets: [Sheet], weights: Weights, a: Mark, b: Mark) -> Int {
  opaque

  claim result >= 0

  if not are_comparable(a, b) { return apart_charge(sheets, a, b) }
  distance = distance_of(offset_of(view(a, b), view(b, a)), lengths_of(view(a, b), view(b, a)))
  (apart_charge(sheets, a, b) * distance * weights.boundary).ceil_div(100 * one_miss)
}

pub spec fn label_weight(weights: Weights, a: Size, b: Size) -> Int {
  claim result >= 0 and (result == 0) == (a == b)

  if a == b { return 0 }
  weights.pairs.get(if a < b { (a, b) } else { (b, a) }) else weights.label
}

pub spec fn label_charge(sheets: [Sheet], weights: Weights, a: Mark, b: Mark) -> Int {
  opaque

  claim result >= 0

  if not are_comparable(a, b) { return 0 }
  (apart_charge(sheets, a, b) * label_weight(weights, a.label, b.label)).ceil_div(100)
}

// Whether two marks are cheaper together than apart, or else can't be compared.
pub spec fn is_worth_pairing(sheets: [Sheet], weights: Weights, a: Mark, b: Mark) -> Bool {
  not are_comparable(a, b)
    or boundary_charge(sheets, weights, a, b) + label_charge(sheets, weights, a, b)
      < apart_charge(sheets, a, b)
}

// Whether two marks may be in one group.
pub spec fn can_share(sheets: [Sheet], weights: Weights, a: Mark, b: Mark) -> Bool {
  opaque

  a.annotator != b.annotator
    and is_worth_pairing(sheets, weights, a, b)
    and is_worth_pairing(sheets, weights, b, a)
}

// Rounding never lets through a pair whose charges come to 100 percent by the README's formula.
pub proof fn paired_only_under_100(sheets: [Sheet], weights: Weights, a: Mark, b: Mark) {
  require can_share(sheets, weights, a, b), are_comparable(a, b)

  spec offset = offset_of(view(a, b), view(b, a))
  spec lengths = lengths_of(view(a, b), view(b, a))

  claim weights.boundary * offset * offset
    < (100 - label_weight(weights, a.label, b.label)) * lengths * lengths

  (apart, label) = (apart_charge(sheets, a, b), label_weight(weights, a.label, b.label))
  distance = distance_of(offset, lengths)
  prove 100 * one_miss * boundary_charge(sheets, weights, a, b)
    >= apart * distance * weights.boundary
  prove 100 * label_charge(sheets, weights, a, b) >= apart * label
  prove apart * distance * weights.boundary < apart * (100 - label) * one_miss
  distance_rounds_up(offset, lengths)
  prove weights.boundary * offset * offset * one_miss
    <= weights.boundary * distance * lengths * lengths
}

proof fn distance_rounds_up(offset: Int, lengths: Int) {
  require offset >= 0, lengths > 0

  claim offset * offset * one_miss <= distance_of(offset, lengths) * lengths * lengths

  ratio = (offset * one_miss).ceil_div(lengths)
  prove offset * one_miss <= ratio * lengths
  prove (offset * one_miss) * (offset * one_miss) <= (ratio * lengths) * (ratio * lengths)
  prove ratio * ratio <= distance_of(offset, lengths) * one_miss
}

pub proof fn either_way_round(sheets: [Sheet], weights: Weights, a: Mark, b: Mark) {
  claim is_worth_pairing(sheets, weights, a, b) == is_worth_pairing(sheets, weights, b, a)
}

pub spec data Charge { boundary: Int, label: Int, existence: Int }

pub spec fn Charge.total(self) -> Int { @boundary + @label + @existence }

pub spec fn Charge.is_paid_by(self, cost: Cost) -> Bool {
  cost.boundary == @boundary and cost.label == @label and cost.existence == @existence
}

pub spec fn group_charge(sheets: [Sheet], weights: Weights, marks: [Mark]) -> Charge {
  Charge {
    boundary: boundary_charges(sheets, weights, marks),
    label: label_charges(sheets, weights, marks),
    existence: existence_charge(sheets, marks),
  }
}

pub spec fn boundary_charges(sheets: [Sheet], weights: Weights, marks: [Mark]) -> Int {
  claim result >= 0

  last = marks.last() else return 0
  others = marks[..marks.size - 1]
  boundary_charges(sheets, weights, others)
    + others.sum(other => boundary_charge(sheets, weights, last, other))
}

pub spec fn label_charges(sheets: [Sheet], weights: Weights, marks: [Mark]) -> Int {
  claim result >= 0

  last = marks.last() else return 0
  others = marks[..marks.size - 1]
  label_charges(sheets, weights, others)
    + others.sum(other => label_charge(sheets, weights, last, other))
}

pub spec fn existence_charge(sheets: [Sheet], marks: [Mark]) -> Int {
  claim result >= 0

  range_list(0, sheets.size).sum(annotator => absence_charge(sheets, marks, annotator))
}

pub spec fn absence_charge(sheets: [Sheet], marks: [Mark], annotator: Int) -> Int {
  claim result >= 0

  if any mark in marks { mark.annotator == annotator } { return 0 }
  marks.sum(mark => miss_charge(sheets, annotator, mark.extent))
}

pub spec fn total_charge(sheets: [Sheet], weights: Weights, groups: [Group]) -> Charge {
  Charge {
    boundary: groups.sum(group => boundary_charges(sheets, weights, marks_in(sheets, group))),
    label: groups.sum(group => label_charges(sheets, weights, marks_in(sheets, group))),
    existence: groups.sum(group => existence_charge(sheets, marks_in(sheets, group))),
  }
}

// What some marks would be charged if each were left alone.
pub spec fn ceiling_of(sheets: [Sheet], marks: [Mark]) -> Int {
  claim result >= 0

  marks.sum(mark => existence_charge(sheets, [mark]))
}

// Whether each two marks may be in one group.
pub spec fn can_all_share(sheets: [Sheet], weights: Weights, marks: [Mark]) -> Bool {
  every at, mark in marks {
    mark.annotator < sheets.size
      and every earlier in 0..at { can_share(sheets, weights, mark, marks[earlier]) }
  }
}

// A group never costs more than its marks would alone.
pub proof fn grouping_never_costs_more(sheets: [Sheet], weights: Weights, marks: [Mark]) {
  require can_all_share(sheets, weights, marks)

  claim group_charge(sheets, weights, marks).total() <= ceiling_of(sheets, marks)

  if marks.last() is some(last) {
    others = marks[..marks.size - 1]
    grouping_never_costs_more(sheets, weights, others)
    joining_saves(sheets, others, last)
    prove every other in others {
      boundary_charge(sheets, weights, last, other) + label_charge(sheets, weights, last, other)
        <= apart_charge(sheets, last, other)
    }

    prove others.sum(other => boundary_charge(sheets, weights, last, other))
        + others.sum(other => label_charge(sheets, weights, last, other))
      <= others.sum(other => apart_charge(sheets, last, other))
  }
}

// A mark that joins a group is no longer missed by its members, nor theirs by its annotator.
proof fn joining_saves(sheets: [Sheet], marks: [Mark], mark: Mark) {
  require mark.annotator < sheets.size, marks.all_distinct(other => other.annotator)
  require every other in marks {
    other.annotator < sheets.size and other.annotator != mark.annotator
  }

  claim existence_charge(sheets, marks + [mark])
      + marks.sum(other => apart_charge(sheets, mark, other))
    == existence_charge(sheets, marks) + existence_charge(sheets, [mark])

  everyone = range_list(0, sheets.size)
  prove every annotator in everyone {
    absence_charge(sheets, marks + [mark], annotator) + saving(sheets, marks, mark, annotator)
      == absence_charge(sheets, marks, annotator) + absence_charge(sheets, [mark], annotator)
  }

  prove every other in marks {
    apart_charge(sheets, mark, other)
      == everyone.sum(annotator => share_of(sheets, mark, other, annotator))
  } by {
    shares_add_up(sheets, mark, other, sheets.size)
  }

  sum_by_rows_or_columns(
    marks,
    everyone,
    (other, annotator) => share_of(sheets, mark, other, annotator),
    other => apart_charge(sheets, mark, other),
    annotator => saving(sheets, marks, mark, annotator),
  )
}

// What one annotator pays of the charge for leaving two marks apart.
spec fn share_of(sheets: [Sheet], a: Mark, b: Mark, annotator: Int) -> Int {
  (if annotator == b.annotator { miss_charge(sheets, annotator, a.extent) } else { 0 })
    + if annotator == a.annotator { miss_charge(sheets, annotator, b.extent) } else { 0 }
}

spec fn saving(sheets: [Sheet], marks: [Mark], mark: Mark, annotator: Int) -> Int {
  marks.sum(other => share_of(sheets, mark, other, annotator))
}

proof fn shares_add_up(sheets: [Sheet], a: Mark, b: Mark, count: Int) {
  require count >= 0

  claim range_list(0, count).sum(annotator => share_of(sheets, a, b, annotator))
    == (if b.annotator < count { miss_charge(sheets, b.annotator, a.extent) } else { 0 })
      + if a.annotator < count { miss_charge(sheets, a.annotator, b.extent) } else { 0 }
}
