// What things should cost, in exact numbers. Only claims use this, and it shares no code with the
// functions that work the costs out.

part proofs/charges

import ./costs { Cost, Weights, one_miss }
import ./groups { Group, marks_in }
import ./stretches { Extent, Stretch }
import ./studies { Mark, Sheet }

pub spec fn seen_by(sheets: [Sheet], annotator: Int, extent: Extent) -> Int {
  claim 0 <= result <= extent.end - extent.start

  sheet = sheets.get(annotator) else return 0
  sheet.coverage.count_between(extent.start, extent.end)
}

// Someone who left out an extent is charged for the share of it that they reviewed.
pub spec fn miss_charge(sheets: [Sheet], annotator: Int, extent: Extent) -> Int {
  opaque

  claim 0 <= result <= one_miss
  claim (result == 0) == (seen_by(sheets, annotator, extent) == 0)

  (seen_by(sheets, annotator, extent) * one_miss).ceil_div(extent.end - extent.start)
}

pub spec fn apart_charge(sheets: [Sheet], a: Mark, b: Mark) -> Int {
  miss_charge(sheets, b.annotator, a.extent) + miss_charge(sheets, a.annotator, b.extent)
}

// The part of a mark that lies in the reviewed region which holds another. It may be empty.
pub spec fn view(mark: Mark, other: Mark) -> Stretch {
  Stretch {
    start: max(mark.extent.start, other.region.start),
    end: min(mark.extent.end, other.region.end),
  }
}

pub spec fn are_comparable(a: Mark, b: Mark) -> Bool {
  view(a, b).start < view(a, b).end and view(b, a).start < view(b, a).end
}

// How many positions of a mark lie beyond a gap from another mark, and were reviewed by that one's
// annotator but not given its label.
pub spec fn unanswered(sheets: [Sheet], mark: Mark, other: Mark) -> Int {
  claim result >= 0

  sheet = sheets.get(other.annotator) else return 0
  sheet.count_left_out(other.label, mark.extent.start, min(mark.extent.end, other.region.start))
    + sheet.count_left_out(other.label, max(mark.extent.start, other.region.end), mark.extent.end)
}

// How far two marks' edges are off, and the sum of their lengths.
pub spec fn pair_offset(sheets: [Sheet], a: Mark, b: Mark) -> Int {
  offset_of(view(a, b), view(b, a)) + unanswered(sheets, a, b) + unanswered(sheets, b, a)
}

pub spec fn pair_lengths(sheets: [Sheet], a: Mark, b: Mark) -> Int {
  lengths_of(view(a, b), view(b, a)) + unanswered(sheets, a, b) + unanswered(sheets, b, a)
}

pub spec fn offset_of(a: Stretch, b: Stretch) -> Int {
  (a.start - b.start).abs() + (a.end - b.end).abs()
}

pub spec fn lengths_of(a: Stretch, b: Stretch) -> Int { a.end - a.start + b.end - b.start }

// The square of offset / lengths, in millionths.
pub spec fn distance_of(offset: Int, lengths: Int) -> Int {
  opaque

  require offset >= 0, lengths > 0

  claim result >= 0 and (result == 0) == (offset == 0)

  ratio = (offset * one_miss).ceil_div(lengths)
  (ratio * ratio).ceil_div(one_miss)
}

pub spec fn boundary_charge(sheets: [Sheet], weights: Weights, a: Mark, b: Mark) -> Int {
  opaque

  claim result >= 0

  if not are_comparable(a, b) { return apart_charge(sheets, a, b) }
  distance = distance_of(pair_offset(sheets, a, b), pair_lengths(sheets, a, b))
  (apart_charge(sheets, a, b) * distance * weights.boundary).ceil_div(100 * one_miss)
}

pub spec fn label_weight(weights: Weights, a: Size, b: Size) -> Int {
  claim result >= 0 and (result == 0) == (a == b)

  if a == b { return 0 }
  weights.pairs.get(if a < b { (a, b) } else { (b, a) }) else weights.label
}

pub spec fn label_charge(sheets: [Sheet], weights: Weights, a: Mark, b: Mark) -> Int {
  opaque

  claim result >= 0

  if not are_comparable(a, b) { return 0 }
  (apart_charge(sheets, a, b) * label_weight(weights, a.label, b.label)).ceil_div(100)
}

// Whether two marks are cheaper together than apart, or else can't be compared.
pub spec fn is_worth_pairing(sheets: [Sheet], weights: Weights, a: Mark, b: Mark) -> Bool {
  not are_comparable(a, b)
    or boundary_charge(sheets, weights, a, b) + label_charge(sheets, weights, a, b)
      < apart_charge(sheets, a, b)
}

// Whether two marks may be in one group.
pub spec fn can_share(sheets: [Sheet], weights: Weights, a: Mark, b: Mark) -> Bool {
  opaque

  a.annotator != b.annotator
    and is_worth_pairing(sheets, weights, a, b)
    and is_worth_pairing(sheets, weights, b, a)
}

pub spec data Charge { boundary: Int, label: Int, existence: Int }

pub spec fn Charge.total(self) -> Int { @boundary + @label + @existence }

pub spec fn Charge.is_paid_by(self, cost: Cost) -> Bool {
  cost.boundary == @boundary and cost.label == @label and cost.existence == @existence
}

pub spec fn group_charge(sheets: [Sheet], weights: Weights, marks: [Mark]) -> Charge {
  Charge {
    boundary: boundary_charges(sheets, weights, marks),
    label: label_charges(sheets, weights, marks),
    existence: existence_charge(sheets, marks),
  }
}

pub spec fn boundary_charges(sheets: [Sheet], weights: Weights, marks: [Mark]) -> Int {
  claim result >= 0

  last = marks.last() else return 0
  others = marks[..marks.size - 1]
  boundary_charges(sheets, weights, others)
    + others.sum(other => boundary_charge(sheets, weights, last, other))
}

pub spec fn label_charges(sheets: [Sheet], weights: Weights, marks: [Mark]) -> Int {
  claim result >= 0

  last = marks.last() else return 0
  others = marks[..marks.size - 1]
  label_charges(sheets, weights, others)
    + others.sum(other => label_charge(sheets, weights, last, other))
}

pub spec fn existence_charge(sheets: [Sheet], marks: [Mark]) -> Int {
  claim result >= 0

  range_list(0, sheets.size).sum(annotator => absence_charge(sheets, marks, annotator))
}

pub spec fn absence_charge(sheets: [Sheet], marks: [Mark], annotator: Int) -> Int {
  claim result >= 0

  if any mark in marks { mark.annotator == annotator } { return 0 }
  marks.sum(mark => miss_charge(sheets, annotator, mark.extent))
}

pub spec fn total_charge(sheets: [Sheet], weights: Weights, groups: [Group]) -> Charge {
  Charge {
    boundary: groups.sum(group => boundary_charges(sheets, weights, marks_in(sheets, group))),
    label: groups.sum(group => label_charges(sheets, weights, marks_in(sheets, group))),
    existence: groups.sum(group => existence_charge(sheets, marks_in(sheets, group))),
  }
}

// What some marks would be charged if each were left alone.
pub spec fn ceiling_of(sheets: [Sheet], marks: [Mark]) -> Int {
  claim result >= 0

  marks.sum(mark => existence_charge(sheets, [mark]))
}

// Whether each two marks may be in one group.
pub spec fn can_all_share(sheets: [Sheet], weights: Weights, marks: [Mark]) -> Bool {
  every at, mark in marks {
    mark.annotator < sheets.size
      and every earlier in 0..at { can_share(sheets, weights, mark, marks[earlier]) }
  }
}
