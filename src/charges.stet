// What things should cost, in exact numbers. Only claims use this, and it shares no code with the
// functions that work the costs out, except for a passage's length.

part proofs/charges

import ./costs { Cost, Weights, one_miss }
import ./groups { Group, marks_in }
import ./markings { Mark, Sheet }
import ./pieces { is_bridged_by, is_bridged_by_mark }
import ./stretches { Extent, Stretch, counted }

pub spec fn seen_by(sheets: [Sheet], annotator: Int, extent: Extent) -> Int {
  claim 0 <= result <= extent.end - extent.start

  sheet = sheets.get(annotator) else return 0
  sheet.coverage.count_between(extent.start, extent.end)
}

// Someone who left out an extent is charged for the share of it that they reviewed.
pub spec fn miss_charge(sheets: [Sheet], annotator: Int, extent: Extent) -> Int {
  opaque

  claim 0 <= result <= one_miss
  claim (result == 0) == (seen_by(sheets, annotator, extent) == 0)

  (seen_by(sheets, annotator, extent) * one_miss).ceil_div(extent.end - extent.start)
}

// Someone who bridged a piece hasn't missed it.
pub spec fn omission_charge(sheets: [Sheet], annotator: Int, mark: Mark) -> Int {
  claim result >= 0

  if is_bridged_by(sheets, mark, annotator) { return 0 }
  miss_charge(sheets, annotator, mark.extent)
}

// They're charged for what they left out of it, as a difference of edges from the whole passage.
pub spec fn leftover_charge(sheets: [Sheet], weights: Weights, annotator: Int, piece: Mark) -> Int {
  opaque

  claim result >= 0
  claim result + omission_charge(sheets, annotator, piece)
    <= miss_charge(sheets, annotator, piece.extent)

  if not is_bridged_by(sheets, piece, annotator) { return 0 }
  owner = sheets.get(piece.annotator) else return 0
  left_out = left_out_by(sheets, annotator, piece)
  distance = distance_of(left_out, 2 * owner.passages.length_around(piece) - left_out)
  miss = miss_charge(sheets, annotator, piece.extent)
  min((miss * distance * weights.boundary).ceil_div(100 * one_miss), miss)
}

pub spec fn left_out_by(sheets: [Sheet], annotator: Int, mark: Mark) -> Int {
  claim 0 <= result <= mark.extent.end - mark.extent.start

  sheet = sheets.get(annotator) else return 0
  sheet.count_left_out(mark.label, mark.extent.start, mark.extent.end)
}

// What a mark costs against someone who has none in its group.
pub spec fn unmatched_charge(sheets: [Sheet], weights: Weights, annotator: Int, mark: Mark) -> Int {
  omission_charge(sheets, annotator, mark) + leftover_charge(sheets, weights, annotator, mark)
}

pub spec fn apart_charge(sheets: [Sheet], weights: Weights, a: Mark, b: Mark) -> Int {
  unmatched_charge(sheets, weights, b.annotator, a)
    + unmatched_charge(sheets, weights, a.annotator, b)
}

pub spec fn both_missed(sheets: [Sheet], a: Mark, b: Mark) -> Int {
  miss_charge(sheets, b.annotator, a.extent) + miss_charge(sheets, a.annotator, b.extent)
}

// The part of a mark that lies in the reviewed region which holds another. It may be empty.
pub spec fn view(mark: Mark, other: Mark) -> Stretch {
  Stretch {
    start: max(mark.extent.start, other.region.start),
    end: min(mark.extent.end, other.region.end),
  }
}

pub spec fn are_comparable(a: Mark, b: Mark) -> Bool {
  view(a, b).start < view(a, b).end and view(b, a).start < view(b, a).end
}

// How many positions of a mark lie beyond a gap from another mark, and were reviewed by that one's
// annotator but not given its label.
pub spec fn unanswered(sheets: [Sheet], mark: Mark, other: Mark) -> Int {
  claim result >= 0

  sheet = sheets.get(other.annotator) else return 0
  sheet.count_left_out(other.label, mark.extent.start, min(mark.extent.end, other.region.start))
    + sheet.count_left_out(other.label, max(mark.extent.start, other.region.end), mark.extent.end)
}

// How far two marks' edges are off, and the sum of their lengths.
pub spec fn pair_offset(sheets: [Sheet], a: Mark, b: Mark) -> Int {
  offset_of(view(a, b), view(b, a)) + unanswered(sheets, a, b) + unanswered(sheets, b, a)
}

pub spec fn pair_lengths(sheets: [Sheet], a: Mark, b: Mark) -> Int {
  lengths_of(view(a, b), view(b, a)) + unanswered(sheets, a, b) + unanswered(sheets, b, a)
}

pub spec fn offset_of(a: Stretch, b: Stretch) -> Int {
  (a.start - b.start).abs() + (a.end - b.end).abs()
}

pub spec fn lengths_of(a: Stretch, b: Stretch) -> Int { a.end - a.start + b.end - b.start }

// The square of offset / lengths, in millionths.
pub spec fn distance_of(offset: Int, lengths: Int) -> Int {
  opaque

  require offset >= 0, lengths > 0

  claim result >= 0 and (result == 0) == (offset == 0)

  ratio = (offset * one_miss).ceil_div(lengths)
  (ratio * ratio).ceil_div(one_miss)
}

// Whether one mark bridges the other, or they don't differ at all. Then neither is left over.
pub spec fn are_kin(sheets: [Sheet], a: Mark, b: Mark) -> Bool {
  a.label == b.label
    and (pair_offset(sheets, a, b) == 0
      or is_bridged_by_mark(sheets, a, b)
      or is_bridged_by_mark(sheets, b, a))
}

// What a pair's percentages are taken of. A left-over piece adds nothing to it.
pub spec fn stake_of(sheets: [Sheet], a: Mark, b: Mark) -> Int {
  opaque

  claim result >= 0

  if are_kin(sheets, a, b) { return both_missed(sheets, a, b) }
  omission_charge(sheets, b.annotator, a) + omission_charge(sheets, a.annotator, b)
}

pub spec fn edge_charge(sheets: [Sheet], weights: Weights, a: Mark, b: Mark) -> Int {
  opaque

  claim result >= 0

  if not are_comparable(a, b) { return 0 }
  distance = distance_of(pair_offset(sheets, a, b), pair_lengths(sheets, a, b))
  (stake_of(sheets, a, b) * distance * weights.boundary).ceil_div(100 * one_miss)
}

pub spec fn boundary_charge(sheets: [Sheet], weights: Weights, a: Mark, b: Mark) -> Int {
  opaque

  claim result >= 0

  apart = apart_charge(sheets, weights, a, b)
  if not are_comparable(a, b) { return apart }
  if are_kin(sheets, a, b) { return min(edge_charge(sheets, weights, a, b), apart) }
  edge_charge(sheets, weights, a, b)
    + leftover_charge(sheets, weights, b.annotator, a)
    + leftover_charge(sheets, weights, a.annotator, b)
}

pub spec fn label_weight(weights: Weights, a: Size, b: Size) -> Int {
  claim result >= 0 and (result == 0) == (a == b)

  if a == b { return 0 }
  weights.pairs.get(if a < b { (a, b) } else { (b, a) }) else weights.label
}

pub spec fn label_charge(sheets: [Sheet], weights: Weights, a: Mark, b: Mark) -> Int {
  opaque

  claim result >= 0

  if not are_comparable(a, b) { return 0 }
  (stake_of(sheets, a, b) * label_weight(weights, a.label, b.label)).ceil_div(100)
}

// Whether two marks cost less than what's at stake, or else can't be compared.
pub spec fn is_worth_pairing(sheets: [Sheet], weights: Weights, a: Mark, b: Mark) -> Bool {
  not are_comparable(a, b)
    or edge_charge(sheets, weights, a, b) + label_charge(sheets, weights, a, b)
      < stake_of(sheets, a, b)
}

// Whether two marks may be in one group.
pub spec fn can_share(sheets: [Sheet], weights: Weights, a: Mark, b: Mark) -> Bool {
  opaque

  a.annotator != b.annotator
    and is_worth_pairing(sheets, weights, a, b)
    and is_worth_pairing(sheets, weights, b, a)
}

pub spec data Charge { boundary: Int, label: Int, existence: Int }

pub spec fn Charge.total(self) -> Int { @boundary + @label + @existence }

pub spec fn Charge.is_paid_by(self, cost: Cost) -> Bool {
  cost.boundary == @boundary and cost.label == @label and cost.existence == @existence
}

pub spec fn group_charge(sheets: [Sheet], weights: Weights, marks: [Mark]) -> Charge {
  Charge {
    boundary: boundary_charges(sheets, weights, marks) + leftover_charges(sheets, weights, marks),
    label: label_charges(sheets, weights, marks),
    existence: existence_charge(sheets, marks),
  }
}

pub spec fn boundary_charges(sheets: [Sheet], weights: Weights, marks: [Mark]) -> Int {
  claim result >= 0

  last = marks.last() else return 0
  others = marks[..marks.size - 1]
  boundary_charges(sheets, weights, others)
    + others.sum(other => boundary_charge(sheets, weights, last, other))
}

pub spec fn label_charges(sheets: [Sheet], weights: Weights, marks: [Mark]) -> Int {
  claim result >= 0

  last = marks.last() else return 0
  others = marks[..marks.size - 1]
  label_charges(sheets, weights, others)
    + others.sum(other => label_charge(sheets, weights, last, other))
}

pub spec fn existence_charge(sheets: [Sheet], marks: [Mark]) -> Int {
  claim result >= 0

  range_list(0, sheets.size).sum(annotator => absence_charge(sheets, marks, annotator))
}

pub spec fn absence_charge(sheets: [Sheet], marks: [Mark], annotator: Int) -> Int {
  claim result >= 0

  if any mark in marks { mark.annotator == annotator } { return 0 }
  marks.sum(mark => omission_charge(sheets, annotator, mark))
}

pub spec fn leftover_charges(sheets: [Sheet], weights: Weights, marks: [Mark]) -> Int {
  claim result >= 0

  range_list(0, sheets.size).sum(annotator => bridger_charge(sheets, weights, marks, annotator))
}

pub spec fn bridger_charge(
  sheets: [Sheet],
  weights: Weights,
  marks: [Mark],
  annotator: Int,
) -> Int {
  claim result >= 0

  if any mark in marks { mark.annotator == annotator } { return 0 }
  marks.sum(mark => leftover_charge(sheets, weights, annotator, mark))
}

pub spec fn total_charge(sheets: [Sheet], weights: Weights, groups: [Group]) -> Charge {
  Charge {
    boundary: groups.sum(group => group_charge(sheets, weights, marks_in(sheets, group)).boundary),
    label: groups.sum(group => label_charges(sheets, weights, marks_in(sheets, group))),
    existence: groups.sum(group => existence_charge(sheets, marks_in(sheets, group))),
  }
}

// What some marks would be charged if each were left alone, and none were bridged.
pub spec fn ceiling_of(sheets: [Sheet], marks: [Mark]) -> Int {
  claim result >= 0

  marks.sum(mark => full_charges(sheets, [mark]))
}

// What would be charged if those who have a mark in a group had each missed the others'.
pub spec fn pairs_missed(sheets: [Sheet], marks: [Mark]) -> Int {
  last = marks.last() else return 0
  others = marks[..marks.size - 1]
  pairs_missed(sheets, others) + others.sum(other => both_missed(sheets, last, other))
}

// What would be charged if all who have no mark in a group had missed all of it.
pub spec fn full_charges(sheets: [Sheet], marks: [Mark]) -> Int {
  claim result >= 0

  range_list(0, sheets.size).sum(annotator => full_charge(sheets, marks, annotator))
}

pub spec fn full_charge(sheets: [Sheet], marks: [Mark], annotator: Int) -> Int {
  claim result >= 0

  if any mark in marks { mark.annotator == annotator } { return 0 }
  marks.sum(mark => miss_charge(sheets, annotator, mark.extent))
}

// Whether each two marks may be in one group.
pub spec fn can_all_share(sheets: [Sheet], weights: Weights, marks: [Mark]) -> Bool {
  every at, mark in marks {
    mark.annotator < sheets.size
      and every earlier in 0..at { can_share(sheets, weights, mark, marks[earlier]) }
  }
}
