// What follows from the charges.

part of charges

pub proof fn far_apart(offset: Int, lengths: Int) {
  require offset >= 0, lengths > 0

  claim if offset >= 10 * lengths { distance_of(offset, lengths) >= 100 * one_miss }
  claim if offset < 10 * lengths { distance_of(offset, lengths) <= 100 * one_miss }

  ratio = (offset * one_miss).ceil_div(lengths)
  prove if offset >= 10 * lengths { ratio >= 10 * one_miss }
  prove if ratio >= 10 * one_miss { ratio * ratio >= 100 * one_miss * one_miss }
}

// Rounding never lets through a pair whose charges come to 100 percent by the README's formula.
pub proof fn paired_only_under_100(sheets: [Sheet], weights: Weights, a: Mark, b: Mark) {
  require can_share(sheets, weights, a, b), are_comparable(a, b)

  spec offset = pair_offset(sheets, a, b)
  spec lengths = pair_lengths(sheets, a, b)

  claim weights.boundary * offset * offset
    < (100 - label_weight(weights, a.label, b.label)) * lengths * lengths

  (stake, label) = (stake_of(sheets, a, b), label_weight(weights, a.label, b.label))
  distance = distance_of(offset, lengths)
  prove 100 * one_miss * edge_charge(sheets, weights, a, b) >= stake * distance * weights.boundary
  prove 100 * label_charge(sheets, weights, a, b) >= stake * label
  prove stake * distance * weights.boundary < stake * (100 - label) * one_miss
  distance_rounds_up(offset, lengths)
  prove weights.boundary * offset * offset * one_miss
    <= weights.boundary * distance * lengths * lengths
}

proof fn distance_rounds_up(offset: Int, lengths: Int) {
  require offset >= 0, lengths > 0

  claim offset * offset * one_miss <= distance_of(offset, lengths) * lengths * lengths

  ratio = (offset * one_miss).ceil_div(lengths)
  prove offset * one_miss <= ratio * lengths
  prove (offset * one_miss) * (offset * one_miss) <= (ratio * lengths) * (ratio * lengths)
  prove ratio * ratio <= distance_of(offset, lengths) * one_miss
}

pub proof fn either_way_round(sheets: [Sheet], weights: Weights, a: Mark, b: Mark) {
  claim is_worth_pairing(sheets, weights, a, b) == is_worth_pairing(sheets, weights, b, a)
}

// Being bridged never makes a mark cost more.
pub proof fn bridging_never_costs_more(
  sheets: [Sheet],
  weights: Weights,
  marks: [Mark],
  annotator: Int,
) {
  claim absence_charge(sheets, marks, annotator) + bridger_charge(sheets, weights, marks, annotator)
    <= full_charge(sheets, marks, annotator)
}

// Nor does being paired. So a piece that's free when it's left over adds nothing to a pair.
pub proof fn pairing_never_costs_more(sheets: [Sheet], weights: Weights, a: Mark, b: Mark) {
  require is_worth_pairing(sheets, weights, a, b)

  claim boundary_charge(sheets, weights, a, b) + label_charge(sheets, weights, a, b)
    <= apart_charge(sheets, weights, a, b)
}

// A group never costs more than its marks would if they were all missed.
pub proof fn grouping_never_costs_more(sheets: [Sheet], weights: Weights, marks: [Mark]) {
  require can_all_share(sheets, weights, marks)

  claim group_charge(sheets, weights, marks).total() <= ceiling_of(sheets, marks)

  pairs_stay_under_ceiling(sheets, weights, marks)

  prove existence_charge(sheets, marks) + leftover_charges(sheets, weights, marks)
    <= full_charges(sheets, marks)
}

proof fn pairs_stay_under_ceiling(sheets: [Sheet], weights: Weights, marks: [Mark]) {
  require can_all_share(sheets, weights, marks)

  claim boundary_charges(sheets, weights, marks)
      + label_charges(sheets, weights, marks)
      + full_charges(sheets, marks)
    <= ceiling_of(sheets, marks)

  if marks.last() is some(last) {
    others = marks[..marks.size - 1]
    pairs_stay_under_ceiling(sheets, weights, others)
    joining_saves(sheets, others, last)
    prove every other in others {
      boundary_charge(sheets, weights, last, other) + label_charge(sheets, weights, last, other)
        <= both_missed(sheets, last, other)
    } by {
      pairing_never_costs_more(sheets, weights, last, other)
    }

    prove others.sum(other => boundary_charge(sheets, weights, last, other))
        + others.sum(other => label_charge(sheets, weights, last, other))
      <= others.sum(other => both_missed(sheets, last, other))
  }
}

// A group's ceiling is what's at stake in its pairs, and against those who are absent from it.
pub proof fn ceiling_by_pairs(sheets: [Sheet], weights: Weights, marks: [Mark]) {
  require can_all_share(sheets, weights, marks)

  claim pairs_missed(sheets, marks) + full_charges(sheets, marks) == ceiling_of(sheets, marks)

  if marks.last() is some(last) {
    others = marks[..marks.size - 1]
    ceiling_by_pairs(sheets, weights, others)
    joining_saves(sheets, others, last)
  }
}

// A mark that joins a group is no longer missed by its members, nor theirs by its annotator.
proof fn joining_saves(sheets: [Sheet], marks: [Mark], mark: Mark) {
  require mark.annotator < sheets.size, marks.all_distinct(other => other.annotator)
  require every other in marks {
    other.annotator < sheets.size and other.annotator != mark.annotator
  }

  claim full_charges(sheets, marks + [mark]) + marks.sum(other => both_missed(sheets, mark, other))
    == full_charges(sheets, marks) + full_charges(sheets, [mark])

  everyone = range_list(0, sheets.size)
  prove every annotator in everyone {
    full_charge(sheets, marks + [mark], annotator) + saving(sheets, marks, mark, annotator)
      == full_charge(sheets, marks, annotator) + full_charge(sheets, [mark], annotator)
  }

  prove every other in marks {
    both_missed(sheets, mark, other)
      == everyone.sum(annotator => share_of(sheets, mark, other, annotator))
  } by {
    shares_add_up(sheets, mark, other, sheets.size)
  }

  sum_by_rows_or_columns(
    marks,
    everyone,
    (other, annotator) => share_of(sheets, mark, other, annotator),
    other => both_missed(sheets, mark, other),
    annotator => saving(sheets, marks, mark, annotator),
  )
}

// What one annotator pays of the charge if each misses the other's mark.
spec fn share_of(sheets: [Sheet], a: Mark, b: Mark, annotator: Int) -> Int {
  (if annotator == b.annotator { miss_charge(sheets, annotator, a.extent) } else { 0 })
    + if annotator == a.annotator { miss_charge(sheets, annotator, b.extent) } else { 0 }
}

spec fn saving(sheets: [Sheet], marks: [Mark], mark: Mark, annotator: Int) -> Int {
  marks.sum(other => share_of(sheets, mark, other, annotator))
}

proof fn shares_add_up(sheets: [Sheet], a: Mark, b: Mark, count: Int) {
  require count >= 0

  claim range_list(0, count).sum(annotator => share_of(sheets, a, b, annotator))
    == (if b.annotator < count { miss_charge(sheets, b.annotator, a.extent) } else { 0 })
      + if a.annotator < count { miss_charge(sheets, a.annotator, b.extent) } else { 0 }
}

// A mark costs something against someone who left any of it out, and if they bridged it, only then.
pub proof fn only_left_out_counts(sheets: [Sheet], weights: Weights, annotator: Int, mark: Mark) {
  require 0 <= annotator < sheets.size, mark.annotator < sheets.size

  spec is_left_out =
    sheets[annotator].leaves_out_any(mark.label, mark.extent.start, mark.extent.end)

  claim if is_left_out { miss_charge(sheets, annotator, mark.extent) > 0 }
  claim if is_left_out or is_bridged_by(sheets, mark, annotator) {
    (unmatched_charge(sheets, weights, annotator, mark) > 0) == is_left_out
  }

  sheet = sheets[annotator]
  prove every position in mark.extent.start..mark.extent.end {
    if sheet.has_left_out(mark.label, position) {
      left_out_by(sheets, annotator, mark) > 0 and seen_by(sheets, annotator, mark.extent) > 0
    }
  } by {
    counted(
      mark.extent.start,
      mark.extent.end,
      position,
      one => sheet.has_left_out(mark.label, one),
    )
  }
}
