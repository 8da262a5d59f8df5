// Why the charges count only what people reviewed.

part of fairness

pub proof fn disputes_are_fair(
  text: CheckedText,
  annotators: [Annotator],
  weights: Weights,
  groups: [Group],
  disputes: [Dispute],
) {
  require text.is_of(annotators), are_well_formed(text.sheets)
  require every group in groups { group.is_from(annotators) and has_one_span_each(group) }
  require are_disputes_of(disputes, text.sheets, weights, groups)

  claim are_fair(disputes, groups, annotators)

  prove every number, group in groups {
    if is_uncontested(group, annotators) { not is_disputed(number, disputes) }
  } by {
    uncontested_is_free(text, annotators, weights, group)
  }

  prove every one in disputes {
    every annotator: Size {
      one.missed_by.has(annotator) == has_missed(annotator, groups[one.group], annotators)
    }
  } by {
    charged_only_if_missed(text, annotators, groups[one.group], annotator)
  }
}

pub proof fn nothing_is_hidden(
  text: CheckedText,
  annotators: [Annotator],
  weights: Weights,
  groups: [Group],
  disputes: [Dispute],
) {
  require text.is_of(annotators), are_well_formed(text.sheets)
  require every group in groups { group.is_from(annotators) and has_one_span_each(group) }
  require are_disputes_of(disputes, text.sheets, weights, groups)

  claim hide_nothing(disputes, groups, annotators)

  prove every group in groups {
    if group_charge(text.sheets, weights, marks_in(text.sheets, group)).total() == 0 {
      is_borne_out(group, annotators)
    }
  } by {
    free_is_borne_out(text, annotators, weights, group)
  }
}

proof fn free_is_borne_out(
  text: CheckedText,
  annotators: [Annotator],
  weights: Weights,
  group: Group,
) {
  require text.is_of(annotators), are_well_formed(text.sheets), group.is_from(annotators)
  require group_charge(text.sheets, weights, marks_in(text.sheets, group)).total() == 0

  claim is_borne_out(group, annotators)

  marks = marks_in(text.sheets, group)
  prove every at, member in group.members {
    every annotator, work in annotators {
      every position in span_of(annotators, member).start..span_of(annotators, member).end {
        not has_left_out(work, span_of(annotators, member).label, position)
      }
    }
  } by {
    nothing_left_out(text.sheets, weights, marks, at, annotator, position)
    leaves_out_alike(
      text,
      annotators,
      annotator,
      span_of(annotators, member).label,
      marks[at].label,
      position,
    )
  }
}

proof fn nothing_left_out(
  sheets: [Sheet],
  weights: Weights,
  marks: [Mark],
  at: Int,
  annotator: Int,
  position: Int,
) {
  require every mark in marks { is_kept_in(sheets, mark) }
  require group_charge(sheets, weights, marks).total() == 0
  require 0 <= at < marks.size, 0 <= annotator < sheets.size, holds(marks[at].extent, position)

  claim not sheets[annotator].has_left_out(marks[at].label, position)

  if marks.find_where(mark => mark.annotator == annotator) is some(peer) {
    if peer != at {
      each_pair_is_free(sheets, weights, marks, max(at, peer), min(at, peer))
      free_pair_agrees(sheets, weights, marks[at], marks[peer], position)
    }
  } else {
    prove range_list(0, sheets.size)[annotator] == annotator
    prove absence_charge(sheets, marks, annotator) == 0
    prove bridger_charge(sheets, weights, marks, annotator) == 0
    only_left_out_counts(sheets, weights, annotator, marks[at])
  }
}

proof fn each_pair_is_free(sheets: [Sheet], weights: Weights, marks: [Mark], i: Int, j: Int) {
  require boundary_charges(sheets, weights, marks) == 0, label_charges(sheets, weights, marks) == 0
  require 0 <= j < i < marks.size

  claim is_free(sheets, weights, marks[i], marks[j])

  if i < marks.size - 1 {
    each_pair_is_free(sheets, weights, marks[..marks.size - 1], i, j)
  }
}

proof fn free_pair_agrees(sheets: [Sheet], weights: Weights, a: Mark, b: Mark, position: Int) {
  require is_free(sheets, weights, a, b) or is_free(sheets, weights, b, a)
  require is_kept_in(sheets, a), is_kept_in(sheets, b), holds(a.extent, position)

  claim not sheets[b.annotator].has_left_out(a.label, position)

  sheet = sheets[b.annotator]
  if sheet.has_left_out(a.label, position) {
    only_left_out_counts(sheets, weights, b.annotator, a)
    prove unmatched_charge(sheets, weights, b.annotator, a) > 0
    prove apart_charge(sheets, weights, a, b) > 0 and apart_charge(sheets, weights, b, a) > 0
    prove are_comparable(a, b)
    prove stake_of(sheets, a, b) == stake_of(sheets, b, a)
    prove stake_of(sheets, a, b) > 0
    prove a.label == b.label
    prove pair_offset(sheets, a, b) == 0
    counted(
      a.extent.start,
      min(a.extent.end, b.region.start),
      position,
      one => sheet.has_left_out(b.label, one),
    )
    counted(
      max(a.extent.start, b.region.end),
      a.extent.end,
      position,
      one => sheet.has_left_out(b.label, one),
    )
  }
}

pub proof fn nothing_contested_is_free(
  text: CheckedText,
  annotators: [Annotator],
  weights: Weights,
  groups: [Group],
  found: Disagreement,
) {
  require text.is_of(annotators), are_well_formed(text.sheets)
  require every group in groups { group.is_from(annotators) and has_one_span_each(group) }
  require is_measure_of(found, text.sheets, weights, groups)

  claim if (every group in groups { is_uncontested(group, annotators) }) { found.cost == Cost {} }

  prove every group in groups {
    if is_uncontested(group, annotators) {
      group_charge(text.sheets, weights, marks_in(text.sheets, group)).total() == 0
    }
  } by {
    uncontested_is_free(text, annotators, weights, group)
  }
}

proof fn charged_only_if_missed(
  text: CheckedText,
  annotators: [Annotator],
  group: Group,
  annotator: Int,
) {
  require text.is_of(annotators), are_well_formed(text.sheets), group.is_from(annotators)

  claim (absence_charge(text.sheets, marks_in(text.sheets, group), annotator) > 0)
    == has_missed(annotator, group, annotators)

  marks = marks_in(text.sheets, group)
  if 0 <= annotator < annotators.size {
    prove every at, member in group.members {
      marks[at].annotator == member.annotator
        and seen_by(text.sheets, annotator, marks[at].extent)
          == reviewed_count(annotators[annotator], span_of(annotators, member))
    }

    prove every at, member in group.members {
      is_bridged_by(text.sheets, marks[at], annotator) == has_bridged(annotator, member, annotators)
    } by {
      bridged_alike(text, annotators, annotator, member)
    }
  }
}

proof fn bridged_alike(text: CheckedText, annotators: [Annotator], annotator: Size, piece: Member) {
  require text.is_of(annotators), are_well_formed(text.sheets), annotator < annotators.size
  require Group { members: [piece] }.is_from(annotators)

  claim is_bridged_by(text.sheets, mark_of(text.sheets, piece), annotator)
    == has_bridged(annotator, piece, annotators)

  prove every index, mark in text.sheets[annotator].marks {
    is_bridged_by_mark(text.sheets, mark_of(text.sheets, piece), mark) == is_bridge(
      annotators[annotator].spans[index],
      span_of(annotators, piece),
      annotators[piece.annotator],
    )
  } by {
    bridges_alike(text, annotators, Member { annotator, index }, piece)
  }
}

proof fn covered_is_free(
  text: CheckedText,
  annotators: [Annotator],
  weights: Weights,
  annotator: Size,
  piece: Member,
) {
  require text.is_of(annotators), are_well_formed(text.sheets), annotator < annotators.size
  require Group { members: [piece] }.is_from(annotators), has_covered(annotator, piece, annotators)

  claim unmatched_charge(text.sheets, weights, annotator, mark_of(text.sheets, piece)) == 0

  mark = mark_of(text.sheets, piece)
  bridged_alike(text, annotators, annotator, piece)
  prove every position in mark.extent.start..mark.extent.end {
    not text.sheets[annotator].has_left_out(mark.label, position)
  }
}

proof fn uncontested_is_free(
  text: CheckedText,
  annotators: [Annotator],
  weights: Weights,
  group: Group,
) {
  require text.is_of(annotators), are_well_formed(text.sheets)
  require group.is_from(annotators), has_one_span_each(group), is_uncontested(group, annotators)

  claim group_charge(text.sheets, weights, marks_in(text.sheets, group)).total() == 0

  sheets = text.sheets
  marks = marks_in(sheets, group)
  prove every annotator in 0..sheets.size {
    absence_charge(sheets, marks, annotator) == 0
      and bridger_charge(sheets, weights, marks, annotator) == 0
  } by {
    absence_is_free(text, annotators, weights, group, annotator)
  }

  prove every i in 0..marks.size {
    every j in 0..marks.size { is_free(sheets, weights, marks[i], marks[j]) }
  } by {
    peers_are_free(text, annotators, weights, group, group.members[i], group.members[j])
  }

  free_pairs_add_up(sheets, weights, marks)
}

proof fn absence_is_free(
  text: CheckedText,
  annotators: [Annotator],
  weights: Weights,
  group: Group,
  annotator: Size,
) {
  require text.is_of(annotators), are_well_formed(text.sheets), annotator < annotators.size
  require group.is_from(annotators), is_uncontested(group, annotators)

  spec marks = marks_in(text.sheets, group)

  claim absence_charge(text.sheets, marks, annotator) == 0
  claim bridger_charge(text.sheets, weights, marks, annotator) == 0

  if not group.has_annotator(annotator) {
    prove every at, member in group.members {
      unmatched_charge(text.sheets, weights, annotator, marks[at]) == 0
    } by {
      if has_covered(annotator, member, annotators) {
        covered_is_free(text, annotators, weights, annotator, member)
      } else {
        prove every position in marks[at].extent.start..marks[at].extent.end {
          not text.sheets[annotator].coverage.has(position)
        }
      }
    }
  }
}

proof fn peers_are_free(
  text: CheckedText,
  annotators: [Annotator],
  weights: Weights,
  group: Group,
  a: Member,
  b: Member,
) {
  require text.is_of(annotators), are_well_formed(text.sheets)
  require group.is_from(annotators), has_one_span_each(group), is_uncontested(group, annotators)
  require group.members.has(a), group.members.has(b)

  claim is_free(text.sheets, weights, mark_of(text.sheets, a), mark_of(text.sheets, b))

  (one, other) = (mark_of(text.sheets, a), mark_of(text.sheets, b))
  if has_covered(b.annotator, a, annotators) and has_covered(a.annotator, b, annotators) {
    covered_is_free(text, annotators, weights, b.annotator, a)
    covered_is_free(text, annotators, weights, a.annotator, b)
    free_apart_is_free_together(text.sheets, weights, one, other)
  } else {
    peers_agree(text, annotators, group, a, b)
    agreeing_pair_is_free(text.sheets, weights, one, other)
  }
}

proof fn free_apart_is_free_together(sheets: [Sheet], weights: Weights, a: Mark, b: Mark) {
  require apart_charge(sheets, weights, a, b) == 0

  claim is_free(sheets, weights, a, b)
}

// Whether b has each position of a that b's annotator reviewed, under the same label.
spec fn goes_along(sheets: [Sheet], a: Mark, b: Mark) -> Bool {
  sheets.get(b.annotator) is some(sheet)
    and is_kept_in(sheets, b)
    and is_within(b.extent, b.region)
    and (every position in b.region.start..b.region.end { sheet.coverage.has(position) })
    and every position in a.extent.start..a.extent.end {
      not sheet.coverage.has(position) or (holds(b.extent, position) and a.label == b.label)
    }
}

proof fn peers_agree(
  text: CheckedText,
  annotators: [Annotator],
  group: Group,
  a: Member,
  b: Member,
) {
  require text.is_of(annotators), are_well_formed(text.sheets)
  require group.is_from(annotators), has_one_span_each(group)
  require group.members.has(a), group.members.has(b), has_matched(b.annotator, a, group, annotators)

  claim goes_along(text.sheets, mark_of(text.sheets, a), mark_of(text.sheets, b))
}

spec fn is_free(sheets: [Sheet], weights: Weights, a: Mark, b: Mark) -> Bool {
  boundary_charge(sheets, weights, a, b) == 0 and label_charge(sheets, weights, a, b) == 0
}

proof fn agreeing_pair_is_free(sheets: [Sheet], weights: Weights, a: Mark, b: Mark) {
  require goes_along(sheets, a, b), goes_along(sheets, b, a)

  claim is_free(sheets, weights, a, b)

  if are_comparable(a, b) {
    (of_a, of_b) = (view(a, b), view(b, a))
    prove sheets[b.annotator].coverage.has(of_a.start)
      and sheets[b.annotator].coverage.has(of_a.end - 1)
    prove sheets[a.annotator].coverage.has(of_b.start)
      and sheets[a.annotator].coverage.has(of_b.end - 1)
    prove unanswered(sheets, a, b) == 0 and unanswered(sheets, b, a) == 0
  } else {
    prove every position in a.extent.start..a.extent.end {
      not sheets[b.annotator].coverage.has(position)
    }

    prove every position in b.extent.start..b.extent.end {
      not sheets[a.annotator].coverage.has(position)
    }
  }
}

proof fn free_pairs_add_up(sheets: [Sheet], weights: Weights, marks: [Mark]) {
  require every a in marks {
    every b in marks { is_free(sheets, weights, a, b) }
  }

  claim boundary_charges(sheets, weights, marks) == 0 and label_charges(sheets, weights, marks) == 0

  if marks.size > 0 { free_pairs_add_up(sheets, weights, marks[..marks.size - 1]) }
}
