// Why the charges count only what people reviewed.

part of fairness

pub proof fn disputes_are_fair(
  study: Study,
  annotators: [Annotator],
  weights: Weights,
  groups: [Group],
  disputes: [Dispute],
) {
  require study.is_of(annotators), are_sound(study.sheets)
  require every group in groups { group.is_from(annotators) and has_one_span_each(group) }
  require are_disputes_of(disputes, study.sheets, weights, groups)

  claim are_fair(disputes, groups, annotators)

  prove every number, group in groups {
    if is_uncontested(group, annotators) { not is_listed(number, disputes) }
  } by {
    uncontested_is_free(study, annotators, weights, group)
  }

  prove every one in disputes {
    every annotator: Size {
      one.missed_by.has(annotator) == has_missed(annotator, groups[one.group], annotators)
    }
  } by {
    charged_only_if_missed(study, annotators, groups[one.group], annotator)
  }
}

pub proof fn nothing_contested_is_free(
  study: Study,
  annotators: [Annotator],
  weights: Weights,
  groups: [Group],
  found: Disagreement,
) {
  require study.is_of(annotators), are_sound(study.sheets)
  require every group in groups { group.is_from(annotators) and has_one_span_each(group) }
  require is_measure_of(found, study.sheets, weights, groups)

  claim if (every group in groups { is_uncontested(group, annotators) }) { found.cost == Cost {} }

  prove every group in groups {
    if is_uncontested(group, annotators) {
      group_charge(study.sheets, weights, marks_in(study.sheets, group)).total() == 0
    }
  } by {
    uncontested_is_free(study, annotators, weights, group)
  }
}

proof fn charged_only_if_missed(
  study: Study,
  annotators: [Annotator],
  group: Group,
  annotator: Int,
) {
  require study.is_of(annotators), are_sound(study.sheets), group.is_from(annotators)

  claim (absence_charge(study.sheets, marks_in(study.sheets, group), annotator) > 0)
    == has_missed(annotator, group, annotators)

  marks = marks_in(study.sheets, group)
  if 0 <= annotator < annotators.size {
    prove every at, member in group.members {
      marks[at].annotator == member.annotator
        and seen_by(study.sheets, annotator, marks[at].extent)
          == reviewed_count(annotators[annotator], span_of(annotators, member))
    }
  }
}

proof fn uncontested_is_free(
  study: Study,
  annotators: [Annotator],
  weights: Weights,
  group: Group,
) {
  require study.is_of(annotators), are_sound(study.sheets)
  require group.is_from(annotators), has_one_span_each(group), is_uncontested(group, annotators)

  claim group_charge(study.sheets, weights, marks_in(study.sheets, group)).total() == 0

  sheets = study.sheets
  marks = marks_in(sheets, group)
  prove every annotator in 0..sheets.size { absence_charge(sheets, marks, annotator) == 0 } by {
    charged_only_if_missed(study, annotators, group, annotator)
  }

  prove every i in 0..marks.size {
    every j in 0..marks.size { is_free(sheets, weights, marks[i], marks[j]) }
  } by {
    peers_agree(study, annotators, group, group.members[i], group.members[j])
    agreeing_pair_is_free(sheets, weights, marks[i], marks[j])
  }

  free_pairs_add_up(sheets, weights, marks)
}

// Whether b has each position of a that b's annotator reviewed, under the same label.
spec fn goes_along(sheets: [Sheet], a: Mark, b: Mark) -> Bool {
  sheets.get(b.annotator) is some(sheet)
    and is_within(b.extent, b.region)
    and (every position in b.region.start..b.region.end { sheet.coverage.has(position) })
    and every position in a.extent.start..a.extent.end {
      not sheet.coverage.has(position) or (holds(b.extent, position) and a.label == b.label)
    }
}

proof fn peers_agree(study: Study, annotators: [Annotator], group: Group, a: Member, b: Member) {
  require study.is_of(annotators), are_sound(study.sheets)
  require group.is_from(annotators), has_one_span_each(group), is_uncontested(group, annotators)
  require group.members.has(a), group.members.has(b)

  claim goes_along(study.sheets, mark_of(study.sheets, a), mark_of(study.sheets, b))
}

spec fn is_free(sheets: [Sheet], weights: Weights, a: Mark, b: Mark) -> Bool {
  boundary_charge(sheets, weights, a, b) == 0 and label_charge(sheets, weights, a, b) == 0
}

proof fn agreeing_pair_is_free(sheets: [Sheet], weights: Weights, a: Mark, b: Mark) {
  require goes_along(sheets, a, b), goes_along(sheets, b, a)

  claim is_free(sheets, weights, a, b)

  if are_comparable(a, b) {
    (of_a, of_b) = (view(a, b), view(b, a))
    prove sheets[b.annotator].coverage.has(of_a.start)
      and sheets[b.annotator].coverage.has(of_a.end - 1)
    prove sheets[a.annotator].coverage.has(of_b.start)
      and sheets[a.annotator].coverage.has(of_b.end - 1)
  } else {
    prove every position in a.extent.start..a.extent.end {
      not sheets[b.annotator].coverage.has(position)
    }

    prove every position in b.extent.start..b.extent.end {
      not sheets[a.annotator].coverage.has(position)
    }
  }
}

proof fn free_pairs_add_up(sheets: [Sheet], weights: Weights, marks: [Mark]) {
  require every a in marks {
    every b in marks { is_free(sheets, weights, a, b) }
  }

  claim boundary_charges(sheets, weights, marks) == 0 and label_charges(sheets, weights, marks) == 0

  if marks.size > 0 { free_pairs_add_up(sheets, weights, marks[..marks.size - 1]) }
}
