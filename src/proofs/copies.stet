// Why identical annotations sort alike, and their groups cost nothing.

part of copies

// The same spans have just one order.
proof fn one_order(spans: [Span], order: [Size], others: [Span], other_order: [Size]) {
  require is_order_of(order, spans), is_order_of(other_order, others)

  claim if is_permutation(spans, others) { in_order(spans, order) == in_order(others, other_order) }

  only_reorders(others, other_order)
  if is_permutation(spans, others) {
    permutation_sorted(in_order(spans, order), in_order(others, other_order), comes_before)
  }
}

proof fn only_reorders(spans: [Span], order: [Size]) {
  require is_permutation(order, range_list(0, spans.size))

  claim is_permutation(in_order(spans, order), spans)

  prove range_list(0, spans.size).map(index => span_at(spans, index)) == spans
}

pub proof fn plan_is_fair(
  plan: Plan,
  text: CheckedText,
  annotators: [Annotator],
  weights: Weights,
) {
  require text.is_of(annotators), are_well_formed(text.sheets), joins_copies(plan, annotators)

  claim plan.covers(text.sheets), plan.is_fair(text.sheets, weights)

  sheets = text.sheets

  prove every a: Mark {
    every b: Mark {
      if is_kept_in(sheets, a)
          and is_kept_in(sheets, b)
          and a != b
          and plan.number_of(a) == plan.number_of(b) {
        can_share(sheets, weights, a, b)
      }
    }
  } by {
    copies_can_share(sheets, weights, a, b)
  }
}

proof fn copies_can_share(sheets: [Sheet], weights: Weights, a: Mark, b: Mark) {
  require are_well_formed(sheets), is_kept_in(sheets, a), is_kept_in(sheets, b)
  require a.annotator != b.annotator, a.extent == b.extent, a.label == b.label

  claim can_share(sheets, weights, a, b)

  region_is_whole(sheets[a.annotator].coverage, a.region)
}

pub proof fn nothing_is_contested(groups: [Group], plan: Plan, annotators: [Annotator]) {
  require joins_copies(plan, annotators), are_planned(groups, plan)

  claim every group in groups { is_uncontested(group, annotators) }

  prove every number, group in groups {
    every member in group.members {
      every annotator in 0..annotators.size {
        any peer in group.members {
          peer.annotator == annotator and span_of(annotators, peer) == span_of(annotators, member)
        }
      }
    }
  } by {
    if plan.group_of[annotator].find_where(own => own == number) is some(index) {
      prove group.members.has(Member { annotator, index })
    }
  }
}
