// Makes the combined annotation. Each group with enough support proposes a span (proposals.stet),
// some of which only repeat another (repeats.stet). Those are dropped here, without losing their
// text.

import ./annotations { Annotator, Span }
import ./groups { Group }
import ./labeling { coverage_by_label, extents_by_label }
import ./markings { are_well_formed }
import ./onlookers { Lookout }
import ./proposals {
  Combined, Support, are_all_supported, has_span_from, has_support, holds_span, is_backed,
  is_enough, is_in_order, is_proposal, lacks_support, supported_proposals, with_span,
}
import ./repeats { Draft, Fate, find_repeats }
import ./stretches { Coverage, Extent, Stretch, holds }
import ./texts { CheckedText }

pub fn combine(
  annotators: [Annotator],
  text: CheckedText,
  groups: [Group],
  support: Support,
) -> List<Combined> {
  proved require text.is_of(annotators), are_well_formed(text.sheets)
  proved require every group in groups { group.members.size > 0 and group.is_from(annotators) }

  claim never panics
  claim every one in result {
    is_backed(one, annotators, groups) and has_support(one, support)
  }

  claim is_combination(result, annotators, groups, support) and is_in_order(result)
  claim loses_nothing(result, annotators, groups, support)

  supported = supported_proposals(annotators, text, groups, support)
  draft = find_repeats(proof_only(annotators), text, groups, supported)
  drop_repeats(annotators, text, groups, support, draft)
}

// A repeat that reaches beyond the other spans lengthens the one that it repeats, or else is
// combined after all.
fn drop_repeats(
  annotators: [Annotator],
  text: CheckedText,
  groups: [Group],
  support: Support,
  draft: Draft,
) -> List<Combined> {
  proved require text.is_of(annotators), every group in groups { group.is_from(annotators) }
  proved require draft.is_consistent(), is_in_order(draft.proposals)
  proved require every one in draft.proposals {
    can_be_combined(one, annotators, text, groups, support)
  }

  claim is_in_order(result)
  claim every one in result {
    is_backed(one, annotators, groups) and has_support(one, support)
  }

  claim every one in draft.proposals { covers(result, one.span) }
  claim is_outcome_of(result, draft)

  kept = kept_positions(draft)
  var spans = copy draft.proposals, fates = copy draft.fates
  var lookout = Lookout.new(text.sheets)
  for at, spare in draft.proposals {
    invariant every one in spans { can_be_combined(one, annotators, text, groups, support) }
    invariant every own, one in spans { is_version_of(one, own, draft) }
    invariant every own, fate in fates {
      fate == draft.fates[own] or (fate is :kept and is_lost(own, draft))
    }

    invariant every done in 0..at {
      fates[done] is :kept
        or not is_lost(done, draft)
        or (draft.fates[done] is :repeat_of(whole)
          and holds_span(spans[whole].span, draft.proposals[done].span))
    }

    :repeat_of(whole) = draft.fates[at] else continue
    if is_among(spare.span, kept) { continue }
    longer = union_of(spans[whole].span, spare.span)
      .map(span => with_span(annotators, text, groups, spans[whole], span, edit lookout))
    if longer is some(one) and is_enough(support, one) {
      spans[whole] = one
    } else {
      fates[at] = :kept
    }
  }

  // What isn't lost lies in spans that aren't repeats, and those are all kept.
  spec all = spans
  combined = those_kept(spans, fates)
  prove every at, one in all { fates[at] is not :kept or covers(combined, one.span) }
  prove every at, one in draft.proposals { fates[at] is not :kept or covers(combined, one.span) }
  prove every at, one in draft.proposals { is_lost(at, draft) or covers(combined, one.span) }
  combined
}

// The positions that have each label in the proposals that aren't repeats.
fn kept_positions(draft: Draft) -> Map<Str, Coverage> {
  proved require draft.is_consistent()
  proved require every one in draft.proposals { 0 <= one.span.start < one.span.end }

  claim every label: Text {
    every position: Int {
      (result.get(label) is some(own) and own.has(position))
        == keeps_position(draft, label, position, draft.proposals.size)
    }
  }

  var kept = List<(Str, Extent)>()
  for at, Combined { span, .. } in draft.proposals {
    invariant every label: Text {
      every position: Int {
        (any one in kept { one.0 == label and holds(one.1, position) })
          == keeps_position(draft, label, position, at)
      }
    }

    if draft.fates[at] is not :kept { continue }
    kept.push((span.label, Stretch { start: span.start, end: span.end }))
  }

  coverage_by_label(extents_by_label(kept, one => one.0, one => one.1))
}

fn is_among(span: Span, kept: Map<Str, Coverage>) -> Bool {
  proved require 0 <= span.start < span.end

  claim result == every position in span.start..span.end {
    kept.get(span.label) is some(own) and own.has(position)
  }

  kept.get(span.label)?.find_region(Stretch { start: span.start, end: span.end }) is not none
}

// One span with just the positions of two, if they have one label and nothing lies between them.
fn union_of(a: Span, b: Span) -> Span? {
  if a.label != b.label or a.end < b.start or b.end < a.start { return none }
  Span { start: min(a.start, b.start), end: max(a.end, b.end), label: a.label }
}

fn those_kept(take spans: List<Combined>, fates: [Fate]) -> List<Combined> {
  proved require is_in_order(spans), fates.size == spans.size

  claim is_in_order(result)
  claim every one in result {
    any at, given in old spans { fates[at] is :kept and given == one }
  }

  claim every at, given in old spans { fates[at] is not :kept or result.has(given) }

  var kept = List<Combined>()
  for at, one in take spans {
    if fates[at] is :kept { kept.push(one) }
  }

  kept
}

spec fn can_be_combined(
  one: Combined,
  annotators: [Annotator],
  text: CheckedText,
  groups: [Group],
  support: Support,
) -> Bool {
  0 <= one.span.start < one.span.end <= text.length
    and is_backed(one, annotators, groups)
    and has_support(one, support)
}

// The rules, in the terms of the caller's input.

// Whether the spans are what the groups with the support propose, but for the repeats.
pub spec fn is_combination(
  combined: [Combined],
  annotators: [Annotator],
  groups: [Group],
  support: Support,
) -> Bool {
  any draft: Draft {
    are_all_supported(draft.proposals, annotators, groups, support)
      and draft.has_right_repeats(annotators, groups)
      and is_outcome_of(combined, draft)
  }
}

// Whether all that a group with the support would propose is combined, under the same label.
pub spec fn loses_nothing(
  combined: [Combined],
  annotators: [Annotator],
  groups: [Group],
  support: Support,
) -> Bool {
  every number in 0..groups.size {
    lacks_support(number, annotators, groups, support) or any one: Combined {
      one.group == number and is_proposal(one, annotators, groups) and covers(combined, one.span)
    }
  }
}

spec fn covers(combined: [Combined], span: Span) -> Bool {
  every position in span.start..span.end { has_position(combined, span.label, position) }
}

spec fn has_position(combined: [Combined], label: Str, position: Int) -> Bool {
  any one in combined {
    one.span.label == label and one.span.start <= position < one.span.end
  }
}

// Whether each proposal that isn't a repeat is combined, and a repeat only if it would be lost.
spec fn is_outcome_of(combined: [Combined], draft: Draft) -> Bool {
  draft.is_consistent()
    and (every at, one in draft.proposals {
      draft.fates[at] is not :kept or has_span_from(one.group, combined)
    })
    and every one in combined {
      any at, fate in draft.fates {
        is_version_of(one, at, draft) and (fate is :kept or is_lost(at, draft))
      }
    }
}

// Whether a span is a proposal's, lengthened by nothing but its repeats that would be lost.
spec fn is_version_of(one: Combined, at: Int, draft: Draft) -> Bool {
  own = draft.proposals.get(at) else return false
  one.group == own.group
    and holds_span(one.span, own.span)
    and every position in one.span.start..one.span.end {
      own.span.start <= position < own.span.end or any spare, other in draft.proposals {
        draft.is_consistent()
          and draft.fates[spare] is :repeat_of(whole)
          and whole == at
          and is_lost(spare, draft)
          and other.span.label == own.span.label
          and other.span.start <= position < other.span.end
      }
    }
}

// Whether a proposal has a position that none but repeats have, under its label.
spec fn is_lost(at: Int, draft: Draft) -> Bool {
  draft.proposals.get(at) is some(one) and any position in one.span.start..one.span.end {
    not keeps_position(draft, one.span.label, position, draft.proposals.size)
  }
}

// Whether one of the first few proposals isn't a repeat, and gives a position the label.
spec fn keeps_position(draft: Draft, label: Str, position: Int, count: Int) -> Bool {
  draft.is_consistent() and any at, one in draft.proposals {
    at < count
      and draft.fates[at] is :kept
      and one.span.label == label
      and one.span.start <= position < one.span.end
  }
}
