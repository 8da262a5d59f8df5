// Proposes one span for each group that has enough support.

part proofs/proposals

import ./annotations { Annotator, Span, has_left_out, has_reviewed, reviewed_count }
import ./edges { Opinion, is_typical, opinion_of, typical_extent }
import ./groups { Group, Member, mark_of, span_of }
import ./markings { are_well_formed }
import ./measures { hull, marks_of }
import ./onlookers { Lookout, has_looked }
import ./stretches { Extent, Stretch, counted, is_within, region_is_whole }
import ./texts { CheckedText }

// How many people have to have marked a place, with the same label. Majority and everyone are out
// of its reviewers.
pub type Support = majority | everyone | at_least(Size)

pub data Combined {
  span: Span,
  // The group that it comes from, as an index into the alignment's groups.
  group: Size,
  // The members of that group that have its label, and are among its reviewers.
  supporters: List<Member>,
  // How many people reviewed more than half as much of the span as its best-read supporter.
  reviewers: Size,
}

// What each group proposes, for those that have the support.
pub fn supported_proposals(
  annotators: [Annotator],
  text: CheckedText,
  groups: [Group],
  support: Support,
) -> List<Combined> {
  proved require text.is_of(annotators), are_well_formed(text.sheets)
  proved require every group in groups { group.members.size > 0 and group.is_from(annotators) }

  claim are_all_supported(result, annotators, groups, support)
  claim every one in result { 0 <= one.span.start < one.span.end <= text.length }
  claim is_in_order(result)

  var supported = List<Combined>(), lookout = Lookout.new(text.sheets)
  for number, group in groups {
    proposal = propose(annotators, text, group, number, edit lookout)
    if is_enough(support, proposal) { supported.push(proposal) }
  }

  supported
}

pub fn is_enough(support: Support, one: Combined) -> Bool {
  (supporters, reviewers) = (one.supporters.size, one.reviewers)
  match support {
    :majority => supporters > reviewers / 2
    :everyone => supporters >= reviewers
    :at_least(count) => supporters >= count
  }
}

fn propose(
  annotators: [Annotator],
  text: CheckedText,
  group: Group,
  number: Size,
  edit lookout: Lookout,
) -> Combined {
  proved require text.is_of(annotators), are_well_formed(text.sheets), lookout.is_of(text.sheets)
  proved require group.members.size > 0, group.is_from(annotators)

  claim lookout.is_of(text.sheets)
  claim result.group == number and is_proposal_of(result, annotators, group)
  claim 0 <= result.span.start < result.span.end <= text.length

  labels = group.members.map(member => label_of(annotators, member))
  label = commonest(labels)
  proof labels_count_alike(annotators, group.members, labels)
  choosers = group.members.filter(member => label_of(annotators, member) == label)
  prove choosers == group.members.filter(member => span_of(annotators, member).label == label)
  prove choosers.size == labels.count(other => other == label)
  prove every at, rival in group.members {
    group.members.count(
      member => span_of(annotators, member).label == span_of(annotators, rival).label
    ) <= choosers.size
  } by {
    prove labels[at] == span_of(annotators, rival).label
  }

  span = typical_span(proof_only(annotators), text, choosers, label)
  (supporters, reviewers) = take_vote(proof_only(annotators), text, choosers, span, edit lookout)
  Combined { span, group: number, supporters, reviewers }
}

// Gives a proposal a longer span, and counts the votes again, since other people may have read
// that.
pub fn with_span(
  annotators: [Annotator],
  text: CheckedText,
  groups: [Group],
  one: Combined,
  take span: Span,
  edit lookout: Lookout,
) -> Combined {
  proved require text.is_of(annotators), lookout.is_of(text.sheets)
  proved require is_backed(one, annotators, groups), groups[one.group].is_from(annotators)
  proved require holds_span(span, one.span), 0 <= span.start < span.end <= text.length

  claim lookout.is_of(text.sheets)
  claim result.group == one.group
    and result.span == old span
    and is_backed(result, annotators, groups)

  choosers = groups[one.group].members.filter(member => label_of(annotators, member) == span.label)
  prove choosers == choosers_of(one.span, annotators, groups[one.group])
  proof reads_no_less(one.supporters[0].annotator, one.span, span, annotators)
  (supporters, reviewers) = take_vote(proof_only(annotators), text, choosers, span, edit lookout)
  Combined { span, group: one.group, supporters, reviewers }
}

fn label_of(annotators: [Annotator], member: Member) -> Text {
  proved require member.annotator < annotators.size,
    member.index < annotators[member.annotator].spans.size

  annotators[member.annotator].spans[member.index].label
}

// A tie goes to the label that sorts first, so that the annotators' order doesn't decide it.
fn commonest(labels: [Text]) -> Text {
  proved require labels.size > 0

  claim labels.has(result)
  claim every label in labels {
    labels.count(other => other == label) <= labels.count(other => other == result)
  }

  labels.min_by(label => (-labels.count(other => other == label), label[..]))
    else panic("a group has a member")
}

fn typical_span(
  annotators: ProofOnly<[Annotator]>,
  text: CheckedText,
  choosers: [Member],
  label: Str,
) -> Span {
  proved require text.is_of(annotators), are_well_formed(text.sheets)
  proved require choosers.size > 0, Group { members: choosers }.is_from(annotators)

  claim result.label == label and 0 <= result.start < result.end <= text.length
  claim has_backed_edges(result, annotators, choosers)
  claim any member in choosers { read_by(member.annotator, result, annotators) > 0 }

  marks = marks_of(text.sheets, Group { members: choosers })
  bounds = hull(marks)
  opinions = marks.map(mark => opinion_of(text.sheets[mark.annotator], mark, bounds))
  extent = typical_extent(opinions)
  span = Span { start: extent.start, end: extent.end, label }
  prove every at, member in choosers {
    is_opinion_of(opinions[at], bounds, annotators, member)
  } by {
    opinion_is_faithful(text, annotators, member, bounds, opinions[at])
  }

  prove every one in opinions { is_within(one.widest, bounds) }
  prove is_within(extent, bounds) and bounds.end <= text.length
  proof edges_are_backed(span, bounds, annotators, choosers, opinions)
  proof somebody_read_it(text, annotators, choosers, span)
  span
}

// Returns those of the choosers who count toward a span, and how many people do in all.
fn take_vote(
  annotators: ProofOnly<[Annotator]>,
  text: CheckedText,
  choosers: [Member],
  span: Span,
  edit lookout: Lookout,
) -> (List<Member>, Size) {
  proved require text.is_of(annotators), 0 <= span.start < span.end <= text.length
  proved require lookout.is_of(text.sheets), Group { members: choosers }.is_from(annotators)
  proved require any member in choosers { read_by(member.annotator, span, annotators) > 0 }

  claim lookout.is_of(text.sheets) and result.0.size > 0
  claim result.0
    == choosers.filter(member => has_a_vote(member.annotator, span, annotators, choosers))
  claim result.1 == range_list(0, annotators.size)
    .count(annotator => has_a_vote(annotator, span, annotators, choosers))

  sheets = text.sheets
  extent: Extent = Stretch { start: span.start, end: span.end }
  most = choosers.map(member => sheets[member.annotator].coverage.seen(extent)).max()
    else panic("somebody chose the label")
  prove every annotator in 0..sheets.size {
    sheets[annotator].coverage.count_between(span.start, span.end)
      == read_by(annotator, span, annotators)
  } by {
    // The sheets count just what the caller said was reviewed.
    texts.counts_reviewed(text, annotators, annotator, span)
  }

  prove every annotator in 0..sheets.size {
    has_a_vote(annotator, span, annotators, choosers)
      == (sheets[annotator].coverage.count_between(span.start, span.end) > most / 2)
  }

  supporters = choosers.filter(member => sheets[member.annotator].coverage.seen(extent) > most / 2)
  nearby = lookout.near(sheets, extent)
  reviewers = nearby.people.count(annotator => sheets[annotator].coverage.seen(extent) > most / 2)
  prove every annotator in 0..sheets.size {
    has_looked(sheets, annotator, nearby.area)
      or not has_a_vote(annotator, span, annotators, choosers)
  } by {
    prove if not has_looked(sheets, annotator, nearby.area) {
      every position in span.start..span.end { not sheets[annotator].coverage.has(position) }
    }

    prove has_looked(sheets, annotator, nearby.area)
      or sheets[annotator].coverage.count_between(span.start, span.end) == 0
  }

  proof onlookers.same_without_others(
    sheets,
    nearby,
    annotator => has_a_vote(annotator, span, annotators, choosers),
  )
  (supporters, reviewers)
}

// The rules, in the terms of the caller's input.

pub spec fn has_support(one: Combined, support: Support) -> Bool {
  match support {
    :majority => one.supporters.size > one.reviewers - one.supporters.size
    :everyone => one.supporters.size >= one.reviewers
    :at_least(count) => one.supporters.size >= count
  }
}

// Whether a span has its group's label, edges, supporters and reviewers, be they enough or not.
pub spec fn is_proposal(one: Combined, annotators: [Annotator], groups: [Group]) -> Bool {
  one.group < groups.size and is_proposal_of(one, annotators, groups[one.group])
}

// All who chose the label shape the edges, but only those with a vote count toward the span.
spec fn is_proposal_of(one: Combined, annotators: [Annotator], group: Group) -> Bool {
  is_backed_by(one, annotators, group)
    and has_backed_edges(one.span, annotators, choosers_of(one.span, annotators, group))
}

// The same, for whatever edges it has.
pub spec fn is_backed(one: Combined, annotators: [Annotator], groups: [Group]) -> Bool {
  one.group < groups.size and is_backed_by(one, annotators, groups[one.group])
}

spec fn is_backed_by(one: Combined, annotators: [Annotator], group: Group) -> Bool {
  choosers = choosers_of(one.span, annotators, group)
  is_commonest(choosers, annotators, group)
    and one.supporters.size > 0
    and one.supporters
      == choosers.filter(member => has_a_vote(member.annotator, one.span, annotators, choosers))
    and one.reviewers == range_list(0, annotators.size)
      .count(annotator => has_a_vote(annotator, one.span, annotators, choosers))
}

spec fn choosers_of(span: Span, annotators: [Annotator], group: Group) -> [Member] {
  group.members.filter(member => span_of(annotators, member).label == span.label)
}

// Whether no label in a group was chosen by more people.
spec fn is_commonest(choosers: [Member], annotators: [Annotator], group: Group) -> Bool {
  every rival in group.members {
    group.members.count(
      member => span_of(annotators, member).label == span_of(annotators, rival).label
    ) <= choosers.size
  }
}

// Whether the span goes just as far each way as those who chose its label back it.
spec fn has_backed_edges(span: Span, annotators: [Annotator], choosers: [Member]) -> Bool {
  opaque

  span.start < span.end
    and may_start_at(span.start, annotators, choosers)
    and not may_start_at(span.start - 1, annotators, choosers)
    and may_end_at(span.end, annotators, choosers)
    and not may_end_at(span.end + 1, annotators, choosers)
}

// Whether someone went that far, and they aren't outnumbered by those who turned it down. Anyone
// who couldn't tell has no say.
spec fn may_start_at(start: Int, annotators: [Annotator], choosers: [Member]) -> Bool {
  choosers.count(member => span_of(annotators, member).start <= start)
    >= max(1, choosers.count(member => turns_down_start(start, annotators, member)))
}

spec fn may_end_at(end: Int, annotators: [Annotator], choosers: [Member]) -> Bool {
  choosers.count(member => span_of(annotators, member).end >= end)
    >= max(1, choosers.count(member => turns_down_end(end, annotators, member)))
}

// Whether someone chose to stop short of an edge, or met a gap and left something out beyond it.
spec fn turns_down_start(start: Int, annotators: [Annotator], member: Member) -> Bool {
  own = span_of(annotators, member)
  start < own.start
    and annotators.get(member.annotator) is some(work)
    and (has_reviewed(work, own.start - 1)
      or any position in start..own.start { has_left_out(work, own.label, position) })
}

spec fn turns_down_end(end: Int, annotators: [Annotator], member: Member) -> Bool {
  own = span_of(annotators, member)
  own.end < end
    and annotators.get(member.annotator) is some(work)
    and (has_reviewed(work, own.end)
      or any position in own.end..end { has_left_out(work, own.label, position) })
}

// Whether someone reviewed more than half as much of a span as each of those who chose it.
spec fn has_a_vote(
  annotator: Int,
  span: Span,
  annotators: [Annotator],
  choosers: [Member],
) -> Bool {
  every member in choosers {
    2 * read_by(annotator, span, annotators) > read_by(member.annotator, span, annotators)
  }
}

spec fn read_by(annotator: Int, span: Span, annotators: [Annotator]) -> Int {
  work = annotators.get(annotator) else return 0
  reviewed_count(work, span)
}

// Whether a group's proposal is there just if it has the support.
pub spec fn are_all_supported(
  proposals: [Combined],
  annotators: [Annotator],
  groups: [Group],
  support: Support,
) -> Bool {
  (every one in proposals {
    is_proposal(one, annotators, groups) and has_support(one, support)
  })
    and every number in 0..groups.size {
      has_span_from(number, proposals) or lacks_support(number, annotators, groups, support)
    }
}

pub spec fn has_span_from(group: Int, combined: [Combined]) -> Bool {
  any one in combined { one.group == group }
}

pub spec fn lacks_support(
  number: Int,
  annotators: [Annotator],
  groups: [Group],
  support: Support,
) -> Bool {
  any one: Combined {
    one.group == number and is_proposal(one, annotators, groups) and not has_support(one, support)
  }
}

// Whether the spans are in the order of their groups, with no group used twice.
pub spec fn is_in_order(combined: [Combined]) -> Bool {
  every at, one in combined {
    every earlier in 0..at { combined[earlier].group < one.group }
  }
}

pub spec fn holds_span(outer: Span, inner: Span) -> Bool {
  outer.label == inner.label and outer.start <= inner.start and inner.end <= outer.end
}
