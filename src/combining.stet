// Proposes one span for each group that has enough support.

import ./edges { typical_extent }
import ./groups { Group, Member }
import ./measures { marks_of }
import ./stretches { Extent, length_of }
import ./studies { Annotator, Sheet, Span }

// How many people have to have marked a place, with the same label. Majority and everyone are out
// of those who reviewed it.
pub type Support = majority | everyone | at_least(Size)

pub data Combined {
  span: Span,
  // The group that it comes from, as an index into the alignment's groups.
  group: Size,
  // The members of that group that have its label.
  supporters: List<Member>,
  // How many people are in the group, or reviewed more than half of the span.
  reviewers: Size,
}

pub fn combine(
  annotators: [Annotator],
  sheets: [Sheet],
  groups: [Group],
  support: Support,
) -> List<Combined> {
  claim every one in result { is_supported(one, annotators, groups, support) }

  var combined = List<Combined>()
  for number, group in groups {
    proposal = propose(annotators, sheets, group, number)
    if is_enough(support, proposal.supporters.size, proposal.reviewers) { combined.push(proposal) }
  }

  combined
}

fn is_enough(support: Support, supporters: Size, reviewers: Size) -> Bool {
  match support {
    :majority => supporters > reviewers / 2
    :everyone => supporters == reviewers
    :at_least(count) => supporters >= count
  }
}

fn propose(annotators: [Annotator], sheets: [Sheet], group: Group, number: Size) -> Combined {
  claim result.group == number and result.reviewers >= group.members.size
  claim is_backed_by(result, annotators, group)

  label = commonest(group.members.map(member => label_of(annotators, member)))
  supporters = group.members.filter(member => label_of(annotators, member) == label)
  extent = typical_extent(marks_of(sheets, Group { members: supporters }))
  Combined {
    span: Span { start: extent.start, end: extent.end, label },
    group: number,
    supporters,
    reviewers: count_reviewers(sheets, group, extent),
  }
}

fn label_of(annotators: [Annotator], member: Member) -> Text {
  annotators[member.annotator].spans[member.index].label
}

// A tie goes to the label that sorts first, so that the annotators' order doesn't decide it.
fn commonest(labels: [Text]) -> Text {
  labels.min_by(label => (-labels.count(other => other == label), label[..]))
    else panic("a group has a member")
}

fn count_reviewers(sheets: [Sheet], group: Group, extent: Extent) -> Size {
  claim result >= group.members.size

  var count = group.members.size
  for annotator, sheet in sheets {
    is_absent = not group.members.any(member => member.annotator == annotator)
    if is_absent and sheet.coverage.seen(extent) > length_of(extent) / 2 { count += 1 }
  }

  count
}

// The rule, in the terms of the caller's input.
pub spec fn is_supported(
  one: Combined,
  annotators: [Annotator],
  groups: [Group],
  support: Support,
) -> Bool {
  one.group < groups.size
    and is_backed_by(one, annotators, groups[one.group])
    and one.reviewers >= groups[one.group].members.size
    and match support {
      :majority => one.supporters.size > one.reviewers - one.supporters.size
      :everyone => one.supporters.size >= one.reviewers
      :at_least(count) => one.supporters.size >= count
    }
}

// Whether the supporters are just those of the group who chose the span's label.
spec fn is_backed_by(one: Combined, annotators: [Annotator], group: Group) -> Bool {
  one.supporters == group.members.filter(member => has_label(annotators, member, one.span.label))
}

spec fn has_label(annotators: [Annotator], member: Member, label: Str) -> Bool {
  member.annotator < annotators.size
    and member.index < annotators[member.annotator].spans.size
    and annotators[member.annotator].spans[member.index].label == label
}
