// Turns the search's plan into groups.

import ./annotations { Annotator, Span }
import ./charges { can_share }
import ./costs { Weights }
import ./markings { Mark, Sheet, are_well_formed, is_kept_in }
import ./search { Plan }
import ./stretches { Stretch }

// Stands for annotators[annotator].spans[index].
pub data Member { annotator: Size, index: Size }

// Spans that are taken to mark the same thing, in the order of their annotators.
pub data Group { members: List<Member> }

pub fn collect(plan: Plan) -> List<Group> {
  proved require every numbers in plan.group_of {
    numbers.all_distinct(number => number) and every number in numbers { number < plan.group_count }
  }

  claim are_planned(result, plan)
  claim every group in result { has_one_span_each(group) }

  var groups = List.filled(plan.group_count, Group { members: [] })
  for annotator, numbers in plan.group_of {
    for index, number in numbers {
      invariant every group in groups {
        has_one_span_each(group) and every member in group.members {
          member.annotator < annotator or (member.annotator == annotator and member.index < index)
        }
      }

      groups[number].members.push(Member { annotator, index })
    }
  }

  groups
}

// The groups of a plan that the search made.
pub fn groups_for(
  plan: Plan,
  sheets: ProofOnly<[Sheet]>,
  weights: ProofOnly<Weights>,
) -> List<Group> {
  proved require are_well_formed(sheets), plan.covers(sheets), plan.is_fair(sheets, weights)

  claim are_planned(result, plan)
  claim every group in result { is_allowed(group, sheets, weights) }

  prove every annotator, numbers in plan.group_of {
    every a in 0..numbers.size {
      every b in 0..a { numbers[a] != numbers[b] }
    }
  } by {
    prove is_kept_in(sheets, sheets[annotator].marks[a])
      and is_kept_in(sheets, sheets[annotator].marks[b])
  }

  groups = collect(plan)

  groups
}

// Whether each span is in the group that the plan names, and no other.
pub spec fn are_planned(groups: [Group], plan: Plan) -> Bool {
  groups.size == plan.group_count
    and (every annotator, numbers in plan.group_of {
      every index, number in numbers {
        number < groups.size and groups[number].members.has(Member { annotator, index })
      }
    })
    and every number, group in groups {
      every member in group.members { is_planned(plan, member, number) }
    }
}

// Whether a group has some of the sheets' marks, and no two that mustn't be together.
pub spec fn is_allowed(group: Group, sheets: [Sheet], weights: Weights) -> Bool {
  group.members.size > 0 and has_one_span_each(group) and every at, member in group.members {
    member.annotator < sheets.size
      and member.index < sheets[member.annotator].marks.size
      and every earlier in 0..at {
        can_share(sheets, weights, mark_of(sheets, member), mark_of(sheets, group.members[earlier]))
      }
  }
}

pub spec fn is_planned(plan: Plan, member: Member, number: Int) -> Bool {
  member.annotator < plan.group_of.size
    and member.index < plan.group_of[member.annotator].size
    and plan.group_of[member.annotator][member.index] == number
}

pub spec fn has_one_span_each(group: Group) -> Bool {
  every at, member in group.members {
    every earlier in 0..at { group.members[earlier].annotator < member.annotator }
  }
}

pub spec fn Group.has_annotator(self, annotator: Int) -> Bool {
  any member in @members { member.annotator == annotator }
}

// Whether each member stands for a span that the caller gave.
pub spec fn Group.is_from(self, annotators: [Annotator]) -> Bool {
  every member in @members {
    member.annotator < annotators.size and member.index < annotators[member.annotator].spans.size
  }
}

// The span that a member stands for, or an empty one if there's none.
pub spec fn span_of(annotators: [Annotator], member: Member) -> Span {
  annotators.get(member.annotator)?.spans.get(member.index)
    else Span { start: 0, end: 0, label: "" }
}

// The mark that a member stands for, or an arbitrary one if there's none.
pub spec fn mark_of(sheets: [Sheet], member: Member) -> Mark {
  first = Stretch { start: 0, end: 1 }
  sheets.get(member.annotator)?.marks.get(member.index)
    else Mark { annotator: 0, index: 0, extent: first, region: first, label: 0 }
}

pub spec fn marks_in(sheets: [Sheet], group: Group) -> [Mark] {
  group.members.map(member => mark_of(sheets, member))
}
