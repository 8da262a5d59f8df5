// Turns the search's plan into groups that keep the rules, whatever the search did.

import ./search { Plan }
import ./stretches { Stretch }
import ./studies { Annotator, Mark, Sheet, Span }

// Stands for annotators[annotator].spans[index].
pub data Member { annotator: Size, index: Size }

// Spans that are taken to mark the same thing, in the order of their annotators.
pub data Group { members: List<Member> }

pub fn collect(plan: Plan) -> List<Group> {
  claim result.size == plan.group_count
  claim every annotator, numbers in plan.group_of {
    every index, number in numbers {
      number < result.size and result[number].members.has(Member { annotator, index })
    }
  }

  claim every number, group in result {
    every member in group.members { is_planned(plan, member, number) }
  }

  claim every group in result { has_one_span_each(group) }

  var groups = List.filled(plan.group_count, Group { members: [] })
  for annotator, numbers in plan.group_of {
    for index, number in numbers {
      edit members = groups[number].members
      if members.last() is some(last) and last.annotator >= annotator {
        panic("the search put two of an annotator's spans in one group")
      }

      members.push(Member { annotator, index })
    }
  }

  groups
}

pub spec fn is_planned(plan: Plan, member: Member, number: Int) -> Bool {
  member.annotator < plan.group_of.size
    and member.index < plan.group_of[member.annotator].size
    and plan.group_of[member.annotator][member.index] == number
}

pub spec fn has_one_span_each(group: Group) -> Bool {
  every at, member in group.members {
    every earlier in 0..at { group.members[earlier].annotator < member.annotator }
  }
}

pub spec fn Group.has_annotator(self, annotator: Int) -> Bool {
  any member in @members { member.annotator == annotator }
}

// Whether each member stands for a span that the caller gave.
pub spec fn Group.is_from(self, annotators: [Annotator]) -> Bool {
  every member in @members {
    member.annotator < annotators.size and member.index < annotators[member.annotator].spans.size
  }
}

// The span that a member stands for, or an empty one if there's none.
pub spec fn span_of(annotators: [Annotator], member: Member) -> Span {
  annotators.get(member.annotator)?.spans.get(member.index)
    else Span { start: 0, end: 0, label: "" }
}

// The mark that a member stands for, or an arbitrary one if there's none.
pub spec fn mark_of(sheets: [Sheet], member: Member) -> Mark {
  first = Stretch { start: 0, end: 1 }
  sheets.get(member.annotator)?.marks.get(member.index)
    else Mark { annotator: 0, index: 0, extent: first, region: first, label: 0 }
}

pub spec fn marks_in(sheets: [Sheet], group: Group) -> [Mark] {
  group.members.map(member => mark_of(sheets, member))
}
