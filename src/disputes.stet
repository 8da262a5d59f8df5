// Lists the places where the annotators disagree, worst first.

import ./charges { absence_charge, group_charge }
import ./costs { Cost, Weights, one_miss }
import ./groups { Group, is_allowed, marks_in }
import ./markings { Mark, Sheet, are_well_formed }
import ./measures { absence_cost, are_near, group_cost, hull, is_hull, marks_of }
import ./onlookers { Lookout, Onlookers }
import ./stretches { Stretch }
import ./totals

pub data Dispute {
  // From the earliest start in the group to the latest end.
  place: Stretch,
  // An index into the alignment's groups.
  group: Size,
  cost: Cost,
  // Those who have no span in the group, though they reviewed some of one that's there and didn't
  // bridge it, as indexes.
  missed_by: List<Size>,
}

pub type Topic = existence | label | boundary

// The cost, where 1 is one person's leaving out one span.
pub fn Dispute.severity(self) -> F64 { F64(@cost.total()) / F64(one_miss) }

// What the largest part of the cost is about. A tie goes to existence, and then to the label.
pub fn Dispute.topic(self) -> Topic {
  if @cost.existence >= max(@cost.label, @cost.boundary) { return :existence }
  if @cost.label >= @cost.boundary { :label } else { :boundary }
}

// Disputes that are equally severe stay in the order of their groups.
pub fn find_disputes(sheets: [Sheet], weights: Weights, groups: [Group]) -> List<Dispute> {
  proved require are_well_formed(sheets),
    every group in groups { is_allowed(group, sheets, weights) }

  claim never panics except [totals.too_large]
  claim is_worst_first(result)
  claim are_disputes_of(result, sheets, weights, groups)

  var disputes = List<Dispute>(), lookout = Lookout.new(sheets)
  for number, group in groups {
    invariant every one in disputes {
      one.group < number and is_dispute_of(one, sheets, weights, groups)
    }

    invariant disputes.all_distinct(one => one.group)

    marks = marks_of(sheets, group)
    place = hull(marks)
    nearby = lookout.near(sheets, place)
    cost = group_cost(sheets, weights, marks, nearby)
    if cost.total() == 0 { continue }
    missed_by = absentees(sheets, weights, marks, nearby)
    disputes.push(Dispute { place, group: number, cost, missed_by })
  }

  worst_first(disputes)
}

fn worst_first(take disputes: List<Dispute>) -> List<Dispute> {
  claim is_worst_first(result), is_permutation(result, old disputes)

  disputes.sort_by(one => -(i128(one.cost.boundary) + one.cost.label + one.cost.existence))
  disputes
}

fn absentees(sheets: [Sheet], weights: Weights, marks: [Mark], nearby: Onlookers) -> List<Size> {
  proved require are_near(nearby, sheets, marks)

  claim are_absentees(result, sheets, marks)

  var found = List<Size>()
  for at, annotator in nearby.people {
    invariant found == nearby.people[..at].filter(other => absence_charge(sheets, marks, other) > 0)

    if absence_cost(sheets, weights, marks, annotator).existence > 0 { found.push(annotator) }
  }

  proof measures.only_onlookers_pay(sheets, weights, marks, nearby)
  found
}

// Whether there's one dispute for each group that should be charged anything, and no other.
pub spec fn are_disputes_of(
  disputes: [Dispute],
  sheets: [Sheet],
  weights: Weights,
  groups: [Group],
) -> Bool {
  (every one in disputes { is_dispute_of(one, sheets, weights, groups) })
    and disputes.all_distinct(one => one.group)
    and every number, group in groups {
      is_disputed(number, disputes)
        or group_charge(sheets, weights, marks_in(sheets, group)).total() == 0
    }
}

pub spec fn is_disputed(group: Int, disputes: [Dispute]) -> Bool {
  any one in disputes { one.group == group }
}

pub spec fn is_dispute_of(
  one: Dispute,
  sheets: [Sheet],
  weights: Weights,
  groups: [Group],
) -> Bool {
  group = groups.get(one.group) else return false
  marks = marks_in(sheets, group)
  group_charge(sheets, weights, marks).is_paid_by(one.cost)
    and one.cost.exact_total() > 0
    and is_hull(one.place, marks)
    and are_absentees(one.missed_by, sheets, marks)
}

spec fn are_absentees(absent: [Size], sheets: [Sheet], marks: [Mark]) -> Bool {
  absent
    == range_list(0, sheets.size).filter(annotator => absence_charge(sheets, marks, annotator) > 0)
}

pub spec fn is_worst_first(disputes: [Dispute]) -> Bool {
  every at, dispute in disputes {
    every earlier in 0..at {
      disputes[earlier].cost.exact_total() >= dispute.cost.exact_total()
    }
  }
}
