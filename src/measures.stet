// Adds up what the annotators disagree on, once their spans are in groups.

import ./charges {
  absence_charge, boundary_charges, bridger_charge, existence_charge, ceiling_of, full_charge,
  group_charge, label_charges, leftover_charges, total_charge,
}
import ./costs { Cost, Weights, miss_cost, unmatched_cost }
import ./groups { Group, is_allowed, marks_in }
import ./markings { Mark, Sheet, are_well_formed }
import ./onlookers { Lookout, Onlookers, has_looked }
import ./stretches { Extent, Stretch, is_within }
import ./totals

pub data Disagreement {
  cost: Cost,
  // What the cost would be if everyone else had missed each span.
  ceiling: Int,
  // If this is false, the search ran out of effort somewhere, and a cheaper grouping may exist.
  is_lowest: Bool,
}

// What a total starts from.
pub const nothing = Disagreement { cost: Cost {}, ceiling: 0, is_lowest: true }

// Whether no part of the cost is negative, and it's no more than the ceiling.
pub spec fn Disagreement.is_in_range(self) -> Bool {
  min(@cost.boundary, min(@cost.label, @cost.existence)) >= 0 and @cost.exact_total() <= @ceiling
}

// The disagreement from 0, for none, to 1, where no two spans could be paired.
pub fn Disagreement.rate(self) -> F64 {
  claim if @is_in_range() {
    0.0 <= result <= 1.0 and (result == 0.0) == (@cost == Cost {})
  }

  if @ceiling == 0 { 0.0 } else { F64(@cost.total()) / F64(@ceiling) }
}

pub fn Disagreement.plus(self, other: Disagreement) -> Disagreement {
  Disagreement {
    cost: @cost.plus(other.cost),
    ceiling: totals.add(@ceiling, other.ceiling),
    is_lowest: @is_lowest and other.is_lowest,
  }
}

pub spec fn Disagreement.is_total_of(self, a: Disagreement, b: Disagreement) -> Bool {
  @cost.boundary == a.cost.boundary + b.cost.boundary
    and @cost.label == a.cost.label + b.cost.label
    and @cost.existence == a.cost.existence + b.cost.existence
    and @ceiling == a.ceiling + b.ceiling
    and @is_lowest == (a.is_lowest and b.is_lowest)
}

// Whether some rows come to that many times a whole, in each part of the cost and in the ceiling.
pub spec fn add_up<Row: Exact>(
  rows: [Row],
  part_of: fn(Row) -> Disagreement,
  times: Int,
  whole: Disagreement,
) -> Bool {
  rows.sum(row => part_of(row).cost.boundary) == times * whole.cost.boundary
    and rows.sum(row => part_of(row).cost.label) == times * whole.cost.label
    and rows.sum(row => part_of(row).cost.existence) == times * whole.cost.existence
    and rows.sum(row => part_of(row).ceiling) == times * whole.ceiling
}

// The share of chance's disagreement that the annotators avoided.
pub fn score(observed: Disagreement, by_chance: Disagreement) -> F64? {
  proved require observed.is_in_range(), by_chance.is_in_range()

  claim is_score_of(result, observed, by_chance)

  if observed.ceiling == 0 or by_chance.cost.total() == 0 { return none }
  1.0 - observed.rate() / by_chance.rate()
}

// Whether a score is there just when there's something to compare, follows the formula, is never
// over 1, and is 1 if nothing is disputed.
pub spec fn is_score_of(found: F64?, observed: Disagreement, by_chance: Disagreement) -> Bool {
  value = found else return observed.ceiling == 0 or by_chance.cost == Cost {}
  observed.ceiling > 0
    and by_chance.cost != Cost {}
    and value == 1.0 - exact_rate(observed) / exact_rate(by_chance)
    and value.is_finite()
    and value <= 1.0
    and (observed.cost != Cost {} or value == 1.0)
}

spec fn exact_rate(found: Disagreement) -> F64 {
  F64(found.cost.exact_total()) / F64(found.ceiling)
}

pub fn measure(
  sheets: [Sheet],
  weights: Weights,
  groups: [Group],
  is_lowest: Bool,
) -> Disagreement {
  proved require are_well_formed(sheets),
    every group in groups { is_allowed(group, sheets, weights) }

  claim never panics except [totals.too_large]
  claim is_measure_of(result, sheets, weights, groups)
  claim result.is_lowest == is_lowest and result.is_in_range()

  var cost = Cost {}, ceiling = 0, lookout = Lookout.new(sheets)
  for group in groups {
    marks = marks_of(sheets, group)
    nearby = lookout.near(sheets, hull(marks))
    proof charges.grouping_never_costs_more(sheets, weights, marks)
    cost = cost.plus(group_cost(sheets, weights, marks, nearby))
    ceiling = totals.add(ceiling, cost_if_missed(sheets, marks, nearby))
  }

  Disagreement { cost, ceiling, is_lowest }
}

pub spec fn is_measure_of(
  found: Disagreement,
  sheets: [Sheet],
  weights: Weights,
  groups: [Group],
) -> Bool {
  total_charge(sheets, weights, groups).is_paid_by(found.cost)
    and found.ceiling == groups.sum(group => ceiling_of(sheets, marks_in(sheets, group)))
}

// What some marks would cost if everyone else had missed each one.
fn cost_if_missed(sheets: [Sheet], marks: [Mark], nearby: Onlookers) -> Int {
  proved require are_near(nearby, sheets, marks)

  claim result == ceiling_of(sheets, marks)

  var total = 0
  for at, mark in marks {
    invariant total == ceiling_of(sheets, marks[..at])

    spec before = total
    for done, annotator in nearby.people {
      invariant total
        == before + nearby.people[..done].sum(other => full_charge(sheets, [mark], other))

      if annotator == mark.annotator { continue }
      total = totals.add(total, miss_cost(sheets[annotator].coverage, mark.extent))
    }

    prove every other in 0..sheets.size {
      has_looked(sheets, other, nearby.area) or full_charge(sheets, [mark], other) == 0
    } by {
      only_onlookers_see(sheets, other, mark.extent, nearby.area)
    }

    proof onlookers.sum_without_others(sheets, nearby, other => full_charge(sheets, [mark], other))
  }

  total
}

pub fn marks_of(sheets: [Sheet], group: Group) -> List<Mark> {
  proved require every member in group.members {
    member.annotator < sheets.size and member.index < sheets[member.annotator].marks.size
  }

  claim never panics
  claim result == marks_in(sheets, group)

  group.members.map(member => sheets[member.annotator].marks[member.index])
}

// From the earliest start to the latest end.
pub fn hull(marks: [Mark]) -> Extent {
  proved require marks.size > 0

  claim never panics
  claim is_hull(result, marks)

  var start = marks[0].extent.start, end = marks[0].extent.end
  for mark in marks {
    start = min(start, mark.extent.start)
    end = max(end, mark.extent.end)
  }

  Stretch { start, end }
}

pub spec fn is_hull(place: Stretch, marks: [Mark]) -> Bool {
  (every mark in marks { is_within(mark.extent, place) })
    and (any mark in marks { mark.extent.start == place.start })
    and any mark in marks { mark.extent.end == place.end }
}

// Every two marks of a group are compared, and everyone who's absent from it is charged for what
// they saw of each.
pub fn group_cost(sheets: [Sheet], weights: Weights, marks: [Mark], nearby: Onlookers) -> Cost {
  proved require charges.can_all_share(sheets, weights, marks), are_near(nearby, sheets, marks)

  claim never panics except [totals.too_large]
  claim group_charge(sheets, weights, marks).is_paid_by(result)

  var cost = absences_cost(sheets, weights, marks, nearby)
  for at, a in marks {
    invariant cost.existence == existence_charge(sheets, marks)
    invariant cost.boundary
      == leftover_charges(sheets, weights, marks) + boundary_charges(sheets, weights, marks[..at])
    invariant cost.label == label_charges(sheets, weights, marks[..at])

    spec before = cost
    for done, b in marks[..at] {
      invariant cost.boundary
        == before.boundary
          + marks[..done].sum(other => charges.boundary_charge(sheets, weights, a, other))
      invariant cost.label
        == before.label
          + marks[..done].sum(other => charges.label_charge(sheets, weights, a, other))

      pair = costs.pair_cost(sheets, weights, a, b) else panic("a pair costs more than it saves")
      cost = cost.plus(pair)
    }
  }

  cost
}

fn absences_cost(sheets: [Sheet], weights: Weights, marks: [Mark], nearby: Onlookers) -> Cost {
  proved require are_near(nearby, sheets, marks)

  claim result.existence == existence_charge(sheets, marks) and result.label == 0
  claim result.boundary == leftover_charges(sheets, weights, marks)

  var total = Cost {}
  for at, annotator in nearby.people {
    invariant total.existence
      == nearby.people[..at].sum(other => absence_charge(sheets, marks, other))
    invariant total.boundary
      == nearby.people[..at].sum(other => bridger_charge(sheets, weights, marks, other))

    total = total.plus(absence_cost(sheets, weights, marks, annotator))
  }

  proof only_onlookers_pay(sheets, weights, marks, nearby)
  total
}

// What one annotator is charged for having no mark in a group.
pub fn absence_cost(sheets: [Sheet], weights: Weights, marks: [Mark], annotator: Size) -> Cost {
  proved require annotator < sheets.size, every mark in marks { mark.annotator < sheets.size }

  claim result.existence == absence_charge(sheets, marks, annotator) and result.label == 0
  claim result.boundary == bridger_charge(sheets, weights, marks, annotator)

  // Nobody is charged for spans in a region that they never reviewed.
  claim if annotator < sheets.size
      and (every mark in marks { sheets[annotator].coverage.misses(mark.extent) }) {
    result == Cost {}
  }

  if marks.any(mark => mark.annotator == annotator) { return Cost {} }
  var total = Cost {}
  for at, mark in marks {
    // An importer's proof needs these steps (slow/importer.sh).
    invariant total.existence
      == marks[..at].sum(one => charges.omission_charge(sheets, annotator, one))
    invariant total.boundary
      == marks[..at].sum(one => charges.leftover_charge(sheets, weights, annotator, one))

    total = total.plus(unmatched_cost(sheets, weights, annotator, mark))
  }

  total
}

pub spec fn are_near(nearby: Onlookers, sheets: [Sheet], marks: [Mark]) -> Bool {
  nearby.is_of(sheets) and every mark in marks {
    mark.annotator < sheets.size and is_within(mark.extent, nearby.area)
  }
}

pub proof fn only_onlookers_pay(
  sheets: [Sheet],
  weights: Weights,
  marks: [Mark],
  nearby: Onlookers,
) {
  require are_near(nearby, sheets, marks)

  spec everyone = range_list(0, sheets.size)

  claim nearby.people.sum(other => absence_charge(sheets, marks, other))
    == existence_charge(sheets, marks)
  claim nearby.people.sum(other => bridger_charge(sheets, weights, marks, other))
    == leftover_charges(sheets, weights, marks)
  claim nearby.people.filter(other => absence_charge(sheets, marks, other) > 0)
    == everyone.filter(other => absence_charge(sheets, marks, other) > 0)

  prove every annotator in everyone {
    has_looked(sheets, annotator, nearby.area) or full_charge(sheets, marks, annotator) == 0
  }

  prove every annotator in everyone {
    absence_charge(sheets, marks, annotator) + bridger_charge(sheets, weights, marks, annotator)
      <= full_charge(sheets, marks, annotator)
  } by {
    charges.bridging_never_costs_more(sheets, weights, marks, annotator)
  }

  onlookers.same_without_others(sheets, nearby, other => absence_charge(sheets, marks, other) > 0)
  onlookers.sum_without_others(sheets, nearby, other => absence_charge(sheets, marks, other))
  onlookers.sum_without_others(
    sheets,
    nearby,
    other => bridger_charge(sheets, weights, marks, other),
  )
}

pub proof fn only_onlookers_could_miss(sheets: [Sheet], marks: [Mark], nearby: Onlookers) {
  require are_near(nearby, sheets, marks)

  claim nearby.people.sum(other => full_charge(sheets, marks, other))
    == charges.full_charges(sheets, marks)

  prove every annotator in range_list(0, sheets.size) {
    has_looked(sheets, annotator, nearby.area) or full_charge(sheets, marks, annotator) == 0
  }

  onlookers.sum_without_others(sheets, nearby, other => full_charge(sheets, marks, other))
}

proof fn only_onlookers_see(sheets: [Sheet], annotator: Int, extent: Extent, area: Extent) {
  require is_within(extent, area)

  claim has_looked(sheets, annotator, area) or charges.seen_by(sheets, annotator, extent) == 0
}
