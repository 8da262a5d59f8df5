// Adds up what the annotators disagree on, once their spans are in groups.

import ./costs { Cost, Weights, miss_cost }
import ./groups { Group }
import ./studies { Mark, Sheet }

pub data Disagreement {
  cost: Cost,
  // What the cost would be if every span were left alone.
  ceiling: Int,
  // If this is false, the search ran out of effort somewhere, and a cheaper grouping may exist.
  is_lowest: Bool,
}

// The disagreement from 0, for none, to 1, where no two spans could be paired.
pub fn Disagreement.rate(self) -> F64 {
  if @ceiling == 0 { 0.0 } else { F64(@cost.total()) / F64(@ceiling) }
}

pub fn Disagreement.plus(self, other: Disagreement) -> Disagreement {
  Disagreement {
    cost: @cost.plus(other.cost),
    ceiling: @ceiling + other.ceiling,
    is_lowest: @is_lowest and other.is_lowest,
  }
}

// The share of chance's disagreement that the annotators avoided.
pub fn score(observed: Disagreement, by_chance: Disagreement) -> F64? {
  if observed.ceiling == 0 or by_chance.cost.total() == 0 { return none }
  1.0 - observed.rate() / by_chance.rate()
}

pub fn measure(
  sheets: [Sheet],
  weights: Weights,
  groups: [Group],
  is_lowest: Bool,
) -> Disagreement {
  var cost = Cost {}, ceiling = 0
  for group in groups {
    marks = marks_of(sheets, group)
    cost = cost.plus(group_cost(sheets, weights, marks))
    for at in 0..marks.size { ceiling += existence_cost(sheets, marks[at..at + 1]) }
  }

  Disagreement { cost, ceiling, is_lowest }
}

pub fn marks_of(sheets: [Sheet], group: Group) -> List<Mark> {
  group.members.map(member => sheets[member.annotator].marks[member.index])
}

// Every two marks of a group are compared, and everyone who's absent from it is charged for what
// they saw of each.
pub fn group_cost(sheets: [Sheet], weights: Weights, marks: [Mark]) -> Cost {
  // If everyone marked the same thing, there's no disagreement.
  claim if has_everyone(sheets, marks)
      and (every a in marks {
        every b in marks { costs.are_alike(a, b) }
      }) {
    result == Cost {}
  }

  var cost = Cost { existence: existence_cost(sheets, marks) }
  for at, a in marks {
    for b in marks[..at] {
      pair = costs.pair_cost(sheets, weights, a, b) else panic("a pair costs more than it saves")
      cost = cost.plus(pair)
    }
  }

  cost
}

fn existence_cost(sheets: [Sheet], marks: [Mark]) -> Int {
  claim if has_everyone(sheets, marks) { result == 0 }

  var total = 0
  for annotator in 0..sheets.size { total += absence_cost(sheets, marks, annotator) }
  total
}

// What one annotator is charged for having no mark in a group.
pub fn absence_cost(sheets: [Sheet], marks: [Mark], annotator: Size) -> Int {
  // Nobody is charged for spans in a region that they never reviewed.
  claim if annotator < sheets.size
      and (every mark in marks { sheets[annotator].coverage.misses(mark.extent) }) {
    result == 0
  }

  if marks.any(mark => mark.annotator == annotator) { return 0 }
  marks.sum(mark => miss_cost(sheets[annotator].coverage, mark.extent))
}

pub spec fn has_everyone(sheets: [Sheet], marks: [Mark]) -> Bool {
  every annotator in 0..sheets.size {
    any mark in marks { mark.annotator == annotator }
  }
}
