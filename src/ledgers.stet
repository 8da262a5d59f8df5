// Divides up what one text's groups cost, by label and by person. It makes the charges that
// measures.stet does, but one at a time, so that each can be entered in its rows.

import ./charges {
  absence_charge, both_missed, boundary_charge, boundary_charges, bridger_charge, can_all_share,
  ceiling_of, existence_charge, full_charge, full_charges, label_charge, label_charges,
  leftover_charge, leftover_charges, miss_charge, omission_charge, pairs_missed, total_charge,
}
import ./costs { Cost, Weights, miss_cost, unmatched_cost }
import ./groups { Group, is_allowed, marks_in }
import ./markings { Mark, Sheet, are_well_formed, have_labels }
import ./measures { Disagreement, add_up, are_near, hull, marks_of }
import ./onlookers { Lookout, Onlookers }
import ./shares
import ./texts { CheckedText }
import ./totals

// Labels and people go by their numbers in the text. Only the whole says whether it's lowest.
pub type Ledger {
  pub readonly whole: Disagreement,
  pub readonly labels: List<Disagreement>,
  pub readonly people: List<Disagreement>,
  // The part of each person's existence cost that's for spans which they missed.
  pub readonly missed: List<Int>,
}
  claim add_up(@labels, row => row, 1, @whole) and add_up(@people, row => row, 2, @whole)
  claim @whole.is_in_range()
  claim every row in @labels { row.is_in_range() }
  claim every row in @people { row.is_in_range() }
  claim @missed.size == @people.size and @missed.sum() == @whole.cost.existence
  claim every person, own in @missed { 0 <= own <= @people[person].cost.existence }

pub fn Ledger.new(text: CheckedText) -> Ledger {
  claim result.whole == measures.nothing and result.is_for(text)

  Ledger {
    whole: measures.nothing,
    labels: List.filled(text.labels.size, measures.nothing),
    people: List.filled(text.sheets.size, measures.nothing),
    missed: List.filled(text.sheets.size, 0),
  }
}

pub spec fn Ledger.is_for(self, text: CheckedText) -> Bool {
  @labels.size == text.labels.size and @people.size == text.sheets.size
}

// Whether a ledger has the rows that it had, and its whole has grown by these amounts.
spec fn Ledger.has_grown(
  self,
  before: Ledger,
  boundary: Int,
  label: Int,
  existence: Int,
  ceiling: Int,
) -> Bool {
  @labels.size == before.labels.size
    and @people.size == before.people.size
    and @whole.cost.boundary == before.whole.cost.boundary + boundary
    and @whole.cost.label == before.whole.cost.label + label
    and @whole.cost.existence == before.whole.cost.existence + existence
    and @whole.ceiling == before.whole.ceiling + ceiling
    and @whole.is_lowest == before.whole.is_lowest
}

// Adds one grouping of the text's marks, which may be the real ones or a trial's.
pub fn Ledger.add(edit self, sheets: [Sheet], weights: Weights, groups: [Group], is_lowest: Bool) {
  proved require are_well_formed(sheets),
    every group in groups { is_allowed(group, sheets, weights) }
  proved require sheets.size == @people.size, have_labels(sheets, @labels.size)

  spec due = total_charge(sheets, weights, groups)

  claim @labels.size == (old @labels).size and @people.size == (old @people).size
  claim @whole.cost.boundary == (old @whole).cost.boundary + due.boundary
  claim @whole.cost.label == (old @whole).cost.label + due.label
  claim @whole.cost.existence == (old @whole).cost.existence + due.existence
  claim @whole.ceiling
    == (old @whole).ceiling + groups.sum(group => ceiling_of(sheets, marks_in(sheets, group)))
  claim @whole.is_lowest == ((old @whole).is_lowest and is_lowest)

  var lookout = Lookout.new(sheets)
  for at, group in groups {
    invariant @has_grown(
      old self,
      total_charge(sheets, weights, groups[..at]).boundary,
      total_charge(sheets, weights, groups[..at]).label,
      total_charge(sheets, weights, groups[..at]).existence,
      groups[..at].sum(one => ceiling_of(sheets, marks_in(sheets, one))),
    )

    marks = marks_of(sheets, group)
    proof charges.ceiling_by_pairs(sheets, weights, marks)
    @add_pairs(sheets, weights, marks)
    @add_absences(sheets, weights, marks, lookout.near(sheets, hull(marks)))
  }

  if not is_lowest { @whole.is_lowest = false }
}

fn Ledger.add_pairs(edit self, sheets: [Sheet], weights: Weights, marks: [Mark]) {
  proved require can_all_share(sheets, weights, marks), @has_rows_for(sheets, marks)

  claim @has_grown(
    old self,
    boundary_charges(sheets, weights, marks),
    label_charges(sheets, weights, marks),
    0,
    pairs_missed(sheets, marks),
  )

  for at, a in marks {
    spec before = self
    for done, b in marks[..at] {
      invariant @has_grown(
        before,
        marks[..done].sum(other => boundary_charge(sheets, weights, a, other)),
        marks[..done].sum(other => label_charge(sheets, weights, a, other)),
        0,
        marks[..done].sum(other => both_missed(sheets, a, other)),
      )

      (a_part, b_part) = shares.split(sheets, weights, a, b)
      @charge(sheets, a, b.annotator, a_part)
      @charge(sheets, b, a.annotator, b_part)
    }
  }
}

fn Ledger.add_absences(
  edit self,
  sheets: [Sheet],
  weights: Weights,
  marks: [Mark],
  nearby: Onlookers,
) {
  proved require are_near(nearby, sheets, marks), @has_rows_for(sheets, marks)

  claim @has_grown(
    old self,
    leftover_charges(sheets, weights, marks),
    0,
    existence_charge(sheets, marks),
    full_charges(sheets, marks),
  )

  for at, annotator in nearby.people {
    invariant @has_grown(
      old self,
      nearby.people[..at].sum(other => bridger_charge(sheets, weights, marks, other)),
      0,
      nearby.people[..at].sum(other => absence_charge(sheets, marks, other)),
      nearby.people[..at].sum(other => full_charge(sheets, marks, other)),
    )

    if marks.any(mark => mark.annotator == annotator) { continue }
    spec before = self
    for done, mark in marks {
      invariant @has_grown(
        before,
        marks[..done].sum(one => leftover_charge(sheets, weights, annotator, one)),
        0,
        marks[..done].sum(one => omission_charge(sheets, annotator, one)),
        marks[..done].sum(one => miss_charge(sheets, annotator, one.extent)),
      )

      @charge(sheets, mark, annotator, unmatched_cost(sheets, weights, annotator, mark))
    }
  }

  proof measures.only_onlookers_pay(sheets, weights, marks, nearby)
  proof measures.only_onlookers_could_miss(sheets, marks, nearby)
}

spec fn Ledger.has_rows_for(self, sheets: [Sheet], marks: [Mark]) -> Bool {
  sheets.size == @people.size and every mark in marks { mark.label < @labels.size }
}

// Enters what a mark costs against one other person. Nothing else changes a row.
fn Ledger.charge(edit self, sheets: [Sheet], mark: Mark, other: Size, cost: Cost) {
  proved require sheets.size == @people.size, mark.label < @labels.size
  proved require mark.annotator < sheets.size, other < sheets.size, other != mark.annotator

  // Nobody answers for more of a mark than the share that they reviewed.
  proved require cost.is_at_most(miss_charge(sheets, other, mark.extent))

  claim @has_grown(
    old self,
    cost.boundary,
    cost.label,
    cost.existence,
    miss_charge(sheets, other, mark.extent),
  )

  // It's between those two people, and under the mark's own label.
  claim every person, row in @people {
    person == mark.annotator or person == other or row == (old @people)[person]
  }

  claim every label, row in @labels { label == mark.label or row == (old @labels)[label] }
  claim every person, own in @missed { person == other or own == (old @missed)[person] }

  // If they reviewed none of it, it's in no row at all.
  claim if sheets[other].coverage.misses(mark.extent) { self == old self }

  ceiling = miss_cost(sheets[other].coverage, mark.extent)
  entry = Disagreement { cost, ceiling, is_lowest: true }
  @whole = @whole.plus(entry)
  @labels[mark.label] = @labels[mark.label].plus(entry)
  @people[mark.annotator] = @people[mark.annotator].plus(entry)
  @people[other] = @people[other].plus(entry)
  @missed[other] = totals.add(@missed[other], cost.existence)
}
