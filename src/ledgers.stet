// Divides up what one text's groups cost, by label and by person. It makes the charges that
// measures.stet does, but one at a time, so that each can be entered in its rows.

import ./costs { Cost, Weights, miss_cost, unmatched_cost }
import ./groups { Group }
import ./measures { Disagreement, hull, marks_of }
import ./onlookers { Lookout, Onlookers }
import ./shares
import ./studies { Mark, Sheet, Study }
import ./totals

// Labels and people go by their numbers in the text. Only the whole says whether it's lowest.
pub type Ledger {
  pub readonly whole: Disagreement,
  pub readonly labels: List<Disagreement>,
  pub readonly people: List<Disagreement>,
  // The part of each person's existence cost that's for spans which they missed.
  pub readonly missed: List<Int>,
}

pub fn Ledger.new(study: Study) -> Ledger {
  Ledger {
    whole: measures.nothing,
    labels: List.filled(study.labels.size, measures.nothing),
    people: List.filled(study.sheets.size, measures.nothing),
    missed: List.filled(study.sheets.size, 0),
  }
}

// Adds one grouping of the text's marks, which may be the real ones or a trial's.
pub fn Ledger.add(edit self, sheets: [Sheet], weights: Weights, groups: [Group], is_lowest: Bool) {
  var lookout = Lookout.new(sheets)
  for group in groups {
    marks = marks_of(sheets, group)
    @add_pairs(sheets, weights, marks)
    @add_absences(sheets, weights, marks, lookout.near(sheets, hull(marks)))
  }

  if not is_lowest { @whole.is_lowest = false }
}

fn Ledger.add_pairs(edit self, sheets: [Sheet], weights: Weights, marks: [Mark]) {
  for at, a in marks {
    for b in marks[..at] {
      (a_part, b_part) = shares.split(sheets, weights, a, b)
      @charge(sheets, a, b.annotator, a_part)
      @charge(sheets, b, a.annotator, b_part)
    }
  }
}

fn Ledger.add_absences(
  edit self,
  sheets: [Sheet],
  weights: Weights,
  marks: [Mark],
  nearby: Onlookers,
) {
  for annotator in nearby.people {
    if marks.any(mark => mark.annotator == annotator) { continue }
    for mark in marks {
      @charge(sheets, mark, annotator, unmatched_cost(sheets, weights, annotator, mark))
    }
  }
}

// Enters what a mark costs against one other person.
fn Ledger.charge(edit self, sheets: [Sheet], mark: Mark, other: Size, cost: Cost) {
  ceiling = miss_cost(sheets[other].coverage, mark.extent)
  entry = Disagreement { cost, ceiling, is_lowest: true }
  @whole = @whole.plus(entry)
  @labels[mark.label] = @labels[mark.label].plus(entry)
  @people[mark.annotator] = @people[mark.annotator].plus(entry)
  @people[other] = @people[other].plus(entry)
  @missed[other] = totals.add(@missed[other], cost.existence)
}
