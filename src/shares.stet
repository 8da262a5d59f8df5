// Divides what a pair costs between its two marks, so that each label can bear its own part.

import ./charges { boundary_charge, is_worth_pairing, label_charge, miss_charge }
import ./costs { Cost, Weights, miss_cost, one_miss, pair_cost, unmatched_cost }
import ./markings { Mark, Sheet }

// What each of two marks in a group is charged against the other's annotator.
pub fn split(sheets: [Sheet], weights: Weights, a: Mark, b: Mark) -> (Cost, Cost) {
  proved require a.annotator < sheets.size, b.annotator < sheets.size
  proved require is_worth_pairing(sheets, weights, a, b)

  claim never panics

  // Nothing is added or lost.
  claim result.0.boundary + result.1.boundary == boundary_charge(sheets, weights, a, b)
  claim result.0.label + result.1.label == label_charge(sheets, weights, a, b)
  claim result.0.existence == 0 and result.1.existence == 0

  // Neither mark costs more than if the other person had missed it.
  claim result.0.is_at_most(miss_charge(sheets, b.annotator, a.extent))
  claim result.1.is_at_most(miss_charge(sheets, a.annotator, b.extent))

  pair = pair_cost(sheets, weights, a, b) else panic("a pair costs more than it saves")
  first = if a.label == b.label {
    // Both parts go to the same rows, so it only matters that neither is over its ceiling.
    Cost { boundary: min(pair.boundary, miss_cost(sheets[b.annotator].coverage, a.extent)) }
  } else {
    part_of(
      pair,
      unmatched_cost(sheets, weights, b.annotator, a),
      unmatched_cost(sheets, weights, a.annotator, b),
    )
  }

  (first, Cost { boundary: pair.boundary - first.boundary, label: pair.label - first.label })
}

// One mark's part of a pair's cost, given what it and the other would cost apart. It keeps its
// charge as a left-over piece, and the rest goes by what each had at stake.
fn part_of(pair: Cost, own: Cost, other: Cost) -> Cost {
  proved require own.is_at_most(one_miss), other.is_at_most(one_miss)
  proved require own.label == 0, other.label == 0, pair.existence == 0
  proved require pair.is_at_most(own.exact_total() + other.exact_total())
  proved require pair.boundary >= own.boundary + other.boundary

  claim result.is_at_most(own.exact_total()) and result.existence == 0
  claim result.boundary <= pair.boundary and result.label <= pair.label
  claim pair.exact_total() - result.exact_total() <= other.exact_total()

  if own.existence == 0 { return own }
  stake = own.existence + other.existence
  rest = pair.boundary + pair.label - own.boundary - other.boundary

  // If edges and label were each rounded, the other mark's part could go over what it had at stake.
  total = rest * own.existence / stake
  label = pair.label * own.existence / stake

  // An importer's proof needs this step (slow/importer.sh).
  proof neither_overpays(rest, own.existence, stake)
  Cost { boundary: own.boundary + total - label, label }
}

proof fn neither_overpays(amount: Int, own: Int, stake: Int) {
  require 0 <= amount <= stake, 0 < own <= stake

  claim amount - (stake - own) <= amount * own / stake <= own

  prove (stake - amount) * (stake - own) >= 0
  prove (amount - (stake - own)) * stake <= amount * own
}
