// Divides what a pair costs between its two marks, so that each label can bear its own part.

import ./costs { Cost, Weights, miss_cost, pair_cost, unmatched_cost }
import ./studies { Mark, Sheet }

// What each of two marks in a group is charged against the other's annotator.
pub fn split(sheets: [Sheet], weights: Weights, a: Mark, b: Mark) -> (Cost, Cost) {
  pair = pair_cost(sheets, weights, a, b) else panic("a pair costs more than it saves")
  first = if a.label == b.label {
    // Both parts go to the same rows, so it only matters that neither is over its ceiling.
    Cost { boundary: min(pair.boundary, miss_cost(sheets[b.annotator].coverage, a.extent)) }
  } else {
    part_of(
      pair,
      unmatched_cost(sheets, weights, b.annotator, a),
      unmatched_cost(sheets, weights, a.annotator, b),
    )
  }

  (first, Cost { boundary: pair.boundary - first.boundary, label: pair.label - first.label })
}

// One mark's part of a pair's cost, given what it and the other would cost apart. It keeps its
// charge as a left-over piece, and the rest goes by what each had at stake.
fn part_of(pair: Cost, own: Cost, other: Cost) -> Cost {
  if own.existence == 0 { return own }
  stake = own.existence + other.existence
  rest = pair.boundary + pair.label - own.boundary - other.boundary

  // If edges and label were each rounded, the other mark's part could go over what it had at stake.
  total = rest * own.existence / stake
  label = pair.label * own.existence / stake
  Cost { boundary: own.boundary + total - label, label }
}
