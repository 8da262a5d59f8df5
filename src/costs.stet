// What it costs to leave a span unmatched, or to pair it with another.
//
// Costs are whole numbers, so that they add up exactly. They're always rounded up, so that no
// difference is too small to count.

import ./charges
import ./markings { Mark, Sheet }
import ./pieces { bridges, has_bridged }
import ./problems { Problem }
import ./stretches { Coverage, Extent, Stretch, length_of, overlap }
import ./texts { find_label }
import ./totals

// The cost of one person's leaving out one span, all of which they reviewed.
pub const one_miss = 1_000_000

// A disagreement, split by what it's about.
pub data Cost { boundary: Int = 0, label: Int = 0, existence: Int = 0 }

pub fn Cost.total(self) -> Int { totals.add(totals.add(@boundary, @label), @existence) }

pub spec fn Cost.exact_total(self) -> Int { @boundary + @label + @existence }

// Whether no part is negative, and they come to no more than a limit.
pub spec fn Cost.is_at_most(self, limit: Int) -> Bool {
  min(@boundary, min(@label, @existence)) >= 0 and @exact_total() <= limit
}

pub fn Cost.plus(self, other: Cost) -> Cost {
  Cost {
    boundary: totals.add(@boundary, other.boundary),
    label: totals.add(@label, other.label),
    existence: totals.add(@existence, other.existence),
  }
}

// A percentage of what two spans would cost if both were left alone.
pub type Weight = Int where it >= 1

// What a pair is charged for edges that are as far apart as those of two spans that just touch,
// and for labels that differ. Pairs has the exceptions, by the labels' numbers, lower first.
pub data Weights { boundary: Weight, label: Weight, pairs: Map<(Size, Size), Weight> = Map() }

// Two labels that are closer to each other, or further apart, than labels usually are.
pub data LabelPair { a: Text, b: Text, weight: Weight }

// Looks up the pairs' labels in a text's. A label that nobody used is fine, since one list of
// pairs may serve many texts.
pub fn number_pairs(labels: [Text], pairs: [LabelPair]) -> Map<(Size, Size), Weight> fails Problem {
  proved require labels.is_sorted()

  claim succeeds == are_consistent(pairs)
  claim if succeeds { are_numbered(result, labels, pairs) }

  var given = Map<(Text, Text), Weight>(), numbered = Map<(Size, Size), Weight>()
  for index, LabelPair { a, b, weight } in pairs {
    invariant every earlier in 0..index {
      given.get(key_of(pairs[earlier])) == pairs[earlier].weight
    }

    invariant every names, _ in given {
      any earlier in 0..index { key_of(pairs[earlier]) == names }
    }

    invariant are_numbered(numbered, labels, pairs[..index])

    key: (Text, Text) = if a < b { (a, b) } else { (b, a) }
    if a == b or given.get_or_insert(key, weight) != weight { fail :bad_label_pair(index) }
    if find_label(labels, a) is some(one) and find_label(labels, b) is some(other) {
      numbered[(min(one, other), max(one, other))] = weight
    }
  }

  numbered
}

// Whether a map has the weight of each pair whose labels are in use, and nothing else.
pub spec fn are_numbered(
  numbered: Map<(Size, Size), Weight>,
  labels: [Text],
  pairs: [LabelPair],
) -> Bool {
  (every pair in pairs {
    if numbers_of(pair, labels) is some(key) { numbered.get(key) == pair.weight }
  })
    and every key, _ in numbered {
      any pair in pairs { numbers_of(pair, labels) == key }
    }
}

spec fn numbers_of(pair: LabelPair, labels: [Text]) -> (Size, Size)? {
  a = labels.find(pair.a) else return none
  b = labels.find(pair.b) else return none
  if a < b { (a, b) } else { (b, a) }
}

spec fn key_of(pair: LabelPair) -> (Text, Text) {
  if pair.a < pair.b { (pair.a, pair.b) } else { (pair.b, pair.a) }
}

// Whether each pair names two labels, and no two give the same labels different weights.
pub spec fn are_consistent(pairs: [LabelPair]) -> Bool {
  every at, pair in pairs {
    pair.a != pair.b and every earlier in 0..at {
      not pairs[earlier].is_for(pair.a, pair.b) or pairs[earlier].weight == pair.weight
    }
  }
}

spec fn LabelPair.is_for(self, a: Text, b: Text) -> Bool {
  (@a == a and @b == b) or (@a == b and @b == a)
}

fn Weights.between_labels(self, a: Size, b: Size) -> Int {
  claim result == charges.label_weight(self, a, b)

  if a == b { 0 } else { @pairs.get((min(a, b), max(a, b))) else @label }
}

// At the lowest weight, a pair costs too much once its edges are off by this many times its length.
const widest_offset = 10

// What someone is charged for not marking an extent. They answer only for the share that they saw.
pub fn miss_cost(coverage: Coverage, extent: Extent) -> Int {
  claim if coverage.misses(extent) { result == 0 }
  claim 0 <= result <= one_miss
  claim result == (coverage.count_between(extent.start, extent.end) * one_miss).ceil_div(
    extent.end - extent.start
  )

  seen = coverage.seen(extent)
  if seen == length_of(extent) { return one_miss }  // That's usual, and dividing is slow.
  Int(divide_up(i128(seen) * one_miss, length_of(extent)))
}

// What a mark costs against someone who has none in its group. If it's a piece that they bridged,
// they haven't missed it, and only what they left out of it counts.
pub fn unmatched_cost(sheets: [Sheet], weights: Weights, annotator: Size, mark: Mark) -> Cost {
  proved require annotator < sheets.size, mark.annotator < sheets.size

  claim result.existence == charges.omission_charge(sheets, annotator, mark)
  claim result.boundary == charges.leftover_charge(sheets, weights, annotator, mark)
  claim result.label == 0 and 0 <= result.existence <= one_miss and 0 <= result.boundary <= one_miss

  miss = miss_cost(sheets[annotator].coverage, mark.extent)
  if not has_bridged(sheets, annotator, mark) { return Cost { existence: miss } }
  left_out = sheets[annotator].left_out(mark.label, mark.extent)
  passage = sheets[mark.annotator].passages.length_around(mark)
  distance = edge_distance(left_out, 2 * i128(passage) - left_out)
    else panic("what's left out of a passage is no longer than it")
  boundary = divide_up(i128(miss) * distance * weights.boundary, 100 * one_miss)
  Cost { boundary: Int(min(boundary, miss)) }
}

// What two marks cost their two annotators if they aren't paired.
pub fn cost_apart(sheets: [Sheet], weights: Weights, a: Mark, b: Mark) -> Cost {
  proved require a.annotator < sheets.size, b.annotator < sheets.size

  claim result.existence
    == charges.omission_charge(sheets, b.annotator, a)
      + charges.omission_charge(sheets, a.annotator, b)
  claim result.exact_total() == charges.apart_charge(sheets, weights, a, b) and result.label == 0
  claim 0 <= result.existence <= 2 * one_miss and 0 <= result.boundary <= 2 * one_miss

  unmatched_cost(sheets, weights, b.annotator, a)
    .plus(unmatched_cost(sheets, weights, a.annotator, b))
}

// The part of each mark that lies in the reviewed region which holds the other, if both have one.
pub fn shared_view(a: Mark, b: Mark) -> (Extent, Extent)? {
  (try overlap(a.extent, b.region), try overlap(b.extent, a.region))
}

// How much of a mark lies beyond a gap from another, where that one's annotator read on and didn't
// carry their mark on.
fn unanswered(sheets: [Sheet], mark: Mark, other: Mark) -> i128 {
  proved require other.annotator < sheets.size

  claim result == charges.unanswered(sheets, mark, other)
  claim 0 <= result <= mark.extent.end - mark.extent.start

  sheet = sheets[other.annotator]
  before = Stretch { start: mark.extent.start, end: min(mark.extent.end, other.region.start) }
  after = Stretch { start: max(mark.extent.start, other.region.end), end: mark.extent.end }
  i128(sheet.left_out(other.label, before)) + sheet.left_out(other.label, after)
}

// What two marks cost in the same group, or none if they're too unlike to share one. It's never
// more than they cost apart. Marks that can't be compared neither gain nor lose by it, so a third
// that spans both can join them.
pub fn pair_cost(sheets: [Sheet], weights: Weights, a: Mark, b: Mark) -> Cost? {
  proved require a.annotator < sheets.size, b.annotator < sheets.size

  claim never panics
  claim if result is some(cost) {
    cost.exact_total() <= charges.apart_charge(sheets, weights, a, b)
  }

  claim (result is not none) == charges.is_worth_pairing(sheets, weights, a, b)
  claim if result is some(cost) {
    cost.boundary == charges.boundary_charge(sheets, weights, a, b)
      and cost.label == charges.label_charge(sheets, weights, a, b)
      and cost.existence == 0
  }

  (a_seen, b_seen) = shared_view(a, b)
    else return Cost { boundary: cost_apart(sheets, weights, a, b).total() }
  beyond = unanswered(sheets, a, b) + unanswered(sheets, b, a)
  offset = beyond + (a_seen.start - b_seen.start).abs() + (a_seen.end - b_seen.end).abs()
  lengths = beyond + length_of(a_seen) + length_of(b_seen)
  prove offset == charges.pair_offset(sheets, a, b)
    and lengths == charges.pair_lengths(sheets, a, b)
  distance = try edge_distance(offset, lengths)
  apart = cost_apart(sheets, weights, a, b)

  // A piece that's with its bridge, or its like, isn't left over, so all of it is at stake.
  are_kin = a.label == b.label and (offset == 0 or bridges(sheets, a, b) or bridges(sheets, b, a))
  stake = if are_kin { both_missed(sheets, a, b) } else { apart.existence }
  prove 0 <= stake <= 2 * one_miss and 0 <= distance <= 100 * one_miss
  edges = divide_up(i128(stake) * distance * weights.boundary, 100 * one_miss)
  label = divide_up(i128(stake) * weights.between_labels(a.label, b.label), 100)

  // An importer's proof needs these steps (slow/importer.sh).
  prove are_kin == charges.are_kin(sheets, a, b) and stake == charges.stake_of(sheets, a, b)
  prove edges == charges.edge_charge(sheets, weights, a, b)
  prove label == charges.label_charge(sheets, weights, a, b)
  if edges + label >= stake { return none }
  boundary = if are_kin { min(Int(edges), apart.total()) } else { Int(edges) + apart.boundary }
  Cost { boundary, label: Int(label) }
}

fn both_missed(sheets: [Sheet], a: Mark, b: Mark) -> Int {
  proved require a.annotator < sheets.size, b.annotator < sheets.size

  claim result == charges.both_missed(sheets, a, b) and 0 <= result <= 2 * one_miss

  miss_cost(sheets[b.annotator].coverage, a.extent)
    + miss_cost(sheets[a.annotator].coverage, b.extent)
}

// How far a mark's pull extends on each side. Two marks gain nothing by being paired unless they
// overlap once each is widened by its reach.
pub fn reach(weights: Weights, extent: Extent) -> i128 {
  // With a gap between two extents, their edges are off by both lengths and twice the gap.
  widest_percent = (100 * 100 * 100 / weights.boundary).isqrt() + 1
  divide_up(i128(length_of(extent)) * max(widest_percent - 100, 0), 2 * 100)
}

// How far the edges are off, relative to the two lengths, squared. It's one_miss for extents that
// just touch, and none for those that no weight would pair.
fn edge_distance(offset: i128, lengths: i128) -> Int? {
  proved require 0 <= offset <= 1 << 66, 0 < lengths <= 1 << 66

  spec exact = charges.distance_of(offset, lengths)

  claim if offset == 0 { result == 0 }
  claim (result is not none) == (offset < widest_offset * lengths)
  claim if result is some(distance) {
    distance == exact <= 100 * one_miss
  } else {
    exact >= 100 * one_miss
  }

  proof charges.far_apart(offset, lengths)
  if offset >= widest_offset * lengths { return none }
  ratio = Int(divide_up(offset * one_miss, lengths))
  prove exact == (ratio * ratio).ceil_div(one_miss)

  (ratio * ratio).ceil_div(one_miss)
}

fn divide_up(amount: i128, divisor: i128) -> i128 {
  require amount >= 0, divisor > 0
  proved require amount + divisor <= i128.max_value()

  (amount + divisor - 1) / divisor
}
