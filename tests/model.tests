// Compares the package with a slow model, which works in floats, counts positions one at a time and
// tries every grouping. It calls none of the package's code.

import agreement { Annotator, LabelPair, Member, Options, Span }
import random
import ../src/samples { crowd, crowded_length }

fn has_seen(annotator: Annotator, position: Int) -> Bool {
  regions = annotator.reviewed else return 0 <= position < crowded_length
  regions.any(region => region.start <= position < region.end)
}

fn share_seen(annotator: Annotator, span: Span) -> F64 {
  var seen = 0
  for position in span.start..span.end {
    if has_seen(annotator, position) { seen += 1 }
  }

  F64(seen) / F64(span.end - span.start)
}

// Cuts a span down to what the viewer read without a break, on either side of their own span.
fn as_seen_by(viewer: Annotator, own: Span, span: Span) -> Span {
  var from = own.start, to = own.end
  while has_seen(viewer, from - 1) { from -= 1 }
  while has_seen(viewer, to) { to += 1 }
  Span { ..span, start: max(span.start, from), end: min(span.end, to) }
}

data Model { annotators: List<Annotator>, options: Options }

fn Model.span_of(self, member: Member) -> Span { @annotators[member.annotator].spans[member.index] }

// The share of their cost apart that two spans cost together, or none if they can't be together.
fn Model.charge(self, one: Member, other: Member) -> F64? {
  if one.annotator == other.annotator { return none }
  a = as_seen_by(@annotators[other.annotator], @span_of(other), @span_of(one))
  b = as_seen_by(@annotators[one.annotator], @span_of(one), @span_of(other))
  if a.start >= a.end or b.start >= b.end { return 1.0 }
  offset = (a.start - b.start).abs() + (a.end - b.end).abs()
  lengths = a.end - a.start + b.end - b.start
  listed = @options.label_pairs.first_where(pair => {
    (pair.a == a.label and pair.b == b.label) or (pair.a == b.label and pair.b == a.label)
  })

  label_weight = if a.label == b.label { 0 } else { listed?.weight else @options.label_weight }
  percent =
    F64(@options.boundary_weight * offset * offset) / F64(lengths * lengths) + F64(label_weight)
  if percent < 100.0 { percent / 100.0 } else { none }
}

// Each span is set against each other annotator.
fn Model.cost(self, groups: [List<Member>]) -> F64? {
  var total = 0.0
  for group in groups {
    for member in group {
      if group.count(other => other.annotator == member.annotator) > 1 { return none }
      for at, annotator in @annotators {
        if at == member.annotator { continue }
        partner = group.first_where(other => other.annotator == at)
        charge = if partner is some(other) { try @charge(member, other) } else { 1.0 }
        total += charge * share_seen(annotator, @span_of(member))
      }
    }
  }

  total
}

fn Model.lowest_cost(self, groups: [List<Member>], left: [Member]) -> F64 {
  so_far = @cost(groups) else return F64.infinity()
  next = left.first() else return so_far
  var lowest = F64.infinity()
  for at in 0..=groups.size {
    var larger = copy groups
    if at == groups.size { larger.push([]) }
    larger[at].push(next)
    lowest = min(lowest, @lowest_cost(larger, left[1..]))
  }

  lowest
}

// The package rounds each of a few dozen charges up, by some millionths at most.
fn is_near(cost: Int, expected: F64) -> Bool {
  -1e-9 < F64(cost) / F64(agreement.one_miss) - expected < 3e-4
}

test "the groups are the cheapest there are, and cost what the model says" (seed: u32) {
  var rng = random.new(seed)
  (people, most_spans) = [(2, 3), (3, 2), (3, 3), (4, 2)][rng.below(4)]
  options = Options {
    boundary_weight: [10, 50, 50, 150][rng.below(4)],
    label_weight: [20, 50, 100][rng.below(3)],
    label_pairs: if rng.chance(0.5) { [] } else { [LabelPair { a: "z", b: "x", weight: 10 }] },
  }

  model = Model { annotators: crowd(edit rng, people, most_spans), options }
  alignment = agreement.align(crowded_length, model.annotators, options)
  groups = alignment.groups.map(group => group.members)
  members = groups.flat_map(group => group)
  cost = model.cost(groups) else panic("a group holds a pair that costs too much")
  expect alignment.disagreement.is_lowest
  expect is_near(alignment.disagreement.cost.total(), cost)
  expect is_near(alignment.disagreement.cost.total(), model.lowest_cost([], members))
  expect is_near(
    alignment.disagreement.ceiling,
    model.cost(members.map(member => [member])) else -1.0,
  )
}
