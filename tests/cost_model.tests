// Compares the groups, costs and disputes with a slow model, which works in floats, counts
// positions one at a time and tries every grouping. It calls none of the package's code. The models
// of combining, chance and studies build on it.

import agreement { Annotator, LabelPair, Member, Options, Span }
import random
import ../src/samples { crowded_length, either_crowd, has_marked, has_seen }

pub fn count_seen(annotator: Annotator, span: Span) -> Int {
  var seen = 0
  for position in span.start..span.end {
    if has_seen(annotator, position) { seen += 1 }
  }

  seen
}

pub fn share_seen(annotator: Annotator, span: Span) -> F64 {
  F64(count_seen(annotator, span)) / F64(span.end - span.start)
}

// Cuts a span down to what the viewer read without a break, on either side of their own span.
fn as_seen_by(viewer: Annotator, own: Span, span: Span) -> Span {
  var from = own.start, to = own.end
  while has_seen(viewer, from - 1) { from -= 1 }
  while has_seen(viewer, to) { to += 1 }
  Span { ..span, start: max(span.start, from), end: min(span.end, to) }
}

// How many positions of a span the viewer read after a break, and didn't give their own span's
// label.
fn left_out_beyond(viewer: Annotator, own: Span, span: Span) -> Int {
  near = as_seen_by(viewer, own, span)
  var count = 0
  for position in span.start..span.end {
    if near.start <= position < near.end { continue }
    if has_seen(viewer, position) and not has_marked(viewer, own.label, position) { count += 1 }
  }

  count
}

pub data Model { annotators: List<Annotator>, options: Options }

pub fn Model.span_of(self, member: Member) -> Span {
  @annotators[member.annotator].spans[member.index]
}

// Whether one span ends where a gap starts, and another with its label starts where that ends.
fn leads_to(owner: Annotator, first: Span, next: Span) -> Bool {
  first.label == next.label
    and first.end < next.start
    and count_seen(owner, Span { ..first, start: first.end, end: next.start }) == 0
}

// The longest run of pieces on one side of a span.
pub fn run_beyond(owner: Annotator, piece: Span, is_forward: Bool) -> Int {
  var longest = 0
  for other in owner.spans {
    if if is_forward { leads_to(owner, piece, other) } else { leads_to(owner, other, piece) } {
      longest = max(longest, other.end - other.start + run_beyond(owner, other, is_forward))
    }
  }

  longest
}

pub fn Model.bridges(self, span: Span, member: Member) -> Bool {
  (owner, piece) = (@annotators[member.annotator], @span_of(member))
  owner.spans.any(other => {
    (leads_to(owner, piece, other) or leads_to(owner, other, piece))
      and span.label == piece.label
      and [piece, other].all(one => one.start < span.end and span.start < one.end)
  })
}

pub fn Model.has_bridged(self, annotator: Annotator, piece: Member) -> Bool {
  annotator.spans.any(span => @bridges(span, piece))
}

// What a span costs against someone who has none in its group.
pub fn Model.unmatched(self, member: Member, annotator: Annotator) -> F64 {
  (owner, piece) = (@annotators[member.annotator], @span_of(member))
  if not @has_bridged(annotator, member) { return share_seen(annotator, piece) }
  var left_out = 0
  for position in piece.start..piece.end {
    if has_seen(annotator, position) and not has_marked(annotator, piece.label, position) {
      left_out += 1
    }
  }

  passage =
    run_beyond(owner, piece, false) + piece.end - piece.start + run_beyond(owner, piece, true)
  ratio = F64(left_out) / F64(2 * passage - left_out)
  share_seen(annotator, piece) * min(F64(@options.boundary_weight) / 100.0 * ratio * ratio, 1.0)
}

// What two spans cost together, or none if they can't be together.
pub fn Model.pair_cost(self, one: Member, other: Member) -> F64? {
  if one.annotator == other.annotator { return none }
  sides = [(one, other), (other, one)]
  apart = sides.sum(((own, peer)) => @unmatched(own, @annotators[peer.annotator]))
  share = @share(one, other) else return apart
  if share >= 1.0 { return none }
  are_kin = share == 0.0 or sides.any(((own, peer)) => @bridges(@span_of(peer), own))
  var total = 0.0, left_over = 0
  for (own, peer) in sides {
    annotator = @annotators[peer.annotator]
    if not are_kin and @has_bridged(annotator, own) {
      total += @unmatched(own, annotator)
      left_over += 1
    } else {
      total += share * share_seen(annotator, @span_of(own))
    }
  }

  if left_over == 2 { none } else { min(total, apart) }
}

// How unlike two spans are, as a share of a miss, or none if they can't be compared.
pub fn Model.share(self, one: Member, other: Member) -> F64? {
  a = as_seen_by(@annotators[other.annotator], @span_of(other), @span_of(one))
  b = as_seen_by(@annotators[one.annotator], @span_of(one), @span_of(other))
  if a.start >= a.end or b.start >= b.end { return none }
  beyond = left_out_beyond(@annotators[other.annotator], @span_of(other), @span_of(one))
    + left_out_beyond(@annotators[one.annotator], @span_of(one), @span_of(other))
  offset = (a.start - b.start).abs() + (a.end - b.end).abs() + beyond
  lengths = a.end - a.start + b.end - b.start + beyond
  label_weight = @label_weight(a.label, b.label)
  percent =
    F64(@options.boundary_weight * offset * offset) / F64(lengths * lengths) + F64(label_weight)
  percent / 100.0
}

pub fn Model.label_weight(self, a: Str, b: Str) -> Int {
  listed = @options.label_pairs.first_where(pair => {
    (pair.a == a and pair.b == b) or (pair.a == b and pair.b == a)
  })

  if a == b { 0 } else { listed?.weight else @options.label_weight }
}

// Each span is set against each other annotator.
fn Model.cost(self, groups: [List<Member>]) -> F64? {
  var total = 0.0
  for group in groups {
    for place, member in group {
      for other in group[..place] { total += try @pair_cost(member, other) }
      for at, annotator in @annotators {
        if group.all(other => other.annotator != at) { total += @unmatched(member, annotator) }
      }
    }
  }

  total
}

// The cost if everyone else had missed each span.
pub fn Model.ceiling(self) -> F64 {
  var total = 0.0
  for owner in @annotators {
    for span in owner.spans {
      for other in @annotators {
        if other.name != owner.name { total += share_seen(other, span) }
      }
    }
  }

  total
}

pub fn Model.lowest_cost(self, groups: [List<Member>], left: [Member]) -> F64 {
  so_far = @cost(groups) else return F64.infinity()
  next = left.first() else return so_far
  var lowest = F64.infinity()
  for at in 0..=groups.size {
    var larger = copy groups
    if at == groups.size { larger.push([]) }
    larger[at].push(next)
    lowest = min(lowest, @lowest_cost(larger, left[1..]))
  }

  lowest
}

// The package rounds each of a few dozen charges up, by some millionths at most.
pub fn is_near(cost: Int, expected: F64) -> Bool {
  -1e-9 < F64(cost) / F64(agreement.one_miss) - expected < 3e-4
}

test "the groups are the cheapest there are, and cost what the model says" (seed: u32) {
  var rng = random.new(seed)
  (people, most_spans) = [(2, 3), (3, 2), (3, 3), (4, 2)][rng.below(4)]
  options = Options {
    boundary_weight: [10, 50, 50, 150][rng.below(4)],
    label_weight: [20, 50, 100][rng.below(3)],
    label_pairs: if rng.chance(0.5) { [] } else { [LabelPair { a: "z", b: "x", weight: 10 }] },
  }

  model = Model { annotators: either_crowd(edit rng, people, most_spans), options }
  alignment = agreement.align(crowded_length, model.annotators, options)
  groups = alignment.groups.map(group => group.members)
  members = groups.flat_map(group => group)
  cost = model.cost(groups) else panic("a group holds a pair that costs too much")
  expect alignment.disagreement.is_lowest
  expect is_near(alignment.disagreement.cost.total(), cost)
  expect is_near(alignment.disagreement.cost.total(), model.lowest_cost([], members))
  expect is_near(alignment.disagreement.ceiling, model.ceiling())
}

test "each group that the model charges for is a dispute, with its place and absentees" (
  seed: u32,
) {
  var rng = random.new(seed)
  model = Model { annotators: either_crowd(edit rng, rng.between(1, 5), 3), options: Options {} }
  alignment = agreement.align(crowded_length, model.annotators)
  for number, group in alignment.groups {
    cost = model.cost([group.members]) else panic("a group holds a pair that costs too much")
    listed = alignment.disputes.filter(dispute => dispute.group == number)
    expect listed.size == if cost > 0.0 { 1 } else { 0 }
    dispute = listed.first() else continue
    spans = group.members.map(member => model.span_of(member))
    expect is_near(dispute.cost.total(), cost)
    expect dispute.place.start == spans.map(span => span.start).min()
    expect dispute.place.end == spans.map(span => span.end).max()
    for at, annotator in model.annotators {
      is_absent = not group.members.any(member => member.annotator == at)
      missed_some = group.members.any(member => {
        count_seen(annotator, model.span_of(member)) > 0
          and not model.has_bridged(annotator, member)
      })

      expect dispute.missed_by.count(other => other == at) == Int(is_absent and missed_some)
    }
  }
}
