// Compares the package with a slow model, which works in floats, counts positions one at a time and
// tries every grouping. It calls none of the package's code.

import agreement {
  Annotator, Combined, Disagreement, LabelPair, Member, Options, Span, Stretch, Support,
}
import random
import ../src/samples {
  crowded_length, crowded_study, either_crowd, has_marked, has_seen, patchy_crowd,
}

fn count_seen(annotator: Annotator, span: Span) -> Int {
  var seen = 0
  for position in span.start..span.end {
    if has_seen(annotator, position) { seen += 1 }
  }

  seen
}

fn share_seen(annotator: Annotator, span: Span) -> F64 {
  F64(count_seen(annotator, span)) / F64(span.end - span.start)
}

// Cuts a span down to what the viewer read without a break, on either side of their own span.
fn as_seen_by(viewer: Annotator, own: Span, span: Span) -> Span {
  var from = own.start, to = own.end
  while has_seen(viewer, from - 1) { from -= 1 }
  while has_seen(viewer, to) { to += 1 }
  Span { ..span, start: max(span.start, from), end: min(span.end, to) }
}

// How many positions of a span the viewer read after a break, and didn't give their own span's
// label.
fn left_out_beyond(viewer: Annotator, own: Span, span: Span) -> Int {
  near = as_seen_by(viewer, own, span)
  var count = 0
  for position in span.start..span.end {
    if near.start <= position < near.end { continue }
    if has_seen(viewer, position) and not has_marked(viewer, own.label, position) { count += 1 }
  }

  count
}

data Model { annotators: List<Annotator>, options: Options }

fn Model.span_of(self, member: Member) -> Span { @annotators[member.annotator].spans[member.index] }

// Whether one span ends where a gap starts, and another with its label starts where that ends.
fn leads_to(owner: Annotator, first: Span, next: Span) -> Bool {
  first.label == next.label
    and first.end < next.start
    and count_seen(owner, Span { ..first, start: first.end, end: next.start }) == 0
}

// The longest run of pieces on one side of a span.
fn run_beyond(owner: Annotator, piece: Span, is_forward: Bool) -> Int {
  var longest = 0
  for other in owner.spans {
    if if is_forward { leads_to(owner, piece, other) } else { leads_to(owner, other, piece) } {
      longest = max(longest, other.end - other.start + run_beyond(owner, other, is_forward))
    }
  }

  longest
}

fn Model.bridges(self, span: Span, member: Member) -> Bool {
  (owner, piece) = (@annotators[member.annotator], @span_of(member))
  owner.spans.any(other => {
    (leads_to(owner, piece, other) or leads_to(owner, other, piece))
      and span.label == piece.label
      and [piece, other].all(one => one.start < span.end and span.start < one.end)
  })
}

fn Model.has_bridged(self, annotator: Annotator, piece: Member) -> Bool {
  annotator.spans.any(span => @bridges(span, piece))
}

// What a span costs against someone who has none in its group.
fn Model.unmatched(self, member: Member, annotator: Annotator) -> F64 {
  (owner, piece) = (@annotators[member.annotator], @span_of(member))
  if not @has_bridged(annotator, member) { return share_seen(annotator, piece) }
  var left_out = 0
  for position in piece.start..piece.end {
    if has_seen(annotator, position) and not has_marked(annotator, piece.label, position) {
      left_out += 1
    }
  }

  passage =
    run_beyond(owner, piece, false) + piece.end - piece.start + run_beyond(owner, piece, true)
  ratio = F64(left_out) / F64(2 * passage - left_out)
  share_seen(annotator, piece) * min(F64(@options.boundary_weight) / 100.0 * ratio * ratio, 1.0)
}

// What two spans cost together, or none if they can't be together.
fn Model.pair_cost(self, one: Member, other: Member) -> F64? {
  if one.annotator == other.annotator { return none }
  sides = [(one, other), (other, one)]
  apart = sides.sum(((own, peer)) => @unmatched(own, @annotators[peer.annotator]))
  share = @share(one, other) else return apart
  if share >= 1.0 { return none }
  are_kin = share == 0.0 or sides.any(((own, peer)) => @bridges(@span_of(peer), own))
  var total = 0.0, left_over = 0
  for (own, peer) in sides {
    annotator = @annotators[peer.annotator]
    if not are_kin and @has_bridged(annotator, own) {
      total += @unmatched(own, annotator)
      left_over += 1
    } else {
      total += share * share_seen(annotator, @span_of(own))
    }
  }

  if left_over == 2 { none } else { min(total, apart) }
}

// How unlike two spans are, as a share of a miss, or none if they can't be compared.
fn Model.share(self, one: Member, other: Member) -> F64? {
  a = as_seen_by(@annotators[other.annotator], @span_of(other), @span_of(one))
  b = as_seen_by(@annotators[one.annotator], @span_of(one), @span_of(other))
  if a.start >= a.end or b.start >= b.end { return none }
  beyond = left_out_beyond(@annotators[other.annotator], @span_of(other), @span_of(one))
    + left_out_beyond(@annotators[one.annotator], @span_of(one), @span_of(other))
  offset = (a.start - b.start).abs() + (a.end - b.end).abs() + beyond
  lengths = a.end - a.start + b.end - b.start + beyond
  label_weight = @label_weight(a.label, b.label)
  percent =
    F64(@options.boundary_weight * offset * offset) / F64(lengths * lengths) + F64(label_weight)
  percent / 100.0
}

fn Model.label_weight(self, a: Str, b: Str) -> Int {
  listed = @options.label_pairs.first_where(pair => {
    (pair.a == a and pair.b == b) or (pair.a == b and pair.b == a)
  })

  if a == b { 0 } else { listed?.weight else @options.label_weight }
}

// Each span is set against each other annotator.
fn Model.cost(self, groups: [List<Member>]) -> F64? {
  var total = 0.0
  for group in groups {
    for place, member in group {
      for other in group[..place] { total += try @pair_cost(member, other) }
      for at, annotator in @annotators {
        if group.all(other => other.annotator != at) { total += @unmatched(member, annotator) }
      }
    }
  }

  total
}

// The cost if everyone else had missed each span.
fn Model.ceiling(self) -> F64 {
  var total = 0.0
  for owner in @annotators {
    for span in owner.spans {
      for other in @annotators {
        if other.name != owner.name { total += share_seen(other, span) }
      }
    }
  }

  total
}

fn Model.lowest_cost(self, groups: [List<Member>], left: [Member]) -> F64 {
  so_far = @cost(groups) else return F64.infinity()
  next = left.first() else return so_far
  var lowest = F64.infinity()
  for at in 0..=groups.size {
    var larger = copy groups
    if at == groups.size { larger.push([]) }
    larger[at].push(next)
    lowest = min(lowest, @lowest_cost(larger, left[1..]))
  }

  lowest
}

// The package rounds each of a few dozen charges up, by some millionths at most.
fn is_near(cost: Int, expected: F64) -> Bool {
  -1e-9 < F64(cost) / F64(agreement.one_miss) - expected < 3e-4
}

test "the groups are the cheapest there are, and cost what the model says" (seed: u32) {
  var rng = random.new(seed)
  (people, most_spans) = [(2, 3), (3, 2), (3, 3), (4, 2)][rng.below(4)]
  options = Options {
    boundary_weight: [10, 50, 50, 150][rng.below(4)],
    label_weight: [20, 50, 100][rng.below(3)],
    label_pairs: if rng.chance(0.5) { [] } else { [LabelPair { a: "z", b: "x", weight: 10 }] },
  }

  model = Model { annotators: either_crowd(edit rng, people, most_spans), options }
  alignment = agreement.align(crowded_length, model.annotators, options)
  groups = alignment.groups.map(group => group.members)
  members = groups.flat_map(group => group)
  cost = model.cost(groups) else panic("a group holds a pair that costs too much")
  expect alignment.disagreement.is_lowest
  expect is_near(alignment.disagreement.cost.total(), cost)
  expect is_near(alignment.disagreement.cost.total(), model.lowest_cost([], members))
  expect is_near(alignment.disagreement.ceiling, model.ceiling())
}

// Walks outward from the innermost edge, where step is 1 for ends and -1 for starts, for as long as
// those who have gone that far aren't outnumbered by those who are known to have stopped.
fn Model.edge(self, supporters: [Member], step: Int) -> Int {
  // The first position outside each one's span.
  outside =
    supporters.map(one => if step > 0 { @span_of(one).end } else { @span_of(one).start - 1 })
  var position = outside.min_by(at => at * step) else panic("a span has a supporter")
  var stopped = Set<Size>()
  loop {
    for at, member in supporters {
      work = @annotators[member.annotator]
      is_marked = has_marked(work, @span_of(member).label, position)
      has_stopped =
        position == outside[at] or (position * step > outside[at] * step and not is_marked)
      if has_stopped and has_seen(work, position) { stopped.add(at) }
    }

    if outside.count(at => at * step > position * step) < max(stopped.size, 1) {
      return if step > 0 { position } else { position + 1 }
    }

    position += step
  }
}

fn Model.combined(self, number: Size, group: [Member]) -> Combined? {
  var label: Text = "", supporters = List<Member>()
  for choice in ["x", "y", "z"] {
    backers = group.filter(member => @span_of(member).label == choice)
    if backers.size > supporters.size {
      label = choice
      supporters = backers
    }
  }

  @voted(number, group, Span { start: @edge(supporters, -1), end: @edge(supporters, 1), label })
}

// A span with its group's votes, if those are enough.
fn Model.voted(self, number: Size, group: [Member], span: Span) -> Combined? {
  var supporters = group.filter(member => @span_of(member).label == span.label)
  seen = @annotators.map(annotator => count_seen(annotator, span))
  most = supporters.map(member => seen[member.annotator]).max() else panic("a span has a supporter")
  supporters.retain(member => 2 * seen[member.annotator] > most)
  reviewers = seen.count(count => 2 * count > most)
  needed = match @options.support {
    :majority => reviewers / 2 + 1
    :everyone => reviewers
    :at_least(count) => count
  }

  if supporters.size < needed { return none }
  Combined { span, group: number, supporters, reviewers }
}

fn Model.is_piece(self, member: Member) -> Bool {
  (owner, span) = (@annotators[member.annotator], @span_of(member))
  run_beyond(owner, span, false) + run_beyond(owner, span, true) > 0
}

fn Model.supported(self, groups: [List<Member>]) -> List<Combined> {
  var supported = List<Combined>()
  for number, group in groups {
    if @combined(number, group) is some(one) { supported.push(one) }
  }

  supported
}

fn Model.repeats(self, spare: Combined, whole: Combined) -> Bool {
  whole.supporters.any(bridge => spare.supporters.all(piece => @bridges(@span_of(bridge), piece)))
}

// Takes the groups in turn, those made of pieces last and the largest of them first, and skips any
// that's bridged by a supporter of one that it has taken. Then it puts back what those would lose.
fn Model.all_combined(self, groups: [List<Member>]) -> List<Combined> {
  supported = @supported(groups)
  var taken = List<Combined>()
  for one in supported.sorted_by(
    one => (one.supporters.all(member => @is_piece(member)), -groups[one.group].size)
  ) {
    if not taken.any(whole => @repeats(one, whole)) { taken.push(one) }
  }

  var combined = copy taken
  for spare in supported {
    if covers(taken, spare.span) { continue }
    at = taken.find_where(whole => @repeats(spare, whole)) else panic("it was skipped")
    Combined { span, group, .. } = combined[at]
    both = Span {
      ..span,
      start: min(span.start, spare.span.start),
      end: max(span.end, spare.span.end),
    }

    if covers([combined[at], spare], both) and @voted(group, groups[group], both) is some(longer) {
      combined[at] = longer
    } else {
      combined.push(spare)
    }
  }

  combined.sorted_by(one => one.group)
}

fn covers(combined: [Combined], span: Span) -> Bool {
  for position in span.start..span.end {
    if not has_position(combined, span.label, position) { return false }
  }

  true
}

test "the combined spans are the model's, with none left out" (seed: u32) {
  var rng = random.new(seed)
  support = [Support.majority, :everyone, :at_least(rng.below(4))][rng.below(3)]
  model = Model {
    annotators: either_crowd(edit rng, rng.between(1, 7), 3),
    options: Options { support },
  }

  alignment = agreement.align(crowded_length, model.annotators, model.options)
  expect alignment.combined == model.all_combined(alignment.groups.map(group => group.members))
}

fn has_position(combined: [Combined], label: Str, position: Int) -> Bool {
  combined.any(one => one.span.label == label and one.span.start <= position < one.span.end)
}

test "a position is combined just if some group with the support would combine it" (seed: u32) {
  var rng = random.new(seed)
  for support in [Support.majority, :everyone, :at_least(1), :at_least(2)] {
    model = Model {
      annotators: patchy_crowd(edit rng, rng.between(2, 5), 6),
      options: Options { support, effort: 0 },
    }

    alignment = agreement.align(crowded_length, model.annotators, model.options)
    supported = model.supported(alignment.groups.map(group => group.members))
    for label in ["x", "y"] {
      for position in 0..crowded_length {
        expect has_position(alignment.combined, label, position)
          == has_position(supported, label, position)
      }
    }
  }
}

test "each group that the model charges for is a dispute, with its place and absentees" (
  seed: u32,
) {
  var rng = random.new(seed)
  model = Model { annotators: either_crowd(edit rng, rng.between(1, 5), 3), options: Options {} }
  alignment = agreement.align(crowded_length, model.annotators)
  for number, group in alignment.groups {
    cost = model.cost([group.members]) else panic("a group holds a pair that costs too much")
    listed = alignment.disputes.filter(dispute => dispute.group == number)
    expect listed.size == if cost > 0.0 { 1 } else { 0 }
    dispute = listed.first() else continue
    spans = group.members.map(member => model.span_of(member))
    expect is_near(dispute.cost.total(), cost)
    expect dispute.place.start == spans.map(span => span.start).min()
    expect dispute.place.end == spans.map(span => span.end).max()
    for at, annotator in model.annotators {
      is_absent = not group.members.any(member => member.annotator == at)
      missed_some = group.members.any(member => {
        count_seen(annotator, model.span_of(member)) > 0
          and not model.has_bridged(annotator, member)
      })

      expect dispute.missed_by.count(other => other == at) == Int(is_absent and missed_some)
    }
  }
}

// The longest stretches that one person read along with anybody else.
fn Model.wheels(self, annotator: Annotator) -> List<Stretch> {
  var wheels = List<Stretch>()
  for position in 0..crowded_length {
    readers = @annotators.count(other => has_seen(other, position))
    if readers < 2 or not has_seen(annotator, position) { continue }
    if wheels.last()?.end != position { wheels.push(Stretch { start: position, end: position }) }
    wheels[wheels.size - 1].end += 1
  }

  wheels
}

fn Model.shifted(self, edit rng: random.Rng) -> Model {
  var annotators = copy @annotators
  for at, annotator in @annotators {
    for wheel in @wheels(annotator) {
      riders = indexes_of(annotator.spans).filter(index => is_on(wheel, annotator.spans[index]))
      filling = ["x", "y", "z"].filter(label => fills(annotator, label, wheel))
      layers = [riders.filter(index => not filling.has(annotator.spans[index].label))]
        + filling.map(label => riders.filter(index => annotator.spans[index].label == label))
      for layer in layers { spin(edit annotators[at].spans, layer, wheel, edit rng) }
    }
  }

  Model { annotators, options: @options }
}

fn indexes_of(spans: [Span]) -> List<Size> { List.filled_by(spans.size, index => index) }

fn is_on(wheel: Stretch, span: Span) -> Bool { wheel.start <= span.start and span.end <= wheel.end }

fn fills(annotator: Annotator, label: Str, wheel: Stretch) -> Bool {
  for position in wheel.start..wheel.end {
    if not has_marked(annotator, label, position) { return false }
  }

  true
}

fn edges_of(span: Span) -> Stretch { Stretch { start: span.start, end: span.end } }

fn moved(span: Span, by: Int) -> Span {
  Span { ..span, start: span.start + by, end: span.end + by }
}

// Shifts the spans that have those indexes. In so short a text, none is short enough to be pushed
// aside.
fn spin(edit spans: List<Span>, riders: [Size], wheel: Stretch, edit rng: random.Rng) {
  if riders.is_empty() { return }
  length = wheel.end - wheel.start
  offset = rng.below(length)
  var turned = copy spans
  for index in riders {
    start = wheel.start + (spans[index].start - wheel.start + offset) % length
    turned[index] = moved(spans[index], start - spans[index].start)
  }

  if riders.all(index => is_on(wheel, turned[index])) {
    spans = turned
    return
  }

  all = Set.of(riders.map(index => edges_of(spans[index]))).keys()
  row = all
    .filter(one => all.count(other => other.start <= one.start and one.end <= other.end) == 1)
    .sorted_by(one => one.start)
  holders = spans.map(span => row.find_last_where(outer => is_on(outer, span)))
  split = rng.below(row.size)
  var landings = copy row
  var end = wheel.start + rng.below(length - (row[row.size - 1].end - row[0].start) + 1)

  // Lays the row out from the split on, with each blank as it was, but for the one that's new.
  for step in 0..row.size {
    at = (split + step) % row.size
    after = if at == 0 { split } else { at }
    start = if step == 0 { end } else { end + row[after].start - row[after - 1].end }
    end = start + row[at].end - row[at].start
    landings[at] = Stretch { start, end }
  }

  for at, landing in reverse landings {
    held = riders.filter(index => holders[index] == at)
    for index in held {
      spans[index] = moved(spans[index], landing.start - row[at].start)
    }

    spin(edit spans, held.filter(index => edges_of(spans[index]) != landing), landing, edit rng)
  }
}

fn Model.cost_and_ceiling(self) -> (F64, F64) {
  var members = List<Member>()
  for annotator, work in @annotators {
    for index in 0..work.spans.size { members.push(Member { annotator, index }) }
  }

  (@lowest_cost([], members), @ceiling())
}

test "the score is what the model gets from the same random numbers" (seed: u32) {
  var rng = random.new(seed)
  options = Options { trials: rng.between(1, 3), label_weight: [20, 50][rng.below(2)] }
  model = Model { annotators: either_crowd(edit rng, rng.between(2, 3), 2), options }
  var same_rng = copy rng
  report = agreement.compare(crowded_length, model.annotators, limit => rng.below(limit), options)
  var chance_cost = 0.0, chance_ceiling = 0.0
  for _ in 0..options.trials {
    trial = model.shifted(edit same_rng).cost_and_ceiling()
    chance_cost += trial.0
    chance_ceiling += trial.1
  }

  expect is_near(report.by_chance.cost.total(), chance_cost)
  expect is_near(report.by_chance.ceiling, chance_ceiling)
  (cost, ceiling) = model.cost_and_ceiling()
  expect (report.score is none) == (ceiling == 0.0 or chance_cost == 0.0)

  // Rounding matters more as the chance cost gets smaller, so the two sides are multiplied by it.
  if report.score is some(score) {
    expected = cost / ceiling * chance_ceiling
    expect ((1.0 - score) * chance_cost - expected).abs() < 3e-4 * (2.0 - score)
  }
}

// What one span is charged against one other person.
data Charge {
  owner: Text,
  other: Text,
  span_label: Text,
  // The label of the other person's span, if the two are compared.
  peer_label: Text? = none,
  boundary: F64 = 0.0,
  label: F64 = 0.0,
  existence: F64 = 0.0,
  ceiling: F64,
}

fn Charge.involves(self, name: Str) -> Bool { @owner == name or @other == name }

fn Charge.confuses(self, a: Str, b: Str) -> Bool { @span_label == a and @peer_label == b }

fn Model.charge(self, own: Member, group: [Member], other: Size) -> Charge {
  (span, annotator) = (@span_of(own), @annotators[other])
  found = group.first_where(member => member.annotator == other)
  free = Charge {
    owner: @annotators[own.annotator].name,
    other: annotator.name,
    span_label: span.label,
    ceiling: share_seen(annotator, span),
  }

  (alone, is_bridged) = (@unmatched(own, annotator), @has_bridged(annotator, own))
  if found is none and not is_bridged { return Charge { ..free, existence: alone } }
  peer = found else return Charge { ..free, boundary: alone }

  // A pair with one label is all in the same rows, so each span may as well take half.
  if @span_of(peer).label == span.label {
    return Charge { ..free, boundary: (@pair_cost(own, peer) else panic("they're paired")) / 2.0 }
  }

  share = @share(own, peer) else return Charge { ..free, boundary: alone }
  peer_label = @span_of(peer).label
  if is_bridged { return Charge { ..free, peer_label, boundary: alone } }
  label = F64(@label_weight(span.label, peer_label)) / 100.0 * free.ceiling
  Charge { ..free, peer_label, boundary: share * free.ceiling - label, label }
}

// It takes the package's groups, which the tests above check, since groupings that cost the same
// may be divided up differently.
fn Model.charges(self) -> List<Charge> {
  var charges = List<Charge>()
  for group in agreement.align(crowded_length, @annotators, @options).groups {
    for own in group.members {
      for other in 0..@annotators.size {
        if other != own.annotator { charges.push(@charge(own, group.members, other)) }
      }
    }
  }

  charges
}

// Each charge may be some millionths off, either way, since a pair's cost is rounded and divided.
fn is_sum_of(found: Int, charges: [Charge], part: fn(Charge) -> F64) -> Bool {
  (F64(found) - charges.sum(part) * F64(agreement.one_miss)).abs() <= 6.0 * F64(charges.size)
}

fn adds_up(found: Disagreement, charges: [Charge]) -> Bool {
  is_sum_of(found.cost.boundary, charges, one => one.boundary)
    and is_sum_of(found.cost.label, charges, one => one.label)
    and is_sum_of(found.cost.existence, charges, one => one.existence)
    and is_sum_of(found.ceiling, charges, one => one.ceiling)
}

fn score_from(real: Disagreement, by_chance: Disagreement) -> F64? {
  if real.ceiling == 0 or by_chance.cost.total() == 0 { return none }
  1.0 - real.rate() / by_chance.rate()
}

test "a study's rows and confusions have the model's charges, real and by chance" (seed: u32) {
  var rng = random.new(seed)
  texts = crowded_study(edit rng, rng.between(1, 4))
  options = Options {
    boundary_weight: [10, 50, 150][rng.below(3)],
    label_weight: [7, 20, 50][rng.below(3)],
    label_pairs: [LabelPair { a: "z", b: "x", weight: 10 }],
    trials: rng.between(1, 3),
  }

  var same_rng = copy rng, real = List<Charge>(), shifted = List<Charge>()
  study = agreement.compare_study(texts, limit => rng.below(limit), options)
  for text in texts {
    model = Model { annotators: text.annotators, options }
    real += model.charges()
    for _ in 0..options.trials { shifted += model.shifted(edit same_rng).charges() }
  }

  expect adds_up(study.disagreement, real) and adds_up(study.by_chance, shifted)
  expect study.score == score_from(study.disagreement, study.by_chance)

  listed = texts.flat_map(text => text.annotators)
  labels = listed.flat_map(work => work.spans).map(span => span.label)
  expect study.labels.map(row => row.name) == Set.of(labels).keys().sorted()
  for row in study.labels {
    expect row.spans == labels.count(label => label == row.name)
    expect adds_up(row.disagreement, real.filter(one => one.span_label == row.name))
    expect adds_up(row.by_chance, shifted.filter(one => one.span_label == row.name))
    expect row.score == score_from(row.disagreement, row.by_chance)
  }

  expect study.people.map(row => row.name) == Set.of(listed.map(work => work.name)).keys().sorted()
  for row in study.people {
    expect row.spans == listed.filter(work => work.name == row.name).sum(work => work.spans.size)
    expect adds_up(row.disagreement, real.filter(one => one.involves(row.name)))
    expect adds_up(row.by_chance, shifted.filter(one => one.involves(row.name)))
    expect row.score == score_from(row.disagreement, row.by_chance)
    expect is_sum_of(row.missed, real.filter(one => one.other == row.name), one => one.existence)
  }

  var expected = List<(Int, Str, Str)>()
  for (a, b) in [("x", "y"), ("x", "z"), ("y", "z")] {
    both_ways = real.filter(one => one.confuses(a, b) or one.confuses(b, a))
    cost = study.confusions.first_where(one => one.a == a and one.b == b)?.cost else 0
    expect is_sum_of(cost, both_ways, one => one.label)
    if both_ways.size > 0 { expected.push((-both_ways.size / 2, a, b)) }
  }

  expect study.confusions.map(one => (-one.pairs, one.a[..], one.b[..])) == expected.sorted()
}
