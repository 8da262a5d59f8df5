// Compares a study's rows and confusions with a slow model, which lists every charge of one span
// against one other person, and adds up those of each row.

import agreement { Disagreement, LabelPair, Member, Options }
import random
import ../src/samples { crowded_length, crowded_study }
import ./chance_model { trial_of }
import ./cost_model { Model, share_seen }

// What one span is charged against one other person.
data Charge {
  owner: Text,
  other: Text,
  span_label: Text,
  // The label of the other person's span, if the two are compared.
  peer_label: Text? = none,
  boundary: F64 = 0.0,
  label: F64 = 0.0,
  existence: F64 = 0.0,
  ceiling: F64,
}

fn Charge.involves(self, name: Str) -> Bool { @owner == name or @other == name }

fn Charge.confuses(self, a: Str, b: Str) -> Bool { @span_label == a and @peer_label == b }

fn Model.charge(self, own: Member, group: [Member], other: Size) -> Charge {
  (span, annotator) = (@span_of(own), @annotators[other])
  found = group.first_where(member => member.annotator == other)
  free = Charge {
    owner: @annotators[own.annotator].name,
    other: annotator.name,
    span_label: span.label,
    ceiling: share_seen(annotator, span),
  }

  (alone, is_bridged) = (@unmatched(own, annotator), @has_bridged(annotator, own))
  if found is none and not is_bridged { return Charge { ..free, existence: alone } }
  peer = found else return Charge { ..free, boundary: alone }

  // A pair with one label is all in the same rows, so each span may as well take half.
  if @span_of(peer).label == span.label {
    return Charge { ..free, boundary: (@pair_cost(own, peer) else panic("they're paired")) / 2.0 }
  }

  share = @share(own, peer) else return Charge { ..free, boundary: alone }
  peer_label = @span_of(peer).label
  if is_bridged { return Charge { ..free, peer_label, boundary: alone } }
  label = F64(@label_weight(span.label, peer_label)) / 100.0 * free.ceiling
  Charge { ..free, peer_label, boundary: share * free.ceiling - label, label }
}

// It takes the package's groups, which cost_model.tests checks, since groupings that cost the
// same may be divided up differently.
fn Model.charges(self) -> List<Charge> {
  var charges = List<Charge>()
  for group in agreement.align(crowded_length, @annotators, @options).groups {
    for own in group.members {
      for other in 0..@annotators.size {
        if other != own.annotator { charges.push(@charge(own, group.members, other)) }
      }
    }
  }

  charges
}

// Each charge may be some millionths off, either way, since a pair's cost is rounded and divided.
fn is_sum_of(found: Int, charges: [Charge], part: fn(Charge) -> F64) -> Bool {
  (F64(found) - charges.sum(part) * F64(agreement.one_miss)).abs() <= 6.0 * F64(charges.size)
}

fn adds_up(found: Disagreement, charges: [Charge]) -> Bool {
  is_sum_of(found.cost.boundary, charges, one => one.boundary)
    and is_sum_of(found.cost.label, charges, one => one.label)
    and is_sum_of(found.cost.existence, charges, one => one.existence)
    and is_sum_of(found.ceiling, charges, one => one.ceiling)
}

fn score_from(real: Disagreement, by_chance: Disagreement) -> F64? {
  if real.ceiling == 0 or by_chance.cost.total() == 0 { return none }
  1.0 - real.rate() / by_chance.rate()
}

test "a study's rows and confusions have the model's charges, real and by chance" (seed: u32) {
  var rng = random.new(seed)
  texts = crowded_study(edit rng, rng.between(1, 4))
  options = Options {
    boundary_weight: [10, 50, 150][rng.below(3)],
    label_weight: [7, 20, 50][rng.below(3)],
    label_pairs: [LabelPair { a: "z", b: "x", weight: 10 }],
    trials: rng.between(1, 3),
  }

  var same_rng = copy rng, real = List<Charge>(), shifted = List<Charge>()
  study = agreement.compare_study(texts, limit => rng.below(limit), options)
  for text in texts {
    model = Model { annotators: text.annotators, options }
    real += model.charges()
    for _ in 0..options.trials { shifted += trial_of(model, edit same_rng).charges() }
  }

  expect adds_up(study.disagreement, real) and adds_up(study.by_chance, shifted)
  expect study.score == score_from(study.disagreement, study.by_chance)

  listed = texts.flat_map(text => text.annotators)
  labels = listed.flat_map(work => work.spans).map(span => span.label)
  expect study.labels.map(row => row.name) == Set.of(labels).keys().sorted()
  for row in study.labels {
    expect row.spans == labels.count(label => label == row.name)
    expect adds_up(row.disagreement, real.filter(one => one.span_label == row.name))
    expect adds_up(row.by_chance, shifted.filter(one => one.span_label == row.name))
    expect row.score == score_from(row.disagreement, row.by_chance)
  }

  expect study.people.map(row => row.name) == Set.of(listed.map(work => work.name)).keys().sorted()
  for row in study.people {
    expect row.spans == listed.filter(work => work.name == row.name).sum(work => work.spans.size)
    expect adds_up(row.disagreement, real.filter(one => one.involves(row.name)))
    expect adds_up(row.by_chance, shifted.filter(one => one.involves(row.name)))
    expect row.score == score_from(row.disagreement, row.by_chance)
    expect is_sum_of(row.missed, real.filter(one => one.other == row.name), one => one.existence)
  }

  var expected = List<(Int, Str, Str)>()
  for (a, b) in [("x", "y"), ("x", "z"), ("y", "z")] {
    both_ways = real.filter(one => one.confuses(a, b) or one.confuses(b, a))
    cost = study.confusions.first_where(one => one.a == a and one.b == b)?.cost else 0
    expect is_sum_of(cost, both_ways, one => one.label)
    if both_ways.size > 0 { expected.push((-both_ways.size / 2, a, b)) }
  }

  expect study.confusions.map(one => (-one.pairs, one.a[..], one.b[..])) == expected.sorted()
}
