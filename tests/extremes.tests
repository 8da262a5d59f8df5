// Gives the package the largest and smallest numbers that a caller could.

import agreement { Annotator, LabelPair, Options, Span, Stretch }
import random

const top = Int.max_value()
const positions = [0, 1, 2, 1_000_001, top / 3, top / 2, top / 2 + 1, top - 2, top - 1, top]
const weights = [1, 2, 50, 99, 100, top]

fn any_stretch(edit rng: random.Rng) -> Stretch {
  start = rng.below(positions.size - 1)
  Stretch { start: positions[start], end: positions[rng.between(start + 1, positions.size - 1)] }
}

fn any_annotator(edit rng: random.Rng, name: Str) -> Annotator {
  marked = List.filled_by(rng.below(4), _ => any_stretch(edit rng))
  spans = marked.map(one => Span { start: one.start, end: one.end, label: "{rng.below(3)}" })
  if rng.chance(0.5) { return Annotator { name, spans } }
  Annotator { name, spans, reviewed: marked + [any_stretch(edit rng)] }
}

test "the largest positions, weights and random numbers give a sound report" (seed: u32) {
  var rng = random.new(seed)
  annotators = List.filled_by(rng.below(5), at => any_annotator(edit rng, "{at}"))
  options = Options {
    boundary_weight: weights[rng.below(weights.size)],
    label_weight: weights[rng.below(weights.size)],
    label_pairs: [LabelPair { a: "0", b: "1", weight: weights[rng.below(weights.size)] }],
    effort: [0, 1, 2000, 1 << 56][rng.below(4)],
    trials: 2,
  }

  report =
    agreement.compare(top, annotators, limit => [0, limit / 2, limit - 1][rng.below(3)], options)
  expect 0.0 <= report.alignment.disagreement.rate() <= 1.0
  expect 0.0 <= report.by_chance.rate() <= 1.0
  if report.score is some(score) { expect score.is_finite() and score <= 1.0 }
}

test "spans at the two ends of the longest text are joined only at a distance that reaches" {
  spans = [Span { start: 0, end: 1, label: "x" }, Span { start: top - 1, end: top, label: "x" }]
  ann = Annotator { name: "Ann", spans }
  expect agreement.join_near_spans(top, [ann], top - 3) == [ann]
  expect agreement.join_near_spans(top, [ann], each(top - 2, top))[0].spans
    == [Span { start: 0, end: top, label: "x" }]
}
