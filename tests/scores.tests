// Scores one text against chance.

import agreement { Annotator, Options, Span }
import random
import ../src/samples { crowd, crowded_length, person, person_within, span, stretch }

fn score_of(length: Int, annotators: [Annotator], seed: Int = 1) -> F64? {
  var rng = random.new(seed)
  agreement.compare(length, annotators, limit => rng.below(limit)).score
}

// Spans that cover about a third of a text of 20,000 positions.
fn scattered(seed: Int) -> List<Span> {
  var rng = random.new(seed)
  List.filled_by(200, _ => {
    start = rng.below(19_900)
    span(start, start + rng.between(10, 60), ["x", "y"][rng.below(2)])
  })
}

test "the score sets the disagreement against that of the shifted marks" {
  // In the first trial the spans land 40 apart, and in the second on the same place.
  draws = [0, 35, 25, 20]
  var drawn = 0
  pair = [person("Ann", [span(0, 10)]), person("Bo", [span(5, 15)])]
  report = agreement.compare(
    100,
    pair,
    _ => {
      drawn += 1
      draws[drawn - 1]
    },
    Options { trials: 2 },
  )
  expect drawn == 4
  expect report.alignment.disagreement.rate() == 0.125
  expect report.by_chance.rate() == 0.5
  expect report.score == 0.75
}

test "identical annotations score 1" {
  expect score_of(20_000, ["Ann", "Bo", "Cy"].map(name => person(name, scattered(1)))) == 1.0
}

test "people who mark at random score about 0, though many of their spans are paired" {
  annotators = List.filled_by(each(2, 3), at => person("{at}", scattered(at)))
  expect agreement.align(20_000, annotators).disagreement.rate() < 0.8
  expect score_of(20_000, annotators) is some(score) and score.abs() < 0.06
}

test "people who avoid each other score below 0" {
  pair = [person("Ann", [span(0, 20)]), person("Bo", [span(80, 100)])]
  expect score_of(100, pair) is some(score) and score < 0.0
}

test "there's no score if nothing was compared, or if chance can't disagree" {
  ann = person_within("Ann", 0, 50, [span(0, 10)])
  expect score_of(100, []) is none
  expect score_of(100, [ann]) is none
  expect score_of(100, [person("Ann", []), person("Bo", [])]) is none
  expect score_of(100, [ann, person_within("Bo", 50, 100, [span(50, 60)])]) is none
  expect score_of(100, [person("Ann", [span(0, 100)]), person("Bo", [span(0, 100)])]) is none
}

test "equal spans that fill a text are combined, but have no score" {
  halves: List<Span> = [span(0, 50), span(50, 100)]
  var rng = random.new(1)
  report =
    agreement.compare(100, [person("Ann", halves), person("Bo", halves)], limit => rng.below(limit))
  expect report.alignment.combined.map(one => one.span) == halves
  expect report.alignment.disputes.is_empty()
  expect report.by_chance.cost.total() == 0 and report.score is none
}

test "what's marked where nobody else looked doesn't change the score" (seed: u32) {
  var rng = random.new(seed)
  annotators = crowd(edit rng, 3, 3)
  var more = copy annotators
  edit first = more[0]
  first.reviewed = (first.reviewed else []) + [stretch(crowded_length, 99)]
  first.spans += [span(crowded_length, 30), span(40, 90)]
  expect score_of(99, more, seed) == score_of(99, annotators, seed)
}

test "the same random numbers give the same score, whatever order the spans are in" (seed: u32) {
  var rng = random.new(seed)
  annotators = crowd(edit rng, 3, 3)
  var shuffled = copy annotators
  for edit annotator in shuffled { rng.shuffle(edit annotator.spans) }
  expect score_of(crowded_length, shuffled, seed) == score_of(crowded_length, annotators, seed)
}

test "a bad span or a bad random number is refused" {
  ann = person("Ann", [span(0, 10)])
  expect agreement.compare(5, [ann], _ => 0) fails :bad_span("Ann", 0)
  expect agreement.compare(50, [ann, person("Bo", [])], limit => limit) fails :bad_random_number(
    50,
    50,
  )
}
