import ./annotations { Annotator, Span }
import ./samples { even_weights, person, person_within, span, stretch }
import ./texts { CheckedText }

// The cost of pairing two people's first spans, which is expected to be the same either way round.
fn cost_between(ann: Annotator, bo: Annotator, weights: Weights = even_weights) -> Cost? {
  sheets = CheckedText.new(Int.max_value(), [ann, bo]).sheets
  cost = pair_cost(sheets, weights, sheets[0].marks[0], sheets[1].marks[0])
  expect cost == pair_cost(sheets, weights, sheets[1].marks[0], sheets[0].marks[0])
  cost
}

fn cost_of(a: Span, b: Span, weights: Weights = even_weights) -> Cost? {
  cost_between(person("Ann", [a]), person("Bo", [b]), weights)
}

test "a pair is charged for its edges and its labels separately" {
  expect cost_of(span(0, 10), span(0, 10)) == Cost {}
  expect cost_of(span(0, 10), span(5, 15)) == Cost { boundary: 250_000 }
  expect cost_of(span(0, 10), span(0, 10, "y")) == Cost { label: 1_000_000 }
  expect cost_of(span(0, 10), span(5, 15, "y")) == Cost { boundary: 250_000, label: 1_000_000 }
}

test "a pair that costs as much as two misses is refused" {
  expect cost_of(span(0, 10), span(14, 24)) == Cost { boundary: 1_960_000 }
  expect cost_of(span(0, 10), span(15, 25)) is none
  expect cost_of(span(0, 10), span(10, 20, "y")) is none
}

test "the weights decide what's too far" {
  lax = Weights { boundary: 1, label: 100 }
  expect cost_of(span(0, 10), span(99, 109), lax) == Cost { boundary: 1_960_200 }
  expect cost_of(span(0, 10), span(100, 110), lax) is none
  expect cost_of(span(0, 10), span(0, 10, "y"), lax) is none
}

test "the largest positions and weights don't overflow, and the least difference counts" {
  top = Int.max_value()
  expect cost_of(span(0, top), span(1, top)) == Cost { boundary: 1 }
  expect cost_of(span(0, 1), span(top - 1, top)) is none
  expect cost_of(span(0, 1), span(9, 10, "y"), Weights { boundary: top, label: top }) is none
}

test "someone who saw part of a span answers for that part" {
  coverage = Coverage.new([stretch(0, 25), stretch(50, 75)])
  expect miss_cost(coverage, stretch(5, 20)) == one_miss
  expect miss_cost(coverage, stretch(15, 55)) == 375_000
  expect miss_cost(coverage, stretch(25, 50)) == 0
}

test "an edge that lies beyond the other's review isn't compared" {
  ann = person("Ann", [span(80, 150)])
  expect cost_between(ann, person_within("Bo", 0, 100, [span(80, 100)])) == Cost {}
}

test "spans in separate reviews cost nothing together" {
  ann = person_within("Ann", 0, 50, [span(0, 10)])
  expect cost_between(ann, person_within("Bo", 50, 99, [span(80, 90, "y")])) == Cost {}
}
