// Times the package on large and awkward inputs.

import agreement { Annotator, Options, Span, Stretch }
import random

// A length that holds all of the spans.
fn length_for(annotators: [Annotator]) -> Int {
  annotators.flat_map(annotator => annotator.spans.map(span => span.end)).max() else 0
}

fn time(title: Str, annotators: [Annotator], trials: agreement.Trials = 30) {
  var rng = random.new(1)
  length = length_for(annotators) + 1000
  start = Clock.monotonic()
  alignment = agreement.align(length, annotators)
  aligned = Clock.monotonic()
  report = agreement.compare(length, annotators, limit => rng.below(limit), Options { trials })
  compared = Clock.monotonic()

  spans = annotators.sum(annotator => annotator.spans.size)
  quality = if alignment.disagreement.is_lowest { "cheapest" } else { "settled" }
  Console.print("{title}: {spans} spans, {quality}, score {(report.score else 0.0).to_fixed(3)}")
  Console.print(
    "  align {(aligned - start).ms()} ms, with {trials} trials {(compared - aligned).ms()} ms"
  )
}

// People who see the same passages, but blur the edges, and get one in ten wrong or miss it.
fn readers(people: Size, passages: Size, widest_gap: Size) -> List<Annotator> {
  var rng = random.new(1), truth = List<Span>(), at = 100
  for _ in 0..passages {
    size = rng.between(30, 120)
    truth.push(Span { start: at, end: at + size, label: "{rng.below(5)}" })
    at += size + rng.between(0, widest_gap)
  }

  List.filled_by(people, person => {
    spans = truth.filter_map(span => {
      if rng.chance(0.1) { return none }
      label = if rng.chance(0.1) { "{rng.below(5)}" } else { span.label }
      Span { start: span.start + rng.between(-14, 14), end: span.end + rng.between(-14, 14), label }
    })

    Annotator { name: "{person}", spans }
  })
}

// Someone whose spans all have one length and one label, and start a fixed step apart.
fn regular(first: Int, step: Int, length: Int, count: Size) -> Annotator {
  spans = List.filled_by(count, at => {
    Span { start: first + at * step, end: first + at * step + length, label: "x" }
  })

  Annotator { name: "{first} {step} {length}", spans }
}

// Each person reviews a window, which overlaps those of the two before and the two after.
fn crowd(people: Size) -> List<Annotator> {
  List.filled_by(people, at => {
    start = at * 1000
    Annotator {
      ..regular(start + at % 7, 100, 60, 30),
      reviewed: [Stretch { start, end: start + 3000 }],
    }
  })
}

fn main() {
  time("3 people highlight", readers(3, 37_000, 400))
  time("3 people mark every passage", readers(3, 37_000, 0))
  time("5 people mark every passage", readers(5, 2200, 0))
  time("20 people highlight", readers(20, 550, 400))
  time("300 people highlight", readers(300, 10, 400), trials: 3)
  time("1,000 people share the work", crowd(1000), trials: 3)
  time("every span ties between two", [regular(0, 10, 10, 50_000), regular(5, 10, 10, 50_000)])
  time("two clocks drift apart", [
    regular(0, 10_000, 10_000, 50_000),
    regular(1, 10_001, 10_001, 50_000),
  ])
  time("one span covers the rest", [
    regular(0, 0, 500_000, 1),
    regular(0, 10, 5, 50_000),
    regular(1, 10, 5, 50_000),
  ])
  time("all spans overlap", [0, 1, 2].map(first => regular(first, 3, 5000, 500)), trials: 3)
}
