// Checks that a million spans are joined in seconds, however they're laid out. test/joining.sh runs
// it.

import agreement { Annotator, Span, Stretch }
import random

const span_count = 1_000_000
const spacing = 10

// It's loose, for a busy machine. If each span were set against the others, it would take hours.
const most_time = 20s

// The spans are dealt to the people in turn, and so are the labels. A region is how many spans'
// worth of the text are reviewed without a break, and `left` is how many spans there should be
// after.
table Shape   | people: Size | labels: Size | region: Size | distance: Int   | left: Size {
  one_chain   | 1            | 1            | 1_000_000    | 2               | 1
  all_apart   | 1            | 1            | 1_000_000    | 1               | 1_000_000
  interleaved | 3            | 20           | 1_000_000    | 600             | 60
  many_labels | 1            | 1_000_000    | 1_000_000    | Int.max_value() | 1_000_000
  many_gaps   | 1            | 1            | 2            | Int.max_value() | 500_000
  many_people | 100_000      | 1            | 1_000_000    | Int.max_value() | 100_000
}

fn Shape.annotators(self) -> List<Annotator> {
  reviewed = List.filled_by(span_count / @region, at => {
    Stretch { start: at * @region * spacing, end: (at + 1) * @region * spacing - 1 }
  })

  var annotators = List.filled_by(@people, at => Annotator { name: "{at}", spans: [], reviewed })
  for at in 0..span_count {
    span = Span { start: at * spacing, end: (at + 1) * spacing - 2, label: "label {at % @labels}" }
    annotators[at % @people].spans.push(span)
  }

  var rng = random.new(1)
  for edit annotator in annotators { rng.shuffle(edit annotator.spans) }
  annotators
}

fn main() -> u8 {
  var has_failed = false
  for shape in Shape.all {
    annotators = shape.annotators()
    start = Clock.monotonic()
    joined = agreement.join_near_spans(span_count * spacing, annotators, shape.distance)
    time = Clock.monotonic() - start
    left = joined.sum(annotator => annotator.spans.size)
    Console.print("{shape.name}: {left} left, {time.ms()} ms")
    if left != shape.left or time > most_time { has_failed = true }
  }

  u8(Int(has_failed))
}
