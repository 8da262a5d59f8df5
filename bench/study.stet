// Checks that a study takes about as long as comparing each of its texts does, however many people
// and labels it has. test/study.sh runs it.

import agreement { AnnotatedText, Annotator, Options, Span, Stretch }
import random

// It's loose, for a busy machine. If each text went through all the rows, it would be far over.
const most_slowdown = 2.5

// Each text's readers are drawn from a team, and its labels from a list. They see the same
// passages, but blur the edges, and get one in five wrong and miss one in ten.
table Shape    | texts: Size | readers: Size | passages: Size | team: Size | labels: Size {
  usual        | 500         | 3             | 40             | 12         | 20
  large_team   | 10_000      | 3             | 2              | 20_000     | 20_000
  many_labels  | 2           | 3             | 10_000         | 3          | 20_000
  many_readers | 2           | 200           | 5              | 300        | 300
  shared_work  | 2           | 3000          | 3000           | 5000       | 5000
}

const spacing = 200

fn Shape.text(self, number: Size, edit rng: random.Rng) -> AnnotatedText {
  truth = List.filled_by(@passages, _ => rng.below(@labels))
  first_reader = rng.below(@team)
  annotators = List.filled_by(@readers, reader => {
    // Those who share the work each take three passages.
    (from, to) = if self is :shared_work {
      (reader, min(reader + 3, @passages))
    } else {
      (0, @passages)
    }

    var spans = List<Span>()
    for passage in from..to {
      if rng.chance(0.1) { continue }
      start = passage * spacing + rng.below(20)
      label = if rng.chance(0.2) { rng.below(@labels) } else { truth[passage] }
      spans.push(Span { start, end: start + 60, label: "label {label}" })
    }

    reviewed: List<Stretch> = [Stretch { start: from * spacing, end: to * spacing }]
    Annotator { name: "person {(first_reader + reader) % @team}", spans, reviewed }
  })

  AnnotatedText { name: "text {number}", length: @passages * spacing, annotators }
}

// How long the texts take one at a time, and as a study. They take turns, and the quickest run of
// each counts, since other work on the machine can only add to a time.
fn micros_for(texts: [AnnotatedText], options: Options) -> (Int, Int) {
  var alone = Int.max_value(), together = Int.max_value()
  for _ in 0..3 {
    var rng = random.new(1), same_rng = random.new(1)
    start = Clock.monotonic()
    reports = texts.map(text => {
      agreement.compare(text.length, text.annotators, limit => rng.below(limit), options)
    })

    middle = Clock.monotonic()
    study = agreement.compare_study(texts, limit => same_rng.below(limit), options)
    alone = min(alone, (middle - start).micros())
    together = min(together, (Clock.monotonic() - middle).micros())
    if study.reports != reports { panic("the study's reports aren't those of its texts") }
  }

  (alone, together)
}

fn main() -> u8 {
  var is_too_slow = false
  for shape in Shape.all {
    var rng = random.new(1)
    texts = List.filled_by(shape.texts, number => shape.text(number, edit rng))
    for trials in [1, 5] {
      (alone, together) = micros_for(texts, Options { trials })
      slowdown = F64(together) / F64(alone)
      Console.print(
        "{shape.name}, {trials} trials: {slowdown.to_fixed(2)} times as long, {together / 1000} ms"
      )
      if slowdown > most_slowdown { is_too_slow = true }
    }
  }

  u8(Int(is_too_slow))
}
