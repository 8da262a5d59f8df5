// Checks that the search's effort isn't wasted where many people mark much of each text.
// test/crowds.sh runs it.

import agreement { AnnotatedText, Annotator, Options, Span }
import random

// It's loose, for a busy machine. A search that spent all of its steps would be far over.
const most_slowdown = 2.0

// Twenty people mark the same four passages in each text, with edges that differ a little. The
// passages cover half of the text, so the shifted marks form clusters too large for the search.
fn regular_study() -> List<AnnotatedText> {
  List.filled_by(200, text => {
    annotators = List.filled_by(20, person => {
      spans = List.filled_by(4, at => {
        Span {
          start: 100 * at + 20 + person % 5,
          end: 100 * at + 70 + (person + text) % 7,
          label: "x",
        }
      })

      Annotator { name: "{person}", spans }
    })

    AnnotatedText { name: "{text}", length: 400, annotators }
  })
}

// Four passages of mixed lengths and labels in each text. People blur the edges, and get one in ten
// wrong and miss one in ten.
fn drawn_study(people: Size) -> List<AnnotatedText> {
  var rng = random.new(1)
  List.filled_by(40, text => {
    passages = List.filled_by(4, at => {
      start = 100 * at + rng.between(8, 30)
      Span { start, end: start + rng.between(20, 60), label: "{rng.below(3)}" }
    })

    annotators = List.filled_by(people, person => {
      spans = passages.filter_map(one => {
        if rng.chance(0.1) { return none }
        label = if rng.chance(0.1) { "{rng.below(3)}" } else { one.label }
        Span { start: one.start + rng.between(-8, 8), end: one.end + rng.between(-8, 8), label }
      })

      Annotator { name: "{person}", spans }
    })

    AnnotatedText { name: "{text}", length: 400, annotators }
  })
}

// Whether the default effort takes little longer than none. They take turns, and the quickest run
// of each counts, since other work on the machine can only add to a time.
fn is_quick(title: Str, texts: [AnnotatedText]) -> Bool {
  var micros = [Int.max_value(); 2]
  for _ in 0..2 {
    for at, options in [Options { effort: 0 }, Options {}] {
      var rng = random.new(1)
      start = Clock.monotonic()
      _ = agreement.compare_study(texts, limit => rng.below(limit), options)
      micros[at] = min(micros[at], (Clock.monotonic() - start).micros())
    }
  }

  slowdown = F64(micros[1]) / F64(micros[0])
  Console.print(
    "{title}: {slowdown.to_fixed(2)} times as long as with no effort, {micros[1] / 1000} ms"
  )
  slowdown <= most_slowdown
}

fn main() -> u8 {
  texts = regular_study()
  real = agreement.compare_study(texts, _ => 0, Options { trials: 1 }).disagreement
  if not real.is_lowest or real.cost.total() != 298_412_396 { panic("the real cost has changed") }
  var is_too_slow = not is_quick("regular", texts)
  for people in [20, 25, 30, 50] {
    if not is_quick("{people} people", drawn_study(people)) { is_too_slow = true }
  }

  u8(Int(is_too_slow))
}
