// Short ways to write a test's input.

import random
import ./stretches { Stretch }
import ./studies { Annotator, Span }

pub fn span(start: Int, end: Int, label: Str = "x") -> Span { Span { start, end, label } }

pub fn stretch(start: Int, end: Int) -> Stretch { Stretch { start, end } }

// Someone who reviewed everything.
pub fn person(name: Str, spans: [Span]) -> Annotator { Annotator { name, spans } }

// Someone who reviewed only from start to end.
pub fn person_within(name: Str, start: Int, end: Int, spans: [Span]) -> Annotator {
  Annotator { name, spans, reviewed: [stretch(start, end)] }
}

pub const crowded_length = 24

// People whose spans crowd a short text, so that they often overlap, nest and tie. About half of
// them skipped a part of it.
pub fn crowd(edit rng: random.Rng, people: Size, most_spans: Size) -> List<Annotator> {
  List.filled_by(people, at => {
    gap_start = rng.below(crowded_length)
    gap_end = if rng.chance(0.5) { gap_start } else { rng.between(gap_start, crowded_length) }
    reviewed: List<Stretch> = [stretch(0, gap_start), stretch(gap_end, crowded_length)]
    var spans = List<Span>()
    for _ in 0..rng.between(min(most_spans, 1), most_spans) {
      region = if gap_start == gap_end {
        stretch(0, crowded_length)
      } else {
        reviewed[rng.below(2)]
      }

      if region.start == region.end { continue }
      start = rng.between(region.start, region.end - 1)
      spans.push(
        span(start, rng.between(start + 1, region.end), ["x", "x", "y", "z"][rng.below(4)])
      )
    }

    Annotator { name: "person {at}", spans, reviewed }
  })
}
