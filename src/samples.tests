// What the tests share: short ways to write input, and slow ways to read it and to judge a
// grouping.

import random
import ./annotations { Annotator, Span }
import ./clusters { Cluster, find_clusters }
import ./costs { Weights }
import ./stretches { Stretch }
import ./studies { AnnotatedText }
import ./texts { CheckedText }

pub fn span(start: Int, end: Int, label: Str = "x") -> Span { Span { start, end, label } }

pub fn stretch(start: Int, end: Int) -> Stretch { Stretch { start, end } }

// Someone who reviewed everything.
pub fn person(name: Str, spans: [Span]) -> Annotator { Annotator { name, spans } }

// Someone who reviewed only from start to end.
pub fn person_within(name: Str, start: Int, end: Int, spans: [Span]) -> Annotator {
  Annotator { name, spans, reviewed: [stretch(start, end)] }
}

// Someone who skipped some stretches, given in order, and marked all that they read of the spans.
pub fn skipper(name: Str, length: Int, gaps: [Stretch], spans: [Span]) -> Annotator {
  var reviewed = List<Stretch>(), from = 0
  for gap in gaps {
    reviewed.push(stretch(from, gap.start))
    from = gap.end
  }

  reviewed.push(stretch(from, length))
  pieces = spans.flat_map(whole => {
    reviewed.map(one => span(max(whole.start, one.start), min(whole.end, one.end), whole.label))
  })

  Annotator { name, spans: pieces.filter(piece => piece.start < piece.end), reviewed }
}

pub const crowded_length = 24

// People whose spans crowd a short text, so that they often overlap, nest and tie. About half of
// them skipped a part of it.
pub fn crowd(edit rng: random.Rng, people: Size, most_spans: Size) -> List<Annotator> {
  List.filled_by(people, at => {
    gap_start = rng.below(crowded_length)
    gap_end = if rng.chance(0.5) { gap_start } else { rng.between(gap_start, crowded_length) }
    reviewed: List<Stretch> = [stretch(0, gap_start), stretch(gap_end, crowded_length)]
    var spans = List<Span>()
    for _ in 0..rng.between(min(most_spans, 1), most_spans) {
      region = if gap_start == gap_end {
        stretch(0, crowded_length)
      } else {
        reviewed[rng.below(2)]
      }

      if region.start == region.end { continue }
      start = rng.between(region.start, region.end - 1)
      spans.push(
        span(start, rng.between(start + 1, region.end), ["x", "x", "y", "z"][rng.below(4)])
      )
    }

    Annotator { name: "person {at}", spans, reviewed }
  })
}

// People who skipped many short parts of the text, and mark pieces of the same few passages. They
// leave some pieces out, and cut some short.
pub fn patchy_crowd(edit rng: random.Rng, people: Size, most_spans: Size) -> List<Annotator> {
  passages = List.filled_by(2, _ => {
    span(rng.below(10), rng.between(12, crowded_length), ["x", "y"][rng.below(2)])
  })

  List.filled_by(people, at => {
    var reviewed = List<Stretch>(), spans = List<Span>(), from = 0
    while from < crowded_length {
      to = min(from + rng.between(2, 16), crowded_length)
      reviewed.push(stretch(from, to))
      for passage in passages {
        start = max(passage.start, from) + Int(rng.chance(0.2))
        end = min(passage.end, to) - Int(rng.chance(0.2))
        if start < end and rng.chance(0.7) { spans.push(span(start, end, passage.label)) }
      }

      from = to + rng.between(1, 3)
    }

    rng.shuffle(edit spans)
    spans.truncate(most_spans)
    Annotator { name: "person {at}", spans, reviewed }
  })
}

pub fn either_crowd(edit rng: random.Rng, people: Size, most_spans: Size) -> List<Annotator> {
  if rng.chance(0.5) { return patchy_crowd(edit rng, people, most_spans) }
  crowd(edit rng, people, most_spans)
}

// Crowded texts, each read by a few of a team of five, who are listed in any order.
pub fn crowded_study(edit rng: random.Rng, text_count: Size) -> List<AnnotatedText> {
  List.filled_by(text_count, at => {
    var team: List<Text> = ["Ann", "Bo", "Cy", "Di", "Ed"]
    rng.shuffle(edit team)
    people = rng.below(5)
    var annotators = either_crowd(edit rng, people, 4)
    for place in 0..people { annotators[place].name = team[place] }
    AnnotatedText { name: "text {at}", length: crowded_length, annotators }
  })
}

// Whether someone reviewed a position of a crowded text.
pub fn has_seen(annotator: Annotator, position: Int) -> Bool {
  regions = annotator.reviewed else return 0 <= position < crowded_length
  regions.any(region => region.start <= position < region.end)
}

pub fn has_marked(annotator: Annotator, label: Str, position: Int) -> Bool {
  annotator.spans.any(one => one.label == label and one.start <= position < one.end)
}

pub const even_weights = Weights { boundary: 50, label: 50 }

pub fn clusters_of(annotators: [Annotator]) -> List<Cluster> {
  find_clusters(CheckedText.new(Int.max_value(), annotators).sheets, even_weights)
}

// What a grouping gains, or none if it puts two marks together that mustn't be.
pub fn gain_of(cluster: Cluster, group_of: [Size]) -> Int? {
  var total = 0
  for a, group in group_of {
    for b in 0..a {
      if group_of[b] == group { total += try cluster.gain(a, b) }
    }
  }

  total
}

// Tries every way to group the marks that come after those that have been placed.
pub fn highest_gain(cluster: Cluster, placed: [Size] = []) -> Int? {
  so_far = try gain_of(cluster, placed)
  if placed.size == cluster.marks.size { return so_far }
  var gains = List<Int>()
  for group in 0..=(placed.max() else -1) + 1 {
    if highest_gain(cluster, placed + [group]) is some(gain) { gains.push(gain) }
  }

  gains.max()
}
