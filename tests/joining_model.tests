// Compares joining with a slow model, which joins any two near spans until there are none left, and
// then cuts them at the gaps. The model calls none of the package's code.

import agreement { Annotator, Cost, Span, Stretch, join_near_spans }
import random
import ../src/samples { crowded_length, either_crowd, has_seen, span, stretch }

fn can_join(a: Span, b: Span, distance: Int) -> Bool {
  a.label == b.label and max(a.start, b.start) - min(a.end, b.end) <= distance
}

fn seen_parts(annotator: Annotator, whole: Span) -> List<Span> {
  var parts = List<Span>()
  for position in whole.start..whole.end {
    if not has_seen(annotator, position) { continue }
    if parts.last()?.end != position { parts.push(span(position, position, whole.label)) }
    parts[parts.size - 1].end += 1
  }

  parts
}

fn slowly_joined(annotator: Annotator, distance: Int) -> Annotator {
  for i, a in annotator.spans {
    for j, b in annotator.spans[..i] {
      if not can_join(a, b, distance) { continue }
      var fewer = annotator
      fewer.spans[j] = span(min(a.start, b.start), max(a.end, b.end), a.label)
      _ = fewer.spans.remove(i)
      return slowly_joined(fewer, distance)
    }
  }

  parts = annotator.spans.flat_map(whole => seen_parts(annotator, whole))
  Annotator { ..annotator, spans: parts.sorted_by(one => (one.start, one.end, one.label)) }
}

// Half of the crowds have their spans cut short, so that there's often something between them.
fn crowd_to_join(edit rng: random.Rng) -> List<Annotator> {
  people = rng.below(4)
  var annotators = either_crowd(edit rng, people, 12)
  if rng.chance(0.5) {
    for edit annotator in annotators {
      for edit one in annotator.spans { one.end = min(one.end, one.start + rng.between(1, 3)) }
    }
  }

  annotators
}

fn distances() -> List<Int> { [0, 1, 2, 3, 5, 9, Int.max_value()] }

test "joining gives what the model does" (seed: u32) {
  var rng = random.new(seed)
  annotators = crowd_to_join(edit rng)
  for distance in distances() {
    expect join_near_spans(crowded_length, annotators, distance)
      == annotators.map(annotator => slowly_joined(annotator, distance))
  }
}

test "joining loses no span, can be scored, and changes nothing a second time" (seed: u32) {
  var rng = random.new(seed)
  annotators = crowd_to_join(edit rng)
  for distance in distances() {
    joined = join_near_spans(crowded_length, annotators, distance)
    for at, annotator in annotators {
      for one in annotator.spans {
        expect joined[at].spans.any(whole => {
          whole.label == one.label and whole.start <= one.start and one.end <= whole.end
        })
      }
    }

    _ = agreement.align(crowded_length, joined)
    expect join_near_spans(crowded_length, joined, distance) == joined
  }
}

// Someone who marked these spans, and skipped some of what lay outside them.
fn any_reader(edit rng: random.Rng, name: Str, length: Int, spans: [Span]) -> Annotator {
  share = [0.3, 0.7, 1.0][rng.below(3)]
  var reviewed: List<Stretch> = spans.map(one => stretch(one.start, one.end))
  for position in 0..length {
    if rng.chance(share) { reviewed.push(stretch(position, position + 1)) }
  }

  Annotator { name, spans, reviewed }
}

test "two people with the same spans have no dispute once joined, whatever each skipped" (
  seed: u32,
) {
  var rng = random.new(seed)
  spans = List.filled_by(rng.between(2, 8), _ => {
    start = rng.below(55)
    span(start, start + rng.between(1, 5), ["x", "x", "y"][rng.below(3)])
  })

  pair = ["Ann", "Bo"].map(name => any_reader(edit rng, name, 60, spans))
  for distance in distances() {
    alignment = agreement.align(60, join_near_spans(60, pair, distance))
    expect alignment.disputes.is_empty() and alignment.disagreement.cost == Cost {}
  }
}

test "a damaged text is refused just as align refuses it" (seed: u32) {
  var rng = random.new(seed)
  var annotators = crowd_to_join(edit rng)
  for edit annotator in annotators {
    if rng.chance(0.1) { annotator.name = "person 0" }
    for edit one in annotator.spans {
      if rng.chance(0.1) { one.end = rng.between(-1, crowded_length + 1) }
    }
  }

  length = if rng.chance(0.1) { rng.between(-1, crowded_length) } else { crowded_length }
  _ = agreement.align(length, annotators) catch problem {
    expect join_near_spans(length, annotators, 2) fails refusal and refusal == problem
    return
  }

  expect join_near_spans(length, annotators, 2).size == annotators.size
}
