// Joins one person's near spans, so that a passage counts once, however finely they marked it.

part proofs/joining

import ./copies { comes_before }
import ./stretches { Coverage, Stretch }
import ./studies { Annotator, Span, has_reviewed, is_faithful, is_valid_work }

// The most positions that may lie between two spans that are joined.
pub type Distance = Int where it >= 0

// Returns someone's joined spans, in order of start, then end, then label.
pub fn join(
  annotator: Annotator,
  coverage: Coverage,
  distance: Distance,
  length: ProofOnly<Int>,
) -> List<Span> {
  proved require is_valid_work(length, annotator), is_faithful(coverage, length, annotator)

  claim are_all_inside(annotator.spans, result)
  claim are_settled(result, annotator, distance)
  claim every span in result { adds_only_between(span, annotator, distance) }
  claim every span in result { is_sound(span, coverage) and span.end <= length }
  claim if are_settled(annotator.spans, annotator, distance) { result == annotator.spans }

  var joined = List<Span>()
  sorted = annotator.spans.sorted_by(span => (span.label[..], span.start))
  prove every span in sorted { is_sound(span, coverage) and annotator.spans.has(span) }
  for at, next in sorted {
    invariant every span in joined { is_sound(span, coverage) and span.end <= length }
    invariant every span in joined {
      every later in at..sorted.size { leads(span, sorted[later]) }
    }

    invariant every index, span in joined {
      every earlier in 0..index { leads(joined[earlier], span) }
    }

    // A chain ends where one of its spans does, so what's filled in next lies between near spans.
    invariant if joined.last() is some(last) {
      any span in annotator.spans { span.label == last.label and span.end == last.end }
    }

    invariant are_all_inside(sorted[..at], joined)
    invariant are_apart(joined, annotator, distance)
    invariant if are_apart(sorted, annotator, distance) { joined == sorted[..at] }

    if joined.last() is some(last) and reaches(last, next, coverage, distance) {
      proof fills_between(last, next, annotator, distance)
      joined[joined.size - 1].end = max(last.end, next.end)
    } else {
      joined.push(next)
    }
  }

  spec by_label = joined
  joined.sort_by(span => (span.start, span.end, span.label[..]))
  proof permutation_all_pairs(joined, by_label, (a, b) => not are_near(a, b, annotator, distance))
  prove if are_settled(annotator.spans, annotator, distance) { joined == annotator.spans } by {
    permutation_sorted(joined, annotator.spans, comes_before)
  }

  joined
}

// Whether a span is joined to one that starts no earlier. It never is across a gap in the review,
// since it would then mark what its annotator didn't read, and scoring would refuse it.
fn reaches(span: Span, next: Span, coverage: Coverage, distance: Distance) -> Bool {
  proved require is_sound(span, coverage), is_sound(next, coverage), leads(span, next)

  span.label == next.label
    and next.start - span.end <= distance
    and coverage.find_region(Stretch { start: span.start, end: next.end }) is not none
}

// The order of the sweep: by label, and then by start.
spec fn leads(a: Span, b: Span) -> Bool {
  a.label < b.label or (a.label == b.label and a.start <= b.start)
}

spec fn is_sound(span: Span, coverage: Coverage) -> Bool {
  0 <= span.start < span.end and every position in span.start..span.end { coverage.has(position) }
}

// Whether two of someone's spans have to become one.
pub spec fn are_near(a: Span, b: Span, annotator: Annotator, distance: Int) -> Bool {
  (from, to) = (min(a.end, b.end), max(a.start, b.start))
  a.label == b.label
    and to - from <= distance
    and every position in from..to { has_reviewed(annotator, position) }
}

spec fn are_apart(spans: [Span], annotator: Annotator, distance: Int) -> Bool {
  every at, span in spans {
    every earlier in 0..at { not are_near(spans[earlier], span, annotator, distance) }
  }
}

// Whether spans are in order, and no two of them are near.
pub spec fn are_settled(spans: [Span], annotator: Annotator, distance: Int) -> Bool {
  spans.sorted(comes_before) and are_apart(spans, annotator, distance)
}

// Whether each span lies inside a joined one that has its label.
pub spec fn are_all_inside(spans: [Span], joined: [Span]) -> Bool {
  every span in spans {
    any whole in joined {
      whole.label == span.label and whole.start <= span.start and span.end <= whole.end
    }
  }
}

// Whether someone gave each of a span's positions its label, or left it between two near spans that
// have it.
pub spec fn adds_only_between(span: Span, annotator: Annotator, distance: Int) -> Bool {
  every position in span.start..span.end { is_filled(annotator, span.label, position, distance) }
}

spec fn is_filled(annotator: Annotator, label: Str, position: Int, distance: Int) -> Bool {
  (any a in annotator.spans { a.label == label and a.start <= position < a.end })
    or any a in annotator.spans {
      any b in annotator.spans {
        a.label == label and a.end <= position < b.start and are_near(a, b, annotator, distance)
      }
    }
}
