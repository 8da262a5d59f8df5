// Joins one person's near spans, so that a passage counts once, however finely they marked it.

import ./stretches { Coverage, Stretch }
import ./studies { Span }

// The most positions that may lie between two spans that are joined.
pub type Distance = Int where it >= 0

// Takes spans in any order, and returns them in order of start, then end, then label.
pub fn join(spans: [Span], coverage: Coverage, distance: Distance) -> List<Span> {
  var joined = List<Span>()
  for next in spans.sorted_by(span => (span.label[..], span.start)) {
    if joined.last() is some(last) and reaches(last, next, coverage, distance) {
      joined[joined.size - 1].end = max(last.end, next.end)
    } else {
      joined.push(next)
    }
  }

  joined.sort_by(span => (span.start, span.end, span.label[..]))
  joined
}

// Whether a span is joined to one that starts no earlier. It never is across a gap in the review,
// since it would then mark what its annotator didn't read, and scoring would refuse it.
fn reaches(span: Span, next: Span, coverage: Coverage, distance: Distance) -> Bool {
  span.label == next.label
    and next.start - span.end <= distance
    and coverage.find_region(Stretch { start: span.start, end: next.end }) is not none
}
