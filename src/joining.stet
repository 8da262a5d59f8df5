// Joins one person's near spans, so that a passage counts once, however finely they marked it.

import ./studies { Span }

// The most positions that may lie between two spans that are joined.
pub type Distance = Int where it >= 0

// Takes spans in any order, and returns them in order of start, then end, then label.
pub fn join(spans: [Span], distance: Distance) -> List<Span> {
  var joined = List<Span>()
  for next in spans.sorted_by(span => (span.label[..], span.start)) {
    if joined.last() is some(last) and reaches(last, next, distance) {
      joined[joined.size - 1].end = max(last.end, next.end)
    } else {
      joined.push(next)
    }
  }

  joined.sort_by(span => (span.start, span.end, span.label[..]))
  joined
}

// Whether a span is joined to one that starts no earlier.
fn reaches(span: Span, next: Span, distance: Distance) -> Bool {
  span.label == next.label and next.start - span.end <= distance
}
