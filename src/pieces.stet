// A span can't cross a gap in its own annotator's review, so a passage that does is marked in
// pieces. Someone else's span bridges two of them if it has their label and overlaps both.

import ./studies { Annotator, Span, has_reviewed }

// The rules, in the terms of the caller's input.

// Whether a span bridges one of someone's spans and another piece of the same passage.
pub spec fn is_bridge(span: Span, piece: Span, owner: Annotator) -> Bool {
  span.label == piece.label and overlaps(span, piece) and any other in owner.spans {
    overlaps(span, other) and (leads_to(piece, other, owner) or leads_to(other, piece, owner))
  }
}

// Whether two spans have one label, and nothing but a gap in the review between them.
spec fn leads_to(first: Span, next: Span, owner: Annotator) -> Bool {
  first.label == next.label
    and first.end < next.start
    and every position in first.end..next.start { not has_reviewed(owner, position) }
}

spec fn overlaps(a: Span, b: Span) -> Bool { a.start < b.end and b.start < a.end }
