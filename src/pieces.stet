// A span can't cross a gap in its own annotator's review, so a passage that does is marked in
// pieces. Someone else's span bridges two of them if it has their label and overlaps both.

part proofs/pieces

import ./annotations { Annotator, Span, has_reviewed }
import ./groups { Group, Member, mark_of, span_of }
import ./markings { Mark, Sheet, are_well_formed }
import ./stretches { Extent, Stretch, contains, is_apart, is_within }
import ./texts { CheckedText }

// Whether a mark bridges a piece and the one before or after it.
pub fn bridges(sheets: [Sheet], mark: Mark, piece: Mark) -> Bool {
  proved require piece.annotator < sheets.size

  claim result == is_bridged_by_mark(sheets, piece, mark)

  sheet = sheets[piece.annotator]
  sheet.coverage.has_gaps()
    and mark.label == piece.label
    and ((seam_before(sheet, piece) is some(seam) and contains(mark.extent, seam))
      or (seam_after(sheet, piece) is some(seam) and contains(mark.extent, seam)))
}

// Whether any of someone's marks does.
pub fn has_bridged(sheets: [Sheet], annotator: Size, piece: Mark) -> Bool {
  proved require annotator < sheets.size, piece.annotator < sheets.size

  claim result == is_bridged_by(sheets, piece, annotator)

  sheet = sheets[piece.annotator]
  if not sheet.coverage.has_gaps() { return false }
  other = sheets[annotator]
  (seam_before(sheet, piece) is some(seam) and other.has_mark_around(piece.label, seam))
    or (seam_after(sheet, piece) is some(seam) and other.has_mark_around(piece.label, seam))
}

// Whether a mark is a piece at all.
pub fn has_neighbor(sheets: [Sheet], mark: Mark) -> Bool {
  proved require mark.annotator < sheets.size

  claim result == is_piece_in(sheets, mark)

  sheet = sheets[mark.annotator]
  seam_before(sheet, mark) is not none or seam_after(sheet, mark) is not none
}

// A seam is the gap between two pieces, and a position of each. A mark overlaps both pieces just if
// it holds their seam.
fn seam_before(sheet: Sheet, piece: Mark) -> Extent? {
  claim every extent: Extent {
    (result is some(seam) and is_within(seam, extent)) == goes_back(sheet, piece, extent)
  }

  claim (result is not none) == any other in sheet.marks {
    other.label == piece.label and sheet.coverage.has_gap(other.extent.end, piece.extent.start)
  }

  stopped = try sheet.coverage.gap_start(piece.extent.start)
  if not sheet.has_mark_around(piece.label, Stretch { start: stopped - 1, end: stopped }) {
    return none
  }

  Stretch { start: stopped - 1, end: piece.extent.start + 1 }
}

fn seam_after(sheet: Sheet, piece: Mark) -> Extent? {
  claim every extent: Extent {
    (result is some(seam) and is_within(seam, extent)) == goes_on(sheet, piece, extent)
  }

  claim (result is not none) == any other in sheet.marks {
    other.label == piece.label and sheet.coverage.has_gap(piece.extent.end, other.extent.start)
  }

  resumed = try sheet.coverage.gap_end(piece.extent.end)
  if not sheet.has_mark_around(piece.label, Stretch { start: resumed, end: resumed + 1 }) {
    return none
  }

  Stretch { start: piece.extent.end - 1, end: resumed + 1 }
}

pub spec fn is_piece_in(sheets: [Sheet], mark: Mark) -> Bool {
  sheets.get(mark.annotator) is some(sheet) and any other in sheet.marks {
    other.label == mark.label
      and (sheet.coverage.has_gap(other.extent.end, mark.extent.start)
        or sheet.coverage.has_gap(mark.extent.end, other.extent.start))
  }
}

pub spec fn is_bridged_by(sheets: [Sheet], piece: Mark, annotator: Int) -> Bool {
  opaque

  sheets.get(annotator) is some(sheet)
    and any mark in sheet.marks { is_bridged_by_mark(sheets, piece, mark) }
}

pub spec fn is_bridged_by_mark(sheets: [Sheet], piece: Mark, mark: Mark) -> Bool {
  opaque

  claim if result { mark.label == piece.label }

  mark.label == piece.label
    and sheets.get(piece.annotator) is some(sheet)
    and (goes_back(sheet, piece, mark.extent) or goes_on(sheet, piece, mark.extent))
}

// Whether an extent overlaps a piece and the one before it.
spec fn goes_back(sheet: Sheet, piece: Mark, extent: Extent) -> Bool {
  not is_apart(extent, piece.extent) and any other in sheet.marks {
    other.label == piece.label
      and sheet.coverage.has_gap(other.extent.end, piece.extent.start)
      and not is_apart(extent, other.extent)
  }
}

spec fn goes_on(sheet: Sheet, piece: Mark, extent: Extent) -> Bool {
  not is_apart(extent, piece.extent) and any other in sheet.marks {
    other.label == piece.label
      and sheet.coverage.has_gap(piece.extent.end, other.extent.start)
      and not is_apart(extent, other.extent)
  }
}

// The rules, in the terms of the caller's input.

// Whether a span bridges one of someone's spans and another piece of the same passage.
pub spec fn is_bridge(span: Span, piece: Span, owner: Annotator) -> Bool {
  span.label == piece.label and overlaps(span, piece) and any other in owner.spans {
    overlaps(span, other) and (leads_to(piece, other, owner) or leads_to(other, piece, owner))
  }
}

pub spec fn is_piece(span: Span, owner: Annotator) -> Bool {
  any other in owner.spans { leads_to(span, other, owner) or leads_to(other, span, owner) }
}

// Whether two spans have one label, and nothing but a gap in the review between them.
spec fn leads_to(first: Span, next: Span, owner: Annotator) -> Bool {
  first.label == next.label
    and first.end < next.start
    and every position in first.end..next.start { not has_reviewed(owner, position) }
}

spec fn overlaps(a: Span, b: Span) -> Bool { a.start < b.end and b.start < a.end }
