// Carries bridges between marks over to the caller's spans.

part of pieces

pub proof fn bridges_alike(study: Study, annotators: [Annotator], bridge: Member, piece: Member) {
  require study.is_of(annotators), are_sound(study.sheets)
  require Group { members: [bridge, piece] }.is_from(annotators)

  spec sheets = study.sheets

  claim is_bridged_by_mark(sheets, mark_of(sheets, piece), mark_of(sheets, bridge)) == is_bridge(
    span_of(annotators, bridge),
    span_of(annotators, piece),
    annotators[piece.annotator],
  )

  (sheet, owner) = (sheets[piece.annotator], annotators[piece.annotator])
  (mark, own) = (mark_of(sheets, bridge), mark_of(sheets, piece))
  span = span_of(annotators, bridge)
  prove (mark.label == own.label) == (span.label == span_of(annotators, piece).label)
  prove every index, other in sheet.marks {
    (other.label == own.label and sheet.coverage.has_gap(own.extent.end, other.extent.start))
        == leads_to(owner.spans[piece.index], owner.spans[index], owner)
      and (other.label == own.label and sheet.coverage.has_gap(other.extent.end, own.extent.start))
        == leads_to(owner.spans[index], owner.spans[piece.index], owner)
      and is_apart(mark.extent, other.extent) == not overlaps(span, owner.spans[index])
  } by {
    leads_alike(study, annotators, piece.annotator, piece.index, index)
    leads_alike(study, annotators, piece.annotator, index, piece.index)
  }

  prove own.annotator == piece.annotator
  prove is_apart(mark.extent, own.extent) == not overlaps(span, span_of(annotators, piece))
  prove if mark.label == own.label and goes_back(sheet, own, mark.extent) {
    is_bridge(span, span_of(annotators, piece), owner)
  }

  prove if mark.label == own.label and goes_on(sheet, own, mark.extent) {
    is_bridge(span, span_of(annotators, piece), owner)
  }
}

pub proof fn pieces_alike(study: Study, annotators: [Annotator], member: Member) {
  require study.is_of(annotators), are_sound(study.sheets)
  require Group { members: [member] }.is_from(annotators)

  claim is_piece_in(study.sheets, mark_of(study.sheets, member))
    == is_piece(span_of(annotators, member), annotators[member.annotator])

  (sheet, owner) = (study.sheets[member.annotator], annotators[member.annotator])
  own = mark_of(study.sheets, member)
  prove own.annotator == member.annotator
  prove every index, other in sheet.marks {
    (other.label == own.label and sheet.coverage.has_gap(own.extent.end, other.extent.start))
        == leads_to(owner.spans[member.index], owner.spans[index], owner)
      and (other.label == own.label and sheet.coverage.has_gap(other.extent.end, own.extent.start))
        == leads_to(owner.spans[index], owner.spans[member.index], owner)
  } by {
    leads_alike(study, annotators, member.annotator, member.index, index)
    leads_alike(study, annotators, member.annotator, index, member.index)
  }
}

proof fn leads_alike(study: Study, annotators: [Annotator], annotator: Int, first: Int, next: Int) {
  require study.is_of(annotators), 0 <= annotator < annotators.size
  require 0 <= first < annotators[annotator].spans.size,
    0 <= next < annotators[annotator].spans.size

  spec sheet = study.sheets[annotator]
  spec owner = annotators[annotator]

  claim leads_to(owner.spans[first], owner.spans[next], owner)
    == (sheet.marks[first].label == sheet.marks[next].label
      and sheet.coverage.has_gap(sheet.marks[first].extent.end, sheet.marks[next].extent.start))

  prove sheet.coverage.has(sheet.marks[first].extent.end - 1)
  prove sheet.coverage.has(sheet.marks[next].extent.start)
}
