// Carries bridges between marks over to the caller's spans.

part of pieces

pub proof fn bridges_alike(
  text: CheckedText,
  annotators: [Annotator],
  bridge: Member,
  piece: Member,
) {
  require text.is_of(annotators), are_well_formed(text.sheets)
  require Group { members: [bridge, piece] }.is_from(annotators)

  spec sheets = text.sheets

  claim is_bridged_by_mark(sheets, mark_of(sheets, piece), mark_of(sheets, bridge)) == is_bridge(
    span_of(annotators, bridge),
    span_of(annotators, piece),
    annotators[piece.annotator],
  )

  (sheet, owner) = (sheets[piece.annotator], annotators[piece.annotator])
  (mark, own) = (mark_of(sheets, bridge), mark_of(sheets, piece))
  span = span_of(annotators, bridge)
  prove every index, other in sheet.marks {
    (other.label == own.label and sheet.coverage.has_gap(own.extent.end, other.extent.start))
        == leads_to(owner.spans[piece.index], owner.spans[index], owner)
      and (other.label == own.label and sheet.coverage.has_gap(other.extent.end, own.extent.start))
        == leads_to(owner.spans[index], owner.spans[piece.index], owner)
      and is_apart(mark.extent, other.extent) == not overlaps(span, owner.spans[index])
  }
}

pub proof fn pieces_alike(text: CheckedText, annotators: [Annotator], member: Member) {
  require text.is_of(annotators), are_well_formed(text.sheets)
  require Group { members: [member] }.is_from(annotators)

  claim is_piece_in(text.sheets, mark_of(text.sheets, member))
    == is_piece(span_of(annotators, member), annotators[member.annotator])

  (sheet, owner) = (text.sheets[member.annotator], annotators[member.annotator])
  own = mark_of(text.sheets, member)
  prove every index, other in sheet.marks {
    (other.label == own.label and sheet.coverage.has_gap(own.extent.end, other.extent.start))
        == leads_to(owner.spans[member.index], owner.spans[index], owner)
      and (other.label == own.label and sheet.coverage.has_gap(other.extent.end, own.extent.start))
        == leads_to(owner.spans[index], owner.spans[member.index], owner)
  }
}
