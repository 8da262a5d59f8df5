// Carries counts of marks and labels over to the caller's spans.

part of combining

proof fn labels_count_alike(annotators: [Annotator], members: [Member], labels: [Text]) {
  require labels.size == members.size
  require every at, member in members { labels[at] == span_of(annotators, member).label }

  claim every label in labels {
    labels.count(other => other == label)
      == members.count(member => span_of(annotators, member).label == label)
  }
}

spec fn has_edges_of(mark: Mark, span: Span, annotators: [Annotator], member: Member) -> Bool {
  mark.extent.start == span_of(annotators, member).start
    and mark.extent.end == span_of(annotators, member).end
    and (not starts_short(span, annotators, member) or mark.region.start < mark.extent.start)
    and (not ends_short(span, annotators, member) or mark.extent.end < mark.region.end)
}

proof fn edges_count_alike(span: Span, annotators: [Annotator], members: [Member], marks: [Mark]) {
  require marks.size == members.size
  require every at, member in members { has_edges_of(marks[at], span, annotators, member) }

  claim members.count(member => span_of(annotators, member).start >= span.start)
    == marks.count(mark => mark.extent.start >= span.start)
  claim members.count(member => span_of(annotators, member).end <= span.end)
    == marks.count(mark => mark.extent.end <= span.end)
  claim members.count(member => starts_short(span, annotators, member))
    <= marks.count(mark => max(span.start, mark.region.start) < mark.extent.start)
  claim members.count(member => ends_short(span, annotators, member))
    <= marks.count(mark => mark.extent.end < min(span.end, mark.region.end))
}
