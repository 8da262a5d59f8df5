// Carries counts of marks and labels over to the caller's spans.

part of proposals

proof fn labels_count_alike(annotators: [Annotator], members: [Member], labels: [Text]) {
  require labels.size == members.size
  require every at, member in members { labels[at] == span_of(annotators, member).label }

  claim every label in labels {
    labels.count(other => other == label)
      == members.count(member => span_of(annotators, member).label == label)
  }
}

// Whether an opinion has a member's edges, and leaves out just those that the member turns down.
spec fn is_opinion_of(
  one: Opinion,
  bounds: Extent,
  annotators: [Annotator],
  member: Member,
) -> Bool {
  one.marked.start == span_of(annotators, member).start
    and one.marked.end == span_of(annotators, member).end
    and is_within(one.marked, one.widest)
    and is_within(one.widest, bounds)
    and every edge in bounds.start..=bounds.end {
      turns_down_start(edge, annotators, member) == (edge < one.widest.start)
        and turns_down_end(edge, annotators, member) == (one.widest.end < edge)
    }
}

proof fn opinion_is_faithful(
  text: CheckedText,
  annotators: [Annotator],
  member: Member,
  bounds: Extent,
  one: Opinion,
) {
  require text.is_of(annotators), are_well_formed(text.sheets), bounds.end <= text.length
  require Group { members: [member] }.is_from(annotators)
  require one.is_of(text.sheets[member.annotator], mark_of(text.sheets, member), bounds)

  claim is_opinion_of(one, bounds, annotators, member)

  (sheet, mark) = (text.sheets[member.annotator], mark_of(text.sheets, member))
  label = span_of(annotators, member).label
  region_is_whole(sheet.coverage, mark.region)
  prove every position in bounds.start..bounds.end {
    sheet.has_left_out(mark.label, position)
      == has_left_out(annotators[member.annotator], label, position)
  }
}

proof fn edges_are_backed(
  span: Span,
  bounds: Extent,
  annotators: [Annotator],
  members: [Member],
  opinions: [Opinion],
) {
  require opinions.size == members.size
  require every at, member in members { is_opinion_of(opinions[at], bounds, annotators, member) }
  require bounds.start <= span.start < span.end <= bounds.end
  require any one in opinions { one.marked.start == bounds.start }
  require any one in opinions { one.marked.end == bounds.end }
  require is_typical(Stretch { start: span.start, end: span.end }, opinions)

  claim has_backed_edges(span, annotators, members)

  counts_alike(span.start, bounds, annotators, members, opinions)
  counts_alike(span.start - 1, bounds, annotators, members, opinions)
  counts_alike(span.end, bounds, annotators, members, opinions)
  counts_alike(span.end + 1, bounds, annotators, members, opinions)
  prove opinions.count(one => one.marked.start <= span.start) > 0
  prove opinions.count(one => one.marked.end >= span.end) > 0
  prove opinions.count(one => one.marked.start <= bounds.start - 1) == 0
  prove opinions.count(one => one.marked.end >= bounds.end + 1) == 0
  prove may_start_at(span.start, annotators, members)
  prove may_end_at(span.end, annotators, members)
  prove not may_start_at(span.start - 1, annotators, members) by {
    cases span.start == bounds.start
  }

  prove not may_end_at(span.end + 1, annotators, members) by { cases span.end == bounds.end }
}

proof fn counts_alike(
  edge: Int,
  bounds: Extent,
  annotators: [Annotator],
  members: [Member],
  opinions: [Opinion],
) {
  require opinions.size == members.size
  require every at, member in members { is_opinion_of(opinions[at], bounds, annotators, member) }

  claim members.count(member => span_of(annotators, member).start <= edge)
    == opinions.count(one => one.marked.start <= edge)
  claim members.count(member => span_of(annotators, member).end >= edge)
    == opinions.count(one => one.marked.end >= edge)
  claim if bounds.start <= edge <= bounds.end {
    members.count(member => turns_down_start(edge, annotators, member))
      == opinions.count(one => edge < one.widest.start)
  }

  claim if bounds.start <= edge <= bounds.end {
    members.count(member => turns_down_end(edge, annotators, member))
      == opinions.count(one => one.widest.end < edge)
  }
}

proof fn somebody_read_it(
  text: CheckedText,
  annotators: [Annotator],
  members: [Member],
  span: Span,
) {
  require text.is_of(annotators),
    are_well_formed(text.sheets),
    Group { members }.is_from(annotators)
  require any member in members {
    span.start <= span_of(annotators, member).start and span_of(annotators, member).end <= span.end
  }

  claim any member in members { read_by(member.annotator, span, annotators) > 0 }

  prove every member in members {
    if span.start <= span_of(annotators, member).start < span.end {
      read_by(member.annotator, span, annotators) > 0
    }
  } by {
    (work, mark) = (annotators[member.annotator], mark_of(text.sheets, member))
    prove text.sheets[member.annotator].coverage.has(mark.extent.start)
    counted(span.start, span.end, mark.extent.start, position => has_reviewed(work, position))
  }
}

proof fn reads_no_less(annotator: Int, span: Span, longer: Span, annotators: [Annotator]) {
  require holds_span(longer, span)

  claim read_by(annotator, longer, annotators) >= read_by(annotator, span, annotators)
}
