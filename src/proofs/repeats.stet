// Why it's enough to look at the edges that a bridge holds.

part of repeats

spec fn are_from(proposals: [Combined], text: CheckedText, annotators: [Annotator]) -> Bool {
  text.is_of(annotators) and are_sound(text.sheets) and every one in proposals {
    one.supporters.size > 0 and Group { members: one.supporters }.is_from(annotators)
  }
}

spec fn are_edges_of(edges: [Edge], proposals: [Combined], annotators: [Annotator]) -> Bool {
  (every at, edge in edges {
    edge.proposal < proposals.size
      and every earlier in 0..at { edges[earlier].position <= edge.position }
  }) and every at, one in proposals { has_edges(edges, at, one, annotators) }
}

spec fn has_edges(edges: [Edge], at: Int, one: Combined, annotators: [Annotator]) -> Bool {
  first = one.supporters.first() else return false
  span = span_of(annotators, first)
  not is_made_of_pieces(one, annotators)
    or ((any edge in edges { edge.proposal == at and edge.position == span.start })
      and any edge in edges { edge.proposal == at and edge.position == span.end - 1 })
}
