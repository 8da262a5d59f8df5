// Chooses the edges of a combined span.

import ./stretches { Extent, Stretch }
import ./studies { Mark }

// The median start and the median end. Between two middle values it takes the outer one, so that
// each edge is one that somebody chose, and doesn't fall inside a word.
pub fn typical_extent(marks: [Mark]) -> Extent {
  require not marks.is_empty()

  claim any mark in marks { mark.extent.start == result.start }
  claim any mark in marks { mark.extent.end == result.end }
  claim 2 * marks.count(mark => mark.extent.start >= result.start) > marks.size
  claim 2 * marks.count(mark => mark.extent.end <= result.end) > marks.size
  claim 2 * marks.count(mark => max(result.start, mark.region.start) < mark.extent.start)
    <= marks.size
  claim 2 * marks.count(mark => mark.extent.end < min(result.end, mark.region.end)) <= marks.size

  starts = marks.map(mark => Edge { at: -mark.extent.start, limit: -mark.region.start })
  ends = marks.map(mark => Edge { at: mark.extent.end, limit: mark.region.end })
  Stretch { start: -typical_edge(starts), end: typical_edge(ends) }
}

// A position, counted so that higher is further out, and how far its annotator was able to go.
data Edge { at: Int, limit: Int }

fn typical_edge(edges: [Edge]) -> Int {
  proved require edges.size > 0

  claim any edge in edges { edge.at == result }
  claim 2 * edges.count(edge => edge.at <= result) > edges.size
  claim 2 * edges.count(edge => edge.at < min(result, edge.limit)) <= edges.size

  chosen = edges.filter(edge => edge.at < edge.limit).map(edge => edge.at)
  outermost = edges.map(edge => edge.at).max() else panic("there is an edge")
  votes = edges.map(edge => vote(edge, chosen, outermost))
  median = upper_median(votes)
  proof votes_bound_edges(edges, votes, median)
  median
}

// Someone whose review stopped at their edge is taken to side with those who went further.
fn vote(edge: Edge, chosen: [Int], outermost: Int) -> Int {
  claim if edge.at < edge.limit {
    result == edge.at
  } else {
    result == outermost or (chosen.has(result) and result > edge.at)
  }

  if edge.at < edge.limit { return edge.at }
  further = chosen.filter(at => at > edge.at)
  if further.is_empty() { outermost } else { upper_median(further) }
}

fn upper_median(values: [Int]) -> Int {
  proved require values.size > 0

  claim values.has(result)
  claim 2 * values.count(value => value <= result) > values.size
  claim 2 * values.count(value => value < result) <= values.size

  values.sorted()[values.size / 2]
}

proof fn votes_bound_edges(edges: [Edge], votes: [Int], median: Int) {
  require votes.size == edges.size
  require every at, edge in edges { votes[at] == edge.at or (edge.limit <= edge.at < votes[at]) }

  claim votes.count(value => value <= median) <= edges.count(edge => edge.at <= median)
  claim edges.count(edge => edge.at < min(median, edge.limit))
    <= votes.count(value => value < median)
}
