// Chooses the edges of a combined span.

import ./stretches { Extent, Stretch }
import ./studies { Mark }

// The median start and the median end. Between two middle values it takes the outer one, so that
// each edge is one that somebody chose, and doesn't fall inside a word.
pub fn typical_extent(marks: [Mark]) -> Extent {
  require not marks.is_empty()

  starts = marks.map(mark => Edge { at: -mark.extent.start, limit: -mark.region.start })
  ends = marks.map(mark => Edge { at: mark.extent.end, limit: mark.region.end })
  Stretch { start: -typical_edge(starts), end: typical_edge(ends) }
}

// A position, counted so that higher is further out, and how far its annotator was able to go.
data Edge { at: Int, limit: Int }

// Someone whose review stopped at their edge is taken to side with those who went further.
fn typical_edge(edges: [Edge]) -> Int {
  chosen = edges.filter(edge => edge.at < edge.limit).map(edge => edge.at)
  outermost = edges.map(edge => edge.at).max() else panic("there is an edge")
  upper_median(edges.map(edge => {
    if edge.at < edge.limit { return edge.at }
    further = chosen.filter(at => at > edge.at)
    if further.is_empty() { outermost } else { upper_median(further) }
  }))
}

fn upper_median(values: [Int]) -> Int { values.sorted()[values.size / 2] }
