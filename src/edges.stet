// Chooses the edges of a combined span.

import ./markings { Mark, Sheet }
import ./stretches { Extent, Stretch, is_within }

// What someone marked, and the widest extent that they might have meant. The two differ only on a
// side where the mark meets a gap in their review.
pub data Opinion { marked: Extent, widest: Extent }

// Where a mark meets a gap, it may go on up to the next position that its annotator left out.
pub fn opinion_of(sheet: Sheet, mark: Mark, bounds: Extent) -> Opinion {
  proved require is_within(mark.extent, bounds)

  claim result.is_of(sheet, mark, bounds)

  Stretch { start, end } = mark.extent
  widest = Stretch {
    start: if mark.region.start < start {
      start
    } else {
      go_back(sheet, mark.label, start, bounds.start)
    },
    end: if end < mark.region.end { end } else { go_on(sheet, mark.label, end, bounds.end) },
  }

  Opinion { marked: mark.extent, widest }
}

pub spec fn Opinion.is_of(self, sheet: Sheet, mark: Mark, bounds: Extent) -> Bool {
  Stretch { start, end } = mark.extent
  @marked == mark.extent
    and is_within(@marked, @widest)
    and is_within(@widest, bounds)
    and (every edge in bounds.start..start {
      (edge < @widest.start)
        == (mark.region.start < start or sheet.leaves_out_any(mark.label, edge, start))
    })
    and every edge in end + 1..=bounds.end {
      (@widest.end < edge) == (end < mark.region.end or sheet.leaves_out_any(mark.label, end, edge))
    }
}

// How far a start can move toward a limit without taking in a position that was left out.
fn go_back(sheet: Sheet, label: Size, start: Int, limit: Int) -> Int {
  proved require 0 <= limit <= start

  claim limit <= result <= start and not sheet.leaves_out_any(label, result, start)
  claim result == limit or sheet.leaves_out_any(label, result - 1, start)

  var near = start, far = limit
  while far < near {
    invariant limit <= far <= near <= start and not sheet.leaves_out_any(label, near, start)

    // The answer stays between near, which is clear, and far, beyond which nothing is.
    invariant far == limit or sheet.leaves_out_any(label, far - 1, start)
    decreases near - far

    middle = far + (near - far) / 2
    if sheet.left_out(label, Stretch { start: middle, end: start }) == 0 {
      near = middle
    } else {
      far = middle + 1
    }
  }

  near
}

// The same for an end.
fn go_on(sheet: Sheet, label: Size, end: Int, limit: Int) -> Int {
  proved require 0 <= end <= limit

  claim end <= result <= limit and not sheet.leaves_out_any(label, end, result)
  claim result == limit or sheet.leaves_out_any(label, end, result + 1)

  var near = end, far = limit
  while near < far {
    invariant end <= near <= far <= limit and not sheet.leaves_out_any(label, end, near)
    invariant far == limit or sheet.leaves_out_any(label, end, far + 1)
    decreases far - near

    middle = far - (far - near) / 2
    if sheet.left_out(label, Stretch { start: end, end: middle }) == 0 {
      near = middle
    } else {
      far = middle - 1
    }
  }

  near
}

// The median start and the median end. Everyone has two votes, for what they marked and the widest
// that they might have meant. Between those, the votes cancel out.
pub fn typical_extent(opinions: [Opinion]) -> Extent {
  proved require opinions.size > 0, every one in opinions { is_within(one.marked, one.widest) }

  claim any one in opinions { one.widest.start <= result.start }
  claim any one in opinions { result.end <= one.widest.end }
  claim any one in opinions { is_within(one.marked, result) }
  claim is_typical(result, opinions)

  starts = opinions.map(one => Edge { at: -one.marked.start, limit: -one.widest.start })
  ends = opinions.map(one => Edge { at: one.marked.end, limit: one.widest.end })
  (start, end) = (-typical_edge(starts), typical_edge(ends))

  // An importer's proof, which has fewer facts to go on, needs these steps (slow/importer.sh).
  proof starts_count_alike(opinions, starts, start)
  proof ends_count_alike(opinions, ends, end)

  // Most start no earlier, and most end no later, so somebody's span lies between the two.
  prove 2 * opinions.count(one => one.marked.start >= start) > opinions.size
  prove 2 * opinions.count(one => one.marked.end <= end) > opinions.size
  proof counts_overlap(opinions, one => one.marked.start >= start, one => one.marked.end <= end)
  prove 0 <= start < end
  Stretch { start, end }
}

// Whether as many went as far as each edge as turned it down, and fewer one position further out.
pub spec fn is_typical(extent: Stretch, opinions: [Opinion]) -> Bool {
  Stretch { start, end } = extent
  opinions.count(one => one.marked.start <= start)
      >= opinions.count(one => start < one.widest.start)
    and opinions.count(one => one.marked.start <= start - 1)
      < opinions.count(one => start - 1 < one.widest.start)
    and opinions.count(one => one.marked.end >= end) >= opinions.count(one => one.widest.end < end)
    and opinions.count(one => one.marked.end >= end + 1)
      < opinions.count(one => one.widest.end < end + 1)
}

// A position, counted so that higher is further out, and how far out it might have been meant.
data Edge { at: Int, limit: Int }

// Of the two middle votes it takes the outer one, so that a tie goes to the wider span.
fn typical_edge(edges: [Edge]) -> Int {
  proved require edges.size > 0, every edge in edges { edge.at <= edge.limit }

  claim any edge in edges { edge.at == result or edge.limit == result }
  claim 2 * edges.count(edge => edge.at <= result) > edges.size
  claim edges.count(edge => edge.at >= result) >= edges.count(edge => edge.limit < result)
  claim edges.count(edge => edge.at > result) < edges.count(edge => edge.limit <= result)

  votes = edges.map(edge => edge.at) + edges.map(edge => edge.limit)
  median = upper_median(votes)
  proof votes_add_up(edges, votes, median)
  median
}

fn upper_median(values: [Int]) -> Int {
  proved require values.size > 0

  claim values.has(result)
  claim 2 * values.count(value => value <= result) > values.size
  claim 2 * values.count(value => value < result) <= values.size

  values.sorted()[values.size / 2]
}

proof fn votes_add_up(edges: [Edge], votes: [Int], median: Int) {
  require votes == edges.map(edge => edge.at) + edges.map(edge => edge.limit)
  require every edge in edges { edge.at <= edge.limit }

  claim votes.count(value => value <= median)
    == edges.count(edge => edge.at <= median) + edges.count(edge => edge.limit <= median)
  claim votes.count(value => value < median)
    == edges.count(edge => edge.at < median) + edges.count(edge => edge.limit < median)
  claim edges.count(edge => edge.at < median) + edges.count(edge => edge.at >= median) == edges.size
  claim edges.count(edge => edge.at <= median) + edges.count(edge => edge.at > median) == edges.size
  claim edges.count(edge => edge.limit <= median) <= edges.count(edge => edge.at <= median)
}

proof fn starts_count_alike(opinions: [Opinion], edges: [Edge], start: Int) {
  require edges.size == opinions.size
  require every at, one in opinions {
    edges[at].at == -one.marked.start and edges[at].limit == -one.widest.start
  }

  claim edges.count(edge => edge.at <= -start) == opinions.count(one => one.marked.start >= start)
  claim edges.count(edge => edge.at >= -start) == opinions.count(one => one.marked.start <= start)
  claim edges.count(edge => edge.at > -start)
    == opinions.count(one => one.marked.start <= start - 1)
  claim edges.count(edge => edge.limit < -start) == opinions.count(one => start < one.widest.start)
  claim edges.count(edge => edge.limit <= -start)
    == opinions.count(one => start - 1 < one.widest.start)
}

proof fn ends_count_alike(opinions: [Opinion], edges: [Edge], end: Int) {
  require edges.size == opinions.size
  require every at, one in opinions {
    edges[at].at == one.marked.end and edges[at].limit == one.widest.end
  }

  claim edges.count(edge => edge.at <= end) == opinions.count(one => one.marked.end <= end)
  claim edges.count(edge => edge.at >= end) == opinions.count(one => one.marked.end >= end)
  claim edges.count(edge => edge.at > end) == opinions.count(one => one.marked.end >= end + 1)
  claim edges.count(edge => edge.limit < end) == opinions.count(one => one.widest.end < end)
  claim edges.count(edge => edge.limit <= end) == opinions.count(one => one.widest.end < end + 1)
}
