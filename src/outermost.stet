// Finds whether any one of many extents holds another, by bisection.

import ./stretches { Extent, is_within }

// Extents in the order of both their starts and their ends. Those that were left out to get that
// order lie inside the rest.
pub type Outermost { pub readonly extents: List<Extent> }
  claim are_in_order(@extents)

spec fn are_in_order(extents: [Extent]) -> Bool {
  every at, extent in extents {
    every earlier in 0..at {
      extents[earlier].start <= extent.start and extents[earlier].end < extent.end
    }
  }
}

pub fn Outermost.new(all: [Extent]) -> Outermost {
  claim every inner: Extent {
    is_inside_one(result.extents, inner) == is_inside_one(all, inner)
  }

  var extents = List<Extent>()
  sorted = all.sorted_by(extent => extent.start)
  for at, next in sorted {
    invariant every extent in extents { sorted[..at].has(extent) }
    invariant every earlier in 0..at { is_inside_one(extents, sorted[earlier]) }

    if next.end > (extents.last()?.end else 0) { extents.push(next) }
  }

  Outermost { extents }
}

pub fn Outermost.has_one_around(self, inner: Extent) -> Bool {
  claim result == is_inside_one(@extents, inner)

  at = @extents.partition_point(extent => extent.end < inner.end)
  at < @extents.size and @extents[at].start <= inner.start
}

pub spec fn is_inside_one(extents: [Extent], inner: Extent) -> Bool {
  any extent in extents { is_within(inner, extent) }
}
