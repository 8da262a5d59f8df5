// Adds up the pieces of one person's passages, once, however many pieces there are.

import ./markings { Mark }
import ./stretches { Coverage, length_of }

// For a label and the edge of a reviewed region, the longest run of pieces beyond the gap there.
pub type Passages { before: Map<(Size, Int), Int>, after: Map<(Size, Int), Int> }
  claim fit_before(@before) and fit_after(@after)

spec fn fit_before(runs: Map<(Size, Int), Int>) -> Bool {
  every key, run in runs { 0 <= run <= key.1 }
}

spec fn fit_after(runs: Map<(Size, Int), Int>) -> Bool {
  every key, run in runs { 0 <= run <= Int.max_value() - key.1 }
}

pub fn Passages.new(coverage: Coverage, marks: [Mark]) -> Passages {
  var before = Map<(Size, Int), Int>(), after = Map<(Size, Int), Int>()
  at_edges = marks
    .filter(mark => mark.extent.start == mark.region.start or mark.extent.end == mark.region.end)
    .sorted_by(mark => mark.extent.start)
  for Mark { label, extent, .. } in at_edges {
    invariant fit_before(before)

    resumed = coverage.gap_end(extent.end) else continue
    run = (before.get((label, extent.start)) else 0) + length_of(extent)
    before[(label, resumed)] = max(run, before.get((label, resumed)) else 0)
  }

  for Mark { label, extent, .. } in reverse at_edges {
    invariant fit_after(after)

    stopped = coverage.gap_start(extent.start) else continue
    run = (after.get((label, extent.end)) else 0) + length_of(extent)
    after[(label, stopped)] = max(run, after.get((label, stopped)) else 0)
  }

  Passages { before, after }
}

// The length of a mark and the other pieces of its passage, without the gaps.
pub fn Passages.length_around(self, mark: Mark) -> Int {
  claim never panics
  claim result >= mark.extent.end - mark.extent.start

  Mark { label, extent, .. } = mark
  (@before.get((label, extent.start)) else 0)
    + length_of(extent)
    + (@after.get((label, extent.end)) else 0)
}
