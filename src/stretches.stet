// Stretches of a text or timeline, and the parts of it that one person reviewed.

// The positions from start up to, but not including, end.
pub data Stretch { start: Int, end: Int }

// A stretch that is known to be sound: it isn't empty, and has no negative position.
pub type Extent = Stretch where 0 <= it.start < it.end

pub fn length_of(extent: Extent) -> Int { extent.end - extent.start }

// The part that two extents have in common, if there is one.
pub fn overlap(a: Extent, b: Extent) -> Extent? {
  start = max(a.start, b.start)
  end = min(a.end, b.end)
  if start < end { Stretch { start, end } } else { none }
}

// What one person reviewed, as regions in order with a gap between each two.
pub type Coverage { pub readonly regions: List<Extent> }
  claim are_in_order(@regions)

spec fn are_in_order(regions: [Extent]) -> Bool {
  every at, region in regions {
    every earlier in 0..at { regions[earlier].end < region.start }
  }
}

// Takes regions in any order, and joins those that overlap or touch.
pub fn Coverage.new(reviewed: [Extent]) -> Coverage {
  claim every place: Extent {
    if (every region in reviewed { is_apart(region, place) }) { result.misses(place) }
  }

  claim every position: Int { result.has(position) == is_covered(reviewed, position) }

  var regions = List<Extent>()
  sorted = reviewed.sorted_by(region => region.start)
  for at, next in sorted {
    invariant every region in regions {
      every later in at..sorted.size { region.start <= sorted[later].start }
    }

    invariant every position: Int {
      is_covered(regions, position) == is_covered(sorted[..at], position)
    }

    if regions.last() is some(last) and next.start <= last.end {
      regions[regions.size - 1] = Stretch { start: last.start, end: max(last.end, next.end) }
    } else {
      regions.push(next)
    }
  }

  Coverage { regions }
}

// The index of the region that holds all of an extent, if one does.
pub fn Coverage.find_region(self, extent: Extent) -> Size? {
  claim if result is some(at) {
    at < @regions.size and @regions[at].start <= extent.start and extent.end <= @regions[at].end
  }

  claim (result is not none) == every position in extent.start..extent.end { @has(position) }

  at = @first_ending_after(extent.start)
  region = try @regions.get(at)
  if region.start <= extent.start and extent.end <= region.end { at } else { none }
}

// Whether any of an extent was reviewed.
pub fn Coverage.meets(self, extent: Extent) -> Bool {
  claim result == not @misses(extent)

  @regions.get(@first_ending_after(extent.start)) is some(region) and region.start < extent.end
}

// How many of an extent's positions were reviewed.
pub fn Coverage.seen(self, extent: Extent) -> Int {
  claim result == @count_between(extent.start, extent.end)
  claim 0 <= result <= extent.end - extent.start
  claim if @misses(extent) { result == 0 }

  var total = 0
  spec var reached = extent.start
  for at in @first_ending_after(extent.start)..@regions.size {
    invariant total == @count_between(extent.start, reached)
    invariant every earlier in 0..at { min(@regions[earlier].end, extent.end) <= reached }

    part = overlap(@regions[at], extent) else break
    proof count_on(self, extent.start, reached, part.start, false)
    proof count_on(self, extent.start, part.start, part.end, true)
    total += length_of(part)
    spec reached = part.end
  }

  proof count_on(self, extent.start, reached, extent.end, false)
  total
}

pub spec fn Coverage.count_between(self, start: Int, end: Int) -> Int {
  range_list(start, end).count(position => @has(position))
}

// Extends a count over positions that were all reviewed, or all not.
proof fn count_on(coverage: Coverage, start: Int, from: Int, to: Int, is_reviewed: Bool) {
  require start <= from <= to, every position in from..to { coverage.has(position) == is_reviewed }

  claim coverage.count_between(start, to)
    == coverage.count_between(start, from) + if is_reviewed { to - from } else { 0 }
}

// A position that passes a test is in the count of those that do.
pub proof fn counted(start: Int, end: Int, position: Int, counts: fn(Int) -> Bool) {
  claim if start <= position < end and counts(position) { range_list(start, end).count(counts) > 0 }

  if start <= position < end { prove range_list(start, end)[position - start] == position }
}

pub spec fn holds(stretch: Stretch, position: Int) -> Bool {
  stretch.start <= position < stretch.end
}

pub spec fn is_within(inner: Stretch, outer: Stretch) -> Bool {
  outer.start <= inner.start and inner.end <= outer.end
}

pub spec fn is_covered(regions: [Stretch], position: Int) -> Bool {
  any region in regions { holds(region, position) }
}

// A region goes as far as the review did.
pub proof fn region_is_whole(coverage: Coverage, region: Extent) {
  require coverage.regions.has(region)

  claim not coverage.has(region.start - 1) and not coverage.has(region.end)
  claim every position in region.start..region.end { coverage.has(position) }
}

pub spec fn Coverage.has(self, position: Int) -> Bool { is_covered(@regions, position) }

// Whether none of an extent was reviewed.
pub spec fn Coverage.misses(self, extent: Extent) -> Bool {
  every region in @regions { is_apart(region, extent) }
}

pub spec fn is_apart(a: Stretch, b: Stretch) -> Bool { a.end <= b.start or b.end <= a.start }

fn Coverage.first_ending_after(self, position: Int) -> Size {
  claim result <= @regions.size
  claim every at, region in @regions { (region.end <= position) == (at < result) }

  @regions.partition_point(region => region.end <= position)
}
