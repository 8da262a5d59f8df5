// Stretches of a text or timeline, and the parts of it that one person reviewed.

// The positions from start up to, but not including, end.
pub data Stretch { start: Int, end: Int }

// A stretch that isn't empty, and has no negative position.
pub type Extent = Stretch where 0 <= it.start < it.end

pub fn length_of(extent: Extent) -> Int { extent.end - extent.start }

pub fn contains(outer: Extent, inner: Extent) -> Bool {
  outer.start <= inner.start and inner.end <= outer.end
}

// The part that two extents have in common, if there is one.
pub fn overlap(a: Extent, b: Extent) -> Extent? {
  start = max(a.start, b.start)
  end = min(a.end, b.end)
  if start < end { Stretch { start, end } } else { none }
}

// What one person reviewed, as regions in order with a gap between each two.
pub type Coverage {
  pub readonly regions: List<Extent>,
  // How many positions there are in each region and those before it.
  totals: List<Int>,
}
  claim are_in_order(@regions)
  claim are_totals_of(@totals, @regions)

spec fn are_in_order(regions: [Extent]) -> Bool {
  every at, region in regions {
    every earlier in 0..at { regions[earlier].end < region.start }
  }
}

spec fn are_totals_of(totals: [Int], regions: [Extent]) -> Bool {
  totals.size == regions.size and every at, total in totals {
    0 <= total <= regions[at].end and total == count_covered(regions, 0, regions[at].end)
  }
}

// Takes regions in any order, and joins those that overlap or touch.
pub fn Coverage.new(reviewed: [Extent]) -> Coverage {
  claim every position: Int { result.has(position) == is_covered(reviewed, position) }

  var regions = List<Extent>()
  sorted = reviewed.sorted_by(region => region.start)
  for at, next in sorted {
    invariant every region in regions {
      every later in at..sorted.size { region.start <= sorted[later].start }
    }

    invariant every position: Int {
      is_covered(regions, position) == is_covered(sorted[..at], position)
    }

    if regions.last() is some(last) and next.start <= last.end {
      regions[regions.size - 1] = Stretch { start: last.start, end: max(last.end, next.end) }
    } else {
      regions.push(next)
    }
  }

  totals = running_totals(regions)
  Coverage { regions, totals }
}

fn running_totals(regions: [Extent]) -> List<Int> {
  proved require are_in_order(regions)

  claim are_totals_of(result, regions)

  var totals = List<Int>(), total = 0
  spec var reached = 0
  for at, region in regions {
    invariant totals.size == at and reached == if at == 0 { 0 } else { regions[at - 1].end }
    invariant 0 <= total <= reached and total == count_covered(regions, 0, reached)

    proof count_on(regions, 0, reached, region.start, false)
    proof count_on(regions, 0, region.start, region.end, true)
    total += length_of(region)
    totals.push(total)
    spec reached = region.end
  }

  totals
}

// The index of the region that holds all of an extent, if one does.
pub fn Coverage.find_region(self, extent: Extent) -> Size? {
  claim if result is some(at) {
    at < @regions.size and @regions[at].start <= extent.start and extent.end <= @regions[at].end
  }

  claim (result is not none) == every position in extent.start..extent.end { @has(position) }

  at = @first_ending_after(extent.start)
  region = try @regions.get(at)
  if region.start <= extent.start and extent.end <= region.end { at } else { none }
}

// Whether any of an extent was reviewed.
pub fn Coverage.meets(self, extent: Extent) -> Bool {
  claim result == not @misses(extent)

  @regions.get(@first_ending_after(extent.start)) is some(region) and region.start < extent.end
}

// The regions that hold some of an extent.
pub fn Coverage.regions_meeting(self, extent: Extent) -> [Extent] {
  claim @are_regions_meeting(result, extent.start, extent.end)

  later = @regions[@first_ending_after(extent.start)..]
  later[..later.partition_point(region => region.start < extent.end)]
}

pub spec fn Coverage.are_regions_meeting(self, regions: [Extent], start: Int, end: Int) -> Bool {
  are_in_order(regions)
    and (every region in regions {
      @regions.has(region) and start < region.end and region.start < end
    })
    and every position in start..end { not @has(position) or is_covered(regions, position) }
}

pub fn Coverage.has_gaps(self) -> Bool {
  claim result or every start: Int {
    every end: Int { not @has_gap(start, end) }
  }

  @regions.size > 1
}

// Where the review goes on, if a gap between two regions starts at a position.
pub fn Coverage.gap_end(self, start: Int) -> Int? {
  claim every end: Int { (result == end) == @has_gap(start, end) }

  at = @first_ending_after(start)
  if 0 < at < @regions.size and @regions[at - 1].end == start { @regions[at].start } else { none }
}

// Where it broke off, if such a gap ends at a position.
pub fn Coverage.gap_start(self, end: Int) -> Int? {
  claim every start: Int { (result == start) == @has_gap(start, end) }

  at = @first_ending_after(end)
  if 0 < at < @regions.size and @regions[at].start == end { @regions[at - 1].end } else { none }
}

pub spec fn Coverage.has_gap(self, start: Int, end: Int) -> Bool {
  start < end
    and @has(start - 1)
    and @has(end)
    and every position in start..end { not @has(position) }
}

// How many of an extent's positions were reviewed.
pub fn Coverage.seen(self, extent: Extent) -> Int {
  claim result == @count_between(extent.start, extent.end)
  claim 0 <= result <= extent.end - extent.start
  claim if @misses(extent) { result == 0 }

  @seen_before(extent.end) - @seen_before(extent.start)
}

fn Coverage.seen_before(self, position: Int) -> Int {
  proved require position >= 0

  claim 0 <= result <= position and result == @count_between(0, position)

  at = @first_ending_after(position)
  passed = if at == 0 { 0 } else { @totals[at - 1] }
  start = min(@regions.get(at)?.start else position, position)
  proof count_on(@regions, 0, if at == 0 { 0 } else { @regions[at - 1].end }, start, false)
  proof count_on(@regions, 0, start, position, true)
  passed + (position - start)
}

pub spec fn Coverage.count_between(self, start: Int, end: Int) -> Int {
  range_list(start, end).count(position => @has(position))
}

spec fn count_covered(regions: [Extent], start: Int, end: Int) -> Int {
  range_list(start, end).count(position => is_covered(regions, position))
}

// Extends a count over positions that were all reviewed, or all not.
proof fn count_on(regions: [Extent], start: Int, from: Int, to: Int, is_reviewed: Bool) {
  require start <= from <= to,
    every position in from..to { is_covered(regions, position) == is_reviewed }

  claim count_covered(regions, start, to)
    == count_covered(regions, start, from) + if is_reviewed { to - from } else { 0 }
}

// A position that passes a test is in the count of those that do.
pub proof fn counted(start: Int, end: Int, position: Int, counts: fn(Int) -> Bool) {
  claim if start <= position < end and counts(position) { range_list(start, end).count(counts) > 0 }
}

pub spec fn holds(stretch: Stretch, position: Int) -> Bool {
  stretch.start <= position < stretch.end
}

pub spec fn is_within(inner: Stretch, outer: Stretch) -> Bool {
  outer.start <= inner.start and inner.end <= outer.end
}

pub spec fn is_covered(regions: [Stretch], position: Int) -> Bool {
  any region in regions { holds(region, position) }
}

// A region goes as far as the review did.
pub proof fn region_is_whole(coverage: Coverage, region: Extent) {
  require coverage.regions.has(region)

  claim not coverage.has(region.start - 1) and not coverage.has(region.end)
  claim every position in region.start..region.end { coverage.has(position) }
}

pub spec fn Coverage.has(self, position: Int) -> Bool { is_covered(@regions, position) }

// Whether none of an extent was reviewed.
pub spec fn Coverage.misses(self, extent: Extent) -> Bool {
  every region in @regions { is_apart(region, extent) }
}

pub spec fn is_apart(a: Stretch, b: Stretch) -> Bool { a.end <= b.start or b.end <= a.start }

fn Coverage.first_ending_after(self, position: Int) -> Size {
  claim result <= @regions.size
  claim every at, region in @regions { (region.end <= position) == (at < result) }

  @regions.partition_point(region => region.end <= position)
}
