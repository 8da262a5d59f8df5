// Stretches of a text or timeline, and the parts of it that one person reviewed.

// The positions from start up to, but not including, end.
pub data Stretch { start: Int, end: Int }

// A stretch that is known to be sound: it isn't empty, and has no negative position.
pub type Extent = Stretch where 0 <= it.start < it.end

pub fn length_of(extent: Extent) -> Int { extent.end - extent.start }

// The part that two extents have in common, if there is one.
pub fn overlap(a: Extent, b: Extent) -> Extent? {
  start = max(a.start, b.start)
  end = min(a.end, b.end)
  if start < end { Stretch { start, end } } else { none }
}

// What one person reviewed, as regions in order with a gap between each two.
pub type Coverage { pub readonly regions: List<Extent> }

// Takes regions in any order, and joins those that overlap or touch.
pub fn Coverage.new(reviewed: [Extent]) -> Coverage {
  claim every place: Extent {
    if (every region in reviewed { is_apart(region, place) }) { result.misses(place) }
  }

  var regions = List<Extent>()
  for next in reviewed.sorted_by(region => region.start) {
    if regions.last() is some(last) and next.start <= last.end {
      regions[regions.size - 1] = Stretch { start: last.start, end: max(last.end, next.end) }
    } else {
      regions.push(next)
    }
  }

  Coverage { regions }
}

// The index of the region that holds all of an extent, if one does.
pub fn Coverage.find_region(self, extent: Extent) -> Size? {
  claim if result is some(at) {
    at < @regions.size and @regions[at].start <= extent.start and extent.end <= @regions[at].end
  }

  at = @first_ending_after(extent.start)
  region = try @regions.get(at)
  if region.start <= extent.start and extent.end <= region.end { at } else { none }
}

// How many of an extent's positions were reviewed.
pub fn Coverage.seen(self, extent: Extent) -> Int {
  claim result >= 0
  claim if @misses(extent) { result == 0 }

  var total = 0
  for region in @regions[@first_ending_after(extent.start)..] {
    total += length_of(overlap(region, extent) else break)
  }

  total
}

// Whether none of an extent was reviewed.
pub spec fn Coverage.misses(self, extent: Extent) -> Bool {
  every region in @regions { is_apart(region, extent) }
}

pub spec fn is_apart(a: Stretch, b: Stretch) -> Bool { a.end <= b.start or b.end <= a.start }

fn Coverage.first_ending_after(self, position: Int) -> Size {
  @regions.partition_point(region => region.end <= position)
}
