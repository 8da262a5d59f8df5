type Position = Int where 0 <= it <= 15

// The extent that includes both positions.
fn between(ends: (Position, Position)) -> Extent {
  Stretch { start: min(ends.0, ends.1), end: max(ends.0, ends.1) + 1 }
}

test "regions that overlap or touch are joined, in whatever order they come" {
  coverage = Coverage.new([between((12, 14)), between((3, 7)), between((0, 2)), between((4, 5))])
  expect coverage.regions == [between((0, 7)), between((12, 14))]
}

test "extents that only touch have nothing in common" {
  expect overlap(between((0, 4)), between((5, 9))) is none
  expect overlap(between((0, 5)), between((5, 9))) == between((5, 5))
}

test "a coverage agrees with a count of positions" (
  regions: List<(Position, Position)>,
  ends: (Position, Position),
) {
  reviewed = regions.map(between)
  extent = between(ends)
  var seen = 0
  for position in extent.start..extent.end {
    if reviewed.any(region => region.start <= position < region.end) { seen += 1 }
  }

  coverage = Coverage.new(reviewed)
  expect coverage.seen(extent) == seen
  expect (coverage.find_region(extent) is not none) == (seen == extent.end - extent.start)
}
