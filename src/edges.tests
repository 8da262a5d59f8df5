import ./samples { stretch }

fn mark(start: Int, end: Int, region: Extent = stretch(0, 999)) -> Mark {
  Mark { annotator: 0, index: 0, extent: stretch(start, end), region, label: 0 }
}

test "each edge is the median, so one outlier doesn't move it" {
  expect typical_extent([mark(10, 50), mark(12, 48), mark(11, 300)]) == stretch(11, 50)
}

test "a tie goes to the wider span" {
  expect typical_extent([mark(10, 50), mark(12, 55)]) == stretch(10, 55)
}

test "an edge where a review stopped doesn't shorten the span" {
  cut = mark(100, 120, stretch(100, 120))
  expect typical_extent([cut, cut, mark(80, 150)]) == stretch(80, 150)
  expect typical_extent([cut, cut, mark(90, 130), mark(80, 140), mark(10, 900)]) == stretch(80, 140)
  expect typical_extent([cut, cut, mark(90, 130, stretch(90, 130))]) == stretch(90, 130)
}

test "such an edge still outvotes one that stopped short of it" {
  cut = mark(100, 120, stretch(100, 120))
  expect typical_extent([cut, cut, mark(105, 110)]) == stretch(100, 120)
}
