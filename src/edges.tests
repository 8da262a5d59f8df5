import ./annotations { Annotator }
import ./samples { person, span, stretch }
import ./texts { CheckedText }

fn firm(start: Int, end: Int) -> Opinion {
  Opinion { marked: stretch(start, end), widest: stretch(start, end) }
}

// Someone who reviewed only what they marked.
fn cut(start: Int, end: Int, bounds: Extent) -> Opinion {
  Opinion { marked: stretch(start, end), widest: bounds }
}

test "each edge is the median, so one outlier doesn't move it" {
  expect typical_extent([firm(10, 50), firm(12, 48), firm(11, 300)]) == stretch(11, 50)
}

test "a tie goes to the wider span" {
  expect typical_extent([firm(10, 50), firm(12, 55)]) == stretch(10, 55)
}

test "an edge where a review stopped doesn't shorten the span" {
  a = cut(100, 120, stretch(80, 150))
  expect typical_extent([a, a, firm(80, 150)]) == stretch(80, 150)
  b = cut(100, 120, stretch(10, 900))
  expect typical_extent([b, b, firm(90, 130), firm(80, 140), firm(10, 900)]) == stretch(80, 140)
  c = cut(100, 120, stretch(90, 130))
  expect typical_extent([c, c, cut(90, 130, stretch(90, 130))]) == stretch(90, 130)
}

test "such an edge still outvotes one that stopped short of it" {
  a = cut(100, 120, stretch(100, 120))
  expect typical_extent([a, a, firm(105, 110)]) == stretch(100, 120)
}

test "a mark that meets a gap may go on through more of its label, up to what was left out" {
  bo = Annotator {
    ..person("Bo", [span(40, 50), span(25, 30), span(60, 70), span(80, 90, "y")]),
    reviewed: [stretch(0, 30), stretch(40, 50), stretch(60, 70), stretch(80, 99)],
  }

  sheet = CheckedText.new(99, [bo]).sheets[0]
  expect opinion_of(sheet, sheet.marks[0], stretch(0, 99)).widest == stretch(25, 80)
  expect opinion_of(sheet, sheet.marks[0], stretch(35, 65)).widest == stretch(35, 65)
  expect opinion_of(sheet, sheet.marks[3], stretch(0, 99)).widest == stretch(70, 90)
}
