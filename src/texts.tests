import ./samples { person, person_within, span, stretch }

test "each span becomes a mark, with its label's number and the region that it's in" {
  ann = Annotator {
    name: "Ann",
    spans: [span(60, 70, "hope"), span(5, 15, "fear")],
    reviewed: [stretch(50, 100), stretch(10, 20), stretch(30, 30), stretch(0, 10)],
  }

  text = CheckedText.new(100, [person("Bo", [span(0, 100, "hope")]), ann])
  expect text.labels == ["fear", "hope"]
  expect text.sheets[0].marks[0].region == stretch(0, 100)
  expect text.sheets[1].marks == [
    Mark { annotator: 1, index: 0, extent: stretch(60, 70), region: stretch(50, 100), label: 1 },
    Mark { annotator: 1, index: 1, extent: stretch(5, 15), region: stretch(0, 20), label: 0 },
  ]
}

test "a span that's empty, backward or out of bounds is refused" {
  bad = each(span(5, 5), span(6, 5), span(-1, 5), span(5, 101), span(Int.min_value(), 1))
  expect CheckedText.new(100, [person("Ann", [span(0, 1), bad])]) fails :bad_span("Ann", 1)
}

test "a region that's backward or out of bounds is refused" {
  (start, end) = each((6, 5), (-1, 5), (5, 101))
  expect CheckedText.new(100, [person_within("Ann", start, end, [])]) fails :bad_region("Ann", 0)
}

test "a span where its own annotator never looked is refused" {
  outside = each(span(0, 5), span(9, 15), span(15, 21))
  expect CheckedText.new(100, [person_within("Ann", 10, 20, [outside])]) fails :unreviewed_span(
    "Ann",
    0,
  )
}

test "a negative length or a repeated name is refused" {
  expect CheckedText.new(-1, []) fails :negative_length(-1)
  expect CheckedText.new(9, [person("Ann", []), person("Ann", [])]) fails :repeated_name("Ann")
}

test "an empty text is accepted" {
  expect CheckedText.new(0, [person("Ann", [])]).sheets[0].coverage.regions.is_empty()
}
