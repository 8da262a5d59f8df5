import ./samples { person, span, stretch }

// Bo's first three spans are the pieces of one passage. The fourth has another label, and the fifth
// doesn't start where the gap ends.
fn sheets_with(spans: [Span]) -> List<Sheet> {
  bo = Annotator {
    name: "Bo",
    spans: [span(10, 20), span(22, 40), span(45, 60), span(62, 70, "y"), span(63, 70)],
    reviewed: [stretch(0, 20), stretch(22, 40), stretch(45, 60), stretch(62, 99)],
  }

  CheckedText.new(99, [bo, person("Ann", spans)]).sheets
}

// The indexes of Bo's spans that Ann bridges.
fn bridged(spans: [Span]) -> List<Size> {
  sheets = sheets_with(spans)
  found = sheets[0].marks.filter(piece => has_bridged(sheets, 1, piece))
  expect found
    == sheets[0].marks.filter(piece => sheets[1].marks.any(mark => bridges(sheets, mark, piece)))
  found.map(piece => piece.index)
}

test "a span bridges two pieces if it has their label, and a position of each" {
  expect bridged([span(0, 99)]) == [0, 1, 2]
  expect bridged([span(19, 23)]) == [0, 1]
  expect bridged([span(39, 46)]) == [1, 2]
  expect bridged([each(span(20, 23), span(19, 22), span(0, 99, "y"), span(50, 99))]).is_empty()
}

test "it takes a single span, wherever that is among the others" {
  expect bridged([span(10, 21), span(21, 40)]).is_empty()
  expect bridged([span(18, 22), span(5, 30), span(0, 8), span(20, 35)]) == [0, 1]
}

test "a passage's length is that of its pieces, without the gaps" {
  sheet = sheets_with([])[0]
  expect sheet.marks.map(mark => sheet.passages.length_around(mark)) == [43, 43, 43, 8, 7]
}

test "where several spans meet a gap, a passage goes on through the longest run" {
  bo = Annotator {
    name: "Bo",
    spans: [span(15, 20), span(10, 20), span(22, 25), span(22, 40), span(45, 50)],
    reviewed: [stretch(0, 20), stretch(22, 40), stretch(45, 99)],
  }

  sheet = CheckedText.new(99, [bo]).sheets[0]
  expect sheet.marks.map(mark => sheet.passages.length_around(mark)) == [28, 33, 13, 33, 33]
}
