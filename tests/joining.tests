// Joins near spans before scoring.

import agreement { Annotator, Cost, Distance, Span, join_near_spans }
import ../src/samples { person, person_within, skipper, span, stretch }

// What becomes of the spans of someone who reviewed everything.
fn joined(spans: [Span], distance: Distance) -> List<Span> {
  join_near_spans(300, [person("Ann", spans)], distance)[0].spans
}

fn swept_and_split() -> List<Annotator> {
  [person("Ann", [span(100, 200)]), person("Bo", [span(100, 149), span(151, 200)])]
}

test "a passage that was marked in two parts agrees with one that was swept" {
  annotators = join_near_spans(300, swept_and_split(), 2)
  expect annotators == [person("Ann", [span(100, 200)]), person("Bo", [span(100, 200)])]

  alignment = agreement.align(300, annotators)
  expect alignment.disagreement.cost == Cost {} and alignment.disputes.is_empty()
  expect alignment.combined.map(one => one.span) == [span(100, 200)]
}

test "parts that are further apart than the distance stay apart, and one is missed" {
  annotators = join_near_spans(300, swept_and_split(), 1)
  expect annotators == swept_and_split()
  expect agreement.align(300, annotators).disputes.flat_map(one => one.missed_by) == [0]
}

test "joining carries on along a chain, in whatever order it was marked" {
  spans = [span(40, 50), span(10, 20), span(23, 37), span(54, 60)]
  expect joined(spans, 3) == [span(10, 50), span(54, 60)]
  expect joined(spans, each(4, Int.max_value())) == [span(10, 60)]
}

test "a distance of 0 joins just the spans that touch or overlap" {
  spans = [span(10, 20), span(20, 30), span(25, 28), span(25, 28), span(31, 40)]
  expect joined(spans, 0) == [span(10, 30), span(31, 40)]
}

test "a span inside another doesn't shorten its reach" {
  expect joined([span(10, 100), span(20, 30), span(102, 110)], 2) == [span(10, 110)]
}

test "other labels and other people make no difference" {
  ann = person("Ann", [
    span(10, 20, "hope"),
    span(20, 22, "fear"),
    span(22, 30, "hope"),
    span(10, 30, "calm"),
  ])

  bo = person("Bo", [span(31, 40, "hope")])
  expect join_near_spans(300, [ann, bo], 2)
    == [person("Ann", [span(10, 30, "calm"), span(10, 30, "hope"), span(20, 22, "fear")]), bo]
}

test "the annotators keep their order, their names and what they reviewed" {
  zoe = person_within("Zoe", 0, 100, [span(10, 20), span(22, 30)])
  expect join_near_spans(300, [zoe, person("Al", [])], 5)
    == [person_within("Zoe", 0, 100, [span(10, 30)]), person("Al", [])]
  expect join_near_spans(300, [], 5).is_empty()
}

test "a bad text is refused with the problem that scoring gives" {
  ann = person("Ann", [span(10, 20), span(21, 30), span(25, 25)])
  expect join_near_spans(300, [ann], 5) fails :bad_span("Ann", 2)
  expect join_near_spans(300, [person("Ann", []), person("Ann", [])], 5) fails :repeated_name("Ann")
}

test "so is a bad length or region, or a span that wasn't reviewed" {
  expect join_near_spans(-1, [], 5) fails :negative_length(-1)
  expect join_near_spans(300, [person_within("Ann", 0, 301, [])], 5) fails :bad_region("Ann", 0)

  ann = person_within("Ann", 0, 25, [span(10, 20), span(21, 30), span(0, 5)])
  expect join_near_spans(300, [ann], 5) fails :unreviewed_span("Ann", 1)
}

test "spans with one start are in the order of their ends, and then of their labels' bytes" {
  expect joined([span(10, 30, "a"), span(10, 20, "b"), span(10, 20, "Z")], 0)
    == [span(10, 20, "Z"), span(10, 20, "b"), span(10, 30, "a")]
}

test "a distance can't be negative" { expect Distance.of(-1) is none and Distance.of(0) == 0 }

test "what's joined is cut at a gap in its person's review, so its parts are pieces" {
  ann = person("Ann", [span(100, 200)])
  bo = skipper(
    "Bo",
    300,
    [stretch(149, 151)],
    [span(100, 120), span(122, 149), span(151, 170), span(172, 200)],
  )
  annotators = join_near_spans(300, [ann, bo], each(2, Int.max_value()))
  expect annotators
    == [ann, skipper("Bo", 300, [stretch(149, 151)], [span(100, 149), span(151, 200)])]
  expect agreement.align(300, annotators).disputes.is_empty()
}

test "it's cut at one skipped position, wherever that lies between two spans" {
  skipped = each(20..23)
  bo = skipper("Bo", 300, [stretch(skipped, skipped + 1)], [span(10, 20), span(23, 30)])
  expect join_near_spans(300, [bo], 5)[0].spans == [span(10, skipped), span(skipped + 1, 30)]
}

test "skipped positions count toward the distance" {
  bo = skipper("Bo", 300, [stretch(21, 29)], [span(10, 20), span(30, 40)])
  expect join_near_spans(300, [bo], 9) == [bo]
  expect join_near_spans(300, [bo], 10)[0].spans == [span(10, 21), span(29, 40)]
}

test "regions that touch or overlap have no gap, and come back as they were given" {
  reviewed = [stretch(21, 300), stretch(5, 5), stretch(0, each(21, 25))]
  bo = Annotator { name: "Bo", spans: [span(10, 20), span(22, 30)], reviewed }
  expect join_near_spans(300, [bo], 2) == [Annotator { ..bo, spans: [span(10, 30)] }]
}

test "someone else's gap makes no difference" {
  spans = [span(100, 149), span(151, 200)]
  bo = skipper("Bo", 300, [stretch(149, 150)], spans)
  expect join_near_spans(300, [bo, person("Ann", spans)], 2) == [
    skipper("Bo", 300, [stretch(149, 150)], [span(100, 149), span(150, 200)]),
    person("Ann", [span(100, 200)]),
  ]
}

test "the same spans have no dispute once they're joined, if someone skipped a little between them" {
  spans = [span(10, 20), span(23, 30)]
  annotators =
    join_near_spans(300, [person("Ann", spans), skipper("Bo", 300, [stretch(21, 22)], spans)], 3)
  expect annotators.map(one => one.spans) == [[span(10, 30)], [span(10, 21), span(22, 30)]]
  expect join_near_spans(300, annotators, 3) == annotators

  alignment = agreement.align(300, annotators)
  expect alignment.disputes.is_empty()
  expect alignment.combined.map(one => one.span) == [span(10, 30)]
}

test "what they read between two gaps is filled in" {
  spans = [span(10, 20), span(26, 30)]
  bo = Annotator {
    name: "Bo",
    spans,
    reviewed: [stretch(0, 21), stretch(22, 24), stretch(25, 300)],
  }

  annotators = join_near_spans(300, [person("Ann", spans), bo], 6)
  expect annotators[1].spans == [span(10, 21), span(22, 24), span(25, 30)]
  expect join_near_spans(300, annotators, 6) == annotators
  expect agreement.align(300, annotators).disputes.is_empty()
}
