import random
import ./annotations { Annotator, Span }
import ./samples { crowd, crowded_length, person, person_within, span, stretch }
import ./stretches { length_of }
import ./texts { CheckedText }

// Where one person's spans start in a text of 100, once these numbers have been drawn for them, and
// the limit of each.
fn landings(spans: [Span], numbers: [Int], length: Int = 100) -> (List<Int>, List<Int>) {
  var limits = List<Int>()
  moved = shifted(
    CheckedText.new(length, [person("Ann", spans), person("Bo", [])]).sheets,
    limit => {
      limits.push(limit)
      numbers[limits.size - 1]
    },
  )

  (moved[0].marks.map(mark => mark.extent.start), limits)
}

test "spans go round the wheel together, if its end cuts none of them" {
  spans = [span(50, 60), span(55, 58, "y"), span(0, 10)]
  expect landings(spans, [0]) == ([50, 55, 0], [100])
  expect landings(spans, [40]) == ([90, 95, 40], [100])
  expect landings(spans, [50]) == ([0, 5, 50], [100])
  expect landings(spans, [70]) == ([20, 25, 70], [100])
}

test "a short span that it would cut stays whole, on the side that has more of it" {
  expect landings([span(140, 150)], [55], 200) == ([190], [200])
  expect landings([span(140, 150)], [56], 200) == ([0], [200])
}

test "unless the spans are long enough to fill the text" {
  spans = List.filled_by(50, at => span(2 * at, 2 * at + 2, "{at % 2}"))
  expect landings(spans[1..], [1]).1 == [100]
  expect landings(spans, [1, 0, 0]).1 == [100, 50, 1]
}

test "a longer span that it would cut goes to any place where it fits" {
  expect landings([span(140, 150)], [55, 0, 7], 199).0 == [7]

  start = each(0, 17, 90)
  expect landings([span(50, 60)], [each(41, 49), 0, start]) == ([start], [100, 1, 91])
}

test "the row that it's in is split, and the blank or overlap there goes between the swapped parts" {
  row = [span(10, 30), span(35, 60), span(58, 70)]
  expect landings(row, [45, 0, 40]) == ([40, 65, 88], [100, 3, 41])
  expect landings(row, [45, 1, 0]).0 == [40, 0, 23]
  expect landings(row, [45, 2, 0]).0 == [10, 35, 0]
}

test "a span inside another then goes round in that one, and one with the same edges stays with it" {
  spans = [span(20, 80), span(30, 40, "y"), span(20, 80, "z")]
  expect landings(spans, [50, 0, 5, 50]) == ([5, 5, 5], [100, 1, 41, 60])
}

test "a label that fills the text goes round by itself" {
  spans = [span(0, 30), span(30, 100), span(25, 35, "y")]
  expect landings(spans, [5, 70]) == ([70, 0, 30], [100, 100])
}

test "inner wheels are drawn for before the next wheel, from the last nest to the first" {
  nested = [span(0, 30), span(5, 10), span(40, 80), span(45, 50)]
  expect landings(nested + [span(0, 100, "y")], [50, 0, 0, 0, 0, 0]).1 == [100, 2, 21, 40, 30, 100]
}

test "the longest wheel doesn't overflow" {
  top = Int.max_value()
  expect landings([span(top - 9, top)], [top - 1], top).0 == [top - 10]

  spans = [span(9, top), span(0, 1)]
  expect landings(spans, [top - 1], top).0 == [8, top - 1]
  expect landings(spans, [1, 1, 0], top) == ([0, top - 1], [top, 2, 1])
  expect landings(spans[..1], [1, 0, 9], top) == ([9], [top, 1, 10])
}

test "each person gets one number for each stretch that someone else reviewed too" {
  ann = person("Ann", [span(60, 65), span(0, 5), span(10, 15), span(18, 25), span(30, 35)])
  bo = Annotator { name: "Bo", spans: [span(50, 55)], reviewed: [stretch(0, 20), stretch(50, 80)] }
  var limits = List<Int>()
  moved = shifted(CheckedText.new(100, [ann, bo]).sheets, limit => {
    limits.push(limit)
    limits.size
  })

  expect limits == [20, 30, 30]
  expect moved.map(sheet => sheet.marks.map(mark => mark.extent.start))
    == [[62, 1, 11, 18, 30], [53]]
}

test "a number that isn't below its limit is refused" {
  sheets =
    CheckedText.new(100, [person("Ann", [span(0, 5)]), person_within("Bo", 0, 20, [])]).sheets
  expect shifted(sheets, _ => 20) fails :bad_random_number(20, 20)
  expect shifted(sheets, _ => -1) fails :bad_random_number(-1, 20)
  expect landings([span(50, 60)], [45, 1]) fails :bad_random_number(1, 1)
  expect landings([span(50, 60)], [45, 0, 91]) fails :bad_random_number(91, 91)
}

test "a mark keeps its length and label, and stays in what its annotator reviewed" (seed: u32) {
  var rng = random.new(seed)
  sheets = CheckedText.new(crowded_length, crowd(edit rng, 3, 5)).sheets
  for at, sheet in shifted(sheets, limit => rng.below(limit)) {
    expect sheet.marks.size == sheets[at].marks.size
    for index, mark in sheet.marks {
      before = sheets[at].marks[index]
      expect Mark { ..mark, extent: before.extent } == before
      expect sheet.coverage.seen(mark.extent) == length_of(mark.extent) == length_of(before.extent)
    }
  }
}
