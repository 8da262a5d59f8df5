import random
import ./samples { crowd, crowded_length, person, person_within, span, stretch }
import ./studies { Annotator, Study }

test "an extent goes round the wheel, and stays whole at its end" {
  wheel = stretch(100, 200)
  expect turned(stretch(150, 160), wheel, 0) == stretch(150, 160)
  expect turned(stretch(150, 160), wheel, 30) == stretch(180, 190)
  expect turned(stretch(150, 160), wheel, 45) == stretch(190, 200)
  expect turned(stretch(150, 160), wheel, 46) == stretch(100, 110)
  expect turned(stretch(150, 160), wheel, 70) == stretch(120, 130)
  expect turned(wheel, wheel, each(1, 50, 99)) == wheel
}

test "the longest wheel doesn't overflow" {
  top = Int.max_value()
  expect turned(stretch(top - 9, top), stretch(0, top), top - 1) == stretch(top - 10, top - 1)
}

test "each person gets one number for each stretch that someone else reviewed too" {
  ann = person("Ann", [span(60, 65), span(0, 5), span(10, 15), span(18, 25), span(30, 35)])
  bo = Annotator { name: "Bo", spans: [span(50, 55)], reviewed: [stretch(0, 20), stretch(50, 80)] }
  var limits = List<Int>()
  moved = shifted(Study.new(100, [ann, bo]).sheets, limit => {
    limits.push(limit)
    limits.size
  })

  expect limits == [20, 30, 30]
  expect moved.map(sheet => sheet.marks.map(mark => mark.extent.start))
    == [[62, 1, 11, 18, 30], [53]]
}

test "a number that isn't below its limit is refused" {
  sheets = Study.new(100, [person("Ann", [span(0, 5)]), person_within("Bo", 0, 20, [])]).sheets
  expect shifted(sheets, _ => 20) fails :bad_random_number(20, 20)
  expect shifted(sheets, _ => -1) fails :bad_random_number(-1, 20)
}

test "a mark keeps its length and label, and stays in what its annotator reviewed" (seed: u32) {
  var rng = random.new(seed)
  sheets = Study.new(crowded_length, crowd(edit rng, 3, 5)).sheets
  for at, sheet in shifted(sheets, limit => rng.below(limit)) {
    expect sheet.marks.size == sheets[at].marks.size
    for index, mark in sheet.marks {
      before = sheets[at].marks[index]
      expect Mark { ..mark, extent: before.extent } == before
      expect sheet.coverage.seen(mark.extent) == length_of(mark.extent) == length_of(before.extent)
    }
  }
}
