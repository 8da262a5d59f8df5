import random
import ./samples { crowded_length, patchy_crowd, person_within, stretch }
import ./texts { CheckedText }

test "people who reviewed nothing nearby are left out, wherever the last place was" {
  people = List.filled_by(1000, at => person_within("{at}", 10 * at, 10 * at + 10, []))
  sheets = CheckedText.new(10_000, people).sheets
  var lookout = Lookout.new(sheets)
  for annotator in [3, 999, 500, 501, 0] {
    found = lookout.near(sheets, stretch(10 * annotator + 4, 10 * annotator + 5)).people
    expect found.has(annotator) and found.size <= few
  }
}

test "everyone who reviewed some of a place is found, in order" (seed: u32) {
  var rng = random.new(seed)
  sheets = CheckedText.new(crowded_length, patchy_crowd(edit rng, 20, 0)).sheets
  var lookout = Lookout.new(sheets)
  for _ in 0..10 {
    start = rng.below(crowded_length)
    place = stretch(start, start + rng.between(1, 4))
    found = lookout.near(sheets, place).people
    expect found.is_sorted()
    for annotator, sheet in sheets {
      if sheet.coverage.seen(place) > 0 { expect found.count(one => one == annotator) == 1 }
    }
  }
}
