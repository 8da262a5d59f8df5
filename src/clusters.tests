import random
import ./samples { crowd, crowded_length, even_weights, person, span }
import ./texts { CheckedText }

test "spans are in one cluster only if a chain of worthwhile pairs connects them" {
  ann = person("Ann", [span(50, 60), span(0, 10), span(10, 20)])
  bo = person("Bo", [span(5, 15), span(90, 99)])
  clusters = find_clusters(CheckedText.new(99, [ann, bo]).sheets, even_weights)
  expect clusters.map(cluster => cluster.marks.map(mark => mark.extent.start))
    == [[0, 5, 10], [50], [90]]
  expect clusters[0].gain(0, 1) == 1_750_000 * gain_scale
  expect clusters[0].gain(0, 2) is none
  expect clusters[0].gain_of_joining(1, [2]) == 1_750_000 * gain_scale
}

test "the sweep finds what comparing every two marks would" (seed: u32) {
  var rng = random.new(seed)
  sheets = CheckedText.new(crowded_length, crowd(edit rng, 3, 6)).sheets
  weights = Weights { boundary: [1, 7, 50, 99, 100, 400][rng.below(6)], label: 50 }
  clusters = find_clusters(sheets, weights)
  expect clusters.sum(cluster => cluster.marks.size) == sheets.sum(sheet => sheet.marks.size)
  for cluster in clusters {
    for at, a in cluster.marks {
      for b in sheets.flat_map(sheet => sheet.marks) {
        gain = plain_gain(sheets, weights, a, b)
        match cluster.marks.find(b) {
          some(other) => expect cluster.gain(at, other) == gain
          none => expect gain is none or gain == 0
        }
      }
    }
  }
}

fn plain_gain(sheets: [Sheet], weights: Weights, a: Mark, b: Mark) -> Int? {
  if a.annotator == b.annotator { return none }
  pair_gain(sheets, weights, a, b)
}
