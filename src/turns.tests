import random
import ./samples { clusters_of, crowd, gain_of, highest_gain, person, span }

test "a span passes over its nearest match if that lets both of its neighbors be paired" {
  ann = person("Ann", [span(0, 10), span(6, 16)])
  bo = person("Bo", [span(5, 15), span(16, 26)])
  [first, second, third, fourth] = group_by_turns(clusters_of([ann, bo])[0]) else panic("4 marks")
  expect first == second and third == fourth and first != third
}

test "two annotators get the best grouping there is" (seed: u32) {
  var rng = random.new(seed)
  for cluster in clusters_of(crowd(edit rng, 2, 4)) {
    expect gain_of(cluster, group_by_turns(cluster)) == highest_gain(cluster)
  }
}

test "with more annotators, no mark would do better in another group, or alone" (seed: u32) {
  var rng = random.new(seed)
  for cluster in clusters_of(crowd(edit rng, 5, 3)) {
    quick = group_by_turns(cluster)
    for group_of in [quick, with_merges(cluster, quick)] {
      gain = gain_of(cluster, group_of) else panic("a group has marks that mustn't be together")
      unused = (group_of.max() else 0) + 1
      for mark in 0..group_of.size {
        for group in group_of + [unused] {
          var moved = copy group_of
          moved[mark] = group
          expect (gain_of(cluster, moved) else 0) <= gain
        }
      }
    }
  }
}

test "a merge always gains, so the search ends" (seed: u32) {
  var rng = random.new(seed)
  for cluster in clusters_of(crowd(edit rng, 12, 3)) {
    quick = group_by_turns(cluster)
    var better = Grouping.new(quick)
    if not better.merge_groups(cluster) { continue }
    expect (gain_of(cluster, better.group_of) else -1)
      > (gain_of(cluster, quick) else panic("it's allowed"))
  }
}
