import random
import ./samples { clusters_of, crowd, gain_of, highest_gain, person, span }
import ./turns

const plenty = 1_000_000

test "no grouping gains more" (seed: u32) {
  var rng = random.new(seed)
  (people, most_spans) = [(3, 3), (4, 2), (7, 1)][rng.below(3)]
  for cluster in clusters_of(crowd(edit rng, people, most_spans)) {
    group_of = best_grouping(cluster, plenty) else panic("a small cluster is too hard")
    expect gain_of(cluster, group_of) == highest_gain(cluster)
  }
}

// Matching is exact for two annotators, and shares nothing with this search.
test "a long chain, which has to lend each bit many times, comes out as it does by matching" {
  var rng = random.new(each(1..=3))
  [cluster] = clusters_of(["Ann", "Bo"].map(name => {
    person(
      name,
      List.filled_by(200, at => span(10 * at + rng.below(8), 10 * at + 15 + rng.below(8))),
    )
  })) else panic("the spans form one chain")

  group_of = best_grouping(cluster, plenty) else panic("a chain is too hard")
  expect gain_of(cluster, group_of) == gain_of(cluster, turns.group_by_turns(cluster))
}

test "it gives up when it runs out of steps" {
  cluster = clusters_of(["Ann", "Bo", "Cy"].map(name => person(name, [span(0, 9); 3])))[0]
  expect best_grouping(cluster, 1) is none
  expect best_grouping(cluster, 100) is not none
}

test "it gives up when more than 64 marks are wanted at once" {
  count = each(64, 65)
  cluster =
    clusters_of([person("Ann", [span(0, 9)]), person("Bo", List.filled(count, span(0, 10)))])[0]
  expect (best_grouping(cluster, plenty) is none) == (count == 65)
}

test "a search that's said to be hopeless does run out of steps" (seed: u32) {
  var rng = random.new(seed)
  for cluster in clusters_of(crowd(edit rng, rng.between(3, 14), 2)) {
    quick = turns.group_by_turns(cluster)
    for effort in [0, 1, 4, 15, 60, 250] {
      if is_hopeless(cluster, quick, effort) { expect best_grouping(cluster, effort) is none }
    }
  }
}

test "ten people on one passage are within the default effort, and eleven are known not to be" {
  count = each(10, 11)
  [cluster] = clusters_of(List.filled_by(count, at => person("{at}", [span(at, 100)])))
    else panic("the spans all overlap")
  expect is_hopeless(cluster, turns.group_by_turns(cluster), 2000) == (count == 11)
  expect (best_grouping(cluster, 2000) is none) == (count == 11)
}
