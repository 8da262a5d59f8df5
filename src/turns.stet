// A quick way to group a cluster, for any number of annotators. They take turns to pull out all
// their marks and match them to the groups that are left, until nobody can do better. That's the
// best grouping for two annotators, and usually for more.

import ./clusters { Cluster }
import ./matching { Offer, best_matching }

// Returns a group's number for each mark. Some numbers may go unused.
pub fn group_by_turns(cluster: Cluster) -> List<Size> {
  var state = Groups {
    group_of: List.filled_by(cluster.marks.size, mark => mark),
    members: List.filled_by(cluster.marks.size, mark => [mark]),
  }

  // At first, each annotator is matched only to those who went before. Otherwise marks that are
  // all alike could gather in two groups that no single turn would merge.
  hands = marks_by_annotator(cluster)
  for hand in hands {
    annotator = cluster.marks[hand[0]].annotator
    _ = state.take_turn(cluster, hand, other => cluster.marks[other].annotator < annotator)
  }

  // The last annotator has just had a full turn, and with only two, that settles the other as well.
  var settled = if hands.size == 2 { 2 } else { 1 }, next = 0
  while settled < hands.size {
    settled = if state.take_turn(cluster, hands[next], _ => true) { 1 } else { settled + 1 }
    next = (next + 1) % hands.size
  }

  state.group_of
}

// The marks of each annotator who has any in the cluster, in the annotators' order.
fn marks_by_annotator(cluster: Cluster) -> List<List<Size>> {
  var hands = Map<Size, List<Size>>()
  for at, mark in cluster.marks { hands.get_or_insert(mark.annotator, []).push(at) }
  hands.values().sorted_by(hand => cluster.marks[hand[0]].annotator)
}

type Groups { group_of: List<Size>, members: List<List<Size>> }

// Moves one annotator's marks to the best places, and returns whether that gained anything.
fn Groups.take_turn(edit self, cluster: Cluster, hand: [Size], may_join: fn(Size) -> Bool) -> Bool {
  var old_gain = 0
  for mark in hand {
    edit others = @members[@group_of[mark]]
    others.retain(other => other != mark)
    old_gain += cluster.gain_of_joining(mark, others) else panic("a group's marks are compatible")
  }

  choices = best_matching(hand.map(mark => @offers(cluster, mark, may_join)), @members.size)
  is_better = choices.sum(choice => choice?.gain else 0) > old_gain
  if is_better {
    for at, mark in hand {
      @group_of[mark] = choices[at]?.column else @empty_group_for(mark)
    }
  }

  for mark in hand { @members[@group_of[mark]].push(mark) }
  is_better
}

// The groups that a mark has a link to and is compatible with.
fn Groups.offers(self, cluster: Cluster, mark: Size, may_join: fn(Size) -> Bool) -> List<Offer> {
  var groups = List<Size>()
  for link in cluster.links[mark] {
    if may_join(link.to) { groups.push(@group_of[link.to]) }
  }

  groups.sort()
  groups.dedup()
  groups.filter_map(group => {
    Offer { column: group, gain: try cluster.gain_of_joining(mark, @members[group]) }
  })
}

fn Groups.empty_group_for(edit self, mark: Size) -> Size {
  if @members[@group_of[mark]].is_empty() { return @group_of[mark] }
  @members.push([])
  @members.size - 1
}
