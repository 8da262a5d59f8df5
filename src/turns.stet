// A quick way to group a cluster, for any number of annotators. They take turns to pull out all
// their marks and match them to the groups that are left, until nobody can do better. That's the
// best grouping for two annotators, and usually for more.
//
// Where the exact search gives up, the turns then alternate with merges (merges.stet), which move
// several people's marks at once.

part merges

import ./clusters { Cluster, are_members }
import ./markings { Mark }
import ./matching { Offer, best_matching }
import ./totals

// Each mark's group, and each group's marks. Some groups may be empty.
type Grouping { group_of: List<Size>, members: List<List<Size>> }

// Lists each group's members in order.
fn Grouping.new(take group_of: List<Size>) -> Grouping {
  Grouping { members: clusters.members_of(group_of), group_of }
}

// Returns a group's number for each mark. Some numbers may go unused.
pub fn group_by_turns(cluster: Cluster) -> List<Size> {
  claim never panics except [totals.too_large]
  claim cluster.allows_grouping(result)

  var grouping = Grouping {
    group_of: List.filled_by(cluster.marks.size, mark => mark),
    members: List.filled_by(cluster.marks.size, mark => [mark]),
  }

  // At first, each annotator is matched only to those who went before. Otherwise marks that are
  // all alike could gather in two groups that no single turn would merge.
  hands = marks_by_annotator(cluster)
  for hand in hands {
    annotator = cluster.marks[hand[0]].annotator
    _ = grouping.take_turn(cluster, hand, other => other.annotator < annotator)
  }

  // The last annotator has just had a full turn, and with only two, that settles the other as well.
  if hands.size > 2 { grouping.settle(cluster, hands, is_last_settled: true) }
  grouping.group_of
}

// Improves a grouping by merges and by more turns, until neither gains anything.
pub fn with_merges(cluster: Cluster, take group_of: List<Size>) -> List<Size> {
  proved require cluster.allows_grouping(group_of)

  claim never panics except [totals.too_large]
  claim cluster.allows_grouping(result)

  // The order of a group's members can decide a tie, so each stage lists them afresh.
  var grouping = Grouping.new(group_of)
  while grouping.merge_groups(cluster) {
    grouping = Grouping.new(grouping.group_of)
    grouping.settle(cluster, marks_by_annotator(cluster), is_last_settled: false)
    grouping = Grouping.new(grouping.group_of)
  }

  grouping.group_of
}

// The marks of each annotator who has any in the cluster, in the annotators' order.
fn marks_by_annotator(cluster: Cluster) -> List<List<Size>> {
  claim every hand in result { is_hand(hand, cluster) }

  var hands = Map<Size, List<Size>>()
  for at, mark in cluster.marks {
    invariant every annotator, hand in hands {
      is_hand(hand, cluster)
        and cluster.marks[hand[0]].annotator == annotator
        and every own in hand { own < at }
    }

    hands.get_or_insert(mark.annotator, []).push(at)
  }

  hands.values().sorted_by(hand => cluster.marks[hand[0]].annotator)
}

// Whether some marks are all one annotator's, with none repeated.
spec fn is_hand(hand: [Size], cluster: Cluster) -> Bool {
  hand.size > 0 and (every mark in hand { mark < cluster.marks.size }) and every at, mark in hand {
    cluster.marks[mark].annotator == cluster.marks[hand[0]].annotator
      and every earlier in 0..at { hand[earlier] != mark }
  }
}

spec fn Grouping.is_allowed(self, cluster: Cluster) -> Bool { @is_allowed_without([], cluster) }

// Whether the groups are allowed, and list all of their marks but those that have been pulled out.
spec fn Grouping.is_allowed_without(self, pulled: [Size], cluster: Cluster) -> Bool {
  cluster.allows_grouping(@group_of)
    and (every members in @members {
      every mark in members { mark < cluster.marks.size }
    })
    and every mark, group in @group_of {
      group < @members.size and (pulled.has(mark) or @members[group].has(mark))
    }
}

// Goes on with turns until nobody gains. The last hand is settled if it's known not to.
fn Grouping.settle(edit self, cluster: Cluster, hands: [List<Size>], is_last_settled: Bool) {
  proved require @is_allowed(cluster), every hand in hands { is_hand(hand, cluster) }

  claim @is_allowed(cluster)

  var settled = Int(is_last_settled), next = 0
  while settled < hands.size {
    settled = if @take_turn(cluster, hands[next], _ => true) { 1 } else { settled + 1 }
    next = (next + 1) % hands.size
  }
}

// Moves one annotator's marks to the best places, and returns whether that gained anything.
fn Grouping.take_turn(
  edit self,
  cluster: Cluster,
  hand: [Size],
  may_join: fn(Mark) -> Bool,
) -> Bool {
  proved require @is_allowed(cluster), is_hand(hand, cluster)

  claim @is_allowed(cluster)

  var old_gain = 0
  for mark in hand {
    @members[@group_of[mark]].retain(other => other != mark)
    for link in cluster.links[mark] {
      if @group_of[link.to] == @group_of[mark] { old_gain = totals.add(old_gain, link.gain) }
    }
  }

  var offers = List<List<Offer>>()
  for at, mark in hand {
    invariant offers.size == at
    invariant every row, own in offers {
      every offer in own { @has_room(offer.column, hand[row], cluster) }
    }

    offers.push(@offers(cluster, mark, may_join, proof_only(hand)))
  }

  choices = best_matching(offers, @members.size)
  var new_gain = 0
  for choice in choices { new_gain = totals.add(new_gain, choice?.gain else 0) }
  is_better = new_gain > old_gain
  if is_better { @move_hand(hand, choices, proof_only(cluster)) }
  for at, mark in hand {
    invariant @is_allowed_without(hand[at..], cluster)

    @members[@group_of[mark]].push(mark)
  }

  is_better
}

// Whether a group has members, and a mark may be with each of them.
spec fn Grouping.has_room(self, group: Size, mark: Size, cluster: Cluster) -> Bool {
  group < @members.size
    and @members[group].size > 0
    and every other in @members[group] { cluster.allows(mark, other) }
}

// The groups that a mark has a link to and is compatible with.
fn Grouping.offers(
  self,
  cluster: Cluster,
  mark: Size,
  may_join: fn(Mark) -> Bool,
  hand: ProofOnly<[Size]>,
) -> List<Offer> {
  proved require @is_allowed_without(hand, cluster), is_hand(hand, cluster), hand.has(mark)

  claim every offer in result { @has_room(offer.column, mark, cluster) }

  var groups = List<Size>()
  for link in cluster.links[mark] {
    invariant every group in groups { group < @members.size and @members[group].size > 0 }

    if may_join(cluster.marks[link.to]) { groups.push(@group_of[link.to]) }
  }

  groups.sort()
  groups.dedup()
  groups.filter_map(group => {
    Offer { column: group, gain: try cluster.gain_of_joining(mark, @members[group]) }
  })
}

// Gives each mark of a hand the group that it chose, or else an empty one.
fn Grouping.move_hand(edit self, hand: [Size], choices: [Offer?], cluster: ProofOnly<Cluster>) {
  proved require @is_allowed_without(hand, cluster),
    is_hand(hand, cluster),
    choices.size == hand.size
  proved require every at, choice in choices {
    if choice is some(offer) {
      @has_room(offer.column, hand[at], cluster)
        and every other, rival in choices { other == at or rival?.column != offer.column }
    }
  }

  claim @is_allowed_without(hand, cluster)

  spec before = self
  for at, mark in hand {
    invariant every other, group in @group_of {
      group < @members.size and (hand.has(other) or group == before.group_of[other])
    }

    invariant every later in at..hand.size {
      @group_of[hand[later]] == before.group_of[hand[later]]
    }

    invariant every done in 0..at {
      if choices[done] is some(offer) {
        @group_of[hand[done]] == offer.column
      } else {
        @members[@group_of[hand[done]]].size == 0
          and (@group_of[hand[done]] == before.group_of[hand[done]]
            or @group_of[hand[done]] >= before.members.size)
      }
    }

    invariant every done in 0..at {
      every earlier in 0..done { @group_of[hand[earlier]] != @group_of[hand[done]] }
    }

    @group_of[mark] = choices[at]?.column else @empty_group_for(mark)
  }
}

fn Grouping.empty_group_for(edit self, mark: Size) -> Size {
  proved require mark < @group_of.size and @group_of[mark] < @members.size

  if @members[@group_of[mark]].is_empty() { return @group_of[mark] }
  @members.push([])
  @members.size - 1
}
