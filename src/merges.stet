// Merges groups that belong together, and leaves behind the marks that kept them apart. Turns can't
// do that if a stray in each group rules out the marks of the other, since no one move gains.

part of turns

// Returns whether any merge gained anything.
fn Grouping.merge_groups(edit self, cluster: Cluster) -> Bool {
  proved require cluster.allows_grouping(@group_of), are_members(@members, @group_of)

  claim never panics except [totals.too_large]
  claim cluster.allows_grouping(@group_of)

  // Each group is tried with those before it. A merged one is added at the end, to be tried again.
  var group = 0, has_merged = false
  while group < @members.size {
    invariant cluster.allows_grouping(@group_of) and are_members(@members, @group_of)

    for other in @earlier_neighbors(cluster, group) {
      core = core_of(cluster, @members[group], @members[other]) else continue
      @regroup(core, group, other, proof_only(cluster))
      has_merged = true
    }

    group += 1
  }

  has_merged
}

// Gives some marks of two groups a new one.
fn Grouping.regroup(
  edit self,
  core: [Size],
  first: Size,
  second: Size,
  cluster: ProofOnly<Cluster>,
) {
  proved require cluster.allows_grouping(@group_of), are_members(@members, @group_of)
  proved require first < @members.size, second < @members.size, cluster.allows_group(core)
  proved require every mark in core { @group_of[mark] == first or @group_of[mark] == second }

  claim cluster.allows_grouping(@group_of), are_members(@members, @group_of)
  claim @members.size > (old @members).size

  for at, mark in core {
    invariant @group_of.size == (old @group_of).size and every other, group in @group_of {
      group == if core[..at].has(other) { @members.size } else { (old @group_of)[other] }
    }

    @group_of[mark] = @members.size
  }

  @members[first].retain(mark => @group_of[mark] == first)
  @members[second].retain(mark => @group_of[mark] == second)
  @members.push(core)
}

// The groups with lower numbers that a group's marks have links to.
fn Grouping.earlier_neighbors(self, cluster: Cluster, group: Size) -> List<Size> {
  proved require @group_of.size == cluster.marks.size,
    are_members(@members, @group_of),
    group < @members.size

  claim every other in result { other < group }

  var others = List<Size>()
  for mark in @members[group] {
    for link in cluster.links[mark] {
      if @group_of[link.to] < group { others.push(@group_of[link.to]) }
    }
  }

  others.sort()
  others.dedup()
  others
}

// A mark of one of two groups, and what it would gain from a mark of the other, on average.
data Suitor { mark: Size, is_first: Bool, pull: Int }

// The marks of two groups that would gain by leaving them for a group of their own, if any would.
// They're taken in the order of their pull, so a stray comes last, and stays behind if it's in the
// way.
fn core_of(cluster: Cluster, first: [Size], second: [Size]) -> List<Size>? {
  proved require cluster.allows_group(first), cluster.allows_group(second)

  claim if result is some(core) {
    cluster.allows_group(core) and every mark in core { first.has(mark) or second.has(mark) }
  }

  var suitors =
    first.map(mark => Suitor { mark, is_first: true, pull: pull_of(cluster, mark, second) })
  for mark in second {
    suitors.push(Suitor { mark, is_first: false, pull: pull_of(cluster, mark, first) })
  }

  suitors.sort_with((a, b) => a.pull > b.pull)

  var from_first = List<Size>(), from_second = List<Size>(), left = List<Suitor>(), gain = 0
  for suitor in suitors {
    invariant every a in from_first {
      first.has(a) and every b in from_second { cluster.allows(a, b) }
    }

    invariant every b in from_second { second.has(b) }

    others = if suitor.is_first { from_second[..] } else { from_first[..] }
    if cluster.gain_of_joining(suitor.mark, others) is some(more) {
      gain = totals.add(gain, more)
      if suitor.is_first { from_first.push(suitor.mark) } else { from_second.push(suitor.mark) }
    } else {
      left.push(suitor)
    }
  }

  for suitor in left {
    if gain <= 0 { break }
    lost = if suitor.is_first { from_first[..] } else { from_second[..] }
    gain = totals.subtract(gain, total_gain(cluster, suitor.mark, lost))
  }

  if gain > 0 { from_first + from_second } else { none }
}

fn pull_of(cluster: Cluster, mark: Size, others: [Size]) -> Int {
  proved require mark < cluster.marks.size, every other in others { other < cluster.marks.size }

  if others.is_empty() { 0 } else { total_gain(cluster, mark, others) / others.size }
}

// What a mark gains with those of the others that it may be with.
fn total_gain(cluster: Cluster, mark: Size, others: [Size]) -> Int {
  proved require mark < cluster.marks.size, every other in others { other < cluster.marks.size }

  var total = 0
  for other in others { total = totals.add(total, cluster.gain(mark, other) else 0) }
  total
}
