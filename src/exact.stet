// Finds the best grouping of a cluster, if that can be done in a given number of steps. With three
// or more annotators the problem is NP-hard, but a text is a line, and that usually keeps it small.
//
// The search goes through the marks in order. Each one that's still free stays alone, or starts a
// group with some later marks. All that the rest of the search needs to know is which later marks
// are taken, so it keeps only the best way to reach each such set.

import ./clusters { Cluster }
import ./totals

// The search may run this many marks ahead of its allowance. So it gets through a hard spot at the
// start, but doesn't spend a long cluster's whole allowance before giving up.
const head_start = 64

// Nor may it save up more than this many marks' allowance, or one hard spot late in a long cluster
// could fill the memory.
const most_saved = 1024

data TooHard {}

// The most that can be saved up, since effort is a Size.
type Steps = i128 where 0 <= it <= i128(most_saved) << 56

// Returns a group's number for each mark, or none if that takes over effort steps for each mark.
pub fn best_grouping(cluster: Cluster, effort: Size) -> List<Size>? {
  claim never panics except [totals.too_large, "deep recursion"]
  claim if result is some(group_of) { cluster.allows_grouping(group_of) }

  var search = Search {
    steps_left: i128(effort) * head_start,
    bit_of: List.filled(cluster.marks.size, u64(0)),
    paths: Map.of_pairs([(u64(0), Path { gain: 0, last: none })]),
  }

  for mark in 0..cluster.marks.size {
    search.steps_left = min(search.steps_left + effort, i128(effort) * most_saved)
    search.pass(cluster, mark) catch TooHard(_) { return none }
  }

  search.retrace(proof_only(cluster))
}

// Whether some allowed grouping shows that the search would run out of steps, so that it needn't
// spend them to find out.
//
// If n marks of a group are linked to both of its first two, the first leaves 2ⁿ sets of them
// taken, and the second has to try 2ⁿ groups with each.
pub fn is_hopeless(cluster: Cluster, group_of: [Size], effort: Size) -> Bool {
  proved require group_of.size == cluster.marks.size

  for members in clusters.members_of(group_of) {
    [first, second, ..] = members else continue
    var steps_left = i128(effort) * min(head_start + second + 1, most_saved)
    for mark in members[2..] {
      if cluster.gain(first, mark) != 0 and cluster.gain(second, mark) != 0 { steps_left /= 4 }
    }

    if steps_left == 0 { return true }
  }

  false
}

// A set of marks is a u64. A mark is lent a bit when a group first wants it, and gives it back when
// the search passes it.
type Search {
  steps_left: Steps,
  bit_of: List<u64>,
  lent_bits: u64 = 0,
  // The best path so far for each set of later marks that are taken.
  paths: Map<u64, Path>,
  picks: List<Pick> = [],
}

// Whether each path leads back through earlier picks, all of them allowed, and one leaves no later
// mark taken.
spec fn Search.can_retrace(self, cluster: Cluster) -> Bool {
  @bit_of.size == cluster.marks.size
    and @paths.has(0)
    and (every _, path in @paths { is_before(path.last, @picks.size) })
    and every at, pick in @picks {
      is_before(pick.previous, at) and cluster.allows_group(pick.members)
    }
}

spec fn is_before(pick: Size?, limit: Int) -> Bool {
  if pick is some(at) { at < limit }
}

// A way to group the marks that have been passed. Last is an index into the picks.
data Path { gain: Int, last: Size? }

// A group on some path, and the pick that came before it there.
data Pick { members: Frozen<List<Size>>, previous: Size? }

// A group that the current mark could start. That mark is its first member, and others has the
// bits of the rest.
data Candidate { members: Frozen<List<Size>>, others: u64, gain: Int }

// A path, with the index of the candidate that it would use for the current mark.
data Extension { path: Path, candidate: Size }

fn Search.pass(edit self, cluster: Cluster, mark: Size) {
  proved require @can_retrace(cluster), mark < cluster.marks.size

  claim if succeeds { @can_retrace(cluster) }

  alone = Candidate { members: Frozen.of([mark]), others: 0, gain: 0 }
  var candidates: List<Candidate> = [alone]
  neighbors = cluster.links[mark].map(link => link.to).filter(other => other > mark)
  @grow(cluster, alone, neighbors, edit candidates)

  own_bit = @bit_of[mark]
  best = best_extensions(@paths, candidates, own_bit, edit @steps_left, proof_only(@picks.size))
  @lent_bits &= ~own_bit
  @paths.clear()
  for taken, Extension { path, candidate } in best {
    invariant every _, kept in @paths { is_before(kept.last, @picks.size) }

    if candidate > 0 {
      @picks.push(Pick { members: candidates[candidate].members, previous: path.last })
    }

    @paths[taken] = if candidate == 0 { path } else { Path { ..path, last: @picks.size - 1 } }
  }
}

// The best way to reach each set of later marks. The first candidate leaves the current mark alone.
fn best_extensions(
  paths: Map<u64, Path>,
  candidates: [Candidate],
  own_bit: u64,
  edit steps_left: Steps,
  pick_count: ProofOnly<Int>,
) -> Map<u64, Extension> {
  proved require candidates.size > 0 and candidates[0].others == 0, paths.has(0)
  proved require every _, path in paths { is_before(path.last, pick_count) }

  claim if succeeds {
    result.has(0) and every _, one in result {
      one.candidate < candidates.size and is_before(one.path.last, pick_count)
    }
  }

  var best = Map<u64, Extension>()
  for taken, path in paths {
    invariant _rest.has(0) or best.has(0)
    invariant every _, one in best {
      one.candidate < candidates.size and is_before(one.path.last, pick_count)
    }

    choices = if (taken & own_bit) == 0 { candidates.size } else { 1 }
    spend(edit steps_left, choices)
    spec had_none_taken = best.has(0)
    for candidate in 0..choices {
      invariant best.has(0) or (not had_none_taken and (taken != 0 or candidate == 0))
      invariant every _, one in best {
        one.candidate < candidates.size and is_before(one.path.last, pick_count)
      }

      others = candidates[candidate].others
      if (taken & others) != 0 { continue }
      gain = totals.add(path.gain, candidates[candidate].gain)
      extension = Extension { path: Path { gain, last: path.last }, candidate }
      edit rival = best.get_or_insert((taken | others) & ~own_bit, extension)
      if gain > rival.path.gain { rival = extension }
    }
  }

  best
}

// Lists, once each, the groups that can be made by adding marks from the frontier to a group, and
// then marks that are linked to those.
fn Search.grow(
  edit self,
  cluster: Cluster,
  group: Candidate,
  frontier: [Size],
  edit found: List<Candidate>,
) {
  proved require @bit_of.size == cluster.marks.size,
    every mark in frontier { mark < cluster.marks.size }
  proved require group.members.size > 0, cluster.allows_group(group.members)
  proved require found.size > 0, every one in found { cluster.allows_group(one.members) }

  claim @bit_of.size == cluster.marks.size
    and identical(@paths, old @paths)
    and identical(@picks, old @picks)
  claim found.size > 0 and found[0].others == (old found)[0].others
  claim every one in found { cluster.allows_group(one.members) }

  members = group.members[..]
  for at, mark in frontier {
    spend(edit @steps_left, members.size)
    gain = cluster.gain_of_joining(mark, members) else continue
    others = group.others | @lend_bit(mark)
    larger = Candidate {
      members: Frozen.of(members + [mark]),
      others,
      gain: totals.add(group.gain, gain),
    }

    prove cluster.allows_group(larger.members)
    found.push(larger)

    // A mark that's linked to an earlier member has been on the frontier already.
    spend(edit @steps_left, cluster.links[mark].size)
    var wider = copy frontier[at + 1..]
    for link in cluster.links[mark] {
      if link.to > members[0] and members.all(member => cluster.gain(member, link.to) == 0) {
        wider.push(link.to)
      }
    }

    // allow(may-not-terminate): Each level holds one more of the 64 bits, and fails if none is left.
    @grow(cluster, larger, wider, edit found)
  }
}

fn Search.lend_bit(edit self, mark: Size) -> u64 {
  proved require mark < @bit_of.size

  if @bit_of[mark] == 0 {
    if @lent_bits == u64.max_value() { fail TooHard {} }
    @bit_of[mark] = ~@lent_bits & (@lent_bits + 1)
    @lent_bits |= @bit_of[mark]
  }

  @bit_of[mark]
}

fn spend(edit steps_left: Steps, steps: Size) {
  if steps > steps_left { fail TooHard {} }
  steps_left -= steps
}

// Follows the best path back. The groups that it picked are numbered after the marks that are
// alone.
fn Search.retrace(self, cluster: ProofOnly<Cluster>) -> List<Size> {
  proved require @can_retrace(cluster)

  claim cluster.allows_grouping(result)

  count = @bit_of.size
  var group_of: List<Size> = List.filled_by(count, mark => mark)
  var last = (@paths.get(0) else panic("no mark is taken after the last")).last
  while last is some(at) {
    invariant is_before(last, @picks.size) and @explains(group_of)

    for mark in @picks[at].members[..] { group_of[mark] = count + at }

    last = @picks[at].previous
  }

  group_of
}

// Whether each mark is alone, or has the number of a pick that it's in.
spec fn Search.explains(self, group_of: [Size]) -> Bool {
  group_of.size == @bit_of.size and every mark, group in group_of {
    group == mark or (@picks.get(group - group_of.size) is some(pick) and pick.members.has(mark))
  }
}
