// Finds the best grouping of a cluster, if that can be done in a given number of steps. With three
// or more annotators the problem is NP-hard, but a text is a line, and that usually keeps it small.
//
// The search goes through the marks in order. Each one that's still free stays alone, or starts a
// group with some later marks. All that the rest of the search needs to know is which later marks
// are taken, so it keeps only the best way to reach each such set.

import ./clusters { Cluster }

// The search may run this many marks ahead of its allowance. So it gets through a hard spot at the
// start, but doesn't spend a long cluster's whole allowance before giving up.
const head_start = 64

// Nor may it save up more than this many marks' allowance, or one hard spot late in a long cluster
// could fill the memory.
const most_saved = 1024

data TooHard {}

// Returns a group's number for each mark, or none if that takes over effort steps for each mark.
pub fn best_grouping(cluster: Cluster, effort: Size) -> List<Size>? {
  var search = Search {
    steps_left: i128(effort) * head_start,
    bit_of: List.filled(cluster.marks.size, u64(0)),
    paths: Map.of_pairs([(u64(0), Path { gain: 0, last: none })]),
  }

  for mark in 0..cluster.marks.size {
    search.steps_left = min(search.steps_left + effort, i128(effort) * most_saved)
    search.pass(cluster, mark) catch TooHard(_) { return none }
  }

  search.retrace()
}

// A set of marks is a u64. A mark is lent a bit when a group first wants it, and gives it back when
// the search passes it.
type Search {
  steps_left: i128,
  bit_of: List<u64>,
  lent_bits: u64 = 0,
  // The best path so far for each set of later marks that are taken.
  paths: Map<u64, Path>,
  picks: List<Pick> = [],
}

// A way to group the marks that have been passed. Last is an index into the picks.
data Path { gain: Int, last: Size? }

// A group on some path, and the pick that came before it there.
data Pick { first: Size, others: u64, previous: Size? }

// A group that the current mark could start.
data Candidate { others: u64, gain: Int }

// A path, with the marks that it would put with the current one.
data Extension { path: Path, others: u64 }

fn Search.pass(edit self, cluster: Cluster, mark: Size) {
  var candidates: List<Candidate> = [Candidate { others: 0, gain: 0 }]
  neighbors = cluster.links[mark].map(link => link.to).filter(other => other > mark)
  @grow(cluster, [mark], candidates[0], neighbors, edit candidates)

  own_bit = @bit_of[mark]
  var best = Map<u64, Extension>()
  for taken, path in @paths {
    choices = if (taken & own_bit) == 0 { candidates[..] } else { candidates[..1] }
    spend(edit @steps_left, choices.size)
    for Candidate { others, gain } in choices {
      if (taken & others) != 0 { continue }
      extension = Extension { path: Path { gain: path.gain + gain, last: path.last }, others }
      edit rival = best.get_or_insert((taken | others) & ~own_bit, extension)
      if extension.path.gain > rival.path.gain { rival = extension }
    }
  }

  @lent_bits &= ~own_bit
  @paths.clear()
  for taken, Extension { path, others } in best {
    if others != 0 {
      @picks.push(Pick { first: mark, others, previous: path.last })
    }

    @paths[taken] = if others == 0 { path } else { Path { ..path, last: @picks.size - 1 } }
  }
}

// Lists, once each, the groups that can be made by adding marks from the frontier to the members,
// and then marks that are linked to those.
fn Search.grow(
  edit self,
  cluster: Cluster,
  members: [Size],
  group: Candidate,
  frontier: [Size],
  edit found: List<Candidate>,
) {
  for at, mark in frontier {
    spend(edit @steps_left, members.size)
    gain = cluster.gain_of_joining(mark, members) else continue
    larger = Candidate { others: group.others | @lend_bit(mark), gain: group.gain + gain }
    found.push(larger)

    // A mark that's linked to an earlier member has been on the frontier already.
    spend(edit @steps_left, cluster.links[mark].size)
    var wider = copy frontier[at + 1..]
    for link in cluster.links[mark] {
      if link.to > members[0] and cluster.gain_of_joining(link.to, members) == 0 {
        wider.push(link.to)
      }
    }

    // allow(may-not-terminate): Each level holds one more of the 64 bits, and fails if none is left.
    @grow(cluster, members + [mark], larger, wider, edit found)
  }
}

fn Search.lend_bit(edit self, mark: Size) -> u64 {
  if @bit_of[mark] == 0 {
    if @lent_bits == u64.max_value() { fail TooHard {} }
    @bit_of[mark] = ~@lent_bits & (@lent_bits + 1)
    @lent_bits |= @bit_of[mark]
  }

  @bit_of[mark]
}

fn spend(edit steps_left: i128, steps: Size) {
  steps_left -= steps
  if steps_left < 0 { fail TooHard {} }
}

// Follows the best path back. In a pick, a bit stands for the first later mark that was lent it.
fn Search.retrace(self) -> List<Size> {
  var group_of: List<Size> = List.filled_by(@bit_of.size, mark => mark)
  var last = (@paths.get(0) else panic("no mark is taken after the last")).last
  var holders = Map<u64, Size>()
  for mark in reverse 0..@bit_of.size {
    if last is some(at) and @picks[at].first == mark {
      for bit, holder in holders {
        if (@picks[at].others & bit) != 0 { group_of[holder] = mark }
      }

      last = @picks[at].previous
    }

    holders[@bit_of[mark]] = mark
  }

  group_of
}
