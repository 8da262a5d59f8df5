// Finds the pairs of marks that are worth grouping, and splits the marks into clusters that can be
// grouped without regard to each other.

import graph
import ./charges { are_comparable, can_share }
import ./costs { Weights }
import ./markings { Mark, Sheet, are_well_formed, is_kept_in }
import ./pieces { bridges }
import ./totals

// Another mark of the cluster, and what the two gain by being together (pair_gain).
pub data Link { to: Size, gain: Int }

// Marks that are connected by links, in the order of their ends. Elsewhere, a mark of a cluster is
// known by its position here. Each mark's links are in that order too.
pub type Cluster { pub readonly marks: List<Mark>, pub readonly links: List<List<Link>> }
  claim are_links_of(@links, @marks)

spec fn are_links_of(links: [List<Link>], marks: [Mark]) -> Bool {
  links.size == marks.size and every mark, own in links {
    every link in own {
      link.to < marks.size and marks[link.to].annotator != marks[mark].annotator
    }
  }
}

// Whether two of the marks may be in one group.
pub spec fn Cluster.allows(self, a: Int, b: Int) -> Bool {
  0 <= a < @marks.size
    and 0 <= b < @marks.size
    and @marks[a].annotator != @marks[b].annotator
    and (has_link(@links, a, b)
      or has_link(@links, b, a)
      or not are_comparable(@marks[a], @marks[b]))
}

spec fn has_link(links: [List<Link>], from: Int, to: Int) -> Bool {
  0 <= from < links.size and any link in links[from] { link.to == to }
}

// Whether there's a group's number for each mark, and each two with the same one may be together.
pub spec fn Cluster.allows_grouping(self, group_of: [Size]) -> Bool {
  group_of.size == @marks.size and every a, group in group_of {
    every b, other in group_of { a == b or group != other or @allows(a, b) }
  }
}

// What two marks gain by being in one group, or none if they mustn't be.
pub fn Cluster.gain(self, a: Size, b: Size) -> Int? {
  proved require a < @marks.size, b < @marks.size

  claim result is none or @allows(a, b)

  links = @links[a]
  if links.get(links.partition_point(link => link.to < b)) is some(link) and link.to == b {
    return link.gain
  }

  if @marks[a].annotator == @marks[b].annotator { return none }
  if costs.shared_view(@marks[a], @marks[b]) is none { 0 } else { none }
}

// What a mark gains by joining some others, or none if one of them rules that out.
pub fn Cluster.gain_of_joining(self, mark: Size, others: [Size]) -> Int? {
  proved require mark < @marks.size, every other in others { other < @marks.size }

  claim result is none or every other in others { @allows(mark, other) }

  var total = 0
  for other in others { total = totals.add(total, try @gain(mark, other)) }
  total
}

// Whether some marks may all be in one group.
pub spec fn Cluster.allows_group(self, members: [Size]) -> Bool {
  every a in members {
    a < @marks.size and every b in members { a == b or @allows(a, b) }
  }
}

// The marks that have each group's number.
pub fn members_of(group_of: [Size]) -> List<List<Size>> {
  claim are_members(result, group_of)
  claim every mark, group in group_of { result[group].has(mark) }

  var members = List<List<Size>>()
  for mark, group in group_of {
    while members.size <= group { members.push([]) }
    members[group].push(mark)
  }

  members
}

// Whether each group has a list, which holds only marks of its own.
pub spec fn are_members(members: [List<Size>], group_of: [Size]) -> Bool {
  (every group in group_of { group < members.size }) and every group, own in members {
    every mark in own { group_of.get(mark) == group }
  }
}

pub fn find_clusters(sheets: [Sheet], weights: Weights) -> List<Cluster> {
  proved require are_well_formed(sheets)

  claim never panics except [totals.too_large]
  claim every cluster in result {
    are_fair_links(cluster.links, cluster.marks, sheets, weights)
  }

  claim every cluster in result {
    every mark in cluster.marks { is_kept_in(sheets, mark) }
  }

  claim every sheet in sheets {
    every mark in sheet.marks { is_in_one(result, mark) }
  }

  claim has_no_repeats(result)

  marks = all_marks(sheets)
  split(marks, find_links(sheets, weights, marks), proof_only(sheets), proof_only(weights))
}

fn all_marks(sheets: [Sheet]) -> List<Mark> {
  proved require are_well_formed(sheets)

  claim every mark in result { is_kept_in(sheets, mark) }
  claim every sheet in sheets {
    every mark in sheet.marks { result.has(mark) }
  }

  claim result.all_distinct(mark => mark)

  var marks = List<Mark>()
  for sheet in sheets { marks.extend(sheet.marks) }

  marks.sort_by(mark => (mark.extent.end, mark.extent.start, mark.label))
  marks
}

// Whether links join only marks that may share a group.
pub spec fn are_fair_links(
  links: [List<Link>],
  marks: [Mark],
  sheets: [Sheet],
  weights: Weights,
) -> Bool {
  are_links_of(links, marks) and every mark, own in links {
    every link in own { can_share(sheets, weights, marks[mark], marks[link.to]) }
  }
}

spec fn go_both_ways(links: [List<Link>]) -> Bool {
  every mark, own in links {
    every link in own { has_link(links, link.to, mark) }
  }
}

pub spec fn is_in_one(clusters: [Cluster], mark: Mark) -> Bool {
  any cluster in clusters { cluster.marks.has(mark) }
}

pub spec fn has_no_repeats(clusters: [Cluster]) -> Bool {
  every at, cluster in clusters {
    cluster.marks.all_distinct(mark => mark) and every earlier in 0..at {
      every mark in cluster.marks { not clusters[earlier].marks.has(mark) }
    }
  }
}

// A mark, widened by its reach.
data Window { mark: Size, start: i128, end: i128 }

// Sweeps along the text, and compares only the marks that are within reach of each other.
fn find_links(sheets: [Sheet], weights: Weights, marks: [Mark]) -> List<List<Link>> {
  proved require every mark in marks { mark.annotator < sheets.size }

  claim are_fair_links(result, marks, sheets, weights), go_both_ways(result)

  var windows = List<Window>()
  windows.reserve(marks.size)
  for mark, Mark { extent, .. } in marks {
    reach = costs.reach(weights, extent)
    windows.push(Window { mark, start: extent.start - reach, end: extent.end + reach })
  }

  windows.sort_by(window => window.start)
  var links = List.filled(marks.size, List<Link>()), open = List<Window>()
  for window in windows {
    invariant are_fair_links(links, marks, sheets, weights), go_both_ways(links)
    invariant every earlier in open { earlier.mark < marks.size }

    open.retain(earlier => earlier.end > window.start)
    for earlier in open {
      invariant are_fair_links(links, marks, sheets, weights), go_both_ways(links)

      (a, b) = (marks[earlier.mark], marks[window.mark])
      if a.annotator == b.annotator { continue }
      gain = pair_gain(sheets, weights, a, b) else continue
      if gain == 0 { continue }
      proof charges.either_way_round(sheets, weights, a, b)
      prove can_share(sheets, weights, a, b) and can_share(sheets, weights, b, a)
      join(edit links, earlier.mark, window.mark, gain)
    }

    open.push(window)
  }

  sort_links(edit links)
  links
}

// A gain is a saving in cost times this, which leaves room for the gains that only break ties.
const gain_scale = 1000

// What two marks gain by being in one group, or none if they mustn't be.
fn pair_gain(sheets: [Sheet], weights: Weights, a: Mark, b: Mark) -> Int? {
  proved require a.annotator < sheets.size, b.annotator < sheets.size

  claim (result is not none) == charges.is_worth_pairing(sheets, weights, a, b)

  cost = try costs.pair_cost(sheets, weights, a, b)
  saving = costs.cost_apart(sheets, weights, a, b).total() - cost.total()
  if saving > 0 or costs.shared_view(a, b) is none { return saving * gain_scale }

  // Two people who bridge each other's gaps may save nothing, but unless their pieces are grouped,
  // the passage isn't combined. A pair that bridges both ways counts for more than two that don't,
  // since it covers as much in one span.
  if bridges(sheets, a, b) and bridges(sheets, b, a) { 3 } else { 1 }
}

fn join(edit links: List<List<Link>>, a: Size, b: Size, gain: Int) {
  proved require a < links.size, b < links.size

  claim links.size == (old links).size
  claim every from: Int {
    every to: Int {
      has_link(links, from, to)
        == (has_link(old links, from, to) or (from == a and to == b) or (from == b and to == a))
    }
  }

  links[a].push(Link { to: b, gain })
  links[b].push(Link { to: a, gain })
}

fn sort_links(edit links: List<List<Link>>) {
  claim links.size == (old links).size
  claim every mark, own in links { is_permutation(own, (old links)[mark]) }

  for edit own in links { own.sort_by(link => link.to) }
}

// Gives each mark the lowest number among the marks that it's connected to, following only the
// links inside a group.
pub fn connect(links: [List<Link>], group_of: [Size]) -> List<Size> {
  proved require group_of.size == links.size

  claim result.size == links.size
  claim every mark, first in result { first <= mark and group_of[first] == group_of[mark] }
  claim every first in result { result[first] == first }
  claim every mark, own in links {
    every link in own {
      link.to >= mark or group_of[link.to] != group_of[mark] or result[link.to] == result[mark]
    }
  }

  if links.size > 1 << 32 { totals.too_large() }  // A UnionFind has no room for more.
  var sets = graph.UnionFind.new()
  for mark, own in links {
    invariant every earlier in 0..mark { are_followed(sets, group_of, earlier, links[earlier]) }

    for link in own {
      invariant keeps_groups_apart(sets, group_of)

      if link.to < mark and group_of[link.to] == group_of[mark] { _ = sets.union(mark, link.to) }
    }
  }

  sets.labels(links.size)
}

spec fn keeps_groups_apart(sets: graph.UnionFind, group_of: [Size]) -> Bool {
  every mark, group in group_of {
    first = sets.smallest_in_set(mark)
    0 <= first <= mark and group_of[first] == group and sets.smallest_in_set(first) == first
  }
}

spec fn are_followed(sets: graph.UnionFind, group_of: [Size], mark: Int, links: [Link]) -> Bool {
  every link in links {
    link.to >= mark
      or group_of.get(link.to) != group_of.get(mark)
      or sets.smallest_in_set(link.to) == sets.smallest_in_set(mark)
  }
}

// The marks of each cluster, and where each mark is among them.
data Layout { parts: List<List<Size>>, part_of: List<Size>, new_number: List<Size> }

spec fn Layout.is_consistent(self) -> Bool {
  @part_of.size == @new_number.size
    and (every mark, part in @part_of {
      part < @parts.size and @parts[part].get(@new_number[mark]) == mark
    })
    and every at, part in @parts {
      every number, mark in part {
        mark < @part_of.size and @part_of[mark] == at and @new_number[mark] == number
      }
    }
}

fn lay_out(links: [List<Link>]) -> Layout {
  proved require go_both_ways(links)

  claim result.is_consistent() and result.part_of.size == links.size
  claim every mark, own in links {
    every link in own { result.part_of.get(link.to) == result.part_of[mark] }
  }

  firsts = connect(links, List.filled(links.size, 0))
  var layout = Layout { parts: [], part_of: [], new_number: [] }
  for mark, first in firsts {
    invariant layout.is_consistent() and layout.part_of.size == mark
    invariant every earlier in 0..mark {
      layout.part_of[earlier] == layout.part_of[firsts[earlier]]
    }

    if first == mark { layout.parts.push([]) }
    at = if first == mark { layout.parts.size - 1 } else { layout.part_of[first] }
    layout.part_of.push(at)
    layout.new_number.push(layout.parts[at].size)
    layout.parts[at].push(mark)
  }

  layout
}

fn split(
  marks: [Mark],
  links: [List<Link>],
  sheets: ProofOnly<[Sheet]>,
  weights: ProofOnly<Weights>,
) -> List<Cluster> {
  proved require are_fair_links(links, marks, sheets, weights), go_both_ways(links)
  proved require marks.all_distinct(mark => mark)

  claim every cluster in result {
    are_fair_links(cluster.links, cluster.marks, sheets, weights)
  }

  claim every cluster in result {
    every mark in cluster.marks { marks.has(mark) }
  }

  claim every mark in marks { is_in_one(result, mark) }
  claim has_no_repeats(result)

  layout = lay_out(links)
  var clusters = List<Cluster>()
  for at, part in layout.parts {
    invariant clusters.size == at
    invariant every earlier, cluster in clusters {
      are_fair_links(cluster.links, cluster.marks, sheets, weights)
        and is_selection(cluster.marks, marks, layout.parts[earlier])
    }

    clusters.push(extract(marks, links, part, layout.new_number, sheets, weights))
  }

  clusters
}

spec fn is_selection(some_marks: [Mark], marks: [Mark], part: [Size]) -> Bool {
  some_marks.size == part.size
    and every at, mark in part { mark < marks.size and some_marks[at] == marks[mark] }
}

fn extract(
  marks: [Mark],
  links: [List<Link>],
  part: [Size],
  new_number: [Size],
  sheets: ProofOnly<[Sheet]>,
  weights: ProofOnly<Weights>,
) -> Cluster {
  proved require are_fair_links(links, marks, sheets, weights), new_number.size == marks.size
  proved require every mark in part {
    mark < marks.size and every link in links[mark] { part.get(new_number[link.to]) == link.to }
  }

  claim are_fair_links(result.links, result.marks, sheets, weights),
    is_selection(result.marks, marks, part)

  Cluster {
    marks: part.map(mark => marks[mark]),
    links: part.map(mark => links[mark].map(link => Link { ..link, to: new_number[link.to] })),
  }
}
