// Finds the pairs of marks that are worth grouping, and splits the marks into clusters that can be
// grouped without regard to each other.

import graph
import ./costs { Weights }
import ./studies { Mark, Sheet }

// Another mark of the cluster, and how much cheaper the two are together than apart.
pub data Link { to: Size, gain: Int }

// Marks that are connected by links, in the order of their ends. Elsewhere, a mark of a cluster is
// known by its position here. Each mark's links are in that order too.
pub data Cluster { marks: List<Mark>, links: List<List<Link>> }

// What two marks gain by being in one group, or none if they mustn't be.
pub fn Cluster.gain(self, a: Size, b: Size) -> Int? {
  links = @links[a]
  if links.get(links.partition_point(link => link.to < b)) is some(link) and link.to == b {
    return link.gain
  }

  if @marks[a].annotator == @marks[b].annotator { return none }
  if costs.shared_view(@marks[a], @marks[b]) is none { 0 } else { none }
}

// What a mark gains by joining some others, or none if one of them rules that out.
pub fn Cluster.gain_of_joining(self, mark: Size, others: [Size]) -> Int? {
  var total = 0
  for other in others { total += try @gain(mark, other) }
  total
}

pub fn find_clusters(sheets: [Sheet], weights: Weights) -> List<Cluster> {
  var marks = sheets.flat_map(sheet => sheet.marks)
  marks.sort_by(mark => (mark.extent.end, mark.extent.start, mark.label))
  split(marks, find_links(sheets, weights, marks))
}

// A mark, widened by its reach.
data Window { mark: Size, start: i128, end: i128 }

// Sweeps along the text, and compares only the marks that are within reach of each other.
fn find_links(sheets: [Sheet], weights: Weights, marks: [Mark]) -> List<List<Link>> {
  var windows = List.filled_by(marks.size, mark => {
    extent = marks[mark].extent
    reach = costs.reach(weights, extent)
    Window { mark, start: extent.start - reach, end: extent.end + reach }
  })

  windows.sort_by(window => window.start)
  var links = List.filled(marks.size, List<Link>()), open = List<Window>()
  for window in windows {
    open.retain(earlier => earlier.end > window.start)
    for earlier in open {
      (a, b) = (marks[earlier.mark], marks[window.mark])
      if a.annotator == b.annotator { continue }
      cost = costs.pair_cost(sheets, weights, a, b) else continue
      gain = costs.cost_apart(sheets, a, b) - cost.total()
      if gain == 0 { continue }
      links[earlier.mark].push(Link { to: window.mark, gain })
      links[window.mark].push(Link { to: earlier.mark, gain })
    }

    open.push(window)
  }

  for edit own in links { own.sort_by(link => link.to) }
  links
}

// Gives each mark the lowest number among the marks that it's connected to, following only the
// links that pass a test.
pub fn connect(links: [List<Link>], should_follow: fn(Size, Size) -> Bool) -> List<Size> {
  var sets = graph.UnionFind.new()
  for mark, own in links {
    for link in own {
      if link.to < mark and should_follow(mark, link.to) { _ = sets.union(mark, link.to) }
    }
  }

  sets.labels(links.size)
}

fn split(marks: [Mark], take links: List<List<Link>>) -> List<Cluster> {
  firsts = connect(links, (_, _) => true)
  var clusters = List<Cluster>(), cluster_of = List<Size>(), new_number = List<Size>()
  for mark, first in firsts {
    if first == mark { clusters.push(Cluster { marks: [], links: [] }) }
    at = if first == mark { clusters.size - 1 } else { cluster_of[first] }
    cluster_of.push(at)
    new_number.push(clusters[at].marks.size)
    clusters[at].marks.push(marks[mark])
  }

  for mark, edit own in links {
    for edit link in own { link.to = new_number[link.to] }
    clusters[cluster_of[mark]].links.push(own.take())
  }

  clusters
}
