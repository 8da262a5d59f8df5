// Decides which marks go together.

import ./clusters { Cluster }
import ./costs { Weights }
import ./exact
import ./studies { Mark, Sheet }
import ./turns

// A group's number for each annotator's marks. The groups are numbered in the order that they
// start in. If is_best is false, a cheaper plan may exist.
pub data Plan { group_of: List<List<Size>>, group_count: Size, is_best: Bool }

// A mark, with a number that only the marks of its group have.
data Placed { mark: Mark, key: Int }

pub fn find_plan(sheets: [Sheet], weights: Weights, effort: Size) -> Plan {
  var placed = List<Placed>(), is_best = true
  for cluster in clusters.find_clusters(sheets, weights) {
    (group_of, is_cluster_best) = group_cluster(cluster, effort)
    if not is_cluster_best { is_best = false }

    // Marks that can't be compared stay together only while a third one connects them.
    firsts = clusters.connect(cluster.links, group_of)
    base = placed.size
    for at, mark in cluster.marks { placed.push(Placed { mark, key: base + firsts[at] }) }
  }

  number_groups(sheets, placed, is_best)
}

// Returns a group's number for each mark, and whether that's known to be the best grouping.
fn group_cluster(cluster: Cluster, effort: Size) -> (List<Size>, Bool) {
  quick = turns.group_by_turns(cluster)
  if annotator_count(cluster) <= 2 or has_all_first_choices(cluster, quick) { return (quick, true) }
  if exact.best_grouping(cluster, effort) is some(best) { (best, true) } else { (quick, false) }
}

fn annotator_count(cluster: Cluster) -> Size {
  Set.of(cluster.marks.map(mark => mark.annotator)).size
}

// Whether each mark is with the best match that it has from each other annotator.
fn has_all_first_choices(cluster: Cluster, group_of: [Size]) -> Bool {
  for mark, links in cluster.links {
    kept = links.filter(link => group_of[link.to] == group_of[mark])
    for link in links {
      annotator = cluster.marks[link.to].annotator
      chosen = kept.first_where(one => cluster.marks[one.to].annotator == annotator)
      if link.gain > (chosen?.gain else 0) { return false }
    }
  }

  true
}

fn number_groups(sheets: [Sheet], take placed: List<Placed>, is_best: Bool) -> Plan {
  placed.sort_by(one => (one.mark.extent.start, one.mark.extent.end))
  var numbers = List<Size?>.filled(placed.size, none), group_count = 0
  var group_of: List<List<Size>> = sheets.map(sheet => List.filled(sheet.marks.size, 0))
  for Placed { mark, key } in placed {
    number = numbers[key] else group_count
    if number == group_count { group_count += 1 }
    numbers[key] = number
    group_of[mark.annotator][mark.index] = number
  }

  Plan { group_of, group_count, is_best }
}
