// Decides which marks go together.

import ./clusters { Cluster }
import ./costs { Weights }
import ./studies { Mark, Sheet }
import ./turns

// A group's number for each annotator's marks. The groups are numbered in the order that they
// start in.
pub data Plan { group_of: List<List<Size>>, group_count: Size }

// A mark, with a number that only the marks of its group have.
data Placed { mark: Mark, key: Int }

pub fn find_plan(sheets: [Sheet], weights: Weights) -> Plan {
  var placed = List<Placed>()
  for cluster in clusters.find_clusters(sheets, weights) {
    group_of = turns.group_by_turns(cluster)

    // Marks that can't be compared stay together only while a third one connects them.
    firsts = clusters.connect(cluster.links, (a, b) => group_of[a] == group_of[b])
    base = placed.size
    for at, mark in cluster.marks { placed.push(Placed { mark, key: base + firsts[at] }) }
  }

  number_groups(sheets, placed)
}

fn number_groups(sheets: [Sheet], take placed: List<Placed>) -> Plan {
  placed.sort_by(one => (one.mark.extent.start, one.mark.extent.end))
  var numbers = List<Size?>.filled(placed.size, none), group_count = 0
  var group_of: List<List<Size>> = sheets.map(sheet => List.filled(sheet.marks.size, 0))
  for Placed { mark, key } in placed {
    number = numbers[key] else group_count
    if number == group_count { group_count += 1 }
    numbers[key] = number
    group_of[mark.annotator][mark.index] = number
  }

  Plan { group_of, group_count }
}
