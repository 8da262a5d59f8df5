// Decides which marks go together.

import ./charges { can_share }
import ./clusters { Cluster, are_fair_links }
import ./costs { Weights }
import ./exact
import ./markings { Mark, Sheet, are_well_formed, is_kept_in }
import ./totals
import ./turns

// A group's number for each annotator's marks. The groups are numbered in the order that they
// start in. If is_lowest is false, a cheaper plan may exist.
pub data Plan { group_of: List<List<Size>>, group_count: Size, is_lowest: Bool }

// Whether a plan has a number for each mark, and uses all of its numbers.
pub spec fn Plan.covers(self, sheets: [Sheet]) -> Bool {
  @group_of.size == sheets.size
    and (every annotator, numbers in @group_of {
      numbers.size == sheets[annotator].marks.size
        and every number in numbers { number < @group_count }
    })
    and every number in 0..@group_count { @is_used(number) }
}

pub spec fn Plan.is_used(self, number: Int) -> Bool {
  any numbers in @group_of {
    any own in numbers { own == number }
  }
}

pub spec fn Plan.number_of(self, mark: Mark) -> Size? {
  @group_of.get(mark.annotator)?.get(mark.index)
}

// Whether each two marks that get the same number may share a group.
pub spec fn Plan.is_fair(self, sheets: [Sheet], weights: Weights) -> Bool {
  every a: Mark {
    every b: Mark {
      if is_kept_in(sheets, a)
          and is_kept_in(sheets, b)
          and a != b
          and @number_of(a) == @number_of(b) {
        can_share(sheets, weights, a, b)
      }
    }
  }
}

// A mark, with a number that only the marks of its group have.
data Placed { mark: Mark, key: Int }

pub fn find_plan(sheets: [Sheet], weights: Weights, effort: Size) -> Plan {
  proved require are_well_formed(sheets)

  claim never panics except [totals.too_large, "deep recursion"]
  claim result.covers(sheets), result.is_fair(sheets, weights)

  var placed = List<Placed>(), is_lowest = true
  all = clusters.find_clusters(sheets, weights)
  for at, cluster in all {
    invariant is_placement(placed, sheets) and are_fairly_placed(placed, sheets, weights)
    invariant every earlier in 0..at {
      every mark in all[earlier].marks { is_placed(mark, placed) }
    }

    invariant every later in at..all.size {
      every mark in all[later].marks { not is_placed(mark, placed) }
    }

    (group_of, is_cluster_lowest) = group_cluster(cluster, effort)
    if not is_cluster_lowest { is_lowest = false }

    // Marks that can't be compared stay together only while a third one connects them.
    firsts = clusters.connect(cluster.links, group_of)
    proof allowed_is_fair(cluster, sheets, weights)
    place(edit placed, cluster.marks, firsts, proof_only(sheets), proof_only(weights))
  }

  number_groups(sheets, placed, is_lowest)
}

// Adds some marks, each with a key that stands for the first of its group.
fn place(
  edit placed: List<Placed>,
  marks: [Mark],
  firsts: [Size],
  sheets: ProofOnly<[Sheet]>,
  weights: ProofOnly<Weights>,
) {
  proved require is_placement(placed, sheets), are_fairly_placed(placed, sheets, weights)
  proved require marks.all_distinct(mark => mark),
    every mark in marks { is_kept_in(sheets, mark) and not is_placed(mark, placed) }
  proved require firsts.size == marks.size
  proved require every a, first in firsts {
    first <= a and every b, other in firsts {
      a == b or first != other or can_share(sheets, weights, marks[a], marks[b])
    }
  }

  claim is_placement(placed, sheets), are_fairly_placed(placed, sheets, weights)
  claim every mark: Mark {
    is_placed(mark, placed) == (is_placed(mark, old placed) or marks.has(mark))
  }

  base = placed.size
  for at, mark in marks {
    invariant placed.size == base + at and placed[..base] == old placed
    invariant every later in base..placed.size {
      placed[later].mark == marks[later - base] and placed[later].key == base + firsts[later - base]
    }

    placed.push(Placed { mark, key: base + firsts[at] })
  }
}

// Returns a group's number for each mark, and whether that's known to be the best grouping.
fn group_cluster(cluster: Cluster, effort: Size) -> (List<Size>, Bool) {
  claim cluster.allows_grouping(result.0)

  quick = turns.group_by_turns(cluster)
  if annotator_count(cluster) <= 2 or has_all_first_choices(cluster, quick) { return (quick, true) }
  if not exact.is_hopeless(cluster, quick, effort)
      and exact.best_grouping(cluster, effort) is some(best) {
    return (best, true)
  }

  (turns.with_merges(cluster, quick), false)
}

fn annotator_count(cluster: Cluster) -> Size {
  Set.of(cluster.marks.map(mark => mark.annotator)).size
}

// Whether each mark is with the best match that it has from each other annotator.
fn has_all_first_choices(cluster: Cluster, group_of: [Size]) -> Bool {
  proved require group_of.size == cluster.marks.size

  for mark, links in cluster.links {
    kept = links.filter(link => group_of[link.to] == group_of[mark])
    for link in links {
      annotator = cluster.marks[link.to].annotator
      chosen = kept.first_where(one => cluster.marks[one.to].annotator == annotator)
      if link.gain > (chosen?.gain else 0) { return false }
    }
  }

  true
}

fn number_groups(sheets: [Sheet], take placed: List<Placed>, is_lowest: Bool) -> Plan {
  proved require are_well_formed(sheets), is_placement(placed, sheets)
  proved require every sheet in sheets {
    every mark in sheet.marks { is_placed(mark, placed) }
  }

  claim result.covers(sheets)
  claim every a in old placed {
    every b in old placed {
      (result.number_of(a.mark) == result.number_of(b.mark)) == (a.key == b.key)
    }
  }

  placed.sort_by(one => (one.mark.extent.start, one.mark.extent.end))
  var numbers = List<Size?>.filled(placed.size, none)
  var plan = Plan {
    group_of: sheets.map(sheet => List.filled(sheet.marks.size, 0)),
    group_count: 0,
    is_lowest,
  }

  for at, Placed { mark, key } in placed {
    invariant every done in 0..at {
      numbers[placed[done].key] is not none
        and plan.number_of(placed[done].mark) == numbers[placed[done].key]
    }

    invariant every a, given in numbers {
      if given is some(number) {
        number < plan.group_count and every b, other in numbers { a == b or other != given }
      }
    }

    invariant every number in 0..plan.group_count {
      any done in 0..at { numbers[placed[done].key] == number }
    }

    number = numbers[key] else plan.group_count
    if number == plan.group_count { plan.group_count += 1 }
    numbers[key] = number
    plan.group_of[mark.annotator][mark.index] = number
  }

  prove every one in placed {
    plan.number_of(one.mark) is some(number) and numbers[one.key] == number and plan.is_used(number)
  }

  prove every annotator, sheet in sheets {
    every index, mark in sheet.marks {
      is_placed(mark, placed) and plan.group_of[annotator][index] < plan.group_count
    }
  }

  plan
}

spec fn is_placed(mark: Mark, placed: [Placed]) -> Bool {
  any one in placed { one.mark == mark }
}

spec fn is_placement(placed: [Placed], sheets: [Sheet]) -> Bool {
  placed.all_distinct(one => one.mark)
    and every one in placed { is_kept_in(sheets, one.mark) and 0 <= one.key < placed.size }
}

spec fn are_fairly_placed(placed: [Placed], sheets: [Sheet], weights: Weights) -> Bool {
  every a in placed {
    every b in placed {
      a.mark == b.mark or a.key != b.key or can_share(sheets, weights, a.mark, b.mark)
    }
  }
}

proof fn allowed_is_fair(cluster: Cluster, sheets: [Sheet], weights: Weights) {
  require are_fair_links(cluster.links, cluster.marks, sheets, weights)

  claim every a, one in cluster.marks {
    every b, other in cluster.marks {
      not cluster.allows(a, b) or can_share(sheets, weights, one, other)
    }
  }
}
