// Counts how often each two labels were given to spans that mark the same thing.

import ./costs { Weights, pair_cost }
import ./groups { Group }
import ./measures { marks_of }
import ./studies { Study }
import ./totals

// How many pairs of real spans were charged for having these two labels, and their label cost.
// The first label sorts before the second.
pub data Confusion { a: Text, b: Text, pairs: Int, cost: Int }

pub type Confusions { found: Map<(Text, Text), Confusion> }

pub fn Confusions.new() -> Confusions { Confusions { found: Map() } }

// Adds the real groups of one text.
pub fn Confusions.add(edit self, study: Study, weights: Weights, groups: [Group]) {
  for group in groups {
    marks = marks_of(study.sheets, group)
    for at, a in marks {
      for b in marks[..at] {
        if a.label == b.label { continue }
        pair = pair_cost(study.sheets, weights, a, b) else panic("a pair costs more than it saves")

        // Spans that can't be compared may share a group, but aren't charged for their labels.
        if pair.label == 0 { continue }
        @count(study.labels[min(a.label, b.label)], study.labels[max(a.label, b.label)], pair.label)
      }
    }
  }
}

fn Confusions.count(edit self, a: Str, b: Str, cost: Int) {
  edit one = @found.get_or_insert((a, b), Confusion { a, b, pairs: 0, cost: 0 })
  one.pairs = totals.add(one.pairs, 1)
  one.cost = totals.add(one.cost, cost)
}

// Ties go by the labels.
pub fn Confusions.commonest_first(self) -> List<Confusion> {
  var all = @found.values()
  all.sort_by(one => (-i128(one.pairs), one.a[..], one.b[..]))
  all
}
