// Counts how often each two labels were given to spans that mark the same thing.

import ./charges { can_all_share, label_charge, label_charges }
import ./costs { Weights, pair_cost }
import ./groups { Group, is_allowed }
import ./markings { Mark, are_well_formed, have_labels }
import ./measures { marks_of }
import ./texts { CheckedText }
import ./totals

// How many pairs of real spans were charged for having these two labels, and their label cost.
// The first label sorts before the second.
pub data Confusion { a: Text, b: Text, pairs: Int, cost: Int }

pub type Confusions { found: Map<(Text, Text), Confusion> }

pub fn Confusions.new() -> Confusions {
  claim result.cost() == 0

  Confusions { found: Map() }
}

pub spec fn Confusions.cost(self) -> Int { @found.values().sum(one => one.cost) }

// Adds the real groups of one text.
pub fn Confusions.add(edit self, text: CheckedText, weights: Weights, groups: [Group]) {
  proved require are_well_formed(text.sheets), have_labels(text.sheets, text.labels.size)
  proved require every group in groups { is_allowed(group, text.sheets, weights) }

  claim @cost() == (old self).cost() + charges.total_charge(text.sheets, weights, groups).label

  for at, group in groups {
    invariant @cost()
      == (old self).cost() + charges.total_charge(text.sheets, weights, groups[..at]).label

    @add_pairs(text, weights, marks_of(text.sheets, group))
  }
}

fn Confusions.add_pairs(edit self, text: CheckedText, weights: Weights, marks: [Mark]) {
  proved require can_all_share(text.sheets, weights, marks)
  proved require every mark in marks { mark.label < text.labels.size }

  claim @cost() == (old self).cost() + label_charges(text.sheets, weights, marks)

  for at, a in marks {
    invariant @cost() == (old self).cost() + label_charges(text.sheets, weights, marks[..at])

    spec before = @cost()
    for done, b in marks[..at] {
      invariant @cost()
        == before + marks[..done].sum(other => label_charge(text.sheets, weights, a, other))

      if a.label == b.label { continue }
      pair = pair_cost(text.sheets, weights, a, b) else panic("a pair costs more than it saves")

      // Spans that can't be compared may share a group, but aren't charged for their labels.
      if pair.label == 0 { continue }
      @count(text.labels[min(a.label, b.label)], text.labels[max(a.label, b.label)], pair.label)
    }
  }
}

fn Confusions.count(edit self, a: Str, b: Str, cost: Int) {
  claim @cost() == (old self).cost() + cost

  edit one = @found.get_or_insert((a, b), Confusion { a, b, pairs: 0, cost: 0 })
  one.pairs = totals.add(one.pairs, 1)
  one.cost = totals.add(one.cost, cost)
}

// Ties go by the labels.
pub fn Confusions.commonest_first(self) -> List<Confusion> {
  claim result.sum(one => one.cost) == @cost()

  var all = @found.values()
  all.sort_by(one => (-i128(one.pairs), one.a[..], one.b[..]))
  all
}
