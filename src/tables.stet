// Adds up a study's rows by name, since each text numbers its labels and people in its own way.

part proofs/tables

import ./annotations { Annotator }
import ./ledgers { Ledger }
import ./markings { have_labels }
import ./measures { Disagreement, add_up, is_score_of }
import ./texts { CheckedText }
import ./totals

// What a label's own spans are charged, each set against each other person.
pub data LabelRow {
  name: Text,
  spans: Int,
  disagreement: Disagreement,
  by_chance: Disagreement,
  score: F64?,
}

// All the charges between one person and anyone else, whichever of them marked the span.
pub data PersonRow {
  name: Text,
  spans: Int,
  disagreement: Disagreement,
  by_chance: Disagreement,
  score: F64?,
  // How much of disagreement.cost.existence is for spans that this person missed. The rest is for
  // spans of theirs that others missed.
  missed: Int,
}

// A row, before it's scored. A label misses nothing.
data Tally {
  spans: Int = 0,
  disagreement: Disagreement = measures.nothing,
  by_chance: Disagreement = measures.nothing,
  missed: Int = 0,
}

spec fn Tally.is_in_range(self) -> Bool {
  @disagreement.is_in_range()
    and @by_chance.is_in_range()
    and 0 <= @missed <= @disagreement.cost.existence
}

// Whether some tallies are each in range, and come to that many times the whole.
spec fn divide_up(
  tallies: [Tally],
  times: Int,
  disagreement: Disagreement,
  by_chance: Disagreement,
) -> Bool {
  add_up(tallies, one => one.disagreement, times, disagreement)
    and add_up(tallies, one => one.by_chance, times, by_chance)
    and every one in tallies { one.is_in_range() }
}

fn Tally.plus(self, other: Tally) -> Tally {
  Tally {
    spans: totals.add(@spans, other.spans),
    disagreement: @disagreement.plus(other.disagreement),
    by_chance: @by_chance.plus(other.by_chance),
    missed: totals.add(@missed, other.missed),
  }
}

pub type Tables {
  pub readonly disagreement: Disagreement,
  pub readonly by_chance: Disagreement,
  labels: Map<Text, Tally>,
  people: Map<Text, Tally>,
}
  claim @disagreement.is_in_range() and @by_chance.is_in_range()
  claim divide_up(@labels.values(), 1, @disagreement, @by_chance)
  claim divide_up(@people.values(), 2, @disagreement, @by_chance)
  claim @people.values().sum(one => one.missed) == @disagreement.cost.existence

pub fn Tables.new() -> Tables {
  claim result.disagreement == measures.nothing and result.by_chance == measures.nothing

  Tables {
    disagreement: measures.nothing,
    by_chance: measures.nothing,
    labels: Map(),
    people: Map(),
  }
}

// Adds a text, given the ledgers of its real marks and of its trials. It only touches that text's
// rows, so the size of the rest of the study doesn't slow it down.
pub fn Tables.add(
  edit self,
  annotators: [Annotator],
  text: CheckedText,
  real: Ledger,
  shifted: Ledger,
) {
  proved require real.is_for(text), shifted.is_for(text), annotators.size == text.sheets.size
  proved require have_labels(text.sheets, text.labels.size)

  claim @disagreement.is_total_of(old @disagreement, real.whole)
  claim @by_chance.is_total_of(old @by_chance, shifted.whole)

  // A text doesn't touch the row of anyone who isn't listed for it.
  claim every name: Text {
    (any one in annotators { one.name == name }) or @people.get(name) == (old @people).get(name)
  }

  @disagreement = @disagreement.plus(real.whole)
  @by_chance = @by_chance.plus(shifted.whole)
  add_tallies(edit @labels, text.labels, label_tallies(text, real, shifted))
  names = annotators.map(annotator => annotator.name)
  add_tallies(edit @people, names, person_tallies(text, real, shifted))
}

fn label_tallies(text: CheckedText, real: Ledger, shifted: Ledger) -> List<Tally> {
  proved require real.is_for(text), shifted.is_for(text)
  proved require have_labels(text.sheets, text.labels.size)

  claim result.size == text.labels.size and divide_up(result, 1, real.whole, shifted.whole)

  var spans = List.filled(text.labels.size, 0)
  for sheet in text.sheets {
    for mark in sheet.marks { spans[mark.label] = totals.add(spans[mark.label], 1) }
  }

  List.filled_by(text.labels.size, label => {
    Tally {
      spans: spans[label],
      disagreement: Disagreement { ..real.labels[label], is_lowest: real.whole.is_lowest },
      by_chance: Disagreement { ..shifted.labels[label], is_lowest: shifted.whole.is_lowest },
    }
  })
}

fn person_tallies(text: CheckedText, real: Ledger, shifted: Ledger) -> List<Tally> {
  proved require real.is_for(text), shifted.is_for(text)

  claim result.size == text.sheets.size and divide_up(result, 2, real.whole, shifted.whole)
  claim result.sum(one => one.missed) == real.whole.cost.existence

  List.filled_by(text.sheets.size, person => {
    Tally {
      spans: text.sheets[person].marks.size,
      disagreement: Disagreement { ..real.people[person], is_lowest: real.whole.is_lowest },
      by_chance: Disagreement { ..shifted.people[person], is_lowest: shifted.whole.is_lowest },
      missed: real.missed[person],
    }
  })
}

fn add_tallies(edit rows: Map<Text, Tally>, names: [Text], tallies: [Tally]) {
  proved require names.size == tallies.size
  proved require every one in rows.values() + tallies { one.is_in_range() }

  claim every one in rows.values() { one.is_in_range() }
  claim have_same_sums(rows.values(), (old rows).values() + tallies)
  claim every name: Text { names.has(name) or rows.get(name) == (old rows).get(name) }

  for at, tally in tallies {
    invariant have_same_sums(rows.values(), (old rows).values() + tallies[..at])

    edit row = rows.get_or_insert(names[at], Tally {})
    row = row.plus(tally)
  }
}

spec fn have_same_sums(a: [Tally], b: [Tally]) -> Bool {
  have_same_sum(a, b, one => one.disagreement)
    and have_same_sum(a, b, one => one.by_chance)
    and a.sum(one => one.missed) == b.sum(one => one.missed)
}

spec fn have_same_sum(a: [Tally], b: [Tally], part_of: fn(Tally) -> Disagreement) -> Bool {
  a.sum(one => part_of(one).cost.boundary) == b.sum(one => part_of(one).cost.boundary)
    and a.sum(one => part_of(one).cost.label) == b.sum(one => part_of(one).cost.label)
    and a.sum(one => part_of(one).cost.existence) == b.sum(one => part_of(one).cost.existence)
    and a.sum(one => part_of(one).ceiling) == b.sum(one => part_of(one).ceiling)
}

pub fn Tables.label_rows(self) -> List<LabelRow> {
  claim add_up(result, row => row.disagreement, 1, @disagreement)
  claim add_up(result, row => row.by_chance, 1, @by_chance)
  claim every row in result { is_scored(row.score, row.disagreement, row.by_chance) }

  entries = in_order(@labels)
  rows = entries.map(entry => {
    Tally { spans, disagreement, by_chance, .. } = entry.value
    score = measures.score(disagreement, by_chance)
    LabelRow { name: entry.key, spans, disagreement, by_chance, score }
  })

  spec tallies = entries.map(entry => entry.value)
  proof rows_add_up(
    rows,
    row => row.disagreement,
    tallies,
    one => one.disagreement,
    1,
    @disagreement,
  )
  proof rows_add_up(rows, row => row.by_chance, tallies, one => one.by_chance, 1, @by_chance)
  rows
}

pub fn Tables.person_rows(self) -> List<PersonRow> {
  claim add_up(result, row => row.disagreement, 2, @disagreement)
  claim add_up(result, row => row.by_chance, 2, @by_chance)
  claim every row in result { is_scored(row.score, row.disagreement, row.by_chance) }
  claim result.sum(row => row.missed) == @disagreement.cost.existence
  claim every row in result { 0 <= row.missed <= row.disagreement.cost.existence }

  entries = in_order(@people)
  rows = entries.map(entry => {
    Tally { spans, disagreement, by_chance, missed } = entry.value
    score = measures.score(disagreement, by_chance)
    PersonRow { name: entry.key, spans, disagreement, by_chance, score, missed }
  })

  spec tallies = entries.map(entry => entry.value)
  proof rows_add_up(
    rows,
    row => row.disagreement,
    tallies,
    one => one.disagreement,
    2,
    @disagreement,
  )
  proof rows_add_up(rows, row => row.by_chance, tallies, one => one.by_chance, 2, @by_chance)
  rows
}

// Whether neither cost is over its ceiling, and the score follows from them.
pub spec fn is_scored(score: F64?, disagreement: Disagreement, by_chance: Disagreement) -> Bool {
  disagreement.is_in_range()
    and by_chance.is_in_range()
    and is_score_of(score, disagreement, by_chance)
}

fn in_order(rows: Map<Text, Tally>) -> List<MapEntry<Text, Tally>> {
  claim is_permutation(result, rows.entry_list())
  claim have_same_sums(result.map(entry => entry.value), rows.values())

  var entries = rows.entry_list()
  entries.sort_by(entry => entry.key[..])
  entries
}
