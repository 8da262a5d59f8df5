// Adds up a study's rows by name, since each text numbers its labels and people in its own way.

import ./ledgers { Ledger }
import ./measures { Disagreement }
import ./studies { Annotator, Study }
import ./totals

// What a label's own spans are charged, each set against each other person.
pub data LabelRow {
  name: Text,
  spans: Int,
  disagreement: Disagreement,
  by_chance: Disagreement,
  score: F64?,
}

// All the charges between one person and anyone else, whichever of them marked the span.
pub data PersonRow {
  name: Text,
  spans: Int,
  disagreement: Disagreement,
  by_chance: Disagreement,
  score: F64?,
  // How much of disagreement.cost.existence is for spans that this person missed. The rest is for
  // spans of theirs that others missed.
  missed: Int,
}

// A row, before it's scored. A label misses nothing.
data Tally {
  spans: Int = 0,
  disagreement: Disagreement = measures.nothing,
  by_chance: Disagreement = measures.nothing,
  missed: Int = 0,
}

fn Tally.plus(self, other: Tally) -> Tally {
  Tally {
    spans: totals.add(@spans, other.spans),
    disagreement: @disagreement.plus(other.disagreement),
    by_chance: @by_chance.plus(other.by_chance),
    missed: totals.add(@missed, other.missed),
  }
}

pub type Tables {
  pub readonly disagreement: Disagreement,
  pub readonly by_chance: Disagreement,
  labels: Map<Text, Tally>,
  people: Map<Text, Tally>,
}

pub fn Tables.new() -> Tables {
  Tables {
    disagreement: measures.nothing,
    by_chance: measures.nothing,
    labels: Map(),
    people: Map(),
  }
}

// Adds a text, given the ledgers of its real marks and of its trials. It only touches that text's
// rows, so the size of the rest of the study doesn't slow it down.
pub fn Tables.add(edit self, annotators: [Annotator], study: Study, real: Ledger, shifted: Ledger) {
  @disagreement = @disagreement.plus(real.whole)
  @by_chance = @by_chance.plus(shifted.whole)
  add_tallies(edit @labels, study.labels, label_tallies(study, real, shifted))
  names = annotators.map(annotator => annotator.name)
  add_tallies(edit @people, names, person_tallies(study, real, shifted))
}

fn label_tallies(study: Study, real: Ledger, shifted: Ledger) -> List<Tally> {
  var spans = List.filled(study.labels.size, 0)
  for sheet in study.sheets {
    for mark in sheet.marks { spans[mark.label] = totals.add(spans[mark.label], 1) }
  }

  List.filled_by(study.labels.size, label => {
    Tally {
      spans: spans[label],
      disagreement: Disagreement { ..real.labels[label], is_lowest: real.whole.is_lowest },
      by_chance: Disagreement { ..shifted.labels[label], is_lowest: shifted.whole.is_lowest },
    }
  })
}

fn person_tallies(study: Study, real: Ledger, shifted: Ledger) -> List<Tally> {
  List.filled_by(study.sheets.size, person => {
    Tally {
      spans: study.sheets[person].marks.size,
      disagreement: Disagreement { ..real.people[person], is_lowest: real.whole.is_lowest },
      by_chance: Disagreement { ..shifted.people[person], is_lowest: shifted.whole.is_lowest },
      missed: real.missed[person],
    }
  })
}

fn add_tallies(edit rows: Map<Text, Tally>, names: [Text], tallies: [Tally]) {
  for at, tally in tallies {
    edit row = rows.get_or_insert(names[at], Tally {})
    row = row.plus(tally)
  }
}

pub fn Tables.label_rows(self) -> List<LabelRow> {
  in_order(@labels).map(entry => {
    Tally { spans, disagreement, by_chance, .. } = entry.value
    score = measures.score(disagreement, by_chance)
    LabelRow { name: entry.key, spans, disagreement, by_chance, score }
  })
}

pub fn Tables.person_rows(self) -> List<PersonRow> {
  in_order(@people).map(entry => {
    Tally { spans, disagreement, by_chance, missed } = entry.value
    score = measures.score(disagreement, by_chance)
    PersonRow { name: entry.key, spans, disagreement, by_chance, score, missed }
  })
}

fn in_order(rows: Map<Text, Tally>) -> List<MapEntry<Text, Tally>> {
  var entries = rows.entry_list()
  entries.sort_by(entry => entry.key[..])
  entries
}
