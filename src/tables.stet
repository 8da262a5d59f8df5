// Adds up a study's rows by name, since each text numbers its labels in its own way.

import ./ledgers { Ledger }
import ./measures { Disagreement }
import ./studies { Study }
import ./totals

// What a label's own spans are charged, each set against each other person.
pub data LabelRow {
  name: Text,
  spans: Int,
  disagreement: Disagreement,
  by_chance: Disagreement,
  score: F64?,
}

// A row, before it's scored.
data Tally {
  spans: Int = 0,
  disagreement: Disagreement = measures.nothing,
  by_chance: Disagreement = measures.nothing,
}

fn Tally.plus(self, other: Tally) -> Tally {
  Tally {
    spans: totals.add(@spans, other.spans),
    disagreement: @disagreement.plus(other.disagreement),
    by_chance: @by_chance.plus(other.by_chance),
  }
}

pub type Tables {
  pub readonly disagreement: Disagreement,
  pub readonly by_chance: Disagreement,
  labels: Map<Text, Tally>,
}

pub fn Tables.new() -> Tables {
  Tables { disagreement: measures.nothing, by_chance: measures.nothing, labels: Map() }
}

// Adds a text, given the ledgers of its real marks and of its trials. It only touches that text's
// rows, so the size of the rest of the study doesn't slow it down.
pub fn Tables.add(edit self, study: Study, real: Ledger, shifted: Ledger) {
  @disagreement = @disagreement.plus(real.whole)
  @by_chance = @by_chance.plus(shifted.whole)
  add_tallies(edit @labels, study.labels, label_tallies(study, real, shifted))
}

fn label_tallies(study: Study, real: Ledger, shifted: Ledger) -> List<Tally> {
  var spans = List.filled(study.labels.size, 0)
  for sheet in study.sheets {
    for mark in sheet.marks { spans[mark.label] = totals.add(spans[mark.label], 1) }
  }

  List.filled_by(study.labels.size, label => {
    Tally {
      spans: spans[label],
      disagreement: Disagreement { ..real.labels[label], is_lowest: real.whole.is_lowest },
      by_chance: Disagreement { ..shifted.labels[label], is_lowest: shifted.whole.is_lowest },
    }
  })
}

fn add_tallies(edit rows: Map<Text, Tally>, names: [Text], tallies: [Tally]) {
  for at, tally in tallies {
    edit row = rows.get_or_insert(names[at], Tally {})
    row = row.plus(tally)
  }
}

pub fn Tables.label_rows(self) -> List<LabelRow> {
  in_order(@labels).map(entry => {
    Tally { spans, disagreement, by_chance } = entry.value
    score = measures.score(disagreement, by_chance)
    LabelRow { name: entry.key, spans, disagreement, by_chance, score }
  })
}

fn in_order(rows: Map<Text, Tally>) -> List<MapEntry<Text, Tally>> {
  var entries = rows.entry_list()
  entries.sort_by(entry => entry.key[..])
  entries
}
