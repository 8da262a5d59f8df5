// Scores whole studies.

import agreement {
  AnnotatedText, Annotator, Cost, Disagreement, LabelPair, LabelRow, Options, StudyReport, one_miss,
}
import random
import ../src/samples { crowd, crowded_length, crowded_study, person, person_within, span, stretch }

fn text(name: Str, annotators: [Annotator], length: Int = 100) -> AnnotatedText {
  AnnotatedText { name, length, annotators }
}

fn two_texts() -> List<AnnotatedText> {
  [
    text("a", [
      person("Ann", [span(10, 20, "fear"), span(30, 40, "hope")]),
      person("Bo", [span(10, 20, "fear"), span(30, 40, "joy")]),
    ]),
    text("b", [person("Ann", [span(10, 20, "fear")]), person("Cy", [])]),
  ]
}

// Runs one trial, whose random numbers are 0, then 50, and then always 0.
fn scored(texts: [AnnotatedText]) -> StudyReport {
  var drawn = 0
  agreement.compare_study(
    texts,
    _ => {
      drawn += 1
      if drawn == 2 { 50 } else { 0 }
    },
    Options { trials: 1 },
  )
}

fn scored_by(seed: Int, texts: [AnnotatedText], options: Options) -> StudyReport {
  var rng = random.new(seed)
  agreement.compare_study(texts, limit => rng.below(limit), options)
}

fn misses(cost: Int) -> F64 { F64(cost) / F64(one_miss) }

// Such as "2 of 5", for a cost of two misses and a ceiling of five.
fn shown(found: Disagreement) -> Text { "{misses(found.cost.total())} of {misses(found.ceiling)}" }

fn shown_score(score: F64?) -> Text { score?.to_fixed(6) else "none" }

fn labels_of(study: StudyReport) -> List<Text> {
  study.labels.map(row => "{row.name} ({row.spans}) {shown(row.disagreement)}")
}

fn people_of(study: StudyReport) -> List<Text> {
  study.people.map(row => {
    "{row.name} ({row.spans}) {shown(row.disagreement)}, missed {misses(row.missed)}"
  })
}

fn confusions_of(study: StudyReport) -> List<Text> {
  study.confusions.map(one => "{one.a}/{one.b} ({one.pairs}) {misses(one.cost)}")
}

test "the texts' costs and ceilings are added up" {
  study = scored(two_texts())
  expect shown(study.disagreement) == "2 of 5"
  expect study.disagreement.cost == Cost { label: one_miss, existence: one_miss }
  expect labels_of(study) == ["fear (3) 1 of 3", "hope (1) 0.5 of 1", "joy (1) 0.5 of 1"]
  expect people_of(study)
    == ["Ann (3) 2 of 5, missed 0", "Bo (2) 1 of 4, missed 0", "Cy (0) 1 of 1, missed 1"]
  expect confusions_of(study) == ["hope/joy (1) 1"]
}

test "disputes that cost the same are in the order of their texts" {
  disputes = scored(two_texts()).disputes
  expect disputes.map(one => (one.text, one.dispute.place, one.dispute.severity()))
    == [(0, stretch(30, 40), 1.0), (1, stretch(10, 20), 1.0)]
}

test "the score comes from the sums" {
  study = scored(two_texts())
  expect shown(study.by_chance) == "5 of 5"
  expect study.score == 0.6
  expect study.reports.map(report => report.score) == [0.75, 0.0]
  expect study.labels.map(row => shown_score(row.score)) == ["0.666667", "0.500000", "0.500000"]
  expect study.people.map(row => row.score) == [0.6, 0.75, 0.0]
}

test "a text with no score still counts" {
  calm = text("c", ["Ann", "Bo"].map(name => person(name, [span(0, 100, "calm")])))
  study = scored(two_texts() + [calm])
  expect study.reports[2].score is none
  expect shown(study.disagreement) == "2 of 7" and shown(study.by_chance) == "5 of 7"
  expect shown_score(study.score) == "0.600000"
  expect labels_of(study)[0] == "calm (2) 0 of 2" and study.labels[0].score is none
  expect people_of(study)[1] == "Bo (3) 1 of 6, missed 0"
}

test "what only one person reviewed, or someone didn't, changes no cost" {
  var texts = two_texts() + [text("d", [person("Di", [span(5, 9, "fear")])])]
  texts[1].annotators.push(Annotator { name: "Bo", spans: [], reviewed: [] })
  (study, before) = (scored(texts), scored(two_texts()))
  expect study.disagreement == before.disagreement and study.by_chance == before.by_chance
  expect study.score == before.score
  expect study.reports.map(report => report.score) == [0.75, 0.0, none]
  expect study.labels == [LabelRow { ..before.labels[0], spans: 4 }] + before.labels[1..]
  expect study.people[..3] == before.people
  expect people_of(study)[3..] == ["Di (1) 0 of 0, missed 0"] and study.people[3].score is none
}

test "two labels each bear their own span's part" {
  ann = person("Ann", [span(0, 40, "fear")])
  bo = person_within("Bo", 0, 20, [span(0, 20, "hope")])
  study = scored([text("a", each([ann, bo], [bo, ann]))])
  expect shown(study.disagreement) == "0.75 of 1.5"
  expect study.disagreement.cost == Cost { label: 750_000 }
  expect labels_of(study) == ["fear (1) 0.25 of 0.5", "hope (1) 0.5 of 1"]
  expect people_of(study) == ["Ann (1) 0.75 of 1.5, missed 0", "Bo (1) 0.75 of 1.5, missed 0"]
  expect study.people.all(row => row.disagreement == study.disagreement)
}

test "each span of a group is set against each other person" {
  study = scored([
    text("a", [
      person("Ann", [span(10, 20, "fear")]),
      person("Bo", [span(10, 20, "fear")]),
      person("Cy", [span(10, 20, "hope")]),
      person("Di", []),
    ]),
  ])

  expect shown(study.disagreement) == "5 of 9"
  expect labels_of(study) == ["fear (2) 3 of 6", "hope (1) 2 of 3"]
  expect people_of(study) == [
    "Ann (1) 2 of 5, missed 0",
    "Bo (1) 2 of 5, missed 0",
    "Cy (1) 3 of 5, missed 0",
    "Di (0) 3 of 3, missed 3",
  ]
  expect confusions_of(study) == ["fear/hope (2) 2"]
}

test "a bridged piece is a difference of boundaries in every row" {
  bo = Annotator {
    name: "Bo",
    spans: [span(50, 100), span(102, 1000)],
    reviewed: [stretch(0, 100), stretch(102, 2000)],
  }

  study = scored([text("a", [person("Ann", [span(55, 1000)]), bo], length: 2000)])
  whole = study.disagreement
  expect whole.cost.total() == whole.cost.boundary > 0
  expect study.labels.map(row => (row.name[..], row.disagreement)) == [("x", whole)]
  expect study.people.map(row => (row.disagreement, row.missed)) == [(whole, 0), (whole, 0)]
  expect study.confusions.is_empty()
}

// A text in which two people give the same place these labels.
fn labeled(name: Str, one: Str, other: Str) -> AnnotatedText {
  text(name, [person("Ann", [span(10, 20, one)]), person("Bo", [span(10, 20, other)])])
}

test "the commonest confusions come first, whatever they cost, and ties go by the labels" {
  texts = [
    labeled("1", "c", "b"),
    labeled("2", "z", "y"),
    labeled("3", "a", "d"),
    labeled("4", "y", "z"),
    labeled("5", "c", "a"),
    labeled("6", "a", "a"),
  ]

  options = Options { label_pairs: [LabelPair { a: "z", b: "y", weight: 10 }] }
  expect confusions_of(scored_by(1, texts, options))
    == ["y/z (2) 0.4", "a/c (1) 1", "a/d (1) 1", "b/c (1) 1"]
}

test "names that differ only in case are different, and are in the order of their bytes" {
  pair = [person("ann", [span(10, 20, "hope")]), person("Zoe", [span(10, 20, "Hope")])]
  study = scored_by(1, [text("a", pair)], Options {})
  expect study.people.map(row => row.name) == ["Zoe", "ann"]
  expect labels_of(study) == ["Hope (1) 0.5 of 1", "hope (1) 0.5 of 1"]
  expect confusions_of(study) == ["Hope/hope (1) 1"]
}

test "a study that labels whole texts scores 0, however well people agree" {
  texts = List.filled_by(200, at => {
    (label, other) = if at % 2 == 0 { ("a", "b") } else { ("b", "a") }
    bo = person("Bo", [span(0, 100, if at < 10 { other } else { label })])
    text("{at}", [person("Ann", [span(0, 100, label)]), bo])
  })

  study = scored_by(1, texts, Options {})
  expect shown(study.disagreement) == "10 of 400" and study.score == 0.0
  expect confusions_of(study) == ["a/b (10) 10"]
}

test "labels aren't confused if their spans aren't paired, or can't be compared" {
  expect scored_by(1, [labeled("a", "x", "y")], Options { label_weight: 100 }).confusions.is_empty()

  bo = person_within("Bo", 0, 45, [span(40, 45, "x")])
  cy = person_within("Cy", 55, 100, [span(55, 60, "y")])
  study = scored_by(1, [text("a", [bo, cy, person("Ann", [span(40, 60, "z")])])], Options {})
  expect study.reports[0].alignment.groups.size == 1
  expect confusions_of(study) == ["x/z (1) 0.625", "y/z (1) 0.625"]
}

test "rounding doesn't put a label over its ceiling, however little of its span was read" {
  length = each(300_000, 999_999, 5_000_000)
  ann = person("Ann", [span(0, length, "fear")])
  bo = person_within("Bo", 0, 3, [span(0, each(1, 2, 3), "hope")])
  texts: List<AnnotatedText> = [text("a", each([ann, bo], [bo, ann]), length)]
  study = scored_by(1, texts, Options { label_weight: each(1, 50, 87, 99), trials: 1 })
  expect study.labels.all(row => row.disagreement.cost.total() <= row.disagreement.ceiling)
  expect sum_of(study.labels.map(row => row.disagreement)) == study.disagreement
}

test "a study with no texts has no score" {
  study = scored([])
  expect study.score is none
  expect shown(study.disagreement) == "0 of 0" and shown(study.by_chance) == "0 of 0"
  expect study.reports.is_empty() and study.disputes.is_empty()
  expect study.labels.is_empty() and study.people.is_empty() and study.confusions.is_empty()
}

fn contradictory() -> Options {
  Options {
    label_pairs: [
      LabelPair { a: "fear", b: "hope", weight: 10 },
      LabelPair { a: "hope", b: "fear", weight: 20 },
    ],
  }
}

test "contradictory label pairs are refused, with or without texts" {
  texts = two_texts()
  expect scored_by(1, texts[..each(0, 2)], contradictory()) fails :bad_options(:bad_label_pair(1))
}

test "two texts can't have one name" {
  expect scored([text("a", []), text("b", []), text("a", [])]) fails :repeated_text("a")
}

test "a refusal names the first text with a problem, and says what compare says" {
  too_long: List<Annotator> = [person("Ann", [span(0, 5), span(90, 101)])]
  texts = [text("a", []), text("b", too_long), text("c", too_long)]
  expect agreement.compare(100, too_long, _ => 0) fails :bad_span("Ann", 1)
  expect scored(texts) fails :bad_text("b", :bad_span("Ann", 1))
  expect "{agreement.StudyProblem.bad_text("b", :bad_span("Ann", 1))}"
    == "in text b, Ann's span 1 is empty, backward or out of bounds"
}

test "a text's problem comes before any other, and before any number is drawn" {
  texts = two_texts() + [text("a", []), text("last", [], length: -1)]
  expect agreement.compare_study(
    texts,
    _ => panic("a number was drawn"),
    contradictory(),
  ) fails :bad_text("last", :negative_length(-1))
}

test "a bad random number is refused, with the text that it was drawn for" {
  expect agreement.compare_study([text("empty", [])] + two_texts(), limit => limit) fails :bad_text(
    "a",
    :bad_random_number(100, 100),
  )
}

test "each text's report is compare's, and the whole is their sum" (seed: u32) {
  var rng = random.new(seed)
  texts = crowded_study(edit rng, rng.below(5))
  options = Options {
    trials: rng.between(1, 3),
    effort: [0, 2000][rng.below(2)],
    label_pairs: [LabelPair { a: "x", b: "y", weight: rng.between(1, 100) }],
  }

  var same_rng = copy rng
  study = agreement.compare_study(texts, limit => rng.below(limit), options)
  reports = texts.map(one => {
    agreement.compare(one.length, one.annotators, limit => same_rng.below(limit), options)
  })

  expect study.reports == reports
  expect rng.below(1 << 40) == same_rng.below(1 << 40)
  expect study.disagreement == sum_of(reports.map(report => report.alignment.disagreement))
  expect study.by_chance == sum_of(reports.map(report => report.by_chance))
}

test "each dispute is listed once, worst first, then by text, and then as in its text" (seed: u32) {
  var rng = random.new(seed)
  study = scored_by(seed, crowded_study(edit rng, rng.below(12)), Options { trials: 1 })
  for at, report in study.reports {
    own = study.disputes.filter(one => one.text == at)
    expect own.map(one => one.dispute) == report.alignment.disputes
  }

  expect study.disputes.all(one => one.text < study.reports.size)
  expect study.disputes.map(one => (-one.dispute.cost.total(), one.text)).is_sorted()
}

test "the labels add up to the whole and the people to twice it, and no row is over its ceiling" (
  seed: u32,
) {
  var rng = random.new(seed)
  options = Options { trials: 2, label_weight: rng.between(1, 99) }
  study = scored_by(seed, crowded_study(edit rng, rng.below(5)), options)
  expect sum_of(study.labels.map(row => row.disagreement)) == study.disagreement
  expect sum_of(study.labels.map(row => row.by_chance)) == study.by_chance
  expect study.labels.all(row => is_in_range(row.disagreement) and is_in_range(row.by_chance))
  expect sum_of(study.people.map(row => row.disagreement)) == sum_of([study.disagreement; 2])
  expect sum_of(study.people.map(row => row.by_chance)) == sum_of([study.by_chance; 2])
  expect study.people.all(row => is_in_range(row.disagreement) and is_in_range(row.by_chance))
  expect study.people.sum(row => row.missed) == study.disagreement.cost.existence
  expect study.confusions.sum(one => one.cost) == study.disagreement.cost.label
}

test "a text that someone didn't review leaves their row as it was, listed or not" (seed: u32) {
  var rng = random.new(seed)
  texts = crowded_study(edit rng, 3)
  var annotators = crowd(edit rng, 3, 3)
  if rng.chance(0.5) {
    annotators.push(Annotator { name: "Bo", spans: [], reviewed: [] })
  }

  before = scored_by(seed, texts, Options { trials: 2 })
  after = scored_by(seed, texts + [text("more", annotators, crowded_length)], Options { trials: 2 })
  expect before.people.all(row => after.people.has(row))
}

test "what others mark in a stretch that someone didn't review adds nothing to their cost" {
  ann = person("Ann", [span(10, 20), span(60, 70), span(80, 90, "y")])
  bo = person_within("Bo", 0, 50, [span(10, 20)])
  cy = person("Cy", [span(10, 20), span(60, 70, "y")])
  study = scored_by(1, [text("a", [ann, bo, cy])], Options {})
  expect people_of(study)
    == ["Ann (3) 2 of 7, missed 0", "Bo (1) 0 of 4, missed 0", "Cy (2) 2 of 7, missed 1"]
}

test "the whole, and a row, are known to be lowest only if all of their texts are" {
  var rng = random.new(1)
  hard = text("hard", crowd(edit rng, 6, 6), crowded_length)
  easy = text("easy", [person("Ann", [span(0, 5, "calm")]), person("Bo", [])])
  study = scored_by(1, each([hard, easy], [easy, hard]), Options { effort: 0, trials: 2 })
  expect not study.disagreement.is_lowest and not study.by_chance.is_lowest
  for row in study.labels {
    is_easy = row.name == "calm"
    expect row.disagreement.is_lowest == is_easy and row.by_chance.is_lowest == is_easy
  }

  for row in study.people {
    is_easy = row.name is "Ann" | "Bo"
    expect row.disagreement.is_lowest == is_easy and row.by_chance.is_lowest == is_easy
  }
}

fn is_in_range(found: Disagreement) -> Bool {
  Cost { boundary, label, existence } = found.cost
  min(boundary, min(label, existence)) >= 0 and found.cost.total() <= found.ceiling
}

fn sum_of(parts: [Disagreement]) -> Disagreement {
  cost = Cost {
    boundary: parts.sum(one => one.cost.boundary),
    label: parts.sum(one => one.cost.label),
    existence: parts.sum(one => one.cost.existence),
  }

  Disagreement {
    cost,
    ceiling: parts.sum(one => one.ceiling),
    is_lowest: parts.all(one => one.is_lowest),
  }
}
