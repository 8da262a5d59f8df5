import random
import ./src/samples { crowd, crowded_length, person, person_within, skipper, span, stretch }

// Writes each group as its members' names and indexes, such as "Ann0 Bo1".
fn groups_of(annotators: [Annotator], options: Options = Options {}) -> List<Text> {
  align(200, annotators, options).groups.map(group => {
    group.members.map(member => "{annotators[member.annotator].name}{member.index}").join(" ")
  })
}

test "spans that are close are grouped, and the groups are in the text's order" {
  ann = person("Ann", [span(100, 120), span(10, 30)])
  bo = person("Bo", [span(12, 33), span(60, 70), span(98, 120, "y")])
  cy = person("Cy", [span(9, 28)])
  expect groups_of([ann, bo, cy]) == ["Ann1 Bo0 Cy0", "Bo1", "Ann0 Bo2"]
}

test "the label decides between two spans that are as close" {
  ann = person("Ann", [span(10, 20, "x"), span(10, 20, "y")])
  expect groups_of([ann, person("Bo", [span(11, 21, "y")])]) == ["Ann0", "Ann1 Bo0"]
}

test "a span is left alone when pairing it would cost too much" {
  pair = [person("Ann", [span(10, 20)]), person("Bo", [span(25, 35)])]
  expect groups_of(pair) == ["Ann0", "Bo0"]
  expect groups_of(pair, Options { boundary_weight: 40 }) == ["Ann0 Bo0"]

  unlike = [person("Ann", [span(10, 20, "x")]), person("Bo", [span(10, 20, "y")])]
  expect groups_of(unlike, Options { label_weight: 99 }) == ["Ann0 Bo0"]
  expect groups_of(unlike, Options { label_weight: 100 }) == ["Ann0", "Bo0"]
}

test "a long span doesn't bring together two that are far apart" {
  ann = person("Ann", [span(0, 100)])
  expect groups_of([ann, person("Bo", [span(0, 30)]), person("Cy", [span(80, 100)])])
    == ["Ann0 Bo0", "Cy0"]
}

test "pieces from two separate reviews are grouped only through a span that covers both" {
  bo = person_within("Bo", 0, 90, [span(80, 90)])
  cy = person_within("Cy", 110, 200, [span(110, 120)])
  expect groups_of([bo, cy]) == ["Bo0", "Cy0"]
  expect groups_of([bo, cy, person("Ann", [span(80, 120)])]) == ["Bo0 Cy0 Ann0"]
}

test "every span is in one group, with no other span of its annotator" (seed: u32) {
  var rng = random.new(seed)
  annotators = crowd(edit rng, rng.below(7), 6)
  alignment = align(crowded_length, annotators)
  members = alignment.groups.flat_map(group => group.members)
  expect members.size == annotators.sum(annotator => annotator.spans.size)
  expect Set.of(members).size == members.size
  for group in alignment.groups {
    expect Set.of(group.members.map(member => member.annotator)).size == group.members.size > 0
  }
}

test "the groups are in the order of their starts" (seed: u32) {
  var rng = random.new(seed)
  annotators = crowd(edit rng, rng.between(1, 4), 6)
  starts = align(crowded_length, annotators).groups.map(group => {
    group.members.map(member => annotators[member.annotator].spans[member.index].start).min()
      else -1
  })

  expect starts.is_sorted()
}

test "the disagreement is split into boundaries, labels and existence" {
  ann = person("Ann", [span(0, 10), span(50, 60), span(100, 110)])
  bo = person("Bo", [span(5, 15), span(50, 60, "y")])
  observed = align(200, [ann, bo]).disagreement
  expect observed.cost == Cost { boundary: one_miss / 4, label: one_miss, existence: one_miss }
  expect observed.ceiling == 5 * one_miss
  expect observed.rate() == 0.45
}

test "the rate is 1 when nothing can be paired, and 0 when nothing is marked" {
  expect align(200, [person("Ann", [span(0, 10)]), person("Bo", [])]).disagreement.rate() == 1.0
  expect align(200, [person("Ann", []), person("Bo", [])]).disagreement.rate() == 0.0
}

test "identical annotations have zero disagreement, in any order and with repeats" (seed: u32) {
  var rng = random.new(seed)
  original = crowd(edit rng, 1, 12)[0]
  annotators = List.filled_by(rng.between(2, 9), at => {
    var spans = original.spans + original.spans.first_items(2)
    rng.shuffle(edit spans)
    Annotator {
      name: "copy {at}",
      spans,
      reviewed: if at % 2 == 0 { original.reviewed } else { none },
    }
  })

  expect align(crowded_length, annotators).disagreement.cost == Cost {}
}

test "stopping early isn't a disagreement, even in the middle of a span" {
  ann = person("Ann", [span(10, 30), span(90, 120), span(150, 160)])
  spans: List<Span> = [span(10, 30), span(90, 100)]
  expect align(200, [ann, person_within("Bo", 0, 100, spans)]).disagreement.cost == Cost {}
  expect align(200, [ann, person("Bo", spans)]).disagreement.cost
    == Cost { boundary: one_miss / 4, existence: one_miss }
}

test "what's marked where nobody else looked changes nothing" (seed: u32) {
  var rng = random.new(seed)
  annotators = crowd(edit rng, 3, 4)
  var more = copy annotators
  edit first = more[0]
  first.reviewed = (first.reviewed else []) + [stretch(crowded_length, 40)]
  first.spans.push(span(crowded_length, rng.between(crowded_length + 1, 40)))
  more.push(Annotator { name: "absent", spans: [], reviewed: [] })
  expect align(40, more).disagreement == align(40, annotators).disagreement
}

test "people who agree on all that they saw have no dispute, whatever they skipped" (seed: u32) {
  var rng = random.new(seed)
  truth = crowd(edit rng, 1, 4)[0].spans
  var annotators = List<Annotator>()
  if rng.chance(0.5) { annotators.push(person("thorough", truth)) }
  for at in 0..4 {
    start = rng.below(crowded_length)
    gap = stretch(start, rng.between(start + 1, crowded_length))

    // With more than two people, a passage that's cut into pieces can still leave a dispute.
    if truth.any(one => one.start < gap.start and gap.end < one.end) { continue }
    annotators.push(skipper("{at}", crowded_length, [gap], truth))
  }

  alignment = align(crowded_length, annotators, Options { effort: 1_000_000 })
  expect alignment.disputes.is_empty() and alignment.disagreement.cost == Cost {}
}

// Ann couldn't see which of two spans starts first, and Bo and Di which ends last. Sorting that out
// means moving two people's spans at once, which only the exact search does.
test "a search that runs out of effort can mismatch spans that gaps made alike, and says so" {
  cut_short: List<Span> = [span(7, 14), span(5, 14), span(7, 9), span(6, 14)]
  annotators = [
    person_within("Ann", 7, 24, [span(7, 19), span(7, 21), span(7, 9), span(7, 17)]),
    person_within("Bo", 0, 14, cut_short),
    person_within("Cy", 0, 20, [span(7, 19), span(5, 20), span(7, 9), span(6, 17)]),
    person_within("Di", 0, 14, cut_short),
  ]

  hurried = align(24, annotators).disagreement
  expect not hurried.is_lowest and hurried.cost == Cost { boundary: 14_716 }
  patient = align(24, annotators, Options { effort: 20_000 }).disagreement
  expect patient.is_lowest and patient.cost == Cost {}
}

test "of two pieces on either side of a gap in a review, one is left over, at no cost" {
  bo = Annotator {
    name: "Bo",
    spans: [span(20, 40), span(60, 70)],
    reviewed: [stretch(0, 40), stretch(60, 200)],
  }

  annotators = [person("Ann", [span(20, 70)]), bo]
  expect align(200, annotators).groups.size == 2
  expect align(200, annotators).disagreement.cost == Cost {}
}

test "what someone read after a gap, and didn't mark, is disputed" {
  ann = person("Ann", [span(0, 150)])
  bo = Annotator { ..person("Bo", [span(0, 50)]), reviewed: [stretch(0, 50), stretch(100, 200)] }
  alignment = align(200, [ann, bo])
  expect alignment.disputes.map(one => (one.place, one.topic())) == [(stretch(0, 150), :boundary)]

  // That's just what they'd be charged if the gap were cut out of the text.
  without_gap = align(150, [person("Ann", [span(0, 100)]), person("Bo", [span(0, 50)])])
  expect (alignment.disagreement.rate() - without_gap.disagreement.rate()).abs() < 1e-6
}

test "the alignment says when a cheaper grouping may exist" {
  annotators = [
    person("Ann", [span(0, 10)]),
    person("Bo", [span(6, 16), span(0, 4)]),
    person("Cy", [span(0, 10), span(8, 18)]),
  ]

  expect not align(200, annotators, Options { effort: 0 }).disagreement.is_lowest
  expect align(200, annotators).disagreement.is_lowest
}

test "a large panel that nearly agrees needs no search" {
  panel = List.filled_by(40, at => person("{at}", [span(at % 5, 50), span(60, 90 + at % 7)]))
  alignment = align(200, panel, Options { effort: 0 })
  expect alignment.groups.size == 2 and alignment.disagreement.is_lowest
}

fn combined_spans(annotators: [Annotator], support: Support = :majority) -> List<Span> {
  align(200, annotators, Options { support }).combined.map(one => one.span)
}

test "a combined span appears only with the required support" {
  (all, two, one) = (span(0, 10), span(50, 60), span(100, 110))
  annotators = [person("Ann", [all, two, one]), person("Bo", [all, two]), person("Cy", [all])]
  expect combined_spans(annotators) == [all, two]
  expect combined_spans(annotators, :everyone) == [all]
  expect combined_spans(annotators, :at_least(1)) == [all, two, one]
  expect combined_spans(annotators, :at_least(3)) == [all]
  expect combined_spans(annotators, :at_least(4)).is_empty()
}

test "support is for a group, so everyone may back positions that nobody marked" {
  pair = [person("Ann", [span(0, 100)]), person("Bo", [span(135, 235)])]
  paired = align(300, pair, Options { support: :everyone })
  expect paired.combined.map(one => (one.span, one.supporters.size, one.reviewers))
    == [(span(0, 235), 2, 2)]
  expect paired.disputes.map(one => (one.place, one.topic(), one.cost))
    == [(stretch(0, 235), :boundary, Cost { boundary: 1_822_500 })]

  apart = align(300, pair, Options { support: :everyone, boundary_weight: 100 })
  expect apart.combined.is_empty()
  expect apart.disputes.map(one => (one.place, one.missed_by))
    == [(stretch(0, 100), [1]), (stretch(135, 235), [0])]
}

test "only those who chose its label support a span, or shape it" {
  ann = person("Ann", [span(10, 30, "y")])
  bo = person("Bo", [span(5, 40, "x")])
  cy = person("Cy", [span(12, 32, "y")])
  supporters: List<Member> = [Member { annotator: 0, index: 0 }, Member { annotator: 2, index: 0 }]
  expect align(200, [ann, bo, cy]).combined
    == [Combined { span: span(10, 32, "y"), group: 0, supporters, reviewers: 3 }]
  expect combined_spans([ann, bo, cy], :everyone).is_empty()
}

test "half isn't a majority, and a tie that's let through goes to the label that sorts first" {
  pair = [person("Ann", [span(10, 30, "y")]), person("Bo", [span(11, 30, "x")])]
  expect combined_spans(pair).is_empty()
  expect combined_spans(pair, :at_least(1)) == [span(11, 30, "x")]
}

test "someone who didn't review most of a span has no vote against it" {
  ann = person("Ann", [span(100, 110)])
  support = each(Support.majority, :everyone)
  expect combined_spans([ann, person_within("Bo", 0, each(50, 105), [])], support) == ann.spans
  expect combined_spans([ann, person_within("Bo", 0, 106, [])], support).is_empty()
}

test "those who stopped early don't decide how far a combined span goes" {
  stopped = ["Di", "Ed"].map(name => person_within(name, 0, 50, [span(10, 50)]))
  far = each(199, 200)
  (short, long) = ([span(10, 60)], [span(10, far)])
  expect combined_spans([person("Ann", short), person("Bo", long), person("Cy", long)] + stopped)
    == long
}

test "nor do they outvote people who read on, and chose to stop" {
  stopped = ["Di", "Ed"].map(name => person_within(name, 0, 70, [span(10, 70)]))
  (short, long) = ([span(10, 60)], [span(10, 150)])
  expect combined_spans([person("Ann", short), person("Bo", short), person("Cy", long)] + stopped)
    == [span(10, 70)]
}

test "a combined span doesn't go on over what most of its supporters read after a gap, and left out" {
  ann = person("Ann", [span(10, 190)])
  reviewed: List<Stretch> = [stretch(0, 50), stretch(52, 200)]
  brief = ["Bo", "Cy"].map(name => Annotator { name, spans: [span(10, 50)], reviewed })
  expect combined_spans([ann] + brief) == [span(10, 52)]
}

test "identical annotations combine to themselves" (seed: u32) {
  var rng = random.new(seed)
  original = crowd(edit rng, 1, 8)[0]
  copies = ["Ann", "Bo", "Cy"].map(name => Annotator { ..original, name })
  expect in_order(combined_spans(copies, :everyone)) == in_order(original.spans)
}

fn in_order(spans: [Span]) -> List<Span> { spans.sorted_by(one => (one.start, one.end, one.label)) }

// The ends that someone can be taken to have chosen. If a span stops at a gap, those include where
// they read on, and the ends of their later spans with that label.
fn ends_of(work: Annotator, own: Span) -> List<Int> {
  [before, after] = (work.reviewed else []) else panic("a crowd's people have two regions")
  if own.end != before.end or before.end == after.start { return [own.end] }
  later = work.spans.filter(one => one.label == own.label and one.start >= after.start)
  [own.end, after.start] + later.map(one => one.end)
}

fn starts_of(work: Annotator, own: Span) -> List<Int> {
  [before, after] = (work.reviewed else []) else panic("a crowd's people have two regions")
  if own.start != after.start or before.end == after.start { return [own.start] }
  earlier = work.spans.filter(one => one.label == own.label and one.end <= before.end)
  [own.start, before.end] + earlier.map(one => one.start)
}

fn is_piece(work: Annotator, own: Span) -> Bool {
  [before, after] = (work.reviewed else []) else panic("a crowd's people have two regions")
  gap = (before.end, after.start)
  before.end < after.start and work.spans.any(other => {
    other.label == own.label and ((own.end, other.start) == gap or (other.end, own.start) == gap)
  })
}

// The spans of a group that have a label, each with the person who marked it.
fn choices_of(annotators: [Annotator], group: Group, label: Str) -> List<(Annotator, Span)> {
  group.members
    .map(member => (annotators[member.annotator], annotators[member.annotator].spans[member.index]))
    .filter(((_, own)) => own.label == label)
}

// Whether each edge of a combined span was chosen in its own group, or else further out in a group
// that could have lengthened it. That's one which gives no span of its own, and has a piece with
// the label that a span of the first overlaps.
fn has_chosen_edges(one: Combined, alignment: Alignment, annotators: [Annotator]) -> Bool {
  Span { start, end, label } = one.span
  own = choices_of(annotators, alignment.groups[one.group], label)
  var repeats = List<(Annotator, Span)>()
  for number, group in alignment.groups {
    if alignment.combined.any(other => other.group == number) { continue }
    choices = choices_of(annotators, group, label)
    is_bridged = choices.any(((work, piece)) => {
      is_piece(work, piece)
        and own.any(((_, bridge)) => bridge.start < piece.end and piece.start < bridge.end)
    })

    if is_bridged { repeats += choices }
  }

  starts = own.flat_map(((work, chosen)) => starts_of(work, chosen))
  ends = own.flat_map(((work, chosen)) => ends_of(work, chosen))
  starts_earlier = starts.any(other => start < other)
    and repeats.any(((work, chosen)) => starts_of(work, chosen).has(start))
  ends_later = ends.any(other => other < end)
    and repeats.any(((work, chosen)) => ends_of(work, chosen).has(end))
  (starts.has(start) or starts_earlier) and (ends.has(end) or ends_later)
}

test "a combined span's edges were marked with its label, in its group or in a repeat of it" (
  seed: u32,
) {
  var rng = random.new(seed)
  annotators = crowd(edit rng, 6, 4)
  alignment = align(crowded_length, annotators, Options { support: :at_least(1) })
  for number, group in alignment.groups {
    has_piece = group.members.any(member => {
      work = annotators[member.annotator]
      is_piece(work, work.spans[member.index])
    })

    expect has_piece or alignment.combined.any(one => one.group == number)
  }

  for one in alignment.combined { expect has_chosen_edges(one, alignment, annotators) }
}

// Few crowds have a span that's lengthened in this way.
test "that holds of an edge that only the repeat has" {
  ann = skipper("Ann", 300, [stretch(0, 0)], [span(50, 200)])
  bo = skipper("Bo", 300, [stretch(60, 62)], [span(20, 70), span(72, 200)])
  alignment = align(300, [ann, bo], Options { support: :at_least(1) })
  [one] = alignment.combined else panic("one span should be combined")
  expect one.span == span(20, 200) and has_chosen_edges(one, alignment, [ann, bo])
  expect not has_chosen_edges(Combined { ..one, span: span(each(19, 21), 200) }, alignment, [
    ann,
    bo,
  ])
}

test "the disputed places come worst first, each with what it's about" {
  agreed = span(180, 190)
  ann = person("Ann", [span(0, 10), span(50, 60), span(100, 110), agreed])
  bo = person("Bo", [span(5, 15), span(50, 60, "y"), span(100, 110), agreed])
  cy = person("Cy", [span(0, 10), agreed])
  found = align(200, [ann, bo, cy]).disputes
  expect found.map(one => (one.place, one.group, one.severity(), one.topic())) == [
    (stretch(50, 60), 1, 3.0, :existence),
    (stretch(100, 110), 2, 2.0, :existence),
    (stretch(0, 15), 0, 0.5, :boundary),
  ]

  expect found[0].cost == Cost { label: one_miss, existence: 2 * one_miss }
  expect found[0].missed_by == [2] and found[2].missed_by.is_empty()
}

test "a tie for a dispute's topic goes to existence" {
  ann = person("Ann", [span(0, 20)])
  bo = person("Bo", [span(0, 20, "y")])
  found = align(100, [ann, bo, person_within("Cy", 0, 10, [])]).disputes
  expect found.map(one => (one.cost, one.topic()))
    == [(Cost { label: one_miss, existence: one_miss }, :existence)]
}

test "and then to the label" {
  pair = [person("Ann", [span(0, 10)]), person("Bo", [span(5, 15, "y")])]
  found = align(100, pair, Options { boundary_weight: 100, label_weight: 25 }).disputes
  expect found.map(one => (one.cost, one.topic()))
    == [(Cost { boundary: one_miss / 2, label: one_miss / 2 }, :label)]
}

test "disputes that are equally severe are in the text's order" {
  ann = person("Ann", [span(100, 110), span(50, 60), span(0, 10)])
  found = align(200, [ann, person("Bo", [span(50, 60, "y")])]).disputes
  expect found.map(one => (one.place.start, one.topic()))
    == [(0, :existence), (50, :label), (100, :existence)]
}

test "nobody is said to have missed what they never reviewed" {
  ann = person("Ann", [span(100, 110)])
  bo = person_within("Bo", 0, 100, [])
  expect align(200, [ann, bo]).disputes.is_empty()
  expect align(200, [ann, bo, person("Cy", [])]).disputes.map(one => one.missed_by) == [[2]]
}

test "the disputes account for all of the disagreement" (seed: u32) {
  var rng = random.new(seed)
  alignment = align(crowded_length, crowd(edit rng, 4, 4))
  var total = Cost {}
  for one in alignment.disputes {
    expect one.severity() > 0.0
    expect one.missed_by.is_empty() == (one.cost.existence == 0)
    total = total.plus(one.cost)
  }

  expect total == alignment.disagreement.cost
}

test "a span goes with the label that's closer to its own" {
  ann = person("Ann", [span(0, 10, "worry")])
  bo = person("Bo", [span(0, 10, "hope"), span(1, 11, "fear")])
  near = LabelPair { a: "worry", b: "fear", weight: 10 }
  unused = LabelPair { a: "joy", b: "hope", weight: 5 }
  expect groups_of([ann, bo]) == ["Ann0 Bo0", "Bo1"]
  expect groups_of([ann, bo], Options { label_pairs: [near, unused, near] }) == ["Bo0", "Ann0 Bo1"]
}

test "a pair of labels that contradicts another, or names one label twice, is refused" {
  first = LabelPair { a: "x", b: "y", weight: 10 }
  second = each(LabelPair { a: "y", b: "x", weight: 20 }, LabelPair { a: "z", b: "z", weight: 20 })
  expect align(9, [], Options { label_pairs: [first, second] }) fails :bad_label_pair(1)
}
