// What happens around the parts of a text that somebody didn't review.

import agreement { Alignment, Annotator, Cost, Member, Options, Span, Stretch, Support, one_miss }
import random
import ../src/samples { person, person_within, skipper, span, stretch }

const length = 2000

// Each combined span, with how many support it, and out of how many.
fn Alignment.votes(self) -> List<(Span, Int, Int)> {
  @combined.map(one => (one.span, one.supporters.size, one.reviewers))
}

fn glancer(name: Str, label: Str = "x") -> Annotator {
  person_within(name, 0, 11, [span(10, 11, label)])
}

test "people who saw only a sliver of a span don't carry it" {
  ann = person("Ann", [span(10, 1000)])
  annotators = [ann, person("Bo", []), person("Cy", []), glancer("Di"), glancer("Ed")]
  by_majority = agreement.align(length, annotators)
  expect by_majority.combined.is_empty()

  by_anyone = agreement.align(length, annotators, Options { support: :at_least(1) })
  expect by_anyone.votes() == [(span(10, 1000), 1, 3)]
  expect by_anyone.combined[0].supporters == [Member { annotator: 0, index: 0 }]
  for alignment in [by_majority, by_anyone] {
    expect alignment.disputes.map(one => (one.cost, one.missed_by))
      == [(Cost { existence: 6 * one_miss }, [1, 2])]
  }
}

test "nor does one of them count against it by choosing a label that loses" {
  alignment = agreement.align(length, [person("Ann", [span(10, 1000)]), glancer("Di", "y")])
  expect alignment.groups.size == 1
  expect alignment.votes() == [(span(10, 1000), 1, 1)]
}

test "but a sliver helps to choose the label, and can win a tie" {
  di = person_within("Di", 0, 51, [span(50, 51, "a")])
  alignment = agreement.align(length, [person("Ann", [span(50, 1000)]), di])
  expect alignment.groups.size == 1 and alignment.combined.is_empty()
  expect alignment.disputes.map(one => one.topic()) == [:label]
}

test "a vote takes more than half as much as the best-read supporter reviewed, in the group or not" {
  ann = person_within("Ann", 0, 500, [span(400, 500)])
  bo = person_within("Bo", 450, length, [span(450, 600)])
  options = Options { support: :at_least(2) }
  expect agreement.align(length, [ann, bo], options).votes() == [(span(400, 600), 2, 2)]

  // Bo read 150 positions of the span, so it takes 76.
  (start, reviewers) = each((524, 3), (525, 2))
  cy = person_within("Cy", start, length, [])
  expect agreement.align(length, [ann, bo, cy], options).votes() == [(span(400, 600), 2, reviewers)]
}

// Someone who marked 50..1000, but for the two positions that they skipped.
fn skipper_at(name: Str, gap: Int) -> Annotator {
  skipper(name, length, [stretch(gap, gap + 2)], [span(50, 1000)])
}

fn Alignment.is_undisputed(self) -> Bool { @disputes.is_empty() and @disagreement.cost == Cost {} }

test "a passage that a gap cuts in two isn't missed by someone who marked it whole" {
  var rng = random.new(1)
  annotators = [person("Ann", [span(50, 1000)]), skipper_at("Bo", 100)]
  report = agreement.compare(length, annotators, limit => rng.below(limit))
  expect report.alignment.groups.size == 2 and report.alignment.is_undisputed()
  expect report.score == 1.0
  expect report.alignment.votes() == [(span(50, 1000), 2, 2)]
}

test "nor if a third person's gap cuts it too, there or elsewhere" {
  cy = skipper_at("Cy", each(100, 500))
  annotators = [person("Ann", [span(50, 1000)]), skipper_at("Bo", 100), cy]
  expect agreement.align(length, annotators).is_undisputed()
}

test "a passage may have many pieces" {
  bo = skipper("Bo", length, [stretch(30, 32), stretch(60, 62)], [span(10, 90)])
  alignment = agreement.align(length, [person("Ann", [span(10, 90)]), bo])
  expect alignment.groups.size == 3 and alignment.is_undisputed()
  expect alignment.votes() == [(span(10, 90), 2, 2)]
}

test "two people who each bridge the other's gap agree, and their passage is combined" {
  var rng = random.new(1)
  annotators = [skipper_at("Bo", 100), skipper_at("Cy", 500)]
  report = agreement.compare(length, annotators, limit => rng.below(limit))
  expect report.alignment.is_undisputed() and report.score == 1.0
  expect report.alignment.votes() == [(span(50, 1000), 2, 2)]
}

test "what's left out of a bridged piece is a difference of edges, against the whole passage" {
  alignment = agreement.align(length, [person("Ann", [span(55, 1000)]), skipper_at("Bo", 100)])
  [dispute] = alignment.disputes else panic("there should be one dispute")
  expect dispute.topic() == :boundary and dispute.missed_by.is_empty()

  // That's 50% of (5 / (948 + 943))², rounded up.
  expect alignment.disagreement.cost == Cost { boundary: 4 }
  expect alignment.combined.map(one => one.span.end) == [1000]
}

test "the piece that's grouped with its bridge is charged as any pair is" {
  alignment = agreement.align(length, [person("Ann", [span(50, 1500)]), skipper_at("Bo", 100)])

  // That's 50% of (500 / (1398 + 898))², of nearly two misses.
  expect alignment.disputes.map(one => one.cost) == [Cost { boundary: 47_393 }]
}

test "a span that stops at the gap bridges nothing" {
  alignment = agreement.align(length, [person("Ann", [span(50, 100)]), skipper_at("Bo", 100)])
  expect alignment.disputes.map(one => (one.place, one.cost, one.missed_by))
    == [(stretch(102, 1000), Cost { existence: one_miss }, [0])]
  expect alignment.votes() == [(span(50, 100), 2, 2)]
}

test "nor does one with another label" {
  ann = person("Ann", [span(50, 1000, "y")])
  disputes = agreement.align(length, [ann, skipper_at("Bo", 100)]).disputes
  expect disputes.any(one => one.missed_by == [0] and one.cost == Cost { existence: one_miss })
}

test "pieces that nobody bridges stay separate spans" {
  ann = person("Ann", [span(50, 100), span(102, 1000)])
  alignment = agreement.align(length, [ann, skipper_at("Bo", 100)])
  expect alignment.is_undisputed()
  expect alignment.votes() == [(span(50, 100), 2, 2), (span(102, 1000), 2, 2)]
}

// Passages that may overlap or nest, with edges that often meet those of the gaps.
fn any_passages(edit rng: random.Rng) -> List<Span> {
  List.filled_by(rng.between(1, 4), _ => {
    start = rng.below(40)
    span(start, rng.between(start + 1, 40), ["x", "x", "y"][rng.below(3)])
  })
}

fn any_gaps(edit rng: random.Rng) -> List<Stretch> {
  var gaps = List<Stretch>(), from = rng.below(12)
  while from < 40 {
    gaps.push(stretch(from, from + rng.between(1, 4)))
    from = gaps[gaps.size - 1].end + rng.between(1, 16)
  }

  gaps
}

test "two people who mark the same passages have no dispute, however gaps cut them" (seed: u32) {
  var rng = random.new(seed)
  passages = any_passages(edit rng)
  ann = skipper("Ann", length, if rng.chance(0.3) { [] } else { any_gaps(edit rng) }, passages)
  bo = skipper("Bo", length, any_gaps(edit rng), passages)
  expect agreement.align(length, [ann, bo]).is_undisputed()
}

test "left-over pieces aren't combined a second time" {
  ann = person("Ann", [span(50, 1000)])
  (gap, support) = (each(100, 500), each(Support.majority, :at_least(1)))
  annotators = [ann, skipper_at("Bo", 100), skipper_at("Cy", gap)]
  expect agreement.align(length, annotators, Options { support }).votes()
    == [(span(50, 1000), 3, 3)]
}

test "nor if they come before their bridge, or it's a piece itself" {
  ann = each(person("Ann", [span(55, 1000)]), skipper_at("Ann", 900))
  alignment = agreement.align(length, [ann, skipper_at("Bo", 100), skipper_at("Cy", 100)])
  expect alignment.combined.map(one => (one.span.end, one.supporters.size)) == [(1000, 3)]
}

test "they are combined if their bridge supports nothing that is" {
  // Ann's span is outvoted by another label, which leaves out the start of the passage.
  others = ["Di", "Ed", "Flo", "Gus"].map(name => person(name, [span(102, 1000, "y")]))
  annotators = [person("Ann", [span(50, 1000)]), skipper_at("Bo", 100), skipper_at("Cy", 100)]
  alignment = agreement.align(length, annotators + others, Options { support: :at_least(2) })
  expect alignment.combined.map(one => one.span) == [span(50, 100), span(102, 1000, "y")]
}

test "or if someone with no gap there marked just that piece" {
  di = person("Di", [span(50, 100), span(102, 1000)])
  annotators = [person("Ann", [span(50, 1000)]), skipper_at("Bo", 100), di]
  expect agreement.align(length, annotators).combined.size == 2
}

test "a left-over piece that goes beyond its bridge's combined span lengthens it" {
  ann = person("Ann", [each(span(50, 110), span(55, 1000))])
  alignment = agreement.align(length, [ann, skipper_at("Bo", 100), skipper_at("Cy", 100)])
  expect alignment.votes() == [(span(50, 1000), 3, 3)]
}

test "but not if that piece lacks the support" {
  (ann, cy) = (person("Ann", [span(50, 110)]), person("Cy", [span(50, 110)]))
  expect agreement.align(length, [ann, skipper_at("Bo", 100), cy]).votes()
    == [(span(50, 110), 3, 3)]
}

test "pieces on both sides lengthen one span, which keeps its group" {
  gaps: List<Stretch> = [stretch(100, 102), stretch(200, 202)]
  skippers = ["Bo", "Cy"].map(name => skipper(name, 400, gaps, [span(50, 300)]))
  alignment = agreement.align(400, [person("Ann", [span(95, 205)])] + skippers)
  expect alignment.groups.size == 3
  expect alignment.votes() == [(span(50, 300), 3, 3)] and alignment.combined[0].group == 1
}

test "a lengthened span may start where none of its group's spans does" {
  bo = skipper("Bo", 300, [stretch(60, 62)], [span(20, 60), span(62, 70), span(72, 200)])
  annotators = [person("Ann", [span(50, 200)]), bo]
  alignment = agreement.align(300, annotators, Options { support: :at_least(1) })
  expect alignment.votes() == [(span(20, 200), 2, 2)]
  expect alignment.groups[alignment.combined[0].group].members
    == [Member { annotator: 0, index: 0 }, Member { annotator: 1, index: 2 }]
}

test "text that both of two people marked is combined" {
  ann = Annotator {
    name: "Ann",
    spans: [span(170, 260), span(250, 260), span(280, 290)],
    reviewed: [stretch(0, 260), stretch(280, 300)],
  }

  alignment =
    agreement.align(300, [ann, person_within("Bo", 220, 300, [span(220, 260), span(250, 290)])])
  expect alignment.votes() == [(span(170, 290), 2, 2)]
  expect alignment.is_undisputed()
}

test "a piece is combined by itself if the span that it repeats doesn't reach it" {
  others = ["Di", "Ed", "Flo"].map(name => person(name, [span(50, 80)]))
  annotators = [person("Ann", [span(50, 110)]), skipper_at("Bo", 100), skipper_at("Cy", 100)]
  alignment = agreement.align(length, annotators + others, Options { support: :at_least(2) })
  expect alignment.votes() == [(span(50, 100), 6, 6), (span(102, 1000), 2, 6)]
}

test "or if the longer span would lack the support" {
  // Di read too little of either part to vote on it, but enough of the two together.
  ann = person_within("Ann", 0, 110, [span(50, 110)])
  di = Annotator { name: "Di", spans: [], reviewed: [stretch(50, 80), stretch(551, 1000)] }
  annotators = [ann, skipper_at("Bo", 100), skipper_at("Cy", 100), di]
  expect agreement.align(length, annotators, Options { support: :everyone }).votes()
    == [(span(50, 110), 3, 3), (span(102, 1000), 2, 2)]
}
