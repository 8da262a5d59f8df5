// What happens around the parts of a text that somebody didn't review.

import agreement { Alignment, Annotator, Cost, Member, Options, Span, one_miss }
import ../src/samples { person, person_within, span }

const length = 2000

// Each combined span, with how many support it, and out of how many.
fn Alignment.votes(self) -> List<(Span, Int, Int)> {
  @combined.map(one => (one.span, one.supporters.size, one.reviewers))
}

fn glancer(name: Str, label: Str = "x") -> Annotator {
  person_within(name, 0, 11, [span(10, 11, label)])
}

test "people who saw only a sliver of a span don't carry it" {
  ann = person("Ann", [span(10, 1000)])
  annotators = [ann, person("Bo", []), person("Cy", []), glancer("Di"), glancer("Ed")]
  by_majority = agreement.align(length, annotators)
  expect by_majority.combined.is_empty()

  by_anyone = agreement.align(length, annotators, Options { support: :at_least(1) })
  expect by_anyone.votes() == [(span(10, 1000), 1, 3)]
  expect by_anyone.combined[0].supporters == [Member { annotator: 0, index: 0 }]
  for alignment in [by_majority, by_anyone] {
    expect alignment.disputes.map(one => (one.cost, one.missed_by))
      == [(Cost { existence: 6 * one_miss }, [1, 2])]
  }
}

test "nor can one of them block it with another label" {
  alignment = agreement.align(length, [person("Ann", [span(10, 1000)]), glancer("Di", "y")])
  expect alignment.groups.size == 1
  expect alignment.votes() == [(span(10, 1000), 1, 1)]
}

test "a vote takes more than half as much as the best-read supporter reviewed, in the group or not" {
  ann = person_within("Ann", 0, 500, [span(400, 500)])
  bo = person_within("Bo", 450, length, [span(450, 600)])
  options = Options { support: :at_least(2) }
  expect agreement.align(length, [ann, bo], options).votes() == [(span(400, 600), 2, 2)]

  // Bo read 150 positions of the span, so it takes 76.
  (start, reviewers) = each((524, 3), (525, 2))
  cy = person_within("Cy", start, length, [])
  expect agreement.align(length, [ann, bo, cy], options).votes() == [(span(400, 600), 2, reviewers)]
}
