// What happens when many people mark one passage. The numbered case is that of the ticket on five
// faults.

import agreement { Annotator, Options, Span, one_miss }
import random
import ../src/samples { person, span }

test "4. two strays don't split a passage that the rest marked, in any order of the people" {
  (half, cost) = each((6, "50.06"), (10, "82.16"))
  spans = [span(50, 100, "y"), span(200, 250, "y")]
    + List.filled(half, span(98, 198))
    + List.filled(half, span(102, 202))
  var people = List.filled_by(spans.size, at => person("{at}", [spans[at]])), rng = random.new(1)
  for _ in 0..30 {
    alignment = agreement.align(300, people)
    expect alignment.groups.map(group => group.members.size) == [1, 2 * half, 1]
    expect alignment.combined.map(one => (one.span, one.supporters.size, one.reviewers))
      == [(span(98, 202), 2 * half, 2 * half + 2)]
    expect (F64(alignment.disagreement.cost.total()) / F64(one_miss)).to_fixed(2) == cost
    rng.shuffle(edit people)
  }
}
