// What happens when many people mark one passage.

import agreement { Annotator, Options, Span, one_miss }
import random
import ../src/samples { person, span }

test "two strays don't split a passage that the rest marked, in any order of the people" {
  (half, cost) = each((6, "50.06"), (10, "82.16"))
  spans = [span(50, 100, "y"), span(200, 250, "y")]
    + List.filled(half, span(98, 198))
    + List.filled(half, span(102, 202))
  var people = List.filled_by(spans.size, at => person("{at}", [spans[at]])), rng = random.new(1)
  for _ in 0..30 {
    alignment = agreement.align(300, people)
    expect alignment.groups.map(group => group.members.size) == [1, 2 * half, 1]
    expect alignment.combined.map(one => (one.span, one.supporters.size, one.reviewers))
      == [(span(98, 202), 2 * half, 2 * half + 2)]
    expect (F64(alignment.disagreement.cost.total()) / F64(one_miss)).to_fixed(2) == cost
    rng.shuffle(edit people)
  }
}

// A span that's about as far from 1000..1100 as it can be and still be paired with it, so that it
// may suit some of those who marked that, and not the rest.
fn stray(edit rng: random.Rng) -> Span {
  size = rng.between(20, 150)
  (label, blank) = if rng.chance(0.5) { ("y", 0) } else { ("x", (100 + size) / 5) }
  distance = blank + rng.between(-6, 6)
  start = if rng.chance(0.5) { 1000 - distance - size } else { 1100 + distance }
  span(start, start + size, label)
}

// Two spans of the passage save nearly two misses by being together, and a stray next to nothing.
test "people who mark nearly the same span are one group, whatever strays lie around it" (
  seed: u32,
) {
  var rng = random.new(seed)
  for _ in 0..10 {
    versions = List.filled_by(rng.between(2, 8), _ => {
      span(1000 + rng.between(-6, 6), 1100 + rng.between(-6, 6))
    })

    marked = List.filled_by(rng.between(6, 30), _ => versions[rng.below(versions.size)])
    var people = List.filled_by(
      marked.size + 3,
      at => person("{at}", marked[min(at, marked.size)..].first_items(1)),
    )
    for _ in 0..rng.between(1, 6) {
      at = rng.below(people.size)
      people[at].spans.push(stray(edit rng))
    }

    rng.shuffle(edit people)
    alignment = agreement.align(2000, people, Options { effort: [0, 2000][rng.below(2)] })
    expect alignment.groups.any(group => {
      spans = group.members.map(member => people[member.annotator].spans[member.index])
      spans.count(one => versions.has(one)) == marked.size
    })
  }
}
