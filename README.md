# agreement
When several people highlight the same text or timeline, no two choose quite the same edges or labels. This Stet package works out which of their spans mark the same thing, and then tells you three things:
- **How well they agree.** The score is 1 for full agreement, and 0 for what chance would give.
- **What they agree on.** It proposes one combined annotation, from the spans that enough of them marked.
- **What they should discuss.** It lists the disputed places, worst first, and says whether each is mainly about a span's boundary, its label, or whether it should exist at all.

It can also score a whole study of many texts, by label and by person.

## Getting started
In your own Stet project, run `stet add DIR team/agreement`, where DIR is this folder. If you have no project yet, `stet new . tool empty` makes one in an empty folder.

The main call is `compare`. Give it the length of the text, each person's spans, and a source of random numbers, which it uses to estimate chance. Save this as src/main.stet, and run it with `stet run src/main.stet`.

```stet
import random
import team/agreement { Annotator, Span, Stretch }

fn main() {
  ann = Annotator {
    name: "Ann",
    spans: [
      Span { start: 10, end: 40, label: "fear" },
      Span { start: 60, end: 80, label: "hope" },
      Span { start: 150, end: 170, label: "hope" },
    ],
  }

  // Bo stopped halfway, so Ann's last span doesn't count against him.
  bo = Annotator {
    name: "Bo",
    spans: [Span { start: 12, end: 45, label: "fear" }],
    reviewed: [Stretch { start: 0, end: 100 }],
  }

  var rng = random.new(1)
  report = agreement.compare(200, [ann, bo], limit => rng.below(limit))
  if report.score is some(score) { Console.print("score {score.to_fixed(2)}") }
  for one in report.alignment.combined {
    Console.print("keep {one.span.label} at {one.span.start}..{one.span.end}")
  }

  for dispute in report.alignment.disputes {
    Console.print("discuss {dispute.topic().name} at {dispute.place.start}..{dispute.place.end}")
  }
}
```
```text
score 0.35
keep fear at 10..45
keep hope at 150..170
discuss existence at 60..80
discuss boundary at 10..45
```
Both people marked the fear, so it's kept, though they should discuss its edges. Bo read 60..80 and didn't mark it, which is the worst dispute. Only Ann read 150..170, so her span there is kept.

Positions are whole numbers in any unit that you like, such as bytes, words or milliseconds. A span includes its start and not its end. The same seed always gives the same score. If you don't need a score, `align` gives the rest without any random numbers. demo/main.stet is a longer example, in which three people highlight an interview.

## What's proved, in short
Stet's prover has checked that these hold for every input:
- Every span is in exactly one group, and no group holds two spans from the same person.
- Identical annotations have zero disagreement.
- A combined span appears only with the required support.
- Nobody is charged for missing a span that they reviewed none of.
- Every group that costs anything is listed as a dispute, once, and the worst come first.
- A study's rows by label add up to its whole, and those by person to twice that.

Two things that the score rests on are only tested: that the grouping is the cheapest one, and that the estimate of chance is fair. Both have known exceptions, so read [Limits](#limits) before you publish a score. Speed is only tested too. [What's proved, in full](#whats-proved-in-full) has the whole list.

## Scoring a whole study
`compare_study` takes many texts, and scores them together. It also gives a row for each label and each person, so that you can see where the disagreement comes from.

```stet
import random
import team/agreement { AnnotatedText, Annotator, Disagreement, Span }

fn span(start: Int, end: Int, label: Str) -> Span { Span { start, end, label } }

fn show(name: Str, found: Disagreement, score: F64?) {
  (cost, ceiling) = (misses(found.cost.total()), misses(found.ceiling))
  Console.print("{name}: {cost} of {ceiling}, score {score?.to_fixed(2) else "none"}")
}

fn misses(cost: Int) -> F64 { F64(cost) / F64(agreement.one_miss) }

fn main() {
  first = AnnotatedText {
    name: "first interview",
    length: 100,
    annotators: [
      Annotator { name: "Ann", spans: [span(10, 20, "fear"), span(30, 40, "hope")] },
      Annotator { name: "Bo", spans: [span(10, 20, "fear"), span(30, 40, "joy")] },
    ],
  }

  // Bo isn't listed, so he didn't review this one. Cy did, and marked nothing.
  second = AnnotatedText {
    name: "second interview",
    length: 100,
    annotators: [
      Annotator { name: "Ann", spans: [span(10, 20, "fear")] },
      Annotator { name: "Cy", spans: [] },
    ],
  }

  texts = [first, second]
  var rng = random.new(1)
  study = agreement.compare_study(texts, limit => rng.below(limit))
  show("study", study.disagreement, study.score)
  for row in study.labels { show(row.name, row.disagreement, row.score) }
  for row in study.people { show(row.name, row.disagreement, row.score) }
  for one in study.confusions { Console.print("{one.a} or {one.b}: {one.pairs} confused") }
  for one in study.disputes {
    place = one.dispute.place
    Console.print("discuss {place.start}..{place.end} in the {texts[one.text].name}")
  }
}
```
```text
study: 2 of 5, score 0.50
fear: 1 of 3, score 0.58
hope: 0.5 of 1, score 0.38
joy: 0.5 of 1, score 0.37
Ann: 2 of 5, score 0.50
Bo: 1 of 4, score 0.67
Cy: 1 of 1, score 0.00
hope or joy: 1 confused
discuss 30..40 in the first interview
discuss 10..20 in the second interview
```
Each line with a score gives the cost of the disagreement and the most that it could have been. The unit is a *miss*, which is one person's leaving out one span.

## Joining near spans
Some people highlight a passage in one sweep, and others sentence by sentence, so the one who swept is said to have missed the extra spans. To prevent that, join each text's spans before you score it.

```stet
import team/agreement { Annotator, Span }

fn span(start: Int, end: Int) -> Span { Span { start, end, label: "hope" } }

fn main() {
  marked = [
    Annotator { name: "Ann", spans: [span(100, 200)] },
    Annotator { name: "Bo", spans: [span(100, 149), span(151, 200)] },
  ]

  joined = agreement.join_near_spans(300, marked, distance: 2)
  for one in joined[1].spans { Console.print("Bo has {one.start}..{one.end}") }
  Console.print("disputes as marked: {agreement.align(300, marked).disputes.size}")
  Console.print("disputes once joined: {agreement.align(300, joined).disputes.size}")
}
```
```text
Bo has 100..200
disputes as marked: 2
disputes once joined: 0
```

## The calls in detail
### One text
Positions run from 0 to `length`. One person's spans may overlap, and may come in any order. Someone with no `reviewed` list reviewed everything.

Leave a gap in `reviewed` only for what was really skipped, and not for the blanks between paragraphs. A span has to be cut in two at a gap, and its pieces are taken as one passage only if someone else's span bridges them (see Pieces, below).

`align(length, annotators, options)` returns:

| Field | What it holds |
|-|-|
| `groups` | The spans that are taken to mark the same thing. A member stands for `annotators[member.annotator].spans[member.index]`. |
| `disagreement` | Its `cost` in three parts, `boundary`, `label` and `existence`, and a `rate()` from 0 to 1. |
| `combined` | A span for each group with enough support. It has the commonest label, and the median edges of those who chose that label. A group that repeats another gives no span, and may lengthen that one's (see Pieces). Combined spans may overlap. |
| `disputes` | Each group that costs anything, with its `place`, `cost`, `severity()`, main `topic()`, and who it was `missed_by`. |

`compare(length, annotators, random_below, options)` returns that `alignment`, the disagreement `by_chance`, and the `score`. A score of 1 is full agreement, 0 is what chance would give, and less is worse than chance. It's none if no span lies where a second person looked, or if chance can't disagree, as when everyone marks the whole text.

Both fail with a `Problem` that says what's wrong, such as a span that's empty, out of bounds or outside what its own annotator reviewed.

| Option | Default | What it sets |
|-|-|-|
| `boundary_weight` | 50 | The charge for edges that differ. Lower it to pair short events that are near but don't overlap. |
| `label_weight` | 50 | The charge for labels that differ. At 100 they're never paired. |
| `label_pairs` | `[]` | Other charges for particular labels, as in `LabelPair { a: "fear", b: "worry", weight: 10 }`. |
| `support` | `:majority` | Who has to back a combined span: a `:majority` or `:everyone` of its reviewers, or `:at_least(n)` of them. |
| `trials` | 30 | How many times the marks are shifted. Use some hundreds if there are only a few spans. |
| `effort` | 2000 | How many steps for each span go into finding the cheapest grouping. |

### A study
`compare_study(texts, random_below, options)` takes texts that each have a `name`, a `length` and their `annotators`. One name is one person throughout, and someone who isn't listed for a text didn't review it. Marks are shifted only within their own text, so people get no credit for agreeing on which texts have which labels, only on where they go.

| Field | What it holds |
|-|-|
| `reports` | Each text's, just as `compare` gives it if it's run on them in order with the same `random_below`. |
| `disagreement`, `by_chance` | The costs and ceilings of all the texts, added up. Each `is_lowest` only if every text's is. |
| `score` | From those sums, as for one text. A text with no score of its own still counts. |
| `labels` | A row for each label that a span has. It has what that label's spans are charged, each set against each other person. Where two labels are paired, each bears its own span's part, to within a millionth. |
| `people` | A row for each person who's listed. It has all the charges between them and anyone else, so the rows add up to twice the whole. `missed` is how much of its existence cost they missed themselves. |
| `confusions` | Two labels `a` and `b`, in order, with how many `pairs` of real spans were charged for that difference, and their label `cost`. The commonest come first, and ties go by the labels. |
| `disputes` | Each `dispute`, with the index of its `text`, worst first. Ties go by the order of the texts, and then as in the text. |

A row has a `name`, its number of `spans`, its `disagreement`, the same `by_chance`, and a `score`. Rows are in the order of their names. They divide up the same groups and the same trials, and nothing is aligned again for one.

A study may have no texts. It fails with a `StudyProblem`, which is `:bad_text(name, problem)` for the first text that has a `Problem`, `:repeated_text(name)`, or `:bad_options(problem)` for contradictory label pairs.

### Joining
`join_near_spans(length, annotators, distance)` returns annotators to pass to `align` or `compare`, or to put in a study's text. Those calls never join anything themselves, and their indexes are then into the joined spans.

Two spans of one person are *near* if they have the same label, and at most `distance` positions lie between them, reviewed or not. Near spans become one, from the earliest start to the latest end, and so on along a chain. A distance of 0 joins just those that touch or overlap. Spans with other labels make no difference.

What's joined is then cut at the gaps in that person's review, so its parts are pieces (see Pieces, below). If Bo marks 10..20 and 26..30, and skipped 21..22 and 24..25, a distance of 6 gives him 10..21, 22..24 and 25..30.

The annotators keep their order, their names and their `reviewed` regions. Each one's spans come back in order of start, then end, then label. A text that `align` refuses is refused with the same `Problem`, which points at the span as you gave it.

A `Distance` can't be negative, and passing a negative Int panics, so check a number from outside with `Distance.of`.

## How it measures
**Costs.** Each span is set against each other annotator. If they have no span in its group, that costs 1 (`one_miss`, in a `Cost`'s whole numbers), times the share of it that they reviewed. If they have one, it costs only this percentage of that:

    boundary_weight × ((start difference + end difference) / sum of both lengths)²  +  label_weight, if the labels differ

The two spans are first cut down to where both people were looking without a break. If one goes on across a gap in the other person's review, each position there that they read and didn't give their span's label adds 1 to the differences, and 1 to the lengths. If the percentage reaches 100, they can't be in one group. The rate is the total cost, divided by its `ceiling`, which is what it would be if everyone else had missed each span.

**Pieces.** Two spans of one person are *pieces* of one passage if they have one label, one ends where a gap in that person's review starts, and the other starts where the gap ends. Someone else's span *bridges* them if it has their label and overlaps both. A group holds just one of the pieces, and the rest are *left over*, in other groups. Whoever bridged a left-over piece hasn't missed it. In place of a miss, it costs this percentage of one, at most 100, as a difference of boundaries:

    boundary_weight × (left out / (2 × passage − left out))²

*Left out* is how many positions of the piece they read and didn't give its label, and *passage* is the total length of all the pieces. That's so even if the piece is grouped with some other span of theirs, unless the two don't differ at all, or the piece bridges that span. Those pairs, and a piece that's with its bridge, are charged as any pair is, but never more than the two would cost apart.

A group *repeats* one that's been taken for the combined spans, if a supporter of that one bridges all of its own supporters. Groups of pieces can bridge each other, so those are taken last, the largest first, and one that has been taken stays. A repeat is dropped if the spans that were taken cover all of its own, under its label. Otherwise it lengthens the span that it repeats, whose votes are then counted again. If the two don't meet, or the longer span would lack the support, both are combined. So if Ann marks 50..110, and Bo and Cy skipped 100..102 and mark the rest of 50..1000, just 50..1000 is combined.

Pieces that nobody bridges stay separate spans, since there's no telling whether they were meant as one. Someone who didn't bridge a piece, and has no span in its group, is charged a miss for it as for any span.

**Groups.** It looks for the grouping that costs least. It always finds that for two annotators, and with more it may not (see Limits). Where the search runs out of `effort`, it settles for a quick grouping that still keeps every rule below, and the disagreement's `is_lowest` is false. That one moves each person's spans to their best groups, and merges two groups if that costs less, leaving behind any strays that are in the way. So a few strays don't keep apart people who marked nearly the same span.

**Support.** Once a span's label and edges are chosen, its `reviewers` are those who reviewed more than half as much of it as the supporter who reviewed the most. Its `supporters` are those of them who have a span in its group with that label. So someone who saw only a sliver can't carry a span.

**Chance.** In each trial, each person's marks are turned as on a wheel by one of your random numbers, within each stretch that someone else reviewed too, and are aligned afresh. A span that reaches where nobody else looked isn't moved. The score is 1 − the real rate / the trials' rate.

If the wheel's end would cut a span that's at most a twentieth of the stretch, that's kept whole, on the side that has more of it. If it would cut a longer one, or the spans' lengths add up to the whole stretch, the marks are rearranged in place of that turn. Their outermost spans form a row, which is split before a random one of them. The two parts change places, with the same blank or overlap between them, and the row goes to a random place where it fits. So one long span is as likely to land anywhere, and spans that filled the text still do. Spans that lie inside an outermost one go along with it, and are then shifted within it in the same way, as on a wheel of their own. A label whose spans fill the whole stretch is shifted apart from the other labels.

## Speed
The time grows about as fast as the input, if each span has only a few others near it. These times are for one core, and bench/main.stet measures most of them.

| One text | Time |
|-|-|
| Three people's 100,000 spans | About 0.2 s to align, and 2 to 5 s with 30 trials |
| The same, if the spans are all pieces of bridged passages | Over 1 s for each trial |
| Twenty people's 10,000 spans | 2 to 3 s with 30 trials |
| The same, if the passages touch | About 6 s with 30 trials |
| Thousands of people who each review a small part, if their spans lie well apart | About as quick as a few people, span for span |
| A thousand people who all mark the same ten passages | 2 s for each trial |
| 1,500 spans that all overlap each other | 3 to 4 s for each trial |

A study takes about 1.2 times as long as `compare` on each of its texts, even with 20,000 people and labels. That rises to 1.4 times with only one trial, or with a thousand readers of one text.

| A study, or joining | Time | See |
|-|-|-|
| Twenty people's 10,000 spans, in short texts that they mark much of | 2 to 3 s | bench/crowds.stet |
| Ten thousand texts with a million spans | About 20 s | bench/study.stet |
| Joining a million spans | 1 to 2 s, or about 4 s if each has its own label | bench/joining.stet |

The last two of the limits below are cases that are slower.

## Limits
- **The grouping isn't always the cheapest.** When `is_lowest` is false, another may cost less, and the order of the people may change which you get. A passage can still be split where its strays are many, and agree with each other.
- **Four people who cut a text into sections often don't get the cheapest.** With about 100 sections that touch, `is_lowest` was false for 33 of 50 generated texts, and 20 cost more than they need, by up to 3%. That can change `combined`. An `effort` of 100,000 does better. It happens to three people too, if `boundary_weight` is low.
- **A search that runs out of `effort` may blame a gap.** Gaps can make different spans look alike, and the quick grouping may then match the wrong ones, so that people who agree on all that they saw get a dispute. `is_lowest` is then false, and a higher `effort` makes it rarer.
- **Support is for a group, and not for each position.** Even with `:everyone`, 500..505 and 0..100000 are combined as 0..100000, by 2 of 2. And 0..100 and 135..235 are combined as 0..235, though nobody marked 100..135, unless `boundary_weight` is 100 or more. Both are disputed too. A span that a repeat lengthened keeps the supporters who marked only its first part.
- **A gap narrows the chance trials.** Marks are shifted only within a stretch that was reviewed without a break, so even a tiny gap moves the score. In a text of 2000, Ann's 50..1000 against Bo's 50..100 scores about 0.4, but 0.1 if Bo skipped 100..102.
- **A study that labels whole texts scores 0, however well people agree.** A span that covers its text can't be shifted, so chance agrees just as they did. Two people who give 190 of 200 texts the same label score 0, and not none. Use a measure for categories, such as Cohen's kappa.
- **A habit that people share counts as agreement.** Chance takes any place for a span to be as likely as any other. So two people who always start their one span at 0, or always put "a" before "b", score about 0.6 even if their other edges are random. Shared sentence boundaries are such a habit too. Two people who label the same ten sentences of each text at random, from three labels, score about 0.18, and more if the sentences differ widely in length.
- **Some random sections still score above 0.** If each person cuts a text in two twice over, the trials mix the two sets up, and they score about 0.4, unless each set has its own label and leaves no blank. And a section that runs on where nobody else looked isn't moved, so people who cut a text in two score about 0.2 if one of them stopped early.
- **Spans that fill a text can only change places.** If they all have one length and one label, that changes nothing, so there's no score. Longer spans that are evenly spaced and leave little blank can hardly move either, so small differences between them cost a lot of the score. With only a few spans, chance often agrees with the real marks, so a single text's score is rough.
- **Only pieces are excused.** If Cy stopped reading at Bo's gap and Di began after it, their spans aren't pieces, and only one of Bo's can share a group with a span that covers it all. So people who agree on all that they read may still be said to have missed something, even when `is_lowest` is true.
- **A passage that everyone marked in pieces may be combined as several spans,** which overlap if their gaps differ.
- **A sliver helps to choose the label.** If Ann marks 50..1000 "x", and Di stopped at 51 and marks 50..51 "a", the tie goes to "a", and nothing is combined.
- **A person's row depends on who they read with.** Someone who shares their texts with a careless reader gets a low score too, so look at `missed` as well.
- **Marks where someone never looked can move their row's score.** A span in a stretch that they skipped may be shifted into one that they read. That adds nothing to their real cost or ceiling, but changes their cost by chance. In one study, it took a score from 0.72 to 0.59.
- **Two separate passages with one label are joined too, if they're that near.** What lay between joined spans then counts as marked, even if it was left out on purpose. So keep the distance to about the size of a blank between sentences.
- **Joining can add spans.** Each stretch that someone read between two gaps gets one, for each label that's joined across it. So a large distance, with many labels and many gaps, can return far more spans than it was given.
- **A long list of `label_pairs` slows every text of a study,** whichever labels that text uses. Ten thousand small texts take 1 s with no pairs, 6 s with 5,000, and about four minutes with 125,000.
- **With thousands of people whose spans touch, or nearly do, the time nears the square of the input,** even if only a few read each position. If each cuts their own part into 30 sections, `compare` takes 6 s for 1,000 people, 16 s for 2,000, and minutes for 8,000.

## What's proved, in full
Two things aren't proved, and the score rests on both:
- **That the right spans are grouped.** The rules below hold for whichever groups are returned. That those are the cheapest is only tested.
- **That `by_chance` is what chance would give.** It's only tested that people who mark at random score about 0, with spans that are short or long, and that overlap, nest or fill the text.

Of `align`, for every input and all options:
- **Input.** It accepts all valid input, and refuses the rest. Which `Problem` it names is only tested.
- **Groups.** Every span is in exactly one group, and no group is empty or holds anything else. No group holds two spans from the same annotator, or two whose percentage reaches 100. Two spans that can't be compared, since one lies outside the reviewed region that holds the other, have no percentage and may share a group.
- **Identical annotations** have zero disagreement and no disputes. They're identical if everyone has the same spans, in any order, whatever else each reviewed.
- **Costs.** The disagreement is exactly what its groups cost by the formulas above, rounded up as src/charges.stet says. Its rate is from 0 to 1. Adding up the length of a passage is only tested.
- **Unreviewed regions.** Someone with no span in a group is charged only for the share of its spans that they reviewed, and `missed_by` names just those who reviewed some of one and didn't bridge it. A group isn't disputed if everyone who reviewed any position of it has that position in their span there, under one label. If all the groups are like that, the disagreement is zero.
- **Pieces.** A left-over piece costs nothing against someone who bridged it and gave its label to all that they read of it. If they have another span in its group, the pair costs no more than that span would alone.
- **Combined spans.** A group is combined only if it has the required support, counted as under Support above, and at least one supporter. That's counted on the span as it's returned, even if it was lengthened. Each such group is combined once, unless it's a repeat, as under Pieces above.
- **Nothing is lost.** Every position that such a group would have combined is in a combined span with its label.
- **Repeats** give no span of their own, unless they have a position that only repeats have, or perhaps where the bridging span's supporters are all pieces too, and its group is no larger. A span is lengthened only by the positions of repeats that would be lost in that way. Whether such a repeat lengthens a span or gets its own is only tested.
- **A combined span's label and edges.** No other label was chosen by more of the group, but which of two tied labels wins is only tested. Unless it was lengthened, each edge is the median among those who chose the label. Someone whose span meets a gap in their review has no say beyond it, up to the next position that they read and didn't give the label.
- **Disputes.** Each group that costs anything is listed once, with its cost and its place, and the worst come first. If someone reviewed any position of a span, and has no span there with that label, its group is one of them.

Of `compare`, whatever numbers `random_below` returns:
- Its alignment is the one that `align` returns.
- It accepts all valid input, if those numbers are in range.
- It runs as many trials as were asked for, and a shifted span keeps its length and label, and stays in the reviewed region that it was in.
- The score is 1 − the real rate / `by_chance`'s rate. It's none just when the real ceiling or the cost by chance is zero. Otherwise it's finite, at most 1, and 1 for identical annotations.

Of `compare_study`, likewise:
- **Input.** It accepts every valid study, if those numbers are in range, and refuses the rest. If any text is invalid, the refusal names the first. Which problem it gives is only tested.
- **Texts.** Each text's alignment is the one that `align` returns, and it gets as many trials as were asked for. That the trials are the very ones that `compare` would run is only tested.
- **The whole** is the sum of the texts' reports, real and by chance, and is lowest just if they all are.
- **Rows.** The labels' rows add up to exactly the whole, and the people's to exactly twice it, in each part of the cost and in the ceiling, real and by chance. No part of a row's cost is negative, and it never exceeds its ceiling. Every score follows from its own costs and ceilings, as above.
- **Unreviewed texts and regions.** A text leaves the rows of those who aren't listed for it as they were. Each charge in a row is for one span against one other person, and is at most the share of the span that they reviewed. If they reviewed none of it, nothing is added for them, even to a ceiling. In a trial, that goes by where the span lands. That each charge reaches the rows with the right names, and how two paired labels divide one, are only tested.
- **Misses and confusions.** What people missed themselves adds up to the whole's existence cost, and is within each one's own. The confusions' costs add up to the whole's label cost.
- **Disputes.** Each text's disputes are in the list once, with their text, and it has nothing else. The worst come first.

Of `join_near_spans`, for every input and distance:
- **Input.** It accepts every valid text, and refuses the rest with the `Problem` from the check that `align` runs. What it returns is valid too, so it can be scored.
- **Annotators** keep their order, their names and their reviewed regions.
- **Spans.** Each span that someone marked lies inside one of their new spans, with its label. Each position of a new span is one that they gave its label, or lies between two near spans of theirs that have it. The new spans are in order, and no two with one label touch. Two are near only across a gap, and all that the person reviewed between them has their label.
- **Joining again** with the same distance changes nothing.

**No call panics,** given arguments that fit their types, unless a total of costs overflows 64 bits, which takes at least nine thousand million misses, or there are more than 2³² spans. That leaves out a panic in your `random_below`, and running out of memory or stack. The one recursion is at most about 64 calls deep, which isn't proved. Nor is it proved that the search or the shifting ends, and the other proofs are about calls that do. They all take the claims of Stet's libraries on trust.

**Only tested,** against a slow model that tries every grouping:
- that the grouping is the cheapest when `is_lowest` says so
- which is combined, of two groups of pieces that bridge each other
- that `by_chance` adds up the trials, with each span moved to where its random number says
- which rows and confusions a study has, their order, and what each one holds, given the package's groups

**Only tested,** on examples and generated input:
- that people who agree on all that they saw have no dispute, if there are two of them, or else given enough `effort` and no span that runs across a gap
- that two people who marked the very same spans have no dispute once those are joined, whatever each of them skipped
- that a few strays don't split a passage, in any order of the people
- that what's marked where nobody else looked changes neither the disagreement nor the score, unless it lengthens a passage that's bridged elsewhere
- that the time grows about as fast as the input, if each span has only a few others near it, and however many pieces a passage has. That leaves out thousands of people whose spans touch (see Limits)
- that a study takes about as long as its texts do, however many people and labels it has
- that the default `effort` takes little longer than none, where twenty or more people mark much of each text, and that the search is skipped only where it would have given up
- that a million spans are joined in seconds
- the order of the groups and of equally severe disputes, and a dispute's `topic()` and `severity()`
