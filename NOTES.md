# Notes

## Open questions
- **Which measure?** SPEC.md names none. Two annotators' spans are compared as in Mathet, Widlöcher and Métivier's γ (2015). With more annotators, every pair of them is compared and the costs are added, which lets a pair leave out what one of them never reviewed. So scores won't match other tools' γ digit for digit.
- **What is the required support?** The caller chooses. The default is a majority of those who reviewed the place, and only those who chose the same label support a span.
- **Should a search that runs out of `effort` be allowed to blame a gap?** Gaps can make different spans look alike, and the quick grouping may then match the wrong ones. People who agree on all that they saw get a dispute, with `is_lowest` false. That was seen in 3 of 4,000 generated inputs with many nested spans. The alternative is a higher default `effort`, which is slower and only makes it rarer.
- **Should spans that don't overlap be combined?** At the default `boundary_weight`, 0..100 and 135..235 are paired. They're disputed, but also combined as 0..235 with everyone's support, though nobody marked 100..135. A weight of 100 or more pairs only spans that overlap, and could be the default.
- **Should a gap narrow the chance trials?** Marks are shifted only within a stretch that was reviewed without a break, so even a tiny gap changes what chance gives. Ann's 50..1000 against Bo's 50..100 scores 0.38, but 0.11 if Bo skipped 100..102. The alternative is to shift across gaps, which would cut spans.

## Rules that must always hold
1. Every span belongs to exactly one group.
2. No group holds two spans from the same annotator.
3. A span is left alone when pairing it would cost too much.
4. Identical annotations have zero disagreement.
5. A combined span appears only with the required support, among those who count toward it.
6. Regions that someone never reviewed don't count against them.
7. Every disputed place is listed, and the worst come first.
8. A left-over piece never counts against someone who bridged it and gave its label to all that they read of it.
9. No position that someone read and left out is hidden.

## Other rules
- A span has to lie inside what its own annotator reviewed. Reviewed regions may overlap or touch, and are joined. An empty one is ignored, and an empty list means that nothing was reviewed.
- Two annotators can't have the same name. Fewer than two annotators is allowed, and gives no score.
- Labels and names are compared exactly, with no folding of case.
- A label pair is refused if it names one label twice, or gives an earlier pair another weight.
- Costs are rounded up to a millionth, so an edge that's off by one position is a dispute, though a slight one.
- Two spans can't be compared if one lies wholly outside the reviewed region that holds the other. They neither gain nor lose by sharing a group, and share one only if other spans connect them.
- Someone who read too little of a combined span to count toward it still helps to choose its label and its edges, and stays in its group.
- A bridged piece counts as left over even if its bridge is grouped with no other piece of the passage.
- If several of one person's spans with one label end at a gap, or start after it, each is a piece. A piece's passage is the longest run of pieces through it.
- Two left-over pieces that would save nothing by being grouped stay apart. A piece and its bridge are grouped even if that saves nothing, and so are two spans that don't differ, so that they can be combined.
- A tie for a combined span's label goes to the one that sorts first. Only `:at_least` can let a tie through.
- A tie for a combined span's edge goes to the wider span. Past a gap in the review of someone who chose its label, the edge may be where they read on, or where a later span of theirs ends.
- Groups are in the order of their starts, and combined spans and equally severe disputes are in the order of their groups. Combined spans may overlap.
- A tie for a dispute's topic goes to existence, and then to the label.
- Where several groupings cost the same, the order of the annotators and of their spans may decide which is returned.
- In a trial, a span that the wheel's end would cut in two is kept whole, on the side that has more of it. A span that reaches where nobody else looked isn't moved.
- A random number that's negative or isn't below its limit is refused.
