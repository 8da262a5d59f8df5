# Notes

## Open questions
- **Which measure?** SPEC.md names none. Two annotators' spans are compared as in Mathet, Widlöcher and Métivier's γ (2015). With more annotators, every pair of them is compared and the costs are added, which lets a pair leave out what one of them never reviewed. So scores won't match other tools' γ digit for digit.
- **What is the required support?** The caller chooses. The default is a majority of those who reviewed the place, and only those who chose the same label support a span.
- **What about a span that runs across a gap in someone else's review?** That person can only mark the pieces on either side, and a group holds just one span of theirs. So one piece joins the group, and the other is reported as a dispute over existence. With the cheapest grouping, this is the one known way in which a gap can add to the disagreement.

## Rules that must always hold
1. Every span belongs to exactly one group.
2. No group holds two spans from the same annotator.
3. A span is left alone when pairing it would cost too much.
4. Identical annotations have zero disagreement.
5. A combined span appears only with the required support.
6. Regions that someone never reviewed don't count against them.
7. Every disputed place is listed, and the worst come first.

## Other rules
- A span has to lie inside what its own annotator reviewed. Reviewed regions may overlap or touch, and are joined. An empty one is ignored, and an empty list means that nothing was reviewed.
- Two annotators can't have the same name. Fewer than two annotators is allowed, and gives no score.
- Labels and names are compared exactly, with no folding of case.
- A label pair is refused if it names one label twice, or gives an earlier pair another weight.
- Costs are rounded up to a millionth, so an edge that's off by one position is a dispute, though a slight one.
- Two spans can't be compared if one lies wholly outside the reviewed region that holds the other. They neither gain nor lose by sharing a group, and share one only if other spans connect them.
- Someone outside a group counts as a reviewer of its combined span only if they reviewed more than half of that span.
- A tie for a combined span's label goes to the one that sorts first. Only `:at_least` can let a tie through.
- A tie for a combined span's edge goes to the wider span. Past a gap in a supporter's review, the edge may be where they read on, or where a later span of theirs ends.
- Groups are in the order of their starts, and combined spans and equally severe disputes are in the order of their groups. Combined spans may overlap.
- A tie for a dispute's topic goes to existence, and then to the label.
- Gaps can make different spans look alike. If the search runs out of `effort` there, it may match the wrong ones, and report a slight dispute between people who agree on all that they saw. `is_lowest` is then false.
- Where several groupings cost the same, the order of the annotators and of their spans may decide which is returned.
- In a trial, a span that the wheel's end would cut in two is kept whole, on the side that has more of it. A span that reaches where nobody else looked isn't moved.
- A random number that's negative or isn't below its limit is refused.
