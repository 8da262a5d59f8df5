# Notes

## Rules that must always hold
1. Every span belongs to exactly one group.
2. No group holds two spans from the same annotator.
3. A span is left alone when pairing it would cost too much.
4. Identical annotations have zero disagreement.
5. A combined span appears only with the required support, among those who count toward it.
6. Regions that someone never reviewed don't count against them.
7. Every disputed place is listed, and the worst come first.
8. A left-over piece never counts against someone who bridged it and gave its label to all that they read of it.
9. No position that someone read and left out is hidden, except between near spans that the caller chose to join first. Scoring never joins any.
10. In a study, the labels' rows add up to exactly the whole, and the people's to exactly twice it, in each part of the cost and in the ceiling, real and by chance.
11. No row's cost exceeds its ceiling.
12. A text or a stretch that someone didn't review never adds to their real cost or ceiling, in the whole or in any row. Marks there may still move their cost by chance.
13. Each text's alignment in a study is the one it has alone, and each of its disputes is in the study's list once.
14. Each span that someone marked lies inside one of their joined spans, with its label.
15. Joining again with the same distance changes nothing.
16. Joined spans can always be scored, so none covers a position that its person didn't review.
17. Every position that a group with the required support would have combined is in a combined span with its label.
18. Two people who marked the very same spans have no dispute once those are joined, whatever each of them skipped.

## Other rules
- A span has to lie inside what its own annotator reviewed. Reviewed regions may overlap or touch, and are joined. An empty one is ignored, and an empty list means that nothing was reviewed.
- Two annotators can't have the same name. Fewer than two annotators is allowed, and gives no score.
- Labels and names, of people and of texts, are compared exactly, with no folding of case. They're ordered by their bytes, so "Zoe" comes before "ann".
- A label pair is refused if it names one label twice, or gives an earlier pair another weight.
- Costs are rounded up to a millionth, so an edge that's off by one position is a dispute, though a slight one.
- Two spans can't be compared if one lies wholly outside the reviewed region that holds the other. They neither gain nor lose by sharing a group, and share one only if other spans connect them.
- Someone who read too little of a combined span to count toward it still helps to choose its label and its edges, and stays in its group.
- A bridged piece counts as left over even if its bridge is grouped with no other piece of the passage.
- If several of one person's spans with one label end at a gap, or start after it, each is a piece. A piece's passage is the longest run of pieces through it.
- Two left-over pieces that would save nothing by being grouped stay apart. A piece and its bridge are grouped even if that saves nothing, and so are two spans that don't differ, so that they can be combined. The search gives up at most 3 millionths of a miss for each thousand such pairs.
- Of two equally large groups of pieces that bridge each other, the earlier one is combined.
- A repeat of several spans lengthens the one that was taken first, and several repeats do so in the order of their groups. The longer span keeps its own group, and its supporters are from that group alone.
- A tie for a combined span's label goes to the one that sorts first. Only `:at_least` can let a tie through.
- A tie for a combined span's edge goes to the wider span. Past a gap in the review of someone who chose its label, the edge may be where they read on, or where a later span of theirs ends.
- Groups are in the order of their starts, and combined spans and equally severe disputes are in the order of their groups. Combined spans may overlap.
- A tie for a dispute's topic goes to existence, and then to the label.
- Where several groupings cost the same, the order of the annotators and of their spans may decide which is returned.
- In a trial, a span that reaches where nobody else looked isn't moved. One that lies inside two outermost spans goes along with the later of them.
- A trial draws one random number for each wheel, and two more if it's rearranged, so how many it draws depends on those before.
- A random number that's negative or isn't below its limit is refused.
- All of a study's input is checked before any random number is drawn. If several things are wrong, the refusal is for the first text with a problem, or else a repeated text name, or else the label pairs. A bad random number names the text that it was drawn for.
- Where two labels are paired, they divide the cost in proportion to what each span had at stake, which is what the other person would be charged for missing it. A left-over piece has nothing at stake, and bears only its own charge for what was left out of it.
- Two spans that share a group but can't be compared aren't a confusion of their labels, since they aren't charged for that.
- What a person missed themselves is given for the real marks only.
- A row is known to be lowest if every text that has its label, or lists its person, is.
- Joining refuses a text with the problem that `align` gives. A negative distance is the caller's mistake, which its type rules out as it does a negative weight, and isn't a `Problem`.
