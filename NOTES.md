# Notes

## Rules that must always hold
1. Every span belongs to exactly one group, and no group holds two spans from the same annotator.
2. A span is left alone when pairing it would cost too much.
3. Identical annotations have zero disagreement.
4. A combined span appears only with the required support, among those who count toward it. Every position that a group with that support would have combined is in a combined span with its label.
5. A text or a stretch that someone never reviewed doesn't count against them. It adds nothing to their real cost or ceiling, in the whole or in any row, though marks there may still move their cost by chance.
6. Every disputed place is listed once, for its text and for its study, and the worst come first.
7. A left-over piece never counts against someone who bridged it and gave its label to all that they read of it.
8. No position that someone read and left out is hidden, except between near spans that the caller chose to join first. Scoring never joins any.
9. Each text's alignment in a study is the one it has alone.
10. In a study, the labels' rows add up to exactly the whole, and the people's to exactly twice it, in each part of the cost and in the ceiling, real and by chance. No row's cost exceeds its ceiling.
11. Each span that someone marked lies inside one of their joined spans, with its label.
12. Joined spans can always be scored, so none covers a position that its person didn't review. Joining them again with the same distance changes nothing.
13. Two people who marked the very same spans have no dispute once those are joined, whatever each of them skipped.

## Other rules
**Input**
- Reviewed regions may overlap or touch, and are joined. An empty one is ignored, and an empty list means that nothing was reviewed.
- Two annotators can't have the same name. Fewer than two annotators is allowed.
- Labels and names, of people and of texts, are compared exactly, with no folding of case. They're ordered by their bytes, so "Zoe" comes before "ann".
- A label pair is refused if it names one label twice, or gives an earlier pair another weight.
- A random number that's negative or isn't below its limit is refused, and in a study the refusal names the text that it was drawn for.
- All of a study's input is checked before any random number is drawn. A text's problem comes before a repeated text name, and that before the label pairs.

**Groups and disputes**
- Costs are rounded up to a millionth, so an edge that's off by one position is a dispute, though a slight one.
- Two spans that can't be compared neither gain nor lose by sharing a group, and share one only if other spans connect them. They aren't a confusion of their labels, since they aren't charged for that.
- If several of one person's spans with one label end at a gap, or start after it, each is a piece. A piece's passage is the longest run of pieces through it. A bridged piece counts as left over even if its bridge is grouped with no other piece of the passage.
- Two left-over pieces that would save nothing by being grouped stay apart. A piece and its bridge are grouped even if that saves nothing, and so are two spans that don't differ, so that they can be combined. The search gives up at most 3 millionths of a miss for each thousand such pairs.
- Where several groupings cost the same, the order of the annotators and of their spans may decide which is returned.
- Groups are in the order of their starts, and combined spans and equally severe disputes are in the order of their groups.
- A tie for a dispute's topic goes to existence, and then to the label.

**Combined spans**
- Someone who read too little of a combined span to count toward it still helps to choose its edges, as well as its label, and stays in its group.
- A tie for the label goes to the one that sorts first. Only `:at_least` can let a tie through.
- A tie for an edge goes to the wider span. Past a gap in the review of someone who chose its label, the edge may be where they read on, or where a later span of theirs ends.
- Of two equally large groups of pieces that bridge each other, the earlier one is combined.
- A repeat of several spans lengthens the one that was taken first, and several repeats do so in the order of their groups. The longer span keeps its own group, and its supporters are from that group alone.

**Trials**
- A span that lies inside two outermost spans goes along with the later of them.
- A trial draws one random number for each wheel, and two more if it's rearranged, so how many it draws depends on those before.

**A study's rows**
- Where two labels are paired, they divide the cost in proportion to what each span had at stake, which is what the other person would be charged for missing it. A left-over piece has nothing at stake, and bears only its own charge for what was left out of it.
- What a person missed themselves is given for the real marks only.
- A row is known to be lowest if every text that has its label, or lists its person, is.
