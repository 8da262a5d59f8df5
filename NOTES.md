# Notes

## Open questions
- **Which measure?** SPEC.md names none. Two annotators' spans are compared as in Mathet, Widlöcher and Métivier's γ (2015). With more annotators, every pair of them is compared and the costs are added, which lets a pair leave out what one of them never reviewed. So scores won't match other tools' γ digit for digit.
- **What is the required support?** The caller chooses. The default is a majority of those who reviewed the place, and only those who chose the same label support a span.
- **What about a span that runs across a gap in someone else's review?** That person can only mark the pieces on either side, and a group holds just one span of theirs. So one piece joins the group, and the other is reported as a dispute over existence. This is the one way in which a gap can add to the disagreement.

## Rules that must always hold
1. Every span belongs to exactly one group.
2. No group holds two spans from the same annotator.
3. A span is left alone when pairing it would cost too much.
4. Identical annotations have zero disagreement.
5. A combined span appears only with the required support.
6. Regions that someone never reviewed don't count against them.
7. Every disputed place is listed, and the worst come first.

## Other rules
