# Reviews

## 2027-01-09, of commit 3664957
Three bugs: one wrong score, and two cases of minutes where seconds would do. Below, the label is "x", the options are the defaults, and people reviewed everything, unless it says otherwise. Random numbers come from `random.new(1)`. Times are from a built caller, with up to three runs at once on four cores.

**Tried, with nothing found.** `align` matched a brute force written from the README's formulas on 6,000 small inputs with gaps, ties and several weights. `join_near_spans` matched a naive model on 10,000, and joined a million spans in 1 s. The largest positions, weights, effort and distance, an empty text, and empty or odd names and labels gave no panic. Twenty layouts of up to about 100,000 spans (tilings, near ties, nesting, one span over all) each aligned in under a second. I also ran 60,000 inputs in which everyone marks the same passages around their own gaps, and people who mark at random, which led to what follows.

### Bugs, worst first
**1. People who mark at random score up to 0.6, if their spans are long for the text.**
- *Input:* `compare_study` on 2,601 texts of length 100, one for each `a` and `b` from 0 to 50. Ann marks `a..a+50` and Bo marks `b..b+50`.
- *Right answer:* about 0. Every pair of places occurs just once, so what Ann marks says nothing about what Bo does. SPEC.md has the score corrected for chance, and README.md says "0 is what chance would give".
- *What it did:* 0.48, for the study and in every row, and the same with 1,000 trials. The real rate is 0.087, and the rate by chance is 0.167.
- *How far it goes:* with 2,000 texts and spans placed at random, it's 0.00 for spans of 5% of the text, 0.07 for 20%, 0.21 for 30%, 0.4 for 40% and 0.59 for 90%. Three people do the same. Two who each cut a text in two at a random point score 0.32. `compare` shows it too: in a text of 100, 0..50 against 25..75 scores 0.25, though its rate of 0.125 is worse than the 0.087 of random places.
- *Who it hurts:* any study of sentences, posts or short answers is told of agreement that isn't there. NOTES.md says how a trial places a span, but nothing warns of this.

**2. A long list of `label_pairs` makes a small study take minutes.**
- *Input:* `compare_study` on 10,000 texts of length 200, with a codebook of 500 labels. In text `i`, Ann marks 10..30 and 100..120 with label `i % 500`. Bo marks 11..30 with that label, and 100..121 with the next one. `label_pairs` gives each two labels a weight of 50, which makes 124,750 pairs.
- *Right answer:* a second or two. It takes 0.9 s without the pairs, each text uses just one of them, and README.md gives 20 s for 25 times as many spans.
- *What it did:* 235 s, with the same score and costs. With 300 labels it takes 60 s, and with 100 it takes 7 s.

**3. With thousands of people and spans that touch, the time nears the square of the input.**
- *Input:* `compare`, where person `i` reviewed `1000i..1000i+3000`, and cut that into 30 spans at random points. So at most three people read any position.
- *Right answer:* time in proportion. README.md says that thousands of people who each review a small part are "about as quick, span for span", and that the time grows as the input does if each span has few others near it. The 240,000 spans of 8,000 such people take 48 s if they're dealt to three people.
- *What it did:* 8 s for 1,000 people, 22 s for 2,000, and 290 s for 8,000.
- `align` shows it too. Let person `i` mark 29 spans of length 98, 100 apart, from `1000i + i % 7`. Then 4,000 people take 1 s, 16,000 take 13 s, and 32,000 take 53 s. With spans of length 60, 32,000 take 2 s.

### Known limits that could hurt a user, for the owner to decide
README.md or NOTES.md names each of these. I saw them all.
1. **Text that everyone marked can drop out of `combined`, with a score of 1 and no dispute.** This is the README's "known fault", and the one I'd mend first, since nothing shows the loss. It takes only two people. In a text of 300, Ann reviewed 0..260 and 280..300, and marks 170..260, 250..260 and 280..290. Bo reviewed 220..300, and marks 220..260 and 250..290. Only 250..290 is combined, though both marked 220..250. It was rare: 19 of the 60,000 inputs.
2. **Joining can spoil perfect agreement.** In NOTES.md's open question, the same two spans score 1 as marked, and 0.37 once joined, with a miss charged to Ann.
3. **People who agree on all that they read can be said to have missed a span,** with `is_lowest` true, against the spirit of rule 6. Ann reviewed 0..130 and marks 100..130. Bo skipped 120..130, and marks 100..120 and 130..150. Cy reviewed 120..300 and marks 120..150. Ann and Cy are each charged a third of a miss, and the score is 0.76.
4. **`:everyone` can back a span that one person marked, or nobody.** If Ann marks 500..505 and Bo 0..100000, all of 0..100000 is combined, by 2 of 2. So is 0..235, from 0..100 and 135..235. Both are disputed too.
5. **A study that labels whole texts scores 0, however well people agree.** Two people who give 190 of 200 texts the same label score 0.00, and not none.
6. **A tiny gap or a sliver moves the result a lot.** The README's cases hold: two skipped positions take a score from 0.40 to 0.10, and a reader of one position keeps 50..1000 from being combined.
