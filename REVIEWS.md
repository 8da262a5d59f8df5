# Reviews

## 2027-01-09, of commit 3664957
Three bugs: one wrong score, and two cases of minutes where seconds would do. Below, the label is "x", the options are the defaults, and people reviewed everything, unless it says otherwise. Random numbers come from `random.new(1)`. Times are from a built caller, with up to three runs at once on four cores.

**Tried, with nothing found.** `align` matched a brute force written from the README's formulas on 6,000 small inputs with gaps, ties and several weights. `join_near_spans` matched a naive model on 10,000, and joined a million spans in 1 s. The largest positions, weights, effort and distance, an empty text, and empty or odd names and labels gave no panic. Twenty layouts of up to about 100,000 spans (tilings, near ties, nesting, one span over all) each aligned in under a second. I also ran 60,000 inputs in which everyone marks the same passages around their own gaps, and people who mark at random, which led to what follows.

### Bugs, worst first
**1. People who mark at random score up to 0.6, if their spans are long for the text.**
- *Input:* `compare_study` on 2,601 texts of length 100, one for each `a` and `b` from 0 to 50. Ann marks `a..a+50` and Bo marks `b..b+50`.
- *Right answer:* about 0. Every pair of places occurs just once, so what Ann marks says nothing about what Bo does. SPEC.md has the score corrected for chance, and README.md says "0 is what chance would give".
- *What it did:* 0.48, for the study and in every row, and the same with 1,000 trials. The real rate is 0.087, and the rate by chance is 0.167.
- *How far it goes:* with 2,000 texts and spans placed at random, it's 0.00 for spans of 5% of the text, 0.07 for 20%, 0.21 for 30%, 0.4 for 40% and 0.59 for 90%. Three people do the same. Two who each cut a text in two at a random point score 0.32. `compare` shows it too: in a text of 100, 0..50 against 25..75 scores 0.25, though its rate of 0.125 is worse than the 0.087 of random places.
- *Who it hurts:* any study of sentences, posts or short answers is told of agreement that isn't there. NOTES.md says how a trial places a span, but nothing warns of this.

**2. A long list of `label_pairs` makes a small study take minutes.**
- *Input:* `compare_study` on 10,000 texts of length 200, with a codebook of 500 labels. In text `i`, Ann marks 10..30 and 100..120 with label `i % 500`. Bo marks 11..30 with that label, and 100..121 with the next one. `label_pairs` gives each two labels a weight of 50, which makes 124,750 pairs.
- *Right answer:* a second or two. It takes 0.9 s without the pairs, each text uses just one of them, and README.md gives 20 s for 25 times as many spans.
- *What it did:* 235 s, with the same score and costs. With 300 labels it takes 60 s, and with 100 it takes 7 s.

**3. With thousands of people and spans that touch, the time nears the square of the input.**
- *Input:* `compare`, where person `i` reviewed `1000i..1000i+3000`, and cut that into 30 spans at random points. So at most three people read any position.
- *Right answer:* time in proportion. README.md says that thousands of people who each review a small part are "about as quick, span for span", and that the time grows as the input does if each span has few others near it. The 240,000 spans of 8,000 such people take 48 s if they're dealt to three people.
- *What it did:* 8 s for 1,000 people, 22 s for 2,000, and 290 s for 8,000.
- `align` shows it too. Let person `i` mark 29 spans of length 98, 100 apart, from `1000i + i % 7`. Then 4,000 people take 1 s, 16,000 take 13 s, and 32,000 take 53 s. With spans of length 60, 32,000 take 2 s.

### Known limits that could hurt a user, for the owner to decide
README.md or NOTES.md names each of these. I saw them all.
1. **Text that everyone marked can drop out of `combined`, with a score of 1 and no dispute.** This is the README's "known fault", and the one I'd mend first, since nothing shows the loss. It takes only two people. In a text of 300, Ann reviewed 0..260 and 280..300, and marks 170..260, 250..260 and 280..290. Bo reviewed 220..300, and marks 220..260 and 250..290. Only 250..290 is combined, though both marked 220..250. It was rare: 19 of the 60,000 inputs.
2. **Joining can spoil perfect agreement.** In NOTES.md's open question, the same two spans score 1 as marked, and 0.37 once joined, with a miss charged to Ann.
3. **People who agree on all that they read can be said to have missed a span,** with `is_lowest` true, against the spirit of rule 6. Ann reviewed 0..130 and marks 100..130. Bo skipped 120..130, and marks 100..120 and 130..150. Cy reviewed 120..300 and marks 120..150. Ann and Cy are each charged a third of a miss, and the score is 0.76.
4. **`:everyone` can back a span that one person marked, or nobody.** If Ann marks 500..505 and Bo 0..100000, all of 0..100000 is combined, by 2 of 2. So is 0..235, from 0..100 and 135..235. Both are disputed too.
5. **A study that labels whole texts scores 0, however well people agree.** Two people who give 190 of 200 texts the same label score 0.00, and not none.
6. **A tiny gap or a sliver moves the result a lot.** The README's cases hold: two skipped positions take a score from 0.40 to 0.10, and a reader of one position keeps 50..1000 from being combined.

## 2027-01-09, second review, of commit 31fa141
Three more bugs, all with four or more people on one stretch of text: one wrong answer, one case of minutes where seconds would do, and one small miss of what README.md promises. The conventions are as above, and the times are from a built caller that ran alone.

**Tried, with nothing found.** On 20,000 small inputs, half of them with gaps, I mirrored the text, scaled it by 10⁹, moved it by 2⁶², shuffled the people and their spans, and added ten people who reviewed nothing. No cost or ceiling changed where `is_lowest` was true. Someone who marks at random in spot checks scores about 0. Two people's long chains (sliding windows, drifting clocks, near ties) took under a second for 40,000 spans and 5 trials. A new project that imports the package, and passes it `Random.below`, runs and passes `stet release`. I also built inputs from known passages for 3 to 100 readers, which led to what follows.

### Bugs, worst first
**1. Two stray spans can split a passage that 12 of 14 people marked, so that it isn't combined and the score falls below chance.**
- *Input:* `compare` on a text of 300, where 14 people mark one span each. The first marks 50..100 "y", and the second 200..250 "y". The next six mark 98..198, and the last six 102..202.
- *Right answer:* the twelve are one group, 98..202 is combined by 12 of 14, and the score is 0.57, at a cost of 50 misses. They share 96 of their 100 positions, and SPEC.md has spans grouped "by closeness of position and label". That's just what it returns if the two who marked "y" are listed last.
- *What it did:* it made two groups, each of six people and one stray. `combined` is empty, the score is −0.07, and the cost is 121 misses. The two disputes are about existence, and each has the other six in `missed_by`, so all twelve are said to have missed a passage that they marked.
- *How far it goes:* an `effort` of 200,000 mends this input. With ten in place of each six, even 2,000,000 doesn't, and the score is 0.03 where it should be 0.71. It happens unarranged too. Let each reader mark 80% of 50 passages, with edges off by up to 8, and add up to ten stray spans. Of about 2,000 passages, none were split with 8 or 12 readers, 7 with 15, 9 with 20 and 16 with 30. Two of those weren't combined, though a majority marked them.
- *Who it hurts:* a class or a crowd that reads one text. `is_lowest` is false, and README.md says that the search then settles for a quick grouping. But the flag is false for the right answer here too, and the only harm that the README names needs a gap.

**2. Twenty people who mark much of each text make a small study take minutes.**
- *Input:* `compare_study` on 1,000 texts of length 400, with 20 people. In text `i`, person `p` marks `100j + 20 + p % 5 .. 100j + 70 + (p + i) % 7`, for `j` from 0 to 3. That's 80,000 spans, and nobody's own spans overlap or touch.
- *Right answer:* about 15 s. README.md gives 2 s for twenty people's 10,000 spans, and 20 s for a study of a million. The very same spans take 8 s if the texts' length is 4,000.
- *What it did:* 441 s. With an `effort` of 0 it takes 15 s, and the score, and the costs and ceilings, real and by chance, are the same to the last digit.
- *How far it goes:* with four passages of mixed lengths and three labels in each text, 100 texts take 0.06 s for 3 people, 2 s for 10, 14 s for 20 and 30 s for 30.

**3. Four people who cut a text into sections often don't get the cheapest grouping.**
- *Input:* `align` on a text of 10,000 that has about 100 sections, of 20 positions or more. Four people each cut all of it into spans that touch. Each leaves out one cut in ten, and puts the others up to 10 positions off. I generated 50 of these.
- *Right answer:* the cheapest grouping, which README.md says is found "nearly always for three or four unless each person's own spans overlap a lot". None overlap here. An `effort` of 100,000 finds it for all 50.
- *What it did:* `is_lowest` was false for 37. For 28 the cost really was higher, though by at most 3%, and `combined` differed. Three people are fine by default, but with a `boundary_weight` of 10 and only 20 sections, `is_lowest` was false for 49 of 50, and 2 cost more.

### One more known limit that could hurt a user, for the owner to decide
**Marks in a stretch that someone never reviewed can lower their score in a study.** README.md says that such marks change their cost by chance, but rule 12 of NOTES.md says that the stretch never counts against them "in any row". In a text of 10,000, Ann and Bo both mark `200i + 50 .. 200i + 110` for `i` from 0 to 4. Cy reviewed 0..1000, and marks the first three. With 1,000 trials his row scores 0.72. If Ann and Bo go on to `i` = 49, all outside what he read, his real cost and ceiling are the same, and he scores 0.59.
