# Reviews

## 2027-01-07, second review, at f4a4636
I looked where the review below didn't: wide tolerances beside caps, groupings that nearly repeat each other, the weights that come with a miss, and the package as an importer gets it. I found two bugs, both of which miss a match. I found no wrong weights in a match, and no panic. Settings are the defaults, and records start at 1, unless a case says otherwise. The code hasn't changed since the review below, so its two bugs are still open.

### Bugs
**1. When people drop out of a survey, and so skip the same questions, the fit misses an easy match in either order.** This is like bug 1 below, but no groupings are nested. Income has totals low 600,000 and high 400,000, and education has school 700,000 and college 300,000. Both have the code "" for no answer.

| Income | Education | Records | Right weight |
|-|-|-|-|
| low | school | 500 | 699.6 |
| low | college | 500 | 300.0 |
| high | school | 500 | 466.4 |
| high | college | 500 | 200.0 |
| "" | "" | 400 | 416.5 |
| "" | school | 1 | 416.5 |

- *Right answer:* `:matched`, with those weights. README.md says that the fit finds a match when there's room to. None of its reasons for a slow fit applies, as there are no caps, the starts are equal, no weight is near zero, and each target has 400 records or more. Without the last record, it matches in 1 round.
- *What it did:* `:unconverged` after 1,000 rounds, with a gap of 3.6e-5, in both orders of the groupings. It needs 2,194 rounds. With 400 times the records in each row, it's `:unconverged` after 82 s, and matches in 0.25 s without the last row.
- *How often:* I drew surveys of 10,000 records in five groupings, in which some people skip both of the last two questions, and 0.05% skip each by itself. With 10% dropping out, 5 of 20 were `:unconverged`, and with 20%, 14 of 20. All of them match if they're allowed the rounds, which took up to 3,059. With 10% dropping out and 0.2% skipping each, all 20 matched, in about 100 to 240 rounds.
- *It also happens with nobody unanswered.* Take region totals north 500,000 and south 500,000, and state totals A 200,000, B 301,000, C 250,000 and D 249,000. The records are 300 (north, A), 300 (north, B), 200 (south, C), 200 (south, D) and one (south, B). `[state, region]` matches in 1 round, with weights of 666.7, 1,000, 1,250, 1,245 and 1,000. `[region, state]` is `:unconverged`, and needs 1,627.

**2. With a target that's over the cap by less than the tolerance, the fit can stick for good, and call a match unreachable.** Age has totals young 300, mid 1,808 and old 1,005, and region has north 1,308 and south 1,805. The records are (young, north), (mid, north), (mid, south) and (old, south). Set `max_weight` to 1,000 and `tolerance` to 0.01.
- *Right answer:* `:matched`. The weights 300, 1,000, 808 and 1,000 miss no target by more than 0.62%, and `[region, age]` finds them in 5 rounds. NOTES.md says that groupings which conflict by less than the tolerance share the gap. Its exception for a fit that runs out of rounds doesn't explain this, since more rounds don't help.
- *What it did:* `[age, region]` is `:unreachable`, with weights of 308, 1,000, 805 and 1,000, which miss young by 2.7%. Its one obstacle is "age 'old' needs 1005, but the caps allow at most 1000", which is within the tolerance. The answer is the same with a `max_rounds` of 1,000,000, or a tolerance of 0.02.
- It happens at the default tolerance too, with a cap of 10,000,000 and totals of 3,000,000, 18,000,008, 10,000,005, 13,000,008 and 18,000,005.
- *How often:* rarely. It hit 20 of 117,226 surveys of 3 to 6 records, built from weights of which some were just over the cap, and none of 3,000 such surveys of 500 records.

### For the owner to decide
README.md or NOTES.md allows each of these, or doesn't speak of it, but they could hurt a user.
- **A category that's plainly beyond the caps can take minutes to report.** A million records in three groupings, with caps of 0.5 to 1.5 times the mean, ran all 1,000 rounds in 144 s. With a `max_rounds` of 1, they give the same obstacle in 0.7 s. Of 288 unreachable surveys with tight caps, 2 ran all their rounds.
- **A state with no records can pull its region's weight into other regions.** Take records (north, A), (north, B) and (south, C), with region totals of 500 each, and states A 200, B 300, C 400 and D 100. D is rightly named. But `[region, state]` gives weights that miss both regions by 11%, and no obstacle mentions region. `[state, region]` gives 200, 300 and 500, which meet every target but C's and D's. NOTES.md says that the shortfall is made up "so that the other groupings can still match".
- **Separate conflicts between two groupings are added up into one.** With four regions that each hold one state, it says "region 'a' + 'c' needs 211, but can reach at most 200 while state 'A' + 'C' totals 200", and doesn't show that a is 10 short and c is 1. With 30,000 postcodes in 3,000 counties whose totals are each a little out, that's one message of 174 KB.
- **An obstacle rounds my own totals to 12 digits.** A total of 1,234,567,890,123 prints as "needs 1234567890120".

### What I tried
- 30,000 surveys of 4 to 80 records, with caps, totals of zero, the unanswered and tolerances up to 0.05, each in both orders of the groupings. None stopped early without an obstacle, or stopped early with its last grouping missed against NOTES.md's rule. No obstacle's "at most" was negative or enough to meet its target. The two orders gave different verdicts 14 times, always with one of them out of rounds, which led to bug 2.
- 4,200 surveys of up to 1,000 records, with loose or tight caps, factor caps on uneven starts, an empty category, skipped questions or dropouts. All 1,200 that were built from weights inside the caps matched within 11 rounds.
- 800 surveys with nested groupings whose totals differ by a little. Those within the tolerance matched, and the others were called unreachable, all within 18 rounds.
- README.md's three examples, from a program that adds the package, print what it shows. slow/importer.sh passes.
- A chain of 100,000 fallbacks through empty categories with totals of zero, listed backward, takes 27 s, and one of 10,000 takes 0.4 s. I don't think that a real user would have one.

## 2027-01-07, at f4dcda9
I found two bugs, and no wrong weights, targets or verdicts of "matched" or "unreachable". Settings are the defaults, and records start at 1, unless a case says otherwise.

### Bugs
**1. With nested groupings, a few unanswered records make the fit take thousands of rounds, so it misses an easy match.** Region has totals north 500,000 and south 500,000. State has totals A 200,000, B 300,000, C 250,000 and D 250,000, and the code "" for no answer.

| Region | State | Records |
|-|-|-|
| north | A | 300 |
| north | B | 300 |
| south | C | 200 |
| south | D | 200 |
| north | "" | 1 |
| south | "" | 1 |

- *Right answer:* `:matched`, with weights of 665.3, 998.0, 1,247.5, 1,247.5, 998.0 and 998.0 for those rows. That's what `[state, region]` gives, in 1 round. README.md says that the fit finds a match when there's room to, and that the weights don't depend on the order of the groupings. None of its reasons for a slow fit applies, as there are no caps, the starts are equal, no weight is near zero, and each state has hundreds of records.
- *What it did:* `[region, state]` is `:unconverged` after 1,000 rounds, with a gap of 5.5e-5, and needs 3,008. With 1,000 times the records in each row, it's `:unconverged` after 36 s, or matches after 108 s if it's allowed the rounds. The other order takes 0.2 s.
- *Changing the order doesn't help in general.* I drew surveys of 10,000 records with 48 states in 4 regions, three other groupings, and totals from known weights. With every state answered, they match in 3 or 4 rounds. With 0.2% or 0.5% of the states blank, all 20 were `:unconverged`, with the groupings in their order or reversed. They match in 1,272 to 4,346 rounds. A million records took 0.6 s with no blanks, and 114 s to end `:unconverged` with 0.2%.

**2. An obstacle can give the same number twice (wording only).** Turn `average_one` on, with records young, old, old, and totals teen 0.1, young 0.9 and old 2, which already add up to the number of records.
- *Right answer:* "age 'teen' needs 0.1, but has no records". NOTES.md says that the known total is left out when it's the same number as the target.
- *What it did:* "age 'teen' needs 0.1, of a known total of 0.1, but has no records".

### For the owner to decide
Each of these follows NOTES.md, but could hurt a user. The last three follow rules that you've settled.
- **Turning on `average_one` can lose a match that has factor caps.** Take young and old, each starting at 500, with totals 600 and 400 and factors from 0.5 to 2. That matches with the option off. With it on, it's unreachable, with weights of 250. This is the open question in NOTES.md.
- **Any floor makes a total of zero unreachable, if it has a record.** The ticket's case 5 (home 1,000, abroad 0) with caps of 0.3 to 3 gives "'abroad' needs 0, but the caps allow no less than 0.3". The caller has to start those records at zero.
- **One skipped answer can make nested groupings unreachable.** Leave out the last row of bug 1, and south "needs 500000, but can reach at most 499500.4995". That happens whenever a region has no unanswered record of its own and another has. The message gives the known total, but doesn't mention the unanswered.
- **A merge can give weight to people who are outside the population.** Take records home, home, abroad, with totals home 1,000 and abroad 0, a `min_records` of 2 and a fallback from abroad into home. It matches with 333.3 each, and reports the merge.
- **A category whose records are all held down doesn't use its fallback.** If the only teen is abroad, and abroad's total is 0, teen is unreachable in spite of a fallback into young.

### What I tried
- 60,000 small surveys that mix caps, merges, totals of zero, the unanswered and `average_one`, against a model of NOTES.md in exact fractions. The merges, targets, mean weights and effective sample sizes agreed. By exact linear programming, every "unreachable", conflict and tangle was true, and no fit stopped early while a match was possible. One unreachable survey ended `:unconverged`, which README.md allows.
- 4,800 surveys of 100 to 2,000 records in up to 7 groupings, half of them built from known weights. None of those was called unreachable. Five, each with 100 records and about 100 categories, needed more than 1,000 rounds.
- 60,000 surveys with weights, totals and caps from 5e-324 to the largest F64. There was no panic, and no target or obstacle had a number that isn't finite.
- A million records, 100,000 tied categories in a chain, 100,000 fallbacks, and names that are empty, blank, quoted or differ only in their Unicode form. Only bug 1 was slow.
- I didn't try the 2^30 pairs of categories at which README.md says that the conflict search panics.
