# Reviews

## 2027-01-07, at f4dcda9
I found two bugs, and no wrong weights, targets or verdicts of "matched" or "unreachable". Settings are the defaults, and records start at 1, unless a case says otherwise.

### Bugs
**1. With nested groupings, a few unanswered records make the fit take thousands of rounds, so it misses an easy match.** Region has totals north 500,000 and south 500,000. State has totals A 200,000, B 300,000, C 250,000 and D 250,000, and the code "" for no answer.

| Region | State | Records |
|-|-|-|
| north | A | 300 |
| north | B | 300 |
| south | C | 200 |
| south | D | 200 |
| north | "" | 1 |
| south | "" | 1 |

- *Right answer:* `:matched`, with weights of 665.3, 998.0, 1,247.5, 1,247.5, 998.0 and 998.0 for those rows. That's what `[state, region]` gives, in 1 round. README.md says that the fit finds a match when there's room to, and that the weights don't depend on the order of the groupings. None of its reasons for a slow fit applies, as there are no caps, the starts are equal, no weight is near zero, and each state has hundreds of records.
- *What it did:* `[region, state]` is `:unconverged` after 1,000 rounds, with a gap of 5.5e-5, and needs 3,008. With 1,000 times the records in each row, it's `:unconverged` after 36 s, or matches after 108 s if it's allowed the rounds. The other order takes 0.2 s.
- *Changing the order doesn't help in general.* I drew surveys of 10,000 records with 48 states in 4 regions, three other groupings, and totals from known weights. With every state answered, they match in 3 or 4 rounds. With 0.2% or 0.5% of the states blank, all 20 were `:unconverged`, with the groupings in their order or reversed. They match in 1,272 to 4,346 rounds. A million records took 0.6 s with no blanks, and 114 s to end `:unconverged` with 0.2%.

**2. An obstacle can give the same number twice (wording only).** Turn `average_one` on, with records young, old, old, and totals teen 0.1, young 0.9 and old 2, which already add up to the number of records.
- *Right answer:* "age 'teen' needs 0.1, but has no records". NOTES.md says that the known total is left out when it's the same number as the target.
- *What it did:* "age 'teen' needs 0.1, of a known total of 0.1, but has no records".

### For the owner to decide
Each of these follows NOTES.md, but could hurt a user. The last three follow rules that you've settled.
- **Turning on `average_one` can lose a match that has factor caps.** Take young and old, each starting at 500, with totals 600 and 400 and factors from 0.5 to 2. That matches with the option off. With it on, it's unreachable, with weights of 250. This is the open question in NOTES.md.
- **Any floor makes a total of zero unreachable, if it has a record.** The ticket's case 5 (home 1,000, abroad 0) with caps of 0.3 to 3 gives "'abroad' needs 0, but the caps allow no less than 0.3". The caller has to start those records at zero.
- **One skipped answer can make nested groupings unreachable.** Leave out the last row of bug 1, and south "needs 500000, but can reach at most 499500.4995". That happens whenever a region has no unanswered record of its own and another has. The message gives the known total, but doesn't mention the unanswered.
- **A merge can give weight to people who are outside the population.** Take records home, home, abroad, with totals home 1,000 and abroad 0, a `min_records` of 2 and a fallback from abroad into home. It matches with 333.3 each, and reports the merge.
- **A category whose records are all held down doesn't use its fallback.** If the only teen is abroad, and abroad's total is 0, teen is unreachable in spite of a fallback into young.

### What I tried
- 60,000 small surveys that mix caps, merges, totals of zero, the unanswered and `average_one`, against a model of NOTES.md in exact fractions. The merges, targets, mean weights and effective sample sizes agreed. By exact linear programming, every "unreachable", conflict and tangle was true, and no fit stopped early while a match was possible. One unreachable survey ended `:unconverged`, which README.md allows.
- 4,800 surveys of 100 to 2,000 records in up to 7 groupings, half of them built from known weights. None of those was called unreachable. Five, each with 100 records and about 100 categories, needed more than 1,000 rounds.
- 60,000 surveys with weights, totals and caps from 5e-324 to the largest F64. There was no panic, and no target or obstacle had a number that isn't finite.
- A million records, 100,000 tied categories in a chain, 100,000 fallbacks, and names that are empty, blank, quoted or differ only in their Unicode form. Only bug 1 was slow.
- I didn't try the 2^30 pairs of categories at which README.md says that the conflict search panics.
