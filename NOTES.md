# Notes

## Rules that must always hold
1. I get one weight for each of my records, in the order that I gave them.
2. A record that starts at zero ends at exactly zero.
3. No other weight is infinite, negative or outside my caps, even if that means a target is missed.
4. Targets whose grand totals disagree are refused, and I get no weights. So is malformed input, and a call for weights that average 1 that has no groupings or a grand total of zero. Nothing else is.
5. I'm told that the totals match only if the weights that I get add up to the targets, and the gaps that I'm shown are those weights' gaps. The weights then add up to the grand total, or with `average_one` the records that count have a mean weight of 1, and among those who answered a question, each category or merged set has its known share, as nearly as the tolerance implies.
6. Categories are merged only when one is thin and my fallback list allows it, and I'm told of every merge.
7. A positive known total that's left with no records is named as unreachable, however many are unanswered. Targets that some weights have are never called unreachable.
8. If no record is unanswered, the targets are my known totals, or with `average_one` their shares of the number of records that count, and listing codes changes no weight, verdict or message.
9. When some weights have the exact targets, a match is the raking answer, as nearly as the tolerance implies.
10. If some weights within my caps are within 99% of the tolerance, enough rounds find a match, in any order of the groupings.

## Other rules

### Refusals
- A call is refused if the floors add up to more than an F64 holds, or if a fallback names an unknown category, even one that wouldn't have been used. A record that starts at zero needs no totals for its categories.
- A code for "no answer" that has a total is refused as `:code_has_total`, and a fallback that names a code as `:unknown_fallback`. A code that's listed twice counts once.
- With `average_one`, a call with no groupings is refused as `:no_groupings`, and one with a grand total of zero as `:zero_grand_total`, even if it has no records. If only some of the grand totals are zero, they disagree.

### Merges and zeros
- A category's size leaves out the unanswered, who are never thin or merged, and the records that start at zero. A category with no records and a total of zero isn't thin. A thin one that has some records and no usable fallback is fitted as it is.
- Records are held down once the merges are made. So a category with a total of zero may be merged, and its records then share the merged total. And held-down records count toward a category's size, so a category that has only such records is named as `:too_high`, and its fallback isn't used. Those that a known total of zero holds down are left out of both sides of the unanswered's share, and don't count toward a mean of 1, even if a floor gives them weight.
- A positive known total never rounds to a target of zero, however it's scaled.
- With no groupings, the starting weights are only held to the caps. With no weight at all, the effective sample size is 0.

### The unanswered
- Their target is the grand total times their share of the starting weight, or zero if every record is held down. The known totals are all scaled by one factor to fill the rest.
- If the caps don't let them weigh that much or that little, with held-down records at their floors, their target moves to the nearest total that they can have, unless that's the whole grand total or more. It isn't moved for another grouping's positive totals, so it can be part of a conflict or a tangle.
- If nobody answered, apart from held-down records, the known totals aren't scaled, and the other groupings are still fitted. Each known total is named as unreachable, unless it's zero or its records' floors happen to meet it.
- They only have a gap if one of them starts above zero.
- With `average_one`, these rules apply to the number of records that count in place of the grand total, and to each known total's share of that number.

### Misses
- When a target is out of reach by itself, by more than the tolerance, the rest of its grouping, with any unanswered, makes up the grand total in proportion, as far as the caps allow. Those categories then show gaps too. That lets the other groupings match, unless they conflict with the totals that are made up, as a coarser grouping around this one can. Which of them is then missed depends on their order.
- Such a fit stops soon after its weights have settled or begun to repeat, unless another grouping is still missed and the weights would move again in the rounds that are left.
- When groupings conflict by less than the tolerance, they share the gap. The weights are the first match that's found, which depends on the order of the groupings.
- When they conflict by more, the fit stops once it has stalled and can show that. The last grouping is then met, unless it has an obstacle of its own, and the gaps are in the others.

### Obstacles
- Obstacles are given simplest first, so mending one can reveal another. A grouping with an obstacle of its own isn't searched for conflicts, and a tangle is only given if nothing else was found.
- Two groupings have at most one conflict, so separate shortfalls between them are added up into one.
- A tangle names a positive target of each of its groupings, even of one that's only there for its target of zero. It says which of them keep a share for the unanswered, and may name the unanswered as the hardest to reach.
- A conflict or a too-low obstacle ends by naming the grouping of each target that it quotes which was made smaller for the unanswered, in the order quoted. That includes a target that covers both such a category and the unanswered.
- A message rounds its numbers to 12 digits. It leaves out a known total that would read the same as its target, unless that target covers both categories and the unanswered.
