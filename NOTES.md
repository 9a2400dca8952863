# Notes

## Open questions
- **What kind of cap?** The spec doesn't say. There are both: on the weight itself, and on its ratio to the starting weight, each with a floor too.
- **What is thin?** A category with fewer records than its grouping's `min_records`, which is 1 unless the caller raises it.
- **May grand totals differ a little?** Only by floating-point rounding, which is taken as one part in 10^12. Published tables that differ by a few people are refused, and the caller has to reconcile them.

## Rules that must always hold
1. I get one weight for each of my records, in the order that I gave them.
2. A record that starts at zero ends at exactly zero.
3. No other weight is infinite, negative or outside my caps, even if that means a target is missed.
4. Targets whose grand totals disagree are refused, and I get no weights. So is malformed input, and nothing else is.
5. I'm told that the totals match only if the weights that I get add up to them, and the gaps that I'm shown are those weights' gaps.
6. Categories are merged only when one is thin and my fallback list allows it, and I'm told of every merge.
7. A positive target that's left with no records is named as unreachable, and targets that can be reached are never called unreachable.

## Other rules
- A record of weight zero doesn't count toward a category's size, and its categories need no totals.
- A target of zero takes its records to their floors, which is to exactly zero if there are none. They still count as records in their other categories.
- A thin category that has some records and no usable fallback is fitted as it is.
- A category with no records and a target of zero isn't thin.
- Only thinness causes a merge. A category that's beyond the caps is named, and isn't merged.
- A fallback that names an unknown category is refused, even if it wouldn't have been used.
- If a record's weight caps and factor caps leave it no weight, the call is refused. So it is if the floors add up to more than an F64 holds.
- When a target is out of reach by itself, the rest of its grouping makes up the grand total in proportion, as far as the caps allow, so that the other groupings can still match. Those categories then show gaps too.
- When groupings conflict, the fit stops once it stalls. The last grouping is then met, unless it has an obstacle of its own, and the gaps are in the others.
- Obstacles are given simplest first, so mending one can reveal another. A grouping with an obstacle of its own isn't searched for conflicts, and a tangle is only given if nothing else was found.
- An obstacle is about the exact targets. If the fit comes within the tolerance anyway, it's a match.
- With no groupings, the starting weights are only held to the caps. With no weight at all, the effective sample size is 0.
