# Notes

## Open questions
- **What kind of cap?** The spec doesn't say. There are both: on the weight itself, and on its ratio to the starting weight, each with a floor too.
- **What is thin?** A category with fewer records than its grouping's `min_records`, which is 1 unless the caller raises it.
- **May grand totals differ a little?** Only by floating-point rounding, which is taken as one part in 10^12. Published tables that differ by a few people are refused, and the caller has to reconcile them.
- **Is "unreachable" about the exact totals, or the tolerance?** The exact totals. So a fit that runs out of rounds is called unreachable if no weights have those, even when more rounds would have come within the tolerance. The alternative is to call it unconverged, and give no explanation.
- **Do records that a target of zero holds down count toward a category's size?** They do. So a category that has only such records is named as `:too_high`, and its fallback isn't used. The alternative is to call it thin, and merge it.
- **May a category with a total of zero be merged?** Yes, if the fallbacks allow it. Its records then share the merged total, and so get weight. The alternative is to keep such a category out of every merge.

## Rules that must always hold
1. I get one weight for each of my records, in the order that I gave them.
2. A record that starts at zero ends at exactly zero.
3. No other weight is infinite, negative or outside my caps, even if that means a target is missed.
4. Targets whose grand totals disagree are refused, and I get no weights. So is malformed input, and nothing else is.
5. I'm told that the totals match only if the weights that I get add up to them, and the gaps that I'm shown are those weights' gaps.
6. Categories are merged only when one is thin and my fallback list allows it, and I'm told of every merge.
7. A positive target that's left with no records is named as unreachable, and totals that some weights have are never called unreachable.

## Other rules
- A record of weight zero doesn't count toward a category's size, and its categories need no totals.
- A target of zero takes its records to their floors, which is to exactly zero if there are none.
- A thin category that has some records and no usable fallback is fitted as it is.
- A category with no records and a target of zero isn't thin.
- Only thinness causes a merge. A category that's beyond the caps is named, and isn't merged.
- A fallback that names an unknown category is refused, even if it wouldn't have been used.
- If a record's weight caps and factor caps leave it no weight, the call is refused. So it is if the floors add up to more than an F64 holds.
- When a target is out of reach by itself, by more than the tolerance, the rest of its grouping makes up the grand total in proportion, as far as the caps allow, so that the other groupings can still match. Those categories then show gaps too.
- When groupings conflict by less than the tolerance, they share the gap. The weights are the first match that's found, which depends on the order of the groupings.
- When they conflict by more, the fit stops once it has stalled and can show that. The last grouping is then met, unless it has an obstacle of its own, and the gaps are in the others.
- Obstacles are given simplest first, so mending one can reveal another. A grouping with an obstacle of its own isn't searched for conflicts, and a tangle is only given if nothing else was found.
- A tangle names a positive target of each of its groupings, even of one that's only there for its target of zero.
- With no groupings, the starting weights are only held to the caps. With no weight at all, the effective sample size is 0.
