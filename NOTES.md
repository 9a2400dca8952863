# Notes

## Open questions
- **What kind of cap?** The spec doesn't say. There are both: on the weight itself, and on its ratio to the starting weight, each with a floor too.
- **What is thin?** A category with fewer records than its grouping's `min_records`, which is 1 unless the caller raises it.
- **May grand totals differ a little?** Only by floating-point rounding, which is taken as one part in 10^12. Published tables that differ by a few people are refused, and the caller has to reconcile them.

## Rules that must always hold
1. I get one weight for each of my records, in the order that I gave them.
2. A record that starts at zero ends at exactly zero.
3. No other weight is outside my caps, even if that means a target is missed.
4. Targets whose grand totals disagree are refused, and I get no weights.
5. I'm told that the totals match only if the weights that I get add up to them, and the gaps that I'm shown are those weights' gaps.
6. Categories are merged only when one is thin and my fallback list allows it, and I'm told of every merge.
7. A positive target that's left with no records is named as unreachable, and targets that can be reached are never called unreachable.
