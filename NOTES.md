# Notes

## Open questions
None.

## Rules that must always hold
1. I get one weight for each of my records, in the order that I gave them.
2. A record that starts at zero ends at exactly zero.
3. No other weight is infinite, negative or outside my caps, even if that means a target is missed.
4. Targets whose grand totals disagree are refused, and I get no weights. So is malformed input, and a call for weights that average 1 that has no groupings or a grand total of zero. Nothing else is.
5. I'm told that the totals match only if the weights that I get add up to the targets, and the gaps that I'm shown are those weights' gaps. The weights then add up to the grand total, or with `average_one` the records that count have a mean weight of 1, and among those who answered a question, each category or merged set has its known share, as nearly as the tolerance implies.
6. Categories are merged only when one is thin and my fallback list allows it, and I'm told of every merge.
7. A positive known total that's left with no records is named as unreachable, however many are unanswered. Targets that some weights have are never called unreachable.
8. If no record is unanswered, the targets are my known totals, or with `average_one` their shares of the number of records that count, and listing codes changes no weight, verdict or message.
9. When some weights have the exact targets, a match is the raking answer, as nearly as the tolerance implies.
10. If some weights within my caps are well within the tolerance, enough rounds find a match, in any order of the groupings.

## Other rules
- "Well within the tolerance" means within 99% of it.
- Groupings that nearly repeat each other, as with dropouts, blanks in a nested grouping or a few stray records, match within 100 rounds in any order, if the caps leave room.
- Caps apply both to the weight itself and to its ratio to the starting weight, and each has a floor too.
- A category is thin if it has fewer records than its grouping's `min_records`, which is 1 unless the caller raises it.
- Grand totals may only differ by floating-point rounding, which is taken as one part in 10^12. Published tables that differ by a few people are refused.
- "Unreachable" is about the exact targets. So a fit that runs out of rounds is called unreachable if no weights have those, even when more rounds would have come within the tolerance.
- Records that a total of zero holds down count toward a category's size. So a category that has only such records is named as `:too_high`, and its fallback isn't used.
- A category with a total of zero may be merged, if the fallbacks allow it. Its records then share the merged total, so they get weight, and aren't held down.
- A record of weight zero doesn't count toward a category's size, and its categories need no totals.
- A target of zero takes its records to their floors, which is to exactly zero if there are none.
- A thin category that has some records and no usable fallback is fitted as it is.
- A category with no records and a target of zero isn't thin.
- Only thinness causes a merge. A category that's beyond the caps is named, and isn't merged.
- A fallback that names an unknown category is refused, even if it wouldn't have been used.
- If a record's weight caps and factor caps leave it no weight, the call is refused. So it is if the floors add up to more than an F64 holds.
- When a target is out of reach by itself, by more than the tolerance, the rest of its grouping makes up the grand total in proportion, as far as the caps allow, so that the other groupings can still match. Those categories then show gaps too.
- Such a fit stops soon after its weights have settled or begun to repeat, unless another grouping is still missed and the weights would move again in the rounds that are left.
- When groupings conflict by less than the tolerance, they share the gap. The weights are the first match that's found, which depends on the order of the groupings.
- When they conflict by more, the fit stops once it has stalled and can show that. The last grouping is then met, unless it has an obstacle of its own, and the gaps are in the others.
- Obstacles are given simplest first, so mending one can reveal another. A grouping with an obstacle of its own isn't searched for conflicts, and a tangle is only given if nothing else was found.
- A tangle names a positive target of each of its groupings, even of one that's only there for its target of zero.
- With no groupings, the starting weights are only held to the caps. With no weight at all, the effective sample size is 0.

### The unanswered
- A code for "no answer" that has a total is refused as `:code_has_total`, and a fallback that names a code as `:unknown_fallback`. A code that's listed twice counts once.
- The unanswered's target is the grand total times their share of the starting weight. Records that a known total of zero holds down, in any grouping, are left out of both sides of that share. If that leaves no records at all, the share is zero.
- If they can't weigh that much or that little, the target moves to the nearest total that they can have, unless that's the whole grand total or more.
- Their target is only moved for the caps, with held-down records at their floors. It isn't moved for another grouping's positive totals, so it can be part of a conflict or a tangle, which then says so.
- The known totals are scaled by one factor to fill the rest of the grand total. A positive one never rounds to zero.
- If nobody answered, apart from held-down records, the known totals aren't scaled, and the other groupings are still fitted. Each known total is named as unreachable, unless it's zero or its records' floors happen to meet it.
- The unanswered count toward no category's size, and are never thin or merged.
- They only have a gap if one of them starts above zero.
- A conflict or a too-low obstacle ends by naming the grouping of each target that it quotes which was made smaller for the unanswered, in the order quoted. That includes a target that covers both such a category and the unanswered.
- A tangle says which of its groupings keep a share for the unanswered, and may name them as the hardest to reach.
- When another target of their grouping is out of reach, the unanswered help to make up the grand total, as any category does.

### Weights that average 1
- With `average_one`, the number of records that count takes the grand total's place in the rules above, and each known total's share of that number takes the known total's. Grand totals are still compared, and merges still decided, from the totals as they were given.
- A record counts unless it starts at zero, or a known total of zero holds it down once the merges are made. A held-down record doesn't count even if a floor gives it weight.
- The caps apply to the weights that are returned, so a `max_weight` of 5 is five times the mean.
- Factor caps are measured from the starting weights as they were given, which aren't scaled to average 1.
- A positive known total's share never rounds to zero.
- An obstacle gives a known total beside its target, unless they would read the same. It always does for a target that covers both categories and the unanswered.
- A call with no groupings is refused as `:no_groupings`, and one with a grand total of zero as `:zero_grand_total`, even if it has no records. If only some of the grand totals are zero, they disagree.
- Otherwise, if no record counts, the answer is the same as with the option off.
