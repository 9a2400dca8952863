// Decides which of a grouping's categories are merged.

part proofs/merging

import graph { UnionFind }
import ./input { Fallback, Grouping, Refusal }
import ./promises

// A fallback that was used. `records` is how many `from` had then, along with any categories that
// had been merged with it before.
pub data Merge { grouping: Text, from: Text, into: Text, records: Int }

Merge is Shown {
  fn text(self) -> Text {
    "{@grouping} '{@from}' had {@records.with_noun("record", "records")}, "
      + "and was merged with '{@into}'"
  }
}

// `sets` has the positions of the categories that share a target, in the order of the totals.
pub data Plan { sets: List<List<Size>>, merges: List<Merge> }

// Says whether the set has some of the numbers below `size`, each once and in order.
pub spec fn is_set(set: [Int], size: Int) -> Bool {
  set.size > 0
    and (every k in set { 0 <= k < size })
    and set == range_list(0, size).filter(k => holds(set, k))
}

pub spec fn is_partition(sets: [List<Size>], size: Int) -> Bool {
  (every set in sets { is_set(set, size) })
    and every k in 0..size { sets.count(set => holds(set, k)) == 1 }
}

pub spec fn holds(set: [Int], k: Int) -> Bool { set.has(k) }

// What a set of merged categories holds.
data Tally { records: Int, has_target: Bool }

// A set with no records and a target of zero is already met, so a merge would gain nothing.
fn Tally.is_thin(self, min_records: Int) -> Bool {
  @records < min_records and (@records > 0 or @has_target)
}

// `counts` has the number of records in each category, in the order of the grouping's totals.
pub fn plan(grouping: Grouping, counts: [Size]) -> Plan {
  proved require promises.has_distinct_categories(grouping), counts.size == grouping.totals.size
  proved require counts.sum() <= Size.max_items()

  claim succeeds == promises.knows_fallbacks(grouping)
  claim if succeeds { is_partition(result.sets, counts.size) }
  claim if succeeds { promises.are_right_merges(result.merges, grouping, counts) }
  claim if succeeds {
    every set in result.sets {
      every a in set {
        every b, row in grouping.totals {
          holds(set, b) == promises.are_joined(result.merges, grouping.totals[a].0, row.0)
        }
      }
    }
  }

  links = fallback_positions(grouping)
  var tallies = List.filled_by(counts.size, category => {
    Tally { records: counts[category], has_target: grouping.totals[category].1 > 0.0 }
  })

  var sets = UnionFind.new(), merges = List<Merge>()
  spec var roots = range_list(0, counts.size)

  // A fallback that was passed over can apply later, once an empty category has been given a target
  // or records. So the list is read again until nothing changes. That comes before the passes run
  // out, since each merge leaves one set fewer.
  for pass in 0..counts.size {
    invariant has_same_roots(sets, roots) and tracks(roots, tallies, merges, grouping, counts)
    invariant merges.size >= pass

    merged_before = merges.size
    for index, fallback in grouping.fallbacks {
      invariant has_same_roots(sets, roots) and tracks(roots, tallies, merges, grouping, counts)
      invariant merges.size > merged_before or every each in grouping.fallbacks[..index] {
        not promises.needs_merge(grouping, counts, merges, each.from, each.into)
      }

      proof reads_tallies(roots, tallies, merges, grouping, counts, fallback, links[index])
      from = sets.find(links[index].0)
      into = sets.find(links[index].1)
      prove from == roots[links[index].0] and into == roots[links[index].1]
      if from == into or not tallies[from].is_thin(grouping.min_records) { continue }

      records = tallies[from].records
      merge = Merge { grouping: grouping.name, from: fallback.from, into: fallback.into, records }
      joined = Tally {
        records: records + tallies[into].records,
        has_target: tallies[from].has_target or tallies[into].has_target,
      }

      proof joins_tallies(roots, tallies, merges, grouping, counts, merge, links[index], joined)
      spec roots = united(roots, from, into)

      merges.push(merge)
      _ = sets.union(from, into)
      tallies[sets.find(from)] = joined
    }

    if merges.size == merged_before { break }
  }

  proof has_spare_pass(roots, tallies, merges, grouping, counts)
  labels = sets.labels(counts.size)
  prove labels == roots
  prove has_roots(roots, merges, grouping)
  Plan { sets: sets_by_root(labels), merges }
}

fn sets_by_root(roots: [Size]) -> List<List<Size>> {
  claim is_partition(result, roots.size)
  claim every set in result {
    every a in set {
      every b in 0..roots.size { holds(set, b) == (roots[a] == roots[b]) }
    }
  }

  categories = List<Size>.filled_by(roots.size, category => category)
  prove categories == range_list(0, roots.size)
  by_root = categories.group_by(category => roots[category])
  prove every root, set in by_root { set == categories.filter(k => roots[k] == root) }
  prove every root, set in by_root {
    every k in 0..roots.size { set.has(k) == (roots[k] == root) }
  }

  prove every root, set in by_root { is_set(set, roots.size) } by {
    filter_same(categories, k => roots[k] == root, k => roots.get(k) == root)
    filters_alike(
      categories,
      k => roots.get(k) == root,
      range_list(0, roots.size),
      k => holds(set, k),
    )
  }

  spec sets = by_root.values()
  spec keys = by_root.keys()
  prove every i, set in sets {
    every k in 0..roots.size { holds(set, k) == (roots[k] == keys[i]) }
  }

  prove every k in 0..roots.size { sets.count(set => holds(set, k)) == 1 } by {
    prove by_root.has(roots[k])
    prove keys.has(roots[k])
    if keys.find(roots[k]) is some(at) { counts_one(sets, set => holds(set, k), at) }
  }

  by_root.values()
}

spec fn is_link(link: (Size, Size), from: Text, into: Text, grouping: Grouping) -> Bool {
  max(link.0, link.1) < grouping.totals.size
    and grouping.totals[link.0].0 == from
    and grouping.totals[link.1].0 == into
}

// A misspelled name is refused even if its fallback isn't needed, as it may be for the next sample.
fn fallback_positions(grouping: Grouping) -> List<(Size, Size)> {
  proved require promises.has_distinct_categories(grouping)

  claim succeeds == promises.knows_fallbacks(grouping)
  claim grouping.totals.size < 1 << 32
  claim if succeeds {
    result.size == grouping.fallbacks.size
      and every i, each in grouping.fallbacks { is_link(result[i], each.from, each.into, grouping) }
  }

  positions = grouping.positions()
  var links = List<(Size, Size)>()
  for fallback in grouping.fallbacks {
    from =
      positions.get(fallback.from) else fail Refusal.unknown_fallback(grouping.name, fallback.from)
    into =
      positions.get(fallback.into) else fail Refusal.unknown_fallback(grouping.name, fallback.into)
    links.push((from, into))
  }

  links
}
