// The terms and lemmas that the proof of `plan` uses.

part of merging

spec fn has_same_roots(sets: UnionFind, roots: [Int]) -> Bool {
  every k, root in roots { sets.smallest_in_set(k) == root }
}

// Says whether the merges so far were called for, categories have the same root just when those
// join them, and each root has the tally of its set.
spec fn tracks(
  roots: [Int],
  tallies: [Tally],
  merges: [Merge],
  grouping: Grouping,
  counts: [Int],
) -> Bool {
  opaque

  promises.are_called_for(merges, grouping, counts)
    and (every merge in merges { merge.grouping == grouping.name })
    and has_roots(roots, merges, grouping)
    and set_count(roots) + merges.size == roots.size
    and tallies.size == roots.size
    and every k, row in grouping.totals {
      tallies[roots[k]].records == promises.joined_records(grouping, counts, merges, row.0)
        and tallies[roots[k]].has_target == promises.has_joined_total(grouping, merges, row.0)
    }
}

spec fn has_roots(roots: [Int], merges: [Merge], grouping: Grouping) -> Bool {
  rows = grouping.totals
  roots.size == rows.size
    and (every k, root in roots { 0 <= root <= k and roots[root] == root })
    and every a in 0..rows.size {
      every b in 0..rows.size {
        (roots[a] == roots[b]) == promises.are_joined(merges, rows[a].0, rows[b].0)
      }
    }
}

spec fn set_count(roots: [Int]) -> Int { range_list(0, roots.size).count(k => roots.get(k) == k) }

// The roots once two sets are joined, under the smaller of their roots.
spec fn united(roots: [Int], a: Int, b: Int) -> [Int] {
  roots.map(root => if root == max(a, b) { min(a, b) } else { root })
}

proof fn joins_roots(
  roots: [Int],
  merges: [Merge],
  grouping: Grouping,
  merge: Merge,
  link: (Size, Size),
) {
  require has_roots(roots, merges, grouping), is_link(link, merge.from, merge.into, grouping)
  require roots[link.0] != roots[link.1]

  spec after = united(roots, roots[link.0], roots[link.1])
  claim has_roots(after, merges + [merge], grouping)
  claim set_count(after) == set_count(roots) - 1

  count_differs_at(
    range_list(0, roots.size),
    max(roots[link.0], roots[link.1]),
    k => roots.get(k) == k,
    k => after.get(k) == k,
  )
}

proof fn has_spare_pass(
  roots: [Int],
  tallies: [Tally],
  merges: [Merge],
  grouping: Grouping,
  counts: [Int],
) {
  require tracks(roots, tallies, merges, grouping, counts)

  claim roots.size == 0 or merges.size < roots.size

  if roots.size > 0 { prove roots[0] == 0 and range_list(0, roots.size)[0] == 0 }
}

proof fn reads_tallies(
  roots: [Int],
  tallies: [Tally],
  merges: [Merge],
  grouping: Grouping,
  counts: [Size],
  fallback: Fallback,
  link: (Size, Size),
) {
  require tracks(roots, tallies, merges, grouping, counts), counts.size == grouping.totals.size
  require is_link(link, fallback.from, fallback.into, grouping)

  claim roots.size == counts.size and tallies.size == counts.size
  claim 0 <= roots[link.0] <= link.0 and 0 <= roots[link.1] <= link.1

  spec from = tallies[roots[link.0]]
  claim 0 <= from.records <= counts.sum() and 0 <= tallies[roots[link.1]].records <= counts.sum()
  claim promises.needs_merge(grouping, counts, merges, fallback.from, fallback.into)
    == (roots[link.0] != roots[link.1] and from.is_thin(grouping.min_records))

  is_at_most_all(grouping, counts, merges, fallback.from)
}

proof fn joins_tallies(
  roots: [Int],
  tallies: [Tally],
  merges: [Merge],
  grouping: Grouping,
  counts: [Int],
  merge: Merge,
  link: (Size, Size),
  joined: Tally,
) {
  require tracks(roots, tallies, merges, grouping, counts),
    is_link(link, merge.from, merge.into, grouping)

  spec from = roots[link.0]
  spec into = roots[link.1]

  require promises.needs_merge(grouping, counts, merges, merge.from, merge.into)
  require grouping.fallbacks.any(each => each.from == merge.from and each.into == merge.into)
  require merge.grouping == grouping.name, merge.records == tallies[from].records
  require joined.records == tallies[from].records + tallies[into].records
  require joined.has_target == (tallies[from].has_target or tallies[into].has_target)

  claim tracks(
    united(roots, from, into),
    tallies.with_item_at(min(from, into), joined),
    merges + [merge],
    grouping,
    counts,
  )

  joins_roots(roots, merges, grouping, merge, link)
  joins_records(roots, merges, grouping, counts, merge, link)
  joins_totals(roots, merges, grouping, merge, link)
}

proof fn joins_records(
  roots: [Int],
  merges: [Merge],
  grouping: Grouping,
  counts: [Int],
  merge: Merge,
  link: (Size, Size),
) {
  require has_roots(roots, merges, grouping), is_link(link, merge.from, merge.into, grouping)
  require roots[link.0] != roots[link.1]

  spec later = merges + [merge]
  spec all = range_list(0, roots.size)
  claim every k, row in grouping.totals {
    promises.joined_records(grouping, counts, later, row.0)
      == if is_in_either(roots, k, link) {
        promises.joined_records(grouping, counts, merges, merge.from)
          + promises.joined_records(grouping, counts, merges, merge.into)
      } else {
        promises.joined_records(grouping, counts, merges, row.0)
      }
  } by {
    if is_in_either(roots, k, link) {
      sum_same(
        all,
        i => promises.count_if_joined(grouping, counts, later, row.0, i),
        i => promises.count_if_joined(grouping, counts, merges, merge.from, i)
          + promises.count_if_joined(grouping, counts, merges, merge.into, i),
      )
    } else {
      sum_same(
        all,
        i => promises.count_if_joined(grouping, counts, later, row.0, i),
        i => promises.count_if_joined(grouping, counts, merges, row.0, i),
      )
    }
  }
}

proof fn joins_totals(
  roots: [Int],
  merges: [Merge],
  grouping: Grouping,
  merge: Merge,
  link: (Size, Size),
) {
  require has_roots(roots, merges, grouping), is_link(link, merge.from, merge.into, grouping)

  claim every k, row in grouping.totals {
    promises.has_joined_total(grouping, merges + [merge], row.0)
      == if is_in_either(roots, k, link) {
        promises.has_joined_total(grouping, merges, merge.from)
          or promises.has_joined_total(grouping, merges, merge.into)
      } else {
        promises.has_joined_total(grouping, merges, row.0)
      }
  }
}

spec fn is_in_either(roots: [Int], category: Int, link: (Size, Size)) -> Bool {
  roots.get(category) == roots.get(link.0) or roots.get(category) == roots.get(link.1)
}

proof fn is_at_most_all(grouping: Grouping, counts: [Size], merges: [Merge], category: Text) {
  require counts.size == grouping.totals.size

  claim 0 <= promises.joined_records(grouping, counts, merges, category) <= counts.sum()
}

proof fn filters_alike(a: [Size], f: fn(Size) -> Bool, b: [Int], g: fn(Int) -> Bool) {
  require a == b, every i in 0..a.size { f(a[i]) == g(b[i]) }

  claim a.filter(f) == b.filter(g)
}

proof fn counts_one<T: Exact>(items: [T], test: fn(T) -> Bool, at: Int) {
  require 0 <= at < items.size, every i, item in items { test(item) == (i == at) }

  claim items.count(test) == 1
}
