// The terms and lemmas that the proof of `plan` uses.

part of merging

// Says whether categories have the same root just when the merges join them, and each root has the
// tally of its set.
spec fn tracks(
  roots: [Int],
  tallies: [Tally],
  merges: [Merge],
  grouping: Grouping,
  counts: [Int],
) -> Bool {
  opaque

  has_roots(roots, merges, grouping)
    and tallies.size == roots.size
    and every k, row in grouping.totals {
      tallies[roots[k]].records == rules.joined_records(grouping, counts, merges, row.0)
        and tallies[roots[k]].has_target == rules.has_joined_total(grouping, merges, row.0)
    }
}

spec fn has_roots(roots: [Int], merges: [Merge], grouping: Grouping) -> Bool {
  rows = grouping.totals
  roots.size == rows.size
    and (every k, root in roots { 0 <= root <= k })
    and every a in 0..rows.size {
      every b in 0..rows.size {
        (roots[a] == roots[b]) == rules.are_joined(merges, rows[a].0, rows[b].0)
      }
    }
}

// The roots once two sets are joined, under the smaller of their roots.
spec fn united(roots: [Int], a: Int, b: Int) -> [Int] {
  roots.map(root => if root == max(a, b) { min(a, b) } else { root })
}

proof fn starts_apart(tallies: [Tally], grouping: Grouping, counts: [Int]) {
  require input.has_distinct_categories(grouping)
  require tallies.size == counts.size, counts.size == grouping.totals.size
  require every k, tally in tallies {
    tally.records == counts[k] and tally.has_target == (grouping.totals[k].1 > 0.0)
  }

  claim tracks(range_list(0, counts.size), tallies, [], grouping, counts)

  prove every k, row in grouping.totals {
    rules.joined_records(grouping, counts, [], row.0) == counts[k]
  } by {
    prove every n in 0..=counts.size {
      range_list(0, n).sum(i => rules.share(grouping, counts, [], row.0, i))
        == if k < n { counts[k] } else { 0 }
    }
  }
}

proof fn joins_roots(
  roots: [Int],
  merges: [Merge],
  grouping: Grouping,
  merge: Merge,
  link: (Size, Size),
) {
  require has_roots(roots, merges, grouping), is_link(link, merge.from, merge.into, grouping)
  require roots[link.0] != roots[link.1]

  spec after = united(roots, roots[link.0], roots[link.1])
  claim has_roots(after, merges + [merge], grouping)
  claim 0 <= after.sum() < roots.sum()
}

proof fn joins_tallies(
  roots: [Int],
  tallies: [Tally],
  merges: [Merge],
  grouping: Grouping,
  counts: [Int],
  merge: Merge,
  link: (Size, Size),
  joined: Tally,
) {
  require tracks(roots, tallies, merges, grouping, counts),
    is_link(link, merge.from, merge.into, grouping)

  spec from = roots[link.0]
  spec into = roots[link.1]

  require from != into
  require joined.records == tallies[from].records + tallies[into].records
  require joined.has_target == (tallies[from].has_target or tallies[into].has_target)

  claim tracks(
    united(roots, from, into),
    tallies.with_item_at(min(from, into), joined),
    merges + [merge],
    grouping,
    counts,
  )

  joins_roots(roots, merges, grouping, merge, link)
  later = merges + [merge]
  all = range_list(0, grouping.totals.size)
  prove every k, row in grouping.totals {
    rules.joined_records(grouping, counts, later, row.0)
      == if roots[k] == from or roots[k] == into {
        joined.records
      } else {
        tallies[roots[k]].records
      }
  } by {
    if roots[k] == from or roots[k] == into {
      sum_same(
        all,
        i => rules.share(grouping, counts, later, row.0, i),
        i => rules.share(grouping, counts, merges, merge.from, i)
          + rules.share(grouping, counts, merges, merge.into, i),
      )
    } else {
      sum_same(
        all,
        i => rules.share(grouping, counts, later, row.0, i),
        i => rules.share(grouping, counts, merges, row.0, i),
      )
    }
  }

  prove every k, row in grouping.totals {
    rules.has_joined_total(grouping, later, row.0)
      == if roots[k] == from or roots[k] == into {
        joined.has_target
      } else {
        tallies[roots[k]].has_target
      }
  }
}

proof fn is_at_most_all(grouping: Grouping, counts: [Size], merges: [Merge], category: Text) {
  require counts.size == grouping.totals.size

  claim 0 <= rules.joined_records(grouping, counts, merges, category) <= counts.sum()

  prove every n in 0..=counts.size {
    0
      <= range_list(0, n).sum(at => rules.share(grouping, counts, merges, category, at))
      <= counts[..n].sum()
  }
}

proof fn filters_alike(a: [Size], f: fn(Size) -> Bool, b: [Int], g: fn(Int) -> Bool) {
  require a == b, every i in 0..a.size { f(a[i]) == g(b[i]) }

  claim a.filter(f) == b.filter(g)
}

proof fn counts_one<T: Exact>(items: [T], test: fn(T) -> Bool, at: Int) {
  require 0 <= at < items.size, every i, item in items { test(item) == (i == at) }

  claim items.count(test) == 1

  count_differs_at(items, at, test, _ => false)
}
