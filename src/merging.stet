// Decides which of a grouping's categories are merged.

part proofs/merging

import graph { UnionFind }
import ./input { Grouping, Refusal }

// A fallback that was used. `records` is how many `from` had then, along with any categories that
// had been merged with it before.
pub data Merge { grouping: Text, from: Text, into: Text, records: Int }

Merge is Shown {
  fn text(self) -> Text {
    "{@grouping} '{@from}' had {@records.with_noun("record", "records")}, "
      + "and was merged with '{@into}'"
  }
}

// `sets` has the positions of the categories that share a target, in the order of the totals.
pub data Plan { sets: List<List<Size>>, merges: List<Merge> }

// What a set of merged categories holds.
data Tally { records: Int, has_target: Bool }

// A set with no records and a target of zero is already met, so a merge would gain nothing.
fn Tally.is_thin(self, min_records: Int) -> Bool {
  @records < min_records and (@records > 0 or @has_target)
}

// `counts` has the number of records in each category, in the order of the grouping's totals.
pub fn plan(grouping: Grouping, counts: [Size]) -> Plan {
  proved require counts.size == grouping.totals.size

  // Each merge is one that the caller allowed, of a category that was thin.
  claim if succeeds {
    every merge in result.merges {
      merge.records < grouping.min_records
        and grouping.fallbacks.any(each => each.from == merge.from and each.into == merge.into)
    }
  }

  links = fallback_positions(grouping)
  var tallies = List.filled_by(counts.size, category => {
    Tally { records: counts[category], has_target: grouping.totals[category].1 > 0.0 }
  })

  var sets = UnionFind.new(), merges = List<Merge>()

  // A fallback that was passed over can apply later, once an empty category has been given a target
  // or records. So the list is read again until nothing changes.
  loop {
    decreases set_count(sets, counts.size)

    merged_before = merges.size
    spec sets_before = set_count(sets, counts.size)
    for index, fallback in grouping.fallbacks {
      invariant merges.size >= merged_before
      invariant set_count(sets, counts.size) + merges.size <= sets_before + merged_before

      spec start = sets
      from = sets.find(links[index].0)
      into = sets.find(links[index].1)
      proof keeps_set_count(start, sets, counts.size)
      if from == into or not tallies[from].is_thin(grouping.min_records) { continue }

      records = tallies[from].records
      merges.push(Merge {
        grouping: grouping.name,
        from: fallback.from,
        into: fallback.into,
        records,
      })

      spec apart = sets
      _ = sets.union(from, into)

      tallies[sets.find(from)] = Tally {
        records: records + tallies[into].records,
        has_target: tallies[from].has_target or tallies[into].has_target,
      }

      proof leaves_one_set_fewer(apart, sets, max(from, into), counts.size)
    }

    if merges.size == merged_before { break }
  }

  var by_root = Map<Size, List<Size>>()
  for category in 0..counts.size {
    by_root.get_or_insert(sets.find(category), []).push(category)
  }

  Plan { sets: by_root.values(), merges }
}

// A misspelled name is refused even if its fallback isn't needed, as it may be for the next sample.
fn fallback_positions(grouping: Grouping) -> List<(Size, Size)> {
  claim if succeeds {
    result.size == grouping.fallbacks.size
      and every (from, into) in result { max(from, into) < grouping.totals.size }
  }

  positions = grouping.positions()
  var links = List<(Size, Size)>()
  for fallback in grouping.fallbacks {
    from =
      positions.get(fallback.from) else fail Refusal.unknown_fallback(grouping.name, fallback.from)
    into =
      positions.get(fallback.into) else fail Refusal.unknown_fallback(grouping.name, fallback.into)
    links.push((from, into))
  }

  links
}
