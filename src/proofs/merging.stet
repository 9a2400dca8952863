// The terms and lemmas that the proof of `plan` uses.

part of merging

spec fn is_root(sets: UnionFind, category: Int) -> Bool {
  sets.smallest_in_set(category) == category
}

spec fn set_count(sets: UnionFind, size: Int) -> Int {
  opaque

  claim result >= 0

  range_list(0, size).count(category => is_root(sets, category))
}

proof fn leaves_one_set_fewer(before: UnionFind, after: UnionFind, lost_root: Int, size: Int) {
  require 0 <= lost_root < size and is_root(before, lost_root)
  require every k in 0..size { is_root(after, k) == (is_root(before, k) and k != lost_root) }

  claim set_count(after, size) == set_count(before, size) - 1

  count_differs_at(range_list(0, size), lost_root, k => is_root(before, k), k => is_root(after, k))
}

proof fn keeps_set_count(before: UnionFind, after: UnionFind, size: Int) {
  require every k in 0..size { is_root(after, k) == is_root(before, k) }

  claim set_count(after, size) == set_count(before, size)

  count_same(range_list(0, size), k => is_root(before, k), k => is_root(after, k))
}

proof fn filters_alike(a: [Size], f: fn(Size) -> Bool, b: [Int], g: fn(Int) -> Bool) {
  require a == b, every i in 0..a.size { f(a[i]) == g(b[i]) }

  claim a.filter(f) == b.filter(g)
}

proof fn counts_one<T: Exact>(items: [T], test: fn(T) -> Bool, at: Int) {
  require 0 <= at < items.size, every i, item in items { test(item) == (i == at) }

  claim items.count(test) == 1

  count_differs_at(items, at, test, _ => false)
}
