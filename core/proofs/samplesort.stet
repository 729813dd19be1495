part of samplesort

proof fn neighbors_are_enough<K>(entries: [Entry<K>], before: fn(K, K) -> Bool) {
  require can_sort(entries, before)
  require every at in 1..entries.size { not before(entries[at].key, entries[at - 1].key) }
  claim is_sorted(entries, before)

  if entries.size < 2 { return }
  last = entries.size - 1
  neighbors_are_enough(entries[..last], before)
}

// A key gets to this node of the splitters' tree after `depth` comparisons.
spec fn reaches<K>(
  tree: [read K],
  key: K,
  node: Int,
  depth: Int,
  before: fn(K, K) -> Bool,
) -> Bool {
  decreases depth

  if depth <= 0 { return node == 1 }
  0 < node / 2 < tree.size
    and node % 2 == Int(before(tree[node / 2], key))
    and reaches(tree, key, node / 2, depth - 1, before)
}

// Where two paths fork, there's a splitter between their keys.
proof fn paths_fork<K>(
  tree: [read K],
  low: K,
  left: Int,
  high: K,
  right: Int,
  depth: Int,
  before: fn(K, K) -> Bool,
) {
  require is_order(before), every key in tree { not before(key, key) }
  require not before(low, low), not before(high, high), left < right
  require reaches(tree, low, left, depth, before), reaches(tree, high, right, depth, before)
  decreases depth
  claim not before(high, low)

  if left / 2 < right / 2 {
    paths_fork(tree, low, left / 2, high, right / 2, depth - 1, before)
  }
}

spec fn parts_are_in_order<K>(entries: [Entry<K>], parts: [u8], before: fn(K, K) -> Bool) -> Bool {
  parts.size == entries.size and every i in 0..parts.size {
    every j in 0..parts.size {
      parts[i] <= parts[j] or not before(entries[i].key, entries[j].key)
    }
  }
}

proof fn leaves_are_in_order<K>(
  tree: [read K],
  entries: [Entry<K>],
  parts: [u8],
  bits: Size,
  before: fn(K, K) -> Bool,
) {
  require can_sort(entries, before), every key in tree { not before(key, key) }
  require parts.size == entries.size
  require every at in 0..parts.size {
    reaches(tree, entries[at].key, parts[at] + (1 << bits), bits, before)
  }

  claim parts_are_in_order(entries, parts, before)

  first = 1 << bits
  prove every i in 0..parts.size {
    every j in 0..parts.size {
      parts[i] <= parts[j] or not before(entries[i].key, entries[j].key)
    }
  } by {
    paths_fork(
      tree,
      entries[j].key,
      parts[j] + first,
      entries[i].key,
      parts[i] + first,
      bits,
      before,
    )
  }
}

// No entry from `bound` on comes before an earlier one.
spec fn is_divided<K>(entries: [Entry<K>], bound: Int, before: fn(K, K) -> Bool) -> Bool {
  opaque

  every i in max(bound, 0)..entries.size {
    every j in 0..bound { not before(entries[i].key, entries[j].key) }
  }
}

// The first `done` parts are sorted, and the others only have to be sorted within themselves.
spec fn is_sorted_up_to<K>(
  entries: [Entry<K>],
  bounds: [Int],
  done: Int,
  before: fn(K, K) -> Bool,
) -> Bool {
  opaque

  can_sort(entries, before)
    and 0 <= done < bounds.size
    and (every part in done..bounds.size { is_divided(entries, bounds[part], before) })
    and every i in 0..entries.size {
      every j in 0..i {
        j >= bounds[done] or not before(entries[i].key, entries[j].key)
      }
    }
}

proof fn dealing_divides<K>(
  earlier: [Entry<K>],
  entries: [Entry<K>],
  parts: [u8],
  sources: [Int],
  bounds: [Int],
  before: fn(K, K) -> Bool,
) {
  require can_sort(earlier, before), parts_are_in_order(earlier, parts, before)
  require bounds_fit(bounds, parts),
    come_from(entries, earlier, sources),
    is_dealt(parts, sources, bounds)
  claim is_sorted_up_to(entries, bounds, 0, before)
}

// Where an entry was, before those from `start` up to `end` were reordered.
spec fn origin<T: Exact>(earlier: [T], items: [T], start: Int, end: Int, at: Int) -> Int {
  opaque

  if not (0 <= start <= at < end <= min(earlier.size, items.size)) { return at }
  start + (earlier[start..end].find_where(item => identical(item, items[at])) else 0)
}

proof fn has_an_origin<T: Exact>(earlier: [T], items: [T], start: Int, end: Int) {
  require 0 <= start <= end <= items.size, items.size == earlier.size
  require is_permutation(items[start..end], earlier[start..end])
  require every at, item in items { start <= at < end or identical(item, earlier[at]) }
  claim every at, item in items {
    from = origin(earlier, items, start, end, at)
    (if start <= at < end { start <= from < end } else { from == at })
      and identical(item, earlier[from])
  }
}

proof fn part_is_sorted<K>(
  earlier: [Entry<K>],
  entries: [Entry<K>],
  parts: [u8],
  bounds: [Int],
  part: Int,
  before: fn(K, K) -> Bool,
) {
  require bounds_fit(bounds, parts),
    0 <= part < bounds.size - 1,
    entries.size == parts.size == earlier.size
  require is_sorted_up_to(earlier, bounds, part, before)

  spec start = bounds[part]
  spec end = bounds[part + 1]

  require 0 <= start <= end <= entries.size,
    is_permutation(entries[start..end], earlier[start..end])
  require every at, entry in entries { start <= at < end or identical(entry, earlier[at]) }
  require not can_sort(earlier[start..end], before) or is_sorted(entries[start..end], before)

  claim is_sorted_up_to(entries, bounds, part + 1, before)

  has_an_origin(earlier, entries, start, end)
}
