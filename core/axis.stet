// Turns one key into ranks. A record's rank is its place in that key's sorted order, and records
// with equal keys get neighboring ranks. So an interval of keys is always a span of ranks, and the
// tree never sees a key, a tie or a cluster.
import ./interval { Edge, Interval }
import ./span { Span }

pub type Axis<K: Owned> { sorted_keys: List<K>, before: fn(K, K) -> Bool }

// The key at this index comes before itself, so it has no place in the order.
pub data UnorderedKey { index: Int }

// Also returns, for each rank, where its key was in `keys`. Equal keys keep their order.
pub fn Axis.new(take keys: List<K>, take before: fn(K, K) -> Bool) -> (Axis<K>, List<u32>) {
  if keys.find_where(key => before(key, key)) is some(index) { fail UnorderedKey { index } }

  var entries = List<(K, u32)>()
  for index, key in take keys { entries.push((key, u32(index))) }
  entries.sort_with((a, b) => before(a.0, b.0))

  var sorted_keys = List<K>(), indexes = List<u32>()
  for (key, index) in take entries {
    sorted_keys.push(key)
    indexes.push(index)
  }

  (Axis { sorted_keys, before }, indexes)
}

// Returns the ranks of the keys that are inside an interval.
pub fn Axis.ranks(self, interval: Interval<K>) -> Span {
  if @is_unordered(interval.low) or @is_unordered(interval.high) { return Span.empty() }

  (start, end) = two_partition_points(
    @sorted_keys,
    key => @is_too_low(key, interval.low),
    key => not @is_too_high(key, interval.high),
  )

  if start < end { Span { start, end } } else { Span.empty() }
}

// A scan would find no key on either side of a NaN.
fn Axis.is_unordered(self, edge: Edge<K>) -> Bool {
  match edge {
    :inclusive(key) | :exclusive(key) => @before(key, key)
    :unbounded => false
  }
}

inline fn Axis.is_too_low(self, key: K, low: Edge<K>) -> Bool {
  match low {
    :inclusive(limit) => @before(key, limit)
    :exclusive(limit) => not @before(limit, key)
    :unbounded => false
  }
}

inline fn Axis.is_too_high(self, key: K, high: Edge<K>) -> Bool {
  match high {
    :inclusive(limit) => @before(limit, key)
    :exclusive(limit) => not @before(key, limit)
    :unbounded => false
  }
}

// Does what two calls of `partition_point` would. A search of a large list mostly waits for memory,
// so these two go in step and wait together, and each asks early for both keys that it may need
// next.
inline fn two_partition_points<K>(keys: [K], f: fn(K) -> Bool, g: fn(K) -> Bool) -> (Size, Size) {
  claim result.0 <= keys.size and result.1 <= keys.size
  claim if keys.is_partitioned(f) {
    every i, key in keys { f(key) == (i < result.0) }
  }

  claim if keys.is_partitioned(g) {
    every i, key in keys { g(key) == (i < result.1) }
  }

  if keys.is_empty() { return (0, 0) }

  var f_start = 0, g_start = 0, size = keys.size
  while size > 1 {
    invariant size >= 1 and 0 <= f_start <= keys.size - size and 0 <= g_start <= keys.size - size
    invariant if keys.is_partitioned(f) {
      (f_start == 0 or f(keys[f_start]))
        and (f_start + size == keys.size or not f(keys[f_start + size]))
    }

    invariant if keys.is_partitioned(g) {
      (g_start == 0 or g(keys[g_start]))
        and (g_start + size == keys.size or not g(keys[g_start + size]))
    }

    half = size / 2
    size -= half
    for start in [f_start, g_start] {
      keys.prefetch(start + size / 2)
      keys.prefetch(start + half + size / 2)
    }

    f_start += half * Int(f(keys[f_start + half]))
    g_start += half * Int(g(keys[g_start + half]))
  }

  (f_start + Int(f(keys[f_start])), g_start + Int(g(keys[g_start])))
}
