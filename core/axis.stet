// Turns one key into ranks. A record's rank is its place in that key's sorted order, and records
// with equal keys get neighboring ranks. So an interval of keys is always a span of ranks, and the
// tree never sees a key, a tie or a cluster.
import ./interval { Edge, Interval }
import ./span { Span }

pub type Axis<K: Owned> { sorted_keys: List<K>, before: fn(K, K) -> Bool }

// The key at this index comes before itself, so it has no place in the order.
pub data UnorderedKey { index: Int }

// Also returns, for each rank, where its key was in `keys`. Equal keys keep their order.
pub fn Axis.new(take keys: List<K>, take before: fn(K, K) -> Bool) -> (Axis<K>, List<u32>) {
  if keys.find_where(key => before(key, key)) is some(index) { fail UnorderedKey { index } }

  var entries = List<(K, u32)>()
  for index, key in take keys { entries.push((key, u32(index))) }
  entries.sort_with((a, b) => before(a.0, b.0))

  var sorted_keys = List<K>(), indexes = List<u32>()
  for (key, index) in take entries {
    sorted_keys.push(key)
    indexes.push(index)
  }

  (Axis { sorted_keys, before }, indexes)
}

// Returns the ranks of the keys that are inside an interval.
pub fn Axis.ranks(self, interval: Interval<K>) -> Span {
  if @is_unordered(interval.low) or @is_unordered(interval.high) { return Span.empty() }

  start = match interval.low {
    :inclusive(low) => @count_below(low)
    :exclusive(low) => @count_up_to(low)
    :unbounded => 0
  }

  end = match interval.high {
    :inclusive(high) => @count_up_to(high)
    :exclusive(high) => @count_below(high)
    :unbounded => @sorted_keys.size
  }

  if start < end { Span { start, end } } else { Span.empty() }
}

// A scan would find no key on either side of a NaN.
fn Axis.is_unordered(self, edge: Edge<K>) -> Bool {
  match edge {
    :inclusive(key) | :exclusive(key) => @before(key, key)
    :unbounded => false
  }
}

fn Axis.count_below(self, limit: K) -> Size {
  @sorted_keys.partition_point(key => @before(key, limit))
}

fn Axis.count_up_to(self, limit: K) -> Size {
  @sorted_keys.partition_point(key => not @before(limit, key))
}
