// Turns one key into ranks. A record's rank is its place in that key's sorted order, and records
// with equal keys get neighboring ranks. So an interval of keys is always a span of ranks, and the
// tree never sees a key, a tie or a cluster.
import ./interval { Edge, Interval }
import ./levels { Levels, Search }
import ./span { Span }

pub type Axis<K: Owned> { sorted_keys: Levels<K>, before: fn(K, K) -> Bool }

// The key at this index comes before itself, so it has no place in the order.
pub data UnorderedKey { index: Int }

// Also returns, for each rank, where its key was in `keys`. Equal keys keep their order.
pub fn Axis.new(take keys: List<K>, take before: fn(K, K) -> Bool) -> (Axis<K>, List<u32>) {
  if keys.find_where(key => before(key, key)) is some(index) { fail UnorderedKey { index } }

  var entries = List<(K, u32)>()
  for index, key in take keys { entries.push((key, u32(index))) }
  entries.sort_with((a, b) => before(a.0, b.0))

  var sorted_keys = Levels<K>.new(entries.size), indexes = List<u32>()
  for (key, index) in take entries {
    sorted_keys.push(key)
    indexes.push(index)
  }

  (Axis { sorted_keys, before }, indexes)
}

// Returns the ranks of the keys that are inside each of two intervals. The two searches take turns,
// so that they wait for memory together.
pub inline fn ranks<X: Owned, Y: Owned>(
  x_axis: Axis<X>,
  x: Interval<X>,
  y_axis: Axis<Y>,
  y: Interval<Y>,
) -> (Span, Span) {
  var x_search = Search {}, y_search = Search {}
  for height in reverse 0..max(x_axis.sorted_keys.height(), y_axis.sorted_keys.height()) {
    y_axis.narrow(edit y_search, height, y)
    x_axis.narrow(edit x_search, height, x)
  }

  (x_axis.span(x_search, x), y_axis.span(y_search, y))
}

inline fn Axis.narrow(self, edit search: Search, height: Size, interval: Interval<K>) {
  @sorted_keys.narrow(
    edit search,
    height,
    key => @is_too_low(key, interval.low),
    key => not @is_too_high(key, interval.high),
  )
}

inline fn Axis.span(self, search: Search, interval: Interval<K>) -> Span {
  if @is_unordered(interval.low) or @is_unordered(interval.high) { return Span.empty() }
  if search.low < search.high { Span { start: search.low, end: search.high } } else { Span.empty() }
}

// A scan would find no key on either side of a NaN.
fn Axis.is_unordered(self, edge: Edge<K>) -> Bool {
  match edge {
    :inclusive(key) | :exclusive(key) => @before(key, key)
    :unbounded => false
  }
}

inline fn Axis.is_too_low(self, key: K, low: Edge<K>) -> Bool {
  match low {
    :inclusive(limit) => @before(key, limit)
    :exclusive(limit) => not @before(limit, key)
    :unbounded => false
  }
}

inline fn Axis.is_too_high(self, key: K, high: Edge<K>) -> Bool {
  match high {
    :inclusive(limit) => @before(limit, key)
    :exclusive(limit) => not @before(key, limit)
    :unbounded => false
  }
}
