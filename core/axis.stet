// Turns one key into ranks. A record's rank is its place in that key's sorted order, and records
// with equal keys get neighboring ranks. So an interval of keys is always a span of ranks, and the
// tree never sees a key, a tie or a cluster.
import ./arrange { lookahead }
import ./interval { Edge, Interval }
import ./levels { Levels, Search }
import ./samplesort { Entry, sort }
import ./span { Span }

pub type Axis<K: Owned> { sorted_keys: Levels<K>, before: fn(K, K) -> Bool }

// The key at this index comes before itself, so it has no place in the order.
pub data UnorderedKey { index: Int }

// Also returns the rank of each record. It extracts each key once, in order.
pub fn Axis.new<K: Owned, Record>(
  records: [Record],
  key_of: fn(Record) -> K,
  take before: fn(K, K) -> Bool,
) -> (Axis<K>, List<u32>) {
  var entries = List<Entry<K>>()
  entries.reserve_exact(records.size)
  for index, record in records {
    key = key_of(record)
    if before(key, key) { fail UnorderedKey { index } }
    entries.push(Entry { key, id: u32(index) })
  }

  sort(edit entries, before)

  var ranks = List.filled(entries.size, u32(0))
  for rank, entry in entries {
    if entries.get(rank + lookahead) is some(later) { ranks.prefetch(later.id) }
    ranks[entry.id] = u32(rank)
  }

  var sorted_keys = Levels<K>.new(entries.size)
  for entry in take entries { sorted_keys.push(entry.key) }
  (Axis { sorted_keys, before }, ranks)
}

// Returns the ranks of the keys that are inside each of two intervals. The two searches take turns,
// so that they wait for memory together.
pub inline fn ranks<X: Owned, Y: Owned>(
  x_axis: Axis<X>,
  x: Interval<X>,
  y_axis: Axis<Y>,
  y: Interval<Y>,
) -> (Span, Span) {
  var x_search = Search {}, y_search = Search {}
  for height in reverse 0..max(x_axis.sorted_keys.height(), y_axis.sorted_keys.height()) {
    y_axis.narrow(edit y_search, height, y)
    x_axis.narrow(edit x_search, height, x)
  }

  (x_axis.span(x_search, x), y_axis.span(y_search, y))
}

inline fn Axis.narrow(self, edit search: Search, height: Size, interval: Interval<K>) {
  @sorted_keys.narrow(
    edit search,
    height,
    key => @is_too_low(key, interval.low),
    key => not @is_too_high(key, interval.high),
  )
}

inline fn Axis.span(self, search: Search, interval: Interval<K>) -> Span {
  if @is_unordered(interval.low) or @is_unordered(interval.high) { return Span.empty() }
  if search.low < search.high { Span { start: search.low, end: search.high } } else { Span.empty() }
}

// A scan would find no key on either side of a NaN.
fn Axis.is_unordered(self, edge: Edge<K>) -> Bool {
  match edge {
    :inclusive(key) | :exclusive(key) => @before(key, key)
    :unbounded => false
  }
}

inline fn Axis.is_too_low(self, key: K, low: Edge<K>) -> Bool {
  match low {
    :inclusive(limit) => @before(key, limit)
    :exclusive(limit) => not @before(limit, key)
    :unbounded => false
  }
}

inline fn Axis.is_too_high(self, key: K, high: Edge<K>) -> Bool {
  match high {
    :inclusive(limit) => @before(limit, key)
    :exclusive(limit) => not @before(key, limit)
    :unbounded => false
  }
}
