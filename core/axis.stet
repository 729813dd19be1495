// Turns one key into ranks. A record's rank is its place in that key's sorted order, and records
// with equal keys get neighboring ranks. So an interval of keys is always a span of ranks, and the
// tree never sees a key, a tie or a cluster.
import ./arrange { lookahead }
import ./interval { Edge, Interval }
import ./levels { Levels, Search }
import ./ranking { Ranking }
import ./span { Span }

// `sorted_keys` and `starts` are those of a Ranking of `size` records.
pub type Axis<K: Owned> {
  sorted_keys: Levels<K>,
  starts: List<u32>,
  size: Size,
  before: fn(K, K) -> Bool,
  is_natural: Bool,
}

// The key at this index comes before itself, so it has no place in the order.
pub data UnorderedKey { index: Int }

// Also returns the rank of each record. It extracts each key once, in order.
pub fn Axis.new<K: Owned, Record>(
  records: [Record],
  key_of: fn(Record) -> K,
  take before: fn(K, K) -> Bool,
) -> (Axis<K>, List<u32>) {
  Axis.of(checked_ranking(records, key_of, before), before, is_natural: false)
}

// The same, in the keys' natural order, which is cheap to compare and can be inlined as it builds.
pub fn Axis.natural<K: Ordered + Owned, Record>(
  records: [Record],
  key_of: fn(Record) -> K,
) -> (Axis<K>, List<u32>) {
  Axis.of(checked_ranking(records, key_of, ascending), ascending, is_natural: true)
}

pub fn ascending<K: Ordered>(a: K, b: K) -> Bool {
  // This is `a < b`, except that a NaN comes before itself, which is how an axis notices one.
  not (b <= a)
}

fn checked_ranking<K: Owned, Record>(
  records: [Record],
  key_of: fn(Record) -> K,
  before: pure fn(K, K) -> Bool,
) -> Ranking<K> {
  Ranking.new(records.size, index => {
    records.prefetch(index + lookahead)
    key = key_of(records[index])
    if before(key, key) { fail UnorderedKey { index } }
    key
  }, before)
}

fn Axis.of(
  take ranking: Ranking<K>,
  take before: fn(K, K) -> Bool,
  is_natural: Bool,
) -> (Axis<K>, List<u32>) {
  Ranking { sorted_keys, starts, ranks } = take ranking
  (Axis { sorted_keys, starts, size: ranks.size, before, is_natural }, ranks)
}

// Returns the ranks of the keys that are inside each of two intervals. The two searches take turns,
// so that they wait for memory together. `prefetch` is told roughly what the answer will be, while
// there's still some work left to do.
pub inline fn ranks<X: Owned, Y: Owned>(
  x_axis: Axis<X>,
  x: Interval<X>,
  y_axis: Axis<Y>,
  y: Interval<Y>,
  prefetch: fn(Span, Span),
) -> (Span, Span) {
  // Where a key stands for a group, a rough position among the keys says little about the rank.
  can_estimate = x_axis.starts.is_empty() and y_axis.starts.is_empty()

  var x_search = Search {}, y_search = Search {}
  for height in reverse 0..max(x_axis.sorted_keys.height(), y_axis.sorted_keys.height()) {
    if height == 0 and can_estimate { prefetch(x_search.next_nodes(), y_search.next_nodes()) }
    y_axis.narrow(edit y_search, height, y)
    x_axis.narrow(edit x_search, height, x)
  }

  (x_ranks, y_ranks) = (x_axis.span(x_search), y_axis.span(y_search))
  if not can_estimate { prefetch(x_ranks, y_ranks) }

  has_nan = x_axis.is_unordered(x.low)
    or x_axis.is_unordered(x.high)
    or y_axis.is_unordered(y.low)
    or y_axis.is_unordered(y.high)
  if has_nan { (Span.empty(), Span.empty()) } else { (x_ranks, y_ranks) }
}

inline fn Axis.narrow(self, edit search: Search, height: Size, interval: Interval<K>) {
  @sorted_keys.narrow(
    edit search,
    height,
    is_cheap: @is_natural,
    key => @is_too_low(key, interval.low),
    key => not @is_too_high(key, interval.high),
  )

  if height == 1 and not @starts.is_empty() {
    nodes = search.next_nodes()
    for at in [nodes.start, nodes.end] { @starts.prefetch(at) }
  }
}

inline fn Axis.span(self, search: Search) -> Span {
  Span { start: @rank_after(search.low), end: @rank_after(search.high) }
}

// Counts the records that have one of the first `key_count` sorted keys.
inline fn Axis.rank_after(self, key_count: Size) -> Size {
  if @starts.is_empty() {
    key_count
  } else if key_count < @starts.size {
    @starts[key_count]
  } else {
    @size
  }
}

// A scan would find no key on either side of a NaN.
fn Axis.is_unordered(self, edge: Edge<K>) -> Bool {
  match edge {
    :inclusive(key) | :exclusive(key) => @before(key, key)
    :unbounded => false
  }
}

inline fn Axis.is_too_low(self, key: K, low: Edge<K>) -> Bool {
  match low {
    :inclusive(limit) => @before(key, limit)
    :exclusive(limit) => not @before(limit, key)
    :unbounded => false
  }
}

inline fn Axis.is_too_high(self, key: K, high: Edge<K>) -> Bool {
  match high {
    :inclusive(limit) => @before(limit, key)
    :exclusive(limit) => not @before(key, limit)
    :unbounded => false
  }
}
