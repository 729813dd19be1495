// Turns one key into ranks. A record's rank is its place in that key's sorted order, and records
// with equal keys get neighboring ranks. So an interval of keys is always a span of ranks, or all
// but a span if it wraps round, and the tree never sees a key, a tie or a cluster.
part proofs/axis

import ./interval { Edge, Interval }
import ./levels { Search, lifted }
import ./order { is_order, splits_at }
import ./sorted_keys { SortedKeys }
import ./span { Ranks, Region, Span }
import ./ties { Ties }

// One key's sorted values, and the order that a query searches them by.
pub type Axis<K: Owned> {
  pub readonly sorted: SortedKeys<K>,
  pub readonly before: fn(K, K) -> Bool,
  is_natural: Bool,
}

// The keys are sorted by the order that's stored for queries, and it's consistent.
pub spec fn Axis.can_search(self) -> Bool { is_order(@before) and @sorted.is_sorted(@before) }

// The order that's stored for queries gives the same answers as `before`.
pub spec fn Axis.has_order(self, before: fn(K, K) -> Bool) -> Bool {
  every a: K {
    every b: K { @before(a, b) == before(a, b) }
  }
}

// It has these records' keys, and searches them by the order that they were sorted in.
pub spec fn Axis.is_for<K: Owned, Record>(
  self,
  ties: Ties,
  records: [Record],
  key_of: fn(Record) -> K,
  before: fn(K, K) -> Bool,
) -> Bool {
  @can_search() and @has_order(before) and @sorted.is_for(ties, records, key_of, before)
}

// Whether a scan would select the key that has this rank.
pub spec fn Axis.selects(self, interval: Interval<K>, rank: Int) -> Bool {
  (keys, at) = (@sorted.levels.keys, @sorted.key_index(rank))
  0 <= at < keys.size and interval.has(keys[at].key, @before)
}

// `found` has each rank whose key is inside the interval, and no other.
pub spec fn Axis.are_ranks_of(self, interval: Interval<K>, found: Ranks) -> Bool {
  size = @sorted.rank_count
  found.span.end <= size and every rank in 0..size { found.has(rank) == @selects(interval, rank) }
}

// `sorted` has to be in the order `before`. It `is_natural` if that's `ascending`, which is cheap.
pub fn Axis.new(
  take sorted: SortedKeys<K>,
  take before: fn(K, K) -> Bool,
  is_natural: Bool,
) -> Axis<K> {
  Axis { sorted, before, is_natural }
}

pub fn ascending<K: Ordered>(a: K, b: K) -> Bool {
  // This is `a < b`, except that a NaN comes before itself, which is how an axis notices one.
  not (b <= a)
}

// Returns the ranks of the keys that are inside each of two intervals. `prefetch` is told roughly
// where they start and end, while there's still some work left to do.
pub inline fn region<X: Owned, Y: Owned>(
  x_axis: Axis<X>,
  x: Interval<X>,
  y_axis: Axis<Y>,
  y: Interval<Y>,
  prefetch: fn(Span, Span),
) -> Region {
  spec is_ordered = x.is_ordered(x_axis.before) and y.is_ordered(y_axis.before)
  claim if is_ordered and x_axis.can_search() { x_axis.are_ranks_of(x, result.x) }
  claim if is_ordered and y_axis.can_search() { y_axis.are_ranks_of(y, result.y) }
  claim if not is_ordered { result.x.span.end == 0 and result.y.span.end == 0 }

  // Ordinary intervals get their own copy of the search. Asking at each comparison whether they
  // wrap round would add a tenth to a count.
  (x_span, y_span) = if x.wraps or y.wraps {
    spans(x_axis, x, y_axis, y, may_wrap: true, prefetch)
  } else {
    spans(x_axis, x, y_axis, y, may_wrap: false, prefetch)
  }

  has_nan = x_axis.is_unordered_edge(x.low)
    or x_axis.is_unordered_edge(x.high)
    or y_axis.is_unordered_edge(y.low)
    or y_axis.is_unordered_edge(y.high)
  if has_nan {
    return Region { x: Ranks { span: Span.empty() }, y: Ranks { span: Span.empty() } }
  }

  Region { x: x_axis.ranks_of(x, x_span), y: y_axis.ranks_of(y, y_span) }
}

// Finds the span of each interval's keys. If one wraps round, it finds the keys that are left out.
// The two searches take turns, so that they wait for memory together.
inline fn spans<X: Owned, Y: Owned>(
  x_axis: Axis<X>,
  x: Interval<X>,
  y_axis: Axis<Y>,
  y: Interval<Y>,
  may_wrap: Bool,
  prefetch: fn(Span, Span),
) -> (Span, Span) {
  proved require may_wrap or not (x.wraps or y.wraps)
  claim x_axis.has_found(x, result.0) and y_axis.has_found(y, result.1)

  // Where a key stands for many ranks, a rough position among the keys says little about the rank.
  can_estimate = x_axis.sorted.layout is :each_rank and y_axis.sorted.layout is :each_rank

  var x_search = Search {}, y_search = Search {}
  top = max(x_axis.sorted.levels.height(), y_axis.sorted.levels.height())
  proof x_axis.search_starts(top, x)
  proof y_axis.search_starts(top, y)
  for height in reverse 0..top {
    // Each search knows how many keys of the levels so far come before each of its edges.
    invariant x_axis.has_searched(x_search, height, x) and y_axis.has_searched(y_search, height, y)

    if height == 0 and can_estimate { prefetch(x_search.next_nodes(), y_search.next_nodes()) }
    y_axis.narrow(edit y_search, height, y, may_wrap and y.wraps)
    x_axis.narrow(edit x_search, height, x, may_wrap and x.wraps)
  }

  proof x_axis.search_ends(x_search, x)
  proof y_axis.search_ends(y_search, y)
  (x_span, y_span) = (x_axis.span(x_search), y_axis.span(y_search))
  if not can_estimate { prefetch(x_span, y_span) }
  (x_span, y_span)
}

inline fn Axis.narrow(self, edit search: Search, height: Size, interval: Interval<K>, wraps: Bool) {
  proved require wraps == interval.wraps
  claim if @has_searched(old search, height + 1, interval) {
    @has_searched(search, height, interval)
  }

  @sorted.levels.narrow(
    edit search,
    height,
    is_cheap: @is_natural,
    key => @is_before_span(key, interval, wraps),
    key => not @is_after_span(key, interval, wraps),
  )

  if height == 1 and @sorted.layout is :each_value(starts) {
    nodes = search.next_nodes()
    for at in [nodes.start, nodes.end] { starts.prefetch(at) }
  }
}

inline fn Axis.span(self, search: Search) -> Span {
  Span { start: @sorted.rank_after(search.low), end: @sorted.rank_after(search.high) }
}

inline fn Axis.ranks_of(self, interval: Interval<K>, found: Span) -> Ranks {
  if interval.wraps {
    Ranks { span: Span { start: 0, end: @sorted.rank_count }, gap: found }
  } else {
    Ranks { span: found }
  }
}

// A scan would find no key on either side of a NaN.
fn Axis.is_unordered_edge(self, edge: Edge<K>) -> Bool {
  match edge {
    :inclusive(key) | :exclusive(key) => @before(key, key)
    :unbounded => false
  }
}

// The keys that an interval leaves out if it wraps round are those that are both too high for its
// end and too low for its start.
inline fn Axis.is_before_span(self, key: K, interval: Interval<K>, wraps: Bool) -> Bool {
  if wraps { not @is_too_high(key, interval.high) } else { @is_too_low(key, interval.low) }
}

inline fn Axis.is_after_span(self, key: K, interval: Interval<K>, wraps: Bool) -> Bool {
  if wraps { not @is_too_low(key, interval.low) } else { @is_too_high(key, interval.high) }
}

inline fn Axis.is_too_low(self, key: K, low: Edge<K>) -> Bool {
  match low {
    :inclusive(limit) => @before(key, limit)
    :exclusive(limit) => not @before(limit, key)
    :unbounded => false
  }
}

inline fn Axis.is_too_high(self, key: K, high: Edge<K>) -> Bool {
  match high {
    :inclusive(limit) => @before(limit, key)
    :exclusive(limit) => not @before(key, limit)
    :unbounded => false
  }
}
