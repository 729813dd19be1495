part of axis

spec fn Axis.low_point(self, interval: Interval<K>) -> Int {
  @sorted.levels.keys.count(held => @is_before_span(held.key, interval, interval.wraps))
}

spec fn Axis.high_point(self, interval: Interval<K>) -> Int {
  @sorted.levels.keys.count(held => not @is_after_span(held.key, interval, interval.wraps))
}

spec fn Axis.is_split_by(self, interval: Interval<K>) -> Bool {
  keys = @sorted.levels.keys
  splits_at(keys, held => @is_before_span(held.key, interval, interval.wraps), @low_point(interval))
    and splits_at(
      keys,
      held => not @is_after_span(held.key, interval, interval.wraps),
      @high_point(interval),
    )
}

// The search has been through the levels down to this height. It's in range whatever the order is.
spec fn Axis.has_searched(self, search: Search, height: Int, interval: Interval<K>) -> Bool {
  search.low <= search.high <= lifted(@sorted.levels.keys.size, height)
    and (not @is_split_by(interval)
      or search.has_reached(height, @low_point(interval), @high_point(interval)))
}

// The span gives the interval's ranks, unless the order or an edge is at fault.
spec fn Axis.has_found(self, interval: Interval<K>, span: Span) -> Bool {
  not (@can_search() and interval.is_ordered(@before))
    or @are_ranks_of(interval, @ranks_of(interval, span))
}

proof fn Axis.search_starts(self, height: Int, interval: Interval<K>) {
  require height >= @sorted.levels.height()
  claim @has_searched(Search {}, height, interval)

  @sorted.levels.none_above(height, @low_point(interval))
  @sorted.levels.none_above(height, max(@low_point(interval), @high_point(interval)))
}

// Each edge splits the sorted keys at one point.
proof fn Axis.edges_split(self, interval: Interval<K>) {
  require @can_search(), interval.is_ordered(@before)
  claim @is_split_by(interval)

  keys = @sorted.levels.keys

  order.partition_splits(keys, held => @is_before_span(held.key, interval, interval.wraps))
  order.partition_splits(keys, held => not @is_after_span(held.key, interval, interval.wraps))
}

// A search that has been through every level gives the interval's ranks.
proof fn Axis.search_ends(self, search: Search, interval: Interval<K>) {
  require @has_searched(search, 0, interval)

  spec is_valid = @can_search() and interval.is_ordered(@before)
  claim if is_valid { @are_ranks_of(interval, @ranks_of(interval, @span(search))) }

  if not is_valid { return }
  @edges_split(interval)
  prove every rank in 0..@sorted.rank_count {
    @ranks_of(interval, @span(search)).has(rank) == @selects(interval, rank)
  } by {
    if @sorted.layout is :each_value(starts) {
      order.last_start_is_between(starts, @sorted.rank_count, rank)
    }
  }
}

// Equal keys are inside the same intervals, so a stored key can answer for a record's own.
pub proof fn Axis.selects_as_scan(
  self,
  interval: Interval<K>,
  rank: Int,
  key: K,
  before: fn(K, K) -> Bool,
) {
  require is_order(@before), @has_order(before), @sorted.has_key(rank, key, before)
  claim @selects(interval, rank) == interval.has(key, before)
}

// A function that a program doesn't call is proved for Int keys, which fails unless some code
// stores an order of them. Nothing calls this.
fn axis_of_ints(take sorted: SortedKeys<Int>) -> Axis<Int> {
  claim is_order(result.before)

  Axis.new(sorted, ascending, is_natural: true)
}
