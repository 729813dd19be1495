// What the claims in rangetree.stet mean. None of this is ever run.
//
// A tree keeps each record at a place. Its queries claim to answer by `selects` and `position`,
// which are about places, and a build claims that those agree with scanning and sorting the records
// that it was given. core/proofs/rangetree.stet has the argument.
part of rangetree

// What a build claims.

// The tree answers as a scan and a sort of these records would, and keeps repeated keys once.
//
// A closure can't be kept in a record, so the extractors and orders are passed one by one. A record
// of the extracted keys wouldn't do either: callers could then no longer prove what they claim of
// their own records, as test/caller_claims.stet does.
spec fn RangeTree.is_tree_of(
  self,
  records: [Record],
  x_of: fn(Record) -> X,
  x_before: fn(X, X) -> Bool,
  y_of: fn(Record) -> Y,
  y_before: fn(Y, Y) -> Bool,
) -> Bool {
  @agrees_with(
    records,
    is_match: (record, x, y) => x.has(x_of(record), x_before) and y.has(y_of(record), y_before),
    compare: (a, b) => (sign(x_of(a), x_of(b), x_before), sign(y_of(a), y_of(b), y_before)),
  )
    and keeps_repeats_once(@x_axis.sorted.size(), records, x_of, x_before)
    and keeps_repeats_once(@y_axis.sorted.size(), records, y_of, y_before)
}

// It's negative if `a` comes before `b`, positive if it comes after, and otherwise 0.
spec fn sign<K>(a: K, b: K, before: fn(K, K) -> Bool) -> Int {
  Int(before(b, a)) - Int(before(a, b))
}

// `is_match` says whether a scan selects a record. `compare` gives the signs of two records' x keys
// and of their y keys.
spec fn RangeTree.agrees_with(
  self,
  records: [Record],
  is_match: fn(Record, Interval<X>, Interval<Y>) -> Bool,
  compare: fn(Record, Record) -> (Int, Int),
) -> Bool {
  @agrees_with_scan(records, is_match) and @agrees_with_sort(records, is_match, compare)
}

// The tree has these records, and for every rectangle it selects and counts what a scan would.
spec fn RangeTree.agrees_with_scan(
  self,
  records: [Record],
  is_match: fn(Record, Interval<X>, Interval<Y>) -> Bool,
) -> Bool {
  @is_built() and is_permutation(@records, records) and every x: Interval<X> {
    every y: Interval<Y> {
      @selected_count(x, y) == records.count(record => is_match(record, x, y))
        and every place, record in @records { @selects(place, x, y) == is_match(record, x, y) }
    }
  }
}

// In every rectangle and order, a record's position is the number of matches that sort before it.
spec fn RangeTree.agrees_with_sort(
  self,
  records: [Record],
  is_match: fn(Record, Interval<X>, Interval<Y>) -> Bool,
  compare: fn(Record, Record) -> (Int, Int),
) -> Bool {
  @records.size == records.size and every place, record in @records {
    index = @index_at(place)
    0 <= index < records.size and identical(record, records[index]) and every query: Query<X, Y> {
      @position(place, query) == range_list(0, records.size).count(
        other => 0 <= other < records.size
          and is_match(records[other], query.x, query.y)
          and sorts_before(other, index, query.key, query.direction, records, compare)
      )
    }
  }
}

// A rectangle, and how its matches are sorted.
spec data Query<X, Y> { x: Interval<X>, y: Interval<Y>, key: SortKey, direction: Direction }

// Whether sorting the records puts the one at index `a` before the one at `b`. It's written from
// the keys and their orders alone, and shares no code with a build.
spec fn sorts_before<Record>(
  a: Int,
  b: Int,
  key: SortKey,
  direction: Direction,
  records: [Record],
  compare: fn(Record, Record) -> (Int, Int),
) -> Bool {
  (i, j) = if direction is :ascending { (a, b) } else { (b, a) }
  if not (0 <= i < records.size and 0 <= j < records.size) { return false }

  (by_x, by_y) = compare(records[i], records[j])
  if key is :x { (by_x, by_y, i) < (0, 0, j) } else { (by_y, by_x, i) < (0, 0, j) }
}

// The build failed for the reason that the error gives.
spec fn BuildError.is_true_of<Record, X: Owned, Y: Owned>(
  self,
  records: [Record],
  x_of: fn(Record) -> X,
  x_before: fn(X, X) -> Bool,
  y_of: fn(Record) -> Y,
  y_before: fn(Y, Y) -> Bool,
) -> Bool {
  match self {
    :unordered_x(index) =>
      Size.of(index) is some(at) and has_unordered_key(at, records, x_of, x_before)
    :unordered_y(index) =>
      Size.of(index) is some(at) and has_unordered_key(at, records, y_of, y_before)
    :too_many_records => records.size > max_records
  }
}

// What a query claims.

// Each stage is built right, and they all have the same size.
spec fn RangeTree.is_built(self) -> Bool {
  size = @records.size
  @layers.is_built()
    and @layers.x_by_y.size == size
    and @x_axis.can_search()
    and @y_axis.can_search()
    and @x_axis.sorted.rank_count == @y_axis.sorted.rank_count == size
}

// Whether the keys that are stored for this place are inside both intervals.
spec fn RangeTree.selects(self, place: Int, x: Interval<X>, y: Interval<Y>) -> Bool {
  0 <= place < @records.size
    and @x_axis.selects(x, @layers.x_at(place))
    and @y_axis.selects(y, @layers.y_at(place))
}

spec fn RangeTree.selected_count(self, x: Interval<X>, y: Interval<Y>) -> Int {
  range_list(0, @records.size).count(place => @selects(place, x, y))
}

// How many of the selected places come before this one.
spec fn RangeTree.position(self, place: Int, query: Query<X, Y>) -> Int {
  opaque

  range_list(0, @records.size).count(
    other => @selects(other, query.x, query.y)
      and @layers.comes_first(other, place, query.key, query.direction)
  )
}

// The record is kept at a selected place that has this position.
spec fn RangeTree.is_at(self, record: Record, position: Int, query: Query<X, Y>) -> Bool {
  any place, kept in @records {
    identical(record, kept)
      and @selects(place, query.x, query.y)
      and @position(place, query) == position
  }
}

// Where the record at this place was in the list that the tree was given.
spec fn RangeTree.index_at(self, place: Int) -> Int {
  index_of(@history.x_by_record, @layers.x_at(place))
}

// The layers were walked once, and that visited each selected place once, and no other. It doesn't
// say what the walk's closure did with the places.
spec fn RangeTree.has_listed(self, x: Interval<X>, y: Interval<Y>) -> Bool {
  Layers.each_with_gaps.calls.size == 1
    and any Layers.each_with_gaps returned visited {
      every place: Size { visited.count_of(place) == Int(@selects(place, x, y)) }
    }
}
