// A frozen index over records with two ordered keys, x and y, which counts or lists those inside a
// rectangle. It's a layered range tree with fractional cascading.
//
// For n records, building takes O(n log n) time and space, a count takes O(log n) time, and listing
// k records takes O(log n + k). Those are worst cases, whatever the keys are.

pub module

import ./core/arrange { gathered, move_to_places, scattered }
import ./core/axis { Axis }
import ./core/interval
import ./core/layers { Layers }
import ./core/span { Span }

// One end of an interval: `:inclusive(key)`, `:exclusive(key)` or `:unbounded`.
pub type Edge<K> = interval.Edge<K>

// The values of one key that a query asks for. Write `Interval { low, high }` with any two edges,
// or use `all`, `between`, `half_open`, `exactly`, `at_least`, `greater_than`, `at_most` or
// `less_than`. An interval is empty if its edges are the wrong way round, or if one has a NaN.
pub type Interval<K> = interval.Interval<K>

// Ranks are stored in 32 bits, which halves the memory for them.
pub const max_records = 1 << 32

// An unordered key is one that has no place in its order, such as NaN. Sorting it would scramble
// the answers for other records too. The number is the index of the first record that has one.
pub type BuildError = unordered_x(Int) | unordered_y(Int) | too_many_records

BuildError is Shown {
  fn text(self) -> Text {
    cause = "it has a NaN, or the order says that it comes before itself"
    match self {
      :unordered_x(index) => "can't order the x key of the record at index {index}: {cause}"
      :unordered_y(index) => "can't order the y key of the record at index {index}: {cause}"
      :too_many_records => "a range tree holds at most {max_records} records"
    }
  }
}

// The records are in the order that the layers chose for them.
pub type RangeTree<Record, X: Owned, Y: Owned> {
  records: List<Record>,
  x_axis: Axis<X>,
  y_axis: Axis<Y>,
  layers: Layers,
}

// Builds a tree whose keys are compared by `<`. It calls `x` and `y` once for each record.
pub fn RangeTree.new<Record, X: Ordered + Owned, Y: Ordered + Owned>(
  take records: List<Record>,
  x: fn(Record) -> X,
  y: fn(Record) -> Y,
) -> RangeTree<Record, X, Y> fails BuildError {
  if records.size > max_records { fail :too_many_records }
  x_ranked = Axis.natural(records, x) catch e { fail :unordered_x(e.index) }
  y_ranked = Axis.natural(records, y) catch e { fail :unordered_y(e.index) }
  RangeTree.of_axes(records, x_ranked, y_ranked)
}

// Builds a tree whose keys are compared by named functions of yours. `x_before(a, b)` says whether
// a comes strictly before b, and keys count as equal if neither comes first. Each must be a
// consistent order on all the keys and edges that it's given, or the answers mean nothing.
pub fn RangeTree.with_order(
  take records: List<Record>,
  x: fn(Record) -> X,
  take x_before: fn(X, X) -> Bool,
  y: fn(Record) -> Y,
  take y_before: fn(Y, Y) -> Bool,
) -> RangeTree<Record, X, Y> fails BuildError {
  if records.size > max_records { fail :too_many_records }
  x_ranked = Axis.new(records, x, x_before) catch e { fail :unordered_x(e.index) }
  y_ranked = Axis.new(records, y, y_before) catch e { fail :unordered_y(e.index) }
  RangeTree.of_axes(records, x_ranked, y_ranked)
}

// Each axis comes with the rank of each record.
fn RangeTree.of_axes(
  take records: List<Record>,
  take x: (Axis<X>, List<u32>),
  take y: (Axis<Y>, List<u32>),
) -> RangeTree<Record, X, Y> {
  (x_axis, x_ranks) = take x
  (y_axis, y_ranks) = take y
  (layers, places) = Layers.new(scattered(x_ranks, y_ranks))

  var arranged = take records
  move_to_places(edit arranged, gathered(places, x_ranks))
  RangeTree { records: arranged, x_axis, y_axis, layers }
}

// The order that `new` uses. Pass it to `with_order` for a key that needs no order of its own.
pub fn ascending<K: Ordered>(a: K, b: K) -> Bool { axis.ascending(a, b) }

// The number of records in the tree.
pub fn RangeTree.size(self) -> Size { @records.size }

// Counts the records whose keys are inside both intervals, without visiting them.
pub fn RangeTree.count(self, x: Interval<X>, y: Interval<Y>) -> Size {
  (x_ranks, y_ranks) = @ranks(x, y)
  @layers.count(x_ranks, y_ranks)
}

// Lists the records whose keys are inside both intervals. It borrows them from the tree, and copies
// none. They aren't sorted, but the same query always gives the same order.
pub fn RangeTree.list(self, x: Interval<X>, y: Interval<Y>) -> List<read Record> {
  from self

  (x_ranks, y_ranks) = @ranks(x, y)
  var found = List<read Record>()
  found.reserve_exact(@layers.count(x_ranks, y_ranks))
  _ = @layers.each(x_ranks, y_ranks, place => {
    @records.prefetch(place)
    found.push(@records[place])
  })

  found
}

// Visits the records that `list` would return, in the same order, without making a list. To stop
// early, have `visit` fail.
pub fn RangeTree.each<Record, X: Owned, Y: Owned, E>(
  self,
  x: Interval<X>,
  y: Interval<Y>,
  visit: fn(Record) fails E,
) fails E {
  (x_ranks, y_ranks) = @ranks(x, y)
  _ = @layers.each(x_ranks, y_ranks, place => visit(@records[place]))
}

fn RangeTree.ranks(self, x: Interval<X>, y: Interval<Y>) -> (Span, Span) {
  axis.ranks(@x_axis, x, @y_axis, y, (xs, ys) => @layers.prefetch(xs, ys))
}
