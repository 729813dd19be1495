// A frozen index over records with two ordered keys, x and y, which counts or lists those inside a
// rectangle, or gives a sorted page of them. It's a layered range tree with fractional cascading.
//
// For n records, building takes O(n log n) time and space, a count takes O(log n) time, listing k
// records takes O(log n + k), and a page of k takes O(log² n + k log k). Those are worst cases,
// whatever the keys are.

pub module

part core/proofs/rangetree

import ./core/arrange { gathered, move_to_places }
import ./core/axis { Axis }
import ./core/counting
import ./core/extraction { is_unordered }
import ./core/interval
import ./core/layers { Layers }
import ./core/order { is_order, keeps_repeats_once }
import ./core/shuffle { index_of, is_shuffle }
import ./core/span { Region }
import ./core/ties { Ties, break_ties }

// One end of an interval: `:inclusive(key)`, `:exclusive(key)` or `:unbounded`.
pub type Edge<K> = interval.Edge<K>

// The values of one key that a query asks for. Write `Interval { low, high }` with any two edges,
// or use `all`, `between`, `half_open`, `exactly`, `at_least`, `greater_than`, `at_most` or
// `less_than`. It's empty if an edge has a NaN, or if they're the wrong way round and it doesn't
// wrap.
//
// `Interval.wrapping(start, end)` wraps round: it has the keys of at least `start`, and those of at
// most `end`. For other edges, write `Interval { low: start, high: end, wraps: true }`.
pub type Interval<K> = interval.Interval<K>

// The key that a page is sorted by: `:x` or `:y`.
pub type SortKey = layers.SortKey

// `:ascending` or `:descending`.
pub type Direction = layers.Direction

// A skip, a limit or a position, which is any Int that isn't negative.
pub type Whole = layers.Whole

// Ranks are stored in 32 bits, which halves the memory for them.
pub const max_records = 1 << 32

// An unordered key is one that has no place in its order, such as NaN. Sorting it would scramble
// the answers for other records too. The number is the index of the first record that has one.
pub type BuildError = unordered_x(Int) | unordered_y(Int) | too_many_records

BuildError is Shown {
  fn text(self) -> Text {
    cause = "it has a NaN, or the order says that it comes before itself"
    match self {
      :unordered_x(index) => "can't order the x key of the record at index {index}: {cause}"
      :unordered_y(index) => "can't order the y key of the record at index {index}: {cause}"
      :too_many_records => "a range tree holds at most {max_records} records"
    }
  }
}

spec fn BuildError.is_true_of<Record, X: Owned, Y: Owned>(
  self,
  records: [Record],
  x_of: fn(Record) -> X,
  x_before: fn(X, X) -> Bool,
  y_of: fn(Record) -> Y,
  y_before: fn(Y, Y) -> Bool,
) -> Bool {
  match self {
    :unordered_x(index) => Size.of(index) is some(at) and is_unordered(at, records, x_of, x_before)
    :unordered_y(index) => Size.of(index) is some(at) and is_unordered(at, records, y_of, y_before)
    :too_many_records => records.size > max_records
  }
}

// The records are in the order that the layers chose for them. For proofs, the two lists have
// each record's ranks, in the order that the records were given in.
pub type RangeTree<Record, X: Owned, Y: Owned> {
  records: List<Record>,
  x_axis: Axis<X>,
  y_axis: Axis<Y>,
  layers: Layers,
  x_by_record: ProofOnly<List<u32>>,
  y_by_record: ProofOnly<List<u32>>,
}

// The tree has these records, and for every rectangle it selects and counts what a scan would.
spec fn RangeTree.agrees_with_scan(
  self,
  records: [Record],
  x_of: fn(Record) -> X,
  x_before: fn(X, X) -> Bool,
  y_of: fn(Record) -> Y,
  y_before: fn(Y, Y) -> Bool,
) -> Bool {
  @is_built() and is_permutation(@records, records) and every x: Interval<X> {
    every y: Interval<Y> {
      @selected_count(x, y) == records.count(
        record => x.has(x_of(record), x_before) and y.has(y_of(record), y_before)
      )
        and every place, record in @records {
          @selects(place, x, y) == (x.has(x_of(record), x_before) and y.has(y_of(record), y_before))
        }
    }
  }
}

// A rectangle, and how its matches are sorted.
spec data Query<X, Y> { x: Interval<X>, y: Interval<Y>, key: SortKey, direction: Direction }

// Whether sorting the records puts the one at index `a` before the one at `b`. It's written from
// the keys and their orders alone, and shares no code with a build.
spec fn sorts_before<Record, X: Owned, Y: Owned>(
  a: Int,
  b: Int,
  key: SortKey,
  direction: Direction,
  records: [Record],
  x_of: fn(Record) -> X,
  x_before: fn(X, X) -> Bool,
  y_of: fn(Record) -> Y,
  y_before: fn(Y, Y) -> Bool,
) -> Bool {
  (i, j) = if direction is :ascending { (a, b) } else { (b, a) }
  if not (0 <= i < records.size and 0 <= j < records.size) { return false }

  (first, second) = (records[i], records[j])
  by_x = Int(x_before(x_of(second), x_of(first))) - Int(x_before(x_of(first), x_of(second)))
  by_y = Int(y_before(y_of(second), y_of(first))) - Int(y_before(y_of(first), y_of(second)))
  if key is :x { (by_x, by_y, i) < (0, 0, j) } else { (by_y, by_x, i) < (0, 0, j) }
}

// In every rectangle and order, a record's position is the number of matches that sort before it.
spec fn RangeTree.agrees_with_sort(
  self,
  records: [Record],
  x_of: fn(Record) -> X,
  x_before: fn(X, X) -> Bool,
  y_of: fn(Record) -> Y,
  y_before: fn(Y, Y) -> Bool,
) -> Bool {
  @records.size == records.size and every place, record in @records {
    index = @index_at(place)
    0 <= index < records.size and identical(record, records[index]) and every query: Query<X, Y> {
      @position(place, query) == range_list(0, records.size).count(
        other => 0 <= other < records.size
          and query.x.has(x_of(records[other]), x_before)
          and query.y.has(y_of(records[other]), y_before)
          and sorts_before(
            other, index, query.key, query.direction, records, x_of, x_before, y_of, y_before,
          )
      )
    }
  }
}

// The layers were walked once, and that visited each selected place once, and no other. It doesn't
// say what the walk's closure did with the places.
spec fn RangeTree.has_listed(self, x: Interval<X>, y: Interval<Y>) -> Bool {
  Layers.each_with_gaps.calls.size == 1
    and any Layers.each_with_gaps returned visited {
      every place: Size { visited.count_of(place) == Int(@selects(place, x, y)) }
    }
}

// Builds a tree whose keys are compared by `<`. It calls `x` and `y` once for each record.
pub fn RangeTree.new<Record, X: Ordered + Owned, Y: Ordered + Owned>(
  take records: List<Record>,
  x: fn(Record) -> X,
  y: fn(Record) -> Y,
) -> RangeTree<Record, X, Y> fails BuildError {
  spec has_orders = is_order<X>(axis.ascending) and is_order<Y>(axis.ascending)
  claim if succeeds and has_orders {
    result.agrees_with_scan(records, x, axis.ascending, y, axis.ascending)
      and result.agrees_with_sort(records, x, axis.ascending, y, axis.ascending)
  }

  claim if succeeds and has_orders {
    keeps_repeats_once(result.x_axis.sorted.size(), records, x, axis.ascending)
      and keeps_repeats_once(result.y_axis.sorted.size(), records, y, axis.ascending)
  }

  claim if fails problem {
    problem.is_true_of(records, x, axis.ascending, y, axis.ascending)
  }

  if records.size > max_records { fail :too_many_records }
  (x_axis, x_ties) = Axis.natural(records, x) catch e { fail :unordered_x(e.index) }
  (y_axis, y_ties) = Axis.natural(records, y) catch e { fail :unordered_y(e.index) }
  spec given = (records, x_ties, y_ties)
  tree = RangeTree.of_axes(records, x_axis, x_ties, y_axis, y_ties)
  proof if has_orders {
    tree.stages_join(given.0, given.1, given.2, x, axis.ascending, y, axis.ascending)
    tree.ranks_sort_records(given.0, given.1, given.2, x, axis.ascending, y, axis.ascending)
  }

  tree
}

// Builds a tree whose keys are compared by named functions of yours. `x_before(a, b)` says whether
// a comes strictly before b, and keys count as equal if neither comes first. Each must be a
// consistent order on all the keys and edges that it's given, or the answers mean nothing.
pub fn RangeTree.with_order(
  take records: List<Record>,
  x: fn(Record) -> X,
  take x_before: fn(X, X) -> Bool,
  y: fn(Record) -> Y,
  take y_before: fn(Y, Y) -> Bool,
) -> RangeTree<Record, X, Y> fails BuildError {
  spec has_orders = is_order(old x_before) and is_order(old y_before)
  claim if succeeds and has_orders {
    result.agrees_with_scan(records, x, x_before, y, y_before)
      and result.agrees_with_sort(records, x, x_before, y, y_before)
  }

  claim if succeeds and has_orders {
    keeps_repeats_once(result.x_axis.sorted.size(), records, x, x_before)
      and keeps_repeats_once(result.y_axis.sorted.size(), records, y, y_before)
  }

  claim if fails problem { problem.is_true_of(records, x, x_before, y, y_before) }

  if records.size > max_records { fail :too_many_records }
  (x_axis, x_ties) = Axis.new(records, x, x_before) catch e { fail :unordered_x(e.index) }
  (y_axis, y_ties) = Axis.new(records, y, y_before) catch e { fail :unordered_y(e.index) }
  spec given = (records, x_ties, y_ties)
  tree = RangeTree.of_axes(records, x_axis, x_ties, y_axis, y_ties)
  proof if has_orders {
    tree.stages_join(given.0, given.1, given.2, x, old x_before, y, old y_before)
    tree.ranks_sort_records(given.0, given.1, given.2, x, old x_before, y, old y_before)
  }

  tree
}

// Makes each record a point, builds the layers over those, and moves each record to its place.
fn RangeTree.of_axes(
  take records: List<Record>,
  take x_axis: Axis<X>,
  take x_ties: Ties,
  take y_axis: Axis<Y>,
  take y_ties: Ties,
) -> RangeTree<Record, X, Y> {
  spec are_ties = (old x_ties).is_counted()
    and (old y_ties).is_counted()
    and (old x_ties).ids.size == (old y_ties).ids.size == (old records).size
    and (old records).size <= max_records
  claim identical(result.x_axis, x_axis) and identical(result.y_axis, y_axis)
  claim if are_ties {
    result.has_points(records) and result.has_ranks(x_ties, y_ties)
  }

  points = break_ties(x_ties, y_ties)
  spec (x_by_record, y_by_record) = (points.x_by_record, points.y_by_record())

  (layers, place_by_x) = Layers.new(take points.y_by_x)
  proof if are_ties { layers.places_are_a_shuffle(place_by_x) }
  place_by_record = gathered(place_by_x, take points.x_by_record)

  var arranged = take records
  move_to_places(edit arranged, place_by_record)
  tree = RangeTree {
    records: arranged,
    x_axis,
    y_axis,
    layers,
    x_by_record: proof_only(x_by_record),
    y_by_record: proof_only(y_by_record),
  }

  proof if are_ties { tree.records_follow_points(old records, place_by_x) }

  tree
}

// The order that `new` uses. Pass it to `with_order` for a key that needs no order of its own.
pub fn ascending<K: Ordered>(a: K, b: K) -> Bool { axis.ascending(a, b) }

// The number of records in the tree.
pub fn RangeTree.size(self) -> Size { @records.size }

// Counts the records whose keys are inside both intervals, without visiting them.
pub fn RangeTree.count(self, x: Interval<X>, y: Interval<Y>) -> Size {
  claim if @is_built() { result == @selected_count(x, y) }

  @layers.count_with_gaps(@region(x, y))
}

// Lists the records whose keys are inside both intervals. It borrows them from the tree, and copies
// none. They aren't sorted, but the same query always gives the same order.
pub fn RangeTree.list(self, x: Interval<X>, y: Interval<Y>) -> List<read Record> {
  from self
  claim if @is_built() { @has_listed(x, y) }

  region = @region(x, y)
  var found = List<read Record>()
  found.reserve_exact(@layers.count_with_gaps(region))
  _ = @layers.each_with_gaps(region, place => {
    @records.prefetch(place)
    found.push(@records[place])
  })

  found
}

// Visits the records that `list` would return, in the same order, without making a list. To stop
// early, have `visit` fail. It may make any query, of this tree or another.
pub fn RangeTree.each<Record, X: Owned, Y: Owned, E>(
  self,
  x: Interval<X>,
  y: Interval<Y>,
  visit: fn(Record) fails E,
) fails E {
  // A walk that the visitor starts is that query's own, and isn't counted here.
  claim if succeeds and @is_built() { @has_listed(x, y) } except [visit]

  _ = @layers.each_with_gaps(@region(x, y), place => visit(@records[place]))
}

// Sorts the records that `list` would return, leaves out the first `skip`, and returns at most
// `limit` of the rest. Ascending goes by `key`, then by the other key, and then in the order that
// the records were given to the build. Descending is the exact reverse. Its time doesn't grow with
// the number of records that match or are skipped.
pub fn RangeTree.page(
  self,
  x: Interval<X>,
  y: Interval<Y>,
  key: SortKey,
  direction: Direction,
  skip: Whole,
  limit: Whole,
) -> List<read Record> {
  from self
  claim if @is_built() {
    result.size == max(min(limit, @selected_count(x, y) - skip), 0)
  }

  claim if @is_built() {
    every at, record in result { @is_at(record, skip + at, Query { x, y, key, direction }) }
  }

  places = @page_places(x, y, key, direction, skip, limit)
  var found = List<read Record>()
  found.reserve_exact(places.size)
  for place in places {
    @records.prefetch(place)
    found.push(@records[place])
  }

  found
}

// Returns the record that would begin a page that skips `position` records, if there is one.
pub fn RangeTree.record_at(
  self,
  x: Interval<X>,
  y: Interval<Y>,
  key: SortKey,
  direction: Direction,
  position: Whole,
) -> read Record? {
  from self
  claim if @is_built() { (result is none) == (position >= @selected_count(x, y)) }
  claim if @is_built() and result is some(record) {
    @is_at(record, position, Query { x, y, key, direction })
  }

  [place] = @page_places(x, y, key, direction, position, 1) else return none
  @records[place]
}

fn RangeTree.page_places(
  self,
  x: Interval<X>,
  y: Interval<Y>,
  key: SortKey,
  direction: Direction,
  skip: Whole,
  limit: Whole,
) -> List<Size> {
  claim if @is_built() {
    result.size == max(min(limit, @selected_count(x, y) - skip), 0)
  }

  claim if @is_built() {
    every at, place in result {
      @selects(place, x, y) and @position(place, Query { x, y, key, direction }) == skip + at
    }
  }

  region = @region(x, y)
  proof if @is_built() { @region_sorts_alike(x, y, region, key, direction) }
  @layers.page(region, key, direction, skip, limit)
}

// Returns the ranks of the keys that are inside each interval.
fn RangeTree.region(self, x: Interval<X>, y: Interval<Y>) -> Region {
  claim if @is_built() { @is_region_of(x, y, result) }

  region = axis.region(@x_axis, x, @y_axis, y, (xs, ys) => @layers.prefetch(xs, ys))
  prove if @is_built() { @is_region_of(x, y, region) } by {
    prove every place in 0..@records.size {
      0 <= @layers.x_at(place) < @records.size and 0 <= @layers.y_at(place) < @records.size
    } by {
      @layers.place_has_point(place)
    }
  }

  region
}
