// A frozen index over records with two ordered keys, x and y, which counts or lists those inside a
// rectangle, or gives a sorted page of them. It's a layered range tree with fractional cascading.
//
// For n records, building takes O(n log n) time and space, a count takes O(log n) time, listing k
// records takes O(log n + k), and a page of k takes O(log² n + k log k). Those are worst cases,
// whatever the keys are.
//
// claims.stet defines the terms that the claims below use.

pub module

part claims
part core/proofs/rangetree

import ./core/arrange { gathered, move_to_places }
import ./core/axis { Axis }
import ./core/counting
import ./core/extraction { has_unordered_key }
import ./core/interval
import ./core/layers { Layers }
import ./core/order { is_order, keeps_repeats_once }
import ./core/ranking { Ranking }
import ./core/shuffle { index_of, is_shuffle }
import ./core/span { Region }
import ./core/ties { Ties, break_ties }

// One end of an interval: `:inclusive(key)`, `:exclusive(key)` or `:unbounded`.
pub type Edge<K> = interval.Edge<K>

// The values of one key that a query asks for. Write `Interval { low, high }` with any two edges,
// or use `all`, `between`, `half_open`, `exactly`, `at_least`, `greater_than`, `at_most` or
// `less_than`. It's empty if an edge has a NaN, or if they're the wrong way round and it doesn't
// wrap.
//
// `Interval.wrapping(start, end)` wraps round: it has the keys of at least `start`, and those of at
// most `end`. For other edges, write `Interval { low: start, high: end, wraps: true }`.
pub type Interval<K> = interval.Interval<K>

// The key that a page is sorted by: `:x` or `:y`.
pub type SortKey = layers.SortKey

// `:ascending` or `:descending`.
pub type Direction = layers.Direction

// A skip, a limit or a position, which is any Int that isn't negative.
pub type Whole = layers.Whole

// Ranks are stored in 32 bits, which halves the memory for them.
pub const max_records = 1 << 32

// An unordered key is one that has no place in its order, such as NaN. Sorting it would scramble
// the answers for other records too. The number is the index of the first record that has one.
pub type BuildError = unordered_x(Int) | unordered_y(Int) | too_many_records

BuildError is Shown {
  fn text(self) -> Text {
    cause = "it has a NaN, or the order says that it comes before itself"
    match self {
      :unordered_x(index) => "can't order the x key of the record at index {index}: {cause}"
      :unordered_y(index) => "can't order the y key of the record at index {index}: {cause}"
      :too_many_records => "a range tree holds at most {max_records} records"
    }
  }
}

// The records are in the order that the layers chose for them.
pub type RangeTree<Record, X: Owned, Y: Owned> {
  records: List<Record>,
  x_axis: Axis<X>,
  y_axis: Axis<Y>,
  layers: Layers,
  history: ProofOnly<History>,
}

// Builds a tree whose keys are compared by `<`. It calls `x` and `y` once for each record.
pub fn RangeTree.new<Record, X: Ordered + Owned, Y: Ordered + Owned>(
  take records: List<Record>,
  x: fn(Record) -> X,
  y: fn(Record) -> Y,
) -> RangeTree<Record, X, Y> fails BuildError {
  spec has_orders = is_order<X>(axis.ascending) and is_order<Y>(axis.ascending)
  claim if succeeds and has_orders {
    result.is_tree_of(records, x, axis.ascending, y, axis.ascending)
  }

  claim if fails problem {
    problem.is_true_of(records, x, axis.ascending, y, axis.ascending)
  }

  // This doesn't call `with_order`, since a build is quicker if it can inline the order.
  (by_x, by_y) = rank_keys(records, x, axis.ascending, y, axis.ascending)
  tree =
    RangeTree.of_rankings(records, by_x, axis.ascending, by_y, axis.ascending, is_natural: true)
  proof if has_orders {
    tree.stages_join(old records, x, axis.ascending, y, axis.ascending)
  }

  tree
}

// Builds a tree whose keys are compared by named functions of yours. `x_before(a, b)` says whether
// a comes strictly before b, and keys count as equal if neither comes first. Each must be a
// consistent order on all the keys and edges that it's given, or the answers mean nothing.
pub fn RangeTree.with_order(
  take records: List<Record>,
  x: fn(Record) -> X,
  take x_before: fn(X, X) -> Bool,
  y: fn(Record) -> Y,
  take y_before: fn(Y, Y) -> Bool,
) -> RangeTree<Record, X, Y> fails BuildError {
  spec has_orders = is_order(old x_before) and is_order(old y_before)
  claim if succeeds and has_orders { result.is_tree_of(records, x, x_before, y, y_before) }

  claim if fails problem { problem.is_true_of(records, x, x_before, y, y_before) }

  (by_x, by_y) = rank_keys(records, x, x_before, y, y_before)
  tree = RangeTree.of_rankings(records, by_x, x_before, by_y, y_before, is_natural: false)
  proof if has_orders {
    tree.stages_join(old records, x, old x_before, y, old y_before)
  }

  tree
}

// The order that `new` uses. Pass it to `with_order` for a key that needs no order of its own.
pub fn ascending<K: Ordered>(a: K, b: K) -> Bool { axis.ascending(a, b) }

// The number of records in the tree.
pub fn RangeTree.size(self) -> Size { @records.size }

// Counts the records whose keys are inside both intervals, without visiting them.
pub fn RangeTree.count(self, x: Interval<X>, y: Interval<Y>) -> Size {
  claim if @is_built() { result == @selected_count(x, y) }

  @layers.count_with_gaps(@region(x, y))
}

// Lists the records whose keys are inside both intervals. It borrows them from the tree, and copies
// none. They aren't sorted, but the same query always gives the same order.
pub fn RangeTree.list(self, x: Interval<X>, y: Interval<Y>) -> List<read Record> {
  from self
  claim if @is_built() { @has_listed(x, y) }

  region = @region(x, y)
  var found = List<read Record>()
  found.reserve_exact(@layers.count_with_gaps(region))
  _ = @layers.each_with_gaps(region, place => {
    @records.prefetch(place)
    found.push(@records[place])
  })

  found
}

// Visits the records that `list` would return, in the same order, without making a list. To stop
// early, have `visit` fail. It may make any query, of this tree or another.
pub fn RangeTree.each<Record, X: Owned, Y: Owned, E>(
  self,
  x: Interval<X>,
  y: Interval<Y>,
  visit: fn(Record) fails E,
) fails E {
  // A walk that the visitor starts is that query's own, and isn't counted here.
  claim if succeeds and @is_built() { @has_listed(x, y) } except [visit]

  _ = @layers.each_with_gaps(@region(x, y), place => visit(@records[place]))
}

// Sorts the records that `list` would return, leaves out the first `skip`, and returns at most
// `limit` of the rest. Ascending goes by `key`, then by the other key, and then in the order that
// the records were given to the build. Descending is the exact reverse. Its time doesn't grow with
// the number of records that match or are skipped.
pub fn RangeTree.page(
  self,
  x: Interval<X>,
  y: Interval<Y>,
  key: SortKey,
  direction: Direction,
  skip: Whole,
  limit: Whole,
) -> List<read Record> {
  from self
  claim if @is_built() {
    result.size == max(min(limit, @selected_count(x, y) - skip), 0)
  }

  claim if @is_built() {
    every at, record in result { @is_at(record, skip + at, Query { x, y, key, direction }) }
  }

  places = @page_places(x, y, key, direction, skip, limit)
  var found = List<read Record>()
  found.reserve_exact(places.size)
  for place in places {
    @records.prefetch(place)
    found.push(@records[place])
  }

  found
}

// Returns the record that would begin a page that skips `position` records, if there is one.
pub fn RangeTree.record_at(
  self,
  x: Interval<X>,
  y: Interval<Y>,
  key: SortKey,
  direction: Direction,
  position: Whole,
) -> read Record? {
  from self
  claim if @is_built() { (result is none) == (position >= @selected_count(x, y)) }
  claim if @is_built() and result is some(record) {
    @is_at(record, position, Query { x, y, key, direction })
  }

  [place] = @page_places(x, y, key, direction, position, 1) else return none
  @records[place]
}

// Sorts each key, x first. This is the part of a build that can fail.
//
// The prover can't follow a stored order into a ranking, unless it's passed as a `pure fn` and then
// wrapped in a closure.
fn rank_keys<Record, X: Owned, Y: Owned>(
  records: [Record],
  x_of: fn(Record) -> X,
  x_before: pure fn(X, X) -> Bool,
  y_of: fn(Record) -> Y,
  y_before: pure fn(Y, Y) -> Bool,
) -> (Ranking<X>, Ranking<Y>) fails BuildError {
  if records.size > max_records { fail :too_many_records }
  by_x = Ranking.new(records, x_of, (a, b) => x_before(a, b)) catch e { fail :unordered_x(e.index) }
  by_y = Ranking.new(records, y_of, (a, b) => y_before(a, b)) catch e { fail :unordered_y(e.index) }
  (by_x, by_y)
}

// Makes each record a point, builds the layers over those, and moves each record to its place.
fn RangeTree.of_rankings(
  take records: List<Record>,
  take by_x: Ranking<X>,
  take x_before: fn(X, X) -> Bool,
  take by_y: Ranking<Y>,
  take y_before: fn(Y, Y) -> Bool,
  is_natural: Bool,
) -> RangeTree<Record, X, Y> {
  spec x_ties = (old by_x).ties
  spec y_ties = (old by_y).ties
  spec are_ties = x_ties.is_counted()
    and y_ties.is_counted()
    and x_ties.ids.size == y_ties.ids.size == (old records).size
    and (old records).size <= max_records
  claim identical(result.x_axis.sorted, by_x.sorted) and result.x_axis.has_order(x_before)
  claim identical(result.y_axis.sorted, by_y.sorted) and result.y_axis.has_order(y_before)
  claim result.history.x_ties == x_ties and result.history.y_ties == y_ties
  claim if are_ties { result.has_points(records) and result.history.breaks_ties() }

  points = break_ties(take by_x.ties, take by_y.ties)
  spec history = History {
    x_ties,
    y_ties,
    x_by_record: points.x_by_record,
    y_by_record: points.y_by_record(),
  }

  (layers, place_by_x) = Layers.new(take points.y_by_x)
  proof if are_ties { layers.places_are_a_shuffle(place_by_x) }
  place_by_record = gathered(place_by_x, take points.x_by_record)

  var arranged = take records
  move_to_places(edit arranged, place_by_record)
  tree = RangeTree {
    records: arranged,
    x_axis: Axis.new(take by_x.sorted, x_before, is_natural),
    y_axis: Axis.new(take by_y.sorted, y_before, is_natural),
    layers,
    history: proof_only(history),
  }

  proof if are_ties { tree.records_follow_points(old records, place_by_x) }

  tree
}

fn RangeTree.page_places(
  self,
  x: Interval<X>,
  y: Interval<Y>,
  key: SortKey,
  direction: Direction,
  skip: Whole,
  limit: Whole,
) -> List<Size> {
  claim if @is_built() {
    result.size == max(min(limit, @selected_count(x, y) - skip), 0)
  }

  claim if @is_built() {
    every at, place in result {
      @selects(place, x, y) and @position(place, Query { x, y, key, direction }) == skip + at
    }
  }

  region = @region(x, y)
  proof if @is_built() { @region_sorts_alike(x, y, region, key, direction) }
  @layers.page(region, key, direction, skip, limit)
}

// Returns the ranks of the keys that are inside each interval.
fn RangeTree.region(self, x: Interval<X>, y: Interval<Y>) -> Region {
  claim if @is_built() { @is_region_of(x, y, result) }

  region = axis.region(@x_axis, x, @y_axis, y, (xs, ys) => @layers.prefetch(xs, ys))
  prove if @is_built() { @is_region_of(x, y, region) } by {
    prove every place in 0..@records.size {
      0 <= @layers.x_at(place) < @records.size and 0 <= @layers.y_at(place) < @records.size
    } by {
      @layers.place_has_point(place)
    }
  }

  region
}
