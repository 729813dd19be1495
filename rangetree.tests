// What a built tree keeps, which a caller can't see. The tests of its answers are in tests/.
import random
import sim
import ./tests/orders { before_in_any_case }

fn RangeTree.kept_keys(self) -> (Size, Size) { (@x_axis.sorted.size(), @y_axis.sorted.size()) }

// The bytes that the index and its keys take, without the records.
fn index_size<X: Owned + Copy, Y: Owned + Copy>(tree: RangeTree<Int, X, Y>) -> Int {
  var copies = List<RangeTree<Int, X, Y>>()
  copies.reserve_exact(1)
  sim.bytes_allocated(() => copies.push(copy tree)) - 8 * tree.size()
}

fn numbers(size: Size) -> List<Int> { List.filled_by(size, n => Int(n)) }

fn name_of(record: Int, name_count: Int) -> Text { "name{record % name_count}" }

type Arrival = in_turn | sorted | shuffled

test "a million records keep each of 50,000 names once, whatever order they come in" {
  set_time_limit(120s)
  var records = numbers(1_000_000), rng = random.new(1)
  match each(Arrival.all) {
    :in_turn => {}
    :sorted => records = records.sorted_by(n => name_of(n, 50_000))
    :shuffled => rng.shuffle(edit records)
  }

  tree = RangeTree.new(records, x: _ => 0, y: n => name_of(n, 50_000))
  expect tree.kept_keys() == (1, 50_000)
  expect index_size(tree) < 20 * tree.size()
  expect tree.count(Interval.all(), Interval.exactly("name7")) == 20
}

test "names that come in turn are kept once as either key, in a small tree or a large one" {
  set_time_limit(300s)
  (size, name_count, repeats) = each((60_000, 1000, 60), (5_000_000, 100_000, 50))
  if each(SortKey.all) is :x {
    tree = RangeTree.new(numbers(size), x: n => name_of(n, name_count), y: _ => 0)
    expect tree.kept_keys() == (name_count, 1) and index_size(tree) < 20 * size
    expect tree.count(Interval.exactly("name7"), Interval.all()) == repeats
  } else {
    tree = RangeTree.new(numbers(size), x: _ => 0, y: n => name_of(n, name_count))
    expect tree.kept_keys() == (1, name_count) and index_size(tree) < 20 * size
    expect tree.count(Interval.all(), Interval.exactly("name7")) == repeats
  }
}

test "exactly four records for each name are enough" {
  set_time_limit(120s)
  tree = RangeTree.new(numbers(1_000_000), x: _ => 0, y: n => name_of(n, 250_000))
  expect tree.kept_keys() == (1, 250_000)
  expect tree.count(Interval.all(), Interval.exactly("name7")) == 4
}

test "names that are kept once are counted and paged as any others are" {
  set_time_limit(120s)
  tree = RangeTree.new(numbers(1_000_000), x: n => n % 7, y: n => name_of(n, 50_000))
  (x, y) = (Interval.between(2, 5), Interval<Text>.half_open("name100", "name101"))
  expect tree.count(x, y) == 1269
  expect tree.page(x, y, :y, :ascending, skip: 10, limit: 3).map(n => Int(n))
    == [900_100, 201_000, 551_000]

  ends = Interval<Text>.wrapping("name9999", "name0")
  expect tree.count(Interval.all(), ends) == 40
  expect tree.page(Interval.all(), ends, :y, :descending, skip: 0, limit: 3).map(n => Int(n))
    == [909_999, 559_999, 209_999]
  expect tree.kept_keys() == (7, 50_000)
}

test "names that the caller's order doesn't tell apart are kept once, and records keep their own" {
  names: List<Text> = ["Smith", "jones", "SMITH", "Jones", "smith", "JONES", "sMith", "joNes"]
  tree = RangeTree.with_order(copy names, _ => 0, ascending, name => name, before_in_any_case)
  expect tree.kept_keys() == (1, 2)
  expect tree.count(Interval.all(), Interval.exactly("smITH")) == 4
  expect tree.page(Interval.all(), Interval.all(), :y, :ascending, 0, 8).map(name => copy name)
    == [1, 3, 5, 7, 0, 2, 4, 6].map(index => names[index])
}

type Spread = even | skewed | one_common
type Order = as_drawn | rising | falling | at_random

// The keys of one column of records. `spare` says how many more values there are than a quarter of
// the records, so that many columns are just on one side of the rule or the other.
data Column { spare: Spare, divisor: Divisor, spread: Spread, order: Order }
type Spare = Int where -2 <= it <= 2
type Divisor = Int where 1 <= it <= 40
type RecordCount = Int where 0 <= it <= 5000

fn Column.keys(self, size: Size, edit rng: random.Rng) -> List<Int> {
  values = max(size / 4 / @divisor + @spare, 1)
  var keys = List.filled_by(size, at => match @spread {
    :even => at % values
    :skewed => if at < values { at } else { rng.below(rng.between(1, values)) }
    :one_common => min(at, values - 1)
  })

  match @order {
    :as_drawn => {}
    :rising => keys.sort()
    :falling => keys = keys.sorted().reversed()
    :at_random => rng.shuffle(edit keys)
  }

  keys
}

fn expect_kept_once(kept: Size, keys: [Int]) {
  values = Set.of(keys).size
  expect kept == values or (keys.size < 4 * values and kept == keys.size)
}

fn has_lower_tens(a: Int, b: Int) -> Bool { a / 10 < b / 10 }

test "any key with four records for each value is kept once, whatever the other key is" (
  size: RecordCount,
  x: Column,
  y: Column,
  seed: u32,
) {
  var rng = random.new(seed)
  xs = x.keys(size, edit rng)
  ys = y.keys(size, edit rng)
  natural = RangeTree.new(numbers(size), x: n => xs[n], y: n => ys[n])
  by_tens = RangeTree.with_order(
    numbers(size),
    x: n => 10 * xs[n] + n % 10,
    x_before: has_lower_tens,
    y: n => 10 * ys[n] + n % 7,
    y_before: has_lower_tens,
  )

  for tree in [natural, by_tens] {
    expect_kept_once(tree.kept_keys().0, xs)
    expect_kept_once(tree.kept_keys().1, ys)
  }
}
