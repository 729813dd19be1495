// What a built tree keeps, which a caller can't see. The tests of its answers are in tests/.
import random
import sim
import ./tests/repeats { Arrival, names_as_x, names_as_y, numbers }

fn RangeTree.kept_keys(self) -> (Size, Size) { (@x_axis.sorted.size(), @y_axis.sorted.size()) }

// The bytes that the index and its keys take, without the records.
fn index_size<X: Owned + Copy, Y: Owned + Copy>(tree: RangeTree<Int, X, Y>) -> Int {
  var copies = List<RangeTree<Int, X, Y>>()
  copies.reserve_exact(1)
  sim.bytes_allocated(() => copies.push(copy tree)) - 8 * tree.size()
}

test "a million records keep each of 50,000 names once, whatever order they come in" {
  set_time_limit(120s)
  tree = repeats.million_arriving(each(Arrival.all))
  expect tree.kept_keys() == (1, 50_000)
  expect index_size(tree) < 20 * tree.size()
}

test "names that come in turn are kept once as either key, in a small tree or a large one" {
  set_time_limit(300s)
  (size, name_count) = each((60_000, 1000), (5_000_000, 100_000))
  if each(SortKey.all) is :x {
    tree = names_as_x(numbers(size), name_count)
    expect tree.kept_keys() == (name_count, 1) and index_size(tree) < 20 * size
  } else {
    tree = names_as_y(numbers(size), name_count)
    expect tree.kept_keys() == (1, name_count) and index_size(tree) < 20 * size
  }
}

test "exactly four records for each name are enough" {
  set_time_limit(120s)
  expect names_as_y(numbers(1_000_000), 250_000).kept_keys() == (1, 250_000)
}

test "both keys of a tree may be kept once" {
  set_time_limit(120s)
  expect repeats.weekdays_and_names().kept_keys() == (7, 50_000)
}

test "names that the caller's order doesn't tell apart are kept once" {
  expect repeats.two_names_in_any_case().kept_keys() == (1, 2)
}

type Spread = even | skewed | one_common
type Order = as_drawn | rising | falling | at_random

// The keys of one column of records. `spare` says how many more values there are than a quarter of
// the records, so that many columns are just on one side of the rule or the other.
data Column { spare: Spare, divisor: Divisor, spread: Spread, order: Order }
type Spare = Int where -2 <= it <= 2
type Divisor = Int where 1 <= it <= 40
type RecordCount = Int where 0 <= it <= 5000

fn Column.keys(self, size: Size, edit rng: random.Rng) -> List<Int> {
  values = max(size / 4 / @divisor + @spare, 1)
  var keys = List.filled_by(size, at => match @spread {
    :even => at % values
    :skewed => if at < values { at } else { rng.below(rng.between(1, values)) }
    :one_common => min(at, values - 1)
  })

  match @order {
    :as_drawn => {}
    :rising => keys.sort()
    :falling => keys = keys.sorted().reversed()
    :at_random => rng.shuffle(edit keys)
  }

  keys
}

fn expect_kept_once(kept: Size, keys: [Int]) {
  values = Set.of(keys).size
  expect kept == values or (keys.size < 4 * values and kept == keys.size)
}

fn has_lower_tens(a: Int, b: Int) -> Bool { a / 10 < b / 10 }

test "any key with four records for each value is kept once, whatever the other key is" (
  size: RecordCount,
  x: Column,
  y: Column,
  seed: u32,
) {
  var rng = random.new(seed)
  xs = x.keys(size, edit rng)
  ys = y.keys(size, edit rng)
  natural = RangeTree.new(numbers(size), x: n => xs[n], y: n => ys[n])
  by_tens = RangeTree.with_order(
    numbers(size),
    x: n => 10 * xs[n] + n % 10,
    x_before: has_lower_tens,
    y: n => 10 * ys[n] + n % 7,
    y_before: has_lower_tens,
  )

  for tree in [natural, by_tens] {
    expect_kept_once(tree.kept_keys().0, xs)
    expect_kept_once(tree.kept_keys().1, ys)
  }
}
