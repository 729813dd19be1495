// Checks answers and speed on a million records, which is far more than the other tests can afford.
import rangetree { Interval, RangeTree, SortKey }
import ./checks { Mismatch, expect_equal, expect_records, values }

const side = 1000
const size = side * side
const quarter = size / 4
const query_count = 100_000
const page_count = 10_000

// A batch of queries takes about 0.1 s, so this leaves room for a slow machine. One that visited
// the records that it counts, or those that match just one key, would visit tens of billions.
const time_limit = 5s

data Point { x: Int, y: Int }
data TooSlow { what: Text }

fn run_batch(what: Str, query: fn(Int) fails Mismatch, count: Int = query_count) {
  start = Clock.monotonic()
  for n in 0..count {
    query(n)
    if Clock.monotonic() - start > time_limit { fail TooSlow { what } }
  }

  Console.print("{what}: {Clock.monotonic() - start}")
}

// Multiplying by a prime that doesn't divide the size visits every number once, out of order.
fn tree_of(point: fn(Int) -> Point) -> RangeTree<Point, Int, Int> {
  RangeTree.new(List.filled_by(size, n => point(n * 7919 % size)), x: p => p.x, y: p => p.y)
}

fn check_grid() {
  tree = tree_of(n => Point { x: n % side, y: n / side })
  run_batch("large counts in a grid", n => {
    (left, top) = (n % 400, side - n % 397)
    count = tree.count(Interval.at_least(left), Interval.less_than(top))
    expect_equal("count", count, (side - left) * top)
  })

  found = tree.list(Interval.half_open(123, 877), Interval.half_open(5, 990))
  inside = found.filter(point => 123 <= point.x < 877 and 5 <= point.y < 990)
  expect_equal("length", found.size, 754 * 985)
  expect_equal("distinct", Set.of(inside.map(point => (point.x, point.y))).size, 754 * 985)
}

// About half of the records match each key, and only one matches both.
fn check_diagonal() {
  tree = tree_of(n => Point { x: n, y: n })
  run_batch("short listings on a diagonal", n => {
    corner = size / 2 + n
    found = tree.list(Interval.at_least(corner), Interval.at_most(corner))
    expect_equal("length", found.size, 1)
    expect_equal("x", found[0].x, corner)
  })
}

fn check_one_spot() {
  tree = tree_of(_ => Point { x: 7, y: 7 })
  run_batch("counts of equal keys", n => {
    count = tree.count(Interval.exactly(7), Interval.at_most(6 + n % 2))
    expect_equal("count", count, size * (n % 2))
  })
}

fn expect_page(found: [read Int], expected: [Int]) {
  expect_records("page", values(found), expected)
}

fn check_pages_of_repeating_keys() {
  tree = RangeTree.new(List.filled_by(size, n => n), x: n => n % 1000, y: n => n % 7)
  (x, y) = (Interval.between(100, 899), Interval.between(2, 5))
  expect_equal("count", tree.count(x, y), 457_142)
  expect_page(tree.page(x, y, :x, :ascending, skip: 400_000, limit: 3), [800, 7800, 14_800])
  expect_page(tree.page(x, y, :y, :ascending, skip: 400_000, limit: 3), [12_500, 19_500, 26_500])
  expect_page(tree.page(x, y, :y, :descending, skip: 0, limit: 3), [999_899, 992_899, 985_899])

  ends = Interval.wrapping(900, 99)
  expect_equal("count", tree.count(ends, y), 114_286)
  expect_page(tree.page(ends, y, :x, :ascending, skip: 100_000, limit: 3), [997_974, 975, 7975])
  expect_page(tree.page(ends, y, :y, :ascending, skip: 100_000, limit: 3), [997_099, 6900, 13_900])
}

fn check_pages_of_one_spot(key: SortKey) {
  tree = RangeTree.new(List.filled_by(size, n => n), x: _ => 7, y: _ => 7)
  all = Interval<Int>.all()
  expect_page(tree.page(all, all, key, :ascending, 500_000, 3), [500_000, 500_001, 500_002])
  expect_page(tree.page(all, all, key, :descending, 500_000, 3), [499_999, 499_998, 499_997])
  run_batch("pages of equal keys by {key.name}", count: page_count, query: n => {
    skip = n * (size / page_count)
    expect_page(tree.page(all, all, key, :ascending, skip, 50), List.filled_by(50, at => skip + at))
  })
}

// The records that match are the first and last quarters by the sort key, so a page or a position
// that passed over the others, or over those that it skips, would be far too slow.
fn check_pages_across_a_gap(key: SortKey) {
  tree = RangeTree.new(
    List.filled_by(size, n => n),
    x: n => if key is :x { n } else { Int(quarter <= n < 3 * quarter) },
    y: n => if key is :y { n } else { Int(quarter <= n < 3 * quarter) },
  )

  (all, outer) = (Interval<Int>.all(), Interval.exactly(0))
  (x, y) = if key is :x { (all, outer) } else { (outer, all) }
  run_batch("pages and positions across a gap by {key.name}", count: page_count, query: n => {
    expect_page(tree.page(x, y, key, :ascending, quarter - 1, 2), [quarter - 1, 3 * quarter])
    expect_page(tree.page(x, y, key, :descending, 2 * quarter - 1, Int.max_value()), [0])
    expect_equal("record", tree.record_at(x, y, key, :descending, n) else -1, size - 1 - n)
  })
}

// On a diagonal, both intervals leave out the middle half, so the matches fill two far corners.
fn check_wrapping() {
  tree = RangeTree.new(List.filled_by(size, n => n), x: n => n, y: n => n)
  outer = Interval.wrapping(3 * quarter, quarter - 1)
  run_batch("large counts that wrap round", count: page_count, query: n => {
    expect_equal(
      "count",
      tree.count(outer, Interval.wrapping(3 * quarter + n, quarter)),
      2 * quarter - n,
    )
  })

  // Half of the records match each key, and only the two on the edges match both.
  run_batch("short listings that wrap round", count: page_count, query: n => {
    (low, high) = (quarter + n, 3 * quarter - n)
    found = tree.list(Interval.wrapping(high, low), Interval.between(low, high))
    expect_equal("length", found.size, 2)
    expect_equal("least", min(found[0], found[1]), low)
    expect_equal("greatest", max(found[0], found[1]), high)
  })

  for key in SortKey.all {
    run_batch("pages and positions that wrap round by {key.name}", count: page_count, query: n => {
      expect_page(tree.page(outer, outer, key, :ascending, quarter - 1, 2), [
        quarter - 1,
        3 * quarter,
      ])
      expect_equal(
        "record",
        tree.record_at(outer, outer, key, :descending, quarter + n) else -1,
        quarter - 1 - n,
      )
    })
  }
}

fn main() {
  check_grid()
  check_diagonal()
  check_one_spot()
  check_pages_of_repeating_keys()
  check_wrapping()
  for key in SortKey.all {
    check_pages_of_one_spot(key)
    check_pages_across_a_gap(key)
  }
}
