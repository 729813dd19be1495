// Checks answers and speed on a million records, which is far more than the other tests can afford.
import rangetree { Interval, RangeTree }

const side = 1000
const size = side * side
const query_count = 100_000

// A batch of queries takes about 0.1 s, so this leaves room for a slow machine. One that visited
// the records that it counts, or those that match just one key, would visit tens of billions.
const time_limit = 5s

data Point { x: Int, y: Int }
data Mismatch { what: Text, found: Int, expected: Int }
data TooSlow { what: Text }

fn expect_equal(what: Str, found: Int, expected: Int) {
  if found != expected { fail Mismatch { what, found, expected } }
}

fn run_batch(what: Str, query: fn(Int) fails Mismatch) {
  start = Clock.monotonic()
  for n in 0..query_count {
    query(n)
    if Clock.monotonic() - start > time_limit { fail TooSlow { what } }
  }

  Console.print("{what}: {Clock.monotonic() - start}")
}

// Multiplying by a prime that doesn't divide the size visits every number once, out of order.
fn tree_of(point: fn(Int) -> Point) -> RangeTree<Point, Int, Int> {
  RangeTree.new(List.filled_by(size, n => point(n * 7919 % size)), x: p => p.x, y: p => p.y)
}

fn check_grid() {
  tree = tree_of(n => Point { x: n % side, y: n / side })
  run_batch("large counts in a grid", n => {
    (left, top) = (n % 400, side - n % 397)
    count = tree.count(Interval.at_least(left), Interval.less_than(top))
    expect_equal("count", count, (side - left) * top)
  })

  found = tree.list(Interval.half_open(123, 877), Interval.half_open(5, 990))
  inside = found.filter(point => 123 <= point.x < 877 and 5 <= point.y < 990)
  expect_equal("length", found.size, 754 * 985)
  expect_equal("distinct", Set.of(inside.map(point => (point.x, point.y))).size, 754 * 985)
}

// About half of the records match each key, and only one matches both.
fn check_diagonal() {
  tree = tree_of(n => Point { x: n, y: n })
  run_batch("short listings on a diagonal", n => {
    corner = size / 2 + n
    found = tree.list(Interval.at_least(corner), Interval.at_most(corner))
    expect_equal("length", found.size, 1)
    expect_equal("x", found[0].x, corner)
  })
}

fn check_one_spot() {
  tree = tree_of(_ => Point { x: 7, y: 7 })
  run_batch("counts of equal keys", n => {
    count = tree.count(Interval.exactly(7), Interval.at_most(6 + n % 2))
    expect_equal("count", count, size * (n % 2))
  })
}

fn main() {
  check_grid()
  check_diagonal()
  check_one_spot()
}
