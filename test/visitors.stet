// Checks that a visitor can make any query. This is a program, because a test doesn't have to
// keep to the claims of the functions that it hands its closures to.
import random { Rng }
import rangetree { Interval, RangeTree }
import ./checks { expect_equal, expect_records, values }

type Tree = RangeTree<Int, Int, Int>

data Enough {}

fn numbers(size: Size) -> List<Int> { List.filled_by(size, n => Int(n)) }

fn diagonal(take records: List<Int>) -> Tree { RangeTree.new(records, x: n => n, y: n => n) }

fn check_same_tree() {
  (tree, all) = (diagonal([1, 2, 3]), Interval<Int>.all())
  var listed = 0, visited = 0
  tree.each(all, all, n => listed += tree.list(Interval.at_least(n), all).size)
  expect_equal("listed", listed, 6)

  tree.each(all, all, n => tree.each(Interval.at_least(n), all, _ => visited += 1))
  expect_equal("visited", visited, 6)
}

fn check_other_tree() {
  (tree, other, all) = (diagonal([1, 2, 3]), diagonal([10, 20]), Interval<Int>.all())
  var visited = 0
  tree.each(all, all, n => other.each(Interval.at_least(10 * n), all, _ => visited += 1))
  expect_equal("visited", visited, 3)

  var outer_calls = 0, inner_calls = 0, failures = 0
  tree.each(all, all, _ => {
    outer_calls += 1
    other.each(all, all, _ => {
      inner_calls += 1
      fail Enough {}
    })
  }) catch Enough {} {
    failures += 1
  }

  expect_equal("failures", failures, 1)
  expect_equal("outer calls", outer_calls, 1)
  expect_equal("inner calls", inner_calls, 1)
}

// Makes every query of a diagonal, whose records are 0, 1, 2 and so on, and compares with a scan.
fn check_queries(tree: Tree, edit rng: Rng) {
  (low, high, wraps) = (rng.below(tree.size() + 1), rng.below(tree.size() + 1), rng.below(2) == 0)
  (x, y) = (Interval<Int> { ..Interval.between(low, high), wraps }, Interval<Int>.all())
  scanned =
    numbers(tree.size()).filter(n => if wraps { low <= n or n <= high } else { low <= n <= high })

  var visited = List<Int>()
  tree.each(x, y, n => visited.push(n))
  expect_records("visit", visited.sorted(), scanned)
  expect_records("listing", values(tree.list(x, y)), visited)
  expect_records("page", values(tree.page(x, y, :x, :ascending, 0, tree.size())), scanned)
  expect_equal("count", tree.count(x, y), scanned.size)
  expect_equal("last", tree.record_at(x, y, :y, :descending, 0) else -1, scanned.last() else -1)
}

// The inner queries are right, and they don't disturb the visit that they're made from.
fn check_every_query(edit rng: Rng) {
  tree = diagonal(numbers(rng.below(1000)))
  other = diagonal(numbers(rng.below(1000)))
  (x, y) = (Interval<Int>.wrapping(rng.below(1000), rng.below(300)), Interval<Int>.at_least(3))
  var visited = List<Int>()
  tree.each(x, y, n => {
    visited.push(n)
    check_queries(tree, edit rng)
    check_queries(other, edit rng)
  })

  expect_records("outer visit", visited, values(tree.list(x, y)))
}

fn main() {
  check_same_tree()
  check_other_tree()

  var rng = random.new(1)
  for _ in 0..20 { check_every_query(edit rng) }
}
