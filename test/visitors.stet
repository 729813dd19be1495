// Checks that a visitor can make any query. This is a program and not a test, because a test doesn't
// have to keep to the claims of the functions that it hands its closures to.
import rangetree { Interval, RangeTree }

type Tree = RangeTree<Int, Int, Int>

data Mismatch { what: Text, found: Int, expected: Int }
data Enough {}

fn expect_equal(what: Str, found: Int, expected: Int) {
  if found != expected { fail Mismatch { what, found, expected } }
}

fn diagonal(take records: List<Int>) -> Tree { RangeTree.new(records, x: n => n, y: n => n) }

fn check_same_tree() {
  (tree, all) = (diagonal([1, 2, 3]), Interval<Int>.all())
  var listed = 0, visited = 0
  tree.each(all, all, n => listed += tree.list(Interval.at_least(n), all).size)
  expect_equal("listed", listed, 6)

  tree.each(all, all, n => tree.each(Interval.at_least(n), all, _ => visited += 1))
  expect_equal("visited", visited, 6)
}

fn check_other_tree() {
  (tree, other, all) = (diagonal([1, 2, 3]), diagonal([10, 20]), Interval<Int>.all())
  var visited = 0
  tree.each(all, all, n => other.each(Interval.at_least(10 * n), all, _ => visited += 1))
  expect_equal("visited", visited, 3)

  var outer_calls = 0, inner_calls = 0, failures = 0
  tree.each(all, all, _ => {
    outer_calls += 1
    other.each(all, all, _ => {
      inner_calls += 1
      fail Enough {}
    })
  }) catch Enough {} { failures += 1 }

  expect_equal("failures", failures, 1)
  expect_equal("outer calls", outer_calls, 1)
  expect_equal("inner calls", inner_calls, 1)
}

fn main() {
  check_same_tree()
  check_other_tree()
}
