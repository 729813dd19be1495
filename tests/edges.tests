// Examples at the edges of what keys can be: the ends of a type's range, empty and non-ASCII text,
// infinities and pairs.
import rangetree { Direction, Interval, RangeTree }

// Each record is its index among the keys.
fn tree_of<X: Ordered + Owned + Copy>(xs: [X], y: fn(Int) -> Int) -> RangeTree<Int, X, Int> {
  RangeTree.new(List.filled_by(xs.size, n => Int(n)), x: n => xs[n], y: y)
}

fn by_x<X: Owned>(tree: RangeTree<Int, X, Int>, x: Interval<X>, direction: Direction) -> List<Int> {
  tree.page(x, Interval.all(), :x, direction, skip: 0, limit: tree.size()).map(n => Int(n))
}

test "a key of one byte wraps from its last value to its first, and has nothing beyond it" {
  tree = tree_of(List.filled_by(1024, n => u8(n % 256)), y: n => n % 3)
  ends = Interval<u8>.wrapping(255, 0)
  expect tree.count(ends, Interval.all()) == 8
  expect by_x(tree, ends, :ascending) == [0, 768, 256, 512, 255, 1023, 511, 767]
  expect tree.count(Interval.greater_than(255), Interval.all()) == 0
}

test "empty text comes first, and text that isn't ASCII comes last" {
  names: List<Text> = ["Émile", "adams", "", "Zola", "Adams"]
  tree = tree_of(names, y: _ => 0)
  expect by_x(tree, Interval.all(), :ascending).map(n => names[n])
    == ["", "Adams", "Zola", "adams", "Émile"]
  expect tree.count(Interval.exactly(""), Interval.all()) == 1
  expect tree.count(Interval.less_than(""), Interval.all()) == 0
  expect tree.list(Interval.greater_than("z"), Interval.all()).map(n => names[n]) == ["Émile"]
}

test "an interval may wrap round at the infinities, or leave out just the two zeros" {
  infinity = F64.infinity()
  tree = tree_of([infinity, -1.0, -0.0, -infinity, 0.0, 1.0], y: _ => 0)
  expect by_x(tree, Interval.wrapping(infinity, -infinity), :ascending) == [3, 0]

  not_zero = Interval { low: :exclusive(-0.0), high: :exclusive(0.0), wraps: true }
  expect by_x(tree, not_zero, :descending) == [0, 5, 1, 3]
}

test "a key may be a pair" {
  months = [(1851, 11), (1850, 12), (1852, 2), (1851, 1), (1852, 3), (1851, 11)]
  tree = tree_of(months, y: n => -n)
  winter = Interval.half_open((1851, 11), (1852, 3))
  expect tree.count(winter, Interval.all()) == 3
  expect by_x(tree, winter, :ascending) == [5, 0, 2]
  expect tree.record_at(winter, Interval.all(), :x, :descending, 2) == 5
}
