// Floats, and other ways for a key to have no place in its order.
import rangetree { BuildError, Edge, Interval, RangeTree, SortKey, ascending }

const nan = 0.0 / 0.0

fn tree_of(points: [(F64, F64)]) -> RangeTree<(F64, F64), F64, F64> {
  RangeTree.new(copy points, x: point => point.0, y: point => point.1)
}

test "a NaN key is refused, and its record is named" {
  expect tree_of([(3.0, 1.0), (nan, 2.0), (nan, 0.0)]) fails :unordered_x(1)
  expect tree_of([(3.0, 1.0), (2.0, 2.0), (1.0, nan)]) fails :unordered_y(2)
  expect "{BuildError.unordered_y(2)}".starts_with("can't order the y key of the record at index 2")
}

test "the first NaN is found anywhere in a long list, whether or not the other keys repeat" {
  (kinds, bad) = (each(3, 5000), each(0, 77, 78, 312, 1250, 4998))
  points =
    List.filled_by(5000, at => (0.0, if at == bad or at == 4999 { nan } else { F64(at % kinds) }))
  expect tree_of(points) fails :unordered_y(index) and index == bad
}

test "a bad x is named before an earlier bad y, and no key is extracted after it" {
  (kinds, bad) = (each(3, 600), each(0..600))
  var extracted = 0
  is_named = RangeTree.new(
    List.filled_by(600, at => at),
    x: at => {
      extracted += 1
      if at >= bad { nan } else { F64(at % kinds) }
    },
    y: _ => nan,
  ) fails :unordered_x(index) and index == bad

  expect is_named and extracted == bad + 1
}

test "a bad y is found once every x has been extracted, and the error says where and why" {
  var x_calls = 0, y_calls = 0, message = ""
  _ = RangeTree.new(
    List.filled_by(6, at => at),
    x: at => {
      x_calls += 1
      at
    },
    y: at => {
      y_calls += 1
      if at is 3 | 5 { nan } else { 0.0 }
    },
  ) catch e {
    message = "{e}"
  }

  expect (x_calls, y_calls) == (6, 4)
  expect message
    == "can't order the y key of the record at index 3: it has a NaN, or the order says that it comes before itself"
}

test "a NaN inside a key is refused too" {
  expect RangeTree.new([1.0, nan], x: n => (0, n), y: _ => 0) fails :unordered_x(1)
}

fn descending(a: F64, b: F64) -> Bool { ascending(b, a) }

test "an order of the caller's that's made from `ascending` notices a NaN key or edge" {
  keys: List<F64> = [5.0, 1.0, nan, 4.0, 2.0, 3.0]
  expect RangeTree.with_order(keys, key => key, descending, _ => 0, ascending) fails :unordered_x(2)

  numbers = keys.filter(key => not key.is_nan())
  tree = RangeTree.with_order(numbers, key => key, descending, _ => 0, ascending)
  expect tree.count(Interval.between(4.0, 2.0), Interval.all()) == 3
  expect tree.count(Interval.exactly(nan), Interval.all()) == 0
}

fn not_after(a: Int, b: Int) -> Bool { a <= b }

test "an order that isn't strict is refused" {
  expect RangeTree.with_order([1, 2], n => n, ascending, n => n, not_after) fails :unordered_y(0)
}

test "a NaN edge selects nothing" {
  tree = tree_of([(1.0, 1.0), (2.0, 2.0)])
  edge = each(Edge.inclusive(nan), Edge.exclusive(nan))
  interval = each(
    Interval { low: edge },
    Interval { high: edge },
    Interval { low: edge, high: :inclusive(2.0), wraps: true },
    Interval { low: :inclusive(1.0), high: edge, wraps: true },
  )

  expect tree.count(interval, Interval.all()) == 0
    and tree.list(interval, Interval.all()).is_empty()
  expect tree.count(Interval.all(), interval) == 0
    and tree.list(Interval.all(), interval).is_empty()

  (x, y) = each((interval, Interval<F64>.all()), (Interval<F64>.all(), interval))
  key = each(SortKey.all)
  expect tree.page(x, y, key, :ascending, skip: 0, limit: 2).is_empty()
  expect tree.record_at(x, y, key, :descending, 0) is none
}

test "a NaN edge selects nothing, even if the other key's interval wraps round" {
  tree = tree_of([(1.0, 1.0), (2.0, 2.0)])
  expect tree.count(Interval.wrapping(2.0, 1.0), Interval.at_most(nan)) == 0
  expect tree.count(Interval.at_most(nan), Interval.wrapping(2.0, 1.0)) == 0
}

test "an edge with a NaN inside it selects nothing, even if its first part would decide" {
  tree = RangeTree.new([(1, 0.0), (2, 0.0)], x: key => key, y: _ => 0)
  expect tree.count(Interval.at_least((1, nan)), Interval.all()) == 0
  expect tree.count(Interval.wrapping((2, nan), (1, 0.0)), Interval.all()) == 0
  expect tree.page(Interval.at_least((1, nan)), Interval.all(), :x, :ascending, 0, 2).is_empty()
}

test "the two zeros are equal, and the infinities are keys like any other" {
  infinity = F64.infinity()
  tree = tree_of([(0.0, infinity), (-0.0, -infinity), (0.0, 1.0)])
  expect tree.count(Interval.exactly(-0.0), Interval.all()) == 3
  expect tree.count(Interval.greater_than(-0.0), Interval.all()) == 0
  expect tree.count(Interval.all(), Interval.half_open(-infinity, infinity)) == 2
}

fn at_random(a: Int, b: Int) -> Bool { a != b and (a * 31 + b * 17) % 7 < 3 }

test "an inconsistent order gives answers that mean nothing, but loses no record" {
  (kinds, x_wraps, y_wraps) = (each(9, 5000), each(false, true), each(false, true))
  tree =
    RangeTree.with_order(List.filled_by(5000, n => n), n => n % kinds, at_random, n => n, at_random)
  expect tree.list(Interval.all(), Interval.all()).map(n => Int(n)).sorted()
    == List.filled_by(5000, n => n)
  for n in 0..50 {
    x = Interval { ..Interval.between(n, 3 * n), wraps: x_wraps }
    y = Interval { ..Interval.half_open(n + 1, n / 2), wraps: y_wraps }
    expect tree.count(x, y) == tree.list(x, y).size
    for key in SortKey.all {
      expect tree.page(x, y, key, :ascending, 0, 5000).map(record => Int(record)).sorted()
        == tree.list(x, y).map(record => Int(record)).sorted()
    }
  }
}
