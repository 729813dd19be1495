// Compares the package with a full scan, which is written from SPEC.md and NOTES.md, and calls
// none of its code.
import random
import rangetree { Direction, Edge, Interval, RangeTree, SortKey }

data Point { id: Int, x: Int, y: Int }

fn is_inside(key: Int, interval: Interval<Int>) -> Bool {
  clears_low = match interval.low {
    :inclusive(low) => key >= low
    :exclusive(low) => key > low
    :unbounded => true
  }

  clears_high = match interval.high {
    :inclusive(high) => key <= high
    :exclusive(high) => key < high
    :unbounded => true
  }

  if interval.wraps { clears_low or clears_high } else { clears_low and clears_high }
}

fn expect_same_as_scan(
  tree: RangeTree<Point, Int, Int>,
  points: [Point],
  x: Interval<Int>,
  y: Interval<Int>,
) {
  scanned = points.filter(point => is_inside(point.x, x) and is_inside(point.y, y))
  listed = tree.list(x, y).map(point => point.id)
  expect listed.sorted() == scanned.map(point => point.id)
  expect tree.count(x, y) == listed.size

  var visited = List<Int>()
  tree.each(x, y, point => visited.push(point.id))
  expect visited == listed

  for key in SortKey.all {
    rising = scanned
      .sorted_by(point => if key is :x {
        (point.x, point.y, point.id)
      } else {
        (point.y, point.x, point.id)
      })
      .map(point => point.id)
    expect_pages(tree, x, y, key, :ascending, rising)
    expect_pages(tree, x, y, key, :descending, rising.reversed())
  }
}

// Reads pages of growing sizes, until one has started past the last match.
fn expect_pages(
  tree: RangeTree<Point, Int, Int>,
  x: Interval<Int>,
  y: Interval<Int>,
  key: SortKey,
  direction: Direction,
  sorted: [Int],
) {
  var skip = 0, limit = 0
  loop {
    page = tree.page(x, y, key, direction, skip, limit).map(point => point.id)
    expect page == sorted[min(skip, sorted.size)..].first_items(limit)
    expect tree.record_at(x, y, key, direction, skip)?.id == sorted.get(skip)
    if skip > sorted.size { return }
    (skip, limit) = (skip + limit, 3 * limit + 1)
  }
}

fn tree_of(points: [Point]) -> RangeTree<Point, Int, Int> {
  RangeTree.new(copy points, x: point => point.x, y: point => point.y)
}

test "any keys and edges agree with a scan" (
  keys: [(Int, Int)],
  x: Interval<Int>,
  y: Interval<Int>,
) {
  points = List.filled_by(keys.size, id => Point { id, x: keys[id].0, y: keys[id].1 })
  expect_same_as_scan(tree_of(points), points, x, y)
}

fn all_intervals(keys: [Int], wraps: Bool) -> List<Interval<Int>> {
  var edges: List<Edge<Int>> = [:unbounded]
  for key in keys { edges.extend([:inclusive(key), :exclusive(key)]) }
  edges.flat_map(low => edges.map(high => Interval { low, high, wraps }))
}

test "every pair of edges agrees with a scan, where ties cross the leaves" {
  points = List.filled_by(150, id => Point { id, x: id % 2 * 2, y: id % 3 })
  tree = tree_of(points)
  xs = all_intervals([0, 1, 2], wraps: each(false, true))
  ys = all_intervals([0, 1, 2], wraps: each(false, true))
  for x in xs {
    for y in ys { expect_same_as_scan(tree, points, x, y) }
  }
}

type Shape = scattered | one_spot | column | row | rising | falling | clusters | extremes

fn Shape.keys(self, id: Int, edit rng: random.Rng) -> (Int, Int) {
  match self {
    :scattered => (rng.below(1000), rng.below(1000))
    :one_spot => (7, 7)
    :column => (7, rng.below(1000))
    :row => (rng.below(1000), 7)
    :rising => (id, id)
    :falling => (id, -id)
    :clusters => ((1 << rng.below(60)) + rng.below(2), (1 << rng.below(4)) + rng.below(2))
    :extremes => (extreme(edit rng), extreme(edit rng))
  }
}

fn extreme(edit rng: random.Rng) -> Int { [Int.min_value(), 0, Int.max_value()][rng.below(3)] }

fn random_interval(keys: [Int], edit rng: random.Rng) -> Interval<Int> {
  (a, b) = (keys[rng.below(keys.size)], keys[rng.below(keys.size)])
  Interval { low: random_edge(min(a, b), edit rng), high: random_edge(max(a, b), edit rng) }
}

fn random_wrapping(keys: [Int], edit rng: random.Rng) -> Interval<Int> {
  Interval { low, high, .. } = random_interval(keys, edit rng)
  Interval { low: high, high: low, wraps: true }
}

fn random_edge(key: Int, edit rng: random.Rng) -> Edge<Int> {
  match rng.below(5) {
    0 => :unbounded
    1 | 2 => :exclusive(key)
    else => :inclusive(key)
  }
}

// Generated lists are too short to have several layers, so this makes its own.
test "skewed keys agree with a scan" (shape: Shape, seed: u32) {
  var rng = random.new(seed), points = List<Point>()
  for id in 0..rng.between(1, 1200) {
    (x, y) = shape.keys(id, edit rng)
    points.push(Point { id, x, y })
  }

  tree = tree_of(points)
  (xs, ys) = (points.map(point => point.x), points.map(point => point.y))
  for _ in 0..10 {
    expect_same_as_scan(tree, points, random_interval(xs, edit rng), random_interval(ys, edit rng))
  }

  (x, y) = (random_wrapping(xs, edit rng), random_wrapping(ys, edit rng))
  expect_same_as_scan(tree, points, x, y)
  expect_same_as_scan(tree, points, x, random_interval(ys, edit rng))
  expect_same_as_scan(tree, points, random_interval(xs, edit rng), y)
}

// Whether equal keys are grouped depends on the first records, so the later ones may be unlike
// them.
test "keys that change their shape partway agree with a scan" {
  (first, later, turn) =
    (each(Shape.one_spot, :clusters, :scattered), each(Shape.all), each(50, 900))
  var rng = random.new(turn)
  points = List.filled_by(3000, id => {
    (x, y) = if id < turn { first.keys(id, edit rng) } else { later.keys(id, edit rng) }
    Point { id, x, y }
  })

  tree = tree_of(points)
  (xs, ys) = (points.map(point => point.x), points.map(point => point.y))
  for _ in 0..10 {
    expect_same_as_scan(tree, points, random_interval(xs, edit rng), random_interval(ys, edit rng))
  }
}
