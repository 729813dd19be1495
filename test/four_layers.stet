// Checks a tree of just over 2^24 records, which is the least that has three layers of branches.
import random
import rangetree { Interval, RangeTree }
import ./checks { expect_equal, expect_records }

const size = (1 << 24) + 70_000

// A record is its own x. The prime doesn't divide the size, so no two have the same y.
fn y_of(record: u32) -> u32 { u32(Int(record) * 7919 % size) }

fn widened(found: [read u32]) -> List<Int> { found.map(record => Int(record)) }

fn main() {
  tree = RangeTree.new(List.filled_by(size, n => u32(n)), x: record => record, y: y_of)

  var rng = random.new(1)
  for n in 0..60 {
    // The first few reach past the root's first child.
    width = if n < 10 { size - rng.below(50_000) } else { rng.between(1, size >> rng.below(16)) }
    height = rng.between(1, size >> rng.between(4, 16))
    (left, bottom) = (rng.below(size - width + 1), rng.below(size - height + 1))
    (right, top) = (left + width, bottom + height)

    var scanned = List<Int>()
    for record in left..right {
      if bottom <= y_of(u32(record)) < top { scanned.push(record) }
    }

    x = Interval.half_open(u32(left), u32(right))
    y = Interval.half_open(u32(bottom), u32(top))
    rectangle = "x in {left}..{right} and y in {bottom}..{top}"
    expect_equal("count of {rectangle}", tree.count(x, y), scanned.size)
    expect_records("listing of {rectangle}", widened(tree.list(x, y)).sorted(), scanned)

    skip = rng.below(scanned.size + 1)
    expect_records(
      "page by x of {rectangle}, skipping {skip}",
      widened(tree.page(x, y, :x, :ascending, skip, 500)),
      scanned[skip..].first_items(500),
    )

    expect_records(
      "page by y of {rectangle}, skipping {skip}",
      widened(tree.page(x, y, :y, :descending, skip, 500)),
      scanned.sorted_by(record => -Int(y_of(u32(record))))[skip..].first_items(500),
    )
  }

  check_corners(tree, left: size - 100_000, right: 300_000, bottom: size - 200_000, top: 50_000)
}

// Both keys wrap round, and the first part of x reaches past the root's first child.
fn check_corners(tree: RangeTree<u32, u32, u32>, left: u32, right: u32, bottom: u32, top: u32) {
  var scanned = List<Int>()
  for (start, end) in [(0, Int(right) + 1), (Int(left), size)] {
    for record in start..end {
      if not (top < y_of(u32(record)) < bottom) { scanned.push(record) }
    }
  }

  (x, y) = (Interval.wrapping(left, right), Interval.wrapping(bottom, top))
  expect_equal("count of the corners", tree.count(x, y), scanned.size)
  expect_records("listing of the corners", widened(tree.list(x, y)).sorted(), scanned)
  expect_records(
    "page by x of the corners",
    widened(tree.page(x, y, :x, :ascending, 9, size)),
    scanned[9..],
  )
  expect_records(
    "page by y of the corners",
    widened(tree.page(x, y, :y, :ascending, 9, size)),
    scanned.sorted_by(record => y_of(u32(record)))[9..],
  )
}
