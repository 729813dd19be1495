import random

fn shuffled_ranks(size: Size, seed: Int) -> List<u32> {
  var ranks = List.filled_by(size, rank => u32(rank)), rng = random.new(seed)
  rng.shuffle(edit ranks)
  ranks
}

fn all_spans(size: Size) -> List<Span> {
  var spans = List<Span>()
  for end in 0..=size {
    for start in 0..=end { spans.push(Span { start, end }) }
  }

  spans
}

fn random_span(edit rng: random.Rng, size: Size) -> Span {
  (a, b) = (rng.below(size + 1), rng.below(size + 1))
  Span { start: min(a, b), end: max(a, b) }
}

fn expect_same_as_scan(layers: Layers, x_ranks: [u32], x: Span, y: Span) {
  scanned = x_ranks[y.start..y.end].filter(rank => x.start <= rank < x.end)
  expect layers.count(x, y) == scanned.size

  var listed = List<u32>()
  layers.each(x, y, rank => listed.push(u32(rank)))
  expect listed.sorted() == scanned.sorted()
}

// Small leaves give these few points up to four layers of branches.
test "every rectangle of a small tree agrees with a scan" {
  size = each(0..=13)
  x_ranks = shuffled_ranks(size, size)
  layers = Layers.new(x_ranks, each(0, 1, 2))
  spans = all_spans(size)
  for x in spans {
    for y in spans { expect_same_as_scan(layers, x_ranks, x, y) }
  }
}

test "trees whose size is near a power of two agree with a scan" {
  size = each(32, 64, 128, 192, 256, 1024) + each(-1, 0, 1)
  shuffled = shuffled_ranks(size, size)
  x_ranks = each(shuffled, shuffled.sorted(), shuffled.sorted().reversed())
  layers = Layers.new(x_ranks)

  var rng = random.new(size)
  whole = Span { start: 0, end: size }
  expect_same_as_scan(layers, x_ranks, whole, whole)
  for _ in 0..50 {
    (x, y) = (random_span(edit rng, size), random_span(edit rng, size))
    expect_same_as_scan(layers, x_ranks, x, y)
    expect_same_as_scan(layers, x_ranks, x, whole)
    expect_same_as_scan(layers, x_ranks, whole, y)
  }
}

test "a tree has at most one entry for each point in each of about log n layers" {
  (size, branch_count) = each((0, 0), (64, 0), (65, 1), (1024, 4), (1025, 5), (10_000, 8))
  layers = Layers.new(shuffled_ranks(size, 1))
  expect layers.branches.size == branch_count
  expect layers.leaves.size == size
  for depth, layer in layers.branches {
    expect layer.ranks.size == if depth < 2 { 0 } else { size }
  }
}

test "a listing reads at most two runs a layer, and two leaves of points that it doesn't list" {
  size = 5000
  shuffled = shuffled_ranks(size, 1)
  layers = Layers.new(each(shuffled, shuffled.sorted(), shuffled.sorted().reversed()))

  var rng = random.new(2)
  for _ in 0..200 {
    (x, y) = (random_span(edit rng, size), random_span(edit rng, size))
    var runs = 0, entries = 0
    layers.each_run(x, y, (run, _) => {
      runs += 1
      entries += run.size
    })

    expect runs <= 2 * layers.branches.size
    expect entries <= layers.count(x, y) + 2 * 64
  }
}
