import random

fn shuffled_ranks(size: Size, seed: Int) -> List<u32> {
  var ranks = List.filled_by(size, rank => u32(rank)), rng = random.new(seed)
  rng.shuffle(edit ranks)
  ranks
}

fn all_spans(size: Size) -> List<Span> {
  var spans = List<Span>()
  for end in 0..=size {
    for start in 0..=end { spans.push(Span { start, end }) }
  }

  spans
}

fn random_span(edit rng: random.Rng, size: Size) -> Span {
  (a, b) = (rng.below(size + 1), rng.below(size + 1))
  Span { start: min(a, b), end: max(a, b) }
}

// The layers over some points, and what a test needs to check their answers.
type Sample { x_by_y: List<u32>, layers: Layers, places: List<u32> }

fn Sample.new(x_by_y: [u32], digit_bits: DigitBits = 8) -> Sample {
  (layers, places) = Layers.new(inverted(x_by_y), digit_bits)
  expect places.sorted() == x_by_y.sorted()
  Sample { x_by_y: copy x_by_y, layers, places }
}

fn Sample.expect_same_as_scan(self, x: Span, y: Span) {
  scanned = @x_by_y[y.start..y.end].filter(rank => x.start <= rank < x.end)
  expect @layers.count(x, y) == scanned.size

  var listed = List<u32>()
  _ = @layers.each(x, y, place => listed.push(u32(place)))
  expect listed.sorted() == scanned.map(rank => @places[rank]).sorted()
}

fn Sample.expect_page_of_scan(self, x: Ranks, y: Ranks, skip: Size, limit: Size) {
  by_y = @scan(x, y)
  for key in SortKey.all {
    rising = (if key is :x { by_y.sorted() } else { by_y }).map(rank => Size(@places[rank]))
    for direction in Direction.all {
      sorted = if direction is :ascending { rising } else { rising.reversed() }
      expect @layers.page(Region { x, y }, key, direction, skip, limit)
        == sorted[min(skip, sorted.size)..].first_items(limit)
    }
  }
}

// Short digits give these few points up to four layers.
test "every rectangle of a small tree agrees with a scan" {
  size = each(0..=13)
  sample = Sample.new(shuffled_ranks(size, size), each(1, 2, 3))
  spans = all_spans(size)
  for x in spans {
    for y in spans { sample.expect_same_as_scan(x, y) }
  }
}

// The gap may be inside the span, overlap an end of it, cover it or miss it.
fn random_ranks(edit rng: random.Rng, size: Size) -> Ranks {
  span = if rng.below(2) == 0 { Span { start: 0, end: size } } else { random_span(edit rng, size) }
  Ranks { span, gap: if rng.below(4) == 0 { Span.empty() } else { random_span(edit rng, size) } }
}

// Returns the x ranks of the points that are selected, in order of y.
fn Sample.scan(self, x: Ranks, y: Ranks) -> List<u32> {
  var found = List<u32>()
  for at, rank in @x_by_y {
    if x.span.has(rank) and not x.gap.has(rank) and y.span.has(at) and not y.gap.has(at) {
      found.push(rank)
    }
  }

  found
}

test "ranks with gaps agree with a scan" {
  (size, digit_bits) = each((0, 8), (1, 8), (4, 1), (13, 2), (257, 8), (3000, 2), (3000, 8))
  sample = Sample.new(shuffled_ranks(size, size), digit_bits)

  var rng = random.new(size)
  for _ in 0..300 {
    (x, y) = (random_ranks(edit rng, size), random_ranks(edit rng, size))
    scanned = sample.scan(x, y)
    expect sample.layers.count_with_gaps(Region { x, y }) == scanned.size

    var listed = List<u32>()
    _ = sample.layers.each_with_gaps(Region { x, y }, place => listed.push(u32(place)))
    expect listed.sorted() == scanned.map(rank => sample.places[rank]).sorted()

    sample.expect_page_of_scan(x, y, rng.below(scanned.size + 2), rng.below(2 << rng.below(12)))
  }
}

test "every page of every rectangle of a small tree agrees with a scan" {
  size = each(0..=7)
  sample = Sample.new(shuffled_ranks(size, size), each(1, 2, 3))
  spans = all_spans(size)
  for x in spans {
    for y in spans {
      for page in all_spans(min(x.size(), y.size()) + 1) {
        sample.expect_page_of_scan(Ranks { span: x }, Ranks { span: y }, page.start, page.size())
      }
    }
  }
}

test "every page of a small tree agrees with a scan, wherever its two gaps are" {
  size = each(0..=6)
  sample = Sample.new(shuffled_ranks(size, size), each(1, 3))
  spans = all_spans(size)
  with_gaps = spans.map(gap => Ranks { span: Span { start: 0, end: size }, gap })
  for x in with_gaps {
    for y in with_gaps {
      for page in all_spans(sample.scan(x, y).size + 1) {
        sample.expect_page_of_scan(x, y, page.start, page.size())
      }
    }
  }
}

test "pages of trees with up to six layers agree with a scan" {
  (size, digit_bits) = each((255, 8), (256, 8), (257, 8), (3000, 2), (3000, 8), (66_000, 8))
  shuffled = shuffled_ranks(size, size)
  sample = Sample.new(each(shuffled, shuffled.sorted(), shuffled.sorted().reversed()), digit_bits)

  var rng = random.new(size)
  for _ in 0..20 {
    (x, y) = (random_span(edit rng, size), random_span(edit rng, size))
    skip = rng.below(sample.layers.count(x, y) + 2)
    sample.expect_page_of_scan(
      Ranks { span: x },
      Ranks { span: y },
      skip,
      rng.below(2 << rng.below(12)),
    )
  }
}

test "trees whose size is near a power of two agree with a scan" {
  size = each(32, 64, 128, 192, 256, 1024) + each(-1, 0, 1)
  shuffled = shuffled_ranks(size, size)
  x_by_y = each(shuffled, shuffled.sorted(), shuffled.sorted().reversed())
  sample = Sample.new(x_by_y, each(3, 8))

  var rng = random.new(size)
  whole = Span { start: 0, end: size }
  sample.expect_same_as_scan(whole, whole)
  for _ in 0..50 {
    (x, y) = (random_span(edit rng, size), random_span(edit rng, size))
    sample.expect_same_as_scan(x, y)
    sample.expect_same_as_scan(x, whole)
    sample.expect_same_as_scan(whole, y)
  }
}

test "a tree with two layers of full-sized branches agrees with a scan" {
  size = each(65_536, 65_537, 70_000)
  sample = Sample.new(shuffled_ranks(size, size))

  var rng = random.new(size)
  whole = Span { start: 0, end: size }
  expect sample.layers.count(whole, whole) == size
  for _ in 0..20 {
    (wide, start) = (random_span(edit rng, size), rng.below(size - 300))
    narrow = Span { start, end: start + rng.below(300) }
    sample.expect_same_as_scan(wide, narrow)
    sample.expect_same_as_scan(narrow, wide)
    sample.expect_same_as_scan(whole, narrow)
  }
}

test "a tree has at most one entry for each point in each of about log n layers" {
  (size, layer_count) = each((0, 1), (256, 1), (257, 2), (10_000, 2), (65_536, 2), (65_537, 3))
  (tree, _) = Layers.new(shuffled_ranks(size, 1))
  expect tree.layers.size == layer_count and tree.y_by_place.size == size
  for depth, layer in tree.layers {
    has_places = depth == layer_count - 2
    expect size < layer.digits.size <= size + 128
    expect layer.places.size == if has_places { 2 * size + 4 } else { 0 }
  }
}

test "in each layer, a listing reads a limited number of runs, and of points that it doesn't list" {
  (size, digit_bits) = (5000, each(2, 8))
  shuffled = shuffled_ranks(size, 1)
  (tree, _) =
    Layers.new(each(shuffled, shuffled.sorted(), shuffled.sorted().reversed()), digit_bits)

  var rng = random.new(2)
  for _ in 0..200 {
    (x, y) = (random_span(edit rng, size), random_span(edit rng, size))
    var runs = List<Run>()
    _ = tree.walk(x, y, run => runs.push(run), _ => {})
    children = 2 * (tree.layers.size - 1) * (1 << digit_bits)
    expect runs.size <= children
    expect runs.sum(run => run.entries.size()) <= tree.count(x, y) + children * 64

    // Only a node on one of the two paths can have points that are left out.
    expect runs.count(run => run.digits.size() < 1 << digit_bits) <= 2 * tree.layers.size - 1
  }
}

test "a prefetch may be for any rectangle, even one that's out of range" {
  size = each(65_537, 200_000)
  (tree, _) = Layers.new(List.filled_by(size, rank => u32(rank)))
  ends = [0, 1, 65_535, 65_536, size - 1, size, size + 8, 1 << 20, (1 << 32) + 8]
  for x_end in ends {
    for y_end in ends {
      tree.prefetch(Span { start: 0, end: x_end }, Span { start: 0, end: y_end })
    }
  }

  expect tree.count(Span { start: 0, end: size }, Span { start: 5, end: 9 }) == 4
}
