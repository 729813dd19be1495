// The most comparisons that a search from this link can take.
fn Finder.depth(self, link: u32) -> Int {
  if link >= @links.size { return 0 }
  1 + max(@depth(@links[link][0]), @depth(@links[link][1]))
}

fn expect_shallow(group_sizes: [Size]) {
  var starts: List<Size> = [0]
  for size in group_sizes { starts.push(starts[starts.size - 1] + size) }
  finder = Finder.new(starts)
  expect finder.depth(finder.root) <= 2 * starts[starts.size - 1].bit_width()
}

type Scale = Int where 0 <= it < 24

test "a search among groups takes log n comparisons, however uneven they are" (scales: [Scale]) {
  expect_shallow(scales.map(scale => 1 << scale))
}

test "groups that grow or shrink steadily don't make a search long, and nor does a long tail" {
  (growth, tail) = (each(1.2, 1.618, 2.0, 3.0), each(0, 5000))
  var sizes = List<Size>.filled(tail, 1), size = 1.0
  while size < 1e9 {
    sizes.push(size.to_int_clamped(1, 1 << 30))
    size *= growth
  }

  expect_shallow(each(sizes, sizes.reversed(), sizes + sizes.reversed(), sizes.reversed() + sizes))
}
