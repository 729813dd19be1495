fn levels_below(size: Size) -> Levels<Int> {
  var levels = Levels<Int>.new(size)
  for key in 0..size { levels.push(key) }
  levels
}

fn expect_found(levels: Levels<Int>, low: Size, high: Size, is_cheap: Bool) {
  var search = Search {}, low_calls = 0, high_calls = 0
  for height in reverse 0..levels.height() {
    levels.narrow(
      edit search,
      height,
      is_cheap,
      key => {
        low_calls += 1
        key < low
      },
      key => {
        high_calls += 1
        key < high
      },
    )
  }

  expect search == Search { low, high: max(low, high) }
  expect max(low_calls, high_calls) <= levels.size.bit_width() + if is_cheap { 5 } else { 1 }
}

test "the two searches find any pair of points, each in a logarithmic number of comparisons" {
  size = each(0..=34)
  (levels, is_cheap) = (levels_below(size), each(false, true))
  for low in 0..=size {
    for high in 0..=size { expect_found(levels, low, high, is_cheap) }
  }
}

test "every point is found where the size is near that of a full tree" {
  size = each(256, 512, 4096) + each(-1, 0, 1)
  (levels, is_cheap) = (levels_below(size), each(false, true))
  for low in 0..=size {
    for high in [0, low, min(low + 1, size), min(low + 17, size), size] {
      expect_found(levels, low, high, is_cheap)
    }
  }
}
