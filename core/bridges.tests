import random

fn expect_right_counts(size: Size, child_count: Size, digit_at: fn(Size) -> u8) {
  digits = padded_digits(size, digit_at)
  bridges = Bridges.new(digits, child_count)
  for digit in [0, child_count / 2, child_count - 1] {
    var less = 0, equal = 0
    for position in 0..=size {
      // This tries every position near each end, and enough of the others.
      if position < 600 or position > size - 600 or position % 97 == 0 {
        expect bridges.count_before(digits, position, u8(digit)) == (less, equal)
      }

      less += Int(digits[position] < digit)
      equal += Int(digits[position] == digit)
    }
  }
}

test "every position is counted, whether or not the last block is full" {
  var rng = random.new(1)
  size = each(0, 1, 63, 64, 65, 127, 128, 129, 255, 256, 257, 512, 600)
  child_count = each(1, 2, 77, 256)
  expect_right_counts(size, child_count, _ => u8(rng.below(child_count)))
}

test "all the entries may go the same way, even for more than a section" {
  digit = each(u8(0), u8(255))
  expect_right_counts(each(96, 65_535, 65_536, 66_000), 256, _ => digit)
}

test "a guess is close for a digit that's spread evenly" {
  digits = padded_digits(140_000, at => u8(at % 4))
  bridges = Bridges.new(digits, 4)
  expect bridges.guess_equal_before(100_000, 3) == 25_000
  expect bridges.guess_equal_before(100_000, 4) is none
  expect bridges.guess_equal_before(140_000, 3) is none
}
