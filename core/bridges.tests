import random

fn expect_right_counts(ranks: [u32], bit: Int) {
  bridges = Bridges.new(ranks, bit)
  for position in 0..=ranks.size {
    expect bridges.rights_before(position)
      == ranks[..position].count(rank => (rank >> bit) % 2 == 1)
  }
}

test "every position is counted, whether or not the last block is full" {
  var rng = random.new(1)
  size = each(0, 1, 31, 32, 33, 64, 100)
  expect_right_counts(List.filled_by(size, _ => u32.wrap(rng.next())), each(0, 7, 31))
}

test "all the entries may go the same way" {
  expect_right_counts(List.filled(96, u32(each(0, 1))), 0)
}
