import random

test "every item ends up in its place, whether or not the list is dealt into parts first" {
  size = each(0, 1, 2, 100, 4096, 4097, 20_000, 270_000)
  var places = List.filled_by(size, place => u32(place)), rng = random.new(size)
  match each(0..3) {
    0 => rng.shuffle(edit places)
    1 => places.reverse()
    else => {}
  }

  var items = places.map(place => Int(place))
  move_to_places(edit items, places)
  expect items == List.filled_by(size, place => place)
}

test "dealing keeps each item with its tag, and parts may be empty" (numbers: List<u8>) {
  var items = numbers.map(n => "{n}"), tags = copy numbers
  bounds = List.filled_by(9, part => numbers.count(n => n % 8 < part))
  _ = deal(edit items, edit tags, bounds, n => n % 8, proof_only([]))
  expect tags.is_sorted_by(n => n % 8) and tags.sorted() == numbers.sorted()
  expect items == tags.map(n => "{n}")
}

expect scattered([10, 20, 30], [2, 0, 1]) == [20, 30, 10]
expect gathered([10, 20, 30], [2, 0, 1]) == [30, 10, 20]
expect inverted([2, 0, 1]) == [1, 2, 0]
