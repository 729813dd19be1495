part of levels

proof fn lifted_before(n: Int, height: Int, count: Int) {
  require count >= 0
  claim (index_of(n, height) < count) == (n <= lifted(count, height))

  if height > 0 { lifted_before(n * fan_out, height - 1, count) }
}

proof fn lifted_is_shift(count: Int, height: Int) {
  require count >= 0, 0 <= height <= 15
  claim lifted(count, height) == count >> (height * fan_bits)

  if height > 0 { lifted_is_shift(count, height - 1) }
}

proof fn lifted_keeps_order(a: Int, b: Int, height: Int) {
  require 0 <= a <= b
  claim 0 <= lifted(a, height) <= lifted(b, height)
}

// The next key goes up to the height that its trailing zeros give.
proof fn next_is_lifted(count: Size, height: Int) {
  require count > 0, 0 <= height <= 15
  claim lifted(count, height)
    == lifted(count - 1, height) + Int(height <= count.trailing_zeros() / fan_bits)

  lifted_is_shift(count, height)
  lifted_is_shift(count - 1, height)
}

// Within the node that a point falls in, the keys split where the point says.
proof fn node_splits<K>(level: [K], height: Int, keys: [Held<K>], f: fn(K) -> Bool, point: Int) {
  require height >= 0, is_level(level, height, keys), splits_at(keys, held => f(held.key), point)

  spec start = lifted(point, height + 1) * node_size
  claim 0 <= start <= level.size
  claim start + lifted(point, height) % fan_out <= level.size
  claim every at in start..min(start + node_size, level.size) {
    f(level[at]) == (at - start < lifted(point, height) % fan_out)
  }

  lifted_keeps_order(point, keys.size, height)
  prove every at in start..min(start + node_size, level.size) {
    f(level[at]) == (at - start < lifted(point, height) % fan_out)
  } by {
    lifted_before(at + at / node_size + 1, height, point)
  }
}

pub proof fn Levels.none_above(self, height: Int, count: Int) {
  require height >= @height()
  claim if 0 <= count <= @keys.size { lifted(count, height) == 0 }

  if height > @height() { @none_above(height - 1, count) }
  if 0 <= count <= @size { lifted_keeps_order(count, @size, height) }
}

// No key of a node beyond the point's is before the point.
proof fn node_is_past<K>(
  level: [K],
  height: Int,
  keys: [Held<K>],
  f: fn(K) -> Bool,
  point: Int,
  number: Int,
) {
  require height >= 0, is_level(level, height, keys), splits_at(keys, held => f(held.key), point)
  require number > lifted(point, height + 1)
  claim every at in number * node_size..level.size { not f(level[at]) } by {
    lifted_before(at + at / node_size + 1, height, point)
  }
}

proof fn level_after_push<K>(
  earlier: [K],
  level: [K],
  height: Int,
  keys: [Held<K>],
  held: Held<K>,
  size: Size,
) {
  require 0 <= height < 15, size == keys.size + 1, is_level(earlier, height, keys)
  require identical(
    level,
    if height == size.trailing_zeros() / fan_bits { earlier + [held.key] } else { earlier },
  )
  claim is_level(level, height, keys + [held])

  next_is_lifted(size, height)
  if height == size.trailing_zeros() / fan_bits {
    lifted_before(lifted(size, height), height, size)
    lifted_before(lifted(size, height), height, size - 1)
  }
}
