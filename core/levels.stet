// Sorted keys, laid out as a B-tree so that a search seldom waits for memory.
//
// Every 16th key is lifted out of the bottom level, every 16th of those out of the next, and so on.
// The 15 keys that are left between two lifted ones make a node. So if n keys of the higher levels
// come before an edge, the search for it goes on in node n.
part proofs/levels

import ./order { Held, splits_at }
import ./span { Span }

const fan_bits = 4
const fan_out = 1 << fan_bits
const node_size = fan_out - 1

// The levels go from the bottom up. `keys` has them all, in the order that they were pushed.
pub type Levels<K: Owned> {
  levels: List<List<K>>,
  pub readonly size: Size,
  pub readonly keys: ProofOnly<List<Held<K>>>,
}
  claim @keys.size == @size and @levels.size <= 15 and lifted(@size, @levels.size) == 0
  claim every height, level in @levels { is_level(level, height, @keys) }

// How many of the first `count` keys are at this height or above.
pub spec fn lifted(count: Int, height: Int) -> Int {
  claim if count >= 0 { 0 <= result <= count }

  if height <= 0 { count } else { lifted(count, height - 1) / fan_out }
}

// The index of the nth key that's at this height or above, counting those from 1.
spec fn index_of(n: Int, height: Int) -> Int {
  if height <= 0 { n - 1 } else { index_of(n * fan_out, height - 1) }
}

spec fn is_level<K>(level: [K], height: Int, keys: [Held<K>]) -> Bool {
  level.size == lifted(keys.size, height) - lifted(keys.size, height + 1)
    and every at, key in level {
      index = index_of(at + at / node_size + 1, height)
      0 <= index < keys.size and identical(key, keys[index].key)
    }
}

// How far the search for two edges has come: the number of keys before each, in the levels so far.
pub data Search { low: Size = 0, high: Size = 0 }

pub spec fn Search.has_reached(self, height: Int, low: Int, high: Int) -> Bool {
  @low == lifted(low, height) and @high == lifted(max(low, high), height)
}

// Given a search with one level to go, returns the middles of the two nodes where it will end.
pub inline fn Search.next_nodes(self) -> Span {
  Span { start: @low * fan_out + fan_out / 2, end: @high * fan_out + fan_out / 2 }
}

// Makes room for the given number of keys, which must then be pushed in order.
pub fn Levels.new(capacity: Size) -> Levels<K> {
  claim result.keys.is_empty()

  var levels = List.filled_by(capacity.bit_width().ceil_div(fan_bits), _ => List<K>())
  for height, edit level in levels {
    not_below = capacity >> (height * fan_bits)
    level.reserve_exact(not_below - not_below / fan_out)
  }

  Levels { levels, size: 0, keys: proof_only([]) }
}

pub inline fn Levels.push(edit self, take key: K) {
  claim identical(@keys, old @keys + [Held { key }])

  @keys = proof_only(@keys + [Held { key }])
  @size += 1
  @levels[@size.trailing_zeros() / fan_bits].push(key)

  proof next_is_lifted(@size, @levels.size)
  prove every height, level in @levels { is_level(level, height, @keys) } by {
    level_after_push((old @levels)[height], level, height, old @keys, @keys[@size - 1], @size)
  }
}

pub fn Levels.height(self) -> Size { @levels.size }

// Takes a search through one level. Begin with a new Search, and pass each height from the top
// down. `is_low` and `is_not_high` must each hold for all the keys up to some point. The search
// ends with those two points, except that `high` is never less than `low`. If comparisons are
// cheap, it makes half as many again in the lowest levels, to wait for memory less.
pub inline fn Levels.narrow(
  self,
  edit search: Search,
  height: Size,
  is_cheap: Bool,
  is_low: fn(K) -> Bool,
  is_not_high: fn(K) -> Bool,
) {
  spec low_point = @keys.count(held => is_low(held.key))
  spec high_point = @keys.count(held => is_not_high(held.key))
  spec is_on_course = splits_at(@keys, held => is_low(held.key), low_point)
    and splits_at(@keys, held => is_not_high(held.key), high_point)
    and (old search).has_reached(height + 1, low_point, high_point)
  claim if is_on_course { search.has_reached(height, low_point, high_point) }
  claim if (old search).low <= (old search).high <= lifted(@keys.size, height + 1) {
    search.low <= search.high <= lifted(@keys.size, height)
  }

  proof if height >= @levels.size {
    @none_above(height, low_point)
    @none_above(height, max(low_point, high_point))
  }

  if height >= @levels.size { return }

  keys = @levels[height]
  proof if is_on_course {
    node_splits(keys, height, @keys, is_low, low_point)
    node_splits(keys, height, @keys, is_not_high, high_point)
    lifted_keeps_order(min(low_point, high_point), max(low_point, high_point), height)
  }

  by_quarters = is_cheap and height <= 1
  low_node = node(keys, search.low)
  low = leading_count(low_node, by_quarters, is_low)
  prove if is_on_course { low == lifted(low_point, height) % fan_out }

  // While both edges are in one node, a single comparison often shows that they stay together.
  stay_together =
    search.low == search.high and (low == low_node.size or not is_not_high(low_node[low]))
  high = if stay_together {
    low
  } else {
    leading_count(node(keys, search.high), by_quarters, is_not_high)
  }

  prove if is_on_course and search.high == lifted(high_point, height + 1) {
    high == lifted(high_point, height) % fan_out
      or high == low
        and lifted(high_point, height) <= lifted(low_point, height)
        and search.low == search.high
  }

  prove if is_on_course and search.high > lifted(high_point, height + 1) { high == low } by {
    node_is_past(keys, height, @keys, is_not_high, high_point, search.high)
  }

  low_count = search.low * fan_out + low

  // The second would be less only if the order were inconsistent, or an edge had a NaN.
  search = Search { low: low_count, high: max(search.high * fan_out + high, low_count) }

  if 0 < height <= 2 {
    below = @levels[height - 1]
    for at in 0..node_size by 2 { below.prefetch(search.low * node_size + at) }
    if not stay_together {
      for at in 0..node_size by 2 { below.prefetch(search.high * node_size + at) }
    }
  }
}

inline fn node<K>(keys: [K], number: Size) -> [K] {
  keys[number * node_size..].first_items(node_size)
}

// Does what `partition_point` would, with no branch that depends on a comparison.
inline fn leading_count<K>(keys: [K], by_quarters: Bool, f: fn(K) -> Bool) -> Size {
  require keys.size <= node_size
  claim result <= keys.size
  claim if keys.is_partitioned(f) {
    every i, key in keys { f(key) == (i < result) }
  }

  // Comparing a key such as a Text reads memory that can't be prefetched. Three at a time, a search
  // waits for it twice and not four times.
  if by_quarters and keys.size == node_size {
    at = 4 * (Int(f(keys[3])) + Int(f(keys[7])) + Int(f(keys[11])))
    return at + Int(f(keys[at])) + Int(f(keys[at + 1])) + Int(f(keys[at + 2]))
  }

  var count = 0
  for bit in reverse 0..fan_bits {
    step = 1 << bit
    if count + step <= keys.size { count += step * Int(f(keys[count + step - 1])) }
  }

  count
}
