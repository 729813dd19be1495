part of nodes

pub proof fn node_has(start: Int, bits: Bits, rank: Int) {
  require is_node(start, bits), rank >= 0
  claim (node_of(rank, bits) == start) == (start <= rank < start + (1 << bits))
  claim if rank < start { node_of(rank, bits) + (1 << bits) <= start }
}

pub proof fn multiple_is_a_node(start: Int, bits: Bits, count: Int) {
  require is_node(start, bits), count >= 0
  claim is_node(start + (count << bits), bits)
}

pub proof fn nodes_nest(rank: Int, large: Bits, small: Bits) {
  require rank >= 0, small <= large
  decreases large
  claim node_of(rank, large) <= node_of(rank, small)
  claim node_of(rank, small) + (1 << small) <= node_of(rank, large) + (1 << large)

  if small < large {
    nodes_nest(rank, large - 1, small)
    halves_nest(rank, large)
  }
}

proof fn halves_nest(rank: Int, bits: Bits) {
  require rank >= 0, bits > 0
  claim node_of(rank, bits) <= node_of(rank, bits - 1)
  claim node_of(rank, bits - 1) + (1 << (bits - 1)) <= node_of(rank, bits) + (1 << bits)
}

// A node fills up in order, and never overflows.
pub proof fn crossings_are_in_order(ranks: [Int], bits: Bits, start: Int, first: Int, last: Int) {
  require is_shuffle(ranks), 0 <= start <= ranks.size, 0 <= first <= last <= ranks.size
  claim start <= crossing(ranks, bits, start, first) <= crossing(ranks, bits, start, last)
  claim crossing(ranks, bits, start, last) <= min(start + (1 << bits), ranks.size)
  claim crossing(ranks, bits, start, ranks.size) == min(start + (1 << bits), ranks.size)

  shuffle.all_under(ranks, start)
}

pub spec fn positions(ranks: [Int], bits: Bits) -> List<Int> {
  opaque

  claim result.size == ranks.size
  claim every at, position in result { position == position_of(ranks, bits, at) }

  range_list(0, ranks.size).map(at => position_of(ranks, bits, at))
}

proof fn position_is_in_node(ranks: [Int], bits: Bits, at: Int) {
  require is_shuffle(ranks), 0 <= at < ranks.size
  claim 0 <= position_of(ranks, bits, at) < ranks.size
  claim node_of(position_of(ranks, bits, at), bits) == node_of(ranks[at], bits)

  start = node_of(ranks[at], bits)
  crossings_are_in_order(ranks, bits, start, at, at + 1)
}

proof fn positions_differ(ranks: [Int], bits: Bits, earlier: Int, at: Int) {
  require is_shuffle(ranks), 0 <= earlier < at < ranks.size
  claim position_of(ranks, bits, earlier) != position_of(ranks, bits, at)

  position_is_in_node(ranks, bits, earlier)
  position_is_in_node(ranks, bits, at)
}

pub proof fn positions_are_a_shuffle(ranks: [Int], bits: Bits) {
  require is_shuffle(ranks)
  claim is_shuffle(positions(ranks, bits))

  all = positions(ranks, bits)
  prove every at in 0..all.size { 0 <= all[at] < all.size } by {
    position_is_in_node(ranks, bits, at)
  }

  prove every at in 0..all.size {
    every earlier in 0..at { all[earlier] != all[at] }
  } by {
    positions_differ(ranks, bits, earlier, at)
  }
}

// Each point has a position of its own, in its node.
pub proof fn point_is_dealt(ranks: [Int], bits: Bits, at: Int) {
  require is_shuffle(ranks), 0 <= at < ranks.size

  spec position = position_of(ranks, bits, at)
  claim 0 <= position < ranks.size and node_of(position, bits) == node_of(ranks[at], bits)
  claim source_of(ranks, bits, position) == at and dealt(ranks, bits)[position] == ranks[at]

  position_is_in_node(ranks, bits, at)
  positions_are_a_shuffle(ranks, bits)
}

// Each position gets a point.
pub proof fn position_is_filled(ranks: [Int], bits: Bits, position: Int) {
  require is_shuffle(ranks), 0 <= position < ranks.size

  spec at = source_of(ranks, bits, position)
  claim 0 <= at < ranks.size and position_of(ranks, bits, at) == position
  claim dealt(ranks, bits)[position] == ranks[at]
  claim node_of(ranks[at], bits) == node_of(position, bits)

  positions_are_a_shuffle(ranks, bits)
  shuffle.has_number(positions(ranks, bits), position)
  point_is_dealt(ranks, bits, at)
}

pub proof fn dealt_is_a_shuffle(ranks: [Int], bits: Bits) {
  require is_shuffle(ranks)
  claim is_shuffle(dealt(ranks, bits))

  layer = dealt(ranks, bits)

  prove every at in 0..layer.size {
    every earlier in 0..at { layer[earlier] != layer[at] }
  } by {
    position_is_filled(ranks, bits, at)
    position_is_filled(ranks, bits, earlier)
  }
}

// This is why cascading works: up to a crossing, a node has just its points from before `at`.
pub proof fn node_keeps_order(ranks: [Int], bits: Bits, start: Int, at: Int, limit: Int) {
  require is_shuffle(ranks), is_node(start, bits), start <= ranks.size, 0 <= at <= ranks.size
  require start <= limit <= start + (1 << bits)
  claim under(dealt(ranks, bits), crossing(ranks, bits, start, at), limit)
    == start + under(ranks, at, limit) - under(ranks, at, start)

  if at == 0 {
    earlier_nodes_are_under(ranks, bits, start, start, limit)
    return
  }

  node_keeps_order(ranks, bits, start, at - 1, limit)
  if node_of(ranks[at - 1], bits) == start { point_is_dealt(ranks, bits, at - 1) }
}

proof fn earlier_nodes_are_under(ranks: [Int], bits: Bits, start: Int, end: Int, limit: Int) {
  require is_shuffle(ranks), is_node(start, bits), 0 <= end <= start <= ranks.size, start <= limit
  claim under(dealt(ranks, bits), end, limit) == end

  if end > 0 {
    earlier_nodes_are_under(ranks, bits, start, end - 1, limit)
    position_is_filled(ranks, bits, end - 1)
  }
}

// A layer is the same whichever higher layer it's dealt from.
pub proof fn dealt_twice(ranks: [Int], large: Bits, small: Bits) {
  require is_shuffle(ranks), small <= large
  claim dealt(dealt(ranks, large), small) == dealt(ranks, small)

  dealt_is_a_shuffle(ranks, large)
  prove every position in 0..ranks.size {
    dealt(dealt(ranks, large), small)[position] == dealt(ranks, small)[position]
  } by {
    position_is_filled(ranks, small, position)
    at = source_of(ranks, small, position)
    point_is_dealt(ranks, large, at)
    same_position(ranks, large, small, at)
    point_is_dealt(dealt(ranks, large), small, position_of(ranks, large, at))
  }
}

pub proof fn is_before_crossing(ranks: [Int], bits: Bits, at: Int, edge: Int) {
  require is_shuffle(ranks), 0 <= at < ranks.size, 0 <= edge <= ranks.size

  spec start = node_of(ranks[at], bits)
  claim (position_of(ranks, bits, at) < crossing(ranks, bits, start, edge)) == (at < edge)
}

pub proof fn stays_in_node(ranks: [Int], large: Bits, small: Bits, at: Int) {
  require is_shuffle(ranks), small <= large, 0 <= at < ranks.size

  spec position = position_of(ranks, small, at)
  claim 0 <= position < ranks.size and node_of(position, large) == node_of(ranks[at], large)

  position_is_in_node(ranks, small, at)
  nodes_nest(ranks[at], large, small)
}

pub proof fn same_position(ranks: [Int], large: Bits, small: Bits, at: Int) {
  require is_shuffle(ranks), small <= large, 0 <= at < ranks.size
  claim position_of(dealt(ranks, large), small, position_of(ranks, large, at))
    == position_of(ranks, small, at)

  (outer, inner) = (node_of(ranks[at], large), node_of(ranks[at], small))
  point_is_dealt(ranks, large, at)
  nodes_nest(ranks[at], large, small)
  node_keeps_order(ranks, large, outer, at, inner)
  node_keeps_order(ranks, large, outer, at, inner + (1 << small))
}

pub proof fn root_is_as_given(ranks: [Int], bits: Bits) {
  require is_shuffle(ranks), ranks.size <= 1 << bits
  claim dealt(ranks, bits) == ranks
}

pub proof fn fills_one_position(ranks: [Int], bits: Bits, at: Int) {
  require is_shuffle(ranks), 0 <= at < ranks.size
  claim every position, rank in dealt(ranks, bits) {
    is_here = position == position_of(ranks, bits, at)
    (source_of(ranks, bits, position) == at) == is_here and (not is_here or rank == ranks[at])
  } by {
    point_is_dealt(ranks, bits, at)
    position_is_filled(ranks, bits, position)
  }
}
