// Deals points out to the nodes of a layer. A node has 2^`bits` neighboring x ranks, and the same
// numbers as its positions. It gets its points in the order that they come.
part proofs/nodes

import ./counting { under }
import ./shuffle { index_of, is_shuffle }

// A number of bits in a rank.
pub type Bits = Int where 0 <= it <= 32

// Where the node that has this rank or position starts.
pub spec fn node_of(rank: Int, bits: Bits) -> Int {
  opaque

  claim if rank >= 0 { 0 <= result <= rank < result + (1 << bits) }

  rank >> bits << bits
}

pub spec fn is_node(start: Int, bits: Bits) -> Bool { start >= 0 and node_of(start, bits) == start }

// How far the node at `start` has been filled, once the points before `at` are dealt out.
pub spec fn crossing(ranks: [Int], bits: Bits, start: Int, at: Int) -> Int {
  start + under(ranks, at, start + (1 << bits)) - under(ranks, at, start)
}

// The position that a point is dealt to.
pub spec fn position_of(ranks: [Int], bits: Bits, at: Int) -> Int {
  opaque

  if 0 <= at < ranks.size { crossing(ranks, bits, node_of(ranks[at], bits), at) } else { 0 }
}

// The point that's dealt to a position.
pub spec fn source_of(ranks: [Int], bits: Bits, position: Int) -> Int {
  opaque

  index_of(positions(ranks, bits), position)
}

// The rank at each position of the layer.
pub spec fn dealt(ranks: [Int], bits: Bits) -> List<Int> {
  opaque

  claim result.size == ranks.size

  range_list(0, ranks.size).map(position => ranks.get(source_of(ranks, bits, position)) else 0)
}

// It has the next position of each node.
pub type Dealer { next: List<Size> }

pub spec fn Dealer.has_dealt(self, ranks: [Int], bits: Bits, at: Int) -> Bool {
  @next.size == ranks.size.ceil_div(1 << bits)
    and every node, position in @next { position == crossing(ranks, bits, node << bits, at) }
}

pub inline fn Dealer.new(ranks: [u32], bits: Bits) -> Dealer {
  claim result.has_dealt(ranks, bits, 0)

  Dealer { next: List.filled_by(ranks.size.ceil_div(1 << bits), node => node << bits) }
}

// Returns a point's position. They must be dealt in order.
pub inline fn Dealer.deal(edit self, ranks: [u32], bits: Bits, at: Size) -> Size {
  claim if (old self).has_dealt(ranks, bits, at) {
    @has_dealt(ranks, bits, at + 1) and result == position_of(ranks, bits, at)
  }

  node = Int(ranks[at]) >> bits
  position = @next[node]
  @next[node] += 1

  position
}
