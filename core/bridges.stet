// The bridges of fractional cascading, which lead from a position in one layer to the next layer.
//
// A textbook's tree stores two pointers with each entry. Both follow from how many of the earlier
// entries go to a right child, and this finds that in constant time from two bits an entry, so far
// more of a large tree stays in the cache.

const block_size = 32

// Bit i of `rights` is set if the block's entry i goes right.
type Block { rights: u32, earlier_rights: u32 }

pub type Bridges { blocks: List<Block> }

// An entry goes right if its rank has the given bit set.
pub simd fn Bridges.new(ranks: [u32], bit: Int) -> Bridges {
  require 0 <= bit < 32

  var blocks = List<Block>(), earlier_rights = 0

  // The position just past the last entry needs a block too.
  for start in 0..=ranks.size by block_size {
    var rights = u32(0)
    for offset, rank in ranks[start..].first_items(block_size) {
      rights |= ((rank >> bit) & 1) << offset
    }

    blocks.push(Block { rights, earlier_rights: u32(earlier_rights) })
    earlier_rights += rights.count_ones()
  }

  Bridges { blocks }
}

// Counts the entries before a position that go right.
pub inline fn Bridges.rights_before(self, position: Size) -> Size {
  block = @blocks[position / block_size]
  earlier_in_block = (u32(1) << (position % block_size)) - 1
  Int(block.earlier_rights) + (block.rights & earlier_in_block).count_ones()
}
