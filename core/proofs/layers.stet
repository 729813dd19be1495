part of layers

// Which child of its node a rank is in.
spec fn child_of(rank: Int, node_bits: Bits, child_bits: Bits) -> Int {
  opaque

  (rank - node_of(rank, node_bits)) >> child_bits
}

proof fn digit_is_masked(rank: Size, node_bits: Bits, child_bits: Bits) {
  claim child_of(rank, node_bits, child_bits) == (rank & ((1 << node_bits) - 1)) >> child_bits

  mask_is_offset(rank, node_bits)
  unfold child_of(rank, node_bits, child_bits)
}

proof fn mask_is_offset(rank: Size, bits: Bits) {
  claim rank & ((1 << bits) - 1) == rank - node_of(rank, bits)

  nodes.starts_a_node(rank, bits)
  cases bits
}

spec fn Layer.has_digits_of(self, ranks: [Int]) -> Bool {
  @digits.size > ranks.size
    and @digits.size % (2 * line_size) == 0
    and every at, rank in ranks { @digits[at] == child_of(rank, @node_bits, @child_bits) }
}

// The entry at this index has the lowest `width` bytes of a place.
spec fn is_packed(places: [u8], width: Int, at: Int, place: Int) -> Bool {
  opaque

  start = at * width
  0 <= start <= places.size - 4
    and (width < 1 or places[start] == place % 256)
    and (width < 2 or places[start + 1] == place / 0x100 % 256)
    and (width < 3 or places[start + 2] == place / 0x1_0000 % 256)
    and (width < 4 or places[start + 3] == place / 0x100_0000 % 256)
}

proof fn is_stored(places: [u8], width: Int, at: Int, place: u32) {
  require 0 <= at * width <= places.size - 4, places.load_le32(at * width) == place
  claim is_packed(places, width, at, place)

  unfold is_packed(places, width, at, place)
}

proof fn stays_packed(earlier: [u8], places: [u8], width: Int, end: Int, at: Int, place: Int) {
  require 0 <= at < end, 0 <= width <= 4, is_packed(earlier, width, at, place)
  require places.size == earlier.size,
    every i, byte in places { i >= end * width or byte == earlier[i] }
  claim is_packed(places, width, at, place)

  unfold is_packed(places, width, at, place)
  unfold is_packed(earlier, width, at, place)
  cases width
}
