part of layers

// Which child of its node a rank is in.
spec fn child_of(rank: Int, node_bits: Bits, child_bits: Bits) -> Int {
  opaque

  (rank - node_of(rank, node_bits)) >> child_bits
}

proof fn mask_is_offset(rank: Size, bits: Bits) {
  claim rank & ((1 << bits) - 1) == rank - node_of(rank, bits)
}

spec fn Layer.has_digits_of(self, ranks: [Int]) -> Bool {
  @digits.size > ranks.size
    and @digits.size % (2 * line_size) == 0
    and every at, rank in ranks { @digits[at] == child_of(rank, @node_bits, @child_bits) }
}

// The entry at this index has the lowest `width` bytes of a place.
spec fn is_packed(places: [u8], width: Int, at: Int, place: Int) -> Bool {
  opaque

  start = at * width
  0 <= start <= places.size - 4
    and (width < 1 or places[start] == place % 256)
    and (width < 2 or places[start + 1] == place / 0x100 % 256)
    and (width < 3 or places[start + 2] == place / 0x1_0000 % 256)
    and (width < 4 or places[start + 3] == place / 0x100_0000 % 256)
}

spec fn Layer.has_places_of(self, ranks: [Int], leaf_bits: Bits) -> Bool {
  @places.is_empty() or every at in 0..ranks.size {
    is_packed(@places, @node_bits.ceil_div(8), at, position_of(ranks, leaf_bits, at))
  }
}

spec fn Layer.has_bridges(self, size: Int) -> Bool {
  @node_bits >= @child_bits
    and @bridges.is_for(@digits, @bridges.child_count())
    and (@bridges.child_count() == 1 << (@node_bits - @child_bits)
      or @bridges.child_count() << @child_bits >= size)
}

// It's the layer at this height of a tree over these points.
spec fn Layer.is_for(self, x_by_y: [Int], height: Int, digit_bits: Bits) -> Bool {
  opaque

  claim if result {
    @child_bits == height * digit_bits and @node_bits == @child_bits + digit_bits
  }

  1 <= digit_bits <= 8
    and @child_bits == height * digit_bits
    and @node_bits == @child_bits + digit_bits
    and @has_digits_of(dealt(x_by_y, @node_bits))
    and @has_places_of(dealt(x_by_y, @node_bits), digit_bits)
    and if height == 0 { @places.is_empty() } else { @has_bridges(x_by_y.size) }
}

spec fn Layers.leaf_bits(self) -> Bits {
  if @layers.is_empty() { 0 } else { @layers[@layers.size - 1].node_bits }
}

// These are the ranks of the layer at this height, unless its nodes are too large to be built.
spec fn are_ranks_at(ranks: [Int], x_by_y: [Int], height: Int, digit_bits: Int) -> Bool {
  bits = height * digit_bits + digit_bits
  not (0 <= bits <= 32) or ranks == dealt(x_by_y, bits)
}

proof fn root_is_big_enough(x_by_y: [u32], size: Size, digit_bits: DigitBits, height: Int) {
  require size == x_by_y.size,
    height == max(max(size - 1, 0).bit_width().ceil_div(digit_bits) - 1, 0)

  spec bits = height * digit_bits + digit_bits
  claim size <= 1 << bits
  claim if is_shuffle(x_by_y) { are_ranks_at(x_by_y, x_by_y, height, digit_bits) }

  if is_shuffle(x_by_y) and bits <= 32 { nodes.root_is_as_given(x_by_y, bits) }
}

proof fn Layer.branches_are_built(
  self,
  ranks: [Int],
  x_by_y: [Int],
  height: Int,
  digit_bits: DigitBits,
) {
  require is_shuffle(x_by_y), height > 0, are_ranks_at(ranks, x_by_y, height, digit_bits)
  require @child_bits == height * digit_bits, @node_bits == @child_bits + digit_bits
  require @has_digits_of(ranks), @has_places_of(ranks, digit_bits), @has_bridges(ranks.size)
  claim @is_for(x_by_y, height, digit_bits)
  claim is_shuffle(ranks) and dealt(ranks, @child_bits) == dealt(x_by_y, @child_bits)

  nodes.dealt_is_a_shuffle(x_by_y, @node_bits)
  nodes.dealt_twice(x_by_y, @node_bits, @child_bits)
}

proof fn Layer.leaves_are_built(
  self,
  ranks: [Int],
  x_by_y: [Int],
  height: Int,
  digit_bits: DigitBits,
) {
  require is_shuffle(x_by_y), 0 <= height <= 1, are_ranks_at(ranks, x_by_y, height, digit_bits)
  require @child_bits == 0, @node_bits == digit_bits, @places.is_empty()
  require not is_shuffle(ranks) or @has_digits_of(dealt(ranks, digit_bits))
  claim @is_for(x_by_y, 0, digit_bits)

  nodes.dealt_is_a_shuffle(x_by_y, height * digit_bits + digit_bits)
  nodes.dealt_twice(x_by_y, height * digit_bits + digit_bits, digit_bits)
}

proof fn Layer.leaf_has_rank(self, x_by_y: [Int], place: Size) {
  require is_shuffle(x_by_y), @is_for(x_by_y, 0, @node_bits), place < x_by_y.size

  spec ranks = dealt(x_by_y, @node_bits)
  claim place < @digits.size
    and ranks[place] == (place >> @node_bits << @node_bits) + @digits[place]
  claim every earlier in 0..place { ranks[earlier] != ranks[place] }

  nodes.position_is_filled(x_by_y, @node_bits, place)
  nodes.dealt_is_a_shuffle(x_by_y, @node_bits)
}

spec fn Layers.has_y_by_place(self) -> Bool {
  opaque

  @y_by_place.size == @x_by_y.size and every place, rank in @y_by_place { rank == @y_at(place) }
}

proof fn Layers.y_follows_places(self, y_by_x: [u32], places: [u32]) {
  require is_shuffle(@x_by_y), is_shuffle(y_by_x), @has_places(places)
  require y_by_x.size == @x_by_y.size == @y_by_place.size, every x, y in y_by_x { @x_by_y[y] == x }
  require not is_shuffle(places)
    or every x, place in places { @y_by_place.get(place) == y_by_x.get(x) }
  claim @has_y_by_place()

  shuffle.inverse_is_a_shuffle(@leaf_ranks(), places)
}

pub proof fn Layers.places_are_a_shuffle(self, places: [u32]) {
  require @is_built(), @has_places(places)
  claim is_shuffle(places)

  shuffle.inverse_is_a_shuffle(@leaf_ranks(), places)
}

// Scanning the points in order of y finds as many as scanning them by place.
pub proof fn Layers.scan_by_place(self, x: Span, y: Span) {
  require @can_answer(x, y)
  claim @x_by_y[y.start..y.end].count(rank => x.has(rank))
    == range_list(0, @x_by_y.size).count(place => @selects(place, x, y))

  places = nodes.positions(@x_by_y, @leaf_bits())
  nodes.positions_are_a_shuffle(@x_by_y, @leaf_bits())
  prove every at, place in places { @selects(place, x, y) == (y.has(at) and x.has(@x_by_y[at])) }

  shuffle.counts_each_index(places, place => @selects(place, x, y))
  counting.same_answers(
    @x_by_y[y.start..y.end],
    rank => x.has(rank),
    places[y.start..y.end],
    place => @selects(place, x, y),
  )

  prove places == places[..y.start] + places[y.start..y.end] + places[y.end..]
}

pub proof fn Layers.place_has_point(self, place: Int) {
  require @is_built(), 0 <= place < @x_by_y.size
  claim 0 <= @y_at(place) < @x_by_y.size and @x_at(place) == @x_by_y[@y_at(place)]
  claim 0 <= @x_at(place) < @x_by_y.size
}
