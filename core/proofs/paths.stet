// Shows that a query's span of y is carried down to each node that it visits.
part of layers

// How many of the points in a span of y have an x rank below this one.
spec fn Layers.left_of(self, rank: Int, y: Span) -> Int {
  under(@x_by_y, y.end, rank) - under(@x_by_y, y.start, rank)
}

// How many of the entries from `start` up to `end` have these digits.
spec fn Layer.matching(self, start: Int, end: Int, digits: Span) -> Int {
  under(@digits, end, digits.end)
    - under(@digits, end, digits.start)
    - (under(@digits, start, digits.end) - under(@digits, start, digits.start))
}

// The node's entries are its points that are in this span of y.
spec fn Node.is_cut_to(self, x_by_y: [Int], bits: Bits, y: Span) -> Bool {
  (start, end) = (crossing(x_by_y, bits, @start, y.start), crossing(x_by_y, bits, @start, y.end))
  is_node(@start, bits)
    and @start < x_by_y.size
    and y.end <= x_by_y.size
    and if @entries.is_empty() {
      start == end
    } else {
      @entries.start == start and @entries.end == end
    }
}

spec fn Layers.has_node(self, depth: Int, node: Node, y: Span) -> Bool {
  opaque

  claim if result {
    @is_built() and 0 <= depth < @layers.size and y.end <= @x_by_y.size
  }

  @is_built() and 0 <= depth < @layers.size and node.is_cut_to(@x_by_y, @layers[depth].node_bits, y)
}

spec fn Layers.is_on_path(self, depth: Int, node: Node, rank: Int, y: Span) -> Bool {
  @has_node(depth, node, y)
    and node.start <= rank < min(node.start + (1 << @layers[depth].node_bits), @x_by_y.size)
}

// What `child` works out from the bridges, in terms of the digits alone.
spec fn Layer.is_crossing(self, node: Node, digit: Int, child: Node) -> Bool {
  (start, end) = (node.entries.start, node.entries.end)
  if child.start != node.start + (digit << @child_bits) { return false }
  if start == end { return child.entries.is_empty() }
  if not @bridges.is_for(@digits, @bridges.child_count()) or digit >= @bridges.child_count() {
    return true
  }

  offset = child.start - (node.start >> @node_bits << @child_bits)
  child.entries.start == offset + under(@digits, start, digit + 1) - under(@digits, start, digit)
    and child.entries.end == offset + under(@digits, end, digit + 1) - under(@digits, end, digit)
}

spec fn Layer.counts_left(self, node: Node, digit: Int, left: Int) -> Bool {
  not @bridges.is_for(@digits, @bridges.child_count())
    or digit >= @bridges.child_count()
    or left == under(@digits, node.entries.end, digit) - under(@digits, node.entries.start, digit)
}

proof fn Layers.layer_is_built(self, depth: Int) {
  require @is_built(), 0 <= depth < @layers.size

  spec layer = @layers[depth]
  claim 1 <= @leaf_bits() <= 8 and layer.node_bits == layer.child_bits + @leaf_bits()
  claim layer.has_digits_of(dealt(@x_by_y, layer.node_bits))
  claim layer.has_places_of(dealt(@x_by_y, layer.node_bits), @leaf_bits())
  claim if depth + 1 == @layers.size {
    layer.child_bits == 0 and layer.places.is_empty()
  } else {
    layer.child_bits == @layers[depth + 1].node_bits and layer.has_bridges(@x_by_y.size)
  }
}

proof fn child_is_before(rank: Int, node_bits: Bits, child_bits: Bits, digit: Int) {
  require rank >= 0, digit >= 0
  claim (child_of(rank, node_bits, child_bits) < digit)
    == (rank < node_of(rank, node_bits) + (digit << child_bits))
}

// Within a node, counting digits is counting ranks.
proof fn Layer.digits_follow_ranks(self, x_by_y: [Int], start: Int, end: Int, digit: Int) {
  require is_shuffle(x_by_y), @has_digits_of(dealt(x_by_y, @node_bits)), digit >= 0
  require is_node(start, @node_bits), start <= end <= min(start + (1 << @node_bits), x_by_y.size)

  spec ranks = dealt(x_by_y, @node_bits)
  spec limit = start + (digit << @child_bits)
  claim under(@digits, end, digit) - under(@digits, start, digit)
    == under(ranks, end, limit) - under(ranks, start, limit)

  if end == start { return }
  @digits_follow_ranks(x_by_y, start, end - 1, digit)
  nodes.position_is_filled(x_by_y, @node_bits, end - 1)
  nodes.node_has(start, @node_bits, end - 1)
}

proof fn Layer.digits_at_crossing(self, x_by_y: [Int], start: Int, at: Int, digit: Int) {
  require is_shuffle(x_by_y), @has_digits_of(dealt(x_by_y, @node_bits))
  require is_node(start, @node_bits), start <= x_by_y.size, 0 <= at <= x_by_y.size
  require digit >= 0, digit << @child_bits <= 1 << @node_bits
  claim under(@digits, crossing(x_by_y, @node_bits, start, at), digit)
      - under(@digits, start, digit)
    == under(x_by_y, at, start + (digit << @child_bits)) - under(x_by_y, at, start)

  nodes.crossings_are_in_order(x_by_y, @node_bits, start, 0, at)
  @digits_follow_ranks(x_by_y, start, crossing(x_by_y, @node_bits, start, at), digit)
  nodes.node_keeps_order(x_by_y, @node_bits, start, at, start + (digit << @child_bits))
  nodes.node_keeps_order(x_by_y, @node_bits, start, 0, start + (digit << @child_bits))
}

// Each digit has an equal share of the points of the first `count` nodes.
proof fn Layer.full_nodes_are_even(self, x_by_y: [Int], count: Int, digit: Int) {
  require is_shuffle(x_by_y), @has_digits_of(dealt(x_by_y, @node_bits))
  require count >= 0, count << @node_bits <= x_by_y.size
  require digit >= 0, (digit + 1) << @child_bits <= 1 << @node_bits

  spec end = count << @node_bits
  claim under(@digits, end, digit + 1) - under(@digits, end, digit) == count << @child_bits

  if count == 0 { return }
  start = (count - 1) << @node_bits
  @full_nodes_are_even(x_by_y, count - 1, digit)
  @full_node_has(x_by_y, start, end, digit)
}

proof fn Layer.full_node_has(self, x_by_y: [Int], start: Int, end: Int, digit: Int) {
  require is_shuffle(x_by_y), @has_digits_of(dealt(x_by_y, @node_bits))
  require is_node(start, @node_bits), end == start + (1 << @node_bits), end <= x_by_y.size
  require digit >= 0, digit << @child_bits <= 1 << @node_bits
  claim under(@digits, end, digit) - under(@digits, start, digit) == digit << @child_bits

  nodes.crossings_are_in_order(x_by_y, @node_bits, start, 0, 0)
  @digits_at_crossing(x_by_y, start, x_by_y.size, digit)
  shuffle.all_under(x_by_y, start)
}

// A node's entries with a smaller digit are the points in y that go to its earlier children.
proof fn Layers.entries_are_points(self, depth: Int, node: Node, y: Span, digit: Int) {
  require @has_node(depth, node, y)

  spec layer = @layers[depth]

  require digit >= 0, digit << layer.child_bits <= 1 << layer.node_bits

  claim under(layer.digits, node.entries.end, digit)
      - under(layer.digits, node.entries.start, digit)
    == @left_of(node.start + (digit << layer.child_bits), y) - @left_of(node.start, y)

  layer.digits_at_crossing(@x_by_y, node.start, y.start, digit)
  layer.digits_at_crossing(@x_by_y, node.start, y.end, digit)
}

proof fn Layer.bridge_is_a_crossing(self, x_by_y: [Int], start: Int, at: Int, digit: Int) {
  require is_shuffle(x_by_y), @has_digits_of(dealt(x_by_y, @node_bits))
  require is_node(start, @node_bits), start <= x_by_y.size, 0 <= at <= x_by_y.size
  require digit >= 0, (digit + 1) << @child_bits <= 1 << @node_bits

  spec position = crossing(x_by_y, @node_bits, start, at)
  spec child = start + (digit << @child_bits)
  claim crossing(x_by_y, @child_bits, child, at)
    == child
      - (start >> @node_bits << @child_bits)
      + under(@digits, position, digit + 1)
      - under(@digits, position, digit)

  @full_nodes_are_even(x_by_y, start >> @node_bits, digit)
  @digits_at_crossing(x_by_y, start, at, digit)
  @digits_at_crossing(x_by_y, start, at, digit + 1)
}

proof fn children_fill_node(node_bits: Bits, child_bits: Bits, digit: Int) {
  require child_bits <= node_bits, digit >= 0

  spec count = 1 << (node_bits - child_bits)
  claim count << child_bits == 1 << node_bits
  claim (digit < count) == (digit << child_bits < 1 << node_bits)
  claim (digit < count) == ((digit + 1) << child_bits <= 1 << node_bits)
}

proof fn Layers.child_is_a_node(
  self,
  depth: Int,
  node: Node,
  y: Span,
  digit: Int,
  child: Node,
  left: Int,
) {
  require @has_node(depth, node, y), depth + 1 < @layers.size, digit >= 0
  require @layers[depth].is_crossing(node, digit, child)
  require child.start < min(node.start + (1 << @layers[depth].node_bits), @x_by_y.size)
  claim @has_node(depth + 1, child, y)
  claim if @layers[depth].counts_left(node, digit, left) {
    left == @left_of(child.start, y) - @left_of(node.start, y)
  }

  layer = @layers[depth]
  @layer_is_built(depth)
  children_fill_node(layer.node_bits, layer.child_bits, digit)
  prove digit < layer.bridges.child_count()
  @entries_are_points(depth, node, y, digit)
  nodes.nodes_nest(node.start, layer.node_bits, layer.child_bits)
  nodes.multiple_is_a_node(node.start, layer.child_bits, digit)
  layer.bridge_is_a_crossing(@x_by_y, node.start, y.start, digit)
  layer.bridge_is_a_crossing(@x_by_y, node.start, y.end, digit)
}

proof fn Layers.query_starts(self, x: Span, y: Span) {
  require @can_answer(x, y)
  claim @x_by_y.size <= 1 << @layers[0].node_bits
  claim if not x.is_empty() { @has_node(0, Node { start: 0, entries: y }, y) }
  claim @x_by_y[y.start..y.end].count(rank => x.has(rank))
    == @left_of(x.end, y) - @left_of(x.start, y)
}

proof fn Layers.path_goes_on(
  self,
  depth: Int,
  node: Node,
  rank: Int,
  y: Span,
  child: Node,
  left: Int,
) {
  require @is_on_path(depth, node, rank, y), depth + 1 < @layers.size

  spec layer = @layers[depth]
  spec digit = child_of(rank, layer.node_bits, layer.child_bits)

  require layer.is_crossing(node, digit, child), layer.counts_left(node, digit, left)

  claim @is_on_path(depth + 1, child, rank, y)
  claim left == @left_of(child.start, y) - @left_of(node.start, y)

  nodes.node_has(node.start, layer.node_bits, rank)
  @child_is_a_node(depth, node, y, digit, child, left)
}

proof fn Layers.path_ends(self, leaf: Node, rank: Int, y: Span, edge: Size) {
  require @is_on_path(@layers.size - 1, leaf, rank, y), rank <= edge <= rank + 1

  spec digits = Span { start: 0, end: edge - leaf.start }
  claim @layers[@layers.size - 1].matching(leaf.entries.start, leaf.entries.end, digits)
    == @left_of(edge, y) - @left_of(leaf.start, y)

  @layer_is_built(@layers.size - 1)
  @entries_are_points(@layers.size - 1, leaf, y, edge - leaf.start)
}

// Where a line starts, or the nearest end of the entries.
spec fn edge_of_line(entries: Span, line: Int) -> Int {
  max(entries.start, min(line * line_size, entries.end))
}

spec fn Layer.is_mask_of(self, entries: Span, digits: Span, line: Size, mask: u64) -> Bool {
  start = line * line_size
  start + line_size <= @digits.size and every k in 0..line_size {
    has_bit(mask, k)
      == (entries.start <= start + k < entries.end and digits.has(@digits[start + k]))
  }
}

proof fn Layer.matches_are_counted(self, entries: Span, digits: Span, line: Size, mask: u64) {
  require @is_mask_of(entries, digits, line, mask)
  require entries.start < (line + 1) * line_size, line * line_size <= entries.end

  spec first = edge_of_line(entries, line)
  spec last = edge_of_line(entries, line + 1)
  claim mask.count_ones() == @matching(first, last, digits)

  start = line * line_size
  counting.ones_are_counted(mask)
  bridges.mask_counts(
    @digits,
    start,
    mask,
    first - start,
    last - start,
    digits.start,
    digits.end,
    line_size,
  )
}
