// Shows that the runs which a listing finds have each point of its rectangle once.
part of layers

// The point at this place is in y, and in one of a node's children from `first` up to `last`.
spec fn Layers.is_in_children(
  self,
  depth: Int,
  node: Node,
  first: Int,
  last: Int,
  y: Span,
  place: Int,
) -> Bool {
  if not (0 <= depth < @layers.size) { return false }

  bits = @layers[depth].child_bits
  y.has(@y_at(place)) and first << bits <= @x_at(place) - node.start < last << bits
}

spec fn Layers.has_queued(
  self,
  earlier: Queue,
  queue: Queue,
  depth: Int,
  node: Node,
  first: Int,
  last: Int,
  y: Span,
) -> Bool {
  @can_read_all(queue) and every place: Size {
    @times_found(queue, place)
      == @times_found(earlier, place) + Int(@is_in_children(depth, node, first, last, y, place))
  }
}

spec fn Layers.has_children(self, depth: Int, node: Node, digits: Span) -> Bool {
  if not (0 <= depth < @layers.size) { return false }

  layer = @layers[depth]
  digits.is_empty()
    or digits.end << layer.child_bits <= min(1 << layer.node_bits, @x_by_y.size - node.start)
}

spec fn Layers.has_real_digits(self, run: Run) -> Bool {
  if run.depth >= @layers.size { return false }

  layer = @layers[run.depth]
  run.digits.is_empty() or run.digits.end << layer.child_bits <= 1 << layer.node_bits
}

proof fn Layers.node_has_point(self, depth: Int, node: Node, y: Span, at: Int) {
  require @has_node(depth, node, y), 0 <= at < @x_by_y.size

  spec bits = @layers[depth].node_bits
  claim node.entries.has(position_of(@x_by_y, bits, at))
    == (y.has(at) and node.start <= @x_by_y[at] < node.start + (1 << bits))

  nodes.point_is_dealt(@x_by_y, bits, at)
  nodes.crossings_are_in_order(@x_by_y, bits, node.start, y.start, y.end)
  if node_of(@x_by_y[at], bits) == node.start {
    nodes.is_before_crossing(@x_by_y, bits, at, y.start)
    nodes.is_before_crossing(@x_by_y, bits, at, y.end)
  }
}

proof fn Layers.empty_node_has_none(self, depth: Int, node: Node, y: Span) {
  require @has_node(depth, node, y)
  claim every place: Size {
    not (node.entries.is_empty()
      and y.has(@y_at(place))
      and node.start <= @x_at(place) < @node_end(depth, node))
  } by {
    if place < @x_by_y.size { @node_has_point(depth, node, y, @y_at(place)) }
  }
}

proof fn Layers.run_has_point(self, node: Node, run: Run, y: Span, place: Size) {
  require @has_node(run.depth, node, y), run.entries == node.entries, @has_real_digits(run)
  claim @run_has(run, place)
    == @is_in_children(run.depth, node, run.digits.start, run.digits.end, y, place)

  if place >= @x_by_y.size { return }

  (layer, rank, at) = (@layers[run.depth], @x_at(place), @y_at(place))
  prove layer.has_digits_of(dealt(@x_by_y, layer.node_bits))
  nodes.position_is_filled(@x_by_y, @leaf_bits(), place)
  nodes.point_is_dealt(@x_by_y, layer.node_bits, at)
  nodes.node_has(node.start, layer.node_bits, rank)
  @node_has_point(run.depth, node, y, at)
  child_is_before(rank, layer.node_bits, layer.child_bits, run.digits.start)
  child_is_before(rank, layer.node_bits, layer.child_bits, run.digits.end)
}

proof fn Layers.run_of_node(self, node: Node, run: Run, y: Span) {
  require @has_node(run.depth, node, y), run.entries == node.entries, @has_real_digits(run)
  require run.depth + 1 == @layers.size or not @layers[run.depth].places.is_empty()
  claim run.entries.is_empty() or @can_read(run)
  claim every place: Size {
    @run_has(run, place)
      == @is_in_children(run.depth, node, run.digits.start, run.digits.end, y, place)
  } by {
    @run_has_point(node, run, y, place)
  }

  bits = @layers[run.depth].node_bits
  nodes.crossings_are_in_order(@x_by_y, bits, node.start, y.start, y.end)
}

proof fn Layers.run_of_child(
  self,
  depth: Int,
  node: Node,
  inner: Span,
  digit: Int,
  child: Node,
  run: Run,
  y: Span,
) {
  require @has_node(depth, node, y), @has_children(depth, node, inner), inner.has(digit)

  spec layer = @layers[depth]

  require layer.is_crossing(node, digit, child), run.depth == depth + 1 < @layers.size
  require run.entries == child.entries, layer.child_bits <= layer.node_bits
  require run.digits.start == 0, run.digits.end == 1 << (layer.node_bits - layer.child_bits)

  claim run.entries.is_empty() or @can_read(run)
  claim every place: Size {
    @run_has(run, place) == @is_in_children(depth, node, digit, digit + 1, y, place)
  }

  next = @layers[depth + 1]
  @child_is_a_node(depth, node, y, digit, child, 0)
  prove depth + 2 == @layers.size or not next.places.is_empty() by { unfold @is_built() }
  prove run.digits.end << next.child_bits == 1 << layer.child_bits by {
    children_fill_node(next.node_bits, next.child_bits, 0)
  }

  @run_of_node(child, run, y)
}

// These are the digits of the node's children that are wholly inside x.
spec fn Layer.is_inner(self, node: Node, x: Span, inner: Span) -> Bool {
  (low, high) = (max(x.start - node.start, 0), min(x.end - node.start, 1 << @node_bits))
  (start, end) = (inner.start << @child_bits, inner.end << @child_bits)
  low <= start < low + (1 << @child_bits)
    and high < end + (1 << @child_bits)
    and (inner.is_empty() or end <= high)
}

// Each child that's only partly inside x has replaced one of the sides.
spec fn Layer.has_sides(
  self,
  node: Node,
  x: Span,
  inner: Span,
  earlier: [Node; 2],
  sides: [Node; 2],
) -> Bool {
  (low, high) = (max(x.start - node.start, 0), min(x.end - node.start, 1 << @node_bits))
  has_left = if low < inner.start << @child_bits {
    @is_crossing(node, inner.start - 1, sides[0])
  } else {
    sides[0] == earlier[0]
  }

  has_right = if high > inner.end << @child_bits {
    @is_crossing(node, inner.end, sides[1])
  } else {
    sides[1] == earlier[1]
  }

  has_left and has_right
}

spec fn Layers.node_end(self, depth: Int, node: Node) -> Int {
  node.start + if 0 <= depth < @layers.size { 1 << @layers[depth].node_bits } else { 0 }
}

// 1 if the point at this place is left for this node to find, and otherwise 0.
spec fn Layers.owes(self, depth: Int, node: Node, place: Int) -> Int {
  Int(not node.entries.is_empty() and node.start <= @x_at(place) < @node_end(depth, node))
}

spec fn Layers.is_side(self, depth: Int, node: Node, x: Span, y: Span) -> Bool {
  node.entries.is_empty()
    or (@has_node(depth, node, y) and node.start < x.end and x.start < @node_end(depth, node))
}

spec fn Layers.are_sides(self, depth: Int, sides: [Node; 2], x: Span, y: Span) -> Bool {
  (left, right) = (sides[0], sides[1])
  @is_side(depth, left, x, y)
    and @is_side(depth, right, x, y)
    and (right.entries.is_empty() or x.start <= right.start)
    and (right.entries.is_empty() or left.entries.is_empty() or @node_end(depth, left) <= x.end)
}

// Each point of the rectangle has either been found once, or is in one of the sides.
spec fn Layers.has_walked(
  self,
  depth: Int,
  sides: [Node; 2],
  queue: Queue,
  x: Span,
  y: Span,
) -> Bool {
  @can_read_all(queue) and @are_sides(depth, sides, x, y) and every place: Size {
    owed = @owes(depth, sides[0], place) + @owes(depth, sides[1], place)
    @times_found(queue, place) == if @selects(place, x, y) { 1 - owed } else { 0 }
  }
}

// The same, when the first `done` of a layer's sides have been split.
spec fn Layers.is_splitting(
  self,
  depth: Int,
  parents: [Node; 2],
  done: Int,
  sides: [Node; 2],
  queue: Queue,
  x: Span,
  y: Span,
) -> Bool {
  (left, right) = (sides[0], sides[1])
  is_right_free =
    right.entries.is_empty() and (left.entries.is_empty() or @node_end(depth + 1, left) <= x.end)
  @can_read_all(queue)
    and @are_sides(depth, parents, x, y)
    and @are_sides(depth + 1, sides, x, y)
    and (done != 0 or (left.entries.is_empty() and right.entries.is_empty()))
    and (done != 1 or parents[1].entries.is_empty() or is_right_free)
    and every place: Size {
      owed = @owes(depth + 1, left, place)
        + @owes(depth + 1, right, place)
        + (if done < 1 { @owes(depth, parents[0], place) } else { 0 })
        + (if done < 2 { @owes(depth, parents[1], place) } else { 0 })
      @times_found(queue, place) == if @selects(place, x, y) { 1 - owed } else { 0 }
    }
}

proof fn Layers.split_goes_on(
  self,
  depth: Int,
  parents: [Node; 2],
  done: Int,
  earlier_sides: [Node; 2],
  sides: [Node; 2],
  earlier: Queue,
  queue: Queue,
  inner: Span,
  x: Span,
  y: Span,
) {
  require @can_answer(x, y), not x.is_empty(), 0 <= done < 2, 0 <= depth < @layers.size

  spec node = parents[done]
  spec layer = @layers[depth]

  require @is_splitting(depth, parents, done, earlier_sides, earlier, x, y),
    not node.entries.is_empty()
  require layer.is_inner(node, x, inner), layer.has_sides(node, x, inner, earlier_sides, sides)
  require @has_queued(earlier, queue, depth, node, inner.start, inner.end, y)

  claim @is_splitting(depth, parents, done + 1, sides, queue, x, y)

  (low, high) = (max(x.start - node.start, 0), min(x.end - node.start, 1 << layer.node_bits))
  prove layer.child_bits <= layer.node_bits
      and layer.child_bits
        == if depth + 1 < @layers.size { @layers[depth + 1].node_bits } else { 0 } by {
    @layer_is_built(depth)
  }

  if low < inner.start << layer.child_bits {
    children_fill_node(layer.node_bits, layer.child_bits, inner.start - 1)
    @child_is_a_node(depth, node, y, inner.start - 1, sides[0], 0)
    @empty_node_has_none(depth + 1, sides[0], y)
  }

  if high > inner.end << layer.child_bits {
    children_fill_node(layer.node_bits, layer.child_bits, inner.end)
    @child_is_a_node(depth, node, y, inner.end, sides[1], 0)
    @empty_node_has_none(depth + 1, sides[1], y)
  }

  // A selected point of the node is either in an inner child, or passed on to just one side.
  prove every place: Size {
    gained = @owes(depth + 1, sides[0], place)
      - @owes(depth + 1, earlier_sides[0], place)
      + @owes(depth + 1, sides[1], place)
      - @owes(depth + 1, earlier_sides[1], place)
    Int(@is_in_children(depth, node, inner.start, inner.end, y, place))
      == if @selects(place, x, y) { @owes(depth, node, place) - gained } else { 0 }
  }
}
