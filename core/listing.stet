// Lists the points in a rectangle, as runs of entries in the layers.
part of layers

// Scanning this many entries of a node costs about as much as crossing to one of its children.
const entries_for_each_child = 64

// This many runs are found before any is read, so that their places can be fetched together.
const runs_at_once = 16

// Part of a listing: those of a node's `entries` whose digit is in `digits`.
type Run { depth: Size, entries: Span, digits: Span }

// Calls `visit` with the place of each point in a rectangle.
pub simd fn Layers.each<E>(self, x: Span, y: Span, visit: fn(Size) fails E) fails E {
  simd512.enable()
  var waiting = [Run { depth: 0, entries: Span.empty(), digits: Span.empty() }; runs_at_once]
  var count = 0
  @each_run(x, y, run => {
    if count == runs_at_once {
      @visit_runs(waiting, visit)
      count = 0
    }

    @layers[run.depth].prefetch_run(run)
    waiting[count] = run
    count += 1
  })

  @visit_runs(waiting[..count], visit)
}

// Follows the same two paths as `count`, and passes on the points that hang between them.
inline fn Layers.each_run<E>(self, x: Span, y: Span, visit: fn(Run) fails E) fails E {
  if x.is_empty() { return }

  // At most two nodes of a layer are partly inside x, one on each side.
  var sides = [Node { start: 0, entries: y }, Node.empty()]
  for depth, layer in @layers {
    for node in replace(edit sides, [Node.empty(); 2]) {
      if node.entries.is_empty() { continue }

      low = max(x.start - node.start, 0)
      high = min(x.end - node.start, 1 << layer.node_bits)
      child_size = 1 << layer.child_bits
      inner_start = (low + child_size - 1) >> layer.child_bits
      inner = Span { start: inner_start, end: max(high >> layer.child_bits, inner_start) }
      @each_inner_run(depth, node, inner, visit)

      if low < inner.start * child_size { sides[0] = layer.child(node, u8(inner.start - 1)).0 }
      if high > inner.end * child_size { sides[1] = layer.child(node, u8(inner.end)).0 }
    }
  }
}

// Passes on a node's entries that go to the children in `inner`. It has the node scanned only if
// that's quicker than crossing to each child, so the entries that aren't listed are limited.
inline fn Layers.each_inner_run<E>(
  self,
  depth: Size,
  node: Node,
  inner: Span,
  visit: fn(Run) fails E,
) fails E {
  layer = @layers[depth]
  is_short = node.entries.size() <= inner.size() * entries_for_each_child
  if depth + 1 == @layers.size or (is_short and not layer.places.is_empty()) {
    visit(Run { depth, entries: node.entries, digits: inner })
    return
  }

  for digit in inner.start..inner.end {
    entries = layer.child(node, u8(digit)).0.entries
    if not entries.is_empty() {
      visit(Run { depth: depth + 1, entries, digits: layer.all_digits() })
    }
  }
}

// Asks for the start of a run. The processor fetches the rest of a long one by itself.
inline fn Layer.prefetch_run(self, run: Run) {
  if @places.is_empty() { return }

  (start, end) = (run.entries.start, min(run.entries.end, run.entries.start + 256))
  prefetch_lines(@places, start * @place_width(), end * @place_width())
  if run.digits != @all_digits() { prefetch_lines(@digits, start, end) }
}

simd fn Layers.visit_runs<E>(self, runs: [Run], visit: fn(Size) fails E) fails E {
  simd512.enable()
  for run in runs {
    layer = @layers[run.depth]
    if layer.places.is_empty() {
      layer.each_position(run, visit)
    } else {
      (width, in_node) = (layer.place_width(), (1 << layer.node_bits) - 1)
      node_start = layer.node_start(run.entries.start)
      layer.each_position(
        run,
        at => visit(node_start + (layer.places.load_le32(at * width) & in_node)),
      )
    }
  }
}

inline fn Layer.each_position<E>(self, run: Run, visit: fn(Size) fails E) fails E {
  if run.digits == @all_digits() {
    for at in run.entries.start..run.entries.end { visit(at) }
    return
  }

  if run.entries.is_empty() or run.digits.is_empty() { return }

  for line in run.entries.start / line_size..run.entries.end.ceil_div(line_size) {
    matches = @matches(run.entries, run.digits, line)
    var left = matches
    for _ in 0..matches.count_ones() {
      visit(line * line_size + masks.first_set_bit(left))
      left = masks.clear_first_set_bit(left)
    }
  }
}

inline fn Layer.all_digits(self) -> Span { Span { start: 0, end: 1 << (@node_bits - @child_bits) } }

inline fn Layer.place_width(self) -> Size { @node_bits.ceil_div(8) }
