// Lists the points in a rectangle, as runs of entries in the layers.
part of layers

// Scanning this many entries of a node costs about as much as crossing to one of its children.
const entries_for_each_child = 64

// This many runs are found before any is read, so that their places can be fetched together.
const runs_at_once = 16

// Part of a listing: those of a node's `entries` whose digit is in `digits`.
type Run { depth: Size, entries: Span, digits: Span }

// The first `count` runs have been found, and not yet read.
type Queue { runs: [Run; runs_at_once], count: Size = 0, visited: Visited = proof_only([]) }

// The places that `visit` has been called with.
pub type Visited = ProofOnly<List<Size>>

// How to read the places of one node's entries.
type Packing { node_start: Size, width: Size, in_node: Int }

// Whether a scan would select the point at this place.
pub spec fn Layers.selects(self, place: Int, x: Span, y: Span) -> Bool {
  x.start <= @x_at(place) < x.end and y.start <= @y_at(place) < y.end
}

// Calls `visit` with the place of each point in a rectangle.
pub simd fn Layers.each<E>(self, x: Span, y: Span, visit: fn(Size) fails E) -> Visited fails E {
  claim if succeeds and @can_answer(x, y) {
    every place: Size { result.count_of(place) == Int(@selects(place, x, y)) }
  }

  simd512.enable()
  @walk(x, y, run => @layers[run.depth].prefetch_run(run), visit)
}

// Follows the same two paths as `count`, and visits the points that hang between them. It calls
// `found` with each run, some time before that's read.
inline fn Layers.walk<E>(self, x: Span, y: Span, found: fn(Run), visit: fn(Size) fails E) -> Visited
    fails E {
  spec is_valid = @can_answer(x, y)
  claim if succeeds and is_valid {
    every place: Size { result.count_of(place) == Int(@selects(place, x, y)) }
  }

  if x.is_empty() { return proof_only([]) }

  var queue = Queue {
    runs: [Run { depth: 0, entries: Span.empty(), digits: Span.empty() }; runs_at_once],
  }

  // At most two nodes of a layer are partly inside x, one on each side.
  var sides = [Node { start: 0, entries: y }, Node.empty()]
  for depth in 0..@layers.size {
    invariant if is_valid { @has_walked(depth, sides, queue, x, y) }

    parents = replace(edit sides, [Node.empty(); 2])
    for side, node in parents {
      invariant if is_valid { @is_splitting(depth, parents, side, sides, queue, x, y) }

      spec (earlier_sides, earlier) = (sides, queue)
      if not node.entries.is_empty() {
        inner = @layers[depth].split(node, x, edit sides)
        @add_inner_runs(edit queue, depth, node, inner, proof_only(y), found, visit)
        proof if is_valid {
          @split_goes_on(depth, parents, side, earlier_sides, sides, earlier, queue, inner, x, y)
        }
      }
    }
  }

  @visit_runs(edit queue, visit)
  queue.visited
}

// Returns the digits of a node's children that are wholly inside x. A child that's partly inside
// becomes one of the next layer's sides.
inline fn Layer.split(self, node: Node, x: Span, edit sides: [Node; 2]) -> Span {
  claim if node.start < x.end {
    @is_inner(node, x, result) and @has_sides(node, x, result, old sides, sides)
  }

  low = max(x.start - node.start, 0)
  high = min(x.end - node.start, 1 << @node_bits)
  child_size = 1 << @child_bits
  inner_start = (low + child_size - 1) >> @child_bits
  inner = Span { start: inner_start, end: max(high >> @child_bits, inner_start) }

  if low < inner.start * child_size { sides[0] = @child(node, u8(inner.start - 1)).0 }
  if high > inner.end * child_size { sides[1] = @child(node, u8(inner.end)).0 }
  inner
}

// Queues a node's entries that go to the children in `inner`. It has the node scanned only if
// that's quicker than crossing to each child, so the entries that aren't listed are limited.
inline fn Layers.add_inner_runs<E>(
  self,
  edit queue: Queue,
  depth: Size,
  node: Node,
  inner: Span,
  y: ProofOnly<Span>,
  found: fn(Run),
  visit: fn(Size) fails E,
) fails E {
  spec is_valid = @has_node(depth, node, y)
    and not node.entries.is_empty()
    and @has_children(depth, node, inner)
    and @can_read_all(old queue)
  claim if succeeds and is_valid {
    @has_queued(old queue, queue, depth, node, inner.start, inner.end, y)
  }

  layer = @layers[depth]
  is_short = node.entries.size() <= inner.size() * entries_for_each_child
  if depth + 1 == @layers.size or (is_short and not layer.places.is_empty()) {
    run = Run { depth, entries: node.entries, digits: inner }
    proof if is_valid { @run_of_node(node, run, y) }
    @add_run(edit queue, run, found, visit)
    return
  }

  for digit in inner.start..inner.end {
    invariant if is_valid {
      @has_queued(old queue, queue, depth, node, inner.start, digit, y)
    }

    child = layer.child(node, u8(digit)).0
    run = Run { depth: depth + 1, entries: child.entries, digits: layer.all_digits() }
    proof if is_valid { @run_of_child(depth, node, inner, digit, child, run, y) }
    if not run.entries.is_empty() { @add_run(edit queue, run, found, visit) }
  }
}

inline fn Layers.add_run<E>(
  self,
  edit queue: Queue,
  run: Run,
  found: fn(Run),
  visit: fn(Size) fails E,
) fails E {
  claim if succeeds and @can_read_all(old queue) and @can_read(run) {
    @can_read_all(queue) and every place: Size {
      @times_found(queue, place) == @times_found(old queue, place) + Int(@run_has(run, place))
    }
  }

  if queue.count == runs_at_once { @visit_runs(edit queue, visit) }

  found(run)
  queue.runs[queue.count] = run

  queue.count += 1
}

// Asks for the start of a run. The processor fetches the rest of a long one by itself.
inline fn Layer.prefetch_run(self, run: Run) {
  if @places.is_empty() { return }

  (start, end) = (run.entries.start, min(run.entries.end, run.entries.start + 256))
  prefetch_lines(@places, start * @place_width(), end * @place_width())
  if run.digits != @all_digits() { prefetch_lines(@digits, start, end) }
}

simd fn Layers.visit_runs<E>(self, edit queue: Queue, visit: fn(Size) fails E) fails E {
  spec is_valid = @can_read_all(old queue)
  claim if succeeds { queue.count == 0 }
  claim if succeeds and is_valid {
    every place: Size {
      queue.visited.count_of(place) == @times_found(old queue, place)
    }
  }

  simd512.enable()
  for done, run in queue.runs[..queue.count] {
    invariant if is_valid {
      every place: Size {
        queue.visited.count_of(place)
          == (old queue).visited.count_of(place) + @times_in(queue.runs, done, place)
      }
    }

    layer = @layers[run.depth]
    if layer.places.is_empty() {
      @visit_run(run, none, edit queue.visited, visit)
    } else {
      packing = Packing {
        node_start: layer.node_start(run.entries.start),
        width: layer.place_width(),
        in_node: (1 << layer.node_bits) - 1,
      }

      @visit_run(run, packing, edit queue.visited, visit)
    }
  }

  queue.count = 0
}

inline fn Layers.visit_run<E>(
  self,
  run: Run,
  packing: Packing?,
  edit visited: Visited,
  visit: fn(Size) fails E,
) fails E {
  spec is_valid = @can_read(run) and @is_packing_of(run, packing)
  claim if succeeds and is_valid {
    every place: Size {
      visited.count_of(place) == (old visited).count_of(place) + Int(@run_has(run, place))
    }
  }

  if run.digits == @layers[run.depth].all_digits() {
    for at in run.entries.start..run.entries.end {
      invariant if is_valid { @has_read(run, run.entries.start, at, old visited, visited) }

      proof if is_valid { @digit_is_a_child(run.depth, at) }
      @visit_entry(run, packing, at, edit visited, visit)
    }
  } else if not run.entries.is_empty() and not run.digits.is_empty() {
    for line in run.entries.start / line_size..run.entries.end.ceil_div(line_size) {
      invariant if is_valid { @has_read(run, 0, line * line_size, old visited, visited) }

      @visit_line(run, packing, line, edit visited, visit)
    }
  }
}

inline fn Layers.visit_line<E>(
  self,
  run: Run,
  packing: Packing?,
  line: Size,
  edit visited: Visited,
  visit: fn(Size) fails E,
) fails E {
  spec is_valid = @can_read(run)
    and @is_packing_of(run, packing)
    and not run.digits.is_empty()
    and run.entries.start < (line + 1) * line_size
  claim if succeeds and is_valid {
    @has_read(run, line * line_size, (line + 1) * line_size, old visited, visited)
  }

  start = line * line_size
  matches = @layers[run.depth].matches(run.entries, run.digits, line)
  var left = matches
  spec var from = 0
  for done in 0..matches.count_ones() {
    invariant 0 <= from <= 64 and left.count_ones() == matches.count_ones() - done
    invariant every k in 0..64 { has_bit(left, k) == (k >= from and has_bit(matches, k)) }
    invariant if is_valid { @has_read(run, start, start + from, old visited, visited) }

    bit = masks.first_set_bit(left)
    proof if is_valid { @gap_is_empty(run, line, matches, from, bit) }
    proof counting.clears_one(left)
    @visit_entry(run, packing, start + bit, edit visited, visit)
    left = masks.clear_first_set_bit(left)
    spec from = bit + 1
  }

  proof if is_valid { @gap_is_empty(run, line, matches, from, line_size) }
}

// Nothing else calls `visit`, so `visited` is a true record of it.
inline fn Layers.visit_entry<E>(
  self,
  run: Run,
  packing: Packing?,
  at: Size,
  edit visited: Visited,
  visit: fn(Size) fails E,
) fails E {
  spec is_valid = @can_read(run) and @is_packing_of(run, packing) and @run_has_entry(run, at)
  claim if is_valid { @has_read(run, at, at + 1, old visited, visited) }

  place: Size = if packing is some(Packing { node_start, width, in_node }) {
    node_start + (@layers[run.depth].places.load_le32(at * width) & in_node)
  } else {
    at
  }

  prove if is_valid { place == @place_of(run.depth, at) } by { @place_is_read(run, at) }
  proof if is_valid { @entry_has_one_place(run.depth, at) }
  visited = proof_only(visited + [place])
  visit(place)
}

inline fn Layer.all_digits(self) -> Span { Span { start: 0, end: 1 << (@node_bits - @child_bits) } }

inline fn Layer.place_width(self) -> Size { @node_bits.ceil_div(8) }
