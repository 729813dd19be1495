// The range tree itself, over points whose x and y are both ranks, so that no two share either.
//
// An x rank is read as digits of 8 bits, and a node has a child for each value of the next digit.
// So five million points take just two layers of branches and one of leaves, which matters because
// a query waits for memory once in each.
//
// A node has its points in order of y. A layer has all the nodes of one height side by side, so a
// node's positions in its layer are the same numbers as its x ranks, and no node has to be stored.
// Only a layer's last node may be short. In the top layer, a point's position is its y rank, and
// the bridges carry a span of those down to any node without another search.
import masks
import cpu/simd512
import ./bridges { Bridges, first_bits, padded_digits }
import ./span { Span }

// Tests use fewer bits, to get many layers from a few points.
type DigitBits = Int where 1 <= it <= 8

// Records are stored in slabs of neighboring x ranks, and in order of y within a slab. So most of a
// listing's records are near each other in memory, whether its rectangle is wide or tall.
const slab_bits = 12

// Scanning this many entries of a node costs about as much as crossing to one of its children.
const entries_for_each_child = 64

// A point's place is the index of its record. `digits` has the digit of its x rank that begins at
// the bit `shift`.
type Layer { shift: Int, digits: List<u8>, places: List<u32> }

// The layers go from the root down, and all but the last have bridges.
pub type Layers { digit_bits: DigitBits, layers: List<Layer>, bridges: List<Bridges> }

// `entries` has the positions of the node's points that are inside the query's span of y.
type Node { start: Size, entries: Span }

// Part of a listing: those of a layer's `entries` whose digit is in `digits`.
type Run { depth: Size, entries: Span, digits: Span }

// Takes the x rank of each point, in order of y. It must have each number below its size once. Also
// returns the place of each x rank.
pub fn Layers.new(take x_ranks: List<u32>, digit_bits: DigitBits = 8) -> (Layers, List<u32>) {
  size = x_ranks.size
  depth_count = max(max(size - 1, 0).bit_width().ceil_div(digit_bits), 1)
  places = places_by_slab(x_ranks)

  var layers = List<Layer>(), bridges = List<Bridges>(), ranks = take x_ranks
  for depth in 0..depth_count {
    shift = (depth_count - 1 - depth) * digit_bits
    digits = padded_digits(size, at => digit_of(ranks[at], shift, digit_bits))
    var children = List<u32>()
    if shift > 0 {
      bridges.push(Bridges.new(digits, min(size.ceil_div(1 << shift), 1 << digit_bits)))
      children = split_nodes(ranks, shift)
    }

    // The root of a large tree does without places, since it has few children for its size.
    var entries = replace(edit ranks, children)
    if depth == 0 and depth_count > 2 { entries = [] }
    for edit entry in entries { entry = places[entry] }
    layers.push(Layer { shift, digits, places: entries })
  }

  (Layers { digit_bits, layers, bridges }, places)
}

fn places_by_slab(x_ranks: [u32]) -> List<u32> {
  var next = List.filled_by(x_ranks.size.ceil_div(1 << slab_bits), slab => slab << slab_bits)
  var places = List.filled(x_ranks.size, u32(0))
  for rank in x_ranks {
    edit place = next[rank >> slab_bits]
    places[rank] = u32(place)
    place += 1
  }

  places
}

// Returns the next layer, in which each node's points are dealt to its children in order.
fn split_nodes(ranks: [u32], shift: Int) -> List<u32> {
  var next = List.filled_by(ranks.size.ceil_div(1 << shift), child => child << shift)
  var children = List.filled(ranks.size, u32(0))
  for rank in ranks {
    edit position = next[Int(rank) >> shift]
    children[position] = rank
    position += 1
  }

  children
}

inline fn digit_of(rank: Size, shift: Int, digit_bits: DigitBits) -> u8 {
  u8((rank >> shift) & ((1 << digit_bits) - 1))
}

// Counts the points in a rectangle, by following one path down each of its sides.
pub simd fn Layers.count(self, x: Span, y: Span) -> Size {
  claim never allocates
  claim terminates

  simd512.enable()
  if x.is_empty() or y.is_empty() { return 0 }

  leaves = @layers[@bridges.size]
  for rank in [x.start, x.end - 1] {
    for line in 0..4 { leaves.digits.prefetch(rank / 256 * 256 + 64 * line) }
  }

  var first = Node { start: 0, entries: y }, last = first, total = 0
  for depth in 0..@bridges.size {
    shift = @layers[depth].shift
    (first_child, left_of_first) = @child(depth, first, digit_of(x.start, shift, @digit_bits))
    (last_child, left_of_last) = @child(depth, last, digit_of(x.end - 1, shift, @digit_bits))
    (first, last) = (first_child, last_child)
    total += left_of_last - left_of_first
  }

  total
    + leaves.count(last.entries, Span { start: 0, end: x.end - last.start })
    - leaves.count(first.entries, Span { start: 0, end: x.start - first.start })
}

// Crosses to one child of a node. Also counts the node's entries that go to earlier children.
inline fn Layers.child(self, depth: Size, node: Node, digit: u8) -> (Node, Int) {
  layer = @layers[depth]
  bridges = @bridges[depth]
  start = node.start + (Int(digit) << layer.shift)
  if node.entries.is_empty() { return (Node { start, entries: Span.empty() }, 0) }

  (less_at_start, equal_at_start) = bridges.count_before(layer.digits, node.entries.start, digit)
  (less_at_end, equal_at_end) = bridges.count_before(layer.digits, node.entries.end, digit)

  // The earlier nodes of the layer are all full, so each digit has an equal share of their points.
  offset = start - (node.start >> @digit_bits)
  entries = Span { start: offset + equal_at_start, end: offset + equal_at_end }
  (Node { start, entries }, less_at_end - less_at_start)
}

inline fn Layer.count(self, entries: Span, digits: Span) -> Size {
  var total = 0
  @scan(entries, digits, (_, matches) => total += matches.count_ones())
  total
}

// Passes on the position of each group of 64 entries, and a mask of those that have these digits.
inline fn Layer.scan<E>(self, entries: Span, digits: Span, visit: fn(Size, u64) fails E) fails E {
  if entries.is_empty() or digits.is_empty() { return }

  (lowest, highest) = (u8(digits.start), u8(digits.end - 1))
  for number in entries.start / 64..entries.end.ceil_div(64) {
    (start, group) = (number * 64, @digits.chunk(number, 64))
    inside = first_bits(min(entries.end - start, 64)) & ~first_bits(max(entries.start - start, 0))
    visit(start, inside & masks.bitmask_x64(k => group[k] -% lowest <= highest - lowest))
  }
}

// Calls `visit` with the place of each point in a rectangle.
pub simd fn Layers.each<E>(self, x: Span, y: Span, visit: fn(Size) fails E) fails E {
  simd512.enable()
  for run in @runs(x, y) {
    layer = @layers[run.depth]
    if run.digits.size() == 1 << @digit_bits {
      for place in layer.places[run.entries.start..run.entries.end] { visit(place) }
      continue
    }

    layer.scan(run.entries, run.digits, (start, matches) => {
      var left = matches
      while left != 0 {
        visit(layer.places[start + masks.first_set_bit(left)])
        left = masks.clear_first_set_bit(left)
      }
    })
  }
}

// Finds all the runs before any is read, so that their places can be fetched at the same time.
fn Layers.runs(self, x: Span, y: Span) -> List<Run> {
  var runs = List<Run>()
  if not x.is_empty() { @add_runs(0, Node { start: 0, entries: y }, x, edit runs) }
  runs
}

// Adds the runs for the part of a rectangle that's in one node, which `x` must overlap.
simd fn Layers.add_runs(self, depth: Size, node: Node, x: Span, edit runs: List<Run>) {
  simd512.enable()
  if node.entries.is_empty() { return }

  layer = @layers[depth]
  low = max(x.start - node.start, 0)
  high = min(x.end - node.start, 1 << (layer.shift + @digit_bits))

  // The children in `inner` are wholly inside x, and at most one on each side is partly inside.
  touched = Span { start: low >> layer.shift, end: ((high - 1) >> layer.shift) + 1 }
  inner_start = (low + (1 << layer.shift) - 1) >> layer.shift
  inner = Span { start: inner_start, end: max(high >> layer.shift, inner_start) }

  is_scan_quicker = layer.shift == 0 or node.entries.size() <= inner.size() * entries_for_each_child
  if is_scan_quicker and not layer.places.is_empty() {
    @add_run(Run { depth, entries: node.entries, digits: inner }, edit runs)
  } else {
    for digit in inner.start..inner.end {
      (child, _) = @child(depth, node, u8(digit))
      digits = Span { start: 0, end: 1 << @digit_bits }
      @add_run(Run { depth: depth + 1, entries: child.entries, digits }, edit runs)
    }
  }

  if touched.start < inner.start {
    @add_runs(depth + 1, @child(depth, node, u8(touched.start)).0, x, edit runs)
  }

  if inner.end < touched.end {
    @add_runs(depth + 1, @child(depth, node, u8(inner.end)).0, x, edit runs)
  }
}

inline fn Layers.add_run(self, run: Run, edit runs: List<Run>) {
  if run.entries.is_empty() { return }

  places = @layers[run.depth].places
  for at in run.entries.start..min(run.entries.end, run.entries.start + 256) by 16 {
    places.prefetch(at)
  }

  places.prefetch(run.entries.end - 1)
  runs.push(run)
}
