// The range tree itself, over points whose x and y are both ranks, so that no two share either.
//
// An x rank is read as digits of 8 bits, and a node has a child for each value of the next digit.
// So five million points take just two layers of branches and one of leaves, which matters because
// a query waits for memory once in each.
//
// A node has its points in order of y. A layer has all the nodes of one height side by side, so a
// node's positions in its layer are the same numbers as its x ranks, and no node has to be stored.
// Only a layer's last node may be short. In the top layer, a point's position is its y rank, and
// the bridges carry a span of those down to any node without another search.
//
// A list of ranks is named for what it has, and for what it's indexed by. So `x_by_y[y]` is the x
// rank of the point whose y rank is y.
part gaps
part listing
part paging
part proofs/gaps
part proofs/layers
part proofs/paging
part proofs/paths
part proofs/runs
part proofs/walk

import masks
import cpu/simd512
import ./arrange { inverted, scattered }
import ./bridges { Bridges, line_size, padded_digits }
import ./counting { under }
import ./nodes { Bits, Dealer, crossing, dealt, is_node, node_of, position_of, source_of }
import ./shuffle { is_shuffle }
import ./span { Ranks, Region, Span }

// Tests use fewer bits, to get many layers from a few points.
type DigitBits = Int where 1 <= it <= 8

// A node has 2^`node_bits` points, and a child 2^`child_bits`. An entry's digit is the bits of its
// x rank between those two.
//
// A point's place is its position in the leaves, which is where its record is kept. `places` has
// each entry's, counted from the start of its node, in as few whole bytes as will hold it. The
// leaves need no places or bridges.
type Layer {
  node_bits: Bits,
  child_bits: Bits,
  digits: List<u8>,
  bridges: Bridges,
  places: List<u8>,
}

// The layers go from the root down to the leaves.
pub type Layers {
  layers: List<Layer>,
  y_by_place: List<u32>,
  pub readonly x_by_y: ProofOnly<List<u32>>,
}

// Every digit, bridge and place is right for the points.
pub spec fn Layers.is_built(self) -> Bool {
  opaque

  claim if result { is_shuffle(@x_by_y) and @layers.size > 0 }

  is_shuffle(@x_by_y)
    and @layers.size > 0
    and @x_by_y.size <= 1 << @layers[0].node_bits
    and @has_y_by_place()
    and (every depth in 1..@layers.size - 1 { not @layers[depth].places.is_empty() })
    and every depth, layer in @layers {
      layer.is_for(@x_by_y, @layers.size - 1 - depth, @leaf_bits())
    }
}

pub spec fn Layers.can_answer(self, x: Span, y: Span) -> Bool {
  @is_built() and x.end <= @x_by_y.size and y.end <= @x_by_y.size
}

// The x rank of the point at each place.
pub spec fn Layers.leaf_ranks(self) -> List<Int> { dealt(@x_by_y, @leaf_bits()) }

// `places` has the place of each x rank.
pub spec fn Layers.has_places(self, places: [u32]) -> Bool {
  places.size == @x_by_y.size and every place, rank in @leaf_ranks() { places.get(rank) == place }
}

// The ranks of the point at a place, or -1 if there's none.
pub spec fn Layers.x_at(self, place: Int) -> Int { @leaf_ranks().get(place) else -1 }

pub spec fn Layers.y_at(self, place: Int) -> Int {
  if 0 <= place < @x_by_y.size { source_of(@x_by_y, @leaf_bits(), place) } else { -1 }
}

// `entries` has the positions of the node's points that are inside the query's span of y.
type Node { start: Size, entries: Span }

inline fn Node.empty() -> Node { Node { start: 0, entries: Span.empty() } }

// Takes the y rank of each point, in order of x. It must have each number below its size once. Also
// returns the place of each x rank.
pub fn Layers.new(take y_by_x: List<u32>, digit_bits: DigitBits = 8) -> (Layers, List<u32>) {
  claim result.0.x_by_y.size == result.1.size == y_by_x.size
  claim if is_shuffle(y_by_x) {
    result.0.is_built()
      and result.0.has_places(result.1)
      and every x, y in y_by_x { result.0.x_by_y[y] == x }
  }

  x_by_y = inverted(y_by_x)
  spec given = x_by_y
  size = x_by_y.size
  branch_count = max(max(size - 1, 0).bit_width().ceil_div(digit_bits) - 1, 0)

  var layers = List<Layer>(), ranks = take x_by_y
  proof root_is_big_enough(given, size, digit_bits, branch_count)
  for height in reverse 1..branch_count + 1 {
    invariant ranks.size == size and layers.size == branch_count + 1 - height
    invariant every depth in 1..layers.size { not layers[depth].places.is_empty() }
    invariant if is_shuffle(given) {
      are_ranks_at(ranks, given, min(max(height - 1, 1), branch_count), digit_bits)
    }

    invariant if is_shuffle(given) {
      every depth, layer in layers { layer.is_for(given, branch_count - depth, digit_bits) }
    }

    // The root of a large tree does without places, as it has few children for its size.
    has_places = height < branch_count or height == 1
    layer = Layer.of_branches(ranks, height * digit_bits, digit_bits, has_places)
    proof if is_shuffle(given) { layer.branches_are_built(ranks, given, height, digit_bits) }
    layers.push(layer)
    if height > 1 { ranks = split_nodes(ranks, height * digit_bits) }
  }

  leaves = Layer.of_leaves(ranks, digit_bits)
  proof if is_shuffle(given) {
    leaves.leaves_are_built(ranks, given, min(1, branch_count), digit_bits)
  }

  // The ranks aren't needed any more, so their list is used again.
  var places = take ranks
  for place, digit in leaves.digits[..size] {
    invariant if is_shuffle(given) {
      every done in 0..place { places.get(dealt(given, digit_bits)[done]) == done }
    }

    proof if is_shuffle(given) { leaves.leaf_has_rank(given, place) }
    places[leaves.node_start(place) + digit] = u32(place)
  }

  layers.push(leaves)
  tree = Layers { layers, y_by_place: scattered(y_by_x, places), x_by_y: proof_only(given) }
  proof if is_shuffle(y_by_x) { tree.y_follows_places(y_by_x, places) }
  (tree, places)
}

fn Layer.of_branches(
  ranks: [u32],
  child_bits: Bits,
  digit_bits: DigitBits,
  has_places: Bool,
) -> Layer {
  claim result.child_bits == child_bits and result.node_bits == child_bits + digit_bits
  claim result.has_digits_of(ranks) and result.has_places_of(ranks, digit_bits)
  claim result.has_bridges(ranks.size) and result.places.is_empty() != has_places

  node_bits = child_bits + digit_bits
  digits = padded_digits(ranks.size, at => digit_of(ranks[at], node_bits, child_bits))
  bridges = Bridges.new(digits, min(ranks.size.ceil_div(1 << child_bits), 1 << digit_bits))

  places = if has_places { packed_places(ranks, node_bits, digit_bits) } else { List<u8>() }
  Layer { node_bits, child_bits, digits, bridges, places }
}

// Each is written as four bytes, and the next one overwrites those that it doesn't need.
fn packed_places(ranks: [u32], node_bits: Bits, leaf_bits: DigitBits) -> List<u8> {
  claim result.size == ranks.size * node_bits.ceil_div(8) + 4
  claim every at in 0..ranks.size {
    is_packed(result, node_bits.ceil_div(8), at, position_of(ranks, leaf_bits, at))
  }

  width = node_bits.ceil_div(8)
  var places = List.filled(ranks.size * width + 4, u8(0)), dealer = Dealer.new(ranks, leaf_bits)
  for at in 0..ranks.size {
    invariant dealer.has_dealt(ranks, leaf_bits, at)
    invariant every done in 0..at {
      is_packed(places, width, done, position_of(ranks, leaf_bits, done))
    }

    place = u32(dealer.deal(ranks, leaf_bits, at))
    places.store_le32(at * width, place)
  }

  places
}

// Takes the ranks of any higher layer.
fn Layer.of_leaves(ranks: [u32], node_bits: DigitBits) -> Layer {
  claim result.node_bits == node_bits and result.child_bits == 0 and result.places.is_empty()
  claim if is_shuffle(ranks) { result.has_digits_of(dealt(ranks, node_bits)) }

  var digits = padded_digits(ranks.size, _ => 0), dealer = Dealer.new(ranks, node_bits)
  for at, rank in ranks {
    invariant dealer.has_dealt(ranks, node_bits, at)
    invariant if is_shuffle(ranks) {
      every place, each in dealt(ranks, node_bits) {
        not (0 <= source_of(ranks, node_bits, place) < at)
          or digits[place] == child_of(each, node_bits, 0)
      }
    }

    proof if is_shuffle(ranks) { nodes.fills_one_position(ranks, node_bits, at) }
    digits[dealer.deal(ranks, node_bits, at)] = digit_of(rank, node_bits, 0)
  }

  Layer { node_bits, child_bits: 0, digits, bridges: Bridges.for_leaves(), places: [] }
}

// Returns the ranks of the next layer.
fn split_nodes(ranks: [u32], child_bits: Bits) -> List<u32> {
  claim result.size == ranks.size
  claim if is_shuffle(ranks) { result == dealt(ranks, child_bits) }

  var children = List.filled(ranks.size, u32(0)), dealer = Dealer.new(ranks, child_bits)
  for at, rank in ranks {
    invariant dealer.has_dealt(ranks, child_bits, at)
    invariant if is_shuffle(ranks) {
      every position, each in dealt(ranks, child_bits) {
        not (0 <= source_of(ranks, child_bits, position) < at) or children[position] == each
      }
    }

    proof if is_shuffle(ranks) { nodes.fills_one_position(ranks, child_bits, at) }
    children[dealer.deal(ranks, child_bits, at)] = rank
  }

  children
}

inline fn digit_of(rank: Size, node_bits: Bits, child_bits: Bits) -> u8 {
  claim result == child_of(rank, node_bits, child_bits)

  u8((rank & ((1 << node_bits) - 1)) >> child_bits)
}

inline fn Layer.digit_of(self, rank: Size) -> u8 { digit_of(rank, @node_bits, @child_bits) }

inline fn Layer.node_start(self, rank: Size) -> Size { rank >> @node_bits << @node_bits }

// Counts the points in a rectangle, by following one path down each of its sides.
pub simd fn Layers.count(self, x: Span, y: Span) -> Size {
  spec is_valid = @can_answer(x, y)
  claim if is_valid { result == @x_by_y[y.start..y.end].count(rank => x.has(rank)) }

  claim never allocates
  claim terminates

  simd512.enable()
  proof if is_valid { @query_starts(x, y) }
  if x.is_empty() or y.is_empty() { return 0 }

  leaves = @layers[@layers.size - 1]
  var first = Node { start: 0, entries: y }, last = first, total = 0
  for depth, layer in @layers[..@layers.size - 1] {
    invariant if is_valid {
      @is_on_path(depth, first, x.start, y)
        and @is_on_path(depth, last, x.end - 1, y)
        and total == @left_of(last.start, y) - @left_of(first.start, y)
    }

    (first_digit, last_digit) = (layer.digit_of(x.start), layer.digit_of(x.end - 1))
    layer.prefetch_child(first, first_digit)
    layer.prefetch_child(last, last_digit)

    // Which leaves come next depends only on x, so they can be fetched with the layer above them.
    if layer.child_bits == leaves.node_bits {
      if not first.entries.is_empty() { leaves.prefetch_node(x.start) }
      if not last.entries.is_empty() { leaves.prefetch_node(x.end - 1) }
    }

    (first_child, left_of_first) = layer.child(first, first_digit)
    (last_child, left_of_last) = layer.child(last, last_digit)
    proof if is_valid {
      @path_goes_on(depth, first, x.start, y, first_child, left_of_first)
      @path_goes_on(depth, last, x.end - 1, y, last_child, left_of_last)
    }

    (first, last) = (first_child, last_child)
    total += left_of_last - left_of_first
  }

  proof if is_valid {
    @path_ends(first, x.start, y, x.start)
    @path_ends(last, x.end - 1, y, x.end)
  }

  total += leaves.count(last.entries, Span { start: 0, end: x.end - last.start })
  total - leaves.count(first.entries, Span { start: 0, end: x.start - first.start })
}

// Asks for what a query of about this rectangle will read in the root, and is likely to read in the
// next layer. The spans may be out of range.
pub fn Layers.prefetch(self, x: Span, y: Span) {
  // A tree with fewer layers fits in the cache.
  [root, next, _, ..] = @layers else return
  sides = [x.start, max(x.end - 1, 0)]
  for rank in sides {
    root.prefetch_child(Node { start: 0, entries: y }, root.digit_of(rank))
  }

  for rank in sides {
    for position in [y.start, y.end] {
      if root.bridges.guess_equal_before(position, root.digit_of(rank)) is some(guess) {
        next.bridges.prefetch(next.digits, next.node_start(rank) + guess, next.digit_of(rank))
      }
    }
  }
}

// Crosses to one child of a node. Also counts the node's entries that go to earlier children.
inline fn Layer.child(self, node: Node, digit: u8) -> (Node, Int) {
  claim @is_crossing(node, digit, result.0) and @counts_left(node, digit, result.1)

  start = node.start + (Int(digit) << @child_bits)
  if node.entries.is_empty() { return (Node { start, entries: Span.empty() }, 0) }

  (less_at_start, equal_at_start) = @bridges.count_before(@digits, node.entries.start, digit)
  (less_at_end, equal_at_end) = @bridges.count_before(@digits, node.entries.end, digit)

  // The earlier nodes of the layer are all full, so each digit has an equal share of their points.
  offset = start - (node.start >> @node_bits << @child_bits)
  entries = Span { start: offset + equal_at_start, end: offset + equal_at_end }
  (Node { start, entries }, less_at_end - less_at_start)
}

inline fn Layer.prefetch_child(self, node: Node, digit: u8) {
  if node.entries.is_empty() { return }

  @bridges.prefetch(@digits, node.entries.start, digit)
  @bridges.prefetch(@digits, node.entries.end, digit)
}

inline fn Layer.prefetch_node(self, rank: Size) {
  prefetch_lines(@digits, @node_start(rank), @node_start(rank) + (1 << @node_bits))
}

inline fn prefetch_lines(bytes: [u8], start: Size, end: Size) {
  for line in start / line_size..end.ceil_div(line_size) { bytes.prefetch(line * line_size) }
}

inline fn Layer.count(self, entries: Span, digits: Span) -> Size {
  claim result == @matching(entries.start, entries.end, digits)

  if entries.is_empty() or digits.is_empty() { return 0 }

  var total = 0
  for line in entries.start / line_size..entries.end.ceil_div(line_size) {
    invariant total == @matching(entries.start, edge_of_line(entries, line), digits)

    matches = @matches(entries, digits, line)
    proof @matches_are_counted(entries, digits, line, matches)
    total += matches.count_ones()
  }

  total
}

// Returns a mask of those of the entries in one line that have these digits.
inline fn Layer.matches(self, entries: Span, digits: Span, number: Size) -> u64 {
  claim if not digits.is_empty() and entries.start < (number + 1) * line_size {
    @is_mask_of(entries, digits, number, result)
  }

  (lowest, highest) = (u8(digits.start), u8(digits.end - 1))
  (start, line) = (number * line_size, @digits.chunk(number, line_size))
  from_start = ~u64(0) <<% max(entries.start - start, 0)
  before_end = ~u64(0) >> max(start + line_size - entries.end, 0)
  inside = from_start & before_end
  inside & masks.bitmask_x64(k => line[k] -% lowest <= highest - lowest)
}
