// The range tree itself, over points whose x and y are both ranks, so that no two share either.
//
// A node of height h has the 2^h points whose x ranks differ only in their last h bits, in order of
// y. A layer has all the nodes of one height side by side, so a node's positions in its layer are
// the same numbers as its x ranks, and no node has to be stored. Only a layer's last node may be
// short. In the top layer, a point's position is its y rank, and the bridges carry a span of those
// down to any node without another search.
import ./bridges { Bridges }
import ./span { Span }

// Scanning a leaf of 64 points is quicker than crossing six more layers, and saves their memory.
const default_leaf_height = 6

// Each entry is a point's x rank.
type Layer { ranks: List<u32>, bridges: Bridges }

// The branches go from the root down.
pub type Layers { branches: List<Layer>, leaves: List<u32>, leaf_height: Int }

// `entries` has the positions of the node's points that are inside the query's span of y.
type Node { start: Size, height: Int, entries: Span }

// Takes the x rank of each point, in order of y. It must have each number below its size once.
pub fn Layers.new(take x_ranks: List<u32>, leaf_height: Int = default_leaf_height) -> Layers {
  root_height = max(x_ranks.size - 1, 0).bit_width()

  var branches = List<Layer>(), ranks = take x_ranks
  for child_height in reverse leaf_height..root_height {
    bridges = Bridges.new(ranks, child_height)
    children = split_nodes(ranks, child_height)
    branches.push(Layer { ranks: replace(edit ranks, children), bridges })
  }

  // A listing only reads nodes that hang between its two paths, and the highest that can is a
  // grandchild of the root. So the top two layers need only their bridges.
  for edit layer in branches.first_items(2) { layer.ranks = [] }

  Layers { branches, leaves: ranks, leaf_height }
}

// Returns the next layer, in which each node's points are dealt to its two children in order.
fn split_nodes(ranks: [u32], child_height: Int) -> List<u32> {
  child_size = 1 << child_height
  var children = List.filled(ranks.size, u32(0))
  for start in 0..ranks.size by 2 * child_size {
    var left = start, right = start + child_size
    for rank in ranks[start..].first_items(2 * child_size) {
      // A branch here would be mispredicted half the time.
      goes_right = (Int(rank) >> child_height) & 1
      children[left + goes_right * (right - left)] = rank
      left += 1 - goes_right
      right += goes_right
    }
  }

  children
}

// Counts the points in a rectangle, by following one path down each of its sides.
pub simd fn Layers.count(self, x: Span, y: Span) -> Size {
  claim never allocates
  claim terminates

  if x.is_empty() or y.is_empty() { return 0 }

  var first = @root(y), last = @root(y), left_of_first = 0, left_of_last = 0
  for layer in @branches {
    left_of_first += first.descend_toward(x.start, layer.bridges)
    left_of_last += last.descend_toward(x.end - 1, layer.bridges)
  }

  left_of_first += @count_in_leaf(first, x.start)
  left_of_last += @count_in_leaf(last, x.end)
  left_of_last - left_of_first
}

inline fn Layers.count_in_leaf(self, leaf: Node, limit: Size) -> Size {
  leaf.run_in(@leaves).count(rank => rank < limit)
}

// Calls `visit` with the x rank of each point in a rectangle.
pub fn Layers.each<E>(self, x: Span, y: Span, visit: fn(Size) fails E) fails E {
  @each_run(x, y, (run, is_all_inside) => {
    for rank in run {
      if is_all_inside or x.has(rank) { visit(rank) }
    }
  })
}

// Follows the same two paths as `count`, and passes on the entries of each node that hangs between
// them. Those are all inside the rectangle. Only the leaves where the paths end may have others.
fn Layers.each_run<E>(self, x: Span, y: Span, visit: fn([u32], Bool) fails E) fails E {
  if x.is_empty() or y.is_empty() { return }

  var first = @root(y), last = @root(y)
  for depth, layer in @branches {
    have_parted = first.start != last.start
    child_ranks = if depth + 1 < @branches.size {
      @branches[depth + 1].ranks[..]
    } else {
      @leaves[..]
    }

    (first_left, first_right) = first.children(layer.bridges)
    if x.start >= first_right.start {
      first = first_right
    } else {
      first = first_left
      if have_parted { visit(first_right.run_in(child_ranks), true) }
    }

    (last_left, last_right) = last.children(layer.bridges)
    if x.end <= last_right.start {
      last = last_left
    } else {
      last = last_right
      if have_parted { visit(last_left.run_in(child_ranks), true) }
    }
  }

  visit(first.run_in(@leaves), false)
  if last.start != first.start { visit(last.run_in(@leaves), false) }
}

inline fn Layers.root(self, y: Span) -> Node {
  Node { start: 0, height: @leaf_height + @branches.size, entries: y }
}

inline fn Node.run_in(self, ranks: [u32]) -> [u32] {
  from ranks

  ranks[@entries.start..@entries.end]
}

// Moves to the child that has an x rank, and returns how many entries that leaves to its left.
inline fn Node.descend_toward(edit self, rank: Size, bridges: Bridges) -> Size {
  (left, right) = @children(bridges)
  goes_right = rank >= right.start
  self = if goes_right { right } else { left }
  if goes_right { left.entries.size() } else { 0 }
}

inline fn Node.children(self, bridges: Bridges) -> (Node, Node) {
  height = @height - 1
  middle = @start + (1 << height)

  // The earlier nodes of the layer are all full, so exactly half of their points go right.
  rights_before_start = bridges.rights_before(@entries.start) - @start / 2
  rights_before_end = bridges.rights_before(@entries.end) - @start / 2

  left = Span { start: @entries.start - rights_before_start, end: @entries.end - rights_before_end }
  right = Span { start: middle + rights_before_start, end: middle + rights_before_end }
  (Node { start: @start, height, entries: left }, Node { start: middle, height, entries: right })
}
