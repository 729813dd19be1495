// Finds a page of a rectangle's points, sorted by one of their ranks.
//
// A page's points are all those in one slab of the rectangle. So two binary searches by `count`
// find the slab's sides, and then only its points are listed and sorted.
part of layers

pub type SortKey = x | y
pub type Direction = ascending | descending

// A skip, a limit or a position. It may be larger than any Size.
pub type Whole = Int where it >= 0

// A rectangle, as its span of the key that's sorted by, and its span of the other.
type Slab { key: SortKey, along: Span, across: Span }

fn Slab.new(key: SortKey, x: Span, y: Span) -> Slab {
  if key is :x { Slab { key, along: x, across: y } } else { Slab { key, along: y, across: x } }
}

fn Slab.x(self) -> Span {
  if @key is :x { @along } else { @across }
}

fn Slab.y(self) -> Span {
  if @key is :x { @across } else { @along }
}

fn Slab.part(self, start: Size, end: Size) -> Slab { Slab { ..self, along: Span { start, end } } }

// Returns the places of a page's points, in order.
pub fn Layers.page(
  self,
  x: Span,
  y: Span,
  key: SortKey,
  direction: Direction,
  skip: Whole,
  limit: Whole,
) -> List<Size> {
  total = @count(x, y)
  size = min(limit, total - skip)
  if size <= 0 { return [] }

  below = if direction is :ascending { skip } else { total - skip - size }
  whole = Slab.new(key, x, y)
  rest = whole.part(@cut(whole, below, total), whole.along.end)
  slab = rest.part(rest.along.start, @cut(rest, size, total - below))

  var places = @sorted_places(slab, size)
  if direction is :descending { places.reverse() }
  places
}

// Returns a rank that has just `wanted` of the slab's `total` points below it. No two points share
// a rank, so a guess that's wrong by some points is wrong by at least as many ranks.
fn Layers.cut(self, slab: Slab, wanted: Size, total: Size) -> Size {
  var low = slab.along.start + wanted, high = slab.along.end - (total - wanted)
  while low < high {
    decreases high - low

    middle = (low + high) / 2
    lower = slab.part(slab.along.start, middle)
    excess = @count(lower.x(), lower.y()) - wanted
    if excess == 0 { return middle }
    if excess < 0 { low = middle - excess } else { high = middle - excess }
  }

  low
}

// The slab has `size` points.
fn Layers.sorted_places(self, slab: Slab, size: Size) -> List<Size> {
  var found = List<(u32, u32)>()
  found.reserve_exact(size)
  _ = @each(slab.x(), slab.y(), place => found.push((@rank_at(slab.key, place), u32(place))))
  found.sort_by_int(((rank, _)) => rank)
  found.map(((_, place)) => Size(place))
}

inline fn Layers.rank_at(self, key: SortKey, place: Size) -> u32 {
  if key is :y { return @y_ranks[place] }

  leaves = @layers[@layers.size - 1]
  u32(leaves.node_start(place) + leaves.digits[place])
}
