// Finds a page of a region's points, sorted by one of their ranks.
//
// A page's points are all those in one slab of the region, which is a span of the ranks that it's
// sorted by. So two binary searches by counting find the slab's sides, and then only its points are
// listed and sorted.
part of layers

pub type SortKey = x | y
pub type Direction = ascending | descending

// A skip, a limit or a position. It may be larger than any Size.
pub type Whole = Int where it >= 0

// A region, as its ranks of the key that's sorted by, and its ranks of the other.
type Sweep { key: SortKey, along: Ranks, across: Ranks }

fn Sweep.new(key: SortKey, region: Region) -> Sweep {
  (along, across) = if key is :x { (region.x, region.y) } else { (region.y, region.x) }
  Sweep { key, along, across }
}

// The part of the region that's in a slab.
fn Sweep.region(self, slab: Span) -> Region {
  along = Ranks { ..@along, span: slab }
  if @key is :x { Region { x: along, y: @across } } else { Region { x: @across, y: along } }
}

pub spec fn Layers.rank_of(self, key: SortKey, place: Int) -> Int {
  if key is :x { @x_at(place) } else { @y_at(place) }
}

pub spec fn Layers.comes_first(self, a: Int, b: Int, key: SortKey, direction: Direction) -> Bool {
  match direction {
    :ascending => @rank_of(key, a) < @rank_of(key, b)
    :descending => @rank_of(key, a) > @rank_of(key, b)
  }
}

// How many of a region's points come before the one at this place.
pub spec fn Layers.position(
  self,
  place: Int,
  region: Region,
  key: SortKey,
  direction: Direction,
) -> Int {
  opaque

  range_list(0, @x_by_y.size).count(
    other => @selects_with_gaps(other, region) and @comes_first(other, place, key, direction)
  )
}

// Returns the places of a page's points, in order.
pub fn Layers.page(
  self,
  region: Region,
  key: SortKey,
  direction: Direction,
  skip: Whole,
  limit: Whole,
) -> List<Size> {
  spec is_valid = @can_answer_with_gaps(region)
  claim if is_valid {
    result.size == max(min(limit, @selected_count(region) - skip), 0)
  }

  claim if is_valid {
    every at, place in result {
      place < @x_by_y.size
        and @selects_with_gaps(place, region)
        and @position(place, region, key, direction) == skip + at
    }
  }

  sweep = Sweep.new(key, region)
  whole = sweep.along.span
  total = @size_of(sweep, whole)
  proof if is_valid { @slab_is_counted(sweep, whole) }
  size = min(limit, total - skip)
  if size <= 0 { return [] }

  below = if direction is :ascending { skip } else { total - skip - size }
  rest = Span { start: @cut(sweep, whole, below, total), end: whole.end }
  proof if is_valid { @slabs_add_up(sweep, whole.start, rest.start, whole.end) }
  slab = Span { start: rest.start, end: @cut(sweep, rest, size, total - below) }

  var places = @sorted_places(sweep, slab, size)
  proof if is_valid {
    prove every at, place in places {
      place < @x_by_y.size
        and @selects_with_gaps(place, region)
        and @position(place, region, key, :ascending) == below + at
        and @position(place, region, key, :descending) == total - 1 - below - at
    } by {
      @position_is_counted(sweep, slab, place)
    }
  }

  if direction is :descending { places.reverse() }
  places
}

fn Layers.size_of(self, sweep: Sweep, slab: Span) -> Size {
  claim if @has_slab(sweep, slab) { result == @between(sweep, slab.start, slab.end) }

  proof if @has_slab(sweep, slab) { @slab_is_counted(sweep, slab) }
  @count_with_gaps(sweep.region(slab))
}

// Returns a rank that has just `wanted` of the slab's `total` points below it. No two points share
// a rank, so a guess that's wrong by some points is wrong by at least as many ranks.
fn Layers.cut(self, sweep: Sweep, slab: Span, wanted: Size, total: Size) -> Size {
  spec is_valid =
    @has_slab(sweep, slab) and wanted <= total and total == @between(sweep, slab.start, slab.end)
  claim if is_valid {
    slab.start <= result <= slab.end and @between(sweep, slab.start, result) == wanted
  }

  var low = slab.start + wanted, high = slab.end - (total - wanted)
  proof if is_valid {
    @slab_is_limited(sweep, slab.start, slab.end)
    @side_moves(sweep, slab.start, high, slab.end)
  }

  while low < high {
    decreases high - low
    invariant if is_valid {
      slab.start <= low <= high <= slab.end
        and @between(sweep, slab.start, low) <= wanted <= @between(sweep, slab.start, high)
    }

    middle = (low + high) / 2
    excess = @size_of(sweep, Span { start: slab.start, end: middle }) - wanted
    if excess == 0 { return middle }
    proof if is_valid {
      @side_moves(sweep, slab.start, low, middle)
      @side_moves(sweep, slab.start, middle, high)
      @side_moves(sweep, slab.start, min(middle, middle - excess), max(middle, middle - excess))
    }

    if excess < 0 { low = middle - excess } else { high = middle - excess }
  }

  low
}

// Returns the places of a slab's points, lowest rank first. `size` is how many there are.
fn Layers.sorted_places(self, sweep: Sweep, slab: Span, size: Size) -> List<Size> {
  spec is_valid = @has_slab(sweep, slab)
  claim if is_valid { @are_sorted_places(result, sweep, slab) }

  listed = @places_with_gaps(sweep.region(slab), size)
  var found = listed.map(place => (@rank_at(sweep.key, place), u32(place)))
  prove found.map(point => Size(point.1)) == listed

  found.sort_by_int(point => point.0)
  places = found.map(point => Size(point.1))
  proof if is_valid { @sorting_counts(sweep, slab, places) }

  places
}

inline fn Layers.rank_at(self, key: SortKey, place: Size) -> u32 {
  claim if @is_built() and place < @x_by_y.size { result == @rank_of(key, place) }

  proof if @is_built() and place < @x_by_y.size { @rank_is_stored(place) }
  if key is :y { return @y_by_place[place] }

  leaves = @layers[@layers.size - 1]
  u32(leaves.node_start(place) + leaves.digits[place])
}
