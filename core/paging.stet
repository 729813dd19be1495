// Finds a page of a rectangle's points, sorted by one of their ranks.
//
// A page's points are all those in one slab of the rectangle. So two binary searches by `count`
// find the slab's sides, and then only its points are listed and sorted.
part of layers

pub type SortKey = x | y
pub type Direction = ascending | descending

// A skip, a limit or a position. It may be larger than any Size.
pub type Whole = Int where it >= 0

// A rectangle, as its span and gap of the key that's sorted by, and its ranks of the other.
type Slab { key: SortKey, along: Span, gap: Span, across: Ranks }

fn Slab.new(key: SortKey, region: Region) -> Slab {
  (along, across) = if key is :x { (region.x, region.y) } else { (region.y, region.x) }
  Slab { key, along: along.span, gap: along.gap, across }
}

fn Slab.region(self) -> Region {
  along = Ranks { span: @along, gap: @gap }
  if @key is :x { Region { x: along, y: @across } } else { Region { x: @across, y: along } }
}

fn Slab.part(self, start: Size, end: Size) -> Slab { Slab { ..self, along: Span { start, end } } }

pub spec fn Layers.rank_of(self, key: SortKey, place: Int) -> Int {
  if key is :x { @x_at(place) } else { @y_at(place) }
}

pub spec fn Layers.comes_first(self, a: Int, b: Int, key: SortKey, direction: Direction) -> Bool {
  match direction {
    :ascending => @rank_of(key, a) < @rank_of(key, b)
    :descending => @rank_of(key, a) > @rank_of(key, b)
  }
}

// How many of a rectangle's points come before the one at this place.
pub spec fn Layers.position(
  self,
  place: Int,
  region: Region,
  key: SortKey,
  direction: Direction,
) -> Int {
  opaque

  range_list(0, @x_ranks.size).count(
    other => @selects_with_gaps(other, region) and @comes_first(other, place, key, direction)
  )
}

// Returns the places of a page's points, in order.
pub fn Layers.page(
  self,
  region: Region,
  key: SortKey,
  direction: Direction,
  skip: Whole,
  limit: Whole,
) -> List<Size> {
  spec is_valid = @can_answer_with_gaps(region)
  claim if is_valid {
    result.size == max(min(limit, @selected_count(region) - skip), 0)
  }

  claim if is_valid {
    every at, place in result {
      place < @x_ranks.size
        and @selects_with_gaps(place, region)
        and @position(place, region, key, direction) == skip + at
    }
  }

  whole = Slab.new(key, region)
  total = @size_of(whole)
  proof if is_valid { @slab_is_counted(whole) }
  size = min(limit, total - skip)
  if size <= 0 { return [] }

  below = if direction is :ascending { skip } else { total - skip - size }
  rest = whole.part(@cut(whole, below, total), whole.along.end)
  proof if is_valid {
    @slabs_add_up(
      key, whole.gap, whole.across, whole.along.start, rest.along.start, whole.along.end,
    )
  }

  slab = rest.part(rest.along.start, @cut(rest, size, total - below))

  var places = @sorted_places(slab, size)
  proof if is_valid {
    prove every at, place in places {
      place < @x_ranks.size
        and @selects_with_gaps(place, region)
        and @position(place, region, key, :ascending) == below + at
        and @position(place, region, key, :descending) == total - 1 - below - at
    } by {
      @position_is_counted(whole, slab, place)
    }
  }

  if direction is :descending { places.reverse() }
  places
}

fn Layers.size_of(self, slab: Slab) -> Size {
  claim if @has_slab(slab) { result == @below(slab, slab.along.end) }

  proof if @has_slab(slab) { @slab_is_counted(slab) }
  @count_with_gaps(slab.region())
}

// Returns a rank that has just `wanted` of the slab's `total` points below it. No two points share
// a rank, so a guess that's wrong by some points is wrong by at least as many ranks.
fn Layers.cut(self, slab: Slab, wanted: Size, total: Size) -> Size {
  spec is_valid = @has_slab(slab) and wanted <= total and total == @below(slab, slab.along.end)
  claim if is_valid {
    slab.along.start <= result <= slab.along.end and @below(slab, result) == wanted
  }

  var low = slab.along.start + wanted, high = slab.along.end - (total - wanted)
  proof if is_valid {
    @slab_is_limited(slab.key, slab.gap, slab.across, slab.along.start, slab.along.end)
    @side_moves(slab, slab.along.start, low)
    @side_moves(slab, high, slab.along.end)
  }

  while low < high {
    decreases high - low
    invariant if is_valid {
      slab.along.start <= low <= high <= slab.along.end
        and @below(slab, low) <= wanted <= @below(slab, high)
    }

    middle = (low + high) / 2
    excess = @size_of(slab.part(slab.along.start, middle)) - wanted
    if excess == 0 { return middle }
    proof if is_valid {
      @side_moves(slab, low, middle)
      @side_moves(slab, middle, high)
      @side_moves(slab, min(middle, middle - excess), max(middle, middle - excess))
    }

    if excess < 0 { low = middle - excess } else { high = middle - excess }
  }

  low
}

// Returns the places of a slab's points, lowest rank first. `size` is how many there are.
fn Layers.sorted_places(self, slab: Slab, size: Size) -> List<Size> {
  spec is_valid = @has_slab(slab)
  claim if is_valid { result.size == @below(slab, slab.along.end) }
  claim if is_valid {
    every at, place in result {
      @holds(slab, place) and @below(slab, @rank_of(slab.key, place)) == at
    }
  }

  listed = @places_with_gaps(slab.region(), size)
  var found = listed.map(place => (@rank_at(slab.key, place), u32(place)))
  prove found.map(point => Size(point.1)) == listed

  found.sort_by_int(point => point.0)
  places = found.map(point => Size(point.1))
  proof if is_valid { @sorting_counts(slab, places) }

  places
}

inline fn Layers.rank_at(self, key: SortKey, place: Size) -> u32 {
  claim if @is_built() and place < @x_ranks.size { result == @rank_of(key, place) }

  proof if @is_built() and place < @x_ranks.size { @rank_is_stored(place) }
  if key is :y { return @y_ranks[place] }

  leaves = @layers[@layers.size - 1]
  u32(leaves.node_start(place) + leaves.digits[place])
}
