// Counts and lists the points of a region, whose ranks may have gaps, as those of an interval that
// wraps round do. `count` and `each` allow no gap, so they get one rectangle of it at a time.
part of layers

pub spec fn Layers.can_answer_with_gaps(self, region: Region) -> Bool {
  @can_answer(region.x.span, region.y.span)
}

// Whether a scan would select the point at this place.
pub spec fn Layers.selects_with_gaps(self, place: Int, region: Region) -> Bool {
  region.x.has(@x_at(place)) and region.y.has(@y_at(place))
}

pub spec fn Layers.selected_count(self, region: Region) -> Int {
  range_list(0, @x_by_y.size).count(place => @selects_with_gaps(place, region))
}

pub inline fn Layers.count_with_gaps(self, region: Region) -> Size {
  claim if @can_answer_with_gaps(region) { result == @selected_count(region) }

  proof if @can_answer_with_gaps(region) { @pieces_add_up(region) }
  var total = 0
  region.each_rectangle((x, y) => total += @count(x, y))
  total
}

// Calls `visit` with the place of each point.
pub inline fn Layers.each_with_gaps<E>(self, region: Region, visit: fn(Size) fails E) -> Visited
    fails E {
  claim if succeeds and @can_answer_with_gaps(region) {
    every place: Size {
      result.count_of(place) == Int(@selects_with_gaps(place, region))
    }
  }

  var visited: Visited = proof_only([])
  region.each_rectangle((x, y) => visited = joined(visited, @each(x, y, visit)))
  visited
}

// A closure can't call `proof_only` itself.
inline fn joined(first: Visited, second: Visited) -> Visited { proof_only(first + second) }

// Returns the place of each point. `size` is how many there are. It doesn't call `each_with_gaps`,
// whose claim says nothing of a closure's list.
fn Layers.places_with_gaps(self, region: Region, size: Size) -> List<Size> {
  claim if @can_answer_with_gaps(region) {
    every place: Size {
      result.count_of(place) == Int(@selects_with_gaps(place, region))
    }
  }

  var places = List<Size>()
  places.reserve_exact(size)
  region.each_rectangle((x, y) => @add_places(edit places, x, y))
  places
}

fn Layers.add_places(self, edit places: List<Size>, x: Span, y: Span) {
  claim if @can_answer(x, y) {
    every place: Size {
      places.count_of(place) == (old places).count_of(place) + Int(@selects(place, x, y))
    }
  }

  visited = @each(x, y, place => places.push(place))
  prove places == old places + visited
}
