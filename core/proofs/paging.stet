// Shows that a slab's sides leave the right number of points outside it.
part of layers

// How many points a slab from `low` up to `high` has.
spec fn Layers.between(self, sweep: Sweep, low: Int, high: Int) -> Int {
  opaque

  claim result >= 0

  range_list(0, @x_by_y.size).count(place => @is_between(place, sweep, low, high))
}

spec fn Layers.is_between(self, place: Int, sweep: Sweep, low: Int, high: Int) -> Bool {
  other = if sweep.key is :x { @y_at(place) } else { @x_at(place) }
  (rank, gap) = (@rank_of(sweep.key, place), sweep.along.gap)
  low <= rank < high and not (gap.start <= rank < gap.end) and sweep.across.has(other)
}

spec fn Layers.has_slab(self, sweep: Sweep, slab: Span) -> Bool {
  @can_answer(slab, sweep.across.span)
}

spec fn Layers.holds(self, sweep: Sweep, slab: Span, place: Int) -> Bool {
  0 <= place < @x_by_y.size and @is_between(place, sweep, slab.start, slab.end)
}

// The list has each of the slab's places, after as many as have a lower rank.
spec fn Layers.are_sorted_places(self, places: [Size], sweep: Sweep, slab: Span) -> Bool {
  places.size == @between(sweep, slab.start, slab.end) and every at, place in places {
    @holds(sweep, slab, place) and @between(sweep, slab.start, @rank_of(sweep.key, place)) == at
  }
}

pub proof fn Layers.ranks_differ(self, key: SortKey, a: Int, b: Int) {
  require @is_built(), 0 <= a < @x_by_y.size, 0 <= b < @x_by_y.size, a != b
  claim @rank_of(key, a) != @rank_of(key, b)

  nodes.position_is_filled(@x_by_y, @leaf_bits(), a)
  nodes.position_is_filled(@x_by_y, @leaf_bits(), b)
}

proof fn Layers.slabs_add_up(self, sweep: Sweep, low: Int, middle: Int, high: Int) {
  require low <= middle <= high
  claim @between(sweep, low, high) == @between(sweep, low, middle) + @between(sweep, middle, high)
}

proof fn Layers.slab_is_limited(self, sweep: Sweep, low: Int, high: Int) {
  require @is_built(), low <= high
  claim @between(sweep, low, high) <= high - low

  inside = range_list(0, @x_by_y.size).filter(place => @is_between(place, sweep, low, high))
  prove every at, place in inside {
    every earlier in 0..at {
      @rank_of(sweep.key, inside[earlier]) != @rank_of(sweep.key, place)
    }
  } by {
    @ranks_differ(sweep.key, inside[earlier], place)
  }

  pigeonhole_in_range(inside, place => @rank_of(sweep.key, place), low, high)
}

// Moving a slab's far side by some ranks moves at most that many points past it.
proof fn Layers.side_moves(self, sweep: Sweep, start: Int, from: Int, to: Int) {
  require @is_built(), start <= from <= to
  claim 0 <= @between(sweep, start, to) - @between(sweep, start, from) <= to - from

  @slab_is_limited(sweep, from, to)
}

proof fn Layers.slab_is_counted(self, sweep: Sweep, slab: Span) {
  require @has_slab(sweep, slab)
  claim @selected_count(sweep.region(slab)) == @between(sweep, slab.start, slab.end)
}

proof fn Layers.rank_is_stored(self, place: Size) {
  require @is_built(), place < @x_by_y.size

  spec leaves = @layers[@layers.size - 1]
  claim place < @y_by_place.size and @y_by_place[place] == @y_at(place)
  claim place < leaves.digits.size
    and (place >> leaves.node_bits << leaves.node_bits) + leaves.digits[place] == @x_at(place)

  leaves.leaf_has_rank(@x_by_y, place)
}

// A list that has each of a slab's places once, in order, has each at its position in the slab.
proof fn Layers.sorting_counts(self, sweep: Sweep, slab: Span, places: [Size]) {
  require @is_built()
  require every place: Size { places.count_of(place) == Int(@holds(sweep, slab, place)) }
  require every at, place in places {
    every earlier in 0..at {
      @rank_of(sweep.key, places[earlier]) <= @rank_of(sweep.key, place)
    }
  }

  claim @are_sorted_places(places, sweep, slab)

  prove every place in places { @holds(sweep, slab, place) } by { count_of_positive(places, place) }

  @members_count(sweep, slab, places, slab.end, @x_by_y.size)
  prove every at, place in places {
    every earlier in 0..at {
      @rank_of(sweep.key, places[earlier]) < @rank_of(sweep.key, place)
    }
  } by {
    counting.repeat_counts_twice(places, earlier, at)
    @ranks_differ(sweep.key, places[earlier], place)
  }

  prove every at, place in places {
    @between(sweep, slab.start, @rank_of(sweep.key, place)) == at
  } by {
    limit = @rank_of(sweep.key, place)
    @members_count(sweep, slab, places, limit, @x_by_y.size)
    prove places == places[..at] + places[at..]
    prove places[..at].count(each => each < @x_by_y.size and @rank_of(sweep.key, each) < limit)
      == at
    prove places[at..].count(each => each < @x_by_y.size and @rank_of(sweep.key, each) < limit) == 0
  }
}

proof fn Layers.members_count(
  self,
  sweep: Sweep,
  slab: Span,
  places: [Size],
  limit: Int,
  end: Int,
) {
  require every place: Size { places.count_of(place) == Int(@holds(sweep, slab, place)) }
  require limit <= slab.end, 0 <= end <= @x_by_y.size, @x_by_y.size <= 1 << 56
  claim places.count(each => each < end and @rank_of(sweep.key, each) < limit)
    == range_list(0, end).count(place => @is_between(place, sweep, slab.start, limit))

  if end == 0 { return }
  @members_count(sweep, slab, places, limit, end - 1)
  prove places.count(each => each < end and @rank_of(sweep.key, each) < limit)
    == places.count(each => each < end - 1 and @rank_of(sweep.key, each) < limit)
      + if @rank_of(sweep.key, end - 1) < limit { places.count_of(end - 1) } else { 0 }
}

// A point's position among those of the whole region, from either end.
proof fn Layers.position_is_counted(self, sweep: Sweep, slab: Span, place: Int) {
  spec (key, whole) = (sweep.key, sweep.along.span)

  require @has_slab(sweep, whole), @holds(sweep, slab, place)
  require whole.start <= slab.start, slab.end <= whole.end

  spec (region, rank) = (sweep.region(whole), @rank_of(key, place))
  spec lower = @between(sweep, whole.start, slab.start) + @between(sweep, slab.start, rank)
  claim @selects_with_gaps(place, region) and @position(place, region, key, :ascending) == lower
  claim @position(place, region, key, :descending)
    == @between(sweep, whole.start, whole.end) - 1 - lower

  @slabs_add_up(sweep, whole.start, slab.start, rank)
  @slabs_add_up(sweep, whole.start, rank, whole.end)
  @slabs_add_up(sweep, rank, rank + 1, whole.end)
  @slab_is_limited(sweep, rank, rank + 1)
  prove @between(sweep, rank, rank + 1) >= 1 by {
    prove range_list(0, @x_by_y.size)[place] == place
  }

  prove @position(place, region, key, :ascending) == @between(sweep, whole.start, rank)
  prove @position(place, region, key, :descending) == @between(sweep, rank + 1, whole.end)
}
