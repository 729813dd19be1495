// Shows that a slab's sides leave the right number of points outside it.
part of layers

// How many of the points in the slab's ranks of the other key have a rank from `low` up to `high`,
// outside the gap.
spec fn Layers.between(self, key: SortKey, gap: Span, across: Ranks, low: Int, high: Int) -> Int {
  opaque

  claim result >= 0

  range_list(0, @x_ranks.size).count(place => @is_between(place, key, gap, across, low, high))
}

spec fn Layers.is_between(
  self,
  place: Int,
  key: SortKey,
  gap: Span,
  across: Ranks,
  low: Int,
  high: Int,
) -> Bool {
  other = if key is :x { @y_at(place) } else { @x_at(place) }
  rank = @rank_of(key, place)
  low <= rank < high and not (gap.start <= rank < gap.end) and across.has(other)
}

spec fn Layers.has_slab(self, slab: Slab) -> Bool { @can_answer(slab.along, slab.across.span) }

// How many of the slab's points are below this rank.
spec fn Layers.below(self, slab: Slab, rank: Int) -> Int {
  @between(slab.key, slab.gap, slab.across, slab.along.start, rank)
}

spec fn Layers.holds(self, slab: Slab, place: Int) -> Bool {
  0 <= place < @x_ranks.size
    and @is_between(place, slab.key, slab.gap, slab.across, slab.along.start, slab.along.end)
}

pub proof fn Layers.ranks_differ(self, key: SortKey, a: Int, b: Int) {
  require @is_built(), 0 <= a < @x_ranks.size, 0 <= b < @x_ranks.size, a != b
  claim @rank_of(key, a) != @rank_of(key, b)

  nodes.position_is_filled(@x_ranks, @leaf_bits(), a)
  nodes.position_is_filled(@x_ranks, @leaf_bits(), b)
}

proof fn Layers.slabs_add_up(
  self,
  key: SortKey,
  gap: Span,
  across: Ranks,
  low: Int,
  middle: Int,
  high: Int,
) {
  require low <= middle <= high
  claim @between(key, gap, across, low, high)
    == @between(key, gap, across, low, middle) + @between(key, gap, across, middle, high)
}

proof fn Layers.slab_is_limited(self, key: SortKey, gap: Span, across: Ranks, low: Int, high: Int) {
  require @is_built(), low <= high
  claim @between(key, gap, across, low, high) <= high - low

  inside =
    range_list(0, @x_ranks.size).filter(place => @is_between(place, key, gap, across, low, high))
  prove every at, place in inside {
    every earlier in 0..at { @rank_of(key, inside[earlier]) != @rank_of(key, place) }
  } by {
    @ranks_differ(key, inside[earlier], place)
  }

  pigeonhole_in_range(inside, place => @rank_of(key, place), low, high)
}

// Moving a side by some ranks moves at most that many points past it.
proof fn Layers.side_moves(self, slab: Slab, from: Int, to: Int) {
  require @is_built(), slab.along.start <= from <= to
  claim 0 <= @below(slab, to) - @below(slab, from) <= to - from

  @slab_is_limited(slab.key, slab.gap, slab.across, from, to)
}

proof fn Layers.slab_is_counted(self, slab: Slab) {
  require @has_slab(slab)

  claim @selected_count(slab.region()) == @below(slab, slab.along.end)
}

proof fn Layers.rank_is_stored(self, place: Size) {
  require @is_built(), place < @x_ranks.size

  spec leaves = @layers[@layers.size - 1]
  claim place < @y_ranks.size and @y_ranks[place] == @y_at(place)
  claim place < leaves.digits.size
    and (place >> leaves.node_bits << leaves.node_bits) + leaves.digits[place] == @x_at(place)

  leaves.leaf_has_rank(@x_ranks, place)
}

// A list that has each of a slab's places once, in order, has each at its position in the slab.
proof fn Layers.sorting_counts(self, slab: Slab, places: [Size]) {
  require @is_built()
  require every place: Size { places.count_of(place) == Int(@holds(slab, place)) }
  require every at, place in places {
    every earlier in 0..at {
      @rank_of(slab.key, places[earlier]) <= @rank_of(slab.key, place)
    }
  }

  claim places.size == @below(slab, slab.along.end)
  claim every at, place in places {
    @holds(slab, place) and @below(slab, @rank_of(slab.key, place)) == at
  }

  prove every place in places { @holds(slab, place) } by { count_of_positive(places, place) }

  @members_count(slab, places, slab.along.end, @x_ranks.size)
  prove every at, place in places {
    every earlier in 0..at {
      @rank_of(slab.key, places[earlier]) < @rank_of(slab.key, place)
    }
  } by {
    counting.repeat_counts_twice(places, earlier, at)
    @ranks_differ(slab.key, places[earlier], place)
  }

  prove every at, place in places { @below(slab, @rank_of(slab.key, place)) == at } by {
    limit = @rank_of(slab.key, place)
    @members_count(slab, places, limit, @x_ranks.size)
    prove places == places[..at] + places[at..]
    prove places[..at].count(each => each < @x_ranks.size and @rank_of(slab.key, each) < limit)
      == at
    prove places[at..].count(each => each < @x_ranks.size and @rank_of(slab.key, each) < limit) == 0
  }
}

proof fn Layers.members_count(self, slab: Slab, places: [Size], limit: Int, end: Int) {
  require every place: Size { places.count_of(place) == Int(@holds(slab, place)) }
  require limit <= slab.along.end, 0 <= end <= @x_ranks.size, @x_ranks.size <= 1 << 56
  claim places.count(each => each < end and @rank_of(slab.key, each) < limit)
    == range_list(0, end)
      .count(place => @is_between(place, slab.key, slab.gap, slab.across, slab.along.start, limit))

  if end == 0 { return }
  @members_count(slab, places, limit, end - 1)
  prove places.count(each => each < end and @rank_of(slab.key, each) < limit)
    == places.count(each => each < end - 1 and @rank_of(slab.key, each) < limit)
      + if @rank_of(slab.key, end - 1) < limit { places.count_of(end - 1) } else { 0 }
}

// A point's position among those of the whole rectangle, from either end.
proof fn Layers.position_is_counted(self, whole: Slab, slab: Slab, place: Int) {
  require @has_slab(whole),
    slab.key == whole.key,
    slab.gap == whole.gap,
    slab.across == whole.across
  require @holds(slab, place)
  require whole.along.start <= slab.along.start, slab.along.end <= whole.along.end

  spec region = whole.region()
  spec lower = @below(whole, slab.along.start) + @below(slab, @rank_of(slab.key, place))
  claim @selects_with_gaps(place, region)
    and @position(place, region, slab.key, :ascending) == lower
  claim @position(place, region, slab.key, :descending)
    == @below(whole, whole.along.end) - 1 - lower

  (key, gap, across, rank) = (slab.key, slab.gap, slab.across, @rank_of(slab.key, place))
  @slabs_add_up(key, gap, across, whole.along.start, slab.along.start, rank)
  @slabs_add_up(key, gap, across, whole.along.start, rank, whole.along.end)
  @slabs_add_up(key, gap, across, rank, rank + 1, whole.along.end)
  @slab_is_limited(key, gap, across, rank, rank + 1)
  prove @between(key, gap, across, rank, rank + 1) >= 1 by {
    prove range_list(0, @x_ranks.size)[place] == place
  }

  prove @position(place, region, key, :ascending)
    == @between(key, gap, across, whole.along.start, rank)
  prove @position(place, region, key, :descending)
    == @between(key, gap, across, rank + 1, whole.along.end)
}
