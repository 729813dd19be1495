// Counts and lists the points whose ranks may have a gap, as those of an interval that wraps round
// do. They fill up to four rectangles, which share no point.
part of layers

pub spec fn Layers.can_answer_in(self, x: Ranks, y: Ranks) -> Bool { @can_answer(x.span, y.span) }

// Whether a scan would select the point at this place.
pub spec fn Layers.is_in(self, place: Int, x: Ranks, y: Ranks) -> Bool {
  x.has(@x_at(place)) and y.has(@y_at(place))
}

pub spec fn Layers.selected_count(self, x: Ranks, y: Ranks) -> Int {
  range_list(0, @x_ranks.size).count(place => @is_in(place, x, y))
}

pub inline fn Layers.count_in(self, x: Ranks, y: Ranks) -> Size {
  claim if @can_answer_in(x, y) { result == @selected_count(x, y) }

  proof if @can_answer_in(x, y) { @pieces_add_up(x, y) }
  if x.gap.is_empty() and y.gap.is_empty() { return @count(x.span, y.span) }

  ([left, right], [bottom, top]) = (x.pieces(), y.pieces())
  @count(left, bottom) + @count(left, top) + @count(right, bottom) + @count(right, top)
}

// Calls `visit` with the place of each point.
pub inline fn Layers.each_in<E>(self, x: Ranks, y: Ranks, visit: fn(Size) fails E) -> Visited
    fails E {
  claim if succeeds and @can_answer_in(x, y) {
    every place: Size { result.count_of(place) == Int(@is_in(place, x, y)) }
  }

  if x.gap.is_empty() and y.gap.is_empty() { return @each(x.span, y.span, visit) }

  ([left, right], [bottom, top]) = (x.pieces(), y.pieces())
  on_left = (@each(left, bottom, visit), @each(left, top, visit))
  on_right = (@each(right, bottom, visit), @each(right, top, visit))
  proof_only(on_left.0 + on_left.1 + on_right.0 + on_right.1)
}
