part of layers

// What `count` returns.
spec fn Layers.scanned_count(self, x: Span, y: Span) -> Int {
  if y.end <= @x_by_y.size { @x_by_y[y.start..y.end].count(rank => x.has(rank)) } else { 0 }
}

proof fn Layers.pieces_add_up(self, region: Region) {
  require @can_answer_with_gaps(region)

  spec (xs, ys) = (region.x.pieces(), region.y.pieces())
  claim if region.x.gap.is_empty() and region.y.gap.is_empty() {
    @selected_count(region) == @scanned_count(region.x.span, region.y.span)
  }

  claim @selected_count(region)
    == @scanned_count(xs[0], ys[0])
      + @scanned_count(xs[0], ys[1])
      + @scanned_count(xs[1], ys[0])
      + @scanned_count(xs[1], ys[1])

  @scan_by_place(region.x.span, region.y.span)
  @scan_by_place(xs[0], ys[0])
  @scan_by_place(xs[0], ys[1])
  @scan_by_place(xs[1], ys[0])
  @scan_by_place(xs[1], ys[1])
  @is_in_one_piece(region, @x_by_y.size)
}

// How many of the places before `end` are in a rectangle.
spec fn Layers.count_before(self, x: Span, y: Span, end: Int) -> Int {
  range_list(0, end).count(place => @selects(place, x, y))
}

proof fn Layers.is_in_one_piece(self, region: Region, end: Int) {
  require end >= 0

  spec (xs, ys) = (region.x.pieces(), region.y.pieces())
  claim range_list(0, end).count(place => @selects_with_gaps(place, region))
    == @count_before(xs[0], ys[0], end)
      + @count_before(xs[0], ys[1], end)
      + @count_before(xs[1], ys[0], end)
      + @count_before(xs[1], ys[1], end)

  if end > 0 { @is_in_one_piece(region, end - 1) }
}
