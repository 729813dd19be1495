// The ranks or positions from `start` up to `end`, which is left out.
pub data Span { start: Size, end: Size } where start <= end

pub fn Span.empty() -> Span { Span { start: 0, end: 0 } }

pub fn Span.size(self) -> Size { @end - @start }

pub fn Span.is_empty(self) -> Bool { @start == @end }

pub fn Span.has(self, n: Int) -> Bool { @start <= n < @end }

// The ranks that are in `span`, and not in `gap`. The two may overlap in any way.
pub data Ranks { span: Span, gap: Span = Span { start: 0, end: 0 } }

pub spec fn Ranks.has(self, rank: Int) -> Bool {
  @span.start <= rank < @span.end and not (@gap.start <= rank < @gap.end)
}

// The ranks below the gap, and those above it. Either may be empty.
pub inline fn Ranks.pieces(self) -> [Span; 2] {
  (start, end) = (@span.start, @span.end)
  [
    Span { start, end: @gap.start.clamp(start, end) },
    Span { start: @gap.end.clamp(start, end), end },
  ]
}

// The points whose x and y are both among these ranks.
pub data Region { x: Ranks, y: Ranks }

// Calls `f` with the x and y of rectangles that fill the region, and share no point. The four calls
// are written out, so that a caller's proof needs no invariant for them.
pub inline fn Region.each_rectangle<E>(self, f: fn(Span, Span) fails E) fails E {
  if @x.gap.is_empty() and @y.gap.is_empty() { return f(@x.span, @y.span) }

  ([left, right], [bottom, top]) = (@x.pieces(), @y.pieces())
  f(left, bottom)
  f(left, top)
  f(right, bottom)
  f(right, top)
}
