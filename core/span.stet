// The ranks or positions from `start` up to `end`, which is left out.
pub data Span { start: Size, end: Size } where start <= end

pub fn Span.empty() -> Span { Span { start: 0, end: 0 } }

pub fn Span.size(self) -> Size { @end - @start }

pub fn Span.is_empty(self) -> Bool { @start == @end }

pub fn Span.has(self, n: Int) -> Bool { @start <= n < @end }

// The ranks that are in `span`, and not in `gap`. The two may overlap in any way.
pub data Ranks { span: Span, gap: Span = Span { start: 0, end: 0 } }

pub spec fn Ranks.has(self, rank: Int) -> Bool {
  @span.start <= rank < @span.end and not (@gap.start <= rank < @gap.end)
}

// The ranks below the gap, and those above it. Either may be empty.
pub inline fn Ranks.pieces(self) -> [Span; 2] {
  (start, end) = (@span.start, @span.end)
  [
    Span { start, end: @gap.start.clamp(start, end) },
    Span { start: @gap.end.clamp(start, end), end },
  ]
}
