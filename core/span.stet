// The ranks or positions from `start` up to `end`, which is left out.
pub data Span { start: Size, end: Size } where start <= end

pub fn Span.empty() -> Span { Span { start: 0, end: 0 } }

pub fn Span.size(self) -> Size { @end - @start }

pub fn Span.is_empty(self) -> Bool { @start == @end }

pub fn Span.has(self, n: Int) -> Bool { @start <= n < @end }
