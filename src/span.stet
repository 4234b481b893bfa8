// A plain range of the script, for where a `Repeat` would be one that nobody wrote.

// The symbols from `from` up to but not including `to`.
pub data Span { from: Int, to: Int }

pub fn Span.has(self, symbol: Int) -> Bool { @from <= symbol < @to }

// The symbols that are in both.
pub fn Span.overlap(self, other: Span) -> Span {
  Span { from: max(@from, other.from), to: min(@to, other.to) }
}
