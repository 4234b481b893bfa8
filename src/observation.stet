// One observation, and how well it fits each of the script's symbols. It's the only thing that
// looks at a symbol, so the rest of the search deals in indexes and costs.

import ./costs { Likeness, Mismatch }
import ./script { Repeat }

// The script's symbols, and the user's way of comparing one with what's observed.
pub data Matcher<Symbol: Owned> { symbols: List<Symbol>, likeness: fn(Symbol, Symbol) -> Likeness }

pub data Observation<Symbol: Owned> {
  matcher: read Matcher<Symbol>,
  symbol: read Symbol,
  time: Duration,
}

pub fn Observation.script_size(self) -> Size { @matcher.symbols.size }

// The cost of taking it for the symbol at this index.
pub fn Observation.mismatch(self, at: Int) -> Mismatch {
  require 0 <= at < @script_size()

  costs.of_mismatch(@matcher.likeness(@matcher.symbols[at], @symbol))
}

// The same cost, or none if the observation isn't like the symbol. A wide search asks this of every
// symbol, so those that are plainly unlike it are turned away before a cost is worked out.
pub fn Observation.mismatch_if_alike(self, at: Int) -> Mismatch? {
  require 0 <= at < @script_size()

  claim result == if @is_heard_at(at) { some(@mismatch(at)) } else { none }

  likeness = @matcher.likeness(@matcher.symbols[at], @symbol)
  if likeness <= 0.499 { return none }

  mismatch = costs.of_mismatch(likeness)
  if costs.is_alike(mismatch) { mismatch } else { none }
}

// There's a symbol at this index, and the observation is like it.
pub fn Observation.is_like(self, at: Int) -> Bool {
  0 <= at < @script_size() and costs.is_alike(@mismatch(at))
}

// There's a symbol at this index, and the observation is just as it's written.
pub fn Observation.matches(self, at: Int) -> Bool {
  0 <= at < @script_size() and @mismatch(at) == 0
}

pub spec fn Observation.is_heard_at(self, at: Int) -> Bool {
  0 <= at < @script_size() and costs.is_alike(@mismatch(at))
}

// It's like the symbol at `at`, or one of the three before it.
pub spec fn Observation.is_heard_near(self, at: Int) -> Bool {
  any near in 0..@script_size() { at - 3 <= near <= at and @is_heard_at(near) }
}

pub spec fn Observation.is_heard_in(self, repeat: Repeat) -> Bool {
  any at in 0..@script_size() { repeat.from <= at < repeat.to and @is_heard_at(at) }
}
