// The written way over the first endings that are left out on their last time.
//
// Each function's `time_through` says which time through a counted passage the performer is in.

import ./script { Layout, Repeat, has_ending_over }

// The symbol that comes after a position, if no repeat is taken there.
pub fn symbol_after(position: Size, layout: Layout, time_through: fn(Repeat) -> Int) -> Size {
  claim result == position or layout.repeats.any(repeat => repeat.first_ending == position)

  var at = position
  while layout.signs_between(at, at).last() is some(sign)
      and sign.repeat.leaves_out(at, time_through(sign.repeat)) {
    decreases Int.max_value() - at

    at = sign.repeat.to
  }

  at
}

// The symbol that's `ahead` after another, or the script's end if there aren't that many.
pub fn symbol_beyond(
  symbol: Size,
  ahead: Size,
  layout: Layout,
  time_through: fn(Repeat) -> Int,
) -> Size {
  claim result <= symbol + ahead or any repeat in layout.repeats {
    repeat.first_ending is some(start) and symbol < start <= symbol + ahead
  }

  var at = symbol
  for _ in 0..ahead {
    if at >= layout.size { break }
    at = symbol_after(at + 1, layout, time_through)
  }

  at
}

// The symbol that's `back` before a position. It's negative if there aren't that many.
pub fn symbol_before(
  position: Size,
  back: Size,
  layout: Layout,
  time_through: fn(Repeat) -> Int,
) -> Int {
  require back >= 1

  claim result <= position - back
  claim result == position - back
    or has_ending_over(layout.repeats, position - back + 1, position - 1)

  if not layout.has_counts() { return position - back }

  var at = position - 1
  for step in 1..back {
    invariant -step <= at <= position - step

    at = position_before(at, layout, time_through) - 1
  }

  at
}

// Where the performer was, just before they came to the symbol without taking a repeat.
fn position_before(symbol: Int, layout: Layout, time_through: fn(Repeat) -> Int) -> Int {
  claim result == symbol
    or (0 < result < symbol and has_ending_over(layout.repeats, symbol, symbol))

  var at = symbol
  loop {
    decreases at - Int.min_value()

    // Of the first endings that were left out on the way here, the outermost comes last.
    var earlier = at
    for sign in layout.signs_between(at, at) {
      if sign.repeat.leaves_out(at - 1, time_through(sign.repeat)) {
        earlier = sign.repeat.last_end()
      }
    }

    if earlier == at { return at }
    at = earlier
  }
}
