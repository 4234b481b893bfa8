// The written way over the first endings that are left out on their last time.

import ./script { Layout }
import ./times { Times }
import ./trail { Trail }

// The symbol that comes after a position, if no repeat is taken there.
pub fn symbol_after(position: Size, layout: Layout, trail: Trail, times: Times) -> Size {
  var at = position
  while layout.signs_between(at, at).last() is some(sign)
      and sign.repeat.leaves_out(at, trail.time_through(sign.repeat, times)) {
    decreases layout.size - at

    at = sign.repeat.to
  }

  at
}

// The symbol that's `back` before a position. It's negative if there aren't that many.
pub fn symbol_before(
  position: Size,
  back: Size,
  layout: Layout,
  trail: Trail,
  times: Times,
) -> Int {
  if not layout.has_counts() { return position - back }

  var at = position - min(back, 1)
  for _ in 1..back { at = position_before(at, layout, trail, times) - 1 }
  at
}

// Where the performer was, just before they came to the symbol without taking a repeat.
fn position_before(symbol: Int, layout: Layout, trail: Trail, times: Times) -> Int {
  var at = symbol
  loop {
    decreases at

    sign = layout.signs_between(at, at).last_where(sign => {
      sign.repeat.leaves_out(at - 1, trail.time_through(sign.repeat, times))
    })

    at = sign?.repeat.first_ending else return at
  }
}
