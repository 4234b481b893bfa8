// The place that a jump or a placing is measured from, to tell whether it takes a repeat.

import ./landings { is_in_first_half }
import ./moves { max_omitted }
import ./route
import ./script { Layout, Repeat }
import ./times { Times }

// It's where the follower last heard the performer for sure, or a placing since then that took a
// repeat. Any other placing leaves it alone, since that may have been mistyped.
pub data Origin {
  position: Size = 0,

  // The passages that end here or earlier were behind the performer. It's further on than their
  // position if they were about to leave out a first ending.
  finished_to: Size = 0,

  // How far the script had been heard. It's less than the position if the last symbols were wrong,
  // or after a placing.
  heard_to: Size = 0,
}

// The finished passages that end at `first` or later, and may still be repeated.
pub fn Origin.finished_from(self, first: Int, layout: Layout, times: Times) -> List<Repeat> {
  layout.repeats_ending(first, @finished_to).filter(repeat => @may_go_back_to(repeat, times))
}

// The repeats that going straight back from here would take, by their first symbols. Of several
// that start together, it's the one that leaves out the fewest symbols, and then the longest.
pub fn Origin.turns(self, layout: Layout, times: Times) -> Map<Int, Repeat> {
  claim every first, repeat in result {
    layout.repeats.has(repeat)
      and @may_go_back_to(repeat, times)
      and @may_land_in(repeat, first, layout.repeats)
  }

  var turns = Map<Int, Repeat>(), nearest: Int = @position
  for omitted in 0..max_omitted + 1 {
    furthest = route.symbol_beyond(@finished_to, omitted, layout, passage => times.of(passage))
    for repeat in reverse layout.repeats_ending(nearest, furthest) {
      // Going back over no more than half of a passage isn't a turn.
      is_turn = omitted < @position - repeat.from and @may_go_back_to(repeat, times)
      if is_turn and not turns.has(repeat.from) { turns[repeat.from] = repeat }
    }

    nearest = furthest + 1
  }

  turns
}

// Wrong symbols alone don't put the performer in a passage, since they may have been noise before
// it.
pub fn Origin.may_go_back_to(self, repeat: Repeat, times: Times) -> Bool {
  repeat.from < @heard_to and repeat.is_permitted_in(times.of(repeat))
}

// The symbol is in the first half of a finished passage, or is the first of one that nearly is.
pub spec fn Origin.may_land_in(self, repeat: Repeat, symbol: Int, repeats: [Repeat]) -> Bool {
  opaque

  claim if result { repeat.from <= symbol < repeat.to }

  (repeat.to <= @finished_to and is_in_first_half(repeat, symbol))
    or (symbol == repeat.from < repeat.to and @is_near_end_of(repeat, repeats))
}

// It's inside the passage, and at most two symbols short of its end or of a first ending.
spec fn Origin.is_near_end_of(self, repeat: Repeat, repeats: [Repeat]) -> Bool {
  repeat.from < @position
    and (repeat.to <= @finished_to + 2 or any passage in repeats {
      passage.first_ending is some(start) and @finished_to < start <= @finished_to + 2
    })
}
