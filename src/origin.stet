// The last place that the follower was sure of. A jump or a placing is measured from it, to tell
// whether it takes a repeat.

import ./candidate { Candidate }
import ./moves { max_omitted }
import ./observation { Observation }
import ./route
import ./script { Layout, Repeat, is_in_first_half }
import ./times { Times }
import ./trail { Trail }

pub data Place {
  position: Size = 0,

  // How far the script had been heard. It's less than the position if the last symbols were wrong,
  // or after a placing.
  heard_to: Size = 0,
}

pub data Origin {
  // Where the follower last heard the performer for sure, or a placing since then that took a
  // repeat.
  place: Place = Place {},

  // The passages that end here or earlier were behind the performer. It's further on than their
  // position if they were about to leave out a first ending.
  finished_to: Size = 0,

  // Where any other placing has led the follower, until the performer is heard again. It may have
  // been mistyped, so it neither finishes a passage nor undoes that.
  on_trust: Place? = none,
}

// The last place that the follower gave as sure, on the operator's word or its own.
pub fn Origin.last_given(self) -> Place { @on_trust else @place }

// Moves on to a leader that the follower is sure of, and that came there along the trail.
pub fn Origin.confirm(
  edit self,
  leader: Candidate,
  trail: Trail,
  takes_repeat: Bool,
  layout: Layout,
  times: Times,
) {
  claim @is_confirmed_at(leader.position, old self, layout.repeats)

  place = Place { position: leader.position, heard_to: leader.heard_to }

  // Wrong symbols after a placing don't bear out the operator's word.
  if takes_repeat or leader.has_just_heard() or @last_given().position == @place.position {
    self = Origin { place, finished_to: trail.symbol_after(place.position, layout, times) }
  } else {
    @on_trust = place
  }
}

// Takes in a placing at the symbol, which may have taken a repeat.
internal fn Origin.note_placing(edit self, symbol: Size, turn: Repeat?) {
  proved require if turn is some(repeat) { 0 <= repeat.from <= symbol }

  if turn is some(repeat) {
    // Nothing has been heard in the time through that begins here.
    self = Origin { place: Place { position: symbol, heard_to: repeat.from }, finished_to: symbol }
  } else {
    // What was heard further on says nothing of the way on from here.
    @on_trust = Place { position: symbol, heard_to: min(@place.heard_to, symbol) }
  }
}

// The finished passages that end at `first` or later, and may still be repeated.
pub fn Origin.finished_from(self, first: Int, layout: Layout, times: Times) -> List<Repeat> {
  layout.repeats_ending(first, @finished_to).filter(repeat => @may_go_back_to(repeat, times))
}

// The repeats that going straight back from here would take, by their first symbols. Of several
// that start together, it's the one that leaves out the fewest symbols, and then the longest.
pub fn Origin.nearly_finished(self, layout: Layout, times: Times) -> Map<Int, Repeat> {
  claim every first, repeat in result {
    layout.repeats.has(repeat)
      and @may_go_back_to(repeat, times)
      and @may_land_in(repeat, first, layout.repeats)
  }

  var by_start = Map<Int, Repeat>(), nearest: Int = @place.position
  for omitted in 0..max_omitted + 1 {
    furthest = route.symbol_beyond(@finished_to, omitted, layout, passage => times.of(passage))
    for repeat in reverse layout.repeats_ending(nearest, furthest) {
      // Going back over no more than half of a passage isn't a turn.
      is_turn = omitted < @place.position - repeat.from and @may_go_back_to(repeat, times)
      if is_turn and not by_start.has(repeat.from) { by_start[repeat.from] = repeat }
    }

    nearest = furthest + 1
  }

  by_start
}

// Wrong symbols alone don't put the performer in a passage, since they may have been noise before
// it.
pub fn Origin.may_go_back_to(self, repeat: Repeat, times: Times) -> Bool {
  repeat.from < @place.heard_to and repeat.is_permitted_in(times.of(repeat))
}

// Jumps are measured just as they were from the other origin.
pub spec fn Origin.measures_as(self, other: Origin) -> Bool {
  @place == other.place and @finished_to == other.finished_to
}

// The position is the last that was given, and jumps are measured from there or as they were.
pub spec fn Origin.is_confirmed_at(
  self,
  position: Int,
  earlier: Origin,
  repeats: [Repeat],
) -> Bool {
  @last_given().position == position
    and (@measures_as(earlier)
      or (@place.position == position
        and (@finished_to == position or repeats.any(repeat => repeat.first_ending == position))))
}

// The repeat is one of the script's, and the observation is like a symbol where a jump takes it.
pub spec fn Origin.is_jump_back<Symbol: Owned>(
  self,
  repeat: Repeat,
  observation: Observation<Symbol>,
  layout: Layout,
) -> Bool {
  layout.repeats.has(repeat) and any at in 0..observation.script_size() {
    @may_land_in(repeat, at, layout.repeats) and observation.is_heard_at(at)
  }
}

// The symbol is in the first half of a finished passage, or is the first of one that nearly is.
pub spec fn Origin.may_land_in(self, repeat: Repeat, symbol: Int, repeats: [Repeat]) -> Bool {
  opaque

  claim if result { repeat.from <= symbol < repeat.to }

  (repeat.to <= @finished_to and is_in_first_half(repeat, symbol))
    or (symbol == repeat.from < repeat.to and @is_near_end_of(repeat, repeats))
}

// It's inside the passage, and at most two symbols short of its end or of a first ending.
spec fn Origin.is_near_end_of(self, repeat: Repeat, repeats: [Repeat]) -> Bool {
  repeat.from < @place.position
    and (repeat.to <= @finished_to + 2 or any passage in repeats {
      passage.first_ending is some(start) and @finished_to < start <= @finished_to + 2
    })
}
