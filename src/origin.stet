// The place that a jump or a placing is measured from, to tell whether it takes a repeat.

import ./script { Layout, Repeat }
import ./times { Times }

// It's where the follower last heard the performer for sure, or a placing since then that took a
// repeat. Any other placing leaves it alone, since that may have been mistyped.
pub data Origin {
  position: Size = 0,

  // The passages that end here or earlier were behind the performer. It's further on than their
  // position if they were about to leave out a first ending.
  finished_to: Size = 0,

  // How far the script had been heard. It's less than the position if the last symbols were wrong,
  // or after a placing.
  heard_to: Size = 0,
}

// The finished passages that end at `first` or later, and may still be repeated.
pub fn Origin.finished_from(self, first: Int, layout: Layout, times: Times) -> List<Repeat> {
  layout.repeats_ending(first, @finished_to).filter(repeat => @may_go_back_to(repeat, times))
}

// Wrong symbols alone don't put the performer in a passage, since they may have been noise before
// it.
pub fn Origin.may_go_back_to(self, repeat: Repeat, times: Times) -> Bool {
  repeat.from < @heard_to and repeat.is_permitted_in(times.of(repeat))
}
