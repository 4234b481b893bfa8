// Tells a retake from before a passage from a turn that's made on wrong symbols.
//
// In a long script a jump costs more than several slips, so those would otherwise carry a performer
// to the passage's end and round its repeat.

import ./candidate { Candidate, max_misses }
import ./moves { max_omitted }
import ./observation { Observation }
import ./route
import ./script { Layout, Repeat }
import ./times { Times }

// The latest observations that were out of place, and like the symbol just before a passage.
pub type LeadIns {
  // By the passage's start, how many observations ago that last happened.
  ages: Map<Int, Age>,
}

type Age = Int where 1 <= it <= max_misses

pub fn LeadIns.new() -> LeadIns { LeadIns { ages: Map() } }

// Takes in an observation. One that's out of place leads in to each passage that starts just after
// a symbol that it's like.
pub fn LeadIns.after<Symbol: Owned>(
  self,
  observation: Observation<Symbol>,
  is_out_of_place: Bool,
  layout: Layout,
) -> LeadIns {
  var ages = Map<Int, Age>()
  for start, age in @ages {
    if age < max_misses { ages[start] = age + 1 }
  }

  if is_out_of_place {
    for repeat in layout.repeats {
      if repeat.from > 0 and observation.is_like(repeat.from - 1) { ages[repeat.from] = 1 }
    }
  }

  LeadIns { ages }
}

// Whether the candidate is taking a repeat, by this step or on wrong symbols before it, though the
// performer was well short of its end and has gone back to before it.
pub fn LeadIns.rule_out(
  self,
  candidate: Candidate,
  repeat: Repeat?,
  layout: Layout,
  times: Times,
) -> Bool {
  claim if candidate.misses == 0 { not result }

  turn = (repeat else candidate.unheard_turn?.value) else return false
  age = @ages.get(turn.from) else return false
  if age > candidate.misses { return false }

  // Its own trail won't do, since a turn starts the counts inside the passage afresh.
  next = route.symbol_after(candidate.heard_to, layout, passage => times.of(passage))
  route.symbol_beyond(next, max_omitted, layout, passage => times.of(passage)) < turn.to
}
