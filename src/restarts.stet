// Remembers a jump back into a finished passage's first half, while it sounds like going on.
//
// The search only looks for a jump once an observation is out of place. By then the performer may
// be in the passage's second half, where a landing would take no repeat.

import ./observation { Observation }
import ./origin { Origin }
import ./script { Layout, Repeat, is_in_first_half }
import ./times { Times }

// The latest observations are like a finished passage's symbols before `at`, from the end of its
// first half on.
pub data Restart { repeat: Repeat, at: Int }

// A jump to a passage's first half has to pass the end of that half, or come to a first ending
// that's left out, before it needs a restart. So no other symbol has to be watched.
fn Restart.new(repeat: Repeat, times: Times) -> Restart {
  claim result.repeat == repeat
    and if 0 <= repeat.from < repeat.to { is_in_first_half(repeat, result.at) }

  at = repeat.end_of_first_half()
  if repeat.first_ending is some(start)
      and repeat.from < start
      and repeat.leaves_out(at, times.next_of(repeat)) {
    return Restart { repeat, at: start - 1 }
  }

  Restart { repeat, at }
}

// Where it has got to once its symbol has been heard.
fn Restart.next(self, times: Times) -> Restart {
  is_last = @at >= @repeat.to or @repeat.leaves_out(@at + 1, times.next_of(@repeat))
  Restart { ..self, at: if is_last { @repeat.to } else { @at + 1 } }
}

pub type Restarts { pub readonly under_way: List<Restart> = [] }

pub fn Restarts.new() -> Restarts { Restarts {} }

// The restarts that the observation goes on with or begins.
pub fn Restarts.after<Symbol: Owned>(
  self,
  observation: Observation<Symbol>,
  origin: Origin,
  layout: Layout,
  times: Times,
) -> Restarts {
  claim if @keeps_count(layout, times) { result.keeps_count(layout, times) }
  claim every repeat: Repeat {
    if result.has(repeat) {
      @has(repeat) or origin.is_jump_back(repeat, observation, layout)
    }
  }

  var under_way = List<Restart>()
  for restart in @under_way {
    if restart.at < restart.repeat.to and observation.is_like(restart.at) {
      under_way.push(restart.next(times))
    }
  }

  for repeat in layout.repeats_ending(0, origin.finished_to) {
    if not origin.may_go_back_to(repeat, times) { continue }

    restart = Restart(repeat, times)
    if observation.is_like(restart.at) { under_way.push(restart.next(times)) }
  }

  Restarts { under_way }
}

pub spec fn Restarts.has(self, repeat: Repeat) -> Bool {
  any restart in @under_way { restart.repeat == repeat }
}

pub spec fn Restarts.keeps_count(self, layout: Layout, times: Times) -> Bool {
  every restart in @under_way { times.has_room_for(restart.repeat, layout.repeats) }
}
