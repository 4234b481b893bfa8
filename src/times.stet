// Keeps count of the times through each counted passage.

import ./script { Repeat }

// A passage stays in its time through when it's left, until a repeat around it is taken.
pub type Times {
  // This only has the passages that are past their first time.
  later: Map<Repeat, Int>,
}

pub fn Times.new() -> Times { Times { later: Map() } }

// Which time through the passage is in, from 1. A repeat without a count is always in its first.
pub fn Times.of(self, repeat: Repeat) -> Int {
  if repeat.count is none { 1 } else { @later.get(repeat) else 1 }
}

// The time through that taking the repeat would begin.
pub fn Times.next_of(self, repeat: Repeat) -> Int { repeat.time_after(@of(repeat)) }

// Begins the repeat's next time through, and the first of each passage inside it.
pub fn Times.begin_next(edit self, repeat: Repeat) {
  time = @next_of(repeat)
  @later.retain((other, _) => other == repeat or not repeat.holds(other))
  if repeat.count is not none { @later[repeat] = time }
}
