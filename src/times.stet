// Keeps count of the times through each counted passage.

import ./script { Cue, Repeat, is_innermost }

// A passage stays in its time through when it's left, until a repeat around it is taken.
pub type Times {
  // This only has the passages that are past their first time.
  later: Map<Repeat, Int>,

  // Those of them that were ahead of the last placing.
  left_ahead: List<Repeat> = [],
}
  claim every repeat, time in @later {
    time >= 1 and if repeat.count is some(count) { time <= max(count, 1) }
  }

pub fn Times.new() -> Times { Times { later: Map() } }

// Which time through the passage is in, from 1. A repeat without a count is always in its first.
pub fn Times.of(self, repeat: Repeat) -> Int {
  if repeat.count is none { 1 } else { @later.get(repeat) else 1 }
}

// The time through that taking the repeat would begin.
pub fn Times.next_of(self, repeat: Repeat) -> Int { repeat.time_after(@of(repeat)) }

pub fn Times.note_placing(edit self, symbol: Int) {
  claim every passage: Repeat { @of(passage) == (old self).of(passage) }

  @left_ahead = @later.keys().filter(passage => passage.from > symbol)
}

// The passages after the symbol that a faithful performer may come to past their first time.
pub fn Times.begun_after(self, symbol: Int) -> List<Repeat> {
  @left_ahead.filter(passage => passage.from > symbol)
}

// Begins the repeat's next time through, and the first of each passage inside it.
pub fn Times.begin_next(edit self, repeat: Repeat) {
  claim every passage: Repeat {
    @of(passage) == time_once_taken(repeat, passage, (old self).of(passage))
  }

  time = @next_of(repeat)
  @later.retain((other, _) => other == repeat or not repeat.holds(other))
  if repeat.count is not none { @later[repeat] = time }
}

// A passage's time through once a repeat has been taken, given what it was before.
pub spec fn time_once_taken(taken: Repeat, passage: Repeat, time: Int) -> Int {
  if taken == passage {
    if passage.count is some(count) and time < count { time + 1 } else { time }
  } else if taken.from <= passage.from and passage.to <= taken.to {
    1
  } else {
    time
  }
}

// The repeat is one of these, and its count isn't used up.
pub spec fn Times.has_room_for(self, repeat: Repeat, repeats: [Repeat]) -> Bool {
  repeats.has(repeat) and if repeat.count is some(count) { @of(repeat) < count }
}

// The cue is for this time through the counted passages around it.
pub spec fn Times.is_for(self, cue: Cue, repeats: [Repeat]) -> Bool {
  not @is_left_out(cue, repeats) and every passage in repeats {
    if cue.time_through is some(time) and is_innermost(passage, cue.at, repeats) {
      @of(passage) == time
    }
  }
}

// The cue's time is past, or it's in a first ending on the last time.
pub spec fn Times.excuses(self, cue: Cue, repeats: [Repeat]) -> Bool {
  @is_left_out(cue, repeats) or any passage in repeats {
    cue.time_through is some(time)
      and is_innermost(passage, cue.at, repeats)
      and @of(passage) > time
  }
}

spec fn Times.is_left_out(self, cue: Cue, repeats: [Repeat]) -> Bool {
  any passage in repeats {
    passage.first_ending is some(start)
      and max(passage.from, start) <= cue.at < passage.to
      and passage.count is some(count)
      and @of(passage) >= count
  }
}
