// Says which passage a jump back to each symbol would be a repeat of.

import ./script { Repeat }
import ./times { Times }

// The latest observations are like a finished passage's symbols before `at`, from the end of its
// first half on. They may also have fitted where the performer was, and then a jump back to it is
// only looked for further in.
pub data Restart { repeat: Repeat, at: Int }

// A jump to a passage's first half has to pass the end of that half, or come to a first ending
// that's left out, before it needs a restart. So no other symbol has to be watched.
pub fn Restart.new(repeat: Repeat, times: Times) -> Restart {
  claim result.repeat == repeat
    and if 0 <= repeat.from < repeat.to { is_in_first_half(repeat, result.at) }

  at = end_of_first_half(repeat)
  if repeat.first_ending is some(start)
      and repeat.from < start
      and repeat.leaves_out(at, times.next_of(repeat)) {
    return Restart { repeat, at: start - 1 }
  }

  Restart { repeat, at }
}

// Where it has got to once its symbol has been heard.
pub fn Restart.next(self, times: Times) -> Restart {
  is_last = @at >= @repeat.to or @repeat.leaves_out(@at + 1, times.next_of(@repeat))
  Restart { ..self, at: if is_last { @repeat.to } else { @at + 1 } }
}

// The symbols have to be asked about in order, so that a whole search sorts through the passages
// only once.
pub type Landings {
  // The passages that start after the last symbol that was asked about, with the earliest last.
  ahead: List<Repeat>,

  // Those that start at or before it, with the one that counts first last.
  begun: List<Repeat>,
  restarts: Map<Int, Repeat>,

  // The passages that needn't be finished if the landing is on their first symbol, by that symbol.
  pub readonly turns: Map<Int, Repeat>,
}

pub fn Landings.new(
  finished: [Repeat],
  take turns: Map<Int, Repeat>,
  restarts: [Restart],
) -> Landings {
  claim identical(result.turns, old turns)
  claim every repeat: Repeat {
    if result.is_finished(repeat) { finished.has(repeat) }
  }

  claim every repeat: Repeat {
    if result.is_restarted(repeat) { restarts.any(restart => restart.repeat == repeat) }
  }

  claim every symbol: Int { result.may_be_asked(symbol) }

  in_order = restarts.sorted_by(restart => rank(restart.repeat))
  Landings {
    ahead: finished.sorted_by(rank).reversed(),
    begun: [],
    restarts: Map.of(in_order, restart => (restart.at, restart.repeat)),
    turns,
  }
}

internal fn Landings.repeat_at(edit self, symbol: Int) -> Repeat? {
  proved require @may_be_asked(symbol)

  claim every later: Int {
    if later >= symbol { @may_be_asked(later) }
  }

  claim identical(@turns, old @turns)
  claim @restarts == old @restarts and every repeat: Repeat {
    if @is_finished(repeat) { (old self).is_finished(repeat) }
  }

  claim if result is some(repeat) {
    @turns.get(symbol) == repeat
      or @is_restarted(repeat)
      or (@is_finished(repeat)
        and if 0 <= repeat.from < repeat.to { is_in_first_half(repeat, symbol) })
  }

  while @ahead.last() is some(repeat) and repeat.from <= symbol {
    decreases @ahead.size

    @begun.push(repeat)
    _ = @ahead.pop()
  }

  while @begun.last() is some(repeat) and end_of_first_half(repeat) < symbol {
    decreases @begun.size

    _ = @begun.pop()
  }

  if @turns.get(symbol) is some(repeat) { return repeat }
  restarted = @restarts.get(symbol) else return @begun.last()
  if @begun.last() is some(repeat) and rank(repeat) > rank(restarted) { repeat } else { restarted }
}

// Of several passages, the one that starts nearest before the landing counts, and then the longest.
fn rank(repeat: Repeat) -> (Int, Int) { (repeat.from, repeat.to) }

// The last symbol that's in the passage's first half.
pub fn end_of_first_half(repeat: Repeat) -> Int {
  claim if 0 <= repeat.from < repeat.to {
    is_in_first_half(repeat, result) and not is_in_first_half(repeat, result + 1)
  }

  Int((i128(repeat.from) + repeat.to - 1) / 2)
}

// The symbol and those after it make up more than half of the passage.
pub spec fn is_in_first_half(repeat: Repeat, symbol: Int) -> Bool {
  repeat.from <= symbol and (repeat.to - symbol) * 2 > repeat.to - repeat.from
}

pub spec fn Landings.may_be_asked(self, symbol: Int) -> Bool {
  every repeat in @begun { repeat.from <= symbol }
}

pub spec fn Landings.is_finished(self, repeat: Repeat) -> Bool {
  @ahead.has(repeat) or @begun.has(repeat)
}

pub spec fn Landings.is_restarted(self, repeat: Repeat) -> Bool {
  any _, restarted in @restarts { restarted == repeat }
}
