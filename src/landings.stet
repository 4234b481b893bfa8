// Says which passage a jump back to each symbol would be a repeat of.

import ./origin { Origin }
import ./restarts { Restarts }
import ./script { Layout, Repeat, is_in_first_half }
import ./times { Times }

// The symbols have to be asked about in order, so that a whole search sorts through the passages
// only once.
pub type Landings {
  // The passages that start after the last symbol that was asked about, with the earliest last.
  ahead: List<Repeat>,

  // Those that start at or before it, with the one that counts first last.
  begun: List<Repeat>,
  restarts: Map<Int, Repeat>,

  // The passages that needn't be finished if the landing is on their first symbol, by that symbol.
  nearly_finished: Map<Int, Repeat>,
}

pub fn Landings.new(
  finished: [Repeat],
  take nearly_finished: Map<Int, Repeat>,
  restarts: Restarts,
) -> Landings {
  claim identical(result.nearly_finished, old nearly_finished)
  claim every repeat: Repeat {
    if result.is_finished(repeat) { finished.has(repeat) }
  }

  claim every repeat: Repeat {
    if result.is_restarted(repeat) { restarts.has(repeat) }
  }

  claim every symbol: Int { result.may_be_asked(symbol) }

  in_order = restarts.under_way.sorted_by(restart => rank(restart.repeat))
  Landings {
    ahead: finished.sorted_by(rank).reversed(),
    begun: [],
    restarts: Map.of(in_order, restart => (restart.at, restart.repeat)),
    nearly_finished,
  }
}

internal fn Landings.repeat_at(edit self, symbol: Int) -> Repeat? {
  proved require @may_be_asked(symbol)

  claim every later: Int {
    if later >= symbol { @may_be_asked(later) }
  }

  claim identical(@nearly_finished, old @nearly_finished)
  claim @restarts == old @restarts and every repeat: Repeat {
    if @is_finished(repeat) { (old self).is_finished(repeat) }
  }

  claim if result is some(repeat) {
    @nearly_finished.get(symbol) == repeat
      or @is_restarted(repeat)
      or (@is_finished(repeat)
        and if 0 <= repeat.from < repeat.to { is_in_first_half(repeat, symbol) })
  }

  while @ahead.last() is some(repeat) and repeat.from <= symbol {
    decreases @ahead.size

    @begun.push(repeat)
    _ = @ahead.pop()
  }

  while @begun.last() is some(repeat) and repeat.end_of_first_half() < symbol {
    decreases @begun.size

    _ = @begun.pop()
  }

  if @nearly_finished.get(symbol) is some(repeat) { return repeat }
  restarted = @restarts.get(symbol) else return @begun.last()
  if @begun.last() is some(repeat) and rank(repeat) > rank(restarted) { repeat } else { restarted }
}

// Of several passages, the one that starts nearest before the landing counts, and then the longest.
fn rank(repeat: Repeat) -> (Int, Int) { (repeat.from, repeat.to) }

pub spec fn Landings.may_be_asked(self, symbol: Int) -> Bool {
  every repeat in @begun { repeat.from <= symbol }
}

// Apart from restarts, its passages are ones that had been finished at the origin, or nearly so.
pub spec fn Landings.are_from(self, origin: Origin, layout: Layout, times: Times) -> Bool {
  (every first, repeat in @nearly_finished {
    times.has_room_for(repeat, layout.repeats) and origin.may_land_in(repeat, first, layout.repeats)
  })
    and every repeat: Repeat {
      if @is_finished(repeat) {
        times.has_room_for(repeat, layout.repeats) and repeat.to <= origin.finished_to
      }
    }
}

pub spec fn Landings.is_finished(self, repeat: Repeat) -> Bool {
  @ahead.has(repeat) or @begun.has(repeat)
}

pub spec fn Landings.is_restarted(self, repeat: Repeat) -> Bool {
  any _, restarted in @restarts { restarted == repeat }
}
