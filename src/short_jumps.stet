// Keeps the short jumps back that take a repeat.
//
// In a long script such a jump costs more than extra symbols and a slip to the same place, so it
// loses as a candidate. It's kept here so that its repeat still counts.

import ./candidate { Candidate, max_misses }
import ./landings { Landings }
import ./moves { max_restated }
import ./observation { Observation }
import ./origin { Origin, Place }
import ./restarts { Restarts }
import ./route
import ./script { Layout, Repeat }
import ./times { Times }
import ./trail { Mark, Trail }

// The observations have fitted it up to `position`, and `at` is the symbol that comes next.
data ShortJump { position: Size, at: Size, trail: Trail }

// Where it has got to once its symbol has been heard.
fn ShortJump.next(self, layout: Layout, times: Times, now: Duration) -> ShortJump {
  require @at < layout.size

  trail = @trail.through(none, @at, layout, times, now)
  position = @at + 1
  ShortJump { position, at: trail.symbol_after(position, layout, times), trail }
}

pub type ShortJumps { under_way: List<ShortJump> = [] }

pub fn ShortJumps.new() -> ShortJumps { ShortJumps {} }

// The jumps that the observation goes on with or begins. The candidates are those from before it,
// with the leader first.
pub fn ShortJumps.after<Symbol: Owned>(
  self,
  observation: Observation<Symbol>,
  candidates: [Candidate],
  origin: Origin,
  layout: Layout,
  times: Times,
) -> ShortJumps {
  require not candidates.is_empty()

  claim if @is_empty() and layout.repeats.is_empty() { result.is_empty() }
  claim if @keeps_count(layout, times) { result.keeps_count(layout, times) }
  claim every mark: Mark {
    if result.holds(mark) and not @holds(mark) {
      match mark {
        :performed(at, _) => observation.is_heard_at(at)
        :repeated(repeat) => origin.is_jump_back(repeat, observation, layout)
      }
    }
  }

  // The size is tested here, since generic code mustn't have a guard that needs a claim.
  var under_way = List<ShortJump>()
  for jump in @under_way {
    if jump.at < layout.size and observation.is_like(jump.at) {
      under_way.push(jump.next(layout, times, observation.time))
    }
  }

  for jump in about_to_land(candidates, origin, layout, times) {
    if jump.at < layout.size and observation.is_like(jump.at) {
      under_way.push(jump.next(layout, times, observation.time))
    }
  }

  ShortJumps { under_way }
}

// The trail that stands in for a leader's own. That's a jump's to the same position, if the
// leader's has a mistake and no repeat.
pub fn ShortJumps.stand_in_for(self, leader: Candidate) -> Trail? {
  claim if result is some(trail) {
    not leader.is_flawless
      and not leader.trail.all().any(mark => mark is :repeated(_))
      and @has_trail(trail.all())
  }

  if leader.is_flawless { return none }

  jump = try @under_way.first_where(jump => jump.position == leader.position)
  if leader.trail.has_repeat() { none } else { jump.trail }
}

// The jumps that the next observation could begin. There are none if anything has been heard since
// the follower was sure.
fn about_to_land(
  candidates: [Candidate],
  origin: Origin,
  layout: Layout,
  times: Times,
) -> List<ShortJump> {
  require not candidates.is_empty()

  claim every jump in result {
    jump.trail.keeps_count(layout.repeats, times) and any repeat in layout.repeats {
      origin.may_land_in(repeat, jump.at, layout.repeats)
        and jump.trail.all() == [:repeated(repeat)]
    }
  }

  leader = candidates[0]
  given = origin.last_given()
  if leader.heard_to != given.heard_to { return [] }

  // After an aside, there's no such thing as a slip backward.
  end = if leader.is_aside { given.position } else { back_by(max_restated, given, layout, times) }
  first = max(back_by(max_restated + max_misses, given, layout, times), 0)
  finished = origin.finished_from(first, layout, times)
  nearly_finished = origin.nearly_finished(layout, times)
  if finished.is_empty() and nearly_finished.is_empty() { return [] }

  var landings = Landings(finished, nearly_finished, Restarts()), jumps = List<ShortJump>()
  for at in first..end {
    invariant landings.may_be_asked(at) and landings.are_from(origin, layout, times)
    invariant every repeat: Repeat { not landings.is_restarted(repeat) }

    if landings.repeat_at(at) is some(repeat)
        and not has_landed_before(at, candidates, layout, times) {
      jumps.push(ShortJump { position: at, at, trail: Trail().after_turn(repeat, layout, times) })
    }
  }

  jumps
}

fn back_by(symbols: Size, place: Place, layout: Layout, times: Times) -> Int {
  require symbols >= 1

  route.symbol_before(place.position, symbols, layout, passage => times.of(passage))
}

// The leader took the last observation for noise, but it fits the symbol before this one. So a jump
// there has already landed, perhaps outside the passage.
fn has_landed_before(at: Int, candidates: [Candidate], layout: Layout, times: Times) -> Bool {
  require not candidates.is_empty()

  not candidates[0].has_just_heard() and candidates.any(rival => {
    rival.has_just_heard()
      and (rival.position == at or rival.trail.symbol_after(rival.position, layout, times) == at)
  })
}

pub spec fn ShortJumps.is_empty(self) -> Bool { @under_way.is_empty() }

pub spec fn ShortJumps.holds(self, mark: Mark) -> Bool {
  any jump in @under_way { jump.trail.all().has(mark) }
}

pub spec fn ShortJumps.has_trail(self, marks: [Mark]) -> Bool {
  any jump in @under_way { jump.trail.all() == marks }
}

pub spec fn ShortJumps.could_fire(self, at: Int) -> Bool {
  any jump in @under_way { jump.trail.all().any(mark => mark.is_performance_of(at)) }
}

pub spec fn ShortJumps.keeps_count(self, layout: Layout, times: Times) -> Bool {
  every jump in @under_way { jump.trail.keeps_count(layout.repeats, times) }
}
