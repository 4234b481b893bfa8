// Keeps the likeliest explanations of a performance.
//
// This is a beam search. It has no limit on the number of candidates, only on their cost, because
// dropping one of two that tie would make the other look certain.
//
// This file takes in observations and placings. offers.stet finds the ways to explain each
// observation, certainty.stet says how sure the best one is, and jumps.stet decides whether a jump
// takes a repeat.

part certainty, offers

import ./candidate { Candidate, after_jump, max_misses, timing_cost }
import ./costs { Mismatch, close_margin }
import ./jumps { Arrivals, Jumps }
import ./observation { Observation }
import ./pace { Pace, Stride }
import ./pool { Pool }
import ./script { Layout, Repeat, is_just_after_a_fork, is_signposted, may_go_on }
import ./span { Span }
import ./times { Times }
import ./trail { Mark, Trail, are_permitted, marks_of }

// The whole script is searched once the best candidate is this close to being off the script.
const search_margin = 100

pub type Search {
  pub readonly layout: Layout,

  // The best comes first. Costs are counted from its cost, so they don't grow over time.
  candidates: List<Candidate>,
  pub readonly observed_at: Duration?,
  pub readonly jumps: Jumps = Jumps(),

  // What the leader cost after the last observation, before the costs were counted from it.
  leader_cost: ProofOnly<Int> = proof_only(0),
} where candidates.size > 0
  claim every candidate in @candidates {
    candidate.fits(@layout, @observed_at) and candidate.cost <= costs.widest_beam
  }

  claim @jumps.fits(@layout)

pub fn Search.new(take layout: Layout) -> Search {
  claim result.is_certain_at(0) and result.layout.size == old layout.size
  claim result.is_fresh()

  Search { layout, candidates: [Candidate { position: 0, is_flawless: true }], observed_at: none }
}

pub fn Search.leader(self) -> read Candidate { @candidates[0] }

// Nothing has been observed since the last placing.
pub fn Search.is_just_placed(self) -> Bool { @leader().is_placed and @leader().is_flawless }

// Nothing has been observed later than `now`.
pub fn Search.is_before(self, now: Duration) -> Bool {
  previous = @observed_at else return true
  previous <= now
}

// How long it will be until a symbol that's written this long after the leader's position.
pub fn Search.time_until(self, written: Duration, pace: Pace, now: Duration) -> Duration {
  leader = @leader()
  var wait = pace.time_for(written)
  if leader.performed_at is some(since) {
    wait += max(pace.time_for(@layout.length_of(leader.position - 1)) - (now - since), 0s)
  }

  wait
}

// Takes in one observation. `times` has the times through after the repeats that have been
// confirmed.
pub fn Search.advance<Symbol: Owned>(
  edit self,
  times: Times,
  pace: Pace,
  confidence_needed: F64,
  observation: Observation<Symbol>,
) {
  require observation.script_size() == @layout.size, @is_before(observation.time)

  claim identical(@layout, old @layout)
    and identical(@jumps.origin, old @jumps.origin)
    and @observed_at == observation.time
  claim @jumps.unheard_passages.are_left_of(old @jumps.unheard_passages, observation)
  claim if @leader().is_flawless { @leader().cost == 0 and not @leader().is_placed }
  claim if (old self).keeps_count(times) { @keeps_count(times) }

  // A cue comes within reach only through a symbol near it, or a repeat's turn.
  claim every at: Int {
    if @could_fire(at) and not (old self).could_fire(at) {
      observation.is_heard_near(at) or is_just_after_a_fork(@layout.repeats, at)
    }
  }

  claim every repeat: Repeat {
    if @has_heard_again(repeat) and not (old self).has_heard_again(repeat) {
      observation.is_heard_in(repeat)
    }
  }

  // A repeat is only taken at its turn, or by a jump back into its first half.
  claim every repeat: Repeat {
    if @has_taken(repeat) and not (old self).has_taken(repeat) {
      @layout.repeats.has(repeat)
        and ((old self).is_at_turn(repeat) or @is_jump_back(repeat, observation))
    }
  }

  // No close rival is overlooked, whether it's a move from any candidate or a jump to anywhere.
  claim every candidate in old @candidates {
    every move in candidate.moves(@layout, times) {
      cost = observation.mismatch(move.symbol)
      if candidate.after_move(move, cost, @layout, times, pace, observation.time) is some(moved)
          and not moved.is_void
          and not (old @jumps.lead_ins).rule_out(candidate, move.repeat, @layout, times) {
        @has_weighed(moved.position, moved.cost)
      }
    }
  }

  claim every candidate in old @candidates {
    every at in 0..@layout.size {
      if observation.is_heard_at(at) {
        @has_weighed(
          at + 1,
          jump_cost(candidate.cost_to_leave(), @layout) + observation.mismatch(at),
        )
      }
    }
  }

  // A faithful performer is never dropped, and leads if they go straight on.
  claim every from: Int {
    every at in 0..@layout.size {
      is_faithful = may_go_on(@layout.repeats, from, at) and observation.mismatch(at) == 0
      if (old self).may_be_faithful_at(from) and is_faithful { @may_be_faithful_at(at + 1) }
    }
  }

  spec position = (old self).leader().position
  spec is_next = position < observation.script_size()
    and observation.mismatch(position) == 0
    and ((old self).leader().is_placed or not is_signposted(old @layout.repeats, position))
  spec marks =
    (old self).leader().trail.all() + marks_of(none, position, old @layout, observation.time)

  claim if is_next and (old self).is_faithful_at(position) {
    @is_faithful_at(position + 1) and @may_be_faithful_at(position + 1)
  }

  claim if is_next and (old self).is_certain_at(position) and @layout.repeats.is_empty() {
    @is_certain_at(position + 1) and @leader().trail.all() == marks
  }

  keeps_void = not @layout.has_counts() and @may_stay_faithful(observation)
  terms = Terms { times, pace, confidence_needed, keeps_void }

  var pool = Pool(), leaving_cost = @leader().cost_to_leave()
  for index, candidate in @candidates {
    invariant pool.fits(@layout, observation.time)
    invariant if @keeps_count(times) { pool.keeps_count(@layout, times) }
    invariant every done in @candidates[..index] {
      every at in 0..@layout.size {
        is_faithful = done.may_go_on(@layout, at) and observation.mismatch(at) == 0
        if done.is_flawless and is_faithful { pool.has_flawless(at + 1) }
      }
    }

    invariant every done in @candidates[..index] {
      leaving_cost <= done.cost_to_leave() and every move in done.moves(@layout, times) {
        cost = observation.mismatch(move.symbol)
        if done.after_move(move, cost, @layout, times, pace, observation.time) is some(moved)
            and not moved.is_void
            and not @jumps.lead_ins.rule_out(done, move.repeat, @layout, times) {
          pool.has_within(moved.position, false, moved.cost)
        }
      }
    }

    invariant every at: Int {
      if pool.could_fire(at) and not @could_fire(at) {
        observation.is_heard_near(at) or is_just_after_a_fork(@layout.repeats, at)
      }
    }

    invariant every repeat: Repeat {
      if pool.has_taken(repeat) and not @has_taken(repeat) {
        @layout.repeats.has(repeat) and @is_at_turn(repeat)
      }
    }

    invariant every repeat: Repeat {
      if pool.has_heard_again(repeat) and not @has_heard_again(repeat) {
        observation.is_heard_in(repeat)
      }
    }

    invariant 0 <= leaving_cost <= costs.widest_beam + costs.leaving
    invariant if index > 0 and is_next and @is_faithful_at(position) {
      pool.has_flawless(position + 1)
    }

    invariant if @is_certain_at(position) and @layout.repeats.is_empty() {
      pool.flawless_marks_are(marks)
        and every other: Int { other == position + 1 or not pool.has_flawless(other) }
    }

    @offer_steps(edit pool, candidate, observation, terms)
    leaving_cost = min(leaving_cost, candidate.cost_to_leave())
  }

  spec after_moves = pool
  is_out_of_place = not pool.has_cheaper_than(leaving_cost - search_margin)
  mean_weight = if is_out_of_place {
    @search_widely(edit pool, leaving_cost, observation, terms)
  } else {
    0.0
  }

  @offer_asides(edit pool, leaving_cost, costs.of_aside(mean_weight), terms)

  // This step only makes the proof quicker.
  prove every at: Int {
    every cost: Int {
      if after_moves.has_within(at, false, cost) { pool.has_within(at, false, cost) }
    }
  }

  prove every repeat: Repeat {
    if pool.has_heard_again(repeat) and not @has_heard_again(repeat) {
      observation.is_heard_in(repeat)
    }
  }

  prove every repeat: Repeat {
    if @is_jump_back(repeat, observation) { observation.is_heard_in(repeat) }
  }

  // The beam has room for a jump, and for one slip after it.
  beam = costs.of_landing(@layout.size) + costs.slip
  @jumps.advance(observation, is_out_of_place, @candidates, @layout, times)
  @candidates = pool.survivors(beam, @leader().position + 1)
  @jumps.listen(observation, @candidates)
  @observed_at = observation.time
  @leader_cost = proof_only(pool.cost_of(@leader()))
  prove every at: Int {
    every cost: Int {
      if pool.has_within(at, false, cost) { @has_weighed(at, cost) }
    }
  }

  prove every at in 0..@layout.size {
    if observation.is_heard_at(at) {
      @has_weighed(at + 1, jump_cost(leaving_cost, @layout) + observation.mismatch(at))
    }
  }
}

// Accepts the leader's account, and returns what has happened in it since it was last accepted.
pub fn Search.confirm(edit self, times: Times) -> List<Mark> {
  claim every position: Int {
    (if (old self).is_faithful_at(position) { @is_faithful_at(position) })
      and if (old self).is_certain_at(position) { @is_certain_at(position) }
  }

  claim @leader().trail.all().is_empty()
  claim identical(@leader(), Candidate { ..(old self).leader(), trail: @leader().trail })

  // A short jump only stands in for an account that has a mistake, and no repeat of its own.
  spec held = (old self).leader().trail.all()
  claim result == held
    or (not held.any(mark => mark is :repeated(_)) and (old @jumps.short_jumps).has_trail(result))

  claim every mark in result {
    match mark {
      :performed(at, _) => (old self).could_fire(at)
      :repeated(repeat) => (old self).has_taken(repeat)
        and if not (old self).leader().has_unheard_time() { (old self).has_heard_again(repeat) }
    }
  }

  claim every at: Int {
    if @could_fire(at) { (old self).could_fire(at) }
  }

  claim every repeat: Repeat {
    if @has_taken(repeat) { (old self).has_taken(repeat) }
  }

  claim every repeat: Repeat {
    if @has_heard_again(repeat) { (old self).has_heard_again(repeat) }
  }

  // Once a repeat has been accepted, no candidate is left that could start a pass for it again.
  claim if result.any(mark => mark is :repeated(_)) {
    @is_fresh() and every repeat: Repeat { not @has_taken(repeat) }
  }

  claim if (old self).keeps_count(times) { @keeps_count(times) and are_permitted(result, times) }

  claim if @has_tie() { (old self).has_tie() }
  claim @jumps.unheard_passages == old @jumps.unheard_passages
  claim @observed_at == old @observed_at
  claim @jumps.origin.is_confirmed_at(@leader().position, old @jumps.origin, @layout.repeats)

  marks = @jumps.confirm(@candidates[0], @layout, times)
  @candidates[0].trail = Trail()

  // A rival could take the same repeat a little later, and if it won, the cues would fire again.
  if marks.any(mark => mark is :repeated(_)) { @candidates.truncate(1) } else { @settle_rivals() }
  marks
}

// The observations so far have been taken for the leader's symbols, so a rival that wins later
// can't fire other cues with them. But those just after a passage may still turn out to be its
// opening, and the last may be a rival's symbol if it's more like that.
fn Search.settle_rivals(edit self) {
  claim identical(self, Search { ..old self, candidates: @candidates })
  claim identical(@leader(), (old self).leader())
  claim if @has_tie() { (old self).has_tie() }
  claim every position: Int {
    if (old self).is_certain_at(position) { @is_certain_at(position) }
  }

  claim every at: Int {
    if @could_fire(at) { (old self).could_fire(at) }
  }

  claim every repeat: Repeat {
    (if @has_taken(repeat) { (old self).has_taken(repeat) })
      and if @has_heard_again(repeat) { (old self).has_heard_again(repeat) }
  }

  claim every times: Times {
    if (old self).keeps_count(times) { @keeps_count(times) }
  }

  position = @leader().position
  openings = @layout.repeats_ending(position - max_misses, position - 1)
    .map(repeat => Span { from: repeat.from, to: repeat.from + max_misses })

  for index in 1..@candidates.size {
    is_more_alike = @candidates[index].mismatch < @leader().mismatch
    spared: Int? = if is_more_alike { @candidates[index].position - 1 } else { none }
    @candidates[index].trail.settle(openings, spared)
  }
}

// Starts again, sure that the symbol is performed next. Returns the repeat that's taken by jumping
// there from the origin.
pub fn Search.place(edit self, symbol: Size, times: Times) -> Repeat? {
  require symbol < @layout.size

  claim @is_placed_at(symbol) and @is_fresh() and every repeat: Repeat { not @has_taken(repeat) }
  claim identical(@layout, old @layout) and @observed_at == old @observed_at
  claim every at: Int {
    if @could_fire(at) { symbol <= at < symbol + 3 }
  }

  claim if result is some(repeat) {
    times.has_room_for(repeat, @layout.repeats)
      and (old self).may_land_in(repeat, symbol)
      and @jumps.unheard_passages.all.has(repeat)
      and @jumps.origin.place.position == @jumps.origin.finished_to == symbol
  }

  claim if (old self).is_placed_at(symbol) { result is none }
  claim if result is none { @jumps.origin.measures_as(old @jumps.origin) }
  claim every passage in old @jumps.unheard_passages.all {
    @jumps.unheard_passages.all.has(passage)
  }

  // Placing it again where it stands isn't a jump.
  is_again = @is_just_placed() and @leader().position == symbol
  turn = if is_again { none } else { @jumps.repeat_for_placing(symbol, @layout, times) }
  @jumps.place(symbol, turn)

  heard_to = @jumps.origin.last_given().heard_to
  @candidates = [Candidate { position: symbol, is_flawless: true, is_placed: true, heard_to }]
  turn
}

// The best candidate has reached this position without a mistake.
pub spec fn Search.is_faithful_at(self, position: Int) -> Bool {
  @leader().is_flawless and @leader().position == position and not @leader().is_aside
}

// It's also the only one that has made no mistake.
pub spec fn Search.is_certain_at(self, position: Int) -> Bool {
  @is_faithful_at(position) and every rival in @candidates[1..] { not rival.is_flawless }
}

// It has just been placed at this symbol, and holds nothing else.
pub spec fn Search.is_placed_at(self, symbol: Int) -> Bool {
  @candidates.size == 1
    and @is_faithful_at(symbol)
    and @leader().is_placed
    and @leader().trail.all().is_empty()
}

// One of the candidates that have made no mistake has come to this position.
pub spec fn Search.may_be_faithful_at(self, position: Int) -> Bool {
  @is_faithful_at(@leader().position) and any candidate in @candidates {
    candidate.is_flawless
      and not candidate.is_placed
      and candidate.position == position
      and candidate.cost == 0
  }
}

// Another candidate explains the performance just as well as the best one.
pub spec fn Search.has_tie(self) -> Bool {
  any rival in @candidates[1..] {
    rival.cost == 0 and rival.is_flawless == @leader().is_flawless
  }
}

pub spec fn Search.could_fire(self, at: Int) -> Bool {
  (any candidate in @candidates { candidate.could_fire(at) }) or @jumps.could_fire(at)
}

pub spec fn Search.has_taken(self, repeat: Repeat) -> Bool {
  (any candidate in @candidates { candidate.has_taken(repeat) }) or @jumps.may_have_taken(repeat)
}

pub spec fn Search.has_heard_again(self, repeat: Repeat) -> Bool {
  (any candidate in @candidates { candidate.has_heard_again(repeat) })
    or @jumps.may_have_taken(repeat)
}

// Nothing that it holds would take a repeat whose count is used up.
pub spec fn Search.keeps_count(self, times: Times) -> Bool {
  (every candidate in @candidates { candidate.keeps_count(@layout, times) })
    and @jumps.keeps_count(@layout, times)
}

// It holds nothing that depends on the times through.
pub spec fn Search.is_fresh(self) -> Bool {
  every times: Times { @keeps_count(times) }
}

pub spec fn Search.may_land_in(self, repeat: Repeat, symbol: Int) -> Bool {
  @jumps.origin.may_land_in(repeat, symbol, @layout.repeats)
}

pub spec fn Search.is_at_turn(self, repeat: Repeat) -> Bool {
  any candidate in @candidates { candidate.is_at_turn(repeat, @layout) }
}

spec fn Search.is_jump_back<Symbol: Owned>(
  self,
  repeat: Repeat,
  observation: Observation<Symbol>,
) -> Bool {
  @jumps.origin.is_jump_back(repeat, observation, @layout)
}

// If a way to the position costs this much, and that's close to the leader, then it or a cheaper
// way there is among the candidates.
spec fn Search.has_weighed(self, position: Int, cost: Int) -> Bool {
  cost > @leader_cost + close_margin or any kept in @candidates {
    kept.position == position and kept.cost + @leader_cost <= cost
  }
}
