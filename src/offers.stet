// Offers the pool each way to explain an observation: a step from a candidate, a jump to anywhere
// in the script, or an aside.

part of search

// An aside costs the same for every candidate, so those that trail would never be dropped by the
// beam. Only the ones that are this close to the best aside are kept.
const aside_beam = 600

// The terms on which every way to explain one observation is weighed.
data Terms {
  // The times through after the repeats that have been confirmed.
  times: read Times,
  pace: read Pace,
  confidence_needed: F64,

  // A void candidate can't be right, so it's normally dropped. But it still takes its position's
  // turn in the pool's order, and that order chooses between two faithful ways of taking uncounted
  // repeats. So in a script without counts it's kept until the first mistake, and the rule against
  // unheard times through has no say in which cues a faithful performance fires.
  keeps_void: Bool,
}

fn Terms.admit(self, candidate: Candidate) -> Bool { @keeps_void or not candidate.is_void }

// Whether the performer may still have made no mistake, after this observation.
fn Search.may_stay_faithful<Symbol: Owned>(self, observation: Observation<Symbol>) -> Bool {
  for candidate in @candidates {
    if not candidate.is_flawless { continue }
    if observation.matches(candidate.position) { return true }
    if candidate.is_placed { continue }
    for repeat in @layout.repeats_ending(candidate.position, candidate.position) {
      if observation.matches(repeat.from) { return true }
    }
  }

  false
}

// Offers each way that a candidate can go on without leaving the script.
fn Search.offer_steps<Symbol: Owned>(
  self,
  edit pool: Pool,
  candidate: Candidate,
  observation: Observation<Symbol>,
  terms: Terms,
) {
  require observation.script_size() == @layout.size
  proved require candidate.fits(@layout, observation.time) and candidate.cost <= costs.widest_beam

  claim if (old pool).fits(@layout, observation.time) { pool.fits(@layout, observation.time) }
  claim if (old pool).keeps_count(@layout, terms.times)
      and candidate.keeps_count(@layout, terms.times) {
    pool.keeps_count(@layout, terms.times)
  }

  claim every at: Int {
    if pool.could_fire(at) and not (old pool).could_fire(at) and not candidate.could_fire(at) {
      observation.is_heard_near(at) or is_just_after_a_fork(@layout.repeats, at)
    }
  }

  claim every repeat: Repeat {
    if pool.has_taken(repeat)
        and not (old pool).has_taken(repeat)
        and not candidate.has_taken(repeat) {
      @layout.repeats.has(repeat) and candidate.is_at_turn(repeat, @layout)
    }
  }

  claim every repeat: Repeat {
    if pool.has_heard_again(repeat)
        and not (old pool).has_heard_again(repeat)
        and not candidate.has_heard_again(repeat) {
      observation.is_heard_in(repeat)
    }
  }

  claim pool.has_improved_on(old pool)
  claim every move in candidate.moves(@layout, terms.times) {
    cost = observation.mismatch(move.symbol)
    if candidate.after_move(move, cost, @layout, terms.times, terms.pace, observation.time)
          is some(moved)
        and not moved.is_void
        and not @jumps.lead_ins.rule_out(candidate, move.repeat, @layout, terms.times) {
      pool.has_within(moved.position, false, moved.cost)
    }
  }

  spec position = candidate.position

  claim every at in 0..@layout.size {
    is_faithful = candidate.may_go_on(@layout, at) and observation.mismatch(at) == 0
    if candidate.is_flawless and is_faithful { pool.has_flawless(at + 1) }
  }

  claim every held in pool.candidates() {
    if held.is_flawless and @layout.repeats.is_empty() {
      identical((old pool).at(held.position, false), held)
        or (candidate.is_flawless
          and held.trail.all()
            == candidate.trail.all() + marks_of(none, position, @layout, observation.time))
    }
  }

  claim every other: Int {
    if (old pool).has_flawless(other) { pool.has_flawless(other) }
  }

  claim every other: Int {
    if pool.has_flawless(other) and not (old pool).has_flawless(other) {
      candidate.is_flawless and (other == position + 1 or not @layout.repeats.is_empty())
    }
  }

  for index, move in candidate.moves(@layout, terms.times) {
    invariant pool.has_improved_on(old pool)

    // This step only makes the proof quicker.
    invariant every at: Int {
      if pool.could_fire(at) and not (old pool).could_fire(at) and not candidate.could_fire(at) {
        observation.is_heard_near(at) or is_just_after_a_fork(@layout.repeats, at)
      }
    }

    invariant every done in candidate.moves(@layout, terms.times)[..index] {
      cost = observation.mismatch(done.symbol)
      if candidate.after_move(done, cost, @layout, terms.times, terms.pace, observation.time)
            is some(moved)
          and not moved.is_void
          and not @jumps.lead_ins.rule_out(candidate, done.repeat, @layout, terms.times) {
        pool.has_within(moved.position, false, moved.cost)
      }
    }

    invariant every done in candidate.moves(@layout, terms.times)[..index] {
      is_faithful = done.is_as_written() and observation.mismatch(done.symbol) == 0
      if candidate.is_flawless and is_faithful { pool.has_flawless(done.symbol + 1) }
    }

    if @jumps.lead_ins.rule_out(candidate, move.repeat, @layout, terms.times) { continue }

    mismatch_cost = observation.mismatch(move.index_in(@layout))
    if candidate.after_move(move, mismatch_cost, @layout, terms.times, terms.pace, observation.time)
        is some(moved) {
      // This step only makes the proof quicker.
      prove every repeat: Repeat {
        if moved.has_heard_again(repeat) and not candidate.has_heard_again(repeat) {
          observation.is_heard_at(move.symbol) and observation.is_heard_in(repeat)
        }
      }

      if terms.admit(moved) { pool.offer(moved) }
    }
  }

  if @jumps.lead_ins.rule_out(candidate, none, @layout, terms.times) { return }
  if candidate.after_extra() is some(stayed) and terms.admit(stayed) { pool.offer(stayed) }
}

// Offers a jump to each symbol that's like the observation. They all cost the same to reach, so
// that identical passages tie. Returns how well the observation fits the script on average.
fn Search.search_widely<Symbol: Owned>(
  self,
  edit pool: Pool,
  leaving_cost: Int,
  observation: Observation<Symbol>,
  terms: Terms,
) -> F64 {
  require observation.script_size() == @layout.size
  proved require 0 <= leaving_cost <= costs.widest_beam + costs.leaving
    and @is_before(observation.time)

  claim if (old pool).fits(@layout, observation.time) { pool.fits(@layout, observation.time) }
  claim if (old pool).keeps_count(@layout, terms.times) and @keeps_count(terms.times) {
    pool.keeps_count(@layout, terms.times)
  }

  claim pool.has_flawless_ones_of(old pool)

  claim every at: Int {
    if pool.could_fire(at) {
      (old pool).could_fire(at) or @could_fire(at) or observation.is_heard_near(at)
    }
  }

  claim every repeat: Repeat {
    if pool.has_taken(repeat) and not (old pool).has_taken(repeat) and not @has_taken(repeat) {
      @is_jump_back(repeat, observation)
    }
  }

  claim every repeat: Repeat {
    if pool.has_heard_again(repeat) and not (old pool).has_heard_again(repeat) {
      @has_heard_again(repeat) or observation.is_heard_in(repeat)
    }
  }

  claim pool.has_improved_on(old pool)
  claim every at in 0..@layout.size {
    if observation.is_heard_at(at) {
      pool.has_within(at + 1, false, jump_cost(leaving_cost, @layout) + observation.mismatch(at))
    }
  }

  cost = Int(jump_cost(leaving_cost, @layout))
  var arrivals = @jumps.arrivals(@candidates, terms.confidence_needed, @layout, terms.times)
  var mean_weight = 0.0
  for symbol in 0..@layout.size {
    invariant arrivals.may_be_asked(symbol) and @may_use(arrivals, terms.times)

    // This step only makes the proof quicker.
    invariant every at: Int {
      if pool.could_fire(at) {
        (old pool).could_fire(at) or @could_fire(at) or observation.is_heard_near(at)
      }
    }

    invariant every at in 0..symbol {
      if observation.is_heard_at(at) {
        pool.has_within(at + 1, false, cost + observation.mismatch(at))
      }
    }

    invariant every repeat: Repeat {
      if pool.has_taken(repeat) and not (old pool).has_taken(repeat) and not @has_taken(repeat) {
        @is_jump_back(repeat, observation)
      }
    }

    invariant every repeat: Repeat {
      if pool.has_heard_again(repeat) and not (old pool).has_heard_again(repeat) {
        @has_heard_again(repeat) or observation.is_heard_in(repeat)
      }
    }

    mismatch_cost = observation.mismatch_if_alike(symbol) else continue
    pool.offer(
      @jump_to(
        symbol,
        cost + mismatch_cost,
        mismatch_cost,
        edit arrivals,
        terms.times,
        observation.time,
      )
    )

    stride: Stride? = if symbol > 0 and not @is_just_placed() and @observed_at is some(since) {
      Stride { written: @layout.length_of(symbol - 1), taken: observation.time - since }
    } else {
      none
    }

    mean_weight += costs.weight(mismatch_cost + timing_cost(stride, 0s, terms.pace))
      / F64(@layout.size)
  }

  mean_weight
}

// The candidate that has jumped to the symbol, with any repeat that the jump takes.
fn Search.jump_to(
  self,
  symbol: Size,
  cost: Size,
  mismatch: Mismatch,
  edit arrivals: Arrivals,
  times: Times,
  now: Duration,
) -> Candidate {
  require symbol < @layout.size
  proved require arrivals.may_be_asked(symbol) and @may_use(arrivals, times)

  claim arrivals.may_be_asked(symbol + 1) and @may_use(arrivals, times)
  claim result.position == symbol + 1 and result.cost == cost and result.fits(@layout, now)
  claim not result.is_flawless and not result.is_aside
  claim if @keeps_count(times) { result.keeps_count(@layout, times) }
  claim every at: Int {
    if result.could_fire(at) { @could_fire(at) or at - 3 <= symbol <= at }
  }

  claim every repeat: Repeat {
    if result.has_taken(repeat) and not @has_taken(repeat) {
      @layout.repeats.has(repeat) and @may_land_in(repeat, symbol)
    }
  }

  claim every repeat: Repeat {
    if result.has_heard_again(repeat) {
      @has_heard_again(repeat) or repeat.from <= symbol < repeat.to
    }
  }

  after_jump(arrivals.trail_to(symbol, @layout, times), symbol, cost, mismatch, @layout, times, now)
}

// This returns a u32 so that generic code can add to it with no guard.
fn jump_cost(leaving_cost: Int, layout: Layout) -> u32 {
  proved require 0 <= leaving_cost <= costs.widest_beam + costs.leaving

  u32(leaving_cost + costs.of_landing(layout.size) + costs.unknown_timing)
}

fn Search.offer_asides(self, edit pool: Pool, leaving_cost: Int, aside_cost: Int, terms: Terms) {
  proved require 0 <= leaving_cost <= costs.widest_beam + costs.leaving
  proved require 0 <= aside_cost <= costs.worst_aside

  claim not pool.is_empty() and pool.has_improved_on(old pool)
  claim every at: Int {
    if pool.could_fire(at) { (old pool).could_fire(at) or @could_fire(at) }
  }

  claim every repeat: Repeat {
    if pool.has_taken(repeat) { (old pool).has_taken(repeat) or @has_taken(repeat) }
  }

  claim every repeat: Repeat {
    if pool.has_heard_again(repeat) {
      (old pool).has_heard_again(repeat) or @has_heard_again(repeat)
    }
  }

  claim every now: Duration {
    if (old pool).fits(@layout, now) { pool.fits(@layout, now) }
  }

  claim every times: Times {
    if (old pool).keeps_count(@layout, times) and @keeps_count(times) {
      pool.keeps_count(@layout, times)
    }
  }

  claim pool.has_flawless_ones_of(old pool)

  // An aside starts with the first of a run of misses. If it could start partway, its symbols would
  // move the performer on, and fire the cues that they passed.
  var has_offered = false
  for candidate in @candidates {
    if not terms.admit(candidate) { continue }
    if candidate.misses == 0 and candidate.cost_to_leave() <= leaving_cost + aside_beam {
      pool.offer(candidate.after_aside(aside_cost))
      has_offered = true
    }
  }

  // Accepting a repeat drops every rival, so a leader that has just missed may be all that's left.
  if not has_offered { pool.offer(@leader().after_aside(aside_cost)) }
}

spec fn Search.may_use(self, arrivals: Arrivals, times: Times) -> Bool {
  arrivals.are_from(@jumps, @candidates, @layout, times)
}
