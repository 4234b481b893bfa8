// One explanation of the performance so far, and what becomes of it after each observation.

import ./costs { Mismatch }
import ./moves { Move, moves_from }
import ./pace { Pace, Stride }
import ./script { Layout, Repeat, is_just_after_a_fork, is_near_an_ending, may_go_on }
import ./times { Times }
import ./trail { Trail, marks_of }

// A longer run of wrong or extra symbols can only be an aside. Otherwise a follower that had been
// lost could count its way through the noise, and be sure of the nearer of two identical passages.
pub const max_misses = 3

pub data Candidate {
  position: Size,
  cost: Size = 0,

  // Whether it explains everything since the start, or the last placing, without a single mistake.
  is_flawless: Bool = false,

  // Whether the performer has left the script. Its position is then where they left it.
  is_aside: Bool = false,

  // Whether an operator has said that the symbol at its position is next, whatever the road map
  // says.
  is_placed: Bool = false,

  // How many observations in a row it has taken for wrong or extra symbols.
  misses: Size = 0,

  // How unlike its last symbol the last observation was. It's a slip if it took that for no symbol.
  mismatch: Mismatch = costs.slip,

  // The position after the last symbol that was heard, which means that the observation was like
  // it.
  heard_to: Size = 0,

  // A repeat that it has taken on a wrong symbol, if nothing has been heard since. It's out of line
  // because candidates are moved about a great deal, and seldom have one.
  unheard_turn: Frozen<Repeat>? = none,

  // Whether it has added a time through a passage with nothing heard in it, and so can't be right.
  is_void: Bool = false,

  // When the symbol before its position was performed.
  performed_at: Duration? = none,

  // The step that it has just taken, if that one shows the pace.
  stride: Stride? = none,
  trail: Trail = Trail(),

  // If it's flawless, its time through each counted passage that it's in, and each one ahead that a
  // placing may have left past its first time.
  times_around: List<Int> = [],
}

internal fn Candidate.moves(self, layout: Layout, times: Times) -> List<Move> {
  proved require @position <= layout.size

  moves_from(layout, @position, @is_placed, @trail, times)
}

// Takes an observation to be the move's symbol. Returns none if it's a wrong symbol and the move
// leaves some out or goes back, since such guesses would spread over the script with no evidence.
internal fn Candidate.after_move(
  self,
  move: Move,
  mismatch: Mismatch,
  layout: Layout,
  times: Times,
  pace: Pace,
  now: Duration,
) -> Candidate? {
  proved require @fits(layout, now) and @cost <= costs.widest_beam and move.fits(layout)
  proved require move.is_within_a_slip(@position, layout)
  proved require if @is_placed { move.keeps_to(@position) }

  claim if result is some(moved) { moved.fits(layout, now) and not moved.is_placed }
  claim if result is some(moved)
      and @keeps_count(layout, times)
      and @trail.may_take(move.repeat, layout, times) {
    moved.keeps_count(layout, times)
  }

  // Only the symbol that's moved to counts as performed, and not any that are left out on the way.
  claim if result is some(moved) {
    moved.trail.all() == @trail.all() + marks_of(move.repeat, move.symbol, layout, now)
  }

  // A turn needs a symbol to have been heard since the passage began, and then one more inside it.
  claim if result is some(moved) and not moved.is_void {
    (if move.repeat is some(turn) { turn.from < @heard_to and @unheard_turn is none })
      and moved.heard_to == if costs.is_alike(mismatch) { move.symbol + 1 } else { @heard_to }
  }

  claim every repeat: Repeat {
    if result is some(moved) and moved.has_heard_again(repeat) and not @has_heard_again(repeat) {
      costs.is_alike(mismatch) and repeat.from <= move.symbol < repeat.to
    }
  }

  claim every at: Int {
    if result is some(moved) and moved.could_fire(at) and not @could_fire(at) {
      (costs.is_alike(mismatch) and at - 3 <= move.symbol <= at)
        or is_just_after_a_fork(layout.repeats, at)
    }
  }

  is_alike = costs.is_alike(mismatch)
  if not is_alike and (move.kind is not :next or not @may_miss()) { return none }

  // Any other way back from an aside is left to the wide search, which favors no place.
  if @is_aside and not move.is_as_written() { return none }

  stride = @stride_until(now, layout)
  move_cost = match move.kind {
    :next if @is_aside => costs.returning + costs.unknown_timing
    :next => timing_cost(stride, 0s, pace)

    // Time goes by for symbols that were performed and not observed, but not for those left out.
    :omitting(count, written) =>
      costs.of_slip(count) + min(timing_cost(stride, 0s, pace), timing_cost(stride, written, pace))

    :restating(count) => costs.of_slip(count) + costs.unknown_timing
  }

  departure_cost = if move.departs { costs.slip } else { 0 }
  trail = @trail.through(move.repeat, move.symbol, layout, times, now)

  // A flawless performer may take any time that they like, so timing never argues with them.
  is_flawless = @is_flawless and move.is_as_written() and mismatch == 0
  Candidate {
    position: move.symbol + 1,
    cost: if is_flawless { 0 } else { @cost + move_cost + departure_cost + mismatch },
    is_flawless,
    misses: if is_alike { 0 } else { @misses + 1 },
    mismatch,
    heard_to: if is_alike { move.symbol + 1 } else { @heard_to },
    unheard_turn: if is_alike {
      none
    } else {
      move.repeat.map(turn => Frozen.of(turn)) else @unheard_turn
    },
    is_void: @is_void or @adds_unheard_time(move, is_alike),
    performed_at: now,
    stride: if move.kind is :next and is_alike { stride } else { none },
    times_around: if is_flawless and layout.has_counts() {
      var passages = layout.counted_around(move.symbol)
      passages.append(times.begun_after(move.symbol))
      passages.map(passage => trail.time_through(passage, times))
    } else {
      []
    },
    trail,
  }
}

// Whether the move would leave nothing heard in the time through a passage before a turn, or in the
// one after it. Noise beside a short passage would otherwise fire its cues again.
fn Candidate.adds_unheard_time(self, move: Move, is_alike: Bool) -> Bool {
  if move.repeat is some(repeat) and (@heard_to <= repeat.from or @unheard_turn is not none) {
    return true
  }

  turn = (move.repeat else @unheard_turn?.value) else return false
  end = move.symbol + 1
  not (turn.from < end <= turn.to) or (end == turn.to and not is_alike)
}

// Takes an observation to be a symbol that the performer has jumped to, after the marks in
// `earlier`.
pub fn after_jump(
  take earlier: Trail,
  symbol: Size,
  cost: Size,
  mismatch: Mismatch,
  layout: Layout,
  times: Times,
  now: Duration,
) -> Candidate {
  require symbol < layout.size

  claim result.trail.all() == (old earlier).all() + marks_of(none, symbol, layout, now)
  claim if (old earlier).keeps_count(layout.repeats, times) { result.keeps_count(layout, times) }
  claim result.times_around.is_empty()
  claim result.is_twin_of(Candidate { position: 0, cost, performed_at: now })

  trail = earlier.through(none, symbol, layout, times, now)
  Candidate { position: symbol + 1, cost, mismatch, heard_to: symbol + 1, performed_at: now, trail }
}

// Takes an observation to be something extra, which isn't in the script.
internal fn Candidate.after_extra(self) -> Candidate? {
  proved require @cost <= costs.widest_beam

  if not @may_miss() { return none }

  cost = @cost + costs.slip + costs.unknown_timing
  Candidate {
    ..self,
    cost,
    is_flawless: false,
    misses: @misses + 1,
    mismatch: costs.slip,
    stride: none,
  }
}

// Takes an observation to be the start of an aside, or more of one.
internal fn Candidate.after_aside(self, aside_cost: Int) -> Candidate {
  proved require @cost <= costs.widest_beam and 0 <= aside_cost <= costs.worst_aside

  Candidate {
    position: @position,
    cost: @cost_to_leave() + aside_cost,
    is_aside: true,
    is_placed: @is_placed,
    heard_to: @heard_to,
    unheard_turn: @unheard_turn,
    is_void: @is_void,
    trail: @trail,
  }
}

// What it costs for the performer to be off the script from here.
pub fn Candidate.cost_to_leave(self) -> Int {
  if @is_aside { @cost } else { @cost + costs.leaving }
}

pub fn Candidate.is_better_than(self, other: Candidate) -> Bool {
  if @is_flawless or other.is_flawless { not other.is_flawless } else { @cost < other.cost }
}

// Whether it should be kept in place of another candidate at the same position. A tie is settled by
// all else that their later costs depend on. If it went by which came first, identical passages
// could keep different candidates, and one of them would pull ahead.
pub fn Candidate.displaces(self, other: Candidate) -> Bool {
  if @is_better_than(other) { return true }
  if other.is_better_than(self) { return false }
  if @misses != other.misses { return @misses < other.misses }
  if @performed_at == other.performed_at {
    if @hearing() != other.hearing() { return @hearing() < other.hearing() }

    // The pool keeps flawless candidates for each time through.
    return not @is_flawless and @relative_counts() < other.relative_counts()
  }

  time = @performed_at else return false
  other_time = other.performed_at else return true
  time > other_time
}

// All that decides whether a candidate is void, or which moves would make it so. Its places are
// counted from the candidate's position so that twins agree, and the lesser of two is preferred.
data Hearing {
  is_void: Bool,
  has_unheard_turn: Bool,
  past_last_heard: i128,

  // Where it is in the passage of its unheard turn, if it has one.
  past_turn_start: i128 = 0,
  short_of_turn_end: i128 = 0,
}

Hearing is Ordered

fn Candidate.hearing(self) -> Hearing {
  here = i128(@position)
  plain = Hearing { is_void: @is_void, has_unheard_turn: false, past_last_heard: here - @heard_to }
  turn = @unheard_turn else return plain
  Hearing {
    ..plain,
    has_unheard_turn: true,
    past_turn_start: here - turn.from,
    short_of_turn_end: turn.to - here,
  }
}

fn Candidate.relative_counts(self) -> List<(i128, i128, Int)> { @trail.counted_from(@position) }

// It counts a time through a passage in which nothing has been heard, so its cues mustn't fire.
pub fn Candidate.has_unheard_time(self) -> Bool { @is_void or @unheard_turn is not none }

// It took the last observation for a symbol that's like it.
pub fn Candidate.has_just_heard(self) -> Bool { not @is_aside and @misses == 0 }

fn Candidate.may_miss(self) -> Bool { not @is_aside and @misses < max_misses }

fn Candidate.stride_until(self, now: Duration, layout: Layout) -> Stride? {
  proved require @fits(layout, now)

  since = try @performed_at
  Stride { written: layout.length_of(@position - 1), taken: now - since }
}

internal fn timing_cost(stride: Stride?, also_written: Duration, pace: Pace) -> Int {
  proved require also_written >= 0s
  proved require if stride is some(known) { known.written >= 0s and known.taken >= 0s }

  claim 0 <= result <= costs.worst_timing

  known = stride else return costs.unknown_timing
  cost = costs.of_timing(pace.time_for(known.written + also_written), known.taken)

  // A new tempo is only measured once the performer is found, so the old one mustn't prevent that.
  if pace.is_in_doubt() { min(cost, costs.unknown_timing) } else { cost }
}

// It's inside the script, and has performed nothing later than `now`. If it's flawless, it has
// heard every symbol since the start or the last placing.
pub spec fn Candidate.fits(self, layout: Layout, now: Duration?) -> Bool {
  @position <= layout.size
    and (layout.has_counts() or @times_around.is_empty())
    and (if @is_flawless {
      (@is_placed or @heard_to == @position)
        and @misses == 0
        and @unheard_turn is none
        and not @is_void
    })
    and if @performed_at is some(time) { @position > 0 and now is some(latest) and time <= latest }
}

// A faithful performer may go on from here with the symbol at `at`, in any time through.
pub spec fn Candidate.may_go_on(self, layout: Layout, at: Int) -> Bool {
  if @is_placed { at == @position } else { may_go_on(layout.repeats, @position, at) }
}

pub spec fn Candidate.keeps_count(self, layout: Layout, times: Times) -> Bool {
  @trail.keeps_count(layout.repeats, times)
}

// It holds a cue at this symbol, or could get there by taking up to three symbols to be wrong.
pub spec fn Candidate.could_fire(self, at: Int) -> Bool {
  @trail.all().any(mark => mark.is_performance_of(at))
    or (not @is_aside and @position <= at < @position + 3 - @misses)
}

pub spec fn Candidate.has_taken(self, repeat: Repeat) -> Bool {
  @trail.all().has(:repeated(repeat))
}

// It has taken the repeat, and not just in a turn that nothing has been heard since.
pub spec fn Candidate.has_heard_again(self, repeat: Repeat) -> Bool {
  not @is_void
    and @trail.all().count(mark => mark == :repeated(repeat))
      > if @unheard_turn?.value == repeat { 1 } else { 0 }
}

// It's at the repeat's end, or would be if it left out one or two symbols. Or it's as near to a
// first ending inside the repeat.
pub spec fn Candidate.is_at_turn(self, repeat: Repeat, layout: Layout) -> Bool {
  repeat.to - 2 <= @position <= repeat.to
    or (repeat.from < @position and is_near_an_ending(layout.repeats, @position, repeat.to))
}

// The two are alike in all that their later costs depend on, apart from where they are and their
// times through.
pub spec fn Candidate.is_twin_of(self, other: Candidate) -> Bool {
  @ties_with(other) and @hearing() == other.hearing()
}

spec fn Candidate.ties_with(self, other: Candidate) -> Bool {
  @cost == other.cost
    and @is_flawless == other.is_flawless
    and @is_aside == other.is_aside
    and @misses == other.misses
    and @performed_at == other.performed_at
}

// Twins who make the same kind of move, in the same rhythm, to symbols that fit equally well, still
// tie. If it's the very same move, they're still twins.
pub proof fn twins_move_alike(
  one: Candidate,
  other: Candidate,
  move: Move,
  other_move: Move,
  mismatch: Mismatch,
  layout: Layout,
  times: Times,
  pace: Pace,
  now: Duration,
) {
  require one.is_twin_of(other), one.cost <= costs.widest_beam, move.kind == other_move.kind
  require move.departs == other_move.departs
  require one.fits(layout, now), other.fits(layout, now), move.fits(layout), other_move.fits(layout)
  require move.is_within_a_slip(one.position, layout)
  require other_move.is_within_a_slip(other.position, layout)
  require if one.is_placed { move.keeps_to(one.position) }
  require if other.is_placed { other_move.keeps_to(other.position) }
  require one.stride_until(now, layout) == other.stride_until(now, layout)

  claim if one.after_move(move, mismatch, layout, times, pace, now) is some(moved) {
    is_same = move.is_same_from(one.position, other_move, other.position)
    other.after_move(other_move, mismatch, layout, times, pace, now) is some(twin)
      and moved.ties_with(twin)
      and if is_same { moved.is_twin_of(twin) }
  }
}

// Which of two candidates is kept doesn't depend on which came first, unless they're twins who
// have taken the same repeats.
pub proof fn order_is_no_matter(one: Candidate, other: Candidate) {
  require one.is_aside == other.is_aside, not one.is_flawless, not other.is_flawless

  claim if one.is_twin_of(other) and one.relative_counts() == other.relative_counts() {
    not one.displaces(other)
  } else {
    one.displaces(other) != other.displaces(one)
  }
}
