// The ways from a position to the next symbol that's performed: as written, or with one slip.

import ./costs { SlipLength }
import ./route
import ./script { Layout, Repeat, Sign, has_ending_over, is_near_an_ending, is_signposted }
import ./times { Times }
import ./trail { Trail }

// How far one slip reaches.
pub const max_omitted = 2
pub const max_restated = 3

// A short way from a position to the symbol that's performed next, which may take a repeat.
pub data Move {
  symbol: Size,
  kind: MoveKind,
  repeat: Repeat? = none,

  // Whether it leaves a passage early or goes into a first ending on the last time, which is a
  // slip in itself.
  departs: Bool = false,
}

pub type MoveKind =
  | next

  // How many symbols are left out, and how long they're written to last.
  | omitting(SlipLength, Duration)

  // How many symbols it goes back.
  | restating(SlipLength)

pub fn Move.is_as_written(self) -> Bool { @kind is :next and not @departs }

// The move's symbol, as an index that generic code can use with no guard of its own.
internal fn Move.index_in(self, layout: Layout) -> Size {
  proved require @fits(layout)

  claim result == @symbol and result < layout.size

  if @symbol >= layout.size { panic("a move stays inside the script") }
  @symbol
}

// `trail` and `times` say which time through each passage is in.
internal fn moves_from(
  layout: Layout,
  position: Int,
  is_placed: Bool,
  trail: Trail,
  times: Times,
) -> List<Move> {
  proved require 0 <= position <= layout.size

  claim every move in result {
    move.fits(layout) and move.is_within_a_slip(position, layout)
  }

  claim every move in result { move.is_shorter_than_going_back(position) }
  claim every move in result { trail.may_take(move.repeat, layout, times) }

  claim reaches(result, max(position - 3, 0), min(position + 3, layout.size))

  claim every repeat in layout.repeats {
    if repeat.to == position and not is_placed and not is_signposted(layout.repeats, position) {
      takes(result, repeat)
    }
  }

  claim if position < layout.size and (is_placed or not is_signposted(layout.repeats, position)) {
    result.first() == Move { symbol: position, kind: :next }
  }

  claim if is_placed {
    every move in result { move.keeps_to(position) }
  }

  claim if layout.repeats.is_empty() {
    every move in result {
      move.repeat is none and if move.kind is :next { move.symbol == position }
    }
  }

  var leg = Leg { at: position, is_placed }, moves = leg.moves(position, layout, trail, times)
  for sign in layout.signs_between(position, layout.size) {
    invariant if is_placed { leg.is_placed or leg.omitted > 0 }

    if sign.at > leg.reach() { break }
    if sign.at < leg.first_fork() or sign.is_end() { continue }

    leg = leg.after_first_ending(sign, layout, trail, times)
    moves.append(leg.moves(position, layout, trail, times))
  }

  for back in 1..min(max_restated, position) + 1 {
    invariant reaches(moves, position - back + 1, min(position + 3, layout.size))

    moves.push(Move { symbol: position - back, kind: :restating(back) })
    symbol =
      route.symbol_before(position, back, layout, passage => trail.time_through(passage, times))
    if 0 <= symbol < position - back { moves.push(Move { symbol, kind: :restating(back) }) }
  }

  moves
}

// A part of the way ahead that's in the script's order. The first begins at the performer's
// position, and each of the others just after a first ending that's passed over.
data Leg {
  at: Size,

  // How many symbols are left out on the way here, apart from those endings, and how long they
  // last.
  omitted: Omitted = 0,
  written: Duration = 0s,
  departs: Bool = false,

  // The passage that was left to get here.
  left: Repeat? = none,

  // Whether it begins at a symbol that an operator has said is next.
  is_placed: Bool = false,
}

type Omitted = Int where 0 <= it <= max_omitted

// The moves from the position that go on along this leg, or take a repeat from it.
fn Leg.moves(self, position: Int, layout: Layout, trail: Trail, times: Times) -> List<Move> {
  proved require @fits(position, layout)

  claim every move in result {
    move.fits(layout)
      and move.is_within_a_slip(position, layout)
      and move.is_shorter_than_going_back(position)
      and trail.may_take(move.repeat, layout, times)
  }

  claim reaches(result, @at, min(@reach() + 1, layout.size))

  spec is_plain = @left is none and (@is_placed or not is_signposted(layout.repeats, position))
  claim every repeat in layout.repeats {
    if is_plain and not @is_placed and repeat.to == position { takes(result, repeat) }
  }

  claim if is_plain and position < layout.size {
    result.first() == Move { symbol: position, kind: :next }
  }

  claim if @is_placed or @omitted > 0 {
    every move in result { move.keeps_to(position) }
  }

  claim if layout.repeats.is_empty() {
    every move in result {
      move.repeat is none and if move.kind is :next { move.symbol == position }
    }
  }

  diversion = @diversion(layout, trail, times)

  var moves = List<Move>()
  moves.reserve(1 + max_omitted + max_restated)
  for symbol in @at..min(@reach() + 1, layout.size) {
    invariant if is_plain {
      moves.first() == if symbol > @at { Move { symbol: position, kind: :next } } else { none }
    }

    kind = onward(@omitted_before(symbol), @time_until(symbol, layout))
    departs = @departs or (diversion is some(sign) and sign.at <= symbol)
    moves.push(Move { symbol, kind, departs })
  }

  repeats = layout.repeats_ending(@first_fork(), @reach())
  for index, repeat in repeats {
    invariant every done in repeats[..index] {
      if is_plain and not @is_placed and done.to == position { takes(moves, done) }
    }

    if @has_left(repeat) or not repeat.is_permitted_in(trail.time_through(repeat, times)) {
      continue
    }

    departs =
      @departs or (diversion is some(sign) and sign.repeat != repeat and repeat.holds(sign.repeat))
    before = @omitted_before(repeat.to)
    for symbol in repeat.from..min(repeat.from + max_omitted - before + 1, repeat.to) {
      invariant if is_plain and before == 0 and symbol > repeat.from { takes(moves, repeat) }

      // In a short passage, a stutter would otherwise pass for a repeat, and fire its cues again.
      omitted = before + symbol - repeat.from
      if omitted >= position - symbol { continue }

      written = @time_until(repeat.to, layout) + layout.time_between(repeat.from, symbol)
      moves.push(Move { symbol, kind: onward(omitted, written), repeat, departs })
    }
  }

  moves
}

// The next leg, which passes over the first ending that begins at the sign.
fn Leg.after_first_ending(self, sign: Sign, layout: Layout, trail: Trail, times: Times) -> Leg {
  proved require layout.has_sign(sign) and not sign.is_end()
  proved require @first_fork() <= sign.at <= @reach() and @written >= 0s

  claim @at < result.at and layout.has_counts() and every position: Int {
    if @fits(position, layout) { result.fits(position, layout) }
  }

  claim if @is_placed or @omitted > 0 { result.omitted > 0 }

  Leg {
    at: sign.repeat.to,
    omitted: @omitted_before(sign.at),
    written: @time_until(sign.at, layout),
    departs: @departs or @diversion(layout, trail, times) != sign,
    left: sign.repeat,
  }
}

// The first sign within reach that sends a faithful performer elsewhere.
fn Leg.diversion(self, layout: Layout, trail: Trail, times: Times) -> Sign? {
  layout.signs_between(@first_fork(), @reach()).first_where(sign => {
    not @has_left(sign.repeat) and sign.diverts_in(trail.time_through(sign.repeat, times))
  })
}

// The first position where a repeat or a first ending may lead elsewhere.
fn Leg.first_fork(self) -> Int { @at + Int(@is_placed) }

// The furthest position that one slip gets to.
fn Leg.reach(self) -> Int { @at + max_omitted - @omitted }

fn Leg.has_left(self, repeat: Repeat) -> Bool { @left is some(passage) and passage.holds(repeat) }

fn Leg.omitted_before(self, position: Size) -> Int { @omitted + position - @at }

fn Leg.time_until(self, position: Int, layout: Layout) -> Duration {
  require @at <= position <= layout.size

  @written + layout.time_between(@at, position)
}

fn onward(omitted: Int, written: Duration) -> MoveKind {
  require 0 <= omitted <= max_omitted

  if omitted == 0 { :next } else { :omitting(omitted, written) }
}

// It begins at the position, or at the end of a first ending that a slip from there passes over.
spec fn Leg.fits(self, position: Int, layout: Layout) -> Bool {
  0 <= position <= @at <= layout.size
    and @written >= 0s
    and if @left is none {
      @at == position and @omitted == 0 and not @departs
    } else {
      not @is_placed
        and is_near_an_ending(layout.repeats, position, @at)
        and has_ending_over(layout.repeats, @at, @at)
    }
}

// A turn that leaves symbols out is a shorter slip than going back to its symbol would be.
spec fn Move.is_shorter_than_going_back(self, position: Int) -> Bool {
  if @repeat is not none and @kind is :omitting(count, _) { count < position - @symbol }
}

// It's to the symbol at the position, or else it's a slip.
pub spec fn Move.keeps_to(self, position: Int) -> Bool {
  if @kind is :next { @symbol == position and @repeat is none }
}

pub spec fn Move.fits(self, layout: Layout) -> Bool {
  @symbol < layout.size and if @kind is :omitting(_, written) { written >= 0s }
}

// The limits of a slip are written out here as NOTES.md gives them, apart from the code's own.
pub spec fn Move.is_within_a_slip(self, position: Int, layout: Layout) -> Bool {
  @is_near(position, layout) or @crosses_an_ending(position, layout.repeats)
}

spec fn Move.crosses_an_ending(self, position: Int, repeats: [Repeat]) -> Bool {
  if @repeat is some(turn) {
    repeats.has(turn)
      and turn.from <= @symbol < min(turn.from + 3, position)
      and (@kind is not :next or @symbol == turn.from)
      and is_near_an_ending(repeats, position, turn.to)
  } else {
    match @kind {
      :next =>
        is_near_an_ending(repeats, position, @symbol) and has_ending_over(repeats, @symbol, @symbol)
      :omitting(count, _) => is_near_an_ending(repeats, position, @symbol)
        and has_ending_over(repeats, @symbol - count, @symbol)
      :restating(count) =>
        @symbol < position and has_ending_over(repeats, position - count + 1, position - 1)
    }
  }
}

spec fn Move.is_near(self, position: Int, layout: Layout) -> Bool {
  // How many symbols it leaves out, or if it's negative, how many it goes back.
  ahead = if @repeat is some(turn) {
    turn.to - position + @symbol - turn.from
  } else {
    @symbol - position
  }

  (if @repeat is some(turn) {
    layout.repeats.has(turn) and position <= turn.to and turn.from <= @symbol < turn.to
  })
    and match @kind {
      :next => ahead == 0
      :omitting(count, _) => ahead == count and count <= 2
      :restating(count) => ahead == -count and count <= 3
    }
}

// There's a move to each of these symbols that takes no repeat.
spec fn reaches(moves: [Move], from: Int, to: Int) -> Bool {
  every symbol in from..to {
    any move in moves { move.symbol == symbol and move.repeat is none }
  }
}

// One of the moves takes the repeat without a slip.
spec fn takes(moves: [Move], repeat: Repeat) -> Bool {
  any move in moves {
    move.symbol == repeat.from and move.is_as_written() and move.repeat == repeat
  }
}

// The two moves are the same, when each one's places are counted from its own position.
pub spec fn Move.is_same_from(self, position: Int, other: Move, other_position: Int) -> Bool {
  shift = other_position - position
  other.symbol == @symbol + shift
    and if @repeat is some(turn) {
      other.repeat is some(twin) and twin.from == turn.from + shift and twin.to == turn.to + shift
    } else {
      other.repeat is none
    }
}
