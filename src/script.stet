// What a performer is expected to do, as the package's user writes it down.

import ./span { Span }

pub data Script<Symbol: Owned> {
  symbols: List<Symbol>,

  // How long each symbol lasts as written, from its start to the start of the next. If this is
  // empty, each lasts a second.
  lengths: List<Duration> = [],

  // These may be in any order, and several may be at one symbol.
  cues: List<Cue> = [],

  // These may nest. Those without counts may also overlap.
  repeats: List<Repeat> = [],
}

// The symbols from `from` up to but not including `to` may be performed again.
pub data Repeat {
  from: Int,
  to: Int,

  // How many times the passage is performed in all. Without a count, it's any number of times.
  count: Int? = none,

  // The symbols from this one to the passage's end are left out the last time. It needs a count.
  first_ending: Int? = none,
}

internal fn Repeat.span(self) -> Span { Span { from: @from, to: @to } }

// The other passage is this one, or lies inside it.
internal fn Repeat.holds(self, other: Repeat) -> Bool { @from <= other.from and other.to <= @to }

internal fn Repeat.is_inside(self, other: Repeat) -> Bool {
  other.holds(self) and not @holds(other)
}

// Whether the repeat may be taken in this time through.
internal fn Repeat.is_permitted_in(self, time: Int) -> Bool { @count is none or @is_due_in(time) }

// Whether it's written to be taken in this time through.
internal fn Repeat.is_due_in(self, time: Int) -> Bool { @count is some(count) and time < count }

// The time through that taking the repeat leads to. Only the written ones are counted.
internal fn Repeat.time_after(self, time: Int) -> Int {
  if @is_due_in(time) { time + 1 } else { time }
}

// Where the last time through ends.
internal fn Repeat.last_end(self) -> Int { @first_ending else @to }

// The last symbol that's in the passage's first half.
internal fn Repeat.end_of_first_half(self) -> Int {
  claim if 0 <= @from < @to {
    is_in_first_half(self, result) and not is_in_first_half(self, result + 1)
  }

  Int((i128(@from) + @to - 1) / 2)
}

// Whether the symbol is in the first ending, and this is the last time through.
internal fn Repeat.leaves_out(self, symbol: Int, time: Int) -> Bool {
  @first_ending is some(start) and start <= symbol < @to and not @is_due_in(time)
}

// Whether it would be unclear which of the two passages a count belongs to.
fn Repeat.clashes_with(self, counted: Repeat) -> Bool {
  if @to <= counted.from or counted.to <= @from { return false }
  if not counted.holds(self) { return not @holds(counted) }
  @holds(counted) or (counted.first_ending is some(start) and @from < start < @to)
}

// A position where the way on depends on the time through a counted passage. That's its end, or
// the start of its first ending.
pub data Sign {
  at: Int,
  repeat: Repeat,

  // At the passage's end, the written time for all but its first time through.
  added: Duration = 0s,
}

// Whether the written way leaves the script's order here, in this time through the passage.
pub fn Sign.diverts_in(self, time: Int) -> Bool { @repeat.is_due_in(time) == @is_end() }

pub fn Sign.is_end(self) -> Bool { @at == @repeat.to }

fn Sign.is_end_around(self, symbol: Int) -> Bool { @is_end() and @repeat.from <= symbol < @at }

// A cue is due when the symbol whose index is `at` is performed.
pub data Cue {
  at: Int,
  name: Text,

  // The one time that it's for, from 1, through the innermost counted passage around it. Without
  // this, it's for every time.
  time_through: Int? = none,
}

// Why a script was refused. Each index is a place in one of the script's lists.
pub type ScriptError =
  | wrong_length_count(Int, Int)
  | negative_length(Int)
  | cue_outside(Int)
  | bad_repeat(Int)
  | count_below_two(Int)
  | bad_first_ending(Int)

  // The repeat that's at fault, and the counted one that it clashes with.
  | clashing_repeat(Int, Int)
  | bad_time_through(Int)

ScriptError is Shown {
  fn text(self) -> Text {
    match self {
      :wrong_length_count(lengths, symbols) =>
        "the script has {lengths} lengths for {symbols} symbols"
      :negative_length(index) => "symbol {index} has a negative length"
      :cue_outside(index) => "cue {index} isn't at one of the script's symbols"
      :bad_repeat(index) => "repeat {index} is empty, or goes outside the script"
      :count_below_two(index) => "repeat {index} has a count below two"
      :bad_first_ending(index) =>
        "repeat {index}'s first ending needs a count, and must begin partway through the passage"
      :clashing_repeat(index, counted) =>
        "repeat {index} has the same bounds as counted repeat {counted}, "
          + "or crosses its start, its end or the start of its first ending"
      :bad_time_through(index) =>
        "cue {index} names a time through, and no counted passage performs its symbol that time"
    }
  }
}

const forever = Duration.from_ms(Int.max_value())

// The shape of a script that has been checked, without its symbols.
//
// A position is the index of the symbol that comes next, so it runs from 0 to `size`.
pub type Layout {
  pub readonly size: Size,

  // When each position is reached as written, in microseconds. A Duration would stop at its limit,
  // and so lose every length after a symbol that's held forever.
  starts: List<i128>,
  cued_symbols: Set<Int>,

  // These are in the order of their ends.
  pub readonly repeats: List<Repeat>,

  // These are in the order that a performer comes to them, so an inner passage's is first.
  signs: List<Sign>,
} where starts.size == size + 1
  claim every repeat in @repeats { 0 <= repeat.from < repeat.to <= @size }
  claim are_nested(@repeats) and are_signs_of(@signs, @repeats) and are_in_order(@signs)
  claim every later in 0..@repeats.size {
    every earlier in 0..later { @repeats[earlier].to <= @repeats[later].to }
  }

  claim every later in 0..@starts.size {
    every earlier in 0..=later { 0 <= @starts[earlier] <= @starts[later] }
  }

pub fn Layout.new<Symbol: Owned>(script: Script<Symbol>) -> Layout fails ScriptError {
  claim succeeds == script.is_valid()
  claim if succeeds { result.size == script.symbols.size }
  claim if succeeds { is_permutation(result.repeats, script.repeats) }
  claim if succeeds {
    every cue in script.cues { result.has_cue(cue.at) }
  }

  size = script.symbols.size
  if not script.lengths.is_empty() and script.lengths.size != size {
    fail :wrong_length_count(script.lengths.size, size)
  }

  var starts: List<i128> = [0]
  for index in 0..size {
    invariant starts.size == index + 1 and starts[index] <= index * Int.max_value()

    length = if script.lengths.is_empty() { 1s } else { script.lengths[index] }
    if length < 0s { fail :negative_length(index) }
    starts.push(starts[index] + length.micros())
  }

  for index, cue in script.cues {
    if not 0 <= cue.at < size { fail :cue_outside(index) }
  }

  for index, repeat in script.repeats {
    if not 0 <= repeat.from < repeat.to <= size { fail :bad_repeat(index) }
  }

  check_counts(script.repeats)

  repeats = script.repeats.sorted_by(repeat => repeat.to)
  var layout = Layout {
    size,
    starts,
    cued_symbols: Set.of(script.cues.map(cue => cue.at)),
    signs: signs_of(repeats),
    repeats,
  }

  for index, cue in script.cues {
    if not layout.has_time_for(cue) { fail :bad_time_through(index) }
  }

  layout.time_repeats()
  layout
}

// Each passage's time needs those of the passages inside it, which come before it.
fn Layout.time_repeats(edit self) {
  claim identical(self, Layout { ..old self, signs: @signs })

  for index in 0..@signs.size {
    sign = @signs[index]
    if sign.is_end() { @signs[index].added = @time_to_finish(sign.repeat, 1) }
  }
}

// Whether the cue names no time, or one when its symbol is written to be performed.
fn Layout.has_time_for(self, cue: Cue) -> Bool {
  claim result == is_time_valid(cue, @repeats)

  time = cue.time_through else return true
  around = @counted_around(cue.at)
  passage = around.first() else return false
  passage.count is some(count) and 1 <= time <= count and not passage.leaves_out(cue.at, time)
}

fn check_counts(repeats: [Repeat]) fails ScriptError {
  proved require every repeat in repeats { repeat.from < repeat.to }

  claim succeeds == are_counts_valid(repeats)

  for index, repeat in repeats {
    if repeat.first_ending is some(start)
        and (repeat.count is none or not repeat.from < start < repeat.to) {
      fail :bad_first_ending(index)
    }

    count = repeat.count else continue
    if count < 2 { fail :count_below_two(index) }
    for other_index, other in repeats {
      if other_index != index and other.clashes_with(repeat) {
        fail :clashing_repeat(other_index, index)
      }
    }
  }
}

fn signs_of(repeats: [Repeat]) -> List<Sign> {
  proved require are_nested(repeats)

  claim are_signs_of(result, repeats) and are_in_order(result)

  var signs = List<Sign>()
  for repeat in repeats {
    if repeat.count is not none { signs.push(Sign { at: repeat.to, repeat }) }
    if repeat.first_ending is some(start) { signs.push(Sign { at: start, repeat }) }
  }

  signs.sorted_by(sign => (sign.at, not sign.is_end(), -i128(sign.repeat.from)))
}

pub fn Layout.has_counts(self) -> Bool {
  claim result == any repeat in @repeats { repeat.count is not none }

  not @signs.is_empty()
}

// The signs at the positions from `first` to `last`.
pub fn Layout.signs_between(self, first: Int, last: Int) -> [Sign] {
  claim every sign in result { @has_sign(sign) and first <= sign.at <= last }
  claim every sign in @signs {
    if first <= sign.at <= last { result.has(sign) }
  }

  claim are_in_order(result) and (@has_counts() or result.is_empty())

  rest = @signs[@signs.partition_point(sign => sign.at < first)..]
  rest[..rest.partition_point(sign => sign.at <= last)]
}

// The counted passages that the symbol is in, with the innermost first.
pub fn Layout.counted_around(self, symbol: Int) -> List<Repeat> {
  claim are_counted_around(result, symbol, @repeats)

  var around = List<Repeat>()
  signs = @signs_between(symbol, @size)
  for index, sign in signs {
    invariant every done in signs[..index] {
      if done.is_end_around(symbol) {
        around.first() is some(inner) and done.repeat.holds(inner) and around.has(done.repeat)
      }
    }

    invariant every passage in around {
      any done in signs[..index] { done.repeat == passage and done.is_end_around(symbol) }
    }

    if sign.is_end_around(symbol) { around.push(sign.repeat) }
  }

  around
}

// The repeats that end at a position from `first` to `last`.
pub fn Layout.repeats_ending(self, first: Int, last: Int) -> [Repeat] {
  claim every repeat in result { @repeats.has(repeat) and first <= repeat.to <= last }
  claim every repeat in @repeats {
    if first <= repeat.to <= last { result.has(repeat) }
  }

  rest = @repeats[@repeats.partition_point(repeat => repeat.to < first)..]
  rest[..rest.partition_point(repeat => repeat.to <= last)]
}

pub fn Layout.has_cue(self, symbol: Int) -> Bool { @cued_symbols.has(symbol) }

// The written time from one position to a later one.
pub fn Layout.time_between(self, from: Int, to: Int) -> Duration {
  require 0 <= from <= to <= @size

  claim result >= 0s

  micros = Int.of(@starts[to] - @starts[from]) else return forever
  Duration.checked_from_micros(micros) else forever
}

// The written time from a passage's start to a position in it, with each counted repeat on the way
// taken in full.
pub fn Layout.time_inside(self, passage: Repeat, to: Int) -> Duration {
  require 0 <= passage.from <= to <= @size

  claim result >= 0s

  var time = @time_between(passage.from, to)
  for sign in @signs_between(passage.from, to) {
    if sign.repeat.is_inside(passage) { time += sign.added }
  }

  time
}

// The written time for the times through a passage that come after this one.
pub fn Layout.time_to_finish(self, passage: Repeat, time: Int) -> Duration {
  require 0 <= passage.from <= passage.last_end() <= passage.to <= @size

  claim result >= 0s

  if passage.count is some(count) and 0 < time < count {
    @time_inside(passage, passage.to) * (count - time - 1)
      + @time_inside(passage, passage.last_end())
  } else {
    0s
  }
}

pub fn Layout.length_of(self, index: Int) -> Duration {
  require 0 <= index < @size

  @time_between(index, index + 1)
}

// Its lengths, cues and repeats fit its symbols.
pub spec fn Script.is_valid(self) -> Bool {
  (@lengths.is_empty() or @lengths.size == @symbols.size)
    and (every length in @lengths { length >= 0s })
    and (every cue in @cues { 0 <= cue.at < @symbols.size })
    and (every repeat in @repeats { 0 <= repeat.from < repeat.to <= @symbols.size })
    and are_counts_valid(@repeats)
    and every cue in @cues { is_time_valid(cue, @repeats) }
}

// If it names a time, its symbol is performed that time through its innermost counted passage.
spec fn is_time_valid(cue: Cue, repeats: [Repeat]) -> Bool {
  if cue.time_through is some(time) {
    any passage in repeats {
      is_innermost(passage, cue.at, repeats)
        and passage.count is some(count)
        and 1 <= time <= count
        and if time == count and passage.first_ending is some(start) { cue.at < start }
    }
  }
}

// It's a counted passage around the symbol, and is inside all the others that are.
pub spec fn is_innermost(passage: Repeat, at: Int, repeats: [Repeat]) -> Bool {
  passage.is_counted_around(at) and every other in repeats {
    if other.is_counted_around(at) { other.from <= passage.from and passage.to <= other.to }
  }
}

pub spec fn Repeat.is_counted_around(self, at: Int) -> Bool {
  @count is not none and @from <= at < @to
}

// A count is at least two, and each other repeat is apart from its passage, around it or inside it.
// A first ending has a count, and begins after the passage's first symbol and in no repeat inside
// it.
spec fn are_counts_valid(repeats: [Repeat]) -> Bool {
  every index, counted in repeats {
    (if counted.first_ending is some(start) {
      counted.count is not none and counted.from < start < counted.to
    })
      and if counted.count is some(count) {
        count >= 2 and every other_index, other in repeats {
          other_index == index or fits_with(other, counted)
        }
      }
  }
}

spec fn fits_with(other: Repeat, counted: Repeat) -> Bool {
  is_apart = other.to <= counted.from or counted.to <= other.from
  is_around = other.from <= counted.from and counted.to <= other.to
  is_inside = counted.from <= other.from
    and other.to <= counted.to
    and if counted.first_ending is some(start) { other.to <= start or start <= other.from }
  is_apart or ((other.from, other.to) != (counted.from, counted.to) and (is_around or is_inside))
}

// What's left of that once the repeats have been put in another order.
spec fn are_nested(repeats: [Repeat]) -> Bool {
  every counted in repeats {
    (if counted.first_ending is some(start) {
      counted.count is not none and counted.from < start < counted.to
    })
      and if counted.count is some(count) {
        count >= 2 and every other in repeats { other == counted or fits_with(other, counted) }
      }
  }
}

// There's a sign for each counted passage's end and each first ending, and for nothing else.
spec fn are_signs_of(signs: [Sign], repeats: [Repeat]) -> Bool {
  (every sign in signs { is_sign_of(sign, repeats) }) and every repeat in repeats {
    (if repeat.count is not none {
      any sign in signs { sign.repeat == repeat and sign.at == repeat.to }
    })
      and if repeat.first_ending is some(start) {
        any sign in signs { sign.repeat == repeat and sign.at == start }
      }
  }
}

spec fn is_sign_of(sign: Sign, repeats: [Repeat]) -> Bool {
  repeats.has(sign.repeat)
    and sign.repeat.count is not none
    and (sign.at == sign.repeat.to or sign.at == sign.repeat.first_ending)
    and sign.added >= 0s
}

pub spec fn Layout.has_sign(self, sign: Sign) -> Bool { is_sign_of(sign, @repeats) }

spec fn are_in_order(signs: [Sign]) -> Bool {
  every later in 0..signs.size {
    every earlier in 0..later {
      one = signs[earlier]
      other = signs[later]
      one.at <= other.at
        and if one.at == other.at and other.is_end() {
          one.is_end() and other.repeat.from <= one.repeat.from
        }
    }
  }
}

// They're just the counted passages around the symbol, and the first is the innermost.
pub spec fn are_counted_around(passages: [Repeat], at: Int, repeats: [Repeat]) -> Bool {
  (every passage in passages { repeats.has(passage) and passage.is_counted_around(at) })
    and (every repeat in repeats {
      if repeat.is_counted_around(at) { passages.has(repeat) }
    })
    and every repeat in repeats {
      is_innermost(repeat, at, repeats) == (passages.first() == repeat)
    }
}

// The symbol and those after it make up more than half of the passage.
pub spec fn is_in_first_half(repeat: Repeat, symbol: Int) -> Bool {
  repeat.from <= symbol and (repeat.to - symbol) * 2 > repeat.to - repeat.from
}

// The symbol is one of the first three where a fork may lead, out of the script's order. That's the
// start of a passage that may be repeated, or what comes after a first ending.
pub spec fn is_just_after_a_fork(repeats: [Repeat], at: Int) -> Bool {
  any repeat in repeats {
    repeat.from <= at < repeat.from + 3
      or (repeat.first_ending is not none and repeat.to <= at < repeat.to + 3)
  }
}

pub spec fn is_only_repeat_around(only: Repeat, at: Int, repeats: [Repeat]) -> Bool {
  only.from <= at < only.to
    and every other in repeats { other == only or not other.from <= at < other.to }
}

// If there's just one repeat around the symbol, the pass is no later than its count.
pub spec fn is_within_count(pass: Int, at: Int, repeats: [Repeat]) -> Bool {
  every only in repeats {
    if is_only_repeat_around(only, at, repeats) and only.count is some(count) { pass <= count }
  }
}

// The way on from this position depends on a count.
pub spec fn is_signposted(repeats: [Repeat], position: Int) -> Bool {
  any repeat in repeats {
    repeat.count is not none and (repeat.to == position or repeat.first_ending == position)
  }
}

// From the position, a faithful performer may go on with the symbol at `at`, in any time through.
pub spec fn may_go_on(repeats: [Repeat], position: Int, at: Int) -> Bool {
  not is_signposted(repeats, position)
    and (at == position or any repeat in repeats { repeat.to == position and repeat.from == at })
}

// A first ending begins at the position or up to two symbols on, and is over by `end`.
pub spec fn is_near_an_ending(repeats: [Repeat], position: Int, end: Int) -> Bool {
  any passage in repeats {
    passage.first_ending is some(start) and start - 2 <= position <= start and passage.to <= end
  }
}

// A first ending is over at one of the positions from `first` to `last`.
pub spec fn has_ending_over(repeats: [Repeat], first: Int, last: Int) -> Bool {
  any passage in repeats {
    passage.first_ending is not none and first <= passage.to <= last
  }
}
