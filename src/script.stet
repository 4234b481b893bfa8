// What a performer is expected to do, as the package's user writes it down.

pub data Script<Symbol: Owned> {
  symbols: List<Symbol>,

  // How long each symbol lasts as written, from its start to the start of the next. If this is
  // empty, each lasts a second.
  lengths: List<Duration> = [],

  // These may be in any order, and several may be at one symbol.
  cues: List<Cue> = [],

  // These may nest or overlap.
  repeats: List<Repeat> = [],
}

// The symbols from `from` up to but not including `to` may be performed any number of times over.
pub data Repeat { from: Int, to: Int }

// A cue is due when the symbol whose index is `at` is performed.
pub data Cue { at: Int, name: Text }

// Why a script was refused. Each index is a place in one of the script's lists.
pub type ScriptError =
  | wrong_length_count(Int, Int)
  | negative_length(Int)
  | cue_outside(Int)
  | bad_repeat(Int)

ScriptError is Shown {
  fn text(self) -> Text {
    match self {
      :wrong_length_count(lengths, symbols) =>
        "the script has {lengths} lengths for {symbols} symbols"
      :negative_length(index) => "symbol {index} has a negative length"
      :cue_outside(index) => "cue {index} isn't at one of the script's symbols"
      :bad_repeat(index) => "repeat {index} is empty, or goes outside the script"
    }
  }
}

const forever = Duration.from_ms(Int.max_value())

// The shape of a script that has been checked, without its symbols.
//
// A position is the index of the symbol that comes next, so it runs from 0 to `size`.
pub type Layout {
  pub readonly size: Size,

  // When each position is reached as written, in microseconds. A Duration would stop at its limit,
  // and so lose every length after a symbol that's held forever.
  starts: List<i128>,
  cued_symbols: Set<Int>,

  // These are in the order of their ends.
  pub readonly repeats: List<Repeat>,
} where starts.size == size + 1
  claim every repeat in @repeats { 0 <= repeat.from < repeat.to <= @size }
  claim every later in 0..@repeats.size {
    every earlier in 0..later { @repeats[earlier].to <= @repeats[later].to }
  }

  claim every later in 0..@starts.size {
    every earlier in 0..=later { 0 <= @starts[earlier] <= @starts[later] }
  }

pub fn Layout.new<Symbol: Owned>(script: Script<Symbol>) -> Layout fails ScriptError {
  claim succeeds == script.is_valid()
  claim if succeeds { result.size == script.symbols.size }

  size = script.symbols.size
  if not script.lengths.is_empty() and script.lengths.size != size {
    fail :wrong_length_count(script.lengths.size, size)
  }

  var starts: List<i128> = [0]
  for index in 0..size {
    invariant starts.size == index + 1 and starts[index] <= index * Int.max_value()

    length = if script.lengths.is_empty() { 1s } else { script.lengths[index] }
    if length < 0s { fail :negative_length(index) }
    starts.push(starts[index] + length.micros())
  }

  for index, cue in script.cues {
    if not 0 <= cue.at < size { fail :cue_outside(index) }
  }

  for index, repeat in script.repeats {
    if not 0 <= repeat.from < repeat.to <= size { fail :bad_repeat(index) }
  }

  Layout {
    size,
    starts,
    cued_symbols: Set.of(script.cues.map(cue => cue.at)),
    repeats: script.repeats.sorted_by(repeat => repeat.to),
  }
}

// The repeats that end at a position from `first` to `last`.
pub fn Layout.repeats_ending(self, first: Int, last: Int) -> [Repeat] {
  claim every repeat in result { @repeats.has(repeat) and first <= repeat.to <= last }
  claim every repeat in @repeats {
    if first <= repeat.to <= last { result.has(repeat) }
  }

  rest = @repeats[@repeats.partition_point(repeat => repeat.to < first)..]
  rest[..rest.partition_point(repeat => repeat.to <= last)]
}

pub fn Layout.has_cue(self, symbol: Int) -> Bool { @cued_symbols.has(symbol) }

// The written time from one position to a later one.
pub fn Layout.time_between(self, from: Int, to: Int) -> Duration {
  require 0 <= from <= to <= @size

  claim result >= 0s

  micros = Int.of(@starts[to] - @starts[from]) else return forever
  Duration.checked_from_micros(micros) else forever
}

pub fn Layout.length_of(self, index: Int) -> Duration {
  require 0 <= index < @size

  @time_between(index, index + 1)
}

// Its lengths, cues and repeats fit its symbols.
pub spec fn Script.is_valid(self) -> Bool {
  (@lengths.is_empty() or @lengths.size == @symbols.size)
    and (every length in @lengths { length >= 0s })
    and (every cue in @cues { 0 <= cue.at < @symbols.size })
    and every repeat in @repeats { 0 <= repeat.from < repeat.to <= @symbols.size }
}

// The symbol is one of the first three of a passage that may be repeated.
pub spec fn opens_a_repeat(repeats: [Repeat], at: Int) -> Bool {
  any repeat in repeats { repeat.from <= at < repeat.from + 3 }
}

// From the position, a faithful performer may go on with the symbol at `at`.
pub spec fn may_go_on(repeats: [Repeat], position: Int, at: Int) -> Bool {
  at == position or any repeat in repeats { repeat.to == position and repeat.from == at }
}
