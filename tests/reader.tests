// A slow model of a performer who reads a road map, and of the cues that they should get. It uses
// none of the package's code for times through.

import follow { Cue, CueReport, Follower, Repeat, Script }

// Adds each repeat and then each cue, unless the script would be refused with it.
pub fn with_those_that_fit(
  take script: Script<Int>,
  repeats: [Repeat],
  cues: [Cue],
) -> Script<Int> {
  var marked = script
  for repeat in repeats {
    marked.repeats.push(repeat)
    if is_refused(marked) { _ = marked.repeats.pop() }
  }

  for cue in cues {
    marked.cues.push(cue)
    if is_refused(marked) { _ = marked.cues.pop() }
  }

  marked.cues.sort_by(cue => cue.at)
  marked
}

fn is_refused(script: Script<Int>) -> Bool {
  _ = Follower(script, follow.exact) catch _ { return true }
  false
}

// A report, without how late it is.
pub data Call { number: Int, pass: Int, fires: Bool }

pub fn call_of(report: CueReport) -> Call {
  Call { number: report.number, pass: report.pass, fires: report.outcome is :due(_) }
}

// The next symbol, and the index of the repeat that's taken to get there.
pub data Way { symbol: Int, turn: Int? = none }

pub data Reader {
  script: Script<Int>,
  position: Int = 0,

  // An operator has said that the symbol at the position is next.
  is_placed: Bool = false,

  // Jumps are measured from where they were last heard, or from a placing since then that took a
  // repeat. Passages that end by `finished_to` were behind them there, and those that start before
  // `heard_to` had been come to.
  origin: Int = 0,
  finished_to: Int = 0,
  heard_to: Int = 0,

  // One for each repeat, and one for each cue.
  times: List<Int>,
  passes: List<Int>,
  calls: List<Call> = [],
}

pub fn Reader.new(take script: Script<Int>) -> Reader {
  times = List.filled(script.repeats.size, 1)
  passes = List.filled(script.cues.size, 1)
  Reader { script, times, passes }
}

pub fn Reader.is_last_time(self, index: Int) -> Bool {
  @script.repeats[index].count == @times[index]
}

// The indexes of the repeats around a symbol, with the shortest first.
pub fn Reader.around(self, symbol: Int) -> List<Int> {
  List
    .filled_by(@times.size, index => index)
    .filter(index => @script.repeats[index].from <= symbol < @script.repeats[index].to)
    .sorted_by(index => @script.repeats[index].to - @script.repeats[index].from)
}

// Each way that a faithful performer may go on.
pub fn Reader.ways(self) -> List<Way> {
  if @is_placed { return [Way { symbol: @position }] }

  var ways = List<Way>(), at = @position
  for index in @around(@position - 1) {
    repeat = @script.repeats[index]
    if repeat.to == at and not @is_last_time(index) {
      ways.push(Way { symbol: repeat.from, turn: index })
      if repeat.count is not none { return ways }
    } else if repeat.first_ending == at and @is_last_time(index) {
      at = repeat.to
    }
  }

  if at < @script.symbols.size { ways.push(Way { symbol: at }) }
  ways
}

// The way that takes no repeat without a count.
pub fn Reader.written_way(self) -> Way? {
  @ways().first_where(
    way => way.turn is none or way.turn is some(index) and @script.repeats[index].count is not none
  )
}

pub fn Reader.go(edit self, way: Way) {
  if way.turn is some(index) { @take_repeat(index) }
  @skip_before(way.symbol, way.symbol, way.symbol + 1)
  for number, cue in copy @script.cues {
    call = Call { number, pass: @passes[number], fires: true }
    if cue.at == way.symbol and @is_for_now(cue) and not @calls.has(call) { @calls.push(call) }
  }

  @position = way.symbol + 1
  @is_placed = false
  @origin = @position
  @heard_to = @position
  @finished_to = @past_endings(@position)
}

// Goes as far as the way's symbol, without performing it.
pub fn Reader.place(edit self, way: Way) {
  if way.turn is some(index) {
    @take_repeat(index)
    @origin = way.symbol
    @heard_to = @script.repeats[index].from
    @finished_to = way.symbol
  }

  @skip_before(way.symbol, way.symbol, way.symbol + 1)
  @position = way.symbol
  @is_placed = true
}

// A jump to the symbol. A passage that has been passed over only counts once something after it has
// been performed.
pub fn Reader.jump_to(self, symbol: Int) -> Way {
  repeats = @script.repeats
  open =
    @around(symbol).filter(index => repeats[index].from < @heard_to and not @is_last_time(index))

  // Going to a passage's first symbol repeats it from up to two symbols short of its end.
  var end = @finished_to
  for short in 0..=2 {
    turn = open.last_where(
      index => repeats[index].from == symbol and @origin <= repeats[index].to <= end
    )
    if turn is not none and @origin - symbol > short { return Way { symbol, turn } }
    end = @past_endings(end + 1)
  }

  turn = open
    .filter(index => {
      repeat = repeats[index]
      repeat.to <= @finished_to and (repeat.to - symbol) * 2 > repeat.to - repeat.from
    })
    .max_by(index => (repeats[index].from, repeats[index].to))
  Way { symbol, turn }
}

// The position, or the end of the first endings that are about to be left out there.
fn Reader.past_endings(self, position: Int) -> Int {
  var at = position
  for index in @around(position - 1) {
    repeat = @script.repeats[index]
    if repeat.first_ending == at and @is_last_time(index) { at = repeat.to }
  }

  at
}

fn Reader.take_repeat(edit self, taken: Int) {
  repeat = @script.repeats[taken]
  @skip_before(repeat.to, repeat.from, repeat.to)
  for index, other in copy @script.repeats {
    if index != taken and repeat.from <= other.from and other.to <= repeat.to { @times[index] = 1 }
  }

  if repeat.count is not none { @times[taken] += 1 }
  for number, cue in copy @script.cues { @passes[number] += Int(repeat.from <= cue.at < repeat.to) }
}

// What ending the performance should return.
pub fn Reader.left_over(self) -> List<Call> {
  var ended = copy self
  size = @script.symbols.size
  ended.skip_before(size, size, size + 1)
  copy ended.calls[@calls.size..]
}

// The performer has passed every symbol before `end`, and is performing or repeating `from..to`.
fn Reader.skip_before(edit self, end: Int, from: Int, to: Int) {
  for number, cue in copy @script.cues {
    pass = @passes[number]
    if cue.at >= end or @calls.any(call => call.number == number and call.pass == pass) { continue }

    is_left_early = cue.time_through is some(time)
      and @innermost(cue) is some(index)
      and @times[index] < time
      and not (@script.repeats[index].from <= from and to <= @script.repeats[index].to)
    if @is_for_now(cue) or (is_left_early and not @is_left_out(cue)) {
      @calls.push(Call { number, pass, fires: false })
    }
  }
}

fn Reader.innermost(self, cue: Cue) -> Int? {
  @around(cue.at).first_where(index => @script.repeats[index].count is not none)
}

fn Reader.is_left_out(self, cue: Cue) -> Bool {
  @around(cue.at).any(index => {
    @is_last_time(index) and @script.repeats[index].first_ending is some(start) and start <= cue.at
  })
}

pub fn Reader.is_for_now(self, cue: Cue) -> Bool {
  not @is_left_out(cue)
    and (cue.time_through is none
      or cue.time_through == @innermost(cue).map(index => @times[index]))
}

// The first cue to fire if they go on as written, and how many symbols on it is.
pub fn Reader.next_cue(self) -> (Cue, Int)? {
  var ahead = copy self, steps = 0
  loop {
    ahead.go(try ahead.written_way())
    steps += 1
    if ahead.calls[@calls.size..].first_where(call => call.fires) is some(call) {
      return (@script.cues[call.number], steps)
    }
  }
}
