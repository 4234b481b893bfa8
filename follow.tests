// Rules about the follower that its users can't see directly.

import random { Rng }
import ./tests/as_written { check_faithful, small_road_map }
import ./tests/fixtures { noise, numbered }
import ./tests/performer { Performer }
import ./tests/reader { Reader, Way, call_of }

// True is the next symbol, and false is noise.
test "the pace is in doubt just when the last four observations have left the follower unsure" (
  performance: List<Bool>,
) {
  var follower = Follower(Script<Int> { symbols: numbered(performance.size) }, exact)
  var position = 0, states = List<State>()
  for index, is_right in performance {
    states.push(follower.observe(if is_right { position } else { noise }, index * 1s).state)
    position += Int(is_right)
    unsure = states.last_items(4).count(state => state != :following)
    expect follower.pace.is_in_doubt() == (unsure == 4)
  }
}

// Performs runs of the script from anywhere, with some noise, and with this chance of a placing
// before each symbol.
fn wander(edit performer: Performer<Int>, first: Int, steps: Int, placings: F64, edit rng: Rng) {
  symbols = copy performer.follower.matcher.symbols
  var at = first
  for _ in 0..steps {
    if at == symbols.size or rng.chance(0.15) { at = rng.below(symbols.size) }
    if rng.chance(placings) { _ = performer.place(rng.below(symbols.size)) }
    _ = performer.play(if rng.chance(0.2) { rng.below(6) } else { symbols[at] }, 500ms)
    at += 1
  }
}

// A performance that has wandered for less than 20s.
fn muddled(take script: Script<Int>, edit rng: Rng) -> Performer<Int> {
  var performer = Performer(script)
  wander(edit performer, 0, rng.below(40), 0.1, edit rng)
  performer
}

// The reader starts from the follower's own times through and passes.
test "after a placing, a faithful performance is followed exactly, whatever came before" (
  seed: u32,
) {
  var rng = random.new(seed)
  script = small_road_map(edit rng, F64(rng.below(3)) / 2.0)
  var performer = muddled(script, edit rng)
  index = rng.below(script.symbols.size)
  placed = performer.place(index)
  expect placed.due().is_empty()

  Performer { follower, reports, .. } = performer
  var reader = Reader(script)
  reader.times = script.repeats.map(repeat => follower.cues.times.of(repeat))
  reader.passes = List.filled_by(script.cues.size, number => follower.cues.pass_of(number))
  reader.calls = reports.map(call_of)
  reader.place(Way { symbol: index })
  expect reader.calls.size == reports.size
  expect placed.next_cue?.cue == reader.next_cue().map(next => next.0)
  check_faithful(follower, reader, 1m, edit rng)
}

test "placing twice is the same as placing once, and the gap after it makes no difference" (
  seed: u32,
) {
  var rng = random.new(seed)
  script = small_road_map(edit rng, 0.5)
  var once = muddled(script, edit rng).follower
  index = rng.below(script.symbols.size)
  placed = once.place(index)

  var twice = copy once
  expect twice.place(index) == Update { ..placed, reports: [] }
  for step in 0..20 {
    symbol = rng.below(6)
    now = 20s + step * 500ms
    expect once.observe(symbol, now) == twice.observe(symbol, now + 1h)
  }
}

// Places the follower and performs on from there, and returns the reports of the cues that fire.
fn fired_from(take follower: Follower<Int>, index: Int, seed: u32) -> List<CueReport> {
  var rng = random.new(seed), performer = Performer { follower, now: 20s }
  _ = performer.place(index)
  wander(edit performer, index, 20, 0.0, edit rng)
  performer.reports.filter(report => report.outcome is :due(_))
}

test "a placing that takes no repeat, and is corrected at once, doesn't change which cues fire" (
  seed: u32,
) {
  var rng = random.new(seed), script = small_road_map(edit rng, 0.5)
  size = script.symbols.size

  // With a cue on every symbol, any repeat that's taken starts a pass.
  for at in 0..size { script.cues.push(Cue { at, name: "every" }) }

  follower = muddled(script, edit rng).follower
  index = rng.below(size)
  passes = List.filled_by(script.cues.size, number => follower.cues.pass_of(number))
  for mistyped in 0..size {
    var corrected = copy follower
    _ = corrected.place(mistyped)
    if List.filled_by(passes.size, number => corrected.cues.pass_of(number)) == passes {
      expect fired_from(corrected, index, seed) == fired_from(follower, index, seed)
    }
  }
}
