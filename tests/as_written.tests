// Faithful performances of generated road maps. With so few symbols, passages are often alike.

import follow { Cue, Follower, Repeat, Script, Update }
import random { Rng }
import ./reader { Reader, call_of, with_those_that_fit }

// Its repeats often share a start or an end, and each has a count with this chance.
pub fn small_road_map(edit rng: Rng, chance_of_count: F64) -> Script<Int> {
  size = rng.between(2, 10)
  alphabet = rng.between(1, 5)
  var script = Script<Int> { symbols: [] }, repeats = List<Repeat>(), cues = List<Cue>()
  for _ in 0..size {
    script.symbols.push(rng.below(alphabet))
    script.lengths.push(rng.below(4) * 300ms)
  }

  for _ in 0..rng.between(1, 8) {
    from = rng.below(size)
    var repeat = Repeat { from, to: from + 1 + rng.below(size - from) }
    if rng.chance(chance_of_count) {
      repeat.count = 2 + Int(rng.chance(0.3))
      if rng.chance(0.6) { repeat.first_ending = from + rng.below(repeat.to - from) + 1 }
    }

    repeats.push(repeat)
  }

  for number in 0..rng.below(6) {
    time_through: Int? = if rng.chance(0.6) { 1 + rng.below(3) } else { none }
    cues.push(Cue { at: rng.below(size), name: "{number}", time_through })
  }

  with_those_that_fit(script, repeats, cues)
}

fn written_out(script: Script<Int>) -> Script<Int> {
  var reader = Reader(script), full = Script<Int> { symbols: [] }
  while reader.written_way() is some(way) {
    reader.go(way)
    for cue in script.cues {
      if cue.at == way.symbol and reader.is_for_now(cue) {
        full.cues.push(Cue { at: full.symbols.size, name: cue.name })
      }
    }

    full.symbols.push(script.symbols[way.symbol])
    full.lengths.push(script.lengths[way.symbol])
  }

  full
}

// All that doesn't depend on how the script is laid out.
fn summary(update: Update) -> Text {
  reports = update.reports.map(report => (report.cue.name, report.outcome))
  next = update.next_cue.map(next => "{next.cue.name} in {next.wait}") else "none"
  "{update.state} {update.confidence} {update.pace} {reports} {next}"
}

test "if every repeat has a count, the cues and waits are those of the script written out in full" (
  seed: u32,
) {
  var rng = random.new(seed)
  script = small_road_map(edit rng, 1.0)
  full = written_out(script)
  var follower = Follower(script, follow.exact), plain = Follower(full, follow.exact), now = 0s
  for symbol in full.symbols {
    now += rng.below(2000) * 1ms
    expect follower.next_cue(now)?.wait == plain.next_cue(now)?.wait
    expect summary(follower.observe(symbol, now)) == summary(plain.observe(symbol, now))
  }

  expect follower.end_performance().is_empty()
}

// Where a reader is. Two that agree on this go on alike.
fn place_of(reader: Reader) -> (Int, List<Int>) {
  times = List.filled_by(reader.times.size, index => {
    if reader.script.repeats[index].to >= reader.position { reader.times[index] } else { 0 }
  })

  (reader.position, times)
}

test "a faithful performance of a road map is followed exactly, unless a repeat makes it ambiguous" (
  seed: u32,
) {
  var rng = random.new(seed)
  script = small_road_map(edit rng, 0.6)
  check_faithful(Follower(script, follow.exact), Reader(script), 0s, edit rng)
}

// The model is every place that a faithful performer of the same symbols could be in.
pub fn check_faithful(take ready: Follower<Int>, start: Reader, since: Duration, edit rng: Rng) {
  script = start.script
  var follower = ready, performer = copy start, now = since
  var possible: List<Reader> = [performer], calls = copy start.calls, has_one_way = true
  var was_clear = true
  for _ in 0..30 {
    ways = performer.ways()
    way = rng.choice(ways) else break
    symbol = script.symbols[way.symbol]
    performer.go(way)

    var places = Map<(Int, List<Int>), Reader>()
    for reader in possible {
      for other_way in reader.ways() {
        if script.symbols[other_way.symbol] != symbol { continue }

        var next = copy reader
        next.go(other_way)
        if places.has(place_of(next)) { has_one_way = false }
        places[place_of(next)] = next
      }
    }

    possible = places.values()
    now += rng.below(2000) * 1ms
    update = follower.observe(symbol, now)
    calls.append(update.reports.map(call_of))
    expect possible.any(reader => reader.position == update.position)
    expect update.skipped().is_empty()
    if possible.size > 1 {
      expect update.state == :torn and update.reports.is_empty()
    } else {
      expect update.state == :following and update.confidence == 1.0

      // Of two ways here, one may have begun a new pass for cues ahead that fired before a placing.
      if has_one_way or not start.is_placed {
        expect update.next_cue?.cue == performer.next_cue().map(next => next.0)
      }

      if has_one_way { expect calls == performer.calls }
      if was_clear {
        expect update.reports.all(report => report.outcome == :due(0s))
      }
    }

    was_clear = possible.size == 1
  }
}
