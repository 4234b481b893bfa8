// A generated passage that comes twice, with its own rhythm and repeats, performed with mistakes.

import follow { ConfidenceNeeded, Cue, Follower, Likeness, Repeat, Script, State }
import random
import ./fixtures { noise }
import ./reader { with_those_that_fit }

// The passage is made of these, and every other symbol in the script is different.
type Pitch = Int where 0 <= it <= 3
type Note { pitch: Pitch, millis: u16 }
type Passage = List<Note> where 1 <= it.size <= 16

// This many symbols come before, between and after the twins. It's more than slips can cross.
const gap = 16

fn likeness(written: Int, observed: Int) -> Likeness {
  if written == observed { return 1.0 }
  if not (0 <= written <= 3 and 0 <= observed <= 3) { return 0.0 }
  if (written - observed).abs() == 1 { 0.6 } else { 0.2 }
}

// Each pair of numbers picks a part of the passage that may be repeated, in both twins.
fn script_of(passage: [Note], parts: [(u8, u8)]) -> Script<Int> {
  var script = Script<Int> { symbols: [] }
  for section in 0..3 {
    script.symbols.append(List.filled_by(gap, at => 100 + section * gap + at))
    script.lengths.grow_by(gap, 1s)
    if section == 2 { break }

    start = script.symbols.size
    for at, note in passage {
      script.symbols.push(note.pitch)
      script.lengths.push(Int(note.millis) * 1ms)
      script.cues.push(Cue { at: start + at, name: "twin {section}" })
    }

    for (offset, extent) in parts {
      from = Int(offset) % passage.size
      to = from + 1 + Int(extent) % (passage.size - from)
      script.repeats.push(Repeat { from: start + from, to: start + to })
    }
  }

  script
}

type Opening = from_silence | while_following | while_lost
type Action = play(u8, u16) | stray(Pitch, u16) | go_to(u8) | aside(u8)

// The symbols that are observed, each with the time since the one before.
fn performance_of(passage: [Note], opening: Opening, actions: [Action]) -> List<(Int, Duration)> {
  var heard = List<(Int, Duration)>(), position = 0
  if opening != :from_silence { heard.extend([(100, 1s), (101, 1s), (102, 1s)]) }
  if opening == :while_lost { heard.grow_by(6, (noise, 1s)) }
  for action in actions {
    match action {
      :play(count, percent) => for note in passage[position..].first_items(Int(count) % 12 + 1) {
        written = passage.get(position - 1)?.millis else 1000
        heard.push((note.pitch, Int(written) * 1ms * (100 + Int(percent) % 200) / 100))
        position += 1
      }
      :stray(pitch, millis) => heard.push((pitch, Int(millis) * 1ms))
      :go_to(at) => position = Int(at) % passage.size
      :aside(count) => heard.grow_by(Int(count) % 8 + 1, (noise, 300ms))
    }
  }

  heard
}

test "no cue fires in a passage that comes twice, until what follows shows which it was" (
  passage: Passage,
  parts: List<(u8, u8)>,
  opening: Opening,
  actions: List<Action>,
  confidence_needed: ConfidenceNeeded,
  is_second: Bool,
) {
  check_twins(script_of(passage, parts), passage, opening, actions, confidence_needed, is_second)
}

// A way to a place that has taken a repeat ties with one that hasn't, and they go on differently.
test "twins stay tied when mistakes leave the time through in doubt" { check_twin_road_maps(19) }

test "no cue fires in a road map that comes twice, until what follows shows which it was" (
  seed: u32,
) {
  check_twin_road_maps(seed)
}

// Each twin has the same counted repeats, which are short so that mistakes often come at a turn.
fn check_twin_road_maps(seed: Int) {
  var rng = random.new(seed)
  passage = List.filled_by(rng.between(2, 8), _ => Note { pitch: rng.below(3), millis: 0 })
  var repeats = List<Repeat>()
  for _ in 0..3 {
    from = rng.below(passage.size)
    length = 1 + rng.below(min(passage.size - from, 3))
    count = 2 + rng.below(3)
    has_ending = rng.chance(0.3)
    for start in [gap + from, 2 * gap + passage.size + from] {
      first_ending: Int? = if has_ending { start + length - 1 } else { none }
      repeats.push(Repeat { from: start, to: start + length, count, first_ending })
    }
  }

  script = with_those_that_fit(script_of(passage, []), repeats, [])
  actions = List.filled_by(20, _ => Action.stray(rng.below(3), 0))
  check_twins(script, passage, :from_silence, actions, 0.6, rng.chance(0.5))
}

fn check_twins(
  script: Script<Int>,
  passage: [Note],
  opening: Opening,
  actions: [Action],
  confidence_needed: ConfidenceNeeded,
  is_second: Bool,
) {
  var follower = Follower(script, likeness, confidence_needed), now = 0s
  for (symbol, wait) in performance_of(passage, opening, actions) {
    now += wait
    update = follower.observe(symbol, now)
    expect update.reports.is_empty()
    expect update.state != :following or update.position < gap
  }

  end = (gap + passage.size) * (1 + Int(is_second))
  for at in end..end + gap {
    now += 1s
    update = follower.observe(script.symbols[at], now)
    if at == end + gap - 1 and confidence_needed <= 0.9 {
      expect update.state == :following and update.position == at + 1
    }

    expect update.due().all(cue => cue.name == "twin {Int(is_second)}")
  }
}

// A wrong symbol and an extra one cost the same in either order, but leave different timings.
test "twins stay tied after mistakes that can be explained in two ways" {
  passage = [0, 0, 1, 0].map(pitch => Note { pitch, millis: 0 })
  var follower = Follower(script_of(passage, [(0, 3)]), likeness, confidence_needed: 0.6)
  for symbol in [0, 0, 1, 0] { _ = follower.observe(symbol, 1s) }
  for (symbol, time) in [(noise, 1.3s), (noise, 1.6s), (0, 1.6s), (1, 1.6s)] {
    expect follower.observe(symbol, time).state != :following
  }
}

// Two passages have the same symbols, and each pair of lengths has one for either of them. Returns
// what the follower makes of one of them, played with these gaps.
fn verdicts(lengths: [(u16, u16)], gaps: [u16], is_swapped: Bool) -> List<(State, List<Text>)> {
  var script = Script<Int> { symbols: [] }
  for section, is_first in [not is_swapped, is_swapped] {
    script.symbols.append(List.filled_by(gap, at => 100 + section * gap + at))
    script.lengths.grow_by(gap, 1s)
    for at, (first, second) in lengths {
      script.cues.push(Cue { at: script.symbols.size, name: "{is_first}" })
      script.symbols.push(at)
      script.lengths.push(Int(if is_first { first } else { second }) * 1ms)
    }
  }

  var follower = Follower(script, follow.exact), now = 0s, seen = List<(State, List<Text>)>()
  for at in 0..lengths.size {
    update = follower.observe(at, now)
    seen.push((update.state, update.due().map(cue => cue.name)))
    now += Int(gaps.get(at) else 1000) * 1ms
  }

  seen
}

type Lengths = List<(u16, u16)> where it.size <= 24

test "only timing tells twins apart, and not which is the nearer" (
  lengths: Lengths,
  gaps: List<u16>,
) {
  expect verdicts(lengths, gaps, false) == verdicts(lengths, gaps, true)
}
