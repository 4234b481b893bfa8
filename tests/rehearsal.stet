// A made-up performer whose true position is known, and a tally of how well they're followed.

import follow { Cue, Follower, Repeat, Script }
import random { Rng }

// Each symbol is a number below `alphabet`. Every tenth has a cue, and one passage in four may be
// repeated.
pub fn random_script(edit rng: Rng, size: Size, alphabet: Int) -> Script<Int> {
  var script = Script<Int> { symbols: [] }
  for at in 0..size {
    script.symbols.push(rng.below(alphabet))
    script.lengths.push(rng.between(1, 4) * 200ms)
    if at % 10 == 9 { script.cues.push(Cue { at, name: "cue" }) }
    if at % 160 == 79 { script.repeats.push(Repeat { from: at - 39, to: at + 1 }) }
  }

  script
}

// `symbol_index` is the symbol that the performer meant, and is none for something extra.
pub data Event { symbol: Int, time: Duration, symbol_index: Int? }

// The chances, at each symbol, of a small slip and of a large departure.
pub data Habits { slips: F64, departures: F64 }

// Performs the script to its end at about twice the written speed, taking each repeat once.
pub fn perform(edit rng: Rng, script: Script<Int>, alphabet: Int, habits: Habits) -> List<Event> {
  var events = List<Event>(), position = 0, time = 0s
  var repeats_left = Map.of(script.repeats, repeat => (repeat.to, repeat.from))
  while position < script.symbols.size {
    var symbol = script.symbols[position]
    if rng.chance(habits.slips) {
      match rng.below(4) {
        0 => symbol = rng.below(alphabet)
        1 => events.push(Event { symbol: rng.below(alphabet), time, symbol_index: none })
        2 => {
          position += 1
          continue
        }
        else => {
          position = max(position - rng.between(1, 3), 0)
          continue
        }
      }
    } else if rng.chance(habits.departures) {
      match rng.below(4) {
        0 => time += 1m
        1 => for _ in 0..rng.between(5, 30) {
          events.push(Event { symbol: rng.below(alphabet), time, symbol_index: none })
          time += rng.between(100, 400) * 1ms
        }
        2 => {
          position += rng.between(5, 60)
          continue
        }
        else => {
          position = max(position - rng.between(5, 30), 0)
          continue
        }
      }
    }

    events.push(Event { symbol, time, symbol_index: position })
    time += script.lengths[position] * rng.between(40, 60) / 100
    position = repeats_left.swap_remove(position + 1) else (position + 1)
  }

  events
}

pub data Tally {
  // Observations of the script's symbols, and those after which the follower was sure and right.
  performed: Int = 0,
  followed: Int = 0,

  // Observations after which the follower was sure, and more than a slip away from the performer.
  misplaced: Int = 0,

  // Cues that fired, and those whose symbol wasn't performed within a slip of when it was said to
  // be.
  fired: Int = 0,
  misfired: Int = 0,
}

const slip_reach = 3

pub fn follow_along(script: Script<Int>, events: [Event]) -> Tally {
  var follower = Follower(script, follow.exact), tally = Tally {}, position = 0
  for event in events {
    update = follower.observe(event.symbol, event.time)
    is_sure = update.state is :following
    if event.symbol_index is some(index) {
      position = index + 1
      tally.performed += 1
      tally.followed += Int(is_sure and update.position == position)
    }

    tally.misplaced += Int(is_sure and (update.position - position).abs() > slip_reach)
    for report in update.reports {
      :due(delay) = report.outcome else continue
      observed = events.partition_point(each_event => each_event.time < event.time - delay)
      nearby = events[max(observed - slip_reach, 0)..].first_items(2 * slip_reach + 1)
      tally.fired += 1
      tally.misfired += Int(not nearby.any(near => near.symbol_index == report.cue.at))
    }
  }

  tally
}
