// Follows a passage that's performed a million times, and a long score with a D.C. al Fine, which
// is also rehearsed from many places.

import follow { Cue, Follower, Repeat, Script }

data FollowedBadly { name: Text, reports: Int }

// Each symbol is its own index, and `noise` is a wrong one.
const noise = -1

fn perform(name: Str, script: Script<Int>, count: Int, symbol_at: fn(Int) -> Int, expected: Int) {
  start = Clock.monotonic()
  var follower = Follower(script, follow.exact), fired = 0, skipped = 0
  for index in 0..count {
    update = follower.observe(symbol_at(index), index * 1s)
    fired += update.due().size
    skipped += update.skipped().size
  }

  Console.print("{name}: {(Clock.monotonic() - start) / count} an observation")
  skipped += follower.end_performance().size
  if fired != expected or skipped > 0 { fail FollowedBadly { name, reports: fired + skipped } }
}

fn vamp() {
  count = 1_000_000
  script = Script<Int> {
    symbols: [0, 1, 2, 3],
    cues: [Cue { at: 0, name: "each" }, Cue { at: 1, name: "last", time_through: count }],
    repeats: [Repeat { from: 0, to: 4, count }],
  }

  perform(
    "vamp",
    script,
    4 * count,
    index => if index % 1000 == 2 { noise } else { index % 4 },
    count + 1,
  )
}

// Every section of 100 symbols has two endings, and every cue is for the second time of the whole.
fn score() {
  size = 100_000
  var script = Script<Int> { symbols: List.filled_by(size, at => at) }, route = List<Int>()
  script.repeats.push(Repeat { from: 0, to: size, count: 2, first_ending: size / 2 })
  for start in 0..size by 100 {
    script.repeats.push(Repeat { from: start, to: start + 50, count: 2, first_ending: start + 40 })
    route.extend(script.symbols[start..start + 50])
    route.extend(script.symbols[start..start + 40])
    route.extend(script.symbols[start + 50..start + 100])
  }

  for at in 0..size / 2 {
    if at % 100 >= 80 { script.cues.push(Cue { at, name: "cue", time_through: 2 }) }
  }

  whole = route + route[..route.size / 2]
  perform(
    "score",
    script,
    whole.size,
    index => if index % 140 == 20 { noise } else { whole[index] },
    script.cues.size,
  )
  rehearse(script)
}

// The operator goes to and fro in the score, and the performer gives them a few symbols each time.
fn rehearse(script: Script<Int>) {
  count = 2000
  start = Clock.monotonic()
  var follower = Follower(script, follow.exact)
  for index in 0..count {
    at = index * 379 % 1000 * 100 + 10
    fired = follower.place(at).due().size
    if fired > 0 { fail FollowedBadly { name: "placing", reports: fired } }

    for symbol in at..at + 10 {
      update = follower.observe(symbol, (index * 100 + symbol - at) * 1s)
      if update.position != symbol + 1 or update.confidence != 1.0 {
        fail FollowedBadly { name: "rehearsal", reports: update.reports.size }
      }
    }
  }

  Console.print("rehearsal: {(Clock.monotonic() - start) / count} a placing and ten observations")
}

fn main() {
  vamp()
  score()
}
