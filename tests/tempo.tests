// A performer whose tempo changes, or has to be measured, while the follower is unsure.

import follow { Follower, Likeness, Script }
import random
import ./fixtures { alphabet, noise, numbered, two_choruses }
import ./stage { Stage }

// For a recognizer that's never more than this sure of a symbol.
fn at_best(written: Int, observed: Int, best: Likeness) -> Likeness {
  if written == observed { best } else { 0.0 }
}

test "a performer who starts in the middle at twice the speed is found, on likely matches alone" {
  script = Script<Int> { symbols: numbered(1000) }
  var follower = Follower(script, at_best(_, _, 0.6))
  for at in 500..530 { _ = follower.observe(at, at * 500ms) }
  update = follower.observe(530, 530 * 500ms)
  expect update.state == :following and update.position == 531 and update.pace == 2.0
}

// The time that's taken, as a percentage of the time that's written.
type Slowness = Int where 10 <= it <= 1000
type Percent = Int where 50 <= it <= 100
type Rhythm = List<u8> where 1 <= it.size <= 8
type Place = Int where 0 <= it <= 100

test "after an aside or a jump, a steady performer is found again at any tempo" (
  rhythm: Rhythm,
  likeness: Percent,
  before: Slowness,
  left_at: Place,
  aside: Place,
  came_in_at: Place,
  after: Slowness,
) {
  lengths = List.filled_by(200, at => (1 + Int(rhythm[at % rhythm.size])) * 100ms)
  script = Script<Int> { symbols: numbered(200), lengths }
  var follower = Follower(script, at_best(_, _, F64(likeness) / 100.0)), now = 0s
  for at in 0..left_at {
    _ = follower.observe(at, now)
    now += lengths[at] * before / 100
  }

  for _ in 0..aside { _ = follower.observe(noise, now) }
  for at in came_in_at..came_in_at + 100 {
    update = follower.observe(at, now)
    now += lengths[at] * after / 100
    if at >= came_in_at + 80 {
      expect update.state == :following and update.position == at + 1
      expect (update.pace * F64(after) - 100.0).abs() <= 1e-6
    }
  }
}

test "a rhythm of two symbols is found within fifty, at any tempo" {
  var rng = random.new(each(0..6))
  symbols = List.filled_by(1000, _ => rng.below(2))
  lengths = List.filled_by(1000, _ => 250ms * (1 << rng.below(3)))
  slowness = each(25, 33, 50, 100, 200, 400)
  var follower = Follower(Script<Int> { symbols, lengths }, follow.exact), now = 0s
  for at in 500..560 {
    update = follower.observe(symbols[at], now)
    now += lengths[at] * slowness / 100
    if at >= 550 {
      expect update.state == :following and update.position == at + 1
    }
  }
}

test "timing counts in full again once the performer has been found" {
  var stage = Stage(alphabet)
  _ = stage.perform("abc????????defg")
  expect stage.after("?", 200ms).position == 7
}

test "the pace is measured between twins only if they're written at the same tempo" {
  (length, confidence_needed, pace) = each((1s, 0.9, 1.25), (1.1s, 0.51, 1.0), (1.3s, 0.99, 1.0))
  lengths = List.filled_by(two_choruses.size, at => if at >= 24 { length } else { 1s })
  var stage = Stage(two_choruses, lengths, confidence_needed: confidence_needed)
  update = stage.after("CHORU", 800ms)
  expect update.state == :torn and update.pace == pace
}
