// The seeds are fixed, since these are rates and not rules: a slip can always happen to look like
// something else.

import random

fn rehearse(seed: Int, alphabet: Int, habits: Habits) -> Tally {
  var rng = random.new(seed)
  script = random_script(edit rng, 1000, alphabet)
  follow_along(script, perform(edit rng, script, alphabet, habits))
}

test "a performer who slips on one symbol in twenty is followed nine times in ten" {
  tally = rehearse(each(0..3), each(12, 1000), Habits { slips: 0.05, departures: 0.005 })
  expect tally.followed * 10 >= tally.performed * 9
  expect tally.misplaced * 200 <= tally.performed
  expect tally.fired >= 90 and tally.misfired * 50 <= tally.fired
}

test "a performer who slips on one symbol in five is still followed most of the time" {
  tally = rehearse(each(0..3), each(12, 1000), Habits { slips: 0.2, departures: 0.01 })
  expect tally.followed * 10 >= tally.performed * 7
  expect tally.misplaced * 100 <= tally.performed
  expect tally.fired >= 80 and tally.misfired * 20 <= tally.fired
}

test "noise made of the script's own symbols is seldom taken for a performance" {
  var rng = random.new(each(0..3))
  script = random_script(edit rng, 200, 12)
  noise = List.filled_by(1000, index => Event {
    symbol: rng.below(12),
    time: index * 400ms,
    symbol_index: none,
  })

  expect follow_along(script, noise).misplaced <= 5
}
