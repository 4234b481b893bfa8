// Follows a script of 100,000 symbols, which is a book read aloud, with words and then with notes.

import random
import ../tests/rehearsal { Habits }

data FollowedBadly { alphabet: Int }

fn main() {
  // With few symbols, each wide search finds thousands of candidates, so that one is cut short.
  for (alphabet, most_events) in [(5000, 200_000), (24, 2000)] {
    var rng = random.new(1)
    script = rehearsal.random_script(edit rng, 100_000, alphabet)
    habits = Habits { slips: 0.05, departures: 0.005 }
    performance = rehearsal.perform(edit rng, script, alphabet, habits)
    events = performance.first_items(most_events)

    start = Clock.monotonic()
    tally = rehearsal.follow_along(script, events)
    Console.print("{tally}, in {(Clock.monotonic() - start) / events.size} an observation")
    if tally.followed * 10 < tally.performed * 9 or tally.misfired * 100 > tally.fired {
      fail FollowedBadly { alphabet }
    }
  }
}
