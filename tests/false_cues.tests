// Jumps that could be read as a run of slips, which would fire cues that nobody performed.

import follow { Cue, Follower, Outcome, Repeat, Script }

// The script is a to t and then others, all different. Each letter that's performed is its index.
fn outcomes(others: Size, repeat: Repeat, cued: Str, performance: Str) -> List<(Text, Outcome)> {
  cues = cued.char_list().map(letter => Cue { at: Int(letter) - Int('a'), name: "{letter}" })
  script = Script<Int> { symbols: List.filled_by(20 + others, at => at), cues, repeats: [repeat] }
  var follower = Follower(script, follow.exact), seen = List<(Text, Outcome)>()
  for index, letter in performance.char_list() {
    update = follower.observe(Int(letter) - Int('a'), index * 1s)
    for report in update.reports { seen.push((report.cue.name, report.outcome)) }
  }

  seen
}

test "a jump ahead out of a first ending skips the cues between, however long the script is" {
  repeat = Repeat { from: 2, to: 12, count: 2, first_ending: 6 }
  seen = outcomes(each(0, 480, 20_000), repeat, "ghmnp", "abcdefghopqrst")
  expect seen.first_items(4) == [("g", :due(0s)), ("h", :due(0s)), ("m", :skipped), ("n", :skipped)]
  expect seen[4..] is [("p", :due(delay))] and delay > 0s
}
