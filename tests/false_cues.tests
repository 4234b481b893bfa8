// Jumps that could be read as a run of slips, which would fire cues that nobody performed.

import follow { Cue, Follower, Likeness, Outcome, Repeat, Script }
import random
import ./as_written { small_road_map }
import ./fixtures { alphabet, cues_at, letters, noise, numbered }
import ./performer { Performer, reports_for }
import ./stage { Stage }

// The script is a to t and then others, all different. Each letter that's performed is its index.
fn outcomes(others: Size, repeat: Repeat, cued: Str, performance: Str) -> List<(Text, Outcome)> {
  cues = cued.char_list().map(letter => Cue { at: Int(letter) - Int('a'), name: "{letter}" })
  script = Script<Int> { symbols: numbered(20 + others), cues, repeats: [repeat] }
  heard = performance.char_list().map(letter => Int(letter) - Int('a'))
  reports_for(script, heard).map(report => (report.cue.name, report.outcome))
}

test "a jump ahead out of a first ending skips the cues between, however long the script is" {
  repeat = Repeat { from: 2, to: 12, count: 2, first_ending: 6 }
  seen = outcomes(each(0, 480, 20_000), repeat, "ghmnp", "abcdefghopqrst")
  expect seen.first_items(4) == [("g", :due(0s)), ("h", :due(0s)), ("m", :skipped), ("n", :skipped)]
  expect seen[4..] is [("p", :due(delay))] and delay > 0s
}

test "after any jump ahead out of a first ending, the cues that were jumped over are skipped" {
  repeat = Repeat { from: 2, to: 12, count: 2, first_ending: 6 }
  left_at = each(7..=12)
  landing = each(left_at + 1..19)
  jumped_over = alphabet[left_at..landing]
  seen =
    outcomes(each(6, 480, 20_000), repeat, jumped_over, alphabet[..left_at] + alphabet[landing..])
  expect seen == jumped_over.char_list().map(letter => ("{letter}", Outcome.skipped))
}

test "a symbol that was heard as written, and followed for sure, fires no other symbol's cue" (
  seed: u32,
) {
  var rng = random.new(seed), script = small_road_map(edit rng, 0.5)
  size = script.symbols.size
  script.cues = List.filled_by(size + 6, at => Cue { at, name: "cue" })
  script.symbols.append(List.filled_by(6 + rng.below(2) * 2000, at => 10 + at))
  script.lengths.clear()

  // The symbol that each observation was followed at, if it's one of those.
  var follower = Follower(script, follow.exact), followed = List<Int?>(), at = 0
  for index in 0..40 {
    if at == size + 6 or rng.chance(0.15) { at = rng.below(size + 6) }
    symbol = if rng.chance(0.05) { rng.below(6) } else { script.symbols[at] }
    at += 1

    update = follower.observe(symbol, index * 1s)
    last = update.position - 1
    is_sure = update.state == :following and script.symbols.get(last) == symbol
    followed.push(if is_sure { last } else { none })
    for report in update.reports {
      :due(delay) = report.outcome else continue
      written = followed[index - delay.seconds()] else continue

      // The three symbols after a passage's end may be taken for its opening.
      expect report.cue.at == written or script.repeats.any(repeat => {
        0 <= written - repeat.to < 3 and 0 <= report.cue.at - repeat.from < 3
      })
    }
  }
}

// The last c could also be a jump back to the first, which the last time through would end with.
test "a passage's last symbol isn't taken for a short jump back that it sounds like" {
  repeat = Repeat { from: 2, to: 8, count: 2, first_ending: 3 }
  var stage = Stage("abcdefgcijkl", cued: "c", repeats: [repeat])
  expect stage.transcript("axcdefgcci") == "axc[c]defgc[c]c[c2]i"
}

// The letters from c to i may be repeated.
fn with_retake(performance: Str) -> Text {
  repeat = Repeat { from: 2, to: 9, count: each(none, 2) }
  var stage = Stage(letters, cued: "cgi", repeats: [repeat])
  stage.reports(performance.replace(" ", ""))
}

test "a retake from just before a passage takes no repeat, and fires no cue early" {
  expect with_retake("abcdef bcdef") == "[c]"
  expect with_retake("abcdef bcdefghijkl") == "[c][g][i]"
}

test "the symbol before a passage is a slip at its turn, or amid a performance that goes on" {
  expect with_retake("abcdefghi bcdefghijkl") == "[c][g][i][c2][g2][i2]"
  expect with_retake("abcdef b hi cdefghijkl") == "[c][g][i][c2][g2][i2]"
}

// The performer gets to `left_at`, makes some noises, and goes back to before the passages, which
// start at 4 or later. Each cue has to fire just once, when its symbol is first performed.
fn check_retake(size: Size, take repeats: List<Repeat>, left_at: Int, noises: Size, landing: Int) {
  symbols = numbered(size)

  // The noises may be taken for the symbols that came next, so those have no cues.
  cued = symbols[..left_at] + symbols[left_at + noises..20]
  cues = cues_at(cued)
  heard = symbols[..left_at] + List.filled(noises, noise) + symbols[landing..30]

  var performer = Performer(Script<Int> { symbols, cues, repeats })
  performer.perform(heard)

  // The first symbol is performed at 1s.
  expect performer.prompts.map(prompt => (prompt.at, prompt.performed_at))
    == cues.map(cue => (cue.at, heard.find(cue.at).map(index => (index + 1) * 1s)))
}

test "from three or more short of its end, going back to before a passage is only a retake" {
  repeat = Repeat { from: 4, to: each(8..14), count: each(none, 2) }
  left_at = each(5..=repeat.to - 3)
  check_retake(each(30, 20_000), [repeat], left_at, each(0..3), each(1..4))
}

test "a retake from near a first ending doesn't leave it early for a repeat around it" {
  repeats = [Repeat { from: 4, to: 14 }, Repeat { from: 6, to: 14, count: 2, first_ending: 10 }]
  check_retake(each(30, 20_000), repeats, each(7..12), each(0..3), each(1..4))
}

fn by_pitch(written: Int, observed: Int) -> Likeness {
  if written == observed { 1.0 } else if (written - observed).abs() == 1 { 0.6 } else { 0.0 }
}

test "a symbol that was only taken for one that it's nearly like still fires its own cue" {
  script = Script<Int> { symbols: [10, 20, 30, 31, 40, 50, 60], cues: [Cue { at: 3, name: "31" }] }
  var performer = Performer { follower: Follower(script, by_pitch) }
  performer.perform([10, 20])
  update = performer.play(31)
  expect update.state == :following and update.position == 3

  performer.perform([40])
  expect performer.play(50).reports.map(report => report.outcome) == [:due(2s)]
  performer.perform([60])
  expect performer.reports.size == 1
}

test "a retake from just before a passage takes no repeat, though its opening is misheard" {
  var stage = Stage(letters, cued: "ci", repeats: [Repeat { from: 2, to: 9 }])
  expect stage.timed_transcript("abcdefbxxcdefghijkl") == "abc[c]defbxxcdefghi[i]jkl"
}

test "all three symbols after a passage may be taken for its opening" {
  var symbols: Text = letters
  for other in 0..500 {
    symbols.push_char(Char.of(u32(0x100 + other)) else panic("it's a letter"))
  }

  var stage = Stage(symbols, cued: "cde", repeats: [Repeat { from: 2, to: 10 }])
  expect stage.timed_transcript("abcdefghijklmfghijklm")
    == "abc[c]d[d]e[e]fghijklmfghi[c2]+6s[d2]+5s[e2]+4sjklm"
}
