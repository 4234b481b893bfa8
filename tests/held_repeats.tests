// Losing the performer while a repeat sounds the same as going on.

import follow { Cue, Repeat, Script }
import ./fixtures { cues_at, letters, noise, numbered }
import ./performer { reports_for }
import ./reader { Call, call_of }
import ./stage { Stage }

// The chorus may be repeated, and is then written once more with another ending.
const chorus = "abcdefghijklmnop"
const reprise = "abcdefghijklmUVWYZ"

// The reports after the first chorus, with those for the end of the performance.
fn after_chorus(performance: Str) -> Text {
  script = Script<Char> {
    symbols: (chorus + reprise).char_list(),
    cues: [Cue { at: 1, name: "b" }, Cue { at: 14, name: "o" }],
    repeats: [Repeat { from: 0, to: 16 }],
  }

  var stage = Stage.of(script)
  expect stage.reports(chorus) == "[b][o]"
  stage.reports(performance) + stage.end()
}

test after_chorus {
  "abcdefxxxxklmnop" + reprise => "[b2][o2]"
  "abcdefxxxxklmUVWYZ"         => ""
}

// The passage is 4..24, and a copy of its first 14 symbols comes next. The performer has been
// through it once, and goes through `again` more times and then on. In the last of those, or in the
// copy, they miss the symbols from `lost_at` to `found_at`, and make some noises there.
fn check_held(others: Size, again: Size, lost_at: Int, noises: Size, found_at: Int) {
  passage = List.filled_by(20, offset => 4 + offset)
  rest = passage[..14] + List.filled_by(12 + others, offset => 100 + offset)
  cues = cues_at(passage)
  script = Script<Int> { symbols: numbered(24) + rest, cues, repeats: [Repeat { from: 4, to: 24 }] }

  var heard = copy script.symbols[..24]
  for _ in 1..again { heard.extend(passage) }
  broken = if again > 0 { passage + rest[..26] } else { copy rest[..26] }
  heard += broken[..lost_at] + List.filled(noises, noise) + broken[found_at..]

  var expected = List<Call>()
  for pass in 1..=again + 1 {
    for number in 0..20 {
      is_missed = again > 0 and pass == again + 1 and lost_at <= number < found_at
      expected.push(Call { number, pass, fires: not is_missed })
    }
  }

  expect reports_for(script, heard).map(call_of) == expected
}

test "a performer who is lost in a held repeat has taken it just if they're found further on in it" {
  lost_at = each(1, 3, 8, 11)
  check_held(each(0, 20_000), each(0..3), lost_at, each(4, 9), each(lost_at..16))
}

test "a held repeat counts if the performer jumps further on in it with no noise" {
  lost_at = each(1, 3, 8)
  check_held(each(0, 20_000), each(0..3), lost_at, 0, each(lost_at + 3..16))
}

test "a repeat isn't held once the follower has been sure that the performer went on" {
  expect after_chorus("abcdefghijklmUVxxxxxxmnop" + reprise) == ""
}

test "a repeat around the place where the performer is found counts, with those taken inside it" {
  passage = "abcdefghijklmnop"
  script = Script<Char> {
    symbols: (passage + "abcbcdefghijklmUVW").char_list(),
    cues: [Cue { at: 1, name: "b" }, Cue { at: 14, name: "o" }],
    repeats: [Repeat { from: 0, to: 16 }, Repeat { from: 1, to: 3 }],
  }

  var stage = Stage.of(script)
  _ = stage.perform(passage)
  expect stage.reports("abcbcdexxxxxklmnop") == "[b2][b3][o2]"
}

test "a repeat isn't borne out by going on from a twin in its second half" {
  written = "abCHORUSLINEcdefghijklmnCHORUSLINEopqrstuvw0123456789"
  var stage = Stage(written, cued: "R", repeats: [Repeat { from: 0, to: 43 }])
  _ = stage.perform(written)
  expect stage.reports("CHORUSLINE??????pqrstuvw") == ""
}

test "a turn from one symbol short counts if the performer is lost and then found further on" {
  var stage = Stage(letters, cued: "ci", repeats: [Repeat { from: 2, to: 9 }])
  expect stage.timed_transcript("abcdefghcxxxxghijklm")
    == "abc[c]defghcxxxxghij(i)[c2]+8s[i2]+1sklm"
}

test "a held repeat doesn't count if the performer is found on the first symbol after its passage" {
  script = Script<Char> {
    symbols: "abcdefdeghijklmnopqrst".char_list(),
    cues: [Cue { at: 3, name: "d" }, Cue { at: 5, name: "f" }],
    repeats: [Repeat { from: 3, to: 6 }],
  }

  var stage = Stage.of(script)
  expect stage.reports("abcdefdexxxxdeghijk") == "[d][f]"
}
