// Repeats that say how many times their passage is performed.

import follow { Repeat }
import ./fixtures { letters }
import ./stage { Stage }

// The letters from c to j are performed twice.
fn with_verse_twice(performance: Str) -> Text {
  var stage = Stage(letters, cued: "cil", repeats: [Repeat { from: 2, to: 10, count: 2 }])
  stage.reports(performance.replace(" ", ""))
}

test with_verse_twice {
  "ab cdefghij cdefghij klm"                   => "[c][i][c2][i2][l]"

  // Leaving early starts no pass, and the second time may still be remembered.
  "ab cdefghij klm"                            => "[c][i][l]"
  "ab cdefghij klmno defghij klm"              => "[c][i][l](c2)[i2]"

  // Once the count is used up, going back starts no pass.
  "ab cdefghij cdefghij cdefghij klm"          => "[c][i][c2][i2][l]"
  "ab cdefghij cdefghij klmno abcdefghij cdef" => "[c][i][c2][i2][l]"

  // A jump within the passage stays in the same time through.
  "ab cdefg cdefghij cdefghij klm"             => "[c][i][c2][i2][l]"
  "ab cdefghij cdefg cdefghij cdefghij klm"    => "[c][i][c2][i2][l]"

  // A slip at the turn.
  "ab cdefghi cdefghij klm"                    => "[c][i][c2][i2][l]"
  "ab cdefghij xdefghij klm"                   => "[c][i][c2][i2][l]"
}

test "leaving a passage early is one slip, and so is leaving two that end together" {
  inner = Repeat { from: 6, to: 10, count: 2 }
  outer = Repeat { from: 2, to: 10, count: 3 }
  var stage = Stage(letters, repeats: [inner, outer][..each(1, 2)])
  expect stage.after("abcdefghijk").state == :torn
  update = stage.after("l")
  expect update.state == :following and update.position == 12
}

test "taking a repeat starts the count of one inside it afresh" {
  repeats = [Repeat { from: 0, to: 8, count: each(none, 2) }, Repeat { from: 2, to: 4, count: 2 }]
  var stage = Stage(letters, cued: "c", repeats: repeats)
  expect stage.transcript("abcdcdefghabcdcdefghi") == "abc[c]dc[c2]defghabc[c3]dc[c4]defghi"
}

test "an inner repeat comes first, and taking the outer one in its place is a slip" {
  repeats = [Repeat { from: 0, to: 8, count: 2 }, Repeat { from: 4, to: 8, count: 2 }]
  var stage = Stage(letters, cued: "ae", repeats: repeats)
  _ = stage.perform("abcdefgh")
  (rest, expected) = each(("efghab", "e[e2]fgha[a2]b"), ("abcde", "ab[a2]cde[e2]"))
  expect stage.transcript(rest) == expected
}

test "a jump back to a passage whose count is used up may repeat the one around it" {
  repeats = [Repeat { from: 0, to: 16 }, Repeat { from: 2, to: 6, count: 2 }]
  var stage = Stage(letters, cued: "bc", repeats: repeats)
  expect stage.reports("abcdefcdefghijklmnopqrstcdefcd") == "[b][c][c2](b2)[c3][c4]"
}

test "a count tells a repeat from going on, though they sound the same" {
  var stage = Stage("ababc", cued: "a", repeats: [Repeat { from: 0, to: 2, count: 2 }])
  updates = stage.perform("abababc")
  expect updates.all(update => update.state == :following and update.confidence == 1.0)
  expect updates.flat_map(update => update.due().map(cue => cue.at)) == [0, 0, 2]
  expect updates.map(update => update.due().size) == [1, 0, 1, 0, 1, 0, 0]
}

test "a faithful performer is kept in every time through that they could be in" {
  repeats = [Repeat { from: 0, to: 1 }, Repeat { from: 1, to: 2, count: 3 }]
  var stage = Stage("aab", cued: "ab", repeats: repeats)
  vamps = each(1..5)
  update = stage.after("a".repeat(vamps + 3) + "b")
  expect update.state == :following and update.confidence == 1.0
  expect update.due().map(cue => cue.at) == List.filled(vamps - 1, 0) + [1, 1, 1, 2]
}

test "a slip that could have been a turn doesn't leave the count in doubt" {
  var stage = Stage(letters, cued: "e", repeats: [Repeat { from: 2, to: 5, count: 1000 }])
  expect stage.transcript("abcdedecdecde") == "abcde[e]de[e2]cde[e3]cde[e4]"
}

test "after an aside, leaving a passage early isn't favored over an identical place" {
  repeat = Repeat { from: 2, to: 10, count: 2 }
  var stage = Stage(letters + "-".repeat(10_000) + letters[10..], cued: "l", repeats: [repeat])
  expect stage.after("abcdefghij????????klmnopq").state == :torn
}
