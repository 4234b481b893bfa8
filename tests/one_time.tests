// Cues that are for one time through a counted passage.

import follow { Repeat }
import ./fixtures { letters, verse }
import ./stage { Stage, song }

test "a faithful performance of the song is followed surely, and its cues are on time" {
  var stage = song()
  for update in stage.perform("abcdefghijcdefgklm") {
    expect update.state == :following and update.confidence == 1.0
    expect update.reports.all(report => report.outcome == :due(0s))
  }
}

fn in_song(performance: Str) -> Text {
  var stage = song()
  stage.transcript(performance)
}

test in_song {
  "abcdefghijcdefgklm"    => "abc[c]defghi[i]jc[c2]def[f2]gk[k]lm"

  // Leaving early skips the cue whose time never came, and it fires if that time does come.
  "abcdefgklm"            => "abc[c]defgkl(f)(i)[k]m"
  "abcdefghijklm"         => "abc[c]defghi[i]jkl(f)[k]m"
  "abcdefghijklmcdefgklm" => "abc[c]defghi[i]jkl(f)[k]mcdef[c2][f2]gklm"
}

fn reports_in_song(performance: Str) -> Text {
  var stage = song()
  stage.reports(performance)
}

test reports_in_song {
  "abcdefghijcdefghijcdefgklm" => "[c][i][c2][f2][k]"
  "abcdxyxyxyghijcdefgklm"     => "[c][i][c2][f2][k]"
  "abcdefghijcdxyxyxygklmn"    => "[c][i][c2](f2)[k]"

  // The whole passage is jumped over.
  "abmnopq"                    => "(c)(f)(i)(k)"
}

test "a cue that was skipped before its time doesn't fire if the performer goes back for it" {
  var stage = Stage(letters, cued: "h2i", repeats: [Repeat { from: 2, to: 10, count: 2 }])
  expect stage.reports("abcdefghijklmnopghijklm") == "[i](h)"
}

test "a cue isn't reported once its time is past" {
  var stage = Stage(letters, cued: "d1e2", repeats: [Repeat { from: 2, to: 6, count: 3 }])
  expect stage.reports(each("abcdefcdefcdefghi", "abcdefcdefcfghi")) == "[d][e2]"
  expect stage.end() == ""
}

test "a cue's time is through its innermost counted passage, and its passes count every repeat" {
  repeats = [
    Repeat { from: 0, to: 10, count: 2, first_ending: 6 },
    Repeat { from: 2, to: 6, count: 2 },
  ]
  var stage = Stage(letters, cued: "d2hk", repeats: repeats)
  expect stage.transcript("abcdefcdefghijabcdefcdefk") == "abcdefcd[d2]efgh[h]ijabcdefcd[d4]efk[k]"
}

test "a repeat inside a cue's passage doesn't change the time, and one around it skips the cue" {
  repeats = [
    Repeat { from: 0, to: 10 },
    Repeat { from: 4, to: 10, count: 2 },
    Repeat { from: 6, to: 8 },
  ]
  var stage = Stage(letters, cued: "g2", repeats: repeats)
  (performance, expected) = each(("abcdefghghijefghghijk", "[g3][g4]"), ("abcdefghijabcd", "(g)"))
  expect stage.reports(performance) == expected
}

test "leaving an inner passage skips its early cue, and not the outer one's" {
  repeats = [Repeat { from: 0, to: 12, count: 2 }, Repeat { from: 2, to: 6, count: 2 }]
  var stage = Stage(letters, cued: "b2d2", repeats: repeats)
  expect stage.transcript("abcdefghijklmn") == "abcdefgh(d)ijklmn(b)"
}

test "a cue in a first ending on the last time isn't skipped, though its own time is to come" {
  var stage = Stage(letters, cued: "i2", repeats: [verse, Repeat { from: 7, to: 10, count: 2 }])
  expect stage.reports("abcdefghijhijcdefghijklm") == "[i2]"
  expect stage.end() == ""
}

fn song_ended_after(performance: Str) -> Text {
  var stage = song()
  _ = stage.perform(performance)
  stage.end()
}

test song_ended_after {
  "abcdefg"      => "(f)(i)(k)"
  "abcdefghijcd" => "(f2)(k)"
}

test "ending the performance skips a cue whose time is to come in a passage that ends the script" {
  var stage = Stage(letters, cued: "c2", repeats: [Repeat { from: 0, to: 20, count: 2 }])
  expect stage.reports(letters) == ""
  expect stage.end() == "(c)"
}

test "a D.C. al Fine ends where its first ending begins" {
  var stage =
    Stage(letters, cued: "t", repeats: [Repeat { from: 0, to: 20, count: 2, first_ending: 10 }])
  expect stage.reports(letters) == "[t]"
  for update in stage.perform(letters[..10]) {
    expect update.reports.is_empty() and update.state == :following
  }

  expect stage.end() == ""
}

test "README.md's page turner counts down through the repeat, and turns the second time" {
  repeat = Repeat { from: 1, to: 6, count: 2, first_ending: 4 }
  var stage = Stage("ABCDEFGH", List.filled(8, 2s), cued: "D2", repeats: [repeat])
  updates = stage.perform("ABCDEFBCDGH", 2s)
  expect updates.filter_map(update => update.next_cue?.wait)
    == List.filled_by(8, bar => (8 - bar) * 2s)
  expect updates.map(update => update.due().size) == [0, 0, 0, 0, 0, 0, 0, 0, 1, 0, 0]
}
