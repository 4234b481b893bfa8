import follow { Cue, Repeat, Upcoming }
import ./fixtures { alphabet, letters, verse }
import ./stage { Stage }

test "the wait for the next cue goes by the written lengths and the pace" {
  var stage = Stage("abcdef", [1s, 1s, 4s, 2s, 1s, 1s], cued: "bf")
  update = stage.after("abc", 500ms)
  expect update.next_cue == Upcoming { cue: Cue { at: 5, name: "f" }, wait: 3.5s }
}

test "before the start, the wait is as written" {
  expect Stage(alphabet, cued: "d").follower.next_cue(1h)?.wait == 3s
  expect Stage(alphabet, cued: "a").follower.next_cue(1h)?.wait == 0s
}

test "the wait counts down between observations, and stops in a pause" {
  var stage = Stage(alphabet, cued: "f")
  _ = stage.perform("abc")
  (silence, wait) = each((0s, 3s), (400ms, 2.6s), (1s, 2s), (1h, 2s))
  expect stage.follower.next_cue(stage.now + silence)?.wait == wait
}

test "there's no next cue after the last, or while the follower is unsure" {
  var stage = Stage(alphabet, cued: "f")
  expect stage.after(each("abcdef", "ab?", "ab????")).next_cue is none
}

test "a cue that has fired isn't next until a new pass" {
  var stage = Stage(alphabet, cued: "gz", repeats: [Repeat { from: 0, to: 14 }])
  expect stage.after("abcdefghbcde").next_cue?.cue.name == "z"
  expect stage.after("fghijklmna").next_cue?.cue.name == "g"
}

test "a cue that was skipped is next again if the performer goes back" {
  var stage = Stage(alphabet, cued: "kz")
  expect stage.transcript("abcstuv") == "abcstuv(k)"
  expect stage.after("defg").next_cue == Upcoming { cue: Cue { at: 10, name: "k" }, wait: 4s }
}

fn next_after(cued: Str, repeats: [Repeat], performance: Str) -> Text {
  var stage = Stage(letters, cued: cued, repeats: repeats)
  next = stage.after(performance).next_cue else return "none"
  "{next.cue.name} in {next.wait}"
}

fn next_in_song(cued: Str, performance: Str) -> Text { next_after(cued, [verse], performance) }

test next_in_song {
  "cf2ik", "abc"            => "i in 6s"
  "cf2ik", "abcdefghi"      => "c in 2s"
  "cf2ik", "abcdefghijcdef" => "k in 2s"
  "f2", "a"                 => "f in 13s"
  "ik", "abcdefghi"         => "k in 7s"

  // After leaving early, and after going into the first ending on the last time.
  "f2p", "abcdefghijkl"     => "p in 4s"
  "jk", "abcdefghijcdefghi" => "k in 2s"
}

test "the wait runs through an outer repeat and then an inner one" {
  repeats = [
    Repeat { from: 0, to: 10, count: 2, first_ending: 6 },
    Repeat { from: 2, to: 6, count: 2 },
  ]
  expect next_after("d2hk", repeats, "abcdefcdefgh") == "d in 10s"
}

test "a repeat in a first ending on the last time takes its time, and has no next cue" {
  repeats = [verse, Repeat { from: 8, to: 10, count: 2 }]
  expect next_after("jk", repeats, "abcdefghijijcdefghi") == "k in 4s"
}

test "there's no next cue after the first ending of a D.C. al Fine" {
  repeat = Repeat { from: 0, to: 20, count: 2, first_ending: 10 }
  expect next_after("t", [repeat], letters + letters[..each(0..=10)]) == "none"
}

test "a passage that's performed a million times is timed without going through them" {
  vamp = Repeat { from: 2, to: 3, count: 1_000_000 }
  expect next_after("d", [vamp], "a") == "d in 1000002s"
  expect next_after("c999999", [vamp], "abcc") == "c in 999997s"
}

test "a wait that's too long for a Duration stops at the longest, and the next after it is exact" {
  count = Int.max_value()
  repeats = [Repeat { from: 2, to: 4, count }, Repeat { from: 2, to: 3, count }]
  expect next_after("k", repeats, "a") == "k in {Duration.from_ms(count)}"
  expect next_after("k", repeats, "abcdefgh") == "k in 3s"
}
