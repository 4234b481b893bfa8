import follow { Cue, Repeat, Upcoming }
import ./stage { Stage, alphabet }

test "the wait for the next cue goes by the written lengths and the pace" {
  var stage = Stage("abcdef", [1s, 1s, 4s, 2s, 1s, 1s], cued: "bf")
  update = stage.after("abc", 500ms)
  expect update.next_cue == Upcoming { cue: Cue { at: 5, name: "f" }, wait: 3.5s }
}

test "before the start, the wait is as written" {
  expect Stage(alphabet, cued: "d").follower.next_cue(1h)?.wait == 3s
  expect Stage(alphabet, cued: "a").follower.next_cue(1h)?.wait == 0s
}

test "the wait counts down between observations, and stops in a pause" {
  var stage = Stage(alphabet, cued: "f")
  _ = stage.perform("abc")
  (silence, wait) = each((0s, 3s), (400ms, 2.6s), (1s, 2s), (1h, 2s))
  expect stage.follower.next_cue(stage.now + silence)?.wait == wait
}

test "there's no next cue after the last, or while the follower is unsure" {
  var stage = Stage(alphabet, cued: "f")
  expect stage.after(each("abcdef", "ab?", "ab????")).next_cue is none
}

test "a cue that has fired isn't next until a new pass" {
  var stage = Stage(alphabet, cued: "gz", repeats: [Repeat { from: 0, to: 14 }])
  expect stage.after("abcdefghbcde").next_cue?.cue.name == "z"
  expect stage.after("fghijklmna").next_cue?.cue.name == "g"
}

test "a cue that was skipped is next again if the performer goes back" {
  var stage = Stage(alphabet, cued: "kz")
  expect stage.transcript("abcstuv") == "abcstuv(k)"
  expect stage.after("defg").next_cue == Upcoming { cue: Cue { at: 10, name: "k" }, wait: 4s }
}
