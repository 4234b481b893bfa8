// An operator places the follower in a script that has repeats.

import follow { Repeat, Update }
import ./stage { Stage }

const letters = "abcdefghijklmnopqrst"

// The letters from c to j are performed twice, without `hij` the second time.
const verse = Repeat { from: 2, to: 10, count: 2, first_ending: 7 }

fn song(cued: Str) -> Stage { Stage.with_times(letters, cued, [verse]) }

fn is_exact(update: Update) -> Bool {
  update.state == :following
    and update.confidence == 1.0
    and update.reports.all(report => report.outcome == :due(0s))
}

test "the placed symbol is next, though the road map would take a repeat" {
  var stage = song("l")
  expect stage.follower.place(10).next_cue?.wait == 1s

  updates = stage.perform("klm")
  expect updates.all(is_exact)
  expect updates.map(update => update.due().size) == [0, 1, 0]
}

test "the placed symbol is next, though the road map would leave out a first ending" {
  var stage = song("i k")
  expect stage.reports("abcdefghijcd") == "[i]"
  expect stage.follower.place(7).next_cue?.wait == 3s

  updates = stage.perform("hijk")
  expect updates.all(is_exact)
  expect updates.map(update => update.due().size) == [0, 0, 0, 1]
}

test "a repeat that sounds like the placed symbol doesn't leave the follower torn" {
  var stage = Stage("abcabcde", cued: "a", repeats: [Repeat { from: 0, to: 3 }])
  expect stage.place(3) == "(a)"
  expect stage.transcript("abc") == "a[a]bc"
}

test "a slip or an aside just after a placing is followed as at the start" {
  var placed = song("k l m n")
  var from_start = Stage(letters[10..] + letters[..10], cued: "klmn")
  _ = placed.place(10)

  performance = each("xlmno", "xklmno", "lmno", "mnop", "xyxyxyklmno", "xyxyxyxlmnop")
  expect placed.transcript(performance) == from_start.transcript(performance)
}

test "placing just beyond a passage skips a cue whose time in it was to come" {
  var stage = song("f2")
  expect stage.place(9) == ""
  expect stage.place(10) == "(f)"
}

// The c could also be a short jump back to its own passage, with the first ending then left out.
test "a performer who is placed in a first ending on the last time isn't taken to have jumped back" {
  repeats = [Repeat { from: 0, to: 7, count: 2, first_ending: 3 }, Repeat { from: 2, to: 3 }]
  var stage = Stage("abcdefcghi", cued: "c", repeats: repeats)
  expect stage.reports("abcdefcabc") == "[c][c][c2]"
  expect stage.place(6) == ""
  expect stage.reports("cghi") == ""
}
