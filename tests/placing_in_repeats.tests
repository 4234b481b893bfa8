// An operator places the follower in a script that has repeats.

import follow { Likeness, Repeat, Update }
import ./fixtures { letters }
import ./stage { Stage, song }

fn is_exact(update: Update) -> Bool {
  update.state == :following
    and update.confidence == 1.0
    and update.reports.all(report => report.outcome == :due(0s))
}

test "the placed symbol is next, though the road map would take a repeat" {
  var stage = song("l")
  expect stage.follower.place(10).next_cue?.wait == 1s

  updates = stage.perform("klm")
  expect updates.all(is_exact)
  expect updates.map(update => update.due().size) == [0, 1, 0]
}

test "the placed symbol is next, though the road map would leave out a first ending" {
  var stage = song("ik")
  expect stage.reports("abcdefghijcd") == "[i]"
  expect stage.follower.place(7).next_cue?.wait == 3s

  updates = stage.perform("hijk")
  expect updates.all(is_exact)
  expect updates.map(update => update.due().size) == [0, 0, 0, 1]
}

test "a repeat that sounds like the placed symbol doesn't leave the follower torn" {
  var stage = Stage("abcabcde", cued: "a", repeats: [Repeat { from: 0, to: 3 }])
  expect stage.place(3) == "(a)"
  expect stage.transcript("abc") == "a[a]bc"
}

test "a slip or an aside just after a placing is followed as at the start" {
  var placed = song("klmn")
  var from_start = Stage(letters[10..] + letters[..10], cued: "klmn")
  _ = placed.place(10)

  performance = each("xlmno", "xklmno", "lmno", "mnop", "xyxyxyklmno", "xyxyxyxlmnop")
  expect placed.transcript(performance) == from_start.transcript(performance)
}

test "placing just beyond a passage skips a cue whose time in it was to come" {
  var stage = song("f2")
  expect stage.place(9) == ""
  expect stage.place(10) == "(f)"
}

// The c could also be a short jump back to its own passage, with the first ending then left out.
test "a performer who is placed in a first ending on the last time isn't taken to have jumped back" {
  repeats = [Repeat { from: 0, to: 7, count: 2, first_ending: 3 }, Repeat { from: 2, to: 3 }]
  var stage = Stage("abcdefcghi", cued: "c", repeats: repeats)
  expect stage.reports("abcdefcabc") == "[c][c][c2]"
  expect stage.place(6) == ""
  expect stage.reports("cghi") == ""
}

test "placing at the start of a finished passage repeats it, once" {
  var stage = song()
  _ = stage.perform("abcdefghijxyxyxy")
  for _ in 0..each(1, 2) {
    placed = stage.follower.place(2)
    expect placed.reports.is_empty()
    expect placed.next_cue?.cue.name == "c" and placed.next_cue?.wait == 0s
  }

  updates = stage.perform("cdefgk")
  expect updates.all(is_exact)
  expect updates.flat_map(update => update.reports.map(report => (report.cue.at, report.pass)))
    == [(2, 2), (5, 2), (10, 1)]
}

fn wait_for_second_f(performance: Str, index: Int) -> Duration? {
  var stage = song("f2")
  _ = stage.perform(performance)
  stage.follower.place(index).next_cue?.wait
}

test wait_for_second_f {
  "", 4           => 9s
  "abcdefghij", 7 => 6s
  "abcdefghij", 3 => 2s
}

// Each digit of the steps is a placing, and each letter is performed.
fn rehearse(repeats: [Repeat], steps: Str) -> Text {
  var stage = Stage(letters, cued: "cd", repeats: repeats), text = ""
  for step in steps.chars {
    text.add(
      if step.to_digit(10) is some(index) { stage.place(index) } else { stage.reports("{step}") }
    )
  }

  text
}

// The letters from c to f may be repeated.
fn with_verse(steps: Str) -> Text { rehearse([Repeat { from: 2, to: 6 }], steps) }

test with_verse {
  "abcdef2cd"        => "[c][d][c2][d2]"
  "abcdefghijklm2cd" => "[c][d][c2][d2]"

  // Going back by three would be a slip, if the performer did it.
  "abcdef3de"        => "[c][d](c2)[d2]"

  // The second half, before the passage, and a passage that hasn't been finished.
  "abcdef4ef"        => "[c][d]"
  "abcdef1bcd"       => "[c][d]"
  "abcde3de"         => "[c][d]"

  // From just short of its end, the first symbol repeats it if that's back over more than half.
  "abcde2cd"         => "[c][d][c2][d2]"
  "abcd2cd"          => "[c][d]"

  // A placing that takes no repeat neither finishes the passage nor undoes that.
  "abcd82cd"         => "[c][d]"
  "abcdef42cd"       => "[c][d][c2][d2]"
  "abcdef082cd"      => "[c][d][c2][d2]"
  "abcdef8cdefg"     => "[c][d][c2][d2]"

  // Nothing has been heard of the passage or after it, in this time through.
  "82cd"             => "(c)(d)[c][d]"
  "8cdefg"           => "(c)(d)[c][d]"
  "abcdef282cd"      => "[c][d](c2)(d2)[c2][d2]"
  "8i2cd"            => "(c)(d)[c2][d2]"
}

test "placing repeats the finished passage that starts nearest, and no other when it's done again" {
  repeats = [Repeat { from: 0, to: 10 }, Repeat { from: 3, to: 6 }]
  expect rehearse(repeats, each("abcdefghij3de", "abcdefghij33de")) == "[c][d][d2]"
}

test "placing doesn't repeat a passage whose count is used up" {
  expect rehearse([Repeat { from: 2, to: 6, count: 2 }], "abcdefcdef2cd") == "[c][d][c2][d2]"
}

test "a repeat that was being held is dropped, so placing doesn't count it twice" {
  expect rehearse([Repeat { from: 2, to: 6 }], "abcdefx3de") == "[c][d](c2)[d2]"
}

test "noise after a placing adds no time through" {
  vamp = Repeat { from: 2, to: 3 }
  expect rehearse([vamp], "abc2xcdef") == "[c][c2][d]"
  expect rehearse([vamp], "abcdef1xycdef") == "[c][d]"
}

// The letters c and d may be repeated.
fn with_vamp(steps: Str) -> Text { rehearse([Repeat { from: 2, to: 4 }], steps) }

// A cue never fires again unless some of its passage was heard again.
test with_vamp {
  "abcd2xdef"         => "[c][d][c2][d2]"
  "abcd2cxef"         => "[c][d][c2][d2]"
  "abcd2xyefg"        => "[c][d](c2)(d2)"
  "abcd23xefg"        => "[c][d](c2)(d2)"

  // The performer comes to the passage later, or goes back for it.
  "abcd2abxyefg"      => "[c][d](c2)(d2)"
  "abcd20abxyefg"     => "[c][d](c2)(d2)"
  "abcd2xyefghijabcd" => "[c][d](c2)(d2)[c2][d2]"
}

// A capital is nearly enough like its letter to be heard as it.
fn by_case(written: Char, observed: Char) -> Likeness {
  if written == observed { 1.0 } else if written == observed.lower_ascii() { 0.49 } else { 0.0 }
}

test "after a placing has taken a repeat, a cue on a poor likeness is held until more is heard" {
  repeat = Repeat { from: 2, to: 6 }
  var stage =
    Stage(letters, cued: "c", repeats: [repeat], likeness: by_case, confidence_needed: 0.6)
  expect stage.transcript("abCdef") == "abC[c]def"
  expect stage.place(2) == ""
  expect stage.transcript("Cdef") == "Cd[c2]ef"
}

// Going round the outer repeat starts the count afresh, and going round the first a doesn't.
test "two ways to one place that disagree about a count ahead are both followed" {
  repeats = [
    Repeat { from: 0, to: 1 },
    Repeat { from: 0, to: 6 },
    Repeat { from: 1, to: 6, count: 2, first_ending: 5 },
  ]
  var stage = Stage("aaaaabc", repeats: repeats)
  _ = stage.perform("aaaaaba")
  _ = stage.place(0)

  (performance, position) = each(("aaaaaaaaaaab", 6), ("aaaaaaaaaaac", 7))
  update = stage.after(performance)
  expect is_exact(update) and update.position == position
}

test "a mistyped placing beyond a passage can be taken back" {
  var stage = song()
  expect stage.reports("abcd") == "[c]"
  expect stage.place(12) == "(f)(i)(k)"
  expect stage.place(4) == ""

  var watched = copy stage
  expect watched.perform("efghijcdefgklm").all(is_exact)
  expect stage.transcript("efghijcdefgklm") == "efghi[i]jc[c2]def[f2]gk[k]lm"
}

test "a mistyped placing beyond a passage adds no repeat if it's left uncorrected" {
  var stage = song()
  _ = stage.perform("abcd")
  _ = stage.place(12)
  expect stage.reports("efghijcdefgklm") == "[i][c2][f2][k]"
}

test "a mistyped placing inside a finished passage doesn't lose its repeat" {
  var stage = song()
  _ = stage.perform("abcdefghij")
  expect stage.place(7) == ""
  if each(true, false) { expect stage.place(2) == "" }
  expect stage.reports("cdefgk") == "[c2][f2][k]"
}

test "a passage is finished once the performer is heard beyond it, after a placing" {
  var stage = song()
  _ = stage.perform("abcd")
  _ = stage.place(12)
  _ = stage.perform("mnop")
  expect stage.place(2) == ""
  expect stage.reports("cdefgk") == "[c2][f2][k]"
}

test "a new follower that's placed at a passage's end and then its start is in its first time" {
  var stage = song()
  _ = stage.place(9)
  _ = stage.place(2)
  expect stage.reports("cdefghijcdefgk") == "[c][i][c2][f2][k]"
}

test "a poor likeness after a placing neither finishes a passage nor undoes that" {
  repeat = Repeat { from: 2, to: 10 }
  (performed, index, poor, expected) = each(("abcd", 12, "M", ""), ("abcdefghij", 6, "G", "[c2]"))
  var stage =
    Stage(letters, cued: "c", repeats: [repeat], likeness: by_case, confidence_needed: 0.6)
  _ = stage.perform(performed)
  _ = stage.place(index)
  expect stage.after(poor).state == :following
  _ = stage.place(2)
  expect stage.reports("cdef") == expected
}

test "a slip just after a placing is measured from the placing" {
  var invented = song(), lost = song()
  _ = invented.perform("abc")
  _ = invented.place(9)
  expect invented.reports("def") == "(c2)[f2]"

  _ = lost.perform("abcdefghij")
  _ = lost.place(1)
  expect lost.reports("cdefg") == ""
}
