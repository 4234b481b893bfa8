import follow { ConfidenceNeeded, Likeness }
import ./fixtures { alphabet, letters, two_choruses }
import ./stage { Stage }

test "a jump to anywhere is found within four symbols" {
  var stage = Stage(alphabet)
  _ = stage.perform("abcdefghijkl")
  (performed, position) = each(("stuv", 22), ("bcde", 5), ("wxyz", 26))
  updates = stage.perform(performed)
  expect updates[3].position == position and updates[3].state == :following
  expect updates[..2].all(update => update.state != :following)
}

test "a performance may start in the middle" {
  var stage = Stage(alphabet)
  update = stage.after("mnop")
  expect update.position == 16 and update.state == :following
}

test "an aside makes the follower lost, where the script was left" {
  var stage = Stage(alphabet)
  _ = stage.perform("abcde")
  updates = stage.perform("?!?!?!?!?!", 300ms)
  expect updates.all(update => update.state != :following)
  expect updates[3..].all(update => update.state == :lost and update.confidence == 0.0)
  expect updates[9].position == 5 and updates[9].pace == 1.0
}

test "one symbol doesn't end a long aside, but three from the same place do" {
  var stage = Stage(alphabet)
  _ = stage.perform("abcde" + "?".repeat(200))
  expect stage.after("f").state == :lost
  update = stage.after("gh")
  expect update.position == 8 and update.state == :following
}

test "a jump into identical passages leaves the follower torn until they part" {
  var stage = Stage(two_choruses)
  _ = stage.perform(each("ab", "ab??????"))
  updates = stage.perform("CHORUSLINE")
  expect updates.all(update => update.state != :following)
  expect updates[9].state == :torn and 0.49 < updates[9].confidence <= 0.5

  (performed, position) = each(("h", 18), ("o", 35))
  update = stage.after(performed)
  expect update.position == position and update.state == :following
}

test "the best guess between identical passages is the nearer one" {
  var stage = Stage(two_choruses)
  _ = stage.perform("abcdefgCHORUSLINEhijklmnCHORUSLIN")
  update = stage.after("CHORUS")
  expect update.position == 30 and update.state == :torn
}

test "after an aside, only the very place where the script was left is favored" {
  var stage = Stage(two_choruses)
  _ = stage.perform("abcdefgCHO??????")
  (performed, state) =
    each(("RUSLINE", follow.State.following), ("USLINE", :torn), ("ORUSLINE", :torn))
  expect stage.after(performed).state == state
}

test "an aside doesn't settle which of two identical passages it interrupted" {
  var stage = Stage(two_choruses)
  expect stage.perform("CHORU??????SLINE").all(update => update.state != :following)
}

test "an aside doesn't settle a near tie either" {
  // The second chorus is written a little slower, which isn't enough to tell them apart.
  lengths = List.filled_by(two_choruses.size, at => if at >= 24 { 1.1s } else { 1s })
  var stage = Stage(two_choruses, lengths)
  expect stage.perform("CHORUS??????LINE").all(update => update.state != :following)
}

test "a thousand identical passages all stay in the running" {
  var stage = Stage("abcdefg" + "CHORUSLINE-".repeat(1000) + "z")
  expect stage.perform("CHORUSLINE-").all(update => update.state != :following)
  expect stage.after("z").position == 11_008
}

test "identical passages that are reached in order aren't confused, even after a slip" {
  var stage = Stage(two_choruses)
  _ = stage.perform("abcdefgCHORUSLINEhijklmnCH?R")
  expect stage.perform("USLINE").all(update => update.state == :following)
  expect stage.after("o").position == 35
}

test "rhythm tells apart passages that have the same symbols" {
  lengths = List.filled_by(two_choruses.size, at => if at >= 24 and at % 2 == 0 { 2s } else { 1s })
  var stage = Stage(two_choruses, lengths)
  _ = stage.perform("abC")
  for (gap, letter) in [(2s, "H"), (1s, "O"), (2s, "R"), (1s, "U"), (2s, "S")] {
    _ = stage.perform(letter, gap)
  }

  update = stage.after("L")
  expect update.position == 31 and update.state == :following
}

fn half_alike_in_another_case(written: Char, observed: Char) -> Likeness {
  if written == observed { return 1.0 }
  if written.lower_ascii() == observed.lower_ascii() { 0.5 } else { 0.0 }
}

test "a jump goes to the passage whose first symbol is more like the observation" {
  var stage = Stage("abcdefghijXyz123klmnopqxyz123rstu", likeness: half_alike_in_another_case)
  (performed, position) = each(("abXyz123", 16), ("abxyz123", 29))
  update = stage.after(performed)
  expect update.position == position and update.state == :following
}

test "a caller may ask for more confidence" {
  var stage = Stage(alphabet, confidence_needed: 0.99)
  expect stage.after("abc").state == :following

  // The e is off the beat.
  _ = stage.perform("?")
  update = stage.after("e", 3s)
  expect update.state == :torn and update.confidence > 0.9
}

test "a near tie leaves the follower torn, however little confidence is asked for" {
  var stage = Stage(alphabet, confidence_needed: 0.51)
  update = stage.after("abc?")
  expect update.confidence > 0.51 and update.state == :torn
}

test "going on past the end is an aside" {
  var stage = Stage(each("", "abc"))
  expect stage.after("abc??????").state == :lost
}

test "a reprise at another tempo isn't ruled out by a pace that was measured from the first time" {
  lengths = List.filled_by(two_choruses.size, at => if at >= 24 { 2s } else { 1s })
  var stage = Stage(two_choruses, lengths, cued: "R")

  // Neither chorus is written anywhere near this slow, or this fast.
  updates = stage.perform("CHORUSLINE", each(8s, 200ms))
  expect updates.all(update => update.state != :following)
}

test "the most confidence that can be asked for doesn't stop the cues after a mistake" {
  expect ConfidenceNeeded.of(each(0.991, 0.999, 1.0)) is none

  var stage = Stage(letters, cued: "bfkt", confidence_needed: 0.99)
  expect stage.timed_transcript("abxdefghijklmnopqrst") == "ab[b]xdef[f]ghijk[k]lmnopqrst[t]"
}

test "whatever confidence is accepted, the follower is sure again after a mistake" (
  confidence_needed: ConfidenceNeeded,
) {
  for opening in ["ab?defg", "ab?cdefg", "abdefg", "abcbcdefg", "abg", "abc??????defg"] {
    var stage = Stage(alphabet, confidence_needed: confidence_needed)
    _ = stage.perform(opening + "hijk")
    expect stage.perform(alphabet[11..]).all(update => update.state == :following)
  }
}
