import follow { Follower, Likeness, OutOfOrder, Repeat, Script }
import ./fixtures { alphabet }
import ./stage { Stage }

fn position_after(performance: Str) -> Int {
  var stage = Stage(alphabet)
  update = stage.after(performance)
  expect update.confidence > 0.9
  update.position
}

test position_after {
  "abcde"    => 5
  "ab?de"    => 5  // A wrong symbol.
  "ab??e"    => 5
  "ab?cde"   => 5  // An extra one.
  "abde"     => 5  // One or two left out.
  "abef"     => 6
  "abccde"   => 5  // A stutter, and a phrase that's started again.
  "abcdbcde" => 5
  "bcd"      => 4  // A slip on the very first symbol.
  "?bc"      => 3
}

// A slip is cleared up by the symbol after it, and a jump takes longer.
fn is_taken_for_a_slip(mistake: Str, next: Str) -> Bool {
  var stage = Stage(alphabet)
  stage.after("abcdef{mistake}{next}").state == :following
}

test is_taken_for_a_slip {
  "???", "j"  => true  // Three wrong symbols, and then four.
  "????", "k" => false
  "i", "j"    => true  // Two left out, and then three.
  "j", "k"    => false
}

test "going back by three is a slip, and going back by four is a jump" {
  var stage = Stage(alphabet)
  _ = stage.perform("abcdef")
  (performed, position) = each(("de", 5), ("cd", 8))
  expect stage.after(performed).position == position
}

test "a wrong symbol lowers the confidence until the next one explains it" {
  var stage = Stage(alphabet)
  expect stage.after("abc").confidence == 1.0
  expect stage.after("?").confidence < 0.9
  expect stage.after("e").confidence > 0.9
}

test "timing tells a wrong note from an extra one" {
  var on_the_beat = Stage(alphabet), between_beats = Stage(alphabet)
  _ = on_the_beat.perform("abc")
  _ = between_beats.perform("abc")
  expect on_the_beat.after("?", 1s).position == 4
  expect between_beats.after("?", 200ms).position == 3
}

test "a pause changes neither the position nor the pace" {
  var stage = Stage(alphabet)
  _ = stage.perform(each("abcde", "a?cde"), 500ms)
  update = stage.after("f", 2h)
  expect update.position == 6 and update.confidence > 0.9 and update.pace == 2.0
}

test "a step that has a slip in it doesn't change the pace" {
  var stage = Stage(alphabet)
  _ = stage.perform("abc", 400ms)
  expect stage.after("de", 600ms).pace == 2.0

  // One left out, a wrong one and an extra one.
  (letter, gap, position) = each(("g", 1s, 7), ("?", 600ms, 6), ("?", 10ms, 5))
  update = stage.after(letter, gap)
  expect update.position == position and update.pace == 2.0
}

fn pitch_likeness(written: F64, observed: F64) -> Likeness {
  max(0.0, 1.0 - (written - observed).abs())
}

test "symbols that are nearly right are followed" {
  script = Script<F64> { symbols: [60.0, 62.0, 64.0, 65.0, 67.0] }
  var follower = Follower(script, pitch_likeness)
  for index, pitch in [60.2, 61.7, 64.1, 65.3, 66.8] {
    update = follower.observe(pitch, index * 1s)
    expect update.position == index + 1 and update.confidence > 0.9
  }
}

test "a symbol has to be at least half alike for the performer to be found there" {
  var follower =
    Follower(Script<F64> { symbols: List.filled_by(30, at => F64(at * 2)) }, pitch_likeness)
  (error, is_found) = each((0.5, true), (0.51, false))
  for at in 10..29 { _ = follower.observe(F64(at * 2) + error, at * 1s) }
  expect (follower.observe(58.0 + error, 29s).state == :following) == is_found
}

// A scale that may be repeated, and has been played once.
fn after_a_scale() -> Follower<F64> {
  script = Script<F64> {
    symbols: [60.0, 62.0, 64.0, 66.0, 68.0],
    repeats: [Repeat { from: 0, to: 5 }],
  }

  var follower = Follower(script, pitch_likeness, confidence_needed: 0.6)
  for at, pitch in script.symbols { _ = follower.observe(pitch, at * 1s) }
  follower
}

test "a wrong symbol at a turn isn't a repeat yet, and is part of an aside that follows it" {
  var follower = after_a_scale()
  update = follower.observe(60.55, 5s)
  expect update.state == :torn and update.position == 1

  for at in 6..12 { _ = follower.observe(0.0, at * 1s) }
  later = follower.observe(0.0, 12s)
  expect later.state == :lost and later.position == 5
}

test "an aside may follow a repeat that was accepted on a wrong symbol" {
  var follower = after_a_scale()
  expect follower.observe(62.0, 5s).state == :torn
  update = follower.observe(64.55, 6s)
  expect update.state == :following and update.position == 3

  for at in 7..12 { _ = follower.observe(0.0, at * 1s) }
  later = follower.observe(0.0, 12s)
  expect later.state == :lost and later.position == 3
}

test "an observation that goes back in time is refused, and changes nothing" {
  var stage = Stage(alphabet)
  _ = stage.perform("ab")
  expect stage.follower.observe('c', 1s) fails OutOfOrder { time: 1s, previous: 2s }
  update = stage.after("c", 0s)
  expect update.position == 3 and update.confidence == 1.0
}

// With only two symbols, nearly every passage is like some other.
test "a faithful performance is followed exactly, whatever its timing" (
  notes: List<(Bool, u16, u16)>,
) {
  lengths = notes.map(((_, written, _)) => Int(written) * 1ms)
  var follower =
    Follower(Script<Bool> { symbols: notes.map(note => note.0), lengths }, follow.exact)
  var now = 0s
  for index, (symbol, _, gap) in notes {
    now += Int(gap) * 1ms
    update = follower.observe(symbol, now)
    expect update.position == index + 1 and update.confidence == 1.0
  }
}
