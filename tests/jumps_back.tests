// Jumps back into a passage that has been finished, and may be repeated.

import follow { Cue, Repeat, Script }
import ./fixtures { letters, noise, numbered }
import ./performer { reports_for }
import ./stage { Stage }

// The letters from c to j may be repeated.
fn with_verse(performance: Str) -> Text {
  var stage = Stage(letters, cued: "cfil", repeats: [Repeat { from: 2, to: 10 }])
  stage.reports(performance.replace(" ", ""))
}

test with_verse {
  "abcdefghij fghijkl"           => "[c][f][i](c2)[f2][i2][l]"
  "abcdefghijklmno x defghijkl"  => "[c][f][i][l](c2)[f2][i2]"
  "abcdefghij xxxxxxxx efghijkl" => "[c][f][i](c2)[f2][i2][l]"

  // A jump into the second half, and a slip backward.
  "abcdefghij ghijkl"            => "[c][f][i][l]"
  "abcdefghij hijkl"             => "[c][f][i][l]"

  // The passage hasn't been finished.
  "abcdefghi fghijkl"            => "[c][f][i][l]"
}

test "a jump back into two finished passages repeats the one that starts nearer" {
  repeats = [Repeat { from: 0, to: 16 }, Repeat { from: 2, to: 10 }]
  var stage = Stage(letters, cued: "bcf", repeats: repeats)
  expect stage.reports(letters + "defghij") == "[b][c][f](c2)[f2]"
}

test "a jump back that starts out like going on still repeats the passage that starts nearest" {
  repeats = [(0, 16), (2, 10), (8, 12)].map(((from, to)) => Repeat { from, to })
  (last, rest, expected) = each(("f", "ghijk", "(c2)[j2]"), ("h", "ijklm", "[j2]"))
  var stage = Stage(letters + last + "uvwxyz", cued: "bcj", repeats: repeats)
  _ = stage.perform(letters + last)
  expect stage.reports(rest) == expected
}

test "a jump back by four is a repeat in a long script, where a stray symbol and a slip are likelier" {
  var stage = Stage(letters + "-".repeat(200), cued: "cfi", repeats: [Repeat { from: 2, to: 9 }])
  expect stage.reports("abcdefghifghijkl") == "[c][f][i](c2)[f2][i2]"
}

// The symbols are all different. The performer goes `further` symbols past the passage, and then
// back into it, missing its first few. Checks the reports of every later pass.
fn check_going_back(size: Size, length: Int, further: Int, aside: Size, missed: Int) {
  repeat = Repeat { from: 4, to: 4 + length }
  symbols = numbered(size)
  cues = List.filled_by(length, offset => Cue { at: repeat.from + offset, name: "cue" })
  heard =
    symbols[..repeat.to + further] + List.filled(aside, noise) + symbols[repeat.from + missed..30]
  reports = reports_for(Script<Int> { symbols, cues, repeats: [repeat] }, heard)

  var expected = cues.map(cue => (cue, 1, false))
  if missed >= 0 and (length - missed) * 2 > length {
    for offset, cue in cues { expected.push((cue, 2, offset < missed)) }
  }

  expect reports.map(report => (report.cue, report.pass, report.outcome is :skipped)) == expected
}

// From one to three symbols further on, those may be taken for a turn on wrong symbols.
test "a jump back is a repeat just if it lands in the first half" {
  length = each(1..13)
  (further, aside) = each((0, 0), (0, 8), (1, 8), (4, 0), (9, 0), (9, 1))
  check_going_back(each(30, 1000), length, further, aside, each(0..length))
}

test "the shortest jumps back go by their landing too, however long the script is" {
  size = each(100, 1000, 100_000)
  (length, further, missed) = each(
    (1, 3, 0),
    (2, 2, 0),
    (7, 0, 3),
    (1, 4, 0),
    (2, 3, 0),
    (8, 0, 3),
    (9, 0, 4),
    (8, 0, 4),
    (10, 0, 5),
  )
  check_going_back(size, length, further, 0, missed)
}

test "a short jump back is a repeat after noise or an aside, however long the script is" {
  (length, further, aside, missed) = each((1, 3, 1, 0), (2, 2, 1, 0), (3, 0, 8, 1), (5, 0, 8, 2))
  check_going_back(each(30, 100_000), length, further, aside, missed)
}

test "a jump back to before a passage isn't a repeat, though the performer goes on into it" {
  (further, aside) = each((3, 0), (4, 0), (1, 8), (4, 8))
  check_going_back(each(30, 1000), each(1..8), further, aside, -each(1..5))
}

test "a slip backward into the first half isn't a repeat" {
  (length, further) = each((1, 1), (1, 2), (2, 1))
  var stage = Stage(letters, cued: "c", repeats: [Repeat { from: 2, to: 2 + length }])
  expect stage.reports(letters[..2 + length + further] + letters[2..]) == "[c]"
}

// A short jump back to c fits as well, and would skip the cue.
test "a turn with a misheard opening wins over reading it as a short jump back" {
  var stage = Stage(letters, cued: "b", repeats: [Repeat { from: 1, to: 6 }])
  expect stage.reports("abcdefgcdefg") == "[b][b2]"
}
