// Going back to a passage's first symbol from just short of its end.

import follow { Repeat, Script }
import ./fixtures { cues_at, letters, noise, numbered, verse }
import ./performer { Performer }
import ./reader { Call, call_of }
import ./stage { Stage, song }

// Places the follower after the performance, and goes on from there for the last time.
fn placed_after(performance: Str, index: Int) -> Text {
  var stage = song()
  _ = stage.perform(performance)
  stage.place(index) + stage.transcript(letters[index..7] + "k")
}

test placed_after {
  "abcdefghi", 2  => "c[c2]def[f2]gk[k]"
  "abcdefghix", 2 => "c[c2]def[f2]gk[k]"
  "abcdefgh", 2   => "(i)c[c2]def[f2]gk[k]"

  // From three symbols short, and to the second symbol.
  "abcdefg", 2    => "cdefgk"
  "abcdefghi", 3  => "defgk"
}

fn after_an_aside(performance: Str) -> Text {
  var stage = song()
  stage.reports(performance.replace(" ", ""))
}

test after_an_aside {
  "abcdefghi xyxyxy cdefgklmn"     => "[c][i][c2][f2][k]"
  "abcdefgh xyxyxy cdefgklmn"      => "[c](i)[c2][f2][k]"
  "abcdefg xyxyxy cdefghij"        => "[c][i]"
  "abcdefg xyxyxy cdefghij cdefgk" => "[c][i][c2][f2][k]"
  "abcdefghi xyxyxy defghij"       => "[c][i]"
  "abcdefghi xyxyxy bcdefghij"     => "[c][i]"
}

type Manner = straight | after_aside | by_placing

// The symbols are all different, and those in `4..end` have cues. The performer goes along the
// route, and then back to 4 and straight on.
fn calls_on_going_back(
  size: Size,
  take repeats: List<Repeat>,
  route: [Int],
  manner: Manner,
  end: Int,
) -> List<Call> {
  symbols = numbered(size)
  cues = cues_at(symbols[4..end])
  var performer = Performer(Script<Int> { symbols, cues, repeats })
  performer.perform(route)
  match manner {
    :straight => {}
    :after_aside => performer.perform(List.filled(8, noise))
    :by_placing => _ = performer.place(4)
  }

  performer.perform(symbols[4..30])
  performer.reports.map(call_of)
}

test "going back to the first symbol is a repeat from up to two short, over more than half" {
  (size, length) = (each(30, 20_000), each(1..10))
  performed = length - each(0..min(length, 4))
  repeat = Repeat { from: 4, to: 4 + length, count: each(none, 2) }
  route = numbered(4 + performed)

  is_repeat = length - performed <= 2 and performed * 2 > length
  var expected = List.filled_by(length, number => Call {
    number,
    pass: 1,
    fires: number < performed or not is_repeat,
  })

  if is_repeat {
    expected.append(List.filled_by(length, number => Call { number, pass: 2, fires: true }))
  }

  expect calls_on_going_back(size, [repeat], route, each(Manner.all), repeat.to) == expected
}

test "of passages that start together, the one that's repeated is as for going straight back" {
  inner = Repeat { from: 4, to: each(9..14) }
  repeats = [inner, Repeat { from: 4, to: 14 }]
  route = List.filled_by(each(inner.to - 2..=14), at => at)
  expect calls_on_going_back(30, repeats, route, each(:after_aside, :by_placing), 14)
    == calls_on_going_back(30, repeats, route, :straight, 14)
}

test "a first ending that's left out doesn't count toward how far short the performer is" {
  inner = Repeat { from: 6, to: 16, count: 2, first_ending: 11 }
  after = each(0..3)
  outer = Repeat { from: 4, to: 16 + after }
  short = each(0..4)
  whole = numbered(16) + [6, 7, 8, 9, 10] + List.filled_by(after, at => 16 + at)
  calls = calls_on_going_back(30, [inner, outer], whole[..whole.size - short], each(Manner.all), 5)
  expect calls.size == if short <= 2 { 2 } else { 1 }
}

test "a jump that lands before a first ending that's left out isn't one to the passage after it" {
  repeats = [Repeat { from: 2, to: 7, count: 2, first_ending: 5 }, Repeat { from: 7, to: 12 }]
  var stage = Stage(letters, cued: "h", repeats: repeats)
  _ = stage.perform("abcdefgcdehij" + each("", "k") + "xyxyxyxy")
  expect stage.reports("ehijklmn") == ""
}

test "from before a first ending that's to come, only going straight back takes a repeat around it" {
  var stage = Stage(letters, cued: "a", repeats: [Repeat { from: 0, to: 10 }, verse])
  expect stage.reports("abcdefg") == "[a]"

  manner = each(Manner.all)
  if manner is :after_aside { expect stage.reports("xyxyxy") == "" }
  if manner is :by_placing { expect stage.place(0) == "" }
  expect stage.reports("abcd") == if manner is :straight { "[a2]" } else { "" }
}
