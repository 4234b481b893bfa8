import ../tests/fixtures { verse }

test "written lengths add up" {
  layout = Layout(Script<Int> { symbols: [60, 62, 64], lengths: [500ms, 0s, 2s] })
  expect layout.length_of(2) == 2s
  expect layout.time_between(0, 3) == 2.5s
  expect layout.time_between(1, 1) == 0s
}

test "without lengths, each symbol lasts a second" {
  expect Layout(Script<Int> { symbols: [60, 62, 64] }).time_between(0, 3) == 3s
  expect Layout(Script<Int> { symbols: [] }).size == 0
}

test "a symbol that's held forever doesn't change the lengths after it" {
  layout =
    Layout(Script<Int> { symbols: List.filled(10, 60), lengths: List.filled(9, forever) + [2s] })
  expect layout.length_of(9) == 2s and layout.time_between(0, 10) == forever
}

test "lengths that don't fit the symbols are refused" {
  expect Layout(Script<Int> { symbols: [60, 62], lengths: [1s] }) fails :wrong_length_count(1, 2)
  expect Layout(Script<Int> { symbols: [60, 62], lengths: [1s, -1us] }) fails :negative_length(1)
}

test "a cue has to be at a symbol" {
  cues: List<Cue> = [Cue { at: 1, name: "fine" }, Cue { at: each(-1, 2), name: "outside" }]
  expect Layout(Script<Int> { symbols: [60, 62], cues }) fails :cue_outside(1)
}

test "a repeat has to cover some of the symbols" {
  (from, to) = each((-1, 1), (1, 1), (2, 1), (0, 3))
  repeats: List<Repeat> = [Repeat { from: 0, to: 2 }, Repeat { from, to }]
  expect Layout(Script<Int> { symbols: [60, 62], repeats }) fails :bad_repeat(1)
}

fn with_repeats(take repeats: List<Repeat>) -> Script<Int> {
  Script<Int> { symbols: List.filled(20, 60), repeats }
}

test "a count is at least two" {
  repeat = Repeat { from: 2, to: 10, count: each(1, 0, Int.min_value()) }
  expect Layout(with_repeats([Repeat { from: 12, to: 14 }, repeat])) fails :count_below_two(1)
}

test "a first ending needs a count, and begins partway through its passage" {
  (count, first_ending) = each((some(2), 2), (some(2), 10), (some(2), -1), (none, 7))
  repeats: List<Repeat> = [Repeat { from: 0, to: 5 }, Repeat { ..verse, count, first_ending }]
  expect Layout(with_repeats(repeats)) fails :bad_first_ending(1)
}

test "a repeat may be beside a counted one, around it, or on either side of its first ending" {
  (from, to) = each((0, 2), (10, 12), (0, 10), (2, 11), (3, 7), (7, 10))
  expect Layout(with_repeats([verse, Repeat { from, to, count: each(none, 2) }])) succeeds
}

test "no repeat has the same bounds as a counted one, or crosses them or its first ending's start" {
  (from, to) = each((2, 10), (0, 5), (9, 11), (5, 9), (2, 8), (0, 7))
  counted = verse
  other = Repeat { from, to }
  expect Layout(with_repeats([counted, other])) fails :clashing_repeat(1, 0)
  expect Layout(with_repeats([other, counted])) fails :clashing_repeat(0, 1)
  expect Layout(with_repeats([counted, Repeat { ..other, count: 2 }])) fails :clashing_repeat(1, 0)
}

fn with_cue(take repeats: List<Repeat>, at: Int, time_through: Int) -> Script<Int> {
  cues: List<Cue> = [Cue { at: 0, name: "any time" }, Cue { at, name: "one time", time_through }]
  Script<Int> { ..with_repeats(repeats), cues }
}

test "a cue may only name a time when its symbol is performed" {
  (at, time) = each((5, 0), (5, 3), (8, 2), (10, 1), (1, 1))
  expect Layout(with_cue([verse, Repeat { from: 0, to: 12 }], at, time)) fails :bad_time_through(1)
  expect Layout(with_cue([verse], each(2, 6), each(1, 2))) succeeds
  expect Layout(with_cue([verse], each(7, 9), 1)) succeeds
}

test "a cue's time is through the innermost counted passage around it" {
  repeats: List<Repeat> = [verse, Repeat { from: 7, to: 10, count: 3 }, Repeat { from: 8, to: 9 }]
  expect Layout(with_cue(repeats, 8, 3)) succeeds
  expect Layout(
    with_cue([verse, Repeat { from: 0, to: 10, count: 3 }], 5, 3)
  ) fails :bad_time_through(1)
}

test "a refusal says what's wrong" {
  expect "{ScriptError.wrong_length_count(3, 2)}" == "the script has 3 lengths for 2 symbols"
  expect "{ScriptError.negative_length(1)}" == "symbol 1 has a negative length"
  expect "{ScriptError.cue_outside(0)}" == "cue 0 isn't at one of the script's symbols"
  expect "{ScriptError.bad_repeat(0)}" == "repeat 0 is empty, or goes outside the script"
  expect "{ScriptError.count_below_two(2)}" == "repeat 2 has a count below two"
  expect "{ScriptError.clashing_repeat(1, 0)}"
    == "repeat 1 has the same bounds as counted repeat 0, "
      + "or crosses its start, its end or the start of its first ending"
  expect "{ScriptError.bad_first_ending(0)}"
    == "repeat 0's first ending needs a count, and must begin partway through the passage"
  expect "{ScriptError.bad_time_through(3)}"
    == "cue 3 names a time through, and no counted passage performs its symbol that time"
}
