// Wrong symbols beside a repeat, which could pass for another time through it.

import follow { ConfidenceNeeded, Follower, Likeness, Repeat, Script }
import ./fixtures { cues_at, letters, noise, numbered }
import ./performer { Performer, reports_for }
import ./stage { Stage }

// The reports for a performance, without the letters that brought them.
fn reports_with(repeat: Repeat, cued: Str, performance: Str) -> Text {
  var stage = Stage(letters, cued: cued, repeats: [repeat])
  stage.reports(performance)
}

fn with_cd_repeatable(performance: Str) -> Text {
  reports_with(Repeat { from: 2, to: 4 }, "cde", performance)
}

test with_cd_repeatable {
  "abcdxyefgh" => "[c][d][e]"
  "abxycdefgh" => "[c][d][e]"

  // One symbol that's right is enough for a time through.
  "abcdxdefgh" => "[c][d][c2][d2][e]"
  "abcdcxefgh" => "[c][d][c2][d2][e]"
  "abxdcdefgh" => "[c][d][c2][d2][e]"
  "abcxcdefgh" => "[c][d][c2][d2][e]"

  // The only time through needs none.
  "abxyefgh"   => "[c][d][e]"
}

fn with_c_repeatable(performance: Str) -> Text {
  reports_with(Repeat { from: 2, to: 3 }, "cd", performance)
}

test with_c_repeatable {
  "abxcdefg"        => "[c][d]"
  "abbcdefg"        => "[c][d]"
  "abcddefg"        => "[c][d]"
  "abxdefg"         => "[c][d]"
  "abcxcdefg"       => "[c][c2][d]"

  // A jump back is a repeat of a passage that was wrong, as it is of one that was left out.
  "abxdefghijcdefg" => "[c][d][c2]"
  "abdefghijcdefg"  => "(c)[d][c2]"
}

test "noise at an inner repeat doesn't lose the pass of an outer one, or add to it" {
  var stage =
    Stage(letters, cued: "cd", repeats: [Repeat { from: 2, to: 10 }, Repeat { from: 2, to: 3 }])
  expect stage.reports("abcdefghijxcdefg") == "[c][d][c2][d2]"
}

const size = 30

// Noise may be a near miss, but it's never like a symbol.
type NearMiss = Int where 0 <= it <= 49

fn likeness(written: Int, observed: Int, near_miss: NearMiss) -> Likeness {
  if written == observed { return 1.0 }
  if observed == noise { F64(near_miss) / 100.0 } else { 0.0 }
}

// The symbols are all different, and each has a cue.
fn script_with(take repeats: List<Repeat>) -> Script<Int> {
  symbols = numbered(size)
  Script<Int> { symbols, cues: cues_at(symbols), repeats }
}

test "near misses that were taken for a passage don't make its first real time a jump back" {
  follower = Follower(script_with([Repeat { from: 2, to: 5 }]), likeness(_, _, 49), 0.6)
  var performer = Performer { follower }
  performer.perform([0, 1, noise, noise], List.filled(4, u16(100)))
  update = performer.play(noise, 100ms)
  expect update.state == :following and update.position == 5

  earlier = performer.reports.size
  performer.perform(List.filled(6, size) + List.filled_by(10, at => 3 + at), [600])
  expect performer.reports[earlier..].map(report => report.cue.at)
    == List.filled_by(8, at => 5 + at)
}

type Length = Int where 1 <= it <= 6
type Times = Int where 1 <= it <= 3
type Burst = Int where 0 <= it <= 3

test "with noise on either side of a passage, its cues fire once for each time that it's performed" (
  length: Length,
  times: Times,
  before: Burst,
  after: Burst,
  gaps: List<u16>,
) {
  repeat = Repeat { from: 8, to: 8 + length }
  script = script_with([repeat])
  var heard = script.symbols[..repeat.from] + List.filled(before, noise)
  var expected = List.filled_by(repeat.from, at => (at, 1))
  for pass in 1..=times {
    heard.extend(script.symbols[repeat.from..repeat.to])
    for at in repeat.from..repeat.to { expected.push((at, pass)) }
  }

  heard += List.filled(after, noise) + script.symbols[repeat.to..]
  for at in repeat.to..size { expected.push((at, 1)) }

  reports = reports_for(script, heard, gaps)
  expect reports.map(report => (report.cue.at, report.pass)) == expected

  // A lone symbol amid noise may be taken for part of an aside, just as if there were no repeat.
  if length * times == 1 and before > 0 and after > 0 {
    plain = reports_for(script_with([]), heard, gaps)
    expect reports.map(report => report.outcome is :skipped)
      == plain.map(report => report.outcome is :skipped)
  } else {
    expect reports.all(report => report.outcome is :due(_))
  }
}

type Start = Int where 0 <= it <= 5
type Passages = List<(Start, Length)> where 1 <= it.size <= 4
type Step = right | wrong | extra | take_repeat(u8)

test "a cue has no more passes than there were right symbols in the passages around it" (
  passages: Passages,
  steps: List<Step>,
  gaps: List<u16>,
  near_miss: NearMiss,
  confidence_needed: ConfidenceNeeded,
) {
  script = script_with(passages.map(((from, length)) => Repeat { from, to: from + length }))
  var heard = List<Int>(), position = 0
  for step in steps.first_items(size) {
    match step {
      :right | :wrong => {
        heard.push(if step is :right { position } else { noise })
        position += 1
      }
      :extra => heard.push(noise)
      :take_repeat(pick) => {
        turns = script.repeats.filter(repeat => repeat.to == position)
        if not turns.is_empty() { position = turns[Int(pick) % turns.size].from }
      }
    }
  }

  heard.extend(script.symbols[position..])
  follower = Follower(script, likeness(_, _, near_miss), confidence_needed)
  var performer = Performer { follower }
  performer.perform(heard, gaps)
  for report in performer.reports {
    around = script.repeats.filter(repeat => repeat.from <= report.cue.at < repeat.to)
    right = heard.count(at => around.any(repeat => repeat.from <= at < repeat.to))

    // Once the performer has been heard beyond a passage, it has had a pass, whatever was heard of
    // it.
    was_passed = around.any(repeat => {
      heard.first_where(at => at >= repeat.from) is some(first) and first >= repeat.to
    })

    expect report.pass <= max(right + Int(was_passed), 1)
  }
}
