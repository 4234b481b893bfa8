// The rules in NOTES.md, on generated scripts. With so few symbols, passages are often alike.

import follow { Cue, Follower, Repeat, Script }
import ./stage { Stage }

type Note = c | d | e
type Written { note: Note, length: Duration, has_cue: Bool } where length >= 0s
type Score = List<Written> where it.size <= 24

// Each pair of numbers picks a passage that may be repeated.
fn script_of(score: [Written], passages: [(u8, u8)]) -> Script<Note> {
  var script = Script<Note> { symbols: [] }
  for at, written in score {
    script.symbols.push(written.note)
    script.lengths.push(written.length)
    if written.has_cue { script.cues.push(Cue { at, name: "cue {at}" }) }
  }

  if score.is_empty() { return script }
  for (start, extent) in passages {
    from = Int(start) % score.size
    script.repeats.push(Repeat { from, to: from + 1 + Int(extent) % (score.size - from) })
  }

  script
}

// The indexes of the symbols that a faithful performer may go on with.
fn choices_at(script: Script<Note>, position: Int) -> List<Int> {
  var choices = script.repeats.filter(repeat => repeat.to == position).map(repeat => repeat.from)
  if position < script.symbols.size { choices.push(position) }
  choices
}

// The model is the set of positions that a faithful performer of the same notes could be at.
test "a faithful performance is followed exactly, unless a repeat makes it ambiguous" (
  score: Score,
  passages: List<(u8, u8)>,
  steps: List<(u8, u16)>,
) {
  script = script_of(score, passages)
  var follower = Follower(script, follow.exact), now = 0s, position = 0
  var possible = Set.of([0]), was_clear = true
  for (pick, gap) in steps {
    choices = choices_at(script, position)
    if choices.is_empty() { break }
    index = choices[Int(pick) % choices.size]
    note = script.symbols[index]
    position = index + 1
    now += Int(gap) * 1ms
    reachable = possible.keys().flat_map(from => choices_at(script, from))
    possible = Set.of(reachable.filter(at => script.symbols[at] == note).map(at => at + 1))

    update = follower.observe(note, now)
    expect possible.has(update.position) and update.skipped().is_empty()
    if possible.size > 1 {
      expect update.state == :torn and update.reports.is_empty()
    } else {
      expect update.state == :following and update.confidence == 1.0
      if was_clear {
        expect update.due() == script.cues.filter(cue => cue.at == index)
        expect update.reports.all(report => report.outcome == :due(0s))
      }
    }

    was_clear = possible.size == 1
  }
}

type Action = go_on(u8) | jump(u8) | stray(Note) | pause(Duration)

test "whatever is performed, each cue is reported, and fires at most once in a pass" (
  score: Score,
  passages: List<(u8, u8)>,
  actions: List<Action>,
) {
  script = script_of(score, passages)
  var follower = Follower(script, follow.exact), now = 0s, position = 0
  var fired = Set<(Int, Int)>(), reported = Set<(Int, Int)>(), passes = Map<Int, Int>()
  for action in actions {
    var notes = List<Note>()
    match action {
      :go_on(count) => {
        notes.extend(script.symbols[position..].first_items(Int(count) % 12))
        position += notes.size
      }
      :jump(to) => position = Int(to) % (score.size + 1)
      :stray(note) => notes.push(note)
      :pause(time) => now += time.abs()
    }

    for note in notes {
      now += 1s
      update = follower.observe(note, now)
      expect 0 <= update.position <= score.size and 0.0 <= update.confidence <= 1.0
      expect update.reports.is_empty() or update.confidence >= 0.9
      for report in update.reports {
        at = report.cue.at
        expect not fired.has((at, report.pass))
        if report.outcome is :skipped { expect not reported.has((at, report.pass)) }
        if report.outcome is :due(_) { fired.add((at, report.pass)) }
        reported.add((at, report.pass))

        // No pass goes by without a report, and only a repeat starts another.
        previous = passes.get(at) else 0
        expect previous <= report.pass <= previous + 1
        expect report.pass == 1 or script.repeats.any(repeat => repeat.from <= at < repeat.to)
        passes[at] = report.pass
      }

      if update.state is :following {
        expect script.cues.all(cue => cue.at >= update.position or passes.has(cue.at))
      }
    }
  }
}

fn letters_of(notes: [Note]) -> Text { notes.map(note => note.name).join("") }

test "once lost, no performance of a passage that comes twice can fire a cue" (
  notes: List<Note>,
  slips: List<(u8, Note)>,
  gaps: List<u16>,
) {
  passage = letters_of(notes)
  var stage = Stage("ABCDEFGH{passage}IJKLMNOP{passage}QRSTUVWX", cued: "cde")
  expect stage.after("AB??????").state == :lost

  var performed = copy notes
  for (at, note) in slips { performed.insert(Int(at) % (performed.size + 1), note) }
  for index, note in performed {
    update = stage.after(note.name, Int(gaps.get(index) else 1000) * 1ms)
    expect update.state != :following and update.reports.is_empty()
  }
}
