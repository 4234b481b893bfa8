// Helpers for performing scripts in which each letter is a symbol.

import follow { ConfidenceNeeded, Cue, CueReport, Follower, Likeness, Repeat, Script, Update }
import ./fixtures { letters, verse }

pub type Stage { pub follower: Follower<Char>, pub now: Duration = 0s }

// Each of the letters in `cued` has a cue wherever it occurs, which is named after it. A number
// after the letter is the one time through that it's for, as in "cf2i".
pub fn Stage.new(
  written: Str,
  lengths: [Duration] = [],
  cued: Str = "",
  repeats: [Repeat] = [],
  take likeness: fn(Char, Char) -> Likeness = follow.exact,
  confidence_needed: ConfidenceNeeded = 0.9,
) -> Stage {
  symbols = written.char_list()
  times = times_of(cued)
  var cues = List<Cue>()
  for at, letter in symbols {
    if times.get(letter) is some(time) {
      cues.push(Cue { at, name: "{letter}", time_through: time.to_int() })
    }
  }

  script = Script<Char> { symbols, lengths, cues, repeats }
  Stage { follower: Follower(script, likeness, confidence_needed) }
}

// The digits that come after each letter.
fn times_of(cued: Str) -> Map<Char, Text> {
  var times = Map<Char, Text>(), letter: Char = ' '
  for next in cued.chars {
    if next.is_digit() {
      times.get_or_insert(letter, "").push_char(next)
    } else {
      letter = next
      times[letter] = ""
    }
  }

  times
}

// This is for a script whose cues don't go by its letters.
pub fn Stage.of(take script: Script<Char>) -> Stage {
  Stage { follower: Follower(script, follow.exact) }
}

// The script that most cases of counts and placing use.
pub fn song(cued: Str = "cf2ik") -> Stage { Stage(letters, cued: cued, repeats: [verse]) }

// Performs each letter a gap after the one before it.
pub fn Stage.perform(edit self, performed: Str, gap: Duration = 1s) -> List<Update> {
  var updates = List<Update>()
  for letter in performed.chars {
    @now += gap
    updates.push(@follower.observe(letter, @now))
  }

  updates
}

// Performs the letters, and returns the update for the last one.
pub fn Stage.after(edit self, performed: Str, gap: Duration = 1s) -> Update {
  @perform(performed, gap).last() else panic("there are no letters to perform")
}

// Performs the letters, and writes after each one the cues that it brought: [c] for one that fired,
// and (c) for one that was skipped. After the first pass, the pass follows the name.
pub fn Stage.transcript(edit self, performed: Str) -> Text { @write_down(performed, describe) }

// Like `transcript`, but a cue that fires late is followed by how late, as in [c]+2s.
pub fn Stage.timed_transcript(edit self, performed: Str) -> Text {
  @write_down(performed, report => match report.outcome {
    :due(delay) if delay > 0s => "{describe(report)}+{delay}"
    else => describe(report)
  })
}

fn Stage.write_down(edit self, performed: Str, text_of: fn(CueReport) -> Text) -> Text {
  var text = ""
  for letter in performed.chars {
    text.push_char(letter)
    for report in @after("{letter}").reports { text.add(text_of(report)) }
  }

  text
}

// Like `transcript`, but without the letters.
pub fn Stage.reports(edit self, performed: Str) -> Text {
  @perform(performed).flat_map(update => update.reports.map(describe)).join("")
}

// Places the follower, and describes the reports in the same way.
pub fn Stage.place(edit self, index: Int) -> Text {
  @follower.place(index).reports.map(describe).join("")
}

// Ends the performance, and describes the reports in the same way.
pub fn Stage.end(edit self) -> Text { @follower.end_performance().map(describe).join("") }

fn describe(report: CueReport) -> Text {
  name = if report.pass == 1 { report.cue.name } else { "{report.cue.name}{report.pass}" }
  if report.outcome is :skipped { "({name})" } else { "[{name}]" }
}
