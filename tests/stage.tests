// Helpers for performing scripts in which each letter is a symbol.

import follow { Cue, CueReport, Follower, Repeat, Script, Update }

pub const alphabet = "abcdefghijklmnopqrstuvwxyz"

// The capitals are a chorus, which comes twice.
pub const song = "abcdefgCHORUSLINEhijklmnCHORUSLINEopqrstu"

pub type Stage { pub follower: Follower<Char>, pub now: Duration = 0s }

// Each of the letters in `cued` has a cue wherever it occurs, which is named after it.
pub fn Stage.new(
  letters: Str,
  lengths: [Duration] = [],
  cued: Str = "",
  repeats: [Repeat] = [],
) -> Stage {
  symbols = letters.char_list()
  var cues = List<Cue>()
  for at, letter in symbols {
    if cued.char_list().has(letter) { cues.push(Cue { at, name: "{letter}" }) }
  }

  Stage { follower: Follower(Script<Char> { symbols, lengths, cues, repeats }, follow.exact) }
}

// Each word of `cued` is a cue's letter, and then perhaps the one time through that it's for.
pub fn Stage.with_times(letters: Str, cued: Str, repeats: [Repeat]) -> Stage {
  cues = cued.words().map(word => Cue {
    at: letters.find_bytes(word[..1]) else panic("the script has no such letter"),
    name: word[..1],
    time_through: word[1..].to_int(),
  })

  Stage {
    follower: Follower(Script<Char> { symbols: letters.char_list(), cues, repeats }, follow.exact),
  }
}

// Performs each letter a gap after the one before it.
pub fn Stage.perform(edit self, letters: Str, gap: Duration = 1s) -> List<Update> {
  var updates = List<Update>()
  for letter in letters.chars {
    @now += gap
    updates.push(@follower.observe(letter, @now))
  }

  updates
}

// Performs the letters, and returns the update for the last one.
pub fn Stage.after(edit self, letters: Str, gap: Duration = 1s) -> Update {
  @perform(letters, gap).last() else panic("there are no letters to perform")
}

// Performs the letters, and writes after each one the cues that it brought: [c] for one that fired,
// and (c) for one that was skipped. After the first pass, the pass follows the name.
pub fn Stage.transcript(edit self, letters: Str) -> Text { @write_down(letters, describe) }

// Like `transcript`, but a cue that fires late is followed by how late, as in [c]+2s.
pub fn Stage.timed_transcript(edit self, letters: Str) -> Text {
  @write_down(letters, report => match report.outcome {
    :due(delay) if delay > 0s => "{describe(report)}+{delay}"
    else => describe(report)
  })
}

fn Stage.write_down(edit self, letters: Str, text_of: fn(CueReport) -> Text) -> Text {
  var text = ""
  for letter in letters.chars {
    text.push_char(letter)
    for report in @after("{letter}").reports { text.add(text_of(report)) }
  }

  text
}

// Like `transcript`, but without the letters.
pub fn Stage.reports(edit self, letters: Str) -> Text {
  @perform(letters).flat_map(update => update.reports.map(describe)).join("")
}

// Places the follower, and describes the reports in the same way.
pub fn Stage.place(edit self, index: Int) -> Text {
  @follower.place(index).reports.map(describe).join("")
}

// Ends the performance, and describes the reports in the same way.
pub fn Stage.end(edit self) -> Text { @follower.end_performance().map(describe).join("") }

fn describe(report: CueReport) -> Text {
  name = if report.pass == 1 { report.cue.name } else { "{report.cue.name}{report.pass}" }
  if report.outcome is :skipped { "({name})" } else { "[{name}]" }
}
