// Runs the lights for a singer who fumbles a word, chats to the audience, and then comes back in at
// a line that the song has twice. In a real program the words would come from a speech recognizer.

import follow { Cue, Follower, Likeness, Repeat, Script, Update }

const lyrics = """
  twinkle twinkle little star how I wonder what you are
  up above the world so high like a diamond in the sky
  twinkle twinkle little star how I wonder what you are
  when the blazing sun is gone when he nothing shines upon
  """

const sung = """
  twinkle twinkle little star how I wander what you are
  up above the word so tall like a
  sorry everyone let me go on
  twinkle twinkle little star how I wonder what you are
  when the blazing sun is gone when he nothing shines upon
  when the blazing sun
  """

// The share of the letters that are the same, so that "wander" is nearly "wonder".
fn word_likeness(written: Text, heard: Text) -> Likeness {
  if written == heard { return 1.0 }

  var same = 0
  for at, letter in written.bytes { same += Int(heard.get(at) == letter) }
  Likeness.of(F64(same) / F64(max(written.size, heard.size))) else 0.0
}

fn describe(update: Update) -> Text {
  var notes = List<Text>()
  for report in update.reports {
    notes.push(match report.outcome {
      :due(late) if late > 0s => "GO {report.cue.name} ({late} late)"
      :due(_) => "GO {report.cue.name}"
      :skipped => "skipped {report.cue.name}"
    })
  }

  if update.next_cue is some(next) {
    notes.push("{next.cue.name} in {next.wait.float_seconds().to_fixed(1)}s")
  }

  place = "{update.position}".pad_start(2)
  "{place} {update.state.name.pad_end(9)} {update.confidence.to_fixed(2)}  {notes.join(", ")}"
}

fn main() {
  words: List<Text> = lyrics.words().map(word => copy word)
  script = Script<Text> {
    symbols: words,
    lengths: List.filled(words.size, 500ms),
    repeats: [Repeat { from: 32, to: 43 }],
    cues: [
      Cue { at: 3, name: "spotlight" },
      Cue { at: 21, name: "blue wash" },
      Cue { at: 25, name: "glitter" },
      Cue { at: 35, name: "sunset" },
    ],
  }

  var follower = Follower(script, word_likeness), time = 0s
  for word in sung.words() {
    update = follower.observe(word, time)
    Console.print("{word.pad_end(9)}{describe(update)}".trim_end())
    time += 400ms
  }
}
