// Losing the performer while a repeat sounds the same as going on.

import follow { Cue, Follower, Repeat, Script }
import ./stage { Stage }

// The chorus may be repeated, and is then written once more with another ending.
const chorus = "abcdefghijklmnop"
const reprise = "abcdefghijklmUVWYZ"

// The reports after the first chorus, with those for the end of the performance.
fn after_chorus(performance: Str) -> Text {
  script = Script<Char> {
    symbols: (chorus + reprise).char_list(),
    cues: [Cue { at: 1, name: "b" }, Cue { at: 14, name: "o" }],
    repeats: [Repeat { from: 0, to: 16 }],
  }

  var stage = Stage { follower: Follower(script, follow.exact) }
  expect stage.reports(chorus) == "[b][o]"
  stage.reports(performance) + stage.end()
}

test after_chorus {
  "abcdefxxxxklmnop" + reprise => "[b2][o2]"
  "abcdefxxxxklmUVWYZ"         => ""
}
