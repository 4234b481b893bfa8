import follow { CueReport, Follower, Repeat, Script, Update }
import ./fixtures { cues_at, letters, noise, two_choruses }
import ./stage { Stage }

fn ended_after(performance: Str) -> Text {
  var stage = Stage(letters, cued: "cpt")
  _ = stage.perform(performance)
  reports = stage.end()
  expect stage.end() == ""
  reports
}

test ended_after {
  "abcdefghijklmnopqrsx" => "(t)"
  "abcdefghijst"         => "(p)(t)"
  "abcdxxxxxxxx"         => "(p)(t)"
  letters                => ""
  ""                     => "(c)(p)(t)"
}

test "each cue is skipped in its own pass, and may still fire in it" {
  var stage = Stage(letters, cued: "cfil", repeats: [Repeat { from: 2, to: 10 }])
  _ = stage.perform("abcdefghijcde")
  expect stage.end() == "(f2)(i2)(l)"
  expect stage.transcript("f") == "f[f2]"
}

test "a held cue is skipped, and still fires if it becomes clear" {
  var stage = Stage(two_choruses, cued: "R")
  expect stage.after("abCHORUSLINE").state == :torn
  expect stage.end() == "(R)(R)"
  expect stage.transcript("h") == "h[R]"
}

test "a repeat that's being held starts no pass" {
  var stage = Stage("ABCDABxy", cued: "Cy", repeats: [Repeat { from: 0, to: 4 }])
  expect stage.after("ABCDAB").state == :torn
  expect stage.end() == "(y)"
  expect stage.transcript("C") == "C[C2]"
}

type Place = Int where 0 <= it < 12
type Action = go_on(Place) | jump(Place) | stray | end

// What an update says, apart from which cues were skipped.
fn without_skips(update: Update) -> Update {
  Update { ..update, reports: update.reports.filter(report => report.outcome is not :skipped) }
}

test "ending a performance reports what's left, and makes no other difference" (
  cued: List<Place>,
  passages: List<(Place, Place)>,
  actions: List<Action>,
) {
  script = Script<Int> {
    symbols: List.filled_by(12, at => at % 8),
    cues: cues_at(cued),
    repeats: passages.map(((a, b)) => Repeat { from: min(a, b), to: max(a, b) + 1 }),
  }

  var follower = Follower(script, follow.exact), never_ended = Follower(script, follow.exact)
  var now = 0s, position = 0, reports = List<CueReport>()
  for action in actions + [Action.end] {
    var heard = List<Int>()
    match action {
      :go_on(count) => {
        heard.extend(script.symbols[position..].first_items(count))
        position += heard.size
      }
      :jump(to) => position = to
      :stray => heard.push(noise)
      :end => {
        ended = follower.end_performance()
        expect ended.all(report => report.outcome is :skipped)
        expect ended.map(report => report.number).is_sorted()
        expect follower.end_performance().is_empty()
        reports.extend(ended)

        // Each cue has been reported in every pass so far, and never skipped after a report.
        for number in 0..cued.size {
          own = reports.filter(report => report.number == number)
          expect own.first()?.pass == 1
          for at in 1..own.size {
            expect own[at].pass == own[at - 1].pass + 1
              or (own[at].pass == own[at - 1].pass and own[at].outcome is :due(_))
          }
        }
      }
    }

    for symbol in heard {
      now += 1s
      update = follower.observe(symbol, now)
      expect without_skips(update) == without_skips(never_ended.observe(symbol, now))
      reports.extend(update.reports)
    }
  }
}
