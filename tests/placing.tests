// An operator says where the performer is.

import follow { Cue, NoSuchSymbol, OutOfOrder, Script, Upcoming, Update }
import ./fixtures { letters }
import ./stage { Stage }

test "a new follower that's placed is sure at once, and fires its cues on time" {
  var stage = Stage(letters, cued: "mp")
  expect stage.follower.place(12) == Update {
    position: 12,
    state: :following,
    confidence: 1.0,
    pace: 1.0,
    reports: [],
    next_cue: Upcoming { cue: Cue { at: 12, name: "m" }, wait: 0s },
  }

  updates = stage.perform("mnop")
  expect updates.all(update => update.state == :following and update.confidence == 1.0)
  expect updates.map(update => update.reports.map(report => report.outcome))
    == [[:due(0s)], [], [], [:due(0s)]]
}

test "placing settles which of two identical passages is being performed" {
  cue = Cue { at: 19, name: "f" }
  script = Script<Char> { symbols: "klmnopabcdefqrabcdefst".char_list(), cues: [cue] }
  var stage = Stage.of(script)
  expect stage.after("abcde").state == :torn
  expect stage.place(19) == ""

  update = stage.after("f")
  expect update.state == :following and update.position == 20
  expect update.reports.map(report => (report.cue, report.outcome)) == [(cue, :due(0s))]
}

test "the pace is kept, and the countdown stands still until the next observation" {
  var stage = Stage(letters, cued: "k")
  expect stage.after("abcdxyxyxy", 500ms).state == :lost

  placed = stage.follower.place(6)
  expect placed.pace == 2.0
  expect placed.next_cue == Upcoming { cue: Cue { at: 10, name: "k" }, wait: 2s }
  expect stage.follower.next_cue(stage.now + 1m) == placed.next_cue

  stage.now += each(0s, 300ms, 1m)
  updates = stage.perform("ghijk", 500ms)
  expect updates.all(update => update.state == :following and update.pace == 2.0)
  expect updates[4].reports.map(report => report.outcome) == [:due(0s)]
}

test "if the operator was wrong, the performer is found again" {
  var stage = Stage(letters, cued: "t")
  expect stage.place(12) == ""

  updates = stage.perform("abcdefgh")
  expect updates[7].state == :following and updates[7].position == 8
  expect updates.all(update => update.reports.is_empty())
}

test "placing skips the cues before its symbol once, and they may still fire" {
  var stage = Stage(letters, cued: "cfm")
  expect stage.place(12) == "(c)(f)"
  expect stage.place(12) == ""
  expect stage.reports("abcdefgh") == "[c][f]"
}

test "a cue that was being held is skipped, and doesn't fire" {
  var stage = Stage("klmnopabcdefqrabcdefst", cued: "c")
  expect stage.reports("abcde") == ""
  expect stage.place(19) == "(c)(c)"
  expect stage.reports("fst") == ""
}

test "a cue that has fired doesn't fire again when the follower is placed before it" {
  var stage = Stage(letters, cued: "cf")
  expect stage.reports("abcd") == "[c]"
  expect stage.follower.place(0).next_cue?.cue.name == "f"
  expect stage.transcript("abcdef") == "abcdef[f]"
}

test "an index that isn't a symbol's is refused, and changes nothing" {
  var stage = Stage(letters, cued: "be")
  _ = stage.perform("abc")
  var untouched = copy stage

  index = each(-1, 20, Int.min_value(), Int.max_value())
  expect stage.follower.place(index) fails NoSuchSymbol { symbol_count: 20, .. }
  expect stage.perform("def") == untouched.perform("def")
}

test "an empty script has nowhere to place the follower" {
  var stage = Stage("")
  expect stage.follower.place(0) fails NoSuchSymbol { index: 0, symbol_count: 0 }
  expect "{NoSuchSymbol { index: 3, symbol_count: 0 }}"
    == "there's no symbol 3 in a script of 0 symbols"
}

test "time still can't go backward after a placing" {
  var stage = Stage(letters)
  _ = stage.follower.observe('a', 5s)
  _ = stage.place(12)
  expect stage.follower.observe('m', 4s) fails OutOfOrder { .. }
}

test "the gap after a placing doesn't count in a search of the whole script" {
  var soon = Stage("aaaabaaaacd")
  _ = soon.perform("aa")
  _ = soon.place(9)

  var later = Stage { ..soon, now: soon.now + 1h }
  expect soon.perform("aaaab") == later.perform("aaaab")
}

test "README.md's minuet is followed from its fifth bar" {
  var stage = Stage("ABCDABEF", cued: "B")
  expect stage.follower.place(4).skipped().map(cue => cue.at) == [1]
  expect stage.perform("ABEF").map(update => update.due().map(cue => cue.at)) == [[], [5], [], []]
}

test "a placing ends any doubt about the pace" {
  var in_doubt = Stage(letters), sure = Stage(letters)
  _ = in_doubt.perform("abcxyxyxy")
  _ = sure.perform("abc")
  sure.now = in_doubt.now

  update = off_the_pace_from_d(in_doubt)
  expect update.state == :torn and update.position == 7
  expect update == off_the_pace_from_d(sure)
}

fn off_the_pace_from_d(take ready: Stage) -> Update {
  var stage = ready
  _ = stage.place(3)
  _ = stage.perform("f")
  stage.after("g", 3s)
}
