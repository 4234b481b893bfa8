import follow { Cue, Script }
import ./fixtures { alphabet, two_choruses }
import ./stage { Stage }

fn in_alphabet(cued: Str, performance: Str) -> Text {
  var stage = Stage(alphabet, cued: cued)
  stage.transcript(performance)
}

test in_alphabet {
  "acz", alphabet            => "a[a]bc[c]defghijklmnopqrstuvwxyz[z]"

  // A cue whose symbol came out wrong fires once that's clear. One that was left out is skipped.
  "c", "ab?de"               => "ab?d[c]e"
  "c", "abde"                => "abde(c)"

  // Three wrong symbols in a row are a slip. Four are an aside, and a jump over their cues.
  "gj", "abcdef???jklmn"     => "abcdef???j[g][j]klmn"
  "gj", "abcdef????klmn"     => "abcdef????klmn(g)(j)"

  // An aside is no way to perform a cue, even if the performer comes back just after it.
  "gh", "abcdef????????hijk" => "abcdef????????hijk(g)[h]"

  // Going back doesn't fire a cue again.
  "c", "abccde"              => "abc[c]cde"
  "c", "abcdbcde"            => "abc[c]dbcde"
  "c", "abcdefghijabcdefgh"  => "abc[c]defghijabcdefgh"

  // A jump skips what's between, and fires what was performed while the follower caught up.
  "fmsuw", "abcstuvw"        => "abcstuv(f)(m)[s][u]w[w]"

  // A skipped cue fires if the performer goes back for it, and it's only reported as skipped once.
  "fm", "abcstuvwxdefghtuvw" => "abcstuv(f)(m)wxdefg[f]htuvw"

  // A stray symbol in an aside doesn't fire its cue.
  "dm", "abc????d??m??def"   => "abc????d??m??def[d]"
}

test "cues in identical passages wait until it's clear which one was performed" {
  var stage = Stage(two_choruses, cued: "R")
  expect stage.transcript("abCHORUSLINE") == "abCHORUSLINE"
  (letter, expected) = each(
    ("h", [(10, follow.Outcome.due(7s))].list()),
    ("o", [(10, follow.Outcome.skipped), (27, :due(7s))].list()),
  )
  expect stage.after(letter).reports.map(report => (report.cue.at, report.outcome)) == expected
}

test "cues in identical passages never fire if the performer leaves before it's clear" {
  var stage = Stage(two_choruses, cued: "R")
  expect stage.transcript("abCHORUSLqrstu") == "abCHORUSLqrst(R)(R)u"
}

test "a cue that's being held outlasts an aside" {
  var stage = Stage(two_choruses, cued: "R")
  expect stage.transcript("abCHORUS??????LINEhi") == "abCHORUS??????LINEh[R]i"
}

test "cues may be given in any order, and may share a symbol" {
  bell = Cue { at: 2, name: "bell" }
  fog = Cue { at: 1, name: "fog" }
  lamp = Cue { at: 2, name: "lamp" }
  script = Script<Char> { symbols: alphabet.char_list(), cues: [bell, fog, lamp] }
  var stage = Stage.of(script)
  update = stage.after("acd")
  expect update.due() == [bell, lamp] and update.skipped() == [fog]
  expect update.reports.map(report => report.number) == [0, 1, 2]
}

test "a held cue is skipped if the follower is meanwhile sure of another reading" {
  var stage = Stage("abbcbdefgh", cued: "c")
  _ = stage.perform("a")
  _ = stage.perform("b", 2s)
  expect stage.after("c").state == :torn

  update = stage.after("b")
  expect update.state == :following and update.position == 3 and update.reports.is_empty()
  expect stage.transcript("defgh") == "de(c)fgh"
}

test "the same cue fires late if the timing doesn't favor that other reading" {
  var stage = Stage("abbcbdefgh", cued: "c")
  expect stage.timed_transcript("abcbdefgh") == "abcb[c]+1sdefgh"
}
