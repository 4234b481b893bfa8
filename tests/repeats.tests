import follow { Cue, Repeat, Script }
import random
import ./fixtures { alphabet, numbered }
import ./performer { reports_for }
import ./stage { Stage }

// The capitals may be repeated.
fn with_refrain(cued: Str, performance: Str) -> Text {
  var stage = Stage("abCDEFGHIJklmnopq", cued: cued, repeats: [Repeat { from: 2, to: 10 }])
  stage.transcript(performance)
}

test with_refrain {
  "bCJk", "abCDEFGHIJk"                 => "ab[b]C[C]DEFGHIJ[J]k[k]"
  "bCJk", "abCDEFGHIJCDEFGHIJCDEFGHIJk" => "ab[b]C[C]DEFGHIJ[J]C[C2]DEFGHIJ[J2]C[C3]DEFGHIJ[J3]k[k]"

  // A repeat still counts if there's a slip or an aside at the turn.
  "CJ", "abCDEFGHICDE"                  => "abC[C]DEFGHICD(J)[C2]E"
  "CE", "abCDEFGHIJDEF"                 => "abC[C]DE[E]FGHIJDE(C2)[E2]F"
  "CE", "abCDEFGHIJ?DEF"                => "abC[C]DE[E]FGHIJ?D[C2]E[E2]F"
  "CE", "abCDEFGHIJkDEF"                => "abC[C]DE[E]FGHIJkDE[C2][E2]F"
  "CE", "abCDEFGHIJ??????CDEF"          => "abC[C]DE[E]FGHIJ??????CDE[C2][E2]F"

  // A stutter at the turn is one repeat, and not two.
  "C", "abCDEFGHIJCCDE"                 => "abC[C]DEFGHIJC[C2]CDE"

  // Starting again from partway through isn't a new pass.
  "CE", "abCDEFGCDEFGHIJ"               => "abC[C]DE[E]FGCDEFGHIJ"

  // A repeat that's remembered late is, but not for the cues outside it.
  "Cl", "abCDEFGHIJklmnCDEFGHIJklm"     => "abC[C]DEFGHIJkl[l]mnCDEF[C2]GHIJklm"

  // Leaving the second pass early skips the rest of it.
  "Jo", "abCDEFGHIJCDlmnopq"            => "abCDEFGHIJ[J]CDlmno(J2)[o]pq"
}

test "a cue counts the passes of each repeat that's around it" {
  repeats = [Repeat { from: 0, to: 4 }, Repeat { from: 1, to: 3 }]
  var stage = Stage("abcde", cued: "abe", repeats: repeats)
  expect stage.transcript("abcbcdabcde") == "a[a]b[b]cb[b2]cda[a2]b[b3]cde[e]"
}

test "a script may end with a repeat, even of one symbol" {
  var stage = Stage("ab", cued: "b", repeats: [Repeat { from: 1, to: 2 }])
  expect stage.transcript("abbb") == "ab[b]b[b2]b[b3]"
}

test "cues wait while a repeat sounds the same as going on" {
  var stage = Stage("ABCDABxy", cued: "B", repeats: [Repeat { from: 0, to: 4 }])
  _ = stage.perform("ABCD")
  update = stage.after("AB")
  expect update.state == :torn and update.position == 6 and update.reports.is_empty()

  (letter, expected) = each(("x", "x[B]"), ("C", "C[B2]"))
  expect stage.transcript(letter) == expected
}

test "a jump back to where two repeats start takes the longest that has been finished" {
  repeats = [Repeat { from: 0, to: 12 }, Repeat { from: 0, to: 6 }]
  var stage = Stage(alphabet, cued: "ek", repeats: repeats)
  (before, expected) = each((9, "abcde[e2]fghijk[k]"), (18, "abcde[e2]fghijk[k2]"))
  _ = stage.perform(alphabet[..before])
  expect stage.transcript("abcdefghijk") == expected
}

test "a stutter in a short passage isn't a repeat of it" {
  var stage = Stage("abCDEfghijklmnopqrstuvwxyz", cued: "CE", repeats: [Repeat { from: 2, to: 5 }])
  (performed, expected) = each(
    ("abCCDEfg", "abC[C]CDE[E]fg"),
    ("abCDDEfg", "abC[C]DDE[E]fg"),
    ("abCDEEfg", "abC[C]DE[E]Efg"),
  )
  expect stage.transcript(performed) == expected
}

type Length = Int where 2 <= it <= 10
type Back = Int where 1 <= it <= 3
type Position = Int where 3 <= it <= 20

test "going back over no more than half of a passage fires each cue once, whatever the timing" (
  length: Length,
  position: Position,
  back: Back,
  gaps: List<u16>,
) {
  var stage = Stage(alphabet, cued: alphabet, repeats: [Repeat { from: 6, to: 6 + length }])
  var fired = ""
  performed = alphabet[..position] + alphabet[position - min(back, length / 2)..]
  for index, letter in performed.char_list() {
    update = stage.after("{letter}", Int(gaps.get(index) else 1000) * 1ms)
    expect update.skipped().is_empty()
    for cue in update.due() { fired.add(cue.name) }
  }

  expect fired == alphabet
}

test "a jump back is a repeat, even if its first symbol is also the one that came next" {
  var stage = Stage("abCDEFGHIJklmnCopqrs", cued: "H", repeats: [Repeat { from: 2, to: 10 }])
  expect stage.transcript("abCDEFGHIJklmnCDEFGHIJk") == "abCDEFGH[H]IJklmnCDEFGH[H2]IJk"
}

type Opening = Int where 0 <= it <= 8
type Further = Int where 8 <= it <= 20
type FirstHalf = Int where 0 <= it < 10

// The symbols are all different, but for a copy of those at the landing where the performer jumps.
test "a jump back to a finished passage begins one pass, however much of it sounds like going on" (
  opening: Opening,
  further: Further,
  missed: FirstHalf,
  gaps: List<u16>,
) {
  repeat = Repeat { from: 10, to: 30 }
  left_at = repeat.to + further
  landing = repeat.from + missed
  var symbols = numbered(80)
  for offset in 0..opening { symbols[left_at + offset] = landing + offset }

  cues = List.filled_by(20, offset => Cue { at: repeat.from + offset, name: "cue" })
  script = Script<Int> { symbols, cues, repeats: [repeat] }
  reports = reports_for(script, symbols[..left_at] + symbols[landing..], gaps)
  expect reports.map(report => (report.cue, report.pass))
    == cues.map(cue => (cue, 1)) + cues.map(cue => (cue, 2))

  // The opening has been taken for its copy by then.
  expect reports.filter(report => report.outcome is :skipped).map(report => report.cue)
    == cues[..missed + opening]
}

test "a jump back to a finished passage begins a pass, in any tune" {
  var rng = random.new(each(0..200))
  symbols = List.filled_by(200, _ => rng.below(7))
  script = Script<Int> {
    symbols,
    cues: [Cue { at: 70, name: "cue" }],
    repeats: [Repeat { from: 40, to: 80 }],
  }

  // The first and last symbols of the first half.
  landing = each(40, 59)
  reports = reports_for(script, symbols[..100] + symbols[landing..])
  expect reports.count(report => report.outcome is :due(_)) == 2
}

test "a turn may leave out less than half of a short passage" {
  (to, performed) = each((5, "abcdedefgh"), (7, "abcdefgefghij"))
  var stage = Stage(alphabet, cued: "e", repeats: [Repeat { from: 2, to }])
  expect stage.transcript(performed).contains("[e2]")
}

// Only the order of the candidates decides this. If the void ones were dropped, a way that repeats
// the whole of `baba` once more would be chosen instead.
test "the rule against unheard times through doesn't choose between two faithful ways to one place" {
  repeats = [(4, 5), (1, 2), (0, 4), (1, 3)].map(((from, to)) => Repeat { from, to })
  var stage = Stage("bababa", cued: "ab", repeats: repeats)
  reports = stage.after("baaababababaa").reports
  expect reports.map(report => (report.cue.at, report.pass))
    == [(3, 1), (0, 2), (1, 4), (2, 2), (1, 5), (2, 3), (1, 6), (1, 7)]
}
