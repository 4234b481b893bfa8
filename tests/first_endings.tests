// Counted passages whose last symbols are left out the last time.

import follow { Repeat }
import ./fixtures { letters, verse }
import ./stage { Stage, song }

fn with_two_endings(performance: Str) -> Text {
  var stage = song("gik")
  stage.transcript(performance)
}

test with_two_endings {
  "abcdefghijcdefgkl"    => "abcdefg[g]hi[i]jcdefg[g2]k[k]l"

  // Leaving early, from the end or from before the first ending, is cleared up like any slip.
  "abcdefghijkl"         => "abcdefg[g]hi[i]jkl[k]"
  "abcdefgkl"            => "abcdefg[g]kl(i)[k]"

  // So is going into the first ending on the last time, and its cues aren't reported.
  "abcdefghijcdefghijkl" => "abcdefg[g]hi[i]jcdefg[g2]hijk[k]l"

  // A symbol that's left out or wrong, on either side of the ending that's passed over.
  "abcdefghijcdefkl"     => "abcdefg[g]hi[i]jcdefkl(g2)[k]"
  "abcdefghijcdefglm"    => "abcdefg[g]hi[i]jcdefg[g2]lm(k)"
  "abcdefghijcdeflm"     => "abcdefg[g]hi[i]jcdeflm(g2)(k)"
  "abcdefghijcdefxxl"    => "abcdefg[g]hi[i]jcdefxxl[g2][k]"
}

test "a cue whose symbol came out wrong fires, though the passage before it was left early" {
  var stage = song("k")
  expect stage.reports(each("abcdefghij", "abcdefg") + "xlmn") == "[k]"
}

test "going into a first ending on the last time is one slip" {
  var stage = song("")
  expect stage.after("abcdefghijcdefgh").state == :torn
  update = stage.after("i")
  expect update.state == :following and update.position == 9
}

// Going back by three is a slip, and by four a jump.
test "going back over a first ending that was left out is measured without it" {
  inner = Repeat { from: 6, to: 7 }
  (after, expected) = each(("k", ""), ("kl", ""), ("klm", "[g3]"))
  var stage = Stage(letters + "-".repeat(each(0, 1000)), cued: "g", repeats: [verse, inner])
  _ = stage.perform("abcdefghijcdefg" + after)
  expect stage.reports("gklmno") == expected
}

test "a repeat around a first ending is taken from just before it on the last time" {
  var stage = Stage(letters, cued: "ai", repeats: [verse, Repeat { from: 0, to: 10 }])
  _ = stage.perform("abcdefghijcdefg")
  (rest, expected) = each(("a", "[a2]"), ("xxxxxxxxbcdefghi", "(a2)[i3]"))
  expect stage.reports(rest) == expected
}

test "a repeat in a first ending isn't taken when that's left out" {
  ending = Repeat { from: 7, to: 10, count: 2 }
  var stage = Stage(letters, cued: "ik", repeats: [verse, ending])
  expect stage.transcript("abcdefghijhijcdefgk") == "abcdefghi[i]jhi[i2]jcdefgk[k]"
}

test "a short jump back for the last time goes on over the first ending" {
  repeat = Repeat { from: 2, to: 6, count: 2, first_ending: 4 }
  var stage = Stage(letters + "-".repeat(1000), cued: "de", repeats: [repeat])
  expect stage.reports("abcdefxxxxxxxxdghijk") == "[d][e][d2]"
}

test "a jump back for the last time still counts if it sounds like going on up to the ending" {
  (first_ending, body) = each((7, "cdefg"), (5, "cde"))
  var stage =
    Stage("abcdefghijklmn{body}opqrst", cued: "d", repeats: [Repeat { ..verse, first_ending }])
  expect stage.reports("abcdefghijklmn{body}klmn") == "[d][d](d2)"
}

test "ending the performance on the last time doesn't report a first ending's cues" {
  var stage = song("gik")
  _ = stage.perform("abcdefghijcd")
  expect stage.end() == "(g2)(k)"
}
