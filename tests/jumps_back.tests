// Jumps back into a passage that has been finished, and may be repeated.

import follow { Repeat }
import ./stage { Stage }

const letters = "abcdefghijklmnopqrst"

// The letters from c to j may be repeated.
fn with_verse(performance: Str) -> Text {
  var stage = Stage(letters, cued: "cfil", repeats: [Repeat { from: 2, to: 10 }])
  stage.reports(performance.replace(" ", ""))
}

test with_verse {
  "abcdefghij fghijkl"           => "[c][f][i](c2)[f2][i2][l]"
  "abcdefghijklmno x defghijkl"  => "[c][f][i][l](c2)[f2][i2]"
  "abcdefghij xxxxxxxx efghijkl" => "[c][f][i](c2)[f2][i2][l]"

  // A jump into the second half, and a slip backward.
  "abcdefghij ghijkl"            => "[c][f][i][l]"
  "abcdefghij hijkl"             => "[c][f][i][l]"

  // The passage hasn't been finished.
  "abcdefghi fghijkl"            => "[c][f][i][l]"
}

test "a jump back into two finished passages repeats the one that starts nearer" {
  repeats = [Repeat { from: 0, to: 16 }, Repeat { from: 2, to: 10 }]
  var stage = Stage(letters, cued: "bcf", repeats: repeats)
  expect stage.reports(letters + "defghij") == "[b][c][f](c2)[f2]"
}
