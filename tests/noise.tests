// Wrong symbols beside a repeat, which could pass for another time through it.

import follow { Repeat }
import ./stage { Stage }

const letters = "abcdefghijklmnopqrst"

// The reports for a performance, without the letters that brought them.
fn reports_with(repeat: Repeat, cued: Str, performance: Str) -> Text {
  var stage = Stage(letters, cued: cued, repeats: [repeat])
  stage.reports(performance)
}

fn with_cd_repeatable(performance: Str) -> Text {
  reports_with(Repeat { from: 2, to: 4 }, "cde", performance)
}

test with_cd_repeatable {
  "abcdxyefgh" => "[c][d][e]"
  "abxycdefgh" => "[c][d][e]"

  // One symbol that's right is enough for a time through.
  "abcdxdefgh" => "[c][d][c2][d2][e]"
  "abcdcxefgh" => "[c][d][c2][d2][e]"
  "abxdcdefgh" => "[c][d][c2][d2][e]"
  "abcxcdefgh" => "[c][d][c2][d2][e]"

  // The only time through needs none.
  "abxyefgh"   => "[c][d][e]"
}

fn with_c_repeatable(performance: Str) -> Text {
  reports_with(Repeat { from: 2, to: 3 }, "cd", performance)
}

test with_c_repeatable {
  "abxcdefg"  => "[c][d]"
  "abbcdefg"  => "[c][d]"
  "abcddefg"  => "[c][d]"
  "abxdefg"   => "[c][d]"
  "abcxcdefg" => "[c][c2][d]"
}
