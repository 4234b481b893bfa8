// Going back to a passage's first symbol from just short of its end.

import follow { Repeat }
import ./stage { Stage }

const letters = "abcdefghijklmnopqrst"

// The letters from c to j are performed twice, without `hij` the second time.
const verse = Repeat { from: 2, to: 10, count: 2, first_ending: 7 }

fn song() -> Stage { Stage.with_times(letters, "c f2 i k", [verse]) }

// Places the follower after the performance, and goes on from there for the last time.
fn placed_after(performance: Str, index: Int) -> Text {
  var stage = song()
  _ = stage.perform(performance)
  stage.place(index) + stage.transcript(letters[index..7] + "k")
}

test placed_after {
  "abcdefghi", 2  => "c[c2]def[f2]gk[k]"
  "abcdefghix", 2 => "c[c2]def[f2]gk[k]"
  "abcdefgh", 2   => "(i)c[c2]def[f2]gk[k]"

  // From three symbols short, and to the second symbol.
  "abcdefg", 2    => "cdefgk"
  "abcdefghi", 3  => "defgk"
}

fn in_song(performance: Str) -> Text {
  var stage = song()
  stage.reports(performance.replace(" ", ""))
}

test in_song {
  "abcdefghi xyxyxy cdefgklmn"     => "[c][i][c2][f2][k]"
  "abcdefgh xyxyxy cdefgklmn"      => "[c](i)[c2][f2][k]"
  "abcdefg xyxyxy cdefghij"        => "[c][i]"
  "abcdefg xyxyxy cdefghij cdefgk" => "[c][i][c2][f2][k]"
  "abcdefghi xyxyxy defghij"       => "[c][i]"
  "abcdefghi xyxyxy bcdefghij"     => "[c][i]"
}
