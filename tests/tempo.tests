// Finding a performer who has changed their tempo while the follower was lost.

import follow { Follower, Likeness, Script }

// For a recognizer that's never more than this sure of a symbol.
fn at_best(written: Int, observed: Int, best: Likeness) -> Likeness {
  if written == observed { best } else { 0.0 }
}

test "a performer who starts in the middle at twice the speed is found, on likely matches alone" {
  script = Script<Int> { symbols: List.filled_by(1000, at => at) }
  var follower = Follower(script, at_best(_, _, 0.6))
  for at in 500..530 { _ = follower.observe(at, at * 500ms) }
  update = follower.observe(530, 530 * 500ms)
  expect update.state == :following and update.position == 531 and update.pace == 2.0
}
