// Rules about the follower that its users can't see directly.

// True is the next symbol, and false is noise.
test "the pace is in doubt just when the last four observations have left the follower unsure" (
  performance: List<Bool>,
) {
  var follower =
    Follower(Script<Int> { symbols: List.filled_by(performance.size, at => at) }, exact)
  var position = 0, states = List<State>()
  for index, is_right in performance {
    states.push(follower.observe(if is_right { position } else { -1 }, index * 1s).state)
    position += Int(is_right)
    unsure = states.last_items(4).count(state => state != :following)
    expect follower.pace.is_in_doubt() == (unsure == 4)
  }
}
