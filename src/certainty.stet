// Says how sure the search is of its best candidate.

part of search

pub type State =
  | following  // The follower is sure enough of the position to act on it.
  | torn       // Another explanation fits nearly as well, as after a slip or in identical passages.
  | lost       // What's being performed doesn't seem to be in the script.

pub fn Search.state(self, confidence_needed: F64) -> State {
  claim (result is :lost) == @leader().is_aside
  claim if result is :following { @confidence() >= confidence_needed }
  claim if @has_tie() or @leader().has_unheard_time() { result is not :following }
  claim every position: Int {
    if @may_be_faithful_at(position) and result is :following { @is_faithful_at(position) }
  }

  // No way to anywhere else was found to fit nearly as well, unless the leader has made no mistake.
  claim if result is :following and not @leader().is_flawless {
    every position: Int {
      position == @leader().position or not @has_weighed(position, @leader_cost + close_margin)
    }
  }

  claim if @is_certain_at(@leader().position) and confidence_needed <= 1.0 { result is :following }

  if @leader().is_aside {
    :lost
  } else if @leader().has_unheard_time() or @jumps.unheard_passages.surround(@leader()) {
    :torn  // The time through may yet turn out to be noise.
  } else if not @has_close_rival() and @confidence() >= confidence_needed {
    :following
  } else {
    :torn
  }
}

// The leader's share of the likelihood of all the candidates, or 0 if it's off the script.
pub fn Search.confidence(self) -> F64 {
  claim if @is_certain_at(@leader().position) { result == 1.0 }

  if @leader().is_aside { return 0.0 }

  var total = 1.0
  for rival in @candidates[1..] {
    if @is_contested_by(rival) { total += costs.weight(rival.cost) }
  }

  1.0 / total
}

// The leader's last step, unless rivals that took a different one are enough to leave it in doubt.
// A pace that was measured from such a step would count against them, with no evidence behind it.
pub fn Search.agreed_stride(self, confidence_needed: F64) -> Stride? {
  stride = try @leader().stride

  var total = 1.0
  for rival in @candidates[1..] {
    if @is_contested_by(rival) and rival.stride is some(other) and other != stride {
      if rival.cost <= close_margin { return none }
      total += costs.weight(rival.cost)
    }
  }

  if 1.0 / total < confidence_needed { none } else { stride }
}

fn Search.has_close_rival(self) -> Bool {
  @candidates[1..].any(rival => @is_contested_by(rival) and rival.cost <= close_margin)
}

// A performer who may not have made any mistake gets the benefit of the doubt.
fn Search.is_contested_by(self, rival: Candidate) -> Bool {
  rival.is_flawless or not @leader().is_flawless
}
