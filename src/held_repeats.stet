// Says which held repeats a jump would bear out.
//
// A repeat is held while it sounds like going on. A performer who is then found further on in its
// passage has taken it, though a jump doesn't otherwise settle which candidate it was made from.

import ./candidate { Candidate }
import ./costs { close_margin }
import ./trail { Trail }

// The candidates that the follower is torn between, unless none is inside a repeat that it has
// taken. They're in the script's order, and the likelier comes last at one position.
//
// A run of misses is part of the aside or the jump, so only candidates from before it count.
internal fn contenders(candidates: [Candidate], confidence_needed: F64) -> List<Candidate> {
  proved require every candidate in candidates { candidate.cost <= costs.widest_beam }

  claim every contender in result {
    not contender.has_unheard_time()
      and any candidate in candidates { identical(candidate, contender) }
  }

  var lowest = costs.widest_beam + costs.leaving, is_any_held = false
  for candidate in candidates {
    if candidate.misses > 0 { continue }
    lowest = min(lowest, candidate.cost_to_leave())
    if candidate.position < candidate.trail.repeated_to() { is_any_held = true }
  }

  if not is_any_held { return [] }

  likely = candidates.filter(candidate => {
    trailing = candidate.cost_to_leave() - lowest
    candidate.misses == 0
      and not candidate.has_unheard_time()
      and (trailing <= close_margin or 1.0 / (1.0 + costs.weight(trailing)) < confidence_needed)
  })

  likely.sorted_by(candidate => (candidate.position, -candidate.cost_to_leave()))
}

// The trail that a jump to the symbol carries on. It's the nearest contender's behind the symbol,
// if that has taken a repeat around both.
pub fn trail_to(symbol: Int, in_order: [Candidate]) -> Trail? {
  claim if result is some(trail) {
    any contender in in_order { identical(contender.trail, trail) }
  }

  nearest =
    try in_order.get(in_order.partition_point(contender => contender.position <= symbol) - 1)
  if symbol < nearest.trail.repeated_to() { nearest.trail } else { none }
}
