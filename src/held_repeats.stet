// Says which held repeats a jump to each symbol would bear out.
//
// A repeat is held while it sounds like going on. A performer who is then found further on in its
// passage has taken it, though a jump doesn't otherwise settle which candidate it was made from.

import ./candidate { Candidate }
import ./trail { Trail }

// The symbols have to be asked about in order, so that a whole search sorts through the candidates
// only once.
pub type HeldRepeats {
  // Those that are beyond the last symbol that was asked about, with the earliest last.
  ahead: List<Candidate>,

  // The others, with the nearest last, and of those the likeliest.
  behind: List<Candidate>,
}

pub fn HeldRepeats.new(holders: [Candidate]) -> HeldRepeats {
  claim every candidate: Candidate {
    if result.has(candidate) {
      any holder in holders { identical(holder, candidate) }
    }
  }

  ahead = holders.sorted_by(holder => (-holder.position, holder.cost_to_leave()))
  HeldRepeats { ahead, behind: [] }
}

// The trail that a jump to the symbol carries on.
pub fn HeldRepeats.trail_to(edit self, symbol: Int) -> Trail? {
  claim every candidate: Candidate {
    if @has(candidate) { (old self).has(candidate) }
  }

  claim if result is some(trail) {
    any holder in @behind { identical(holder.trail, trail) }
  }

  while @ahead.last() is some(holder) and holder.position <= symbol {
    decreases @ahead.size

    @behind.push(holder)
    _ = @ahead.pop()
  }

  while @behind.last() is some(holder) and holder.trail.repeated_to() <= symbol {
    decreases @behind.size

    _ = @behind.pop()
  }

  @behind.last()?.trail
}

pub spec fn HeldRepeats.has(self, candidate: Candidate) -> Bool {
  (any holder in @ahead { identical(holder, candidate) })
    or any holder in @behind { identical(holder, candidate) }
}
