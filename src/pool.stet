// Gathers the candidates for one observation, and keeps the best for each position, on the script
// and off it.

import ./candidate { Candidate }
import ./script { Layout, Repeat }
import ./times { Times }
import ./trail { Mark }

pub type Pool {
  best: Map<(Int, Bool), Candidate>,

  // Flawless candidates that share a position with the best, but are in other times through. They
  // are written to go on differently, so dropping one could lose a faithful performer.
  other_times: Map<(Int, List<Int>), Candidate>,
}
  claim every place, candidate in @best {
    place == (candidate.position, candidate.is_aside)
      and if candidate.is_flawless {
        candidate.cost == 0 and not candidate.is_aside and not candidate.is_placed
      }
  }

  claim every _, other in @other_times {
    other.is_flawless and other.cost == 0 and not other.is_aside and not other.is_placed
  }

pub fn Pool.new() -> Pool {
  claim every position: Int { not result.has_flawless(position) }

  Pool { best: Map(), other_times: Map() }
}

// If neither displaces the other, the candidate that was offered first is kept.
internal fn Pool.offer(edit self, take candidate: Candidate) {
  proved require if candidate.is_flawless {
    candidate.cost == 0 and not candidate.is_aside and not candidate.is_placed
  }

  claim not @is_empty()
    and @has_within(old candidate.position, old candidate.is_aside, old candidate.cost)
  claim @has_improved_on(old self)
  claim if (old self).at(old candidate.position, old candidate.is_aside) is some(held) {
    identical(
      @at(held.position, held.is_aside),
      if (old candidate).displaces(held) { old candidate } else { held },
    )
  }

  claim every position: Int {
    @has_flawless(position)
      == ((old self).has_flawless(position)
        or (old candidate.is_flawless and position == old candidate.position))
  }

  place = (candidate.position, candidate.is_aside)
  if @best.get(place) is some(held) and not candidate.displaces(held) {
    if candidate.is_flawless and candidate.times_around != held.times_around {
      @other_times[(candidate.position, candidate.times_around)] = candidate
    }

    return
  }

  @best[place] = candidate
}

pub fn Pool.has_cheaper_than(self, cost: Int) -> Bool {
  @best.any((_, candidate) => candidate.cost < cost)
}

// Returns the best candidate, and then the others that cost at most `beam` more. Their costs are
// counted from the best one's.
internal fn Pool.survivors(self, beam: Size, expected: Int) -> List<Candidate> {
  require 0 <= expected
  proved require not @is_empty()

  claim result.size > 0 and result[0].cost == 0
  claim every kept in result { kept.cost <= beam }
  claim every kept in result {
    (@at(kept.position, kept.is_aside) is some(held)
        and identical(kept, Candidate { ..held, cost: kept.cost }))
      or any _, other in @other_times { identical(kept, other) }
  }

  claim every _, held in @best {
    cost = held.cost - @cost_of(result[0])
    cost >= 0
      and if cost <= beam {
        any kept in result { identical(kept, Candidate { ..held, cost }) }
      }
  }

  claim every at: Int {
    every cost: Int {
      lowest = @cost_of(result[0])
      if @has_within(at, false, cost) and cost <= lowest + beam {
        any kept in result { kept.position == at and kept.cost + lowest <= cost }
      }
    }
  }

  claim every position: Int {
    if @has_flawless(position) {
      result[0].is_flawless and not result[0].is_aside and any kept in result {
        kept.is_flawless and not kept.is_placed and kept.position == position and kept.cost == 0
      }
    }
  }

  claim if @has_flawless(expected) {
    result[0].is_flawless and result[0].position == expected and not result[0].is_aside
  }

  claim if @has_flawless(expected)
      and @other_times.is_empty()
      and every position: Int { position == expected or not @has_flawless(position) } {
    every rival in result[1..] { not rival.is_flawless }
  }

  var candidates = @best.values()
  leader = candidates.swap_remove(find_best(candidates, expected))
  prove every _, held in @best {
    identical(held, leader) or any rival in candidates { identical(rival, held) }
  }

  spec lowest = leader.cost
  var kept: List<Candidate> = [Candidate { ..leader, cost: 0 }]
  kept.reserve(candidates.size)
  spec rivals = candidates
  for index, rival in take candidates {
    invariant every done in rivals[..index] {
      trailing = done.cost - lowest
      if 0 <= trailing <= beam {
        any held in kept { identical(held, Candidate { ..done, cost: trailing }) }
      }
    }

    cost = rival.cost - leader.cost
    if cost <= beam { kept.push(Candidate { ..rival, cost }) }
  }

  for _, rival in @other_times { kept.push(rival) }

  kept
}

// Of several that tie, the best is the nearest to the position that was expected.
fn find_best(candidates: [Candidate], expected: Int) -> Int {
  require not candidates.is_empty(), 0 <= expected
  proved require every candidate in candidates {
    if candidate.is_flawless { candidate.cost == 0 }
  }

  claim every candidate in candidates { candidates[result].cost <= candidate.cost }
  claim if candidates.any(candidate => candidate.is_flawless) { candidates[result].is_flawless }
  claim if candidates.any(candidate => candidate.is_flawless and candidate.position == expected) {
    candidates[result].is_flawless and candidates[result].position == expected
  }

  var found = 0
  for index, candidate in candidates {
    best = candidates[found]
    is_nearer = (candidate.position - expected).abs() < (best.position - expected).abs()
    if candidate.is_better_than(best) or (is_nearer and not best.is_better_than(candidate)) {
      found = index
    }
  }

  found
}

pub spec fn Pool.has_flawless(self, position: Int) -> Bool {
  @best.get((position, false)) is some(candidate) and candidate.is_flawless
}

pub spec fn Pool.is_empty(self) -> Bool { @best.size == 0 }

pub spec fn Pool.fits(self, layout: Layout, now: Duration) -> Bool {
  (every _, candidate in @best { candidate.fits(layout, now) })
    and (every _, other in @other_times { other.fits(layout, now) })
    and (layout.has_counts() or @other_times.is_empty())
}

pub spec fn Pool.keeps_count(self, layout: Layout, times: Times) -> Bool {
  (every _, candidate in @best { candidate.keeps_count(layout, times) })
    and every _, other in @other_times { other.keeps_count(layout, times) }
}

pub spec fn Pool.at(self, position: Int, is_aside: Bool) -> Candidate? {
  @best.get((position, is_aside))
}

pub spec fn Pool.could_fire(self, at: Int) -> Bool {
  (any _, candidate in @best { candidate.could_fire(at) })
    or any _, other in @other_times { other.could_fire(at) }
}

pub spec fn Pool.has_taken(self, repeat: Repeat) -> Bool {
  (any _, candidate in @best { candidate.has_taken(repeat) })
    or any _, other in @other_times { other.has_taken(repeat) }
}

pub spec fn Pool.has_heard_again(self, repeat: Repeat) -> Bool {
  (any _, candidate in @best { candidate.has_heard_again(repeat) })
    or any _, other in @other_times { other.has_heard_again(repeat) }
}

pub spec fn Pool.flawless_marks_are(self, marks: [Mark]) -> Bool {
  every _, candidate in @best {
    if candidate.is_flawless { candidate.trail.all() == marks }
  }
}

pub spec fn Pool.candidates(self) -> [Candidate] { @best.values() }

// Both pools have just the same flawless candidates.
pub spec fn Pool.has_flawless_ones_of(self, other: Pool) -> Bool {
  every position: Int {
    if @has_flawless(position) or other.has_flawless(position) {
      identical(@at(position, false), other.at(position, false))
    }
  }
}

// The cost of the pool's candidate at the same place.
pub spec fn Pool.cost_of(self, candidate: Candidate) -> Int {
  @at(candidate.position, candidate.is_aside)?.cost else 0
}

pub spec fn Pool.has_within(self, position: Int, is_aside: Bool, cost: Int) -> Bool {
  @at(position, is_aside) is some(held) and held.cost <= cost
}

pub spec fn Pool.has_improved_on(self, earlier: Pool) -> Bool {
  every _, held in earlier.best { @has_within(held.position, held.is_aside, held.cost) }
}
