// Keeps the likeliest explanations of a performance, and says how sure the best one is.
//
// This is a beam search. It has no limit on the number of candidates, only on their cost, because
// dropping one of two that tie would make the other look certain.

import ./candidate { Candidate, moves_from }
import ./costs
import ./pace { Pace }
import ./script { Layout }

// A candidate is dropped once it costs this much more than the best.
const beam = 3 * costs.slip

pub type Search {
  // The best candidate. Costs are counted from its cost, so they don't grow over time.
  pub readonly leader: Candidate,
  pub readonly rivals: List<Candidate>,
}

pub fn Search.new() -> Search {
  Search { leader: Candidate { position: 0, is_flawless: true }, rivals: [] }
}

// Takes in one observation. `mismatch` gives the cost of taking it for the symbol at an index.
pub fn Search.advance(
  edit self,
  layout: Layout,
  pace: Pace,
  now: Duration,
  mismatch: fn(Int) -> Int,
) {
  var pool = Pool {}
  for candidate in [@leader] + @rivals {
    for move in moves_from(layout, candidate.position) {
      if candidate.after_move(move, mismatch(move.symbol), layout, pace, now) is some(moved) {
        pool.offer(moved)
      }
    }

    pool.offer(candidate.after_extra())
  }

  self = pool.survivors()
}

// The leader's share of the likelihood of all the candidates.
pub fn Search.confidence(self) -> F64 {
  var total = 1.0
  for rival in @rivals {
    if @is_contested_by(rival) { total += costs.weight(rival.cost) }
  }

  1.0 / total
}

// A performer who may not have made any mistake gets the benefit of the doubt.
fn Search.is_contested_by(self, rival: Candidate) -> Bool {
  rival.is_flawless or not @leader.is_flawless
}

// The best candidate so far for each position. A tie goes to the one that was offered first.
type Pool { best: Map<Int, Candidate> = Map() }

fn Pool.offer(edit self, take candidate: Candidate) {
  if @best.get(candidate.position) is some(held) and not candidate.is_better_than(held) { return }
  @best[candidate.position] = candidate
}

fn Pool.survivors(self) -> Search {
  candidates = @best.values()
  var first = 0
  for index, candidate in candidates {
    if candidate.is_better_than(candidates[first]) { first = index }
  }

  leader = candidates[first]
  var rivals = List<Candidate>()
  for index, candidate in candidates {
    cost = candidate.cost - leader.cost
    if index != first and cost <= beam { rivals.push(Candidate { ..candidate, cost }) }
  }

  Search { leader: Candidate { ..leader, cost: 0 }, rivals }
}
