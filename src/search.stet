// Keeps the likeliest explanations of a performance, and says how sure the best one is.
//
// This is a beam search. It has no limit on the number of candidates, only on their cost, because
// dropping one of two that tie would make the other look certain.

import ./candidate { Candidate, after_jump, moves_from, timing_cost }
import ./costs
import ./pace { Pace, Stride }
import ./script { Layout }
import ./trail { Mark, Trail }

// The whole script is searched once the best candidate is this close to being off the script.
const search_margin = 100

// An aside costs the same for every candidate, so those that trail would never be dropped by the
// beam. Only the ones that are this close to the best aside are kept.
const aside_beam = 600

pub type Search {
  // The best comes first. Costs are counted from its cost, so they don't grow over time.
  candidates: List<Candidate>,
  pub readonly observed_at: Duration?,

  // The last position that the follower was sure of.
  confirmed: Int,
} where candidates.size > 0

pub fn Search.new() -> Search {
  Search {
    candidates: [Candidate { position: 0, is_flawless: true }],
    observed_at: none,
    confirmed: 0,
  }
}

pub fn Search.leader(self) -> read Candidate { @candidates[0] }

// Takes in one observation. `mismatch` gives the cost of taking it for the symbol at an index.
pub fn Search.advance(
  edit self,
  layout: Layout,
  pace: Pace,
  now: Duration,
  mismatch: fn(Int) -> Int,
) {
  var pool = Pool {}, leaving_cost = @leader().cost_to_leave()
  for candidate in @candidates {
    for move in moves_from(layout, candidate.position) {
      if candidate.after_move(move, mismatch(move.symbol), layout, pace, now) is some(moved) {
        pool.offer(moved)
      }
    }

    if candidate.after_extra() is some(stayed) { pool.offer(stayed) }
    leaving_cost = min(leaving_cost, candidate.cost_to_leave())
  }

  var mean_weight = 0.0
  if pool.best.all((_, candidate) => candidate.cost >= leaving_cost - search_margin) {
    mean_weight = @search_widely(edit pool, leaving_cost, layout, pace, now, mismatch)
  }

  for candidate in @candidates {
    if candidate.cost_to_leave() <= leaving_cost + aside_beam {
      pool.offer(candidate.after_aside(costs.of_aside(mean_weight)))
    }
  }

  // The beam has room for a jump, and for one slip after it.
  beam = costs.of_landing(layout.size) + costs.slip
  @candidates = survivors(pool.best.values(), beam, @leader().position + 1)
  @observed_at = now
}

// Offers a jump to each symbol that's like the observation. They all cost the same to reach, so
// that identical passages tie. Returns how well the observation fits the script on average.
fn Search.search_widely(
  self,
  edit pool: Pool,
  leaving_cost: Int,
  layout: Layout,
  pace: Pace,
  now: Duration,
  mismatch: fn(Int) -> Int,
) -> F64 {
  jump_cost = leaving_cost + costs.of_landing(layout.size) + costs.unknown_timing

  // Going back to the start of a passage that has been finished is a repeat of it, even from
  // further on. Of several that start together, this keeps the longest.
  finished = Map.of(layout.repeats_ending(0, @confirmed), repeat => (repeat.from, repeat))

  var mean_weight = 0.0
  for symbol in 0..layout.size {
    mismatch_cost = mismatch(symbol)
    if not costs.is_alike(mismatch_cost) { continue }
    pool.offer(after_jump(symbol, finished.get(symbol), jump_cost + mismatch_cost, layout, now))

    stride: Stride? = if symbol > 0 and @observed_at is some(since) {
      Stride { written: layout.length_of(symbol - 1), taken: now - since }
    } else {
      none
    }

    mean_weight += costs.weight(mismatch_cost + timing_cost(stride, 0s, pace)) / F64(layout.size)
  }

  mean_weight
}

// Accepts the leader's account, and returns what has happened in it since it was last accepted.
pub fn Search.confirm(edit self) -> List<Mark> {
  marks = replace(edit @candidates[0].trail, Trail()).marks()
  @confirmed = @leader().position

  // A rival could take the same repeat a little later, and if it won, the cues would fire again.
  if marks.any(mark => mark is :repeated(_)) { @candidates.truncate(1) }

  marks
}

pub type State =
  | following  // The follower is sure enough of the position to act on it.
  | torn       // Another explanation fits nearly as well, as after a slip or in identical passages.
  | lost       // What's being performed doesn't seem to be in the script.

pub fn Search.state(self, confidence_needed: F64) -> State {
  if @leader().is_aside {
    :lost
  } else if @confidence() < confidence_needed {
    :torn
  } else {
    :following
  }
}

// The leader's share of the likelihood of all the candidates, or 0 if it's off the script.
pub fn Search.confidence(self) -> F64 {
  if @leader().is_aside { return 0.0 }

  var total = 1.0
  for rival in @candidates[1..] {
    if @is_contested_by(rival) { total += costs.weight(rival.cost) }
  }

  1.0 / total
}

// A performer who may not have made any mistake gets the benefit of the doubt.
fn Search.is_contested_by(self, rival: Candidate) -> Bool {
  rival.is_flawless or not @leader().is_flawless
}

// The best candidate so far for each position, on the script and off it. A tie goes to the one that
// was offered first.
type Pool { best: Map<(Int, Bool), Candidate> = Map() }

fn Pool.offer(edit self, take candidate: Candidate) {
  place = (candidate.position, candidate.is_aside)
  if @best.get(place) is some(held) and not candidate.is_better_than(held) { return }
  @best[place] = candidate
}

// Returns the best candidate, and then the others that cost at most `beam` more.
fn survivors(take candidates: List<Candidate>, beam: Int, expected: Int) -> List<Candidate> {
  require candidates.size > 0

  var kept = candidates
  kept.swap(0, find_best(kept, expected))
  lowest = kept[0].cost
  for edit candidate in kept { candidate.cost -= lowest }
  kept.retain(candidate => candidate.cost <= beam)
  kept
}

// Of several that tie, the best is the nearest to the position that was expected.
fn find_best(candidates: [Candidate], expected: Int) -> Int {
  var found = 0
  for index, candidate in candidates {
    best = candidates[found]
    is_nearer = (candidate.position - expected).abs() < (best.position - expected).abs()
    if candidate.is_better_than(best) or (is_nearer and not best.is_better_than(candidate)) {
      found = index
    }
  }

  found
}
