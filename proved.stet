// Rules about whole performances. This file is only here for its proofs, and users can't import it.

import ./follow { CueReport, Follower, Likeness, OutOfOrder, Script, Update }
import ./src/cue_sheet { has_no_doubles }

pub data Observation { symbol: Int, time: Duration }

// Whatever is performed, no cue fires twice in a pass.
pub fn all_reports(
  script: Script<Int>,
  take likeness: fn(Int, Int) -> Likeness,
  performance: [Observation],
) -> List<CueReport> {
  claim if succeeds { has_no_doubles(result) }

  var follower = Follower(script, likeness), reports = List<CueReport>()
  for observation in performance {
    invariant follower.history() == reports

    update = follower.observe(observation.symbol, observation.time) catch _ { continue }
    reports.extend(update.reports)
  }

  reports
}

// A performance that goes straight through the script is followed exactly, whatever its timing. The
// follower is also sure of it throughout, unless there's a repeat that it could be mistaken for.
pub fn follow_faithfully(script: Script<Int>, times: [Duration]) -> List<Update> {
  require times.size <= script.symbols.size, times.is_sorted()

  claim never (fails OutOfOrder)
  claim if succeeds {
    result.size == times.size
      and every index, update in result { is_exact(update, index + 1, script) }
  }

  var follower = Follower(script, follow.exact), updates = List<Update>()
  for index, time in times {
    invariant follower.is_faithful_at(index) and updates.size == index
    invariant follower.has_repeats() == not script.repeats.is_empty()
    invariant every at, symbol in script.symbols { follower.matches(at, symbol) }
    invariant follower.observed_at() == times[..index].last()
    invariant every earlier, update in updates { is_exact(update, earlier + 1, script) }

    updates.push(follower.observe(script.symbols[index], time))
  }

  updates
}

spec fn is_exact(update: Update, position: Int, script: Script<Int>) -> Bool {
  update.position == position
    and if script.repeats.is_empty() { update.state is :following and update.confidence == 1.0 }
}
