// Rules about whole performances. This file is only here for its proofs, and users can't import it.

import ./follow { CueReport, Follower, Likeness, Script }
import ./src/cue_sheet { has_no_doubles }

pub data Observation { symbol: Int, time: Duration }

// Whatever is performed, no cue fires twice in a pass.
pub fn all_reports(
  script: Script<Int>,
  take likeness: fn(Int, Int) -> Likeness,
  performance: [Observation],
) -> List<CueReport> {
  claim if succeeds { has_no_doubles(result) }

  var follower = Follower(script, likeness), reports = List<CueReport>()
  for observation in performance {
    invariant follower.history() == reports

    update = follower.observe(observation.symbol, observation.time) catch _ { continue }
    reports.extend(update.reports)
  }

  reports
}
