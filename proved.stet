// Rules about whole performances. This file is only here for its proofs, and users can't import it.

import ./follow { CueReport, Follower, Likeness, Script, Update }
import ./src/cue_sheet { are_due_now, has_no_doubles }
import ./src/script as scripts { is_signposted, is_within_count, may_go_on, opens_a_repeat }

pub data Observation { symbol: Int, time: Duration }

// Whatever is performed, no cue fires twice in a pass, and only a cue in a repeat has a second
// pass.
pub fn all_reports(
  script: Script<Int>,
  take likeness: fn(Int, Int) -> Likeness,
  performance: [Observation],
) -> List<CueReport> {
  claim if succeeds { has_no_doubles(result) }
  claim if succeeds {
    every report in result { report.pass == 1 or is_in_a_repeat(report.cue.at, script) }
  }

  var follower = Follower(script, likeness), reports = List<CueReport>()
  for observation in performance {
    invariant follower.history() == reports
    invariant every number, cue in follower.cue_list() {
      follower.pass_of(number) == 1 or is_in_a_repeat(cue.at, script)
    }

    update = follower.observe(observation.symbol, observation.time) catch _ { continue }
    reports.extend(update.reports)
  }

  reports
}

// Whatever is performed, a cue in just one repeat has no more passes than that repeat's count.
pub fn counted_reports(
  script: Script<Int>,
  take likeness: fn(Int, Int) -> Likeness,
  performance: [Observation],
) -> List<CueReport> {
  claim if succeeds {
    every report in result { is_within_count(report.pass, report.cue.at, script.repeats) }
  }

  var follower = Follower(script, likeness), reports = List<CueReport>()
  for observation in performance {
    invariant follower.history() == reports and is_permutation(follower.repeats(), script.repeats)

    update = follower.observe(observation.symbol, observation.time) catch _ { continue }
    reports.extend(update.reports)
  }

  reports.extend(follower.end_performance())
  prove follower.history() == reports and is_permutation(follower.repeats(), script.repeats)
  proof follow.passes_are_within_counts(follower)
  reports
}

spec fn is_in_a_repeat(at: Int, script: Script<Int>) -> Bool {
  any repeat in script.repeats { repeat.from <= at < repeat.to }
}

// A cue that was jumped over doesn't fire, if the three symbols before it were jumped over too. A
// nearer one can't be told from a cue whose symbol came out wrong, and nor can one at the start of
// the script or of a repeat, or just after a first ending.
pub fn fires_at(
  at: Int,
  script: Script<Int>,
  take likeness: fn(Int, Int) -> Likeness,
  performance: [Observation],
) -> Bool {
  spec is_far_from_a_start = at >= 3 and not opens_a_repeat(script.repeats, at)
  spec is_jumped_over = every near, written in script.symbols {
    if at - 3 <= near <= at {
      every observation in performance { (old likeness)(written, observation.symbol) <= 0.499 }
    }
  }

  claim if succeeds and is_far_from_a_start and is_jumped_over { not result }

  var follower = Follower(script, likeness)
  for observation in performance {
    invariant if is_far_from_a_start and is_jumped_over {
      not follower.could_fire(at)
        and not opens_a_repeat(follower.repeats(), at)
        and every other in performance { not follower.is_heard_near(at, other.symbol) }
    }

    update = follower.observe(observation.symbol, observation.time) catch _ { continue }
    if update.due().any(cue => cue.at == at) { return true }
  }

  false
}

// A performance that goes straight through the script is followed exactly, whatever its timing. The
// follower is also sure of it throughout, and fires each cue with its symbol, unless there's a
// repeat that it could be mistaken for. This goes as far as the first place where a count decides
// the way on.
pub fn follow_faithfully(script: Script<Int>, times: [Duration]) -> List<Update> {
  require times.size <= script.symbols.size, times.is_sorted()
  proved require every at in 0..times.size { not is_signposted(script.repeats, at) }

  claim succeeds == script.is_valid()
  claim if succeeds {
    result.size == times.size
      and every index, update in result { is_exact(update, index + 1, script) }
  }

  var follower = Follower(script, follow.exact), updates = List<Update>()
  for index, time in times {
    invariant follower.is_faithful_at(index) and updates.size == index
    invariant is_permutation(follower.cue_list(), script.cues)
    invariant is_permutation(follower.repeats(), script.repeats)
    invariant follower.has_repeats() == not script.repeats.is_empty()
    invariant every at, symbol in script.symbols { follower.matches(at, symbol) }
    invariant follower.observed_at() == times[..index].last()

    // This is the claim, for the updates so far.
    invariant every earlier, done in updates { is_exact(done, earlier + 1, script) }

    prove not is_signposted(script.repeats, index)
    prove not is_signposted(follower.repeats(), index)
    update = follower.observe(script.symbols[index], time)
    prove every cue in follower.cue_list() { script.cues.has(cue) }
    prove is_exact(update, index + 1, script)
    updates.push(update)
  }

  updates
}

spec fn is_exact(update: Update, position: Int, script: Script<Int>) -> Bool {
  update.position == position
    and if script.repeats.is_empty() {
      update.state is :following
        and update.confidence == 1.0
        and are_due_now(update.reports, script.cues, position - 1)
    }
}

// A symbol's index, and when it's performed.
pub data Step { at: Size, time: Duration }

// Whichever repeats a faithful performer takes, the follower is never lost, and whenever it's sure
// of their position it's right. This too goes as far as the first place where a count decides.
pub fn follow_repeats(script: Script<Int>, steps: [Step]) -> List<Update> {
  proved require every index, step in steps {
    step.at < script.symbols.size
      and may_go_on(script.repeats, position_after(steps[..index]), step.at)
  }

  claim if succeeds {
    result.size == steps.size
      and every index, update in result { update.is_torn_or_at(steps[index].at + 1) }
  }

  var follower = Follower(script, follow.exact), updates = List<Update>()
  for index, step in steps {
    invariant follower.may_be_faithful_at(position_after(steps[..index])) and updates.size == index
    invariant every at, symbol in script.symbols { follower.matches(at, symbol) }

    // This step only makes the proof quicker.
    prove may_go_on(follower.repeats(), position_after(steps[..index]), step.at)
    updates.push(follower.observe(script.symbols[step.at], step.time))
  }

  updates
}

spec fn position_after(steps: [Step]) -> Int {
  if steps.last() is some(step) { step.at + 1 } else { 0 }
}
