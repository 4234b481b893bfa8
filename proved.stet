// Rules about whole performances. This file is only here for its proofs, and users can't import it.

import ./follow { Cue, CueReport, Follower, Likeness, Script, Update }
import ./src/cue_sheet { are_on_time, has_no_doubles }
import ./src/script as scripts { is_just_after_a_fork, is_signposted, is_within_count, may_go_on }

pub type Event = observation(Int, Duration) | placing(Int)

inline fn take_in(edit follower: Follower<Int>, event: Event) -> Update {
  match event {
    :observation(symbol, time) => follower.observe(symbol, time)
    :placing(index) => follower.place(index)
  }
}

// Whatever is performed, and wherever the follower is placed, no cue fires twice in a pass. Only a
// cue in a repeat has a second pass, and one in just one repeat has no more than its count.
pub fn all_reports(
  script: Script<Int>,
  take likeness: fn(Int, Int) -> Likeness,
  performance: [Event],
) -> List<CueReport> {
  claim if succeeds { has_no_doubles(result) }
  claim if succeeds {
    every report in result { report.pass == 1 or is_in_a_repeat(report.cue.at, script) }
  }

  claim if succeeds {
    every report in result { is_within_count(report.pass, report.cue.at, script.repeats) }
  }

  var follower = Follower(script, likeness), reports = List<CueReport>()
  for event in performance {
    invariant follower.history() == reports and is_permutation(follower.repeats(), script.repeats)
    invariant every number, cue in follower.cue_list() {
      follower.pass_of(number) == 1 or is_in_a_repeat(cue.at, script)
    }

    update = take_in(edit follower, event) catch _ { continue }
    reports.extend(update.reports)
  }

  reports.extend(follower.end_performance())
  prove follower.history() == reports and is_permutation(follower.repeats(), script.repeats)
  proof follow.passes_are_within_counts(follower)
  reports
}

spec fn is_in_a_repeat(at: Int, script: Script<Int>) -> Bool {
  any repeat in script.repeats { repeat.from <= at < repeat.to }
}

// A cue that was jumped over doesn't fire, if the three symbols before it were jumped over too. A
// nearer one can't be told from a cue whose symbol came out wrong, and nor can one at the start of
// the script or of a repeat, or just after a first ending or a placing.
pub fn fires_at(
  at: Int,
  script: Script<Int>,
  take likeness: fn(Int, Int) -> Likeness,
  performance: [Event],
) -> Bool {
  spec is_far_from_a_start = at >= 3
    and not is_just_after_a_fork(script.repeats, at)
    and every event in performance {
      if event is :placing(index) { not index <= at < index + 3 }
    }

  spec is_jumped_over = every near, written in script.symbols {
    if at - 3 <= near <= at {
      every event in performance {
        if event is :observation(symbol, _) { (old likeness)(written, symbol) <= 0.499 }
      }
    }
  }

  claim if succeeds and is_far_from_a_start and is_jumped_over { not result }

  var follower = Follower(script, likeness)
  for event in performance {
    invariant if is_far_from_a_start and is_jumped_over {
      not follower.could_fire(at)
        and not is_just_after_a_fork(follower.repeats(), at)
        and every other in performance {
          if other is :observation(symbol, _) { not follower.is_heard_near(at, symbol) }
        }
    }

    update = take_in(edit follower, event) catch _ { continue }
    if update.due().any(cue => cue.at == at) { return true }
  }

  false
}

// A performance that goes straight through the script is followed exactly, whatever its timing. The
// follower is also sure of it throughout, and fires each cue with its symbol, unless there's a
// repeat that it could be mistaken for. This goes as far as the first place where a count decides
// the way on.
pub fn follow_faithfully(script: Script<Int>, times: [Duration]) -> List<Update> {
  require times.size <= script.symbols.size, times.is_sorted()
  proved require every at in 0..times.size { not is_signposted(script.repeats, at) }

  claim succeeds == script.is_valid()
  claim if succeeds {
    result.size == times.size
      and every index, update in result { is_exact(update, index + 1, script) }
  }

  var follower = Follower(script, follow.exact), updates = List<Update>()
  for index, time in times {
    invariant follower.is_faithful_at(index) and updates.size == index
    invariant is_permutation(follower.cue_list(), script.cues)
    invariant follower.has_repeats() == not script.repeats.is_empty()
    invariant every at, symbol in script.symbols { follower.matches(at, symbol) }
    invariant follower.observed_at() == times[..index].last()
    invariant follower.has_repeats() or every report in follower.history() { report.cue.at < index }

    // This is the claim, for the updates so far.
    invariant every earlier, done in updates { is_exact(done, earlier + 1, script) }

    prove not is_signposted(script.repeats, index)
    prove not is_signposted(follower.repeats(), index)
    update = follower.observe(script.symbols[index], time)
    prove every cue in follower.cue_list() { script.cues.has(cue) }
    prove is_exact(update, index + 1, script)
    updates.push(update)
  }

  updates
}

spec fn is_exact(update: Update, position: Int, script: Script<Int>) -> Bool {
  is_on_course(update, position, not script.repeats.is_empty())
    and if script.repeats.is_empty() { are_due_now(update.reports, script.cues, position - 1) }
}

spec fn is_on_course(update: Update, position: Int, has_repeats: Bool) -> Bool {
  update.position == position
    and update.state is not :lost
    and if not has_repeats {
      update.state is :following
        and update.confidence == 1.0
        and are_on_time(update.reports, position - 1)
    }
}

// They fire the cues at this symbol on time, and say nothing else.
spec fn are_due_now(reports: [CueReport], cues: [Cue], at: Int) -> Bool {
  (every report in reports {
    report.outcome == :due(0s) and report.cue.at == at and cues.has(report.cue)
  })
    and every cue in cues {
      if cue.at == at {
        any report in reports { report.cue == cue }
      }
    }
}

// A symbol's index, and when it's performed.
pub data Step { at: Size, time: Duration }

// Whichever repeats a faithful performer takes, the follower is never lost, and whenever it's sure
// of their position it's right. This too goes as far as the first place where a count decides.
pub fn follow_repeats(script: Script<Int>, steps: [Step]) -> List<Update> {
  proved require every index, step in steps {
    step.at < script.symbols.size
      and may_go_on(script.repeats, position_after(steps[..index]), step.at)
  }

  claim if succeeds {
    result.size == steps.size
      and every index, update in result { update.is_torn_or_at(steps[index].at + 1) }
  }

  var follower = Follower(script, follow.exact), updates = List<Update>()
  for index, step in steps {
    invariant follower.may_be_faithful_at(position_after(steps[..index])) and updates.size == index
    invariant every at, symbol in script.symbols { follower.matches(at, symbol) }

    // This step only makes the proof quicker.
    prove may_go_on(follower.repeats(), position_after(steps[..index]), step.at)
    updates.push(follower.observe(script.symbols[step.at], step.time))
  }

  updates
}

// Whatever came before a placing, a performance that goes straight on from there is followed as
// `follow_faithfully` says. Each cue that it comes to fires with its symbol, unless it had already.
pub fn follow_from(
  edit follower: Follower<Int>,
  first: Size,
  symbols: [Int],
  times: [Duration],
) -> List<Update> {
  require symbols.size == times.size, times.is_sorted()
  proved require symbols.size > 0
    and every index, symbol in symbols { follower.matches(first + index, symbol) }
  proved require if follower.observed_at() is some(previous) { previous <= times[0] }
  proved require every at in first + 1..first + symbols.size {
    not is_signposted(follower.repeats(), at)
  }

  claim succeeds
  claim if succeeds {
    result.size == symbols.size and every index, update in result {
      is_on_course(update, first + index + 1, follower.has_repeats())
    }
  }

  claim if succeeds and not follower.has_repeats() {
    every at in first..first + symbols.size { follower.has_fired_at(at) }
  }

  _ = follower.place(first)
  var updates = List<Update>()
  for index, symbol in symbols {
    invariant follower.is_faithful_at(first + index) and updates.size == index
    invariant if index == 0 { follower.is_placed_at(first) }
    invariant follower.has_repeats()
      or every at in first..first + index { follower.has_fired_at(at) }
    invariant follower.repeats() == (old follower).repeats()
    invariant every later, written in symbols { follower.matches(first + later, written) }
    invariant follower.observed_at()
      == if index == 0 { (old follower).observed_at() } else { times[index - 1] }

    // This is the claim, for the updates so far.
    invariant every earlier, done in updates {
      is_on_course(done, first + earlier + 1, follower.has_repeats())
    }

    updates.push(follower.observe(symbol, times[index]))
  }

  updates
}

// And one that takes repeats is followed as `follow_repeats` says. Its first symbol may be
// anywhere.
pub fn follow_repeats_from(
  edit follower: Follower<Int>,
  steps: [Step],
  symbols: [Int],
) -> List<Update> {
  require steps.size == symbols.size, steps.size > 0
  proved require every index, step in steps {
    follower.matches(step.at, symbols[index])
      and (index == 0 or may_go_on(follower.repeats(), steps[index - 1].at + 1, step.at))
  }

  claim if succeeds {
    result.size == steps.size
      and every index, update in result { update.is_torn_or_at(steps[index].at + 1) }
  }

  _ = follower.place(steps[0].at)
  var updates = List<Update>()
  for index, step in steps {
    invariant if index == 0 {
      follower.is_placed_at(steps[0].at)
    } else {
      follower.may_be_faithful_at(steps[index - 1].at + 1)
    }

    updates.push(follower.observe(symbols[index], step.time))
  }

  updates
}

spec fn position_after(steps: [Step]) -> Int {
  if steps.last() is some(step) { step.at + 1 } else { 0 }
}
