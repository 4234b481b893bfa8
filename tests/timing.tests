// The pace and the wait, on generated timings.

import follow { Cue, Follower, Script }
import ./fixtures { numbered }

// Times are in tenths of a second. With so few, steps are often exactly three times apart.
type Tenths = Int where 0 <= it <= 30
type Step { written: Tenths, taken: Tenths, has_cue: Bool }

fn script_of(steps: [Step]) -> Script<Int> {
  var script = Script<Int> { symbols: [] }
  for at, step in steps {
    script.symbols.push(at)
    script.lengths.push(step.written * 100ms)
    if step.has_cue { script.cues.push(Cue { at, name: "cue" }) }
  }

  script
}

fn is_faster(step: Step, other: Step, times: Int = 1) -> Bool {
  step.written * other.taken > other.written * step.taken * times
}

// The pace as NOTES.md describes it, in whole numbers until the last division.
fn model_pace(steps: [Step]) -> F64 {
  var recent = copy steps.filter(step => step.written > 0 and step.taken > 0).last_items(12)
  if recent.is_empty() { return 1.0 }

  recent.sort_with((a, b) => is_faster(b, a))
  median = recent[recent.size / 2]
  steady = recent.filter(step => not is_faster(step, median, 3) and not is_faster(median, step, 3))
  F64(steady.sum(step => step.written)) / F64(steady.sum(step => step.taken))
}

test "the pace and the wait agree with a model" (steps: List<Step>, silence: Tenths) {
  script = script_of(steps)
  var follower = Follower(script, follow.exact), now = 0s
  for at, step in steps {
    update = follower.observe(at, now)
    pace = model_pace(steps[..at])
    expect (update.pace - pace).abs() <= 1e-9
    expect update.next_cue == follower.next_cue(now)
    expect update.next_cue?.cue == script.cues.first_where(cue => cue.at > at)

    if follower.next_cue(now + silence * 100ms) is some(next) {
      rest_of_symbol = max(F64(step.written) / pace - F64(silence), 0.0)
      later_symbols = F64(steps[at + 1..next.cue.at].sum(later => later.written)) / pace
      expect (next.wait.float_seconds() - (rest_of_symbol + later_symbols) / 10.0).abs() <= 2e-6
    }

    now += step.taken * 100ms
  }
}

type Slowness = Int where 1 <= it <= 50

test "at a steady tempo, each cue fires just when it was expected to" (
  steps: List<Step>,
  slowness: Slowness,
) {
  var follower = Follower(script_of(steps), follow.exact), now = 0s
  var expected_at = Map<Int, List<Duration>>(), has_pace = false
  for at, step in steps {
    update = follower.observe(at, now)
    for cue in update.due() {
      expect (expected_at.get(cue.at) else []).all(time => time == now)
    }

    if has_pace and update.next_cue is some(next) {
      expected_at.get_or_insert(next.cue.at, []).push(now + next.wait)
    }

    has_pace = has_pace or step.written > 0
    now += step.written * slowness * 10ms
  }
}

test "what came before a passage doesn't change the wait in it" (earlier: List<Duration>) {
  lengths = earlier.map(length => length.abs()) + [2s, 3s, 1s].list()
  symbols = numbered(lengths.size)
  cues: List<Cue> = [Cue { at: earlier.size + 2, name: "cue" }]
  var follower = Follower(Script<Int> { symbols, lengths, cues }, follow.exact)

  // Symbols that are observed together leave the pace as written.
  for at in 0..=earlier.size { _ = follower.observe(at, 0s) }
  expect follower.next_cue(0s)?.wait == 5s
}
