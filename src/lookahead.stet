// Finds the next cue along the written way, without going through a passage once for each time.

import ./cue_sheet { CueSheet, Firing }
import ./script { Cue, Layout, Repeat }

// A cue, and the written time until its symbol.
pub data Ahead { cue: Cue, written: Duration }

// The first cue that would fire if a performer went on as written from the position, taking no
// repeat that has no count. One who has been placed there begins with that very symbol.
pub fn next_cue(position: Size, is_placed: Bool, layout: Layout, cues: CueSheet) -> Ahead? {
  claim if result is some(ahead) { ahead.written >= 0s }
  claim if not layout.has_counts()
      and position <= layout.size
      and every cue in cues.cues() { cue.at < layout.size } {
    result?.cue == cues.next_from(position)
      and if result is some(ahead) { ahead.written == layout.time_between(position, ahead.cue.at) }
  }

  // This is the answer unless a repeat on the way to it brings another. It's never in a first
  // ending that's left out, since no cue may fire there.
  in_this_pass = cues.next_from(position)
  end = in_this_pass?.at else layout.size
  if not position <= end <= layout.size { return none }

  var at = position, written = 0s, left: Repeat? = none
  for sign in layout.signs_between(position + Int(is_placed), end) {
    invariant written >= 0s

    repeat = sign.repeat
    if sign.at < at or (left is some(passage) and passage.holds(repeat)) { continue }

    written += layout.time_between(at, sign.at)
    at = sign.at
    time = cues.times.of(repeat)
    if not sign.diverts_in(time) { continue }

    if not sign.is_end() {
      at = repeat.to
      left = repeat
    } else if first_after_turn(repeat, layout, cues) is some(ahead) {
      return Ahead { ..ahead, written: written + ahead.written }
    } else {
      written += if time == 1 { sign.added } else { layout.time_to_finish(repeat, time) }
    }
  }

  if at > end { return none }
  Ahead { cue: try in_this_pass, written: written + layout.time_between(at, end) }
}

// The first cue in the times through a passage that are still to come, timed from the turn.
fn first_after_turn(repeat: Repeat, layout: Layout, cues: CueSheet) -> Ahead? {
  proved require layout.repeats.has(repeat)

  claim if result is some(ahead) { ahead.written >= 0s }

  var passage = repeat, time = cues.times.next_of(repeat), written = 0s
  loop {
    decreases passage.to - passage.from
    invariant layout.repeats.has(passage) and time >= 1 and written >= 0s

    Firing { cue, times_before } = try cues.first_from_time(passage, time)
    written += layout.time_inside(passage, passage.to) * times_before

    // A performer who has gone into a first ending on the last time may come to a repeat in it.
    around = layout.counted_around(cue.at)
    if around.any(
      outer => repeat.is_inside(outer) and outer.leaves_out(cue.at, cues.times.of(outer))
    ) {
      return none
    }

    // If the cue is in an inner passage, the first to fire there may be another.
    inner = around.last_where(other => other.is_inside(passage))
      else return Ahead { cue, written: written + layout.time_inside(passage, cue.at) }

    written += layout.time_inside(passage, inner.from)
    passage = inner
    time = 1
  }
}
