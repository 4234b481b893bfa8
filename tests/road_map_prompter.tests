// Compares the reports and the next cue with those of a reader who makes mistakes in a road map.
//
// Every symbol is different, each passage is made of whole bars, and each mistake is followed by a
// clean run, so the follower has the evidence to agree exactly.

import follow { Cue, Repeat, Script }
import random { Rng }
import ./fixtures { noise, numbered }
import ./performer { Performer }
import ./reader { Call, Reader, Way, call_of, with_those_that_fit }

const bar = 8
const bars = 8
const clean_run = 10

// The script goes on after its last bar, so that there's always room for a clean run.
const size = bar * bars + 2 * clean_run

fn road_map_in_bars(edit rng: Rng) -> Script<Int> {
  var repeats = List<Repeat>(), cues = List<Cue>()
  for _ in 0..rng.between(1, 8) {
    first = rng.below(bars)
    length = 1 + rng.below(bars - first)
    var repeat = Repeat { from: first * bar, to: (first + length) * bar }
    if rng.chance(0.8) {
      repeat.count = 2 + rng.below(2)
      if rng.chance(0.6) { repeat.first_ending = (first + 1 + rng.below(length)) * bar }
    }

    repeats.push(repeat)
  }

  for _ in 0..rng.below(20) {
    time_through: Int? = if rng.chance(0.6) { 1 + rng.below(3) } else { none }
    cues.push(Cue { at: rng.below(size), name: "cue", time_through })
  }

  with_those_that_fit(Script<Int> { symbols: numbered(size) }, repeats, cues)
}

type Rehearsal { reader: Reader, performer: Performer<Int> }

fn Rehearsal.hear(edit self, symbol: Int, gap: Duration = 1s) { _ = @performer.play(symbol, gap) }

fn Rehearsal.calls(self) -> List<Call> { @performer.reports.map(call_of) }

fn Rehearsal.go(edit self, way: Way) {
  @reader.go(way)
  @hear(way.symbol)
}

fn Rehearsal.go_on(edit self, count: Int) {
  for _ in 0..count { @go(@reader.written_way() else return) }
}

// Goes on to a bar line, and then as written or against the road map.
fn Rehearsal.choose_at_bar_line(edit self, edit rng: Rng) {
  @go_on((-@reader.position).floor_mod(bar))

  at = @reader.position
  var ways = @reader.ways() + [Way { symbol: at }]
  for index, repeat in @reader.script.repeats {
    if repeat.first_ending == at { ways.push(Way { symbol: repeat.to }) }
    if repeat.to == at and not @reader.is_last_time(index) {
      ways.push(Way { symbol: repeat.from, turn: index })
    }
  }

  if rng.choice(ways) is some(way) { @go(way) }
}

// Near a bar line, a jump could be taken for a turn. A short one is a slip.
fn Rehearsal.jump(edit self, to: Int, aside: Int) {
  @go_on((bar / 2 - @reader.position).floor_mod(bar))

  at = @reader.position
  if (to - at).abs() <= 6 { return }

  for _ in 0..aside { @hear(noise) }
  @go(@reader.jump_to(to))
}

// The operator may place the follower anywhere, from anywhere.
fn Rehearsal.place(edit self, to: Int, noises: Int) {
  for _ in 0..noises { @hear(noise) }
  @reader.place(@reader.jump_to(to))

  update = @performer.place(to)
  expect @calls() == @reader.calls
  expect update.next_cue.map(upcoming => (upcoming.cue, upcoming.wait)) == @expected_next()
}

fn Rehearsal.expected_next(self) -> (Cue, Duration)? {
  @reader.next_cue().map(((cue, steps)) => (cue, (steps - 1) * 1s))
}

type Action =
  | go_on
  | choose
  | jump
  | jump_after_aside
  | leave_out
  | wrong
  | extra
  | place
  | misplace
  | retake

fn Rehearsal.act(edit self, action: Action, edit rng: Rng) {
  way = @reader.written_way() else return
  if @reader.position > bar * bars and action is not (:jump | :jump_after_aside | :place) { return }

  match action {
    :go_on => @go_on(rng.below(3 * bar))
    :choose => @choose_at_bar_line(edit rng)
    :jump => @jump(rng.below(bar * bars), 0)
    :jump_after_aside => @jump(rng.below(bar * bars), 8)
    :leave_out => {
      var ahead = copy @reader
      ahead.go(way)
      next = ahead.written_way() else return
      @go(Way { symbol: next.symbol, turn: way.turn else next.turn })
    }
    :wrong => {
      @reader.go(way)
      @hear(noise)
    }
    :extra => {
      @hear(noise, 400ms)
      @performer.now -= 400ms  // It comes between two beats, so the pace stays as written.
    }
    :place => {
      // It's often to a bar line, or just behind the performer.
      @go_on(rng.below(bar))
      for _ in 0..rng.between(1, 3) {
        places = [rng.below(bar * bars), rng.below(bars + 1) * bar, @reader.position - rng.below(5)]
        @place(places[rng.below(3)].clamp(0, bar * bars), rng.below(3) * rng.below(5))
      }
    }
    :retake => {
      // They stop just short of a bar line, and go back to the start of a passage.
      @go_on((-@reader.position - rng.below(4)).floor_mod(bar))
      index = rng.choice(@reader.around(@reader.position - 1)) else return
      from = @reader.script.repeats[index].from
      if rng.chance(0.5) {
        @place(from, rng.below(3))
      } else {
        for _ in 0..8 { @hear(noise) }
        @go(@reader.jump_to(from))
      }
    }
    :misplace => {
      // The performer turns out to be somewhere else.
      @go_on(rng.below(bar))
      @place(rng.below(bars) * bar + bar / 2, 0)
      @jump(rng.below(bar * bars), rng.below(2) * 8)
    }
  }

  @go_on(clean_run)
}

type Actions = List<Action> where it.size <= 16

test "the reports, the next cue and what's left at the end are those of a reader of the road map" (
  seed: u32,
  actions: Actions,
) {
  var rng = random.new(seed)
  script = road_map_in_bars(edit rng)
  var rehearsal = Rehearsal { reader: Reader(script), performer: Performer(script) }
  for action in actions {
    rehearsal.act(action, edit rng)
    expect rehearsal.calls() == rehearsal.reader.calls

    next = rehearsal.performer.follower.next_cue(rehearsal.performer.now + 1s)
    expect next.map(upcoming => (upcoming.cue, upcoming.wait)) == rehearsal.expected_next()
  }

  expect rehearsal.performer.follower.end_performance().map(call_of) == rehearsal.reader.left_over()
}
