// What a candidate says has happened that matters to the cues. It's held here until the follower is
// sure of that candidate.

import ./script { Repeat }
import ./times { Times }

pub type Mark =
  | performed(Size, Duration)  // A symbol that has a cue, and when it was observed.
  | repeated(Repeat)

// Candidates branch on every observation, so a trail shares its past with the one that it came
// from.
pub type Trail {
  latest: Frozen<Link>?,

  // The repeats among the marks, in order, without those that a later one holds. A time through is
  // found from these, since the marks grow for as long as the follower is unsure.
  turns: Frozen<List<Turn>>? = none,
}

// A repeat that was taken, and the time through that it led to.
data Turn { repeat: Repeat, time: Int }

type Link { mark: Mark, earlier: Frozen<Link>? }

pub fn Trail.new() -> Trail { Trail { latest: none } }

pub fn Trail.add(edit self, mark: Mark) {
  claim @all() == (old self).all() + [mark]

  @latest = Frozen.of(Link { mark, earlier: @latest })
}

// Counts a repeat that's being taken. A script without counts has no need of this.
pub fn Trail.count_turn(edit self, repeat: Repeat, times: Times) {
  var turns = List<Turn>()
  if @turns is some(earlier) {
    turns = earlier.filter(turn => not repeat.holds(turn.repeat))
  }

  turns.push(Turn { repeat, time: repeat.time_after(@time_through(repeat, times)) })
  @turns = Frozen.of(turns)
}

// Which time through a counted passage is in, given the times when the trail began.
pub fn Trail.time_through(self, repeat: Repeat, times: Times) -> Int {
  turns = @turns else return times.of(repeat)
  turn = turns.last_where(turn => turn.repeat.holds(repeat)) else return times.of(repeat)
  if turn.repeat == repeat { turn.time } else { 1 }
}

// The oldest comes first.
pub fn Trail.marks(self) -> List<Mark> {
  claim result == @all()

  var marks = List<Mark>(), rest = @latest
  while rest is some(link) {
    invariant marks_up_to(rest) + marks.reversed() == @all()

    marks.push(link.mark)
    rest = link.earlier
  }

  marks.reverse()
  marks
}

pub spec fn Trail.all(self) -> [Mark] { marks_up_to(@latest) }

spec fn marks_up_to(latest: Frozen<Link>?) -> [Mark] {
  link = latest else return []
  marks_up_to(link.earlier) + [link.mark]
}

pub spec fn Mark.is_performance_of(self, at: Int) -> Bool {
  self is :performed(symbol, _) and symbol == at
}

pub spec fn Mark.is_repeat_around(self, at: Int) -> Bool {
  self is :repeated(repeat) and repeat.from <= at < repeat.to
}

// It shows that the performer has been past the symbol.
pub spec fn Mark.is_beyond(self, at: Int) -> Bool {
  match self {
    :performed(symbol, _) => at < symbol
    :repeated(repeat) => at < repeat.to
  }
}
