// What a candidate says has happened that matters to the cues. It's held here until the follower is
// sure of that candidate.

import ./route
import ./script { Layout, Repeat }
import ./span { Span }
import ./times { Times, time_once_taken }

pub type Mark =
  | performed(Size, Duration)  // A symbol that has a cue, and when it was observed.
  | repeated(Repeat)

// Candidates branch on every observation, so a trail shares its past with the one that it came
// from.
pub type Trail {
  latest: Frozen<Link>?,

  // The repeats among the marks, in order, without those that a later one holds. A time through is
  // found from these, since the marks grow for as long as the follower is unsure.
  counted: Frozen<List<Turn>>? = none,
}

// A repeat that was taken, and the time through that it led to.
data Turn { repeat: Repeat, time: Int }

type Link {
  mark: Mark,
  earlier: Frozen<Link>?,

  // Whether it was kept when the trail was settled.
  is_settled: Bool,

  // The furthest end of a repeat among the marks so far.
  repeated_to: Int,
}

pub fn Trail.new() -> Trail { Trail { latest: none } }

// The trail once the symbol has been performed, which may be by taking a repeat.
pub fn Trail.through(
  take self,
  repeat: Repeat?,
  symbol: Size,
  layout: Layout,
  times: Times,
  now: Duration,
) -> Trail {
  claim result.all() == (old self).all() + marks_of(repeat, symbol, layout, now)
  claim if (old self).keeps_count(layout.repeats, times)
      and (old self).may_take(repeat, layout, times) {
    result.keeps_count(layout.repeats, times)
  }

  var longer = self
  if repeat is some(taken) { longer = longer.after_turn(taken, layout, times) }
  if layout.has_cue(symbol) { longer.add(:performed(symbol, now)) }
  longer
}

pub fn Trail.after_turn(take self, repeat: Repeat, layout: Layout, times: Times) -> Trail {
  claim result.all() == (old self).all() + [:repeated(repeat)]
  claim if (old self).keeps_count(layout.repeats, times)
      and (old self).may_take(repeat, layout, times) {
    result.keeps_count(layout.repeats, times)
  }

  var longer = self
  longer.add(:repeated(repeat))
  if layout.has_counts() { longer.count_turn(repeat, times) }
  longer
}

fn Trail.add(edit self, mark: Mark, is_settled: Bool = false) {
  claim @all() == (old self).all() + [mark] and @counted == old @counted

  repeated_to = max(@repeated_to(), if mark is :repeated(repeat) { repeat.to } else { 0 })
  @latest = Frozen.of(Link { mark, earlier: @latest, is_settled, repeated_to })
}

pub fn Trail.has_repeat(self) -> Bool { @marks().any(mark => mark is :repeated(_)) }

// The furthest end of a repeat that it has taken, or 0 if there's none.
pub fn Trail.repeated_to(self) -> Int { @latest?.repeated_to else 0 }

// Forgets the symbols that were performed since the trail was last settled, apart from any in these
// parts of the script or at the symbol that's spared. Its repeats stay.
pub fn Trail.settle(edit self, parts: [Span], spared: Int?) {
  claim @is_settled_from(old self)

  var kept = List<Mark>(), rest = @latest.take()
  while rest is some(link) and not link.is_settled {
    invariant repeats_in(marks_up_to(rest)) + repeats_in(kept.reversed())
      == repeats_in((old self).all())
    invariant every mark in marks_up_to(rest) { (old self).all().has(mark) }
    invariant every mark in kept { (old self).all().has(mark) }

    is_forgotten = link.mark is :performed(symbol, _)
      and spared != symbol
      and not parts.any(part => part.has(symbol))
    if not is_forgotten { kept.push(link.mark) }
    rest = link.earlier
  }

  @latest = rest
  spec earlier = @all()
  kept.reverse()
  for index, mark in kept {
    invariant @all() == earlier + kept[..index] and @counted == old @counted

    @add(mark, is_settled: true)
  }

  prove repeats_in(@all()) == repeats_in((old self).all())
  proof same_repeats_count_alike(@all(), (old self).all())
}

// Counts a repeat that's being taken. A script without counts has no need of this.
fn Trail.count_turn(edit self, repeat: Repeat, times: Times) {
  claim @all() == (old self).all()
  claim every passage: Repeat {
    @time_through(passage, times)
      == time_once_taken(repeat, passage, (old self).time_through(passage, times))
  }

  var counted = List<Turn>()
  if @counted is some(earlier) {
    counted = earlier.filter(turn => not repeat.holds(turn.repeat))
  }

  counted.push(Turn { repeat, time: repeat.time_after(@time_through(repeat, times)) })
  @counted = Frozen.of(counted)
}

// Which time through a counted passage is in, given the times when the trail began.
pub fn Trail.time_through(self, repeat: Repeat, times: Times) -> Int {
  counted = @counted else return times.of(repeat)
  turn = counted.last_where(turn => turn.repeat.holds(repeat)) else return times.of(repeat)
  if turn.repeat == repeat { turn.time } else { 1 }
}

// The symbol that comes after a position in its times through, if no repeat is taken there.
pub fn Trail.symbol_after(self, position: Size, layout: Layout, times: Times) -> Size {
  route.symbol_after(position, layout, passage => @time_through(passage, times))
}

// All that its times through depend on, counted from a position so that twins agree.
pub fn Trail.counted_from(self, position: Int) -> List<(i128, i128, Int)> {
  counted = @counted else return []
  here = i128(position)
  counted.map(turn => (turn.repeat.from - here, turn.repeat.to - here, turn.time))
}

// The oldest comes first.
pub fn Trail.marks(self) -> List<Mark> {
  claim result == @all()

  var marks = List<Mark>(), rest = @latest
  while rest is some(link) {
    invariant marks_up_to(rest) + marks.reversed() == @all()

    marks.push(link.mark)
    rest = link.earlier
  }

  marks.reverse()
  marks
}

// Leaves out the symbols that were performed in any of the passages.
pub fn without_symbols_in(take marks: List<Mark>, passages: [Repeat]) -> List<Mark> {
  claim if passages.is_empty() { result == old marks }
  claim every mark: Mark {
    result.has(mark) == ((old marks).has(mark) and not mark.is_performance_in(passages))
  }

  claim every mark in result { (old marks).has(mark) }
  claim every times: Times {
    if are_permitted(old marks, times) { are_permitted(result, times) }
  } by {
    same_repeats_count_alike(old marks, result)
  }

  if passages.is_empty() { return marks }
  marks.filter(mark => not mark.is_performance_in(passages))
}

fn Mark.is_performance_in(self, passages: [Repeat]) -> Bool {
  self is :performed(symbol, _) and passages.any(passage => passage.from <= symbol < passage.to)
}

pub spec fn Trail.all(self) -> [Mark] { marks_up_to(@latest) }

spec fn marks_up_to(latest: Frozen<Link>?) -> [Mark] {
  link = latest else return []
  marks_up_to(link.earlier) + [link.mark]
}

// It takes no repeat whose count is used up, and knows its time through each counted passage.
pub spec fn Trail.keeps_count(self, repeats: [Repeat], times: Times) -> Bool {
  opaque

  are_permitted(@all(), times) and every passage in repeats {
    if passage.count is not none {
      @time_through(passage, times) == time_after(@all(), passage, times)
    }
  }
}

// What a step to the symbol adds to a trail.
pub spec fn marks_of(repeat: Repeat?, symbol: Size, layout: Layout, now: Duration) -> [Mark] {
  turn: [Mark] = if repeat is some(taken) { [:repeated(taken)] } else { [] }
  if layout.has_cue(symbol) { turn + [:performed(symbol, now)] } else { turn }
}

// There's no repeat, or it's one of the script's and its count isn't used up.
pub spec fn Trail.may_take(self, repeat: Repeat?, layout: Layout, times: Times) -> Bool {
  if repeat is some(taken) {
    layout.repeats.has(taken)
      and if taken.count is some(count) { @time_through(taken, times) < count }
  }
}

// It has no mark that the other hasn't, and has taken just the same repeats.
pub spec fn Trail.is_settled_from(self, other: Trail) -> Bool {
  (every mark in @all() { other.all().has(mark) })
    and (every repeat: Repeat {
      @all().count(mark => mark == :repeated(repeat))
        == other.all().count(mark => mark == :repeated(repeat))
    })
    and every layout: Layout {
      every times: Times {
        if other.keeps_count(layout.repeats, times) { @keeps_count(layout.repeats, times) }
      }
    }
}

spec fn repeats_in(marks: [Mark]) -> [Mark] { marks.filter(mark => mark is :repeated(_)) }

// Each repeat among the marks has no count, or is taken before its last time through.
pub spec fn are_permitted(marks: [Mark], times: Times) -> Bool {
  last = marks.last() else return true
  earlier = marks[..marks.size - 1]
  are_permitted(earlier, times)
    and if last is :repeated(taken) and taken.count is some(count) {
      time_after(earlier, taken, times) < count
    }
}

// A passage's time through after the marks. Every repeat of it counts, even if it's one too many.
pub spec fn time_after(marks: [Mark], passage: Repeat, times: Times) -> Int {
  last = marks.last() else return times.of(passage)
  time = time_after(marks[..marks.size - 1], passage, times)
  :repeated(taken) = last else return time
  if taken == passage { time + 1 } else if taken.holds(passage) { 1 } else { time }
}

// If no other repeat around a symbol is taken, each of its passes is a time through this one.
pub proof fn passes_are_times(marks: [Mark], only: Repeat, at: Int, times: Times) {
  claim if only.from <= at < only.to and every mark in marks {
    if mark.is_repeat_around(at) { mark == :repeated(only) }
  } {
    time_after(marks, only, times)
      == times.of(only) + marks.count(mark => mark.is_repeat_around(at))
  }
}

proof fn same_repeats_count_alike(marks: [Mark], others: [Mark]) {
  require repeats_in(marks) == repeats_in(others)

  claim every repeat: Repeat {
    marks.count(mark => mark == :repeated(repeat))
      == others.count(mark => mark == :repeated(repeat))
  }

  claim every times: Times {
    are_permitted(marks, times) == are_permitted(others, times) and every passage: Repeat {
      time_after(marks, passage, times) == time_after(others, passage, times)
    }
  }

  symbols_are_no_matter(marks)
  symbols_are_no_matter(others)
}

proof fn symbols_are_no_matter(marks: [Mark]) {
  claim every repeat: Repeat {
    repeats_in(marks).count(mark => mark == :repeated(repeat))
      == marks.count(mark => mark == :repeated(repeat))
  }

  claim every times: Times {
    every passage: Repeat {
      time_after(repeats_in(marks), passage, times) == time_after(marks, passage, times)
    }
  }

  claim every times: Times {
    are_permitted(repeats_in(marks), times) == are_permitted(marks, times)
  }

  if not marks.is_empty() { symbols_are_no_matter(marks[..marks.size - 1]) }
}

pub spec fn Mark.is_performance_of(self, at: Int) -> Bool {
  self is :performed(symbol, _) and symbol == at
}

pub spec fn Mark.is_repeat_around(self, at: Int) -> Bool {
  self is :repeated(repeat) and repeat.from <= at < repeat.to
}

// It shows that the performer has been past the symbol.
pub spec fn Mark.is_beyond(self, at: Int) -> Bool {
  match self {
    :performed(symbol, _) => at < symbol
    :repeated(repeat) => at < repeat.to
  }
}
