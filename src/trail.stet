// What a candidate says has happened that matters to the cues. It's held here until the follower is
// sure of that candidate.

import ./script { Repeat }

pub type Mark =
  | performed(Size, Duration)  // A symbol that has a cue, and when it was observed.
  | repeated(Repeat)

// Candidates branch on every observation, so a trail shares its past with the one that it came
// from.
pub type Trail { latest: Frozen<Link>? }

type Link { mark: Mark, earlier: Frozen<Link>? }

pub fn Trail.new() -> Trail { Trail { latest: none } }

pub fn Trail.add(edit self, mark: Mark) {
  claim @all() == (old self).all() + [mark]

  @latest = Frozen.of(Link { mark, earlier: @latest })
}

// The oldest comes first.
pub fn Trail.marks(self) -> List<Mark> {
  claim result == @all()

  var marks = List<Mark>(), rest = @latest
  while rest is some(link) {
    invariant marks_up_to(rest) + marks.reversed() == @all()

    marks.push(link.mark)
    rest = link.earlier
  }

  marks.reverse()
  marks
}

pub spec fn Trail.all(self) -> [Mark] { marks_up_to(@latest) }

spec fn marks_up_to(latest: Frozen<Link>?) -> [Mark] {
  link = latest else return []
  marks_up_to(link.earlier) + [link.mark]
}

pub spec fn Mark.is_performance_of(self, at: Int) -> Bool {
  self is :performed(symbol, _) and symbol == at
}

pub spec fn Mark.is_repeat_around(self, at: Int) -> Bool {
  self is :repeated(repeat) and repeat.from <= at < repeat.to
}

// It shows that the performer has been past the symbol.
pub spec fn Mark.is_beyond(self, at: Int) -> Bool {
  match self {
    :performed(symbol, _) => at < symbol
    :repeated(repeat) => at < repeat.to
  }
}
