// Keeps the passages that a placing has repeated, until something of them is heard. The operator's
// word starts their new pass, but noise mustn't fire their cues again.

import ./candidate { Candidate }
import ./observation { Observation }
import ./script { Repeat }

pub type UnheardPassages { pub readonly all: List<Repeat> = [] }

pub fn UnheardPassages.new() -> UnheardPassages { UnheardPassages {} }

pub fn UnheardPassages.add(edit self, passage: Repeat) { @all.push_unique(passage) }

// A passage is heard once an observation is like a symbol in it that some candidate has come to.
pub fn UnheardPassages.listen<Symbol: Owned>(
  edit self,
  observation: Observation<Symbol>,
  candidates: [Candidate],
) {
  claim @are_left_of(old self, observation)

  if @all.is_empty() { return }

  for candidate in candidates {
    at = candidate.position - 1
    if observation.is_like(at) { @all.retain(passage => not passage.span().has(at)) }
  }
}

// The candidate has come into one of them on wrong symbols.
pub fn UnheardPassages.surround(self, candidate: Candidate) -> Bool {
  not candidate.is_flawless and @all.any(passage => passage.from < candidate.position <= passage.to)
}

// They're the earlier ones, without some that the observation is like a symbol of.
pub spec fn UnheardPassages.are_left_of<Symbol: Owned>(
  self,
  earlier: UnheardPassages,
  observation: Observation<Symbol>,
) -> Bool {
  (every passage in @all { earlier.all.has(passage) })
    and every passage in earlier.all { @all.has(passage) or observation.is_heard_in(passage) }
}
