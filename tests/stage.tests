// Helpers for performing scripts in which each letter is a symbol.

import follow { Follower, Script, Update }

pub const alphabet = "abcdefghijklmnopqrstuvwxyz"

pub type Stage { pub follower: Follower<Char>, pub now: Duration = 0s }

pub fn Stage.new(letters: Str, lengths: [Duration] = []) -> Stage {
  Stage { follower: Follower(Script<Char> { symbols: letters.char_list(), lengths }, follow.exact) }
}

// Performs each letter a gap after the one before it.
pub fn Stage.perform(edit self, letters: Str, gap: Duration = 1s) -> List<Update> {
  var updates = List<Update>()
  for letter in letters.chars {
    @now += gap
    updates.push(@follower.observe(letter, @now))
  }

  updates
}

// Performs the letters, and returns the update for the last one.
pub fn Stage.after(edit self, letters: Str, gap: Duration = 1s) -> Update {
  @perform(letters, gap).last() else panic("there are no letters to perform")
}
