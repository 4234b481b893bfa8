# Notes

## Rules that must always hold
1. No cue fires twice in one pass.
2. A cue that the performer jumped over is reported as skipped. It doesn't fire, and it's never
   passed in silence. That's in the times through that it's for.
3. No cue fires while the follower is lost, or torn between identical passages.
4. A faithful performance from the start is followed exactly, whatever its timing. So is one from
   a symbol where the follower has been placed, whatever was observed before. Rule 3 comes first
   where a repeat sounds like going on: the cues wait, and fire once it's clear. A faithful
   performer takes every counted repeat in full, inner ones first, and leaves out a first ending the
   last time.
5. After a mistake, a pause, a skip, a repeat or a wrong placing, the follower finds the performer
   again.
6. The package never panics, since that would stop a live show.
7. A cue never fires again unless some of its passage was heard again.
8. Once the performance has been ended, every cue has been reported in its current pass, unless its
   time is past or it's in a first ending on the last time.
9. A cue fires only in a time through that it's for, and no repeat is counted more often than
   written.
10. If every repeat has a count, a faithful performance gets the same cues, at the same moments and
    with the same waits, as the script written out in full.
11. Placing never fires a cue itself, and placing twice at one symbol is the same as placing once.
12. A placing that takes no repeat, and is corrected before the next observation, doesn't change
    which cues fire afterward.
13. A symbol that was heard as written, and followed for sure, never fires another symbol's cue
    later, unless it's one of the three after a passage's end and is taken for one of its first
    three.

## Other rules
- A slip is up to three wrong or extra symbols in a row, one or two left out, or going back by up
  to three. Anything more is an aside or a jump. A first ending that's left out on its last time
  doesn't count toward those distances.
- Leaving a passage early is a slip too, and so is going into a first ending on the last time. The
  symbol after it may be wrong as well. It isn't favored as a way back from an aside. Leaving two
  passages early at one place is one slip.
- After an aside, only the very place where the script was left is favored. Anywhere else that
  occurs twice leaves the follower torn, and the nearer is given as its best guess.
- A performer who may have made no mistake at all is taken to have made none, whatever their timing.
- A cue whose symbol came out wrong fires. One whose symbol was left out, or not observed, is
  skipped.
- A wrong symbol that runs into an aside is part of it, so its cue is skipped.
- A skipped cue may still fire once in its pass, if the performer goes back for it.
- Only a permitted repeat starts a new pass, and only for the cues inside it. A performer who goes
  back anywhere else is followed, but no cue fires for a second time.
- Once the follower is sure, the observations so far fire no more cues, even the ones that it took
  for noise. Rule 13 has one exception, and the other is that the last of them may still fire the
  cue of a symbol that it's more like.
- A held cue never fires if the performer jumps away before it's clear where they were, unless they
  are found further on in a repeat that was being held. Then its held cues fire late, and the others
  before that place are skipped. That's so even if the follower was never lost on the way. If it was
  torn between several places in the passage, the nearest before that place counts.
- A passage is only finished while the place that jumps are measured from is at or past its end, or
  just before a first ending that's to be left out and runs to that end. So a performer who is found
  in its second half, and then jumps on back to its first, starts no pass.
- A performer just before a first ending is only near the end of a repeat around it if that ending
  is to be left out. Otherwise going straight back to the outer repeat's start takes it, as leaving
  the inner passage early, but going there after an aside or by a placing doesn't. An ending that's
  to be left out doesn't count in "more than half of the passage" either.
- If several passages start at the symbol that's gone back to, the one whose end the performer is
  at or least short of is repeated, ahead of any that ended earlier.
- A jump back to a passage that was all wrong, or was jumped over, is a repeat if something after
  the passage had been heard.
- A passage's first half is measured with its first ending. One whose count is used up is ignored
  in a jump back, which may then be a repeat of a passage around it.
- Going back to before a counted passage doesn't start its count afresh, unless it's a repeat around
  it. The performer comes to it again in the time through that they left it in.
- A repeat counts if the turn is made within a slip of its place. So up to three symbols after a
  passage's end may be taken for its opening, misheard, if the performer then goes on from just
  after that opening. The cues there fire, even if the jump would have been into the second half.
- A performer who was last heard three or more symbols short of a passage's end, and is then heard
  out of place at the symbol just before it, isn't taking its repeat, even with noise on either side
  of that symbol. It may still be a wrong symbol if they go on where they were, or be a slip at the
  turn of a shorter passage that starts at the same place.
- After an aside, going back by any distance is a jump. So it can be a repeat, however short it is.
- A turn needs a right symbol in the time through before it, and one in the time after. The follower
  is torn while its best guess is a turn that has had only wrong ones since. So with `cd`
  repeatable, `cxyd` is two times through. A counted time that's wholly misheard goes uncounted too.
- If a jump back starts with symbols that also came next, they're taken to have been performed
  there. The repeat still counts, and its cues on those symbols are skipped.
- Going back over no more than half of a passage is a slip, and isn't a turn with symbols left out.
- If two ways of taking repeats lead through the same symbols to the same place, one is chosen, and
  its cues fire. Until the first mistake, they also have to agree on the time through each counted
  passage around or ahead of that place, or the follower is torn. After it, the likelier way is
  chosen.
- If an uncounted repeat sounds like a counted one beside or around it, the follower keeps every
  time through that a faithful performer may be in, and is torn. Its memory grows until it's clear.
- A cue that was skipped before its time had begun can't fire in that pass, even if the performer
  goes back for it. One in a first ending on the last time isn't skipped, whatever its own time.
- A performance that starts in the middle skips the cues before that place. Cues beyond the last
  place where the follower was sure are only reported when the performance is ended.
- The pace comes from the last 12 steps, leaving out any that's over three times slower or faster
  than their median. A step to a wrong symbol, past a missing one or backward doesn't count, and nor
  does one that's written or observed to take no time, or one that the follower is torn over. It's 1
  until there has been a step.
- Once the follower has been unsure for four observations in a row, a step that's off the pace
  counts for less, so that a performer who has changed their tempo is found.
- Passages with the same symbols and different lengths aren't identical, so timing may settle them.
- The next cue assumes that the counted repeats ahead are taken in full, and no others. One that was
  left early is behind the performer. There's no next cue while torn or lost.
- Placing forgets the mistakes so far, and any cue or repeat that was being held. It skips the cues
  before its symbol at once, with those whose time was to come in a passage that the symbol is
  beyond.
- A placed performer is past any passage's end, and inside any first ending, that's just before the
  symbol. That holds through extra symbols and asides, and to go another way is a slip or a jump.
- A slip just after a placing is measured from the placing. Only jumps and placings are measured
  from where the performer was last heard. So a performer who is placed at a passage's last symbol,
  and is next heard at its first, takes the repeat. And one who has finished it, is placed just
  before it and is next heard at its first symbol, takes none.
- The operator's word isn't hearing. A placing that takes no repeat neither finishes a passage nor
  undoes its being finished, and nor do wrong symbols after it.
- After a placing that takes a repeat, that passage's cues can't fire until some of it has been
  heard, since rule 7 comes before rule 4. The follower is torn while its best guess is in there on
  wrong symbols.
- Observations may share a time. A likeness outside 0 to 1 is the caller's bug, and panics in
  their function.
