# Notes

## Open questions about the spec
- **Is noise in the middle of a very short passage a turn?** With `cd` repeatable, `cxyd` can be one
  time through with two coughs, or two that each have a symbol right. Here it's two, as it was.
- **Is a jump back to a passage that was all wrong a repeat?** Here it is, if something after the
  passage had been heard, just as it is when the passage was jumped over. So its cues fire again.
- **Does a passage stay finished?** Here it's only finished while the last place that the follower
  was sure of is at or past its end, as it always was for a jump to its first symbol. So a performer
  who is found in its second half, and then jumps on back to its first, starts no pass.
- **May the choice between two faithful ways to one place change?** It's arbitrary, but here it
  stays just as it was. If it may, `keeps_void` in src/search.stet can go.

## Rules that must always hold
1. No cue fires twice in one pass.
2. A cue that the performer jumped over is reported as skipped. It doesn't fire, and it's never
   passed in silence.
3. No cue fires while the follower is lost, or torn between identical passages.
4. A faithful performance from the start is followed exactly, whatever its timing. Rule 3 comes
   first where a repeat sounds like going on: the cues wait, and fire once it's clear.
5. After a mistake, a pause, a skip or a repeat, the follower finds the performer again.
6. The package never panics, since that would stop a live show.
7. A cue never fires again unless some of its passage was heard again.
8. Once the performance has been ended, every cue has been reported in its current pass.

## Other rules
- A slip is up to three wrong or extra symbols in a row, one or two left out, or going back by up
  to three. Anything more is an aside or a jump.
- After an aside, only the very place where the script was left is favored. Anywhere else that
  occurs twice leaves the follower torn, and the nearer is given as its best guess.
- A performer who may have made no mistake at all is taken to have made none, whatever their timing.
- A cue whose symbol came out wrong fires. One whose symbol was left out, or not observed, is
  skipped.
- A wrong symbol that runs into an aside is part of it, so its cue is skipped.
- A skipped cue may still fire once in its pass, if the performer goes back for it.
- Only a permitted repeat starts a new pass, and only for the cues inside it. A performer who goes
  back anywhere else is followed, but no cue fires for a second time.
- A held cue never fires if the performer jumps away before it's clear where they were.
- A repeat counts if the turn is made within a slip of its place. So up to three symbols after a
  passage's end may be taken for its opening, misheard, if the performer then goes on from just
  after that opening. The cues there fire, even if the jump would have been into the second half.
- After an aside, going back by any distance is a jump. So it can be a repeat, however short it is.
- A turn needs a right symbol in the time through before it, and one in the time after. The follower
  is torn while its best guess is a turn that has had only wrong ones since.
- If a jump back starts with symbols that also came next, they're taken to have been performed
  there. The repeat still counts, and its cues on those symbols are skipped.
- Going back over no more than half of a passage is a slip, and isn't a turn with symbols left out.
- If two ways of taking repeats lead through the same symbols to the same place, one is chosen, and
  its cues fire.
- A performance that starts in the middle skips the cues before that place. Cues beyond the last
  place where the follower was sure are only reported when the performance is ended.
- The pace comes from the last 12 steps, leaving out any that's over three times slower or faster
  than their median. A step to a wrong symbol, past a missing one or backward doesn't count, and nor
  does one that's written or observed to take no time, or one that the follower is torn over. It's 1
  until there has been a step.
- Once the follower has been unsure for four observations in a row, a step that's off the pace
  counts for less, so that a performer who has changed their tempo is found.
- Passages with the same symbols and different lengths aren't identical, so timing may settle them.
- The next cue assumes that no more repeats are taken, and there's none while torn or lost.
- Observations may share a time. A likeness outside 0 to 1 is the caller's bug, and panics in
  their function.
