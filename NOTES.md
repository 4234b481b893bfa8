# Notes

## Rules that must always hold
1. No cue fires twice in one pass.
2. A cue that the performer jumped over is reported as skipped. It doesn't fire, and it's never
   passed in silence. That's in the times through that it's for.
3. No cue fires while the follower is lost, or torn between identical passages.
4. A faithful performance from the start is followed exactly, whatever its timing. So is one from
   a symbol where the follower has been placed, whatever was observed before. Rule 3 comes first
   where a repeat sounds like going on: the cues wait, and fire once it's clear. A faithful
   performer takes every counted repeat in full, inner ones first, and leaves out a first ending the
   last time.
5. After a mistake, a pause, a skip, a repeat or a wrong placing, the follower finds the performer
   again. README.md's known limits have a kind of script that breaks this.
6. The package never panics, since that would stop a live show.
7. A cue never fires again unless some of its passage was heard again.
8. Once the performance has been ended, every cue has been reported in its current pass, unless its
   time is past or it's in a first ending on the last time.
9. A cue fires only in a time through that it's for, and no repeat is counted more often than
   written.
10. If every repeat has a count, a faithful performance gets the same cues, at the same moments and
    with the same waits, as the script written out in full.
11. Placing never fires a cue itself, and placing twice at one symbol is the same as placing once.
12. A placing that takes no repeat, and is corrected before the next observation, doesn't change
    which cues fire afterward.
13. A symbol that was heard as written, and followed for sure, never fires another symbol's cue
    later, unless it's one of the three after a passage's end and is taken for one of its first
    three.

## Other rules
README.md has the ones that a user needs first.

### Slips and asides
- A slip is up to three wrong or extra symbols in a row, one or two left out, or going back by up
  to three. Anything more is an aside or a jump, and after an aside so is going back by any
  distance. A first ending that's to be left out doesn't count toward those distances.
- Leaving two passages early at one place is one slip. After leaving early, or going into a first
  ending on the last time, the next symbol may be wrong as well.
- After an aside, only the very place where the script was left is favored, and neither of those
  slips is. Anywhere else that occurs twice leaves the follower torn, and the nearer is given as its
  best guess.
- A performer who may have made no mistake at all is taken to have made none, whatever their timing.

### Which cues fire
- A cue whose symbol came out wrong fires, unless that runs into an aside. One whose symbol was left
  out, or not observed, is skipped. So are those before a performance that starts in the middle.
- Once the follower is sure, the observations so far fire no more cues, even the ones that it took
  for noise. Rule 13 has one exception, and the other is that the last of them may still fire the
  cue of a symbol that it's more like.
- A held cue never fires if the performer jumps away before it's clear where they were, unless they
  are found further on in a repeat that was being held.
- A cue that was skipped before its time had begun can't fire in that pass, even if the performer
  goes back for it. One in a first ending on the last time isn't skipped, whatever its own time.
- Cues beyond the last place where the follower was sure are only reported when the performance is
  ended.

### Turns
- A repeat counts if the turn is made within a slip of its place. So up to three symbols after a
  passage's end may be taken for its opening, misheard, if the performer then goes on from just
  after that opening, and the cues there fire. But going back over no more than half of a passage is
  never a turn with symbols left out.
- A turn needs a right symbol in the time through before it, and one in the time after, even if the
  repeat is counted. So with `cd` repeatable, `cxyd` is two times through. The follower is torn
  while its best guess has had only wrong symbols since a turn, or has come on wrong symbols
  into a passage that a placing repeated and that hasn't been heard since.
- A retake from just before a passage takes no repeat even with noise on either side of that symbol.
  It may still be a wrong symbol if the performer goes on where they were, or be a slip at the turn
  of a shorter passage that starts at the same place.
- If two ways of taking repeats lead through the same symbols to the same place, one is chosen, and
  its cues fire. Until the first mistake, they also have to agree on the time through each counted
  passage around or ahead of that place, or the follower keeps them all and is torn. After it, the
  likelier way is chosen.

### Jumps back
- A passage is only finished while the place that jumps are measured from is at or past its end, or
  just before a first ending that's to be left out and runs to that end. So a performer who is found
  in its second half, and then jumps on back to its first, starts no pass. A passage that was all
  wrong, or was jumped over, is finished once something after it has been heard.
- A passage's first half is measured with its first ending. But in going back to its first symbol
  from short of its end, an ending that's to be left out counts neither toward how far short the
  performer is nor in "more than half of the passage". From just before an inner first ending that's
  still to come, going straight back takes the outer repeat, as leaving early, and going back after
  an aside or by a placing doesn't.
- If several passages start at the symbol that's gone back to, the one whose end the performer is
  at or least short of is repeated, ahead of any that ended earlier. One whose count is used up is
  ignored, so the jump may repeat a passage around it. Going back to before a counted passage
  without taking such a repeat leaves it in the same time through.
- A repeat still counts if it starts out sounding like going on. If the follower was sure of those
  symbols, they're taken to have been performed where they came next, and the repeat's cues on them
  are skipped. If it was torn, the held cues fire late, whether or not it got lost on the way. Of
  several places in the passage that it was torn between, the nearest before the landing counts.

### Placing
- The operator's word isn't hearing. A placing that takes no repeat neither finishes a passage nor
  undoes its being finished, and nor do wrong symbols after it. But a slip just after a placing is
  measured from the placing. So a performer who is placed at a passage's last symbol, and is next
  heard at its first, takes the repeat. One who has finished it, is placed just before it and is
  next heard at its first symbol, takes none.
- A placed performer is past any passage's end, and inside any first ending, that's just before the
  symbol. So the cues whose time was to come in an earlier passage are skipped at once. That holds
  through extra symbols and asides, and to go another way is a slip or a jump.
- Placing forgets the mistakes so far, any doubt about the pace, and any repeat that was being held.
  If it takes a repeat, rule 7 comes before rule 4.

### Timing and likeness
- The pace comes from the last 12 steps, leaving out any that's over three times slower or faster
  than their median. A step to a wrong symbol, past a missing one or backward doesn't count, and nor
  does one that's written or observed to take no time, or one that the follower is torn over. It's 1
  until there has been a step.
- Once the follower has been unsure for four observations in a row, a step that's off the pace
  counts for less, so that a performer who has changed their tempo is found.
- Passages with the same symbols and different lengths aren't identical, so timing may settle them.
- The next cue doesn't wait for a counted repeat that was left early, since that's behind the
  performer.
- Observations may share a time. A likeness outside 0 to 1 is the caller's bug, and panics in
  their function.
