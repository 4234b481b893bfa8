# Notes

## Open questions about the spec
- **A faithful performance can itself be ambiguous.** If a passage that may be repeated is followed
  by the same symbols that it starts with, nobody can tell yet whether the repeat was taken. Here
  "no cue fires while torn" wins over "followed exactly": the cues wait, and fire once it's clear.
- **What is a pass?** Here only a permitted repeat starts a new one, and only for the cues inside
  it. A performer who goes back anywhere else is followed, but no cue fires for a second time.
- **May a skipped cue still fire?** Here it may, once, if the performer goes back for it.

## Rules that must always hold
1. No cue fires twice in one pass.
2. A cue that the performer jumped over is reported as skipped. It doesn't fire, and it's never
   passed in silence.
3. No cue fires while the follower is lost, or torn between identical passages.
4. A faithful performance from the start is followed exactly, whatever its timing.
5. After a mistake, a pause, a skip or a repeat, the follower finds the performer again.
