# Reviews

## 2027-01-09, of 4b3a052
One bug was found. Unless it says otherwise, the script is the letters `a` to `t`, performed one a
second with `follow.exact`, and `x` and `y` are noise.

### Bug: with a high `confidence_needed`, one mistake stops every cue for the rest of the show
- **Input.** The cues are on `b`, `f`, `k` and `t`, and `confidence_needed` is 0.999. Perform
  `abxdefghijklmnopqrst`.
- **The right answer.** The follower is `following` again within a few symbols, and `f`, `k` and `t`
  fire. NOTES.md's rule 5 says that it finds the performer again after a mistake. `Follower(…)`
  accepts anything above 0.5 and below 1, and README.md told users to raise it if a wrong cue is
  costly. No other place in the script fits these symbols.
- **What it did.** `b` fires. From `x` to the end it's `torn`, with a confidence that stops at
  0.9971, and has no reports and no next cue. `end_performance()` then skips `f`, `k` and `t`. In a
  script of 5,000 different symbols with only the third one wrong, it was still torn after the last,
  and 1 cue of 100 had fired. A faithful trial run gives no warning, since its confidence is 1.
- **Where else it shows.** 0.998 does the same, and so does one likeness of 0.99 in place of the
  `x`. At 0.997, with timing that varies by about a tenth, a third of the updates were torn. At
  0.99, a performance of 1,000 symbols whose likeness was always 0.7 was torn on every one.

### For the owner to decide
Each of these follows the ticket or NOTES.md, but could spoil a show. The song is the ticket's: `c`
to `j` has a count of 2 and a first ending from `h`. Its cues are on `c`, on `f` for time 2 only, on
`i` and on `k`.

1. **A mistyped placing can't be taken back.** Perform `abcd`, place at 14 by mistake, and at once
   place at 4, where the performer is. That takes the repeat. Then in `efghijcdefgk`, `f`'s cue
   fires in the first time through and not in the second, `i`'s never fires, the follower is lost at
   the real repeat, and `c` fires 3 s late. Without the second placing, the same cues go wrong.
2. **"From the top" isn't followed as from the start.** Perform the song through, and place at 0.
   When it's performed in full again, the follower is lost at the repeat, and no cue fires. The
   ticket says "whatever was observed before", but also that placing is a jump, which resets
   nothing.
3. **A correct placing can lose a repeat.** Perform `abcdefghi` or `abcdefghix`, so that only `j` is
   missed, and place at `c`. The passage isn't finished, so in `cdefgk` neither `c` nor `f` fires.
   Without the placing, `abcdefghicdefgk` fires both. And after `abcdefghijxyxy`, an operator has no
   one call that says "at `g`, the second time", since `g` is in the second half.
4. **One wrong symbol after a placing can lose a repeat.** Place a new follower at `j`, and perform
   `xcdefgkl`. It's taken for the first time through, so `f`'s cue is skipped. With `j` in place of
   the `x`, it fires. This is the open question in NOTES.md.

### What else was tried
These went through a caller that isn't committed, and found nothing more.
- 60,000 faithful performances from a placing, against a separate model of the road map. They had
  nested counts, first endings, cues for one time, zero lengths and as few as one different symbol.
  Every position, fired cue and wait agreed.
- Over 60,000 performances with one slip or aside at a turn, a placing or elsewhere. The cues were
  right in over 99%. The smallest failures of each kind were like 4 above, or had two fair readings.
- 60,000 noisy pairs that differ by a first placing at 0, a doubled placing, a longer gap after one,
  or an `end_performance()` partway. None changed a later answer that it shouldn't.
- 30,000 verses that occur twice, entered after placings and an aside, with slips. No cue fired.
- Recovery after a wrong placing, at a fifth to four times the written lengths and with partial
  likeness. It's slow where a likeness of just a half meets a new tempo: 43 symbols in one trial.
- Scripts of 100,000 symbols or more: with a cue on each, with 1,000 counted passages, run again
  after a placing at 0, placed 5,000 times, all alike, and torn for 100,000 observations. Each whole
  run took under 7 s.

## 2027-01-09, of cd72ddc
A second review of the same code, which looked where the first didn't. Three bugs were found, all at
the default `confidence_needed`. The one above is still open. Symbols are performed one a second
with `follow.exact`, and `x` and `y` are noise.

### Bug 1: four misheard symbols lose a repeat that was being held, and its cues pass in silence
- **Input.** A chorus may be repeated, and is then written once more with another ending. The script
  is `abcdefghijklmnop` `abcdefghijklmUVWYZ`, with `Repeat { from: 0, to: 16 }` and cues at 1 (`b`)
  and 14 (`o`). Perform `abcdefghijklmnop` `abcdefxxxxklmnop` `abcdefghijklmUVWYZ`, and end the
  performance.
- **The right answer.** The second time through is pass 2. `o` fires in it, and `b` fires late or is
  skipped. The follower was sure that the passage was finished, and heard 12 of its 16 symbols
  again, from the first. README.md says that a jump back "lands on the first symbol that's heard
  there". NOTES.md says that the repeat still counts if it starts with symbols that also came next,
  and rule 2 says that no cue is passed in silence.
- **What it did.** It's `following` at the right place for the second `nop`, but starts no pass.
  Neither cue has any report after pass 1, even from `end_performance()`. Both fire in pass 2 if
  only three symbols are misheard, or if the script goes straight from `p` to `UVWYZ`.

### Bug 2: where many repeats end together, one mistake stops the cues for the rest of the show
- **Input.** For rehearsals, a performer may go back from any bar to any earlier one. So the script
  is 32 different bars, with a `Repeat { from, to }` for every `from < to`, which is 528 of them.
  The cues are at 10, 20 and 30. Perform it straight through, with only the third bar wrong.
- **The right answer.** It's `following` from the fourth bar on, and all three cues fire, by rule 5.
  No repeat was taken, and no other place fits. They all fire if the repeats are left out, or if
  there's no mistake.
- **What it did.** Each right bar lowers the confidence. From the 19th to the end it's `torn`, and
  ends at 0.83. The cues at 20 and 30 never fire. It's also torn from the 18th bar with no mistake,
  if each likeness is 0.99. This needs an unusual script, with about 18 repeats that end at each
  place, but lowering the highest `confidence_needed` that's accepted wouldn't mend it.

### Bug 3: in a long script, a jump out of a first ending fires cues that were jumped over
- **Input.** The script is `a` to `t` and then 480 other symbols, all different. It has
  `Repeat { from: 2, to: 12, count: 2, first_ending: 6 }`, and cues on `g`, `h`, `m`, `n` and `p`.
  Perform `abcdefgh`, and jump ahead to `opqrst`.
- **The right answer.** `m` and `n` are skipped, by rule 2. Neither was performed, and nothing was
  misheard. NOTES.md's exception is only for symbols after a passage's end that are taken for its
  opening.
- **What it did.** `g` and `h` fire on time, with a confidence of 1. Then at `r`, `m` and `n` fire
  too, 5 s and 4 s late, as if they had been that same `g` and `h`. They're rightly skipped in a
  script of 400 symbols, and fire in one of 450.

### For the owner to decide
Both of these follow NOTES.md, but could spoil a show. The script is `a` to `t`, and the song and
its cues are as in the first review.

1. **Applause over a passage's last symbol loses its whole repeat.** Perform the song as
   `abcdefghi` `xyxyxy` `cdefgklmn`. The second time through is followed, but `c` has no report, and
   `f`'s cue for time 2 is skipped. With the `j` heard before the noise, both fire. Four misheard
   symbols across the turn, as in `abcdefghixyxyfgklmn`, lose it too. Without a count, nothing at
   all is reported for the lost pass.
2. **Words that arrive in batches give a wrong pace and countdown,** as they may from a speech
   recognizer. With a cue on `t`, give `abc` at 0 s, `def` at 3 s and `ghi` at 6 s. That's the
   written speed, but the pace is 0.33 and the wait is 33 s, where about 11 s is right. If a batch's
   words are stamped 1 ms apart, the pace is 1,000 and the wait is 11 ms. The cues still fire.
   README.md doesn't warn that each symbol needs its own true time.

### What else was tried
These went through a caller that isn't committed, and found nothing more.
- 14,000 tunes whose phrases recur, with repeats and endings, each with one slip or aside. Eleven
  gained a pass or lost one, and the smallest of those were in phrases that sound alike.
- 20,000 nested counted road maps of two to seven different symbols, performed faithfully after one
  early mistake, with uneven timing, a pause or a new tempo. Every cue fired, in the right order.
- 12,000 single jumps, each in a short script and in the same one with 20,000 symbols added. About
  4% fired different cues. Apart from bug 3, the smallest of those had two fair readings.
- 10,000 noisy performances with placings. Moving the clock by decades either way, leaving out other
  cues and shuffling the lists of cues and repeats never changed which cues fired.
- 3,000 words of English with up to 15% misheard, with the exact likeness and the demo's. It was
  never sure of a far place. Asides of 100 words from another text fired a cue in 5% of trials with
  the exact likeness, and 10% with the demo's.
- A vamp that leaves it torn for a million observations, which took 5 s. 25,000 counted passages
  with a cue on every symbol took 3 s to set up and 0.3 ms an observation. With just one cue, at the
  end, a run of 200,000 observations was stopped after two minutes.
