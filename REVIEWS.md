# Reviews

## 2027-01-09, of 4b3a052
One bug was found. Unless it says otherwise, the script is the letters `a` to `t`, performed one a
second with `follow.exact`, and `x` and `y` are noise.

### Bug: with a high `confidence_needed`, one mistake stops every cue for the rest of the show
- **Input.** The cues are on `b`, `f`, `k` and `t`, and `confidence_needed` is 0.999. Perform
  `abxdefghijklmnopqrst`.
- **The right answer.** The follower is `following` again within a few symbols, and `f`, `k` and `t`
  fire. NOTES.md's rule 5 says that it finds the performer again after a mistake. `Follower(…)`
  accepts anything above 0.5 and below 1, and README.md told users to raise it if a wrong cue is
  costly. No other place in the script fits these symbols.
- **What it did.** `b` fires. From `x` to the end it's `torn`, with a confidence that stops at
  0.9971, and has no reports and no next cue. `end_performance()` then skips `f`, `k` and `t`. In a
  script of 5,000 different symbols with only the third one wrong, it was still torn after the last,
  and 1 cue of 100 had fired. A faithful trial run gives no warning, since its confidence is 1.
- **Where else it shows.** 0.998 does the same, and so does one likeness of 0.99 in place of the
  `x`. At 0.997, with timing that varies by about a tenth, a third of the updates were torn. At
  0.99, a performance of 1,000 symbols whose likeness was always 0.7 was torn on every one.

### For the owner to decide
Each of these follows the ticket or NOTES.md, but could spoil a show. The song is the ticket's: `c`
to `j` has a count of 2 and a first ending from `h`. Its cues are on `c`, on `f` for time 2 only, on
`i` and on `k`.

1. **A mistyped placing can't be taken back.** Perform `abcd`, place at 14 by mistake, and at once
   place at 4, where the performer is. That takes the repeat. Then in `efghijcdefgk`, `f`'s cue
   fires in the first time through and not in the second, `i`'s never fires, the follower is lost at
   the real repeat, and `c` fires 3 s late. Without the second placing, the same cues go wrong.
2. **"From the top" isn't followed as from the start.** Perform the song through, and place at 0.
   When it's performed in full again, the follower is lost at the repeat, and no cue fires. The
   ticket says "whatever was observed before", but also that placing is a jump, which resets
   nothing.
3. **A correct placing can lose a repeat.** Perform `abcdefghi` or `abcdefghix`, so that only `j` is
   missed, and place at `c`. The passage isn't finished, so in `cdefgk` neither `c` nor `f` fires.
   Without the placing, `abcdefghicdefgk` fires both. And after `abcdefghijxyxy`, an operator has no
   one call that says "at `g`, the second time", since `g` is in the second half.
4. **One wrong symbol after a placing can lose a repeat.** Place a new follower at `j`, and perform
   `xcdefgkl`. It's taken for the first time through, so `f`'s cue is skipped. With `j` in place of
   the `x`, it fires. This is the open question in NOTES.md.

### What else was tried
These went through a caller that isn't committed, and found nothing more.
- 60,000 faithful performances from a placing, against a separate model of the road map. They had
  nested counts, first endings, cues for one time, zero lengths and as few as one different symbol.
  Every position, fired cue and wait agreed.
- Over 60,000 performances with one slip or aside at a turn, a placing or elsewhere. The cues were
  right in over 99%. The smallest failures of each kind were like 4 above, or had two fair readings.
- 60,000 noisy pairs that differ by a first placing at 0, a doubled placing, a longer gap after one,
  or an `end_performance()` partway. None changed a later answer that it shouldn't.
- 30,000 verses that occur twice, entered after placings and an aside, with slips. No cue fired.
- Recovery after a wrong placing, at a fifth to four times the written lengths and with partial
  likeness. It's slow where a likeness of just a half meets a new tempo: 43 symbols in one trial.
- Scripts of 100,000 symbols or more: with a cue on each, with 1,000 counted passages, run again
  after a placing at 0, placed 5,000 times, all alike, and torn for 100,000 observations. Each whole
  run took under 7 s.
