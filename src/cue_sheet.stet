// Keeps track of which cues have been reported, so that none fires twice or is passed in silence.

import ./script { Cue, Repeat }
import ./trail { Mark }

pub data CueReport {
  cue: Cue,

  // The cue's place among the script's cues, from 0, when they're in the order of their symbols.
  number: Int,

  // This is 1 at first, and goes up each time that the performer takes a repeat around the cue.
  pass: Int,
  outcome: Outcome,
}

pub type Outcome =
  // How long ago its symbol was observed. That's 0s unless the follower was unsure.
  | due(Duration)
  | skipped

// A cue that was skipped can still fire, if the performer goes back for it.
type Progress = waiting | skipped | fired

type Entry { cue: Cue, pass: Int = 1, progress: Progress = :waiting }

pub type CueSheet {
  // These are in the order of their symbols.
  entries: List<Entry>,

  // No entry before this one is waiting.
  cursor: Int,
}

pub fn CueSheet.new(cues: [Cue]) -> CueSheet {
  CueSheet { entries: cues.sorted_by(cue => cue.at).map(cue => Entry { cue }), cursor: 0 }
}

// Reports the cues that were performed or jumped over on the way to a position, in that order.
pub fn CueSheet.catch_up(
  edit self,
  marks: [Mark],
  position: Int,
  now: Duration,
) -> List<CueReport> {
  var reports = List<CueReport>()
  for mark in marks {
    match mark {
      :performed(symbol, time) => {
        @skip_before(symbol, edit reports)
        @fire_at(symbol, now - time, edit reports)
      }
      :repeated(repeat) => {
        @skip_before(repeat.to, edit reports)
        @begin_pass(repeat)
      }
    }
  }

  @skip_before(position, edit reports)
  reports
}

// The first cue from a position on that can still fire in its pass.
pub fn CueSheet.next_from(self, position: Int) -> Cue? {
  @entries[@first_from(position)..].first_where(entry => entry.progress is not :fired)?.cue
}

fn CueSheet.skip_before(edit self, position: Int, edit reports: List<CueReport>) {
  while @cursor < @entries.size and @entries[@cursor].cue.at < position {
    if @entries[@cursor].progress is :waiting { reports.push(@report(@cursor, :skipped)) }
    @cursor += 1
  }
}

fn CueSheet.fire_at(edit self, symbol: Int, delay: Duration, edit reports: List<CueReport>) {
  for number in @first_from(symbol)..@first_from(symbol + 1) {
    if @entries[number].progress is not :fired { reports.push(@report(number, :due(delay))) }
  }
}

fn CueSheet.begin_pass(edit self, repeat: Repeat) {
  first = @first_from(repeat.from)
  for number in first..@first_from(repeat.to) {
    @entries[number].pass += 1
    @entries[number].progress = :waiting
  }

  @cursor = min(@cursor, first)
}

fn CueSheet.report(edit self, number: Int, outcome: Outcome) -> CueReport {
  edit entry = @entries[number]
  entry.progress = if outcome is :skipped { :skipped } else { :fired }
  CueReport { cue: entry.cue, number, pass: entry.pass, outcome }
}

// The number of the first cue that's at this position or after it.
fn CueSheet.first_from(self, position: Int) -> Int {
  @entries.partition_point(entry => entry.cue.at < position)
}
