// Keeps track of which cues have been reported, so that none fires twice or is passed in silence.

import ./script { Cue, Layout, Repeat, are_counted_around, is_only_repeat_around, is_within_count }
import ./span { Span }
import ./times { Times, time_once_taken }
import ./trail { Mark, are_permitted, passes_are_times, time_after }

pub data CueReport {
  cue: Cue,

  // The cue's place among the script's cues, from 0, when they're in the order of their symbols.
  number: Int,

  // This is 1 at first, and goes up each time that the performer takes a repeat around the cue.
  pass: Int,
  outcome: Outcome,
}

pub type Outcome =
  // How long ago its symbol was observed. That's 0s unless the follower was unsure.
  | due(Duration)
  | skipped

// A cue that was skipped can still fire, if the performer goes back for it.
type Progress = waiting | skipped | fired

// What the times through make of a cue. They only change with its pass, so this does too.
type Role =
  | called_for
  | early    // Its time is still to come.
  | excused  // Its time is past, or it's in a first ending on the last time.

type Entry {
  cue: Cue,

  // The counted passages that it's in, with the innermost first.
  passages: List<Repeat>,
  pass: Int = 1,
  role: Role,
  progress: Progress = :waiting,
}

fn Entry.new(cue: Cue, layout: Layout) -> Entry {
  claim result.fits(layout.repeats, Times())

  passages = layout.counted_around(cue.at)
  role = role_of(cue, passages, Times())
  Entry { cue, passages, role }
}

fn role_of(cue: Cue, passages: [Repeat], times: Times) -> Role {
  if passages.any(passage => passage.leaves_out(cue.at, times.of(passage))) { return :excused }

  named = cue.time_through else return :called_for
  time = times.of(passages.first() else return :called_for)
  if time < named { :early } else if time == named { :called_for } else { :excused }
}

fn Entry.may_fire(self) -> Bool { @role is :called_for and @progress is not :fired }

// It has yet to be reported in its pass, and has to be.
fn Entry.is_owed(self) -> Bool { @role is not :excused and @progress is :waiting }

// Where a performer has got to, which says which cues they can no longer be expected to come to.
type Whereabouts =
  | at_position(Int)  // They're between two symbols, or at either end of the script.
  | on_symbol(Size)
  | turning(Repeat)  // They're at its end, and on their way back to its start.
  | gone             // The performance is over.

fn Whereabouts.is_past(self, symbol: Int) -> Bool {
  match self {
    :at_position(position) => symbol < position
    :on_symbol(performed) => symbol < performed
    :turning(repeat) => symbol < repeat.to
    :gone => true
  }
}

fn Whereabouts.is_in(self, span: Span) -> Bool {
  match self {
    :at_position(position) => span.from <= position <= span.to
    :on_symbol(performed) => span.has(performed)
    :turning(repeat) => span.from <= repeat.from and repeat.to <= span.to
    :gone => false
  }
}

// Its time is still to come, and the performer hasn't left its passage.
fn Entry.may_yet_come(self, performer: Whereabouts) -> Bool {
  @role is :early and @passages.first() is some(passage) and performer.is_in(passage.span())
}

// An early cue isn't skipped while the performer is in its passage. The cursor goes past it, so
// that the cues after it aren't looked at again and again, and comes back to `first` if they leave
// `within`.
data PutOff { first: Int, within: Span }

fn PutOff.with_one(self, number: Int, passage: Span) -> PutOff {
  PutOff { first: min(@first, number), within: @within.overlap(passage) }
}

pub type CueSheet {
  // These are in the order of their symbols.
  entries: List<Entry>,

  // No entry before this one is owed a report, unless it has been put off.
  cursor: Int,
  put_off: PutOff? = none,

  // The times through that the passes so far have led to.
  pub readonly times: Times,

  // Every report that has been made.
  pub readonly history: ProofOnly<List<CueReport>>,
  pub readonly repeats: ProofOnly<List<Repeat>>,
}
  claim every entry in @entries { entry.fits(@repeats, @times) }
  claim is_in_order(@entries)
  claim every entry in @entries { entry.pass >= 1 }
  claim 0 <= @cursor <= @entries.size
  claim if @put_off is some(put_off) { put_off.first >= 0 }
  claim every number, entry in @entries[..@cursor] {
    if entry.is_owed() { @put_off is some(put_off) and put_off.covers(number, entry) }
  }

  claim agrees(@entries, @history)
  claim has_no_doubles(@history)

pub fn CueSheet.new(cues: [Cue], layout: Layout) -> CueSheet {
  claim result.history.size == 0 and is_permutation(result.cues(), cues)
  claim every number in 0..cues.size { result.pass_of(number) == 1 }
  claim result.repeats == layout.repeats and result.has_a_pass_for_each_time()
  claim if cues.all(cue => cue.at >= 0) { result.owes_nothing_before(0) }

  entries = cues.sorted_by(cue => cue.at).map(cue => Entry(cue, layout))
  CueSheet {
    entries,
    cursor: 0,
    times: Times(),
    history: proof_only([]),
    repeats: proof_only(layout.repeats),
  }
}

// Reports the cues that were performed or jumped over on the way to a position, in that order.
pub fn CueSheet.catch_up(
  edit self,
  marks: [Mark],
  position: Int,
  now: Duration,
) -> List<CueReport> {
  claim @history == old @history + result
  claim @has_reported_before(position) and @cues() == (old self).cues()

  claim every report in result { is_called_for(report, marks, position, now) }

  // A cue that was performed fires, unless it already has in that pass or is for another time.
  claim every number, cue in @cues() {
    if marks.any(mark => mark.is_performance_of(cue.at))
        and (old self).stays_called_for(number, marks) {
      @has_fired_since(number, (old self).pass_of(number))
    }
  }

  // Each repeat around a cue starts one new pass for it, and nothing else does.
  claim every number, cue in @cues() {
    @pass_of(number) == pass_after((old self).pass_of(number), marks, cue.at)
      and (@pass_of(number) == (old self).pass_of(number)
        or any mark in marks { mark.is_repeat_around(cue.at) })
  }

  claim @repeats == old @repeats
  claim marks.any(mark => mark is :repeated(_)) or identical(@times, old @times)
  claim every passage: Repeat {
    if passage.count is not none and are_permitted(marks, old @times) {
      @times.of(passage) == time_after(marks, passage, old @times)
    }
  }

  spec are_written = are_permitted(marks, old @times) and every mark in marks {
    if mark is :repeated(repeat) { (old @repeats).has(repeat) }
  }

  claim if are_written and (old self).has_a_pass_for_each_time() { @has_a_pass_for_each_time() }

  // If the performer has just gone on by one symbol, none is skipped, and its cues fire unless they
  // already have.
  spec is_next = position > 0
    and if marks.is_empty() {
      every cue in (old self).cues() { cue.at != position - 1 }
    } else {
      marks.size == 1
        and marks[0] is :performed(symbol, time)
        and symbol == position - 1
        and time == now
    }

  claim if is_next and (old @repeats).is_empty() and (old self).owes_nothing_before(position - 1) {
    @owes_nothing_before(position)
      and are_on_time(result, position - 1)
      and @has_fired_at(position - 1)
  }

  var reports = List<CueReport>()
  for index, mark in marks {
    invariant @history == old @history + reports and @cues() == (old self).cues()
    invariant marks[..index].any(done => done is :repeated(_)) or identical(@times, old @times)

    invariant every number, entry in @entries {
      entry.passages == (old self).entries[number].passages
        and if (old self).stays_called_for(number, marks) { entry.role is :called_for }
    }

    invariant if is_next and @repeats.is_empty() and (old self).owes_nothing_before(position - 1) {
      @owes_nothing_before(position - 1 + index) and are_on_time(reports, position - 1)
    }

    invariant every number, entry in @entries {
      entry.pass == pass_after((old self).pass_of(number), marks[..index], entry.cue.at)
    }

    invariant every number, entry in @entries {
      if marks[..index].any(done => done.is_performance_of(entry.cue.at)) {
        (if (old self).stays_called_for(number, marks) {
          @has_fired_since(number, (old self).pass_of(number))
        }) and (not entry.may_fire() or marks.any(later => later.is_beyond(entry.cue.at)))
      }
    }

    match mark {
      :performed(symbol, time) => {
        @skip_passed(:on_symbol(symbol), edit reports)
        @fire_at(symbol, now - time, edit reports)
      }
      :repeated(repeat) => {
        @skip_passed(:turning(repeat), edit reports)
        @begin_pass(repeat)
      }
    }
  }

  @skip_passed(:at_position(position), edit reports)
  prove every entry in @entries {
    every only in @repeats {
      if are_written and is_only_repeat_around(only, entry.cue.at, @repeats) {
        time_after(marks, only, old @times)
          == (old @times).of(only) + marks.count(mark => mark.is_repeat_around(entry.cue.at))
      }
    }
  } by {
    passes_are_times(marks, only, entry.cue.at, old @times)
  }

  reports
}

// Reports as skipped the cues that are jumped over on the way to a symbol that's performed next,
// which may be by taking a repeat.
pub fn CueSheet.place(edit self, symbol: Size, turn: Repeat?) -> List<CueReport> {
  claim @history == old @history + result and @cues() == (old self).cues()
  claim @repeats == old @repeats
  claim @has_reported_before(symbol) and @owes_nothing_before(symbol)
  claim every report in result {
    report.outcome is :skipped and report.cue.at < max(symbol, turn?.to else 0)
  }

  claim if turn is none and (old self).owes_nothing_before(symbol) { result.is_empty() }
  claim every number, cue in @cues() {
    @pass_of(number) == (old self).pass_of(number)
      or (turn is some(repeat) and repeat.from <= cue.at < repeat.to)
  }

  spec is_written = if turn is some(repeat) {
    (old @repeats).has(repeat) and repeat.is_permitted_in((old @times).of(repeat))
  }

  claim if is_written and (old self).has_a_pass_for_each_time() { @has_a_pass_for_each_time() }

  var reports = List<CueReport>()
  if turn is some(repeat) {
    @skip_passed(:turning(repeat), edit reports)
    @begin_pass(repeat)
  }

  @skip_passed(:on_symbol(symbol), edit reports)
  @times.note_placing(symbol)
  reports
}

// Reports as skipped each cue that's owed a report in its current pass.
pub fn CueSheet.skip_rest(edit self) -> List<CueReport> {
  claim @history == old @history + result and @cues() == (old self).cues()
  claim @has_reported_all()
  claim if (old self).has_reported_all() { result.is_empty() }
  claim are_skips_in_order(result)
  claim every report in result { report.pass == @pass_of(report.number) }
  claim every number: Int { @pass_of(number) == (old self).pass_of(number) }
  claim @repeats == old @repeats and identical(@times, old @times)

  var reports = List<CueReport>()
  @skip_passed(:gone, edit reports)
  reports
}

// The first cue from a position on that can still fire in its pass.
pub fn CueSheet.next_from(self, position: Int) -> Cue? {
  claim if result is some(cue) { cue.at >= position and @cues().has(cue) }
  claim @is_next_from(position, result)

  @entries[@first_from(position)..].first_where(entry => entry.may_fire())?.cue
}

// A cue that fires after this many whole times through a passage.
pub data Firing { cue: Cue, times_before: Int }

// Goes through a counted passage from the start of one of its times, and finds the first cue that
// fires or is in a counted passage inside it.
pub fn CueSheet.first_from_time(self, passage: Repeat, time: Int) -> Firing? {
  require time >= 1

  claim if result is some(firing) {
    passage.from <= firing.cue.at < passage.to and firing.times_before >= 0
  }

  var found: (Int, Int)? = none
  for number in @first_from(passage.from)..@entries.size {
    entry = @entries[number]
    if entry.cue.at >= passage.to { break }

    named = if entry.passages.first() == passage { entry.cue.time_through else time } else { time }
    if named < time or passage.leaves_out(entry.cue.at, named) { continue }
    if named == time { return Firing { cue: entry.cue, times_before: 0 } }
    found = min(found else (named, number), (named, number))
  }

  (soonest, number) = try found
  Firing { cue: @entries[number].cue, times_before: soonest - time }
}

// Reports as skipped each cue that the performer has passed, if it's owed a report and its time
// can't still come.
fn CueSheet.skip_passed(edit self, performer: Whereabouts, edit reports: List<CueReport>) {
  claim reports.starts_with(old reports) and @history == old @history + reports[old reports.size..]
  claim every number, entry in @entries {
    if performer.is_past(entry.cue.at)
        and entry.role is not :excused
        and not entry.may_yet_come(performer) {
      @has_reported(number)
    }
  }

  claim every report in reports[old reports.size..] {
    report.outcome is :skipped
      and performer.is_past(report.cue.at)
      and (old self).entries.get(report.number) is some(entry)
      and entry.cue == report.cue
      and (entry.may_fire() or report.cue.time_through is not none)
  }

  spec is_settled = every entry in old @entries {
    if performer.is_past(entry.cue.at) and entry.is_owed() { entry.may_yet_come(performer) }
  }

  claim if is_settled { reports == old reports and @entries == old @entries }

  if @put_off is some(put_off) and not performer.is_in(put_off.within) {
    @cursor = min(@cursor, put_off.first)
    @put_off = none
  }

  while @cursor < @entries.size and performer.is_past(@entries[@cursor].cue.at) {
    entry = @entries[@cursor]
    if entry.is_owed() {
      if entry.may_yet_come(performer) and entry.passages.first()?.span() is some(within) {
        @put_off = (@put_off else PutOff { first: @cursor, within }).with_one(@cursor, within)
      } else {
        reports.push(@report(@cursor, :skipped))
      }
    }

    @cursor += 1
  }
}

fn CueSheet.fire_at(edit self, symbol: Size, delay: Duration, edit reports: List<CueReport>) {
  claim reports.starts_with(old reports) and @history == old @history + reports[old reports.size..]

  claim every report in reports[old reports.size..] {
    report.outcome == :due(delay) and report.cue.at == symbol
  }

  claim every entry in @entries {
    if entry.cue.at == symbol and entry.role is :called_for { entry.progress is :fired }
  }

  for number in @first_from(symbol)..@first_from(symbol + 1) {
    if @entries[number].may_fire() { reports.push(@report(number, :due(delay))) }
  }
}

fn CueSheet.begin_pass(edit self, repeat: Repeat) {
  claim every passage: Repeat {
    @times.of(passage) == time_once_taken(repeat, passage, (old @times).of(passage))
  }

  claim @cues() == (old self).cues() and every number, entry in @entries {
    before = (old self).entries[number].pass
    entry.pass
      == if repeat.from <= entry.cue.at < repeat.to {
        min(before + 1, Int.max_value())
      } else {
        before
      }
  }

  first = @first_from(repeat.from)
  end = @first_from(repeat.to)
  @times.begin_next(repeat)
  for number in first..end {
    @entries[number].role = role_of(@entries[number].cue, @entries[number].passages, @times)

    // This would take centuries at a billion repeats a second. The cue then stays in its last pass.
    if @entries[number].pass == Int.max_value() { continue }
    @entries[number].pass += 1
    @entries[number].progress = :waiting
  }

  @cursor = min(@cursor, first)
}

fn CueSheet.report(edit self, number: Int, outcome: Outcome) -> CueReport {
  proved require 0 <= number < @entries.size
  proved require @entries[number].progress is :waiting
    or (@entries[number].progress is :skipped and outcome is :due(_))

  // Every report is made here. So a cue fires only in a time through that it's for, and isn't even
  // skipped once that's past or in a first ending on the last time.
  proved require outcome is :skipped or @times.is_for(@entries[number].cue, @repeats)
  proved require not @times.excuses(@entries[number].cue, @repeats)

  edit entry = @entries[number]
  entry.progress = if outcome is :skipped { :skipped } else { :fired }
  report = CueReport { cue: entry.cue, number, pass: entry.pass, outcome }
  @history = proof_only(@history + [report])
  report
}

// The number of the first cue that's at this position or after it.
fn CueSheet.first_from(self, position: Int) -> Int {
  @entries.partition_point(entry => entry.cue.at < position)
}

// The claims above are written in these terms.

// Once a cue has been reported in a pass, it's only reported again if it was skipped and now fires.
pub spec fn has_no_doubles(reports: [CueReport]) -> Bool {
  every later in 0..reports.size {
    every earlier in 0..later {
      if reports[earlier].number == reports[later].number
          and reports[earlier].pass == reports[later].pass {
        reports[earlier].outcome is :skipped and reports[later].outcome is :due(_)
      }
    }
  }
}

pub spec fn CueSheet.cues(self) -> [Cue] { @entries.map(entry => entry.cue) }

pub fn CueSheet.pass_of(self, number: Int) -> Int { @entries.get(number)?.pass else 1 }

// It has fired in this pass or a later one.
pub spec fn CueSheet.has_fired_since(self, number: Int, pass: Int) -> Bool {
  any report in @history {
    report.number == number and report.pass >= pass and report.outcome is :due(_)
  }
}

// Each cue at the symbol has fired in its current pass.
pub spec fn CueSheet.has_fired_at(self, symbol: Int) -> Bool {
  every number, entry in @entries {
    if entry.cue.at == symbol { @has_fired_since(number, entry.pass) }
  }
}

// `next` is the first cue from the position on that's for this time and hasn't fired in its current
// pass.
pub spec fn CueSheet.is_next_from(self, position: Int, next: Cue?) -> Bool {
  if next is some(cue) {
    any number, entry in @entries {
      entry.cue == cue
        and @is_ahead(number, position)
        and every earlier in 0..number { not @is_ahead(earlier, position) }
    }
  } else {
    every number in 0..@entries.size { not @is_ahead(number, position) }
  }
}

spec fn CueSheet.is_ahead(self, number: Int, position: Int) -> Bool {
  @entries.get(number) is some(entry)
    and entry.cue.at >= position
    and @times.is_for(entry.cue, @repeats)
    and not @has_fired_since(number, entry.pass)
}

// A cue fires only if it was performed, and says how long ago. It's skipped only if the performer
// has been further on, and didn't perform it or did so before its time.
pub spec fn is_called_for(report: CueReport, marks: [Mark], position: Int, now: Duration) -> Bool {
  at = report.cue.at
  match report.outcome {
    :due(delay) => any mark in marks {
      mark is :performed(symbol, time) and symbol == at and delay == now - time
    }
    :skipped => marks.any(mark => mark.is_beyond(at))
      or (at < position
        and (report.cue.time_through is not none
          or not marks.any(mark => mark.is_performance_of(at))))
  }
}

spec fn pass_after(pass: Int, marks: [Mark], at: Int) -> Int {
  min(pass + marks.count(mark => mark.is_repeat_around(at)), Int.max_value())
}

// A performer who comes to this symbol has no cue before it to skip.
pub spec fn CueSheet.owes_nothing_before(self, symbol: Int) -> Bool {
  every entry in @entries {
    if entry.cue.at < symbol and entry.is_owed() {
      entry.role is :early
        and entry.passages.first() is some(passage)
        and passage.from <= symbol < passage.to
    }
  }
}

// They only fire cues at this symbol, and on time.
pub spec fn are_on_time(reports: [CueReport], at: Int) -> Bool {
  every report in reports { report.outcome == :due(0s) and report.cue.at == at }
}

// They skip cues in the order of their symbols, and say nothing else.
pub spec fn are_skips_in_order(reports: [CueReport]) -> Bool {
  every later, report in reports {
    report.outcome is :skipped and every earlier in reports[..later] {
      earlier.number < report.number and earlier.cue.at <= report.cue.at
    }
  }
}

// Each cue before the position has been reported in its current pass, unless it's excused, or its
// time is still to come and the position isn't beyond its passage.
pub spec fn CueSheet.has_reported_before(self, position: Int) -> Bool {
  every number, entry in @entries {
    if entry.cue.at < position {
      @has_reported(number) or entry.role is :excused or entry.may_yet_come(:at_position(position))
    }
  }
}

// Each cue has been reported in its current pass, unless it's excused.
spec fn CueSheet.has_reported_all(self) -> Bool {
  every number, entry in @entries { @has_reported(number) or entry.role is :excused }
}

// The cursor will come back to the entry, which is early, by the time that its passage is left.
spec fn PutOff.covers(self, number: Int, entry: Entry) -> Bool {
  @first <= number
    and entry.role is :early
    and entry.passages.first() is some(passage)
    and passage.from <= @within.from
    and @within.to <= passage.to
}

// A cue in just one repeat, which has a count, is in the pass that has that time through's number.
pub spec fn CueSheet.has_a_pass_for_each_time(self) -> Bool {
  every entry in @entries {
    every only in @repeats {
      if only.count is not none and is_only_repeat_around(only, entry.cue.at, @repeats) {
        entry.pass == @times.of(only)
      }
    }
  }
}

pub proof fn passes_are_within_counts(sheet: CueSheet, layout: Layout) {
  require sheet.has_a_pass_for_each_time(), sheet.repeats == layout.repeats

  claim every report in sheet.history {
    is_within_count(report.pass, report.cue.at, layout.repeats)
  }
}

spec fn CueSheet.has_reported(self, number: Int) -> Bool {
  any report in @history { report.number == number and report.pass == @pass_of(number) }
}

// It's for every time through, or for this one and the marks start no other.
spec fn CueSheet.stays_called_for(self, number: Int, marks: [Mark]) -> Bool {
  @entries.get(number) is some(entry)
    and ((entry.cue.time_through is none
        and every passage in entry.passages { entry.cue.at < passage.last_end() })
      or (entry.role is :called_for and not marks.any(mark => mark.is_repeat_around(entry.cue.at))))
}

// Its role is the one that the script gives it in these times through.
spec fn Entry.fits(self, repeats: [Repeat], times: Times) -> Bool {
  are_counted_around(@passages, @cue.at, repeats)
    and @role == role_of(@cue, @passages, times)
    and (@role is :called_for) == times.is_for(@cue, repeats)
    and (@role is :excused) == times.excuses(@cue, repeats)
}

spec fn is_in_order(entries: [Entry]) -> Bool {
  every later in 0..entries.size {
    every earlier in 0..later { entries[earlier].cue.at <= entries[later].cue.at }
  }
}

// The entries remember each report, and a cue only stops waiting when it's reported.
spec fn agrees(entries: [Entry], history: [CueReport]) -> Bool {
  (every report in history {
    0 <= report.number < entries.size and remembers(entries[report.number], report)
  })
    and every number, entry in entries {
      entry.progress is :waiting or any report in history {
        report.number == number
          and report.pass == entry.pass
          and if entry.progress is :fired { report.outcome is :due(_) }
      }
    }
}

spec fn remembers(entry: Entry, report: CueReport) -> Bool {
  report.cue == entry.cue
    and 1 <= report.pass <= entry.pass
    and if report.pass == entry.pass {
      entry.progress is :fired or (entry.progress is :skipped and report.outcome is :skipped)
    }
}

pub spec fn CueReport.is_due_at(self, at: Int) -> Bool { @cue.at == at and @outcome is :due(_) }
