// Follows a live performance along a known script.

pub module

// A panic would stop a live show.
//
// A user's release checks the generic functions again for their symbols. So those mustn't have a
// guard that needs a claim, and no `pub` function may have a `proved require`. A user is also
// warned of any loop that needs a claim to show that it ends. test/as_a_user.sh checks all three.
must not panic

import ./src/costs
import ./src/cue_sheet { CueSheet, are_on_time, are_skips_in_order }
import ./src/lookahead
import ./src/observation { Matcher, Observation }
import ./src/pace { Pace }
import ./src/script as scripts {
  Layout, is_just_after_a_fork, is_signposted, is_within_count, may_go_on,
}
import ./src/search as searches { Search }
import ./src/trail { are_permitted, without_symbols_in }

pub type Script<Symbol: Owned> = scripts.Script<Symbol>
pub type Cue = scripts.Cue
pub type Repeat = scripts.Repeat
pub type ScriptError = scripts.ScriptError
pub type Likeness = costs.Likeness
pub type State = searches.State
pub type CueReport = cue_sheet.CueReport
pub type Outcome = cue_sheet.Outcome

// How much confidence the follower needs before it's `following`. With a half or less, it would be
// acting on a position that's as likely as not to be wrong. After a mistake there are always
// rivals, which keep the confidence below about 0.997, so asking for much more than 0.99 would stop
// the cues.
pub type ConfidenceNeeded = F64 where 0.5 < it <= 0.99

// The likeness for symbols that are either right or wrong.
pub fn exact<Symbol: Equal>(written: Symbol, observed: Symbol) -> Likeness {
  if written == observed { 1.0 } else { 0.0 }
}

// What the follower makes of the performance after an observation or a placing.
pub data Update {
  // The index after the last symbol performed: 0 at the start, and the script's size at the end.
  // While the follower is torn it's the best guess, and while it's lost it's where the script was
  // left. After a placing, it's the index that was given.
  position: Int,
  state: State,

  // From 0 to 1, how likely it is that `position` is right.
  confidence: F64,

  // 1 is the speed that the script's lengths give, and 2 is twice as fast.
  pace: F64,

  // The cues that have fired or been skipped since the last update, in the order that they were
  // reached. There are none unless the state is `following`.
  reports: List<CueReport>,

  // What `Follower.next_cue` returns at the time of the observation.
  next_cue: Upcoming?,
}

// A cue, and how long it's expected to be until it's due.
pub data Upcoming { cue: Cue, wait: Duration }

// The cues to act on now.
pub fn Update.due(self) -> List<Cue> {
  claim result.size == @reports.count(report => report.outcome is not :skipped)
  claim every cue: Cue {
    result.has(cue) == @reports.any(report => report.cue == cue and report.outcome is not :skipped)
  }

  @reports.filter(report => report.outcome is :due(_)).map(report => report.cue)
}

// The cues that were jumped over.
pub fn Update.skipped(self) -> List<Cue> {
  claim result.size == @reports.count(report => report.outcome is :skipped)
  claim every cue: Cue {
    result.has(cue) == @reports.any(report => report.cue == cue and report.outcome is :skipped)
  }

  @reports.filter(report => report.outcome is :skipped).map(report => report.cue)
}

// An observation was timed before the one that came before it.
pub data OutOfOrder { time: Duration, previous: Duration }

OutOfOrder is Shown {
  fn text(self) -> Text { "an observation at {@time} came after one at {@previous}" }
}

// The follower was placed at an index that isn't one of the script's symbols.
pub data NoSuchSymbol { index: Int, symbol_count: Int }

NoSuchSymbol is Shown {
  fn text(self) -> Text {
    "there's no symbol {@index} in a script of {@symbol_count} symbols"
  }
}

pub type Follower<Symbol: Owned> {
  matcher: Matcher<Symbol>,
  confidence_needed: ConfidenceNeeded,
  search: Search,
  pace: Pace,
  cues: CueSheet,
} where matcher.symbols.size == search.layout.size
  claim every repeat: Repeat {
    if @search.has_taken(repeat) { @search.layout.repeats.has(repeat) }
  }
  claim every cue in @cues.cues() {
    cue.at < @search.layout.size and @search.layout.has_cue(cue.at)
  }

  claim @cues.repeats == @search.layout.repeats and @search.keeps_count(@cues.times)
  claim @cues.has_a_pass_for_each_time()

// Makes a follower that expects the script's first symbol. `likeness` is given a written symbol and
// then an observed one, and has to return 1 for a symbol that's performed as written.
pub fn Follower.new(
  take script: Script<Symbol>,
  take likeness: fn(Symbol, Symbol) -> Likeness,
  confidence_needed: ConfidenceNeeded = 0.9,
) -> Follower<Symbol> fails ScriptError {
  claim succeeds == (old script).is_valid()
  claim if succeeds { result.confidence_needed == confidence_needed }
  claim if succeeds {
    result.cues.history.size == 0 and is_permutation(result.cues.cues(), old script.cues)
  }

  claim if succeeds { is_permutation(result.repeats(), old script.repeats) }
  claim if succeeds { result.is_faithful_at(0) and result.may_be_faithful_at(0) }
  claim if succeeds {
    every at: Int {
      if result.could_fire(at) { at < 3 }
    }
  }

  layout = Layout(script)
  cues = CueSheet(script.cues, layout)
  Follower {
    matcher: Matcher { symbols: take script.symbols, likeness },
    confidence_needed,
    search: Search(layout),
    pace: Pace(),
    cues,
  }
}

// Takes in a symbol that began at `time`, which may be counted from any fixed moment.
pub fn Follower.observe(edit self, symbol: Symbol, time: Duration) -> Update fails OutOfOrder {
  claim fails == ((old self).observed_at() is some(previous) and time < previous)
  claim if fails { identical(self, old self) }
  claim if succeeds { @history() == (old self).history() + result.reports }
  claim @cue_list() == (old self).cue_list() and @repeats() == (old self).repeats()

  // No cue fires while the follower is lost or torn, and none is passed in silence.
  claim if succeeds {
    if result.state is :following {
      @cues.has_reported_before(result.position)
    } else {
      result.reports.is_empty()
    }
  }

  claim if succeeds and result.state is :following { result.confidence >= @confidence_needed }
  claim if succeeds and @search.has_tie() { result.state is not :following }

  // A cue can only come to fire if the observation is like its symbol or one of the three before.
  // The symbols just after a fork are let off, since it may be taken on wrong ones.
  claim every at: Int {
    fires = succeeds and result.reports.any(report => report.is_due_at(at))
    if (fires or @could_fire(at)) and not (old self).could_fire(at) {
      @is_heard_near(at, symbol) or is_just_after_a_fork(@repeats(), at)
    }
  }

  // A pass begins only for a repeat around the cue, which the performer was seen to take, and some
  // of which has been heard since.
  claim every number, cue in @cue_list() {
    if @pass_of(number) != (old self).pass_of(number) {
      (any repeat in @repeats() {
        repeat.from <= cue.at < repeat.to
          and (old self).may_be_taking(repeat, symbol)
          and (old self).may_hear_again(repeat, symbol)
      }) and every repeat: Repeat { not @holds_repeat(repeat) }
    }
  }

  claim every repeat: Repeat {
    if @holds_repeat(repeat) { (old self).may_be_taking(repeat, symbol) }
  }

  claim every repeat: Repeat {
    if @has_heard_again(repeat) {
      @holds_repeat(repeat) and (old self).may_hear_again(repeat, symbol)
    }
  }

  // If a placing began the pass, its cues don't fire until some of the passage has been heard.
  claim every repeat: Repeat {
    if (old self).awaits(repeat) and not @is_like_any_of(repeat, symbol) {
      @awaits(repeat)
        and if succeeds {
          every report in result.reports {
            report.outcome is :skipped or not repeat.from <= report.cue.at < repeat.to
          }
        }
    }
  }

  // No repeat is counted more often than written.
  claim before CueSheet.catch_up(sheet, marks, _, _) { are_permitted(marks, sheet.times) }

  // A faithful performance is followed exactly. One from a placing begins with that very symbol.
  spec before = (old self).search.leader().position
  claim if succeeds
      and (old self).is_faithful_at(before)
      and (old self).matches(before, symbol)
      and ((old self).is_placed_at(before) or not is_signposted(@repeats(), before)) {
    @is_faithful_at(before + 1)
      and result.position == before + 1
      and result.state is not :lost
      and if not @has_repeats() {
        result.state is :following
          and result.confidence == 1.0
          and are_on_time(result.reports, before)
          and @has_fired_at(before)
      }
  }

  // If it takes repeats, the follower may be torn, but it's never lost or sure of the wrong place.
  claim every from: Int {
    every at in 0..@matcher.symbols.size {
      if succeeds and (old self).may_faithfully_go(from, at) and @matches(at, symbol) {
        @may_be_faithful_at(at + 1) and result.is_torn_or_at(at + 1)
      }
    }
  }

  claim if succeeds {
    @observed_at() == time and result.next_cue == @next_cue(time)
  }

  claim identical(@search.layout, old @search.layout)
  claim identical(self, Follower { ..old self, search: @search, pace: @pace, cues: @cues })

  if @search.observed_at is some(previous) and time < previous {
    fail OutOfOrder { time, previous }
  }

  observation = Observation { matcher: @matcher, symbol, time }
  @search.advance(@cues.times, @pace, @confidence_needed, observation)
  if @search.agreed_stride(@confidence_needed) is some(stride) { @pace.record(stride) }

  prove every repeat: Repeat {
    (if @holds_repeat(repeat) {
      @repeats().has(repeat) and (old self).may_be_taking(repeat, symbol)
    }) and if @has_heard_again(repeat) { (old self).may_hear_again(repeat, symbol) }
  }

  position = @search.leader().position
  state = @search.state(@confidence_needed)
  confidence = @search.confidence()
  if state is :following { @pace.trust() } else { @pace.doubt() }

  reports: List<CueReport> = if state is :following {
    marks = @search.confirm(@cues.times)
    heard = without_symbols_in(marks, @search.jumps.unheard_passages.all)
    prove every mark in heard {
      if mark is :repeated(repeat) {
        @repeats().has(repeat)
          and (old self).may_be_taking(repeat, symbol)
          and (old self).may_hear_again(repeat, symbol)
          and every other: Repeat { not @holds_repeat(other) }
      }
    }

    @cues.catch_up(heard, position, time)
  } else {
    []
  }

  Update { position, state, confidence, pace: @pace.speed, reports, next_cue: @next_cue(time) }
}

// Takes an operator's word that the symbol at `index` will be performed next, and drops every other
// guess. It counts as a jump from where the performer was last heard for sure, or from a placing
// since then that took a repeat. So it may take one too, and that can't be taken back. The cues
// that it jumps over are skipped, and none fires.
pub fn Follower.place(edit self, index: Int) -> Update fails NoSuchSymbol {
  claim succeeds == (0 <= index < @matcher.symbols.size)
  claim if fails { identical(self, old self) }
  claim if succeeds { @history() == (old self).history() + result.reports }
  claim @cue_list() == (old self).cue_list() and @repeats() == (old self).repeats()
  claim identical(self, Follower { ..old self, search: @search, pace: @pace, cues: @cues })
  claim @observed_at() == (old self).observed_at()

  // It fires nothing, and passes nothing in silence.
  claim if succeeds {
    @cues.has_reported_before(index)
      and every report in result.reports { report.outcome is :skipped }
  }

  claim if succeeds {
    @is_placed_at(index)
      and @is_faithful_at(index)
      and result.position == index
      and result.state is :following
      and result.confidence == 1.0
      and identical(result.pace, old @pace.speed)
  }

  // The countdown stands still.
  claim if succeeds {
    every now: Duration { result.next_cue == @next_cue(now) }
  }

  // No cue or repeat that was being held is left.
  claim if succeeds {
    (every at: Int {
      if @could_fire(at) { index <= at < index + 3 }
    }) and every repeat: Repeat { not @holds_repeat(repeat) }
  }

  // A pass begins only for a repeat around the cue. It has to be finished, with the symbol in its
  // first half, or nearly finished, with the symbol at its start.
  claim every number, cue in @cue_list() {
    @pass_of(number) == (old self).pass_of(number) or any repeat in @repeats() {
      repeat.from <= cue.at < repeat.to
        and (old @search).may_land_in(repeat, index)
        and @awaits(repeat)
    }
  }

  claim every repeat: Repeat {
    if (old self).awaits(repeat) { @awaits(repeat) }
  }

  // No repeat is counted more often than written.
  claim before CueSheet.place(sheet, _, turn) {
    if turn is some(repeat) and repeat.count is some(count) { sheet.times.of(repeat) < count }
  }

  // Doing it again reports nothing, and starts no pass.
  claim if succeeds and (old self).is_placed_at(index) {
    result.reports.is_empty()
      and every number, _ in @cue_list() { @pass_of(number) == (old self).pass_of(number) }
  }

  if not 0 <= index < @matcher.symbols.size {
    fail NoSuchSymbol { index, symbol_count: @matcher.symbols.size }
  }

  turn = @search.place(index, @cues.times)
  reports = @cues.place(index, turn)
  @pace.trust()

  // The countdown stands still until the next observation, so any time will do.
  next_cue = @next_cue(0s)
  Update {
    position: index,
    state: :following,
    confidence: 1.0,
    pace: @pace.speed,
    reports,
    next_cue,
  }
}

// Ends the performance, and reports as skipped each cue that has had no report in its current pass,
// in the script's order. That includes any that's being held while the follower is torn or lost, or
// whose time through is still to come. It leaves out one whose time is past, or that's in a first
// ending on the last time.
//
// Nothing else changes, so observations may still follow, and each of those cues may still fire.
pub fn Follower.end_performance(edit self) -> List<CueReport> {
  claim @history() == (old self).history() + result and are_skips_in_order(result)
  claim @has_reported_every_cue()
  claim if (old self).has_reported_every_cue() { result.is_empty() }
  claim every report in result { report.pass == @pass_of(report.number) }

  claim every number: Int { @pass_of(number) == (old self).pass_of(number) }
  claim @cue_list() == (old self).cue_list()
  claim identical(self, Follower { ..old self, cues: @cues })

  @cues.skip_rest()
}

// The cue that will fire next if the performer goes on as written at their present pace, taking
// only the repeats that have counts. It's none if there are no more, or if the follower is lost or
// torn.
//
// Call this between observations for a countdown. In a pause the countdown stops, at the time that
// it will take to reach the cue once the performer goes on. It also stands still after a placing.
pub fn Follower.next_cue(self, now: Duration) -> Upcoming? {
  spec here = @search.leader().position

  claim if @search.state(@confidence_needed) is :following {
    @search.layout.has_counts() or @cues.is_next_from(here, result?.cue)
  } else {
    result is none
  }

  claim if result is some(next) { next.wait >= 0s }

  // The wait covers the symbols that are still to come, and at most the whole of the present one.
  claim if result is some(next) and not @search.layout.has_counts() {
    to_come = @pace.time_for(@search.layout.time_between(here, next.cue.at))
    present = if here > 0 { @pace.time_for(@search.layout.length_of(here - 1)) } else { 0s }
    0s <= to_come <= next.wait and if @search.is_before(now) { next.wait <= to_come + present }
  }

  if @search.state(@confidence_needed) is not :following { return none }
  leader = @search.leader()
  ahead = try lookahead.next_cue(leader.position, leader.is_placed, @search.layout, @cues)
  Upcoming { cue: ahead.cue, wait: @search.time_until(ahead.written, @pace, now) }
}

// Every report that the follower has made. This is for claims, and isn't kept as the program runs.
pub spec fn Follower.history(self) -> [CueReport] { @cues.history }

pub proof fn passes_are_within_counts<Symbol: Owned>(follower: Follower<Symbol>) {
  claim every report in follower.history() {
    is_within_count(report.pass, report.cue.at, follower.repeats())
  }

  cue_sheet.passes_are_within_counts(follower.cues, follower.search.layout)
}

// Each cue has had a report in its current pass, unless its time is past or it's in a first ending
// on the last time.
pub spec fn Follower.has_reported_every_cue(self) -> Bool {
  every number, cue in @cue_list() {
    @cues.times.excuses(cue, @repeats())
      or any report in @history() { report.number == number and report.pass == @pass_of(number) }
  }
}

// Nothing has been observed since it was placed at this symbol.
pub spec fn Follower.is_placed_at(self, index: Int) -> Bool {
  @search.is_placed_at(index) and @cues.owes_nothing_before(index)
}

// Whether the follower has seen no mistake between the start or a placing and this position, and
// knows it.
pub spec fn Follower.is_faithful_at(self, position: Int) -> Bool {
  @search.is_faithful_at(position)
    and if not @has_repeats() {
      @search.is_certain_at(position)
        and @search.leader().trail.all().is_empty()
        and @cues.owes_nothing_before(position)
    }
}

// Each cue at the symbol has fired in its current pass.
pub spec fn Follower.has_fired_at(self, at: Int) -> Bool { @cues.has_fired_at(at) }

// Whether the follower knows that a performer who has made no mistake could be at this position.
pub spec fn Follower.may_be_faithful_at(self, position: Int) -> Bool {
  @search.may_be_faithful_at(position)
}

// Such a performer may go on from the position with the symbol at `at`, or has just been placed
// there.
spec fn Follower.may_faithfully_go(self, from: Int, at: Int) -> Bool {
  (@may_be_faithful_at(from) and may_go_on(@repeats(), from, at))
    or (@is_placed_at(from) and at == from)
}

pub spec fn Update.is_torn_or_at(self, position: Int) -> Bool {
  @state is :torn or (@state is :following and @position == position)
}

pub spec fn Follower.matches(self, index: Int, symbol: Symbol) -> Bool {
  0 <= index < @matcher.symbols.size and @matcher.likeness(@matcher.symbols[index], symbol) == 1.0
}

pub spec fn Follower.has_repeats(self) -> Bool { not @search.layout.repeats.is_empty() }

pub spec fn Follower.observed_at(self) -> Duration? { @search.observed_at }

// The script's cues, in the order of their numbers.
pub spec fn Follower.cue_list(self) -> [Cue] { @cues.cues() }

pub spec fn Follower.pass_of(self, number: Int) -> Int { @cues.pass_of(number) }

pub spec fn Follower.repeats(self) -> [Repeat] { @search.layout.repeats }

pub spec fn Follower.could_fire(self, at: Int) -> Bool { @search.could_fire(at) }

// The observation is like the symbol at `at`, or one of the three before it.
pub spec fn Follower.is_heard_near(self, at: Int, symbol: Symbol) -> Bool {
  any near in 0..@matcher.symbols.size { at - 3 <= near <= at and @is_like(near, symbol) }
}

// A likeness of a half is enough, and this leaves room for rounding.
spec fn Follower.is_like(self, index: Int, symbol: Symbol) -> Bool {
  0 <= index < @matcher.symbols.size and @matcher.likeness(@matcher.symbols[index], symbol) > 0.499
}

// The repeat may have been taken, and its pass will begin if that explanation wins.
spec fn Follower.holds_repeat(self, repeat: Repeat) -> Bool { @search.has_taken(repeat) }

// The performer may be within a slip of the repeat's end, or be performing a symbol where a jump
// back takes it, or have done one of those while the follower was unsure.
spec fn Follower.may_be_taking(self, repeat: Repeat, symbol: Symbol) -> Bool {
  @search.is_at_turn(repeat)
    or (any at in 0..@matcher.symbols.size {
      @search.may_land_in(repeat, at) and @is_like(at, symbol)
    })
    or @holds_repeat(repeat)
}

// The repeat is held, and some of its passage has been heard since it was taken.
spec fn Follower.has_heard_again(self, repeat: Repeat) -> Bool { @search.has_heard_again(repeat) }

// That's so already, or the observation is like one of the passage's symbols.
spec fn Follower.may_hear_again(self, repeat: Repeat, symbol: Symbol) -> Bool {
  @has_heard_again(repeat) or @is_like_any_of(repeat, symbol)
}

spec fn Follower.is_like_any_of(self, repeat: Repeat, symbol: Symbol) -> Bool {
  any at in 0..@matcher.symbols.size { repeat.from <= at < repeat.to and @is_like(at, symbol) }
}

// A placing has taken the repeat, and none of its passage has been heard since.
spec fn Follower.awaits(self, repeat: Repeat) -> Bool {
  @search.jumps.unheard_passages.all.has(repeat)
}
