// A helper for performing scripts whose symbols aren't letters. stage.tests has one for those.

import follow { CueReport, Follower, Script, Update }

pub type Performer<Symbol: Owned> {
  pub follower: Follower<Symbol>,

  // When the last symbol was observed.
  pub now: Duration = 0s,

  // Every report that the follower has made, and the same ones in a prompter's terms.
  pub reports: List<CueReport> = [],
  pub prompts: List<Prompt> = [],
}

// A report that says when its cue's symbol was performed, or none if the cue was skipped.
pub data Prompt { at: Int, pass: Int, performed_at: Duration? }

pub fn Performer.new<Symbol: Owned + Equal>(take script: Script<Symbol>) -> Performer<Symbol> {
  Performer { follower: Follower(script, follow.exact) }
}

// Performs the symbol a gap after the one before it.
pub fn Performer.play(edit self, symbol: Symbol, gap: Duration = 1s) -> Update {
  @now += gap
  @note(@follower.observe(symbol, @now))
}

// Performs each symbol after its gap in milliseconds, or a second once those run out.
pub fn Performer.perform(edit self, symbols: [Symbol], gaps: [u16] = []) {
  for index, symbol in symbols { _ = @play(symbol, Int(gaps.get(index) else 1000) * 1ms) }
}

pub fn Performer.place(edit self, index: Int) -> Update { @note(@follower.place(index)) }

fn Performer.note(edit self, take update: Update) -> Update {
  for report in update.reports {
    performed_at: Duration? = if report.outcome is :due(delay) { @now - delay } else { none }
    @reports.push(report)
    @prompts.push(Prompt { at: report.cue.at, pass: report.pass, performed_at })
  }

  update
}

// The reports for a whole performance, with the exact likeness.
pub fn reports_for(take script: Script<Int>, symbols: [Int], gaps: [u16] = []) -> List<CueReport> {
  var performer = Performer(script)
  performer.perform(symbols, gaps)
  performer.reports
}
