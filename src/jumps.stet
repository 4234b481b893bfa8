// Decides whether a jump or a placing takes a repeat.
//
// A candidate that goes round a repeat within a slip of its end says so itself, in its move. A jump
// has no such move, since the search only learns where it landed. So these modules decide:
//
// - origin keeps the place that it's measured from, and so which passages were finished.
// - landings says which of those passages a jump to each symbol repeats. That's the main rule.
//
// Three more keep a repeat that the main rule would miss:
//
// - restarts, where the jump sounded like going on until it was past the passage's first half.
// - short_jumps, where it was so short that the search prefers to read it as slips.
// - held_repeats, where a candidate had made the turn, and the performer is found further on.
//
// And two hold back a repeat that hasn't been shown:
//
// - lead_ins rules out a turn on wrong symbols that's really a retake from before the passage.
// - unheard_passages keeps cues from firing when only a placing says that their passage is
//   repeated.
//
// The search tells `Jumps` of each observation, each placing and each time that it's sure. When it
// looks for the performer everywhere, it asks `Arrivals` what a jump to each symbol would take.

import ./candidate { Candidate }
import ./costs
import ./held_repeats
import ./landings { Landings }
import ./lead_ins { LeadIns }
import ./observation { Observation }
import ./origin { Origin }
import ./restarts { Restarts }
import ./script { Layout, Repeat }
import ./short_jumps { ShortJumps }
import ./times { Times }
import ./trail { Mark, Trail }
import ./unheard_passages { UnheardPassages }

pub type Jumps {
  pub readonly origin: Origin = Origin {},
  restarts: Restarts = Restarts(),
  pub readonly short_jumps: ShortJumps = ShortJumps(),
  pub readonly lead_ins: LeadIns = LeadIns(),
  pub readonly unheard_passages: UnheardPassages = UnheardPassages(),
}

pub fn Jumps.new() -> Jumps { Jumps {} }

// Takes in an observation, which is out of place if it fitted none of the candidates well. Those
// are from before it, with the leader first.
pub fn Jumps.advance<Symbol: Owned>(
  edit self,
  observation: Observation<Symbol>,
  is_out_of_place: Bool,
  candidates: [Candidate],
  layout: Layout,
  times: Times,
) {
  require not candidates.is_empty()

  claim identical(@origin, old @origin) and @unheard_passages == old @unheard_passages
  claim if (old self).fits(layout) { @fits(layout) }
  claim if (old self).keeps_count(layout, times) { @keeps_count(layout, times) }
  claim every at: Int {
    if @could_fire(at) { (old self).could_fire(at) or observation.is_heard_at(at) }
  }

  claim every repeat: Repeat {
    if @may_have_taken(repeat) and not (old self).may_have_taken(repeat) {
      @origin.is_jump_back(repeat, observation, layout)
    }
  }

  @lead_ins = @lead_ins.after(observation, is_out_of_place, layout)
  @restarts = @restarts.after(observation, @origin, layout, times)
  @short_jumps = @short_jumps.after(observation, candidates, @origin, layout, times)
}

// Takes in the candidates that the observation has left.
pub fn Jumps.listen<Symbol: Owned>(
  edit self,
  observation: Observation<Symbol>,
  candidates: [Candidate],
) {
  claim identical(self, Jumps { ..old self, unheard_passages: @unheard_passages })
  claim @unheard_passages.are_left_of(old @unheard_passages, observation)
  claim if (old @unheard_passages).all.is_empty() { @unheard_passages.all.is_empty() }

  @unheard_passages.listen(observation, candidates)
}

// Takes in a leader that the follower is sure of, and returns what happened on the way there.
pub fn Jumps.confirm(edit self, leader: Candidate, layout: Layout, times: Times) -> List<Mark> {
  stand_in = @short_jumps.stand_in_for(leader)
  trail = stand_in else leader.trail
  marks = trail.marks()
  takes_repeat = marks.any(mark => mark is :repeated(_))

  @origin.confirm(leader, trail, takes_repeat, layout, times)
  @short_jumps = ShortJumps()
  if takes_repeat { @restarts = Restarts() }
  marks
}

// The repeat that a placing at the symbol would take. An operator's word has no opening to mistake,
// so restarts don't come into it.
pub fn Jumps.repeat_for_placing(self, symbol: Size, layout: Layout, times: Times) -> Repeat? {
  claim if result is some(repeat) {
    times.has_room_for(repeat, layout.repeats)
      and @origin.may_land_in(repeat, symbol, layout.repeats)
  }

  var landings = @landings(Restarts(), layout, times)
  landings.repeat_at(symbol)
}

// Takes in a placing and the repeat that it takes, and forgets the jumps that were under way.
internal fn Jumps.place(edit self, symbol: Size, turn: Repeat?) {
  proved require if turn is some(repeat) { 0 <= repeat.from <= symbol }

  @origin.note_placing(symbol, turn)
  @restarts = Restarts()
  @short_jumps = ShortJumps()
  if turn is some(repeat) { @unheard_passages.add(repeat) }
}

fn Jumps.landings(self, restarts: Restarts, layout: Layout, times: Times) -> Landings {
  Landings(
    @origin.finished_from(0, layout, times),
    @origin.nearly_finished(layout, times),
    restarts,
  )
}

// What a jump to each symbol would have taken. The symbols have to be asked about in order.
pub type Arrivals { landings: Landings, contenders: List<Candidate> }

internal fn Jumps.arrivals(
  self,
  candidates: [Candidate],
  confidence_needed: F64,
  layout: Layout,
  times: Times,
) -> Arrivals {
  proved require every candidate in candidates { candidate.cost <= costs.widest_beam }

  claim result.may_be_asked(0) and result.are_from(self, candidates, layout, times)

  Arrivals {
    landings: @landings(@restarts, layout, times),
    contenders: held_repeats.contenders(candidates, confidence_needed),
  }
}

// The trail of a jump, up to the symbol where it lands. It starts afresh, unless it bears out a
// repeat that was being held.
internal fn Arrivals.trail_to(edit self, symbol: Size, layout: Layout, times: Times) -> Trail {
  proved require @may_be_asked(symbol)

  if held_repeats.trail_to(symbol, @contenders) is some(held) { return held }

  repeat = @landings.repeat_at(symbol) else return Trail()
  Trail().after_turn(repeat, layout, times)
}

// It holds nothing in a script that has no repeats.
pub spec fn Jumps.fits(self, layout: Layout) -> Bool {
  not layout.repeats.is_empty() or (@short_jumps.is_empty() and @unheard_passages.all.is_empty())
}

pub spec fn Jumps.could_fire(self, at: Int) -> Bool { @short_jumps.could_fire(at) }

// A jump that would take the repeat is under way.
pub spec fn Jumps.may_have_taken(self, repeat: Repeat) -> Bool {
  @restarts.has(repeat) or @short_jumps.holds(:repeated(repeat))
}

pub spec fn Jumps.keeps_count(self, layout: Layout, times: Times) -> Bool {
  @short_jumps.keeps_count(layout, times) and @restarts.keeps_count(layout, times)
}

pub spec fn Arrivals.may_be_asked(self, symbol: Int) -> Bool { @landings.may_be_asked(symbol) }

// Its passages are ones that have been finished or nearly so, or may have been jumped to already.
// Its held repeats are those of candidates that have heard each time through.
pub spec fn Arrivals.are_from(
  self,
  jumps: Jumps,
  candidates: [Candidate],
  layout: Layout,
  times: Times,
) -> Bool {
  @landings.are_from(jumps.origin, layout, times)
    and (every repeat: Repeat {
      if @landings.is_restarted(repeat) { jumps.restarts.has(repeat) }
    })
    and every contender in @contenders {
      not contender.has_unheard_time()
        and any candidate in candidates { identical(candidate, contender) }
    }
}
