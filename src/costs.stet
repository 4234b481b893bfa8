// How unlikely each thing that a performer may do is.
//
// A cost of 100 makes an explanation e times less likely, so the costs of its steps add up. They
// are whole numbers so that identical passages tie exactly.

// How alike a written symbol and an observed one are, from 0 for unrelated to 1 for the same.
pub type Likeness = F64 where 0.0 <= it <= 1.0

// What it costs to take an observation for a symbol, from 0 for the same to a slip for unrelated.
pub type Mismatch = Int where 0 <= it <= slip

// How many symbols one slip leaves out or goes back over.
pub type SlipLength = Int where 1 <= it <= 3

// One wrong, extra, missing or restated symbol.
pub const slip = 500

// Each further symbol that the same slip leaves out or goes back over.
const longer_slip = 75

// Leaving the script, for an aside or a jump, and coming back to it.
pub const leaving = 400
pub const returning = 400

// Picking one place in the script costs less than this, even in the longest list that there can be.
const worst_place = 4000

// A candidate that trails the best by more than this is never kept.
pub const widest_beam = returning + worst_place + slip

// A rival that's this close leaves the follower torn, however little confidence its user asks for.
pub const close_margin = 100

// The most that an observation costs during an aside. It's less than a slip, so that a run of
// symbols that fit nowhere is taken for an aside.
pub const worst_aside = 280 + unknown_timing

// Timing is weaker evidence than the symbols are. However long a pause is, it costs only this.
pub const worst_timing = 200

// The timing of a step for which the script gives none, such as an extra symbol.
pub const unknown_timing = 100

// How far a stride's time usually is from what's expected, as the logarithm of their ratio.
const timing_spread = 0.35

// People can't time things more finely than this, which matters for symbols that come together.
const timing_jitter = 30ms

// This rounds up, so only a perfect match is free.
pub fn of_mismatch(likeness: Likeness) -> Mismatch {
  claim if likeness == 1.0 { result == 0 }
  claim if is_alike(result) { likeness > 0.499 }

  ((1.0 - likeness) * F64(slip)).ceil().to_int(0, slip) else panic("a likeness is from 0 to 1")
}

// Whether a match is good enough to suggest that the performer has moved to its symbol.
pub fn is_alike(mismatch: Int) -> Bool { mismatch <= slip / 2 }

// Leaving out some symbols, or going back over them.
pub fn of_slip(symbols: SlipLength) -> Int { slip + (symbols - 1) * longer_slip }

pub fn of_timing(expected: Duration, taken: Duration) -> Int {
  require expected >= 0s, taken >= 0s

  claim 0 <= result <= worst_timing

  ratio = (taken + timing_jitter).float_seconds() / (expected + timing_jitter).float_seconds()
  error = ratio.ln() / timing_spread
  (100.0 * error * error / 2.0).to_int_clamped(0, worst_timing)
}

// Coming back to the script at one particular place, when any would do.
pub fn of_landing(script_size: Size) -> Int {
  claim returning <= result <= returning + worst_place

  returning + of_weight(1.0 / F64(script_size + 1), worst_place)
}

// An observation during an aside, given how well it would fit at a random place in the script. A
// symbol that's common there is no surprise, so matching it is little evidence of being back.
pub fn of_aside(mean_weight: F64) -> Int { of_weight(mean_weight, worst_aside) }

fn of_weight(weight: F64, most: Int) -> Int {
  require most >= 0

  claim 0 <= result <= most

  (-100.0 * weight.ln()).to_int_clamped(0, most)
}

// How likely an explanation is, compared with one that costs nothing.
pub fn weight(cost: Int) -> F64 { (F64(cost) / -100.0).exp() }
