// Estimates how fast a performance is going, compared with the script's written lengths.

// Enough strides to smooth out uneven timing, and few enough to keep up with a change of tempo.
const window = 12

// A stride that's over this many times slower or faster than the typical one is a pause or a blip.
const outlier_ratio = 3

// The pace is in doubt once the follower has been unsure for longer than one slip can last.
const max_doubts = 4

type Doubts = Int where 0 <= it <= max_doubts

// The way from one symbol to the next: how long it should take as written, and how long it took.
pub data Stride { written: Duration, taken: Duration }

pub type Pace {
  // 1 is as written, and 2 is twice as fast.
  pub readonly speed: F64 = 1.0,
  recent: List<Stride> = [],

  // How many observations in a row have left the follower unsure.
  doubts: Doubts = 0,
}
  claim is_measurable(@speed)
  claim @recent.size <= 12 and every stride in @recent { stride.is_timed() }

pub fn Pace.new() -> Pace { Pace {} }

pub fn Pace.record(edit self, stride: Stride) {
  spec all = old @recent + [stride]

  claim if stride.is_timed() {
    @recent == all[max(all.size - 12, 0)..] and @speed == steady_speed(@recent)
  } else {
    identical(self, old self)
  }

  if not stride.is_timed() { return }

  @recent.push(stride)
  if @recent.size > window { @recent.remove(0) }
  @speed = steady_speed(@recent)
}

pub fn Pace.trust(edit self) { @doubts = 0 }

pub fn Pace.doubt(edit self) { @doubts = min(@doubts + 1, max_doubts) }

// Whether the performer may have changed their tempo without its being measured.
pub fn Pace.is_in_doubt(self) -> Bool { @doubts == max_doubts }

// How long something will take at this pace.
pub fn Pace.time_for(self, written: Duration) -> Duration {
  claim if written >= 0s { result >= 0s }

  // Like the rest of a Duration's arithmetic, this stops at the longest Duration that there is.
  Duration.from_float_seconds(written.float_seconds() / @speed)
    else Duration.from_ms(Int.max_value())
}

// The overall speed of the strides that are near the median. The median alone would be too fast
// for speech, in which most words are short and a few are long.
fn steady_speed(strides: [Stride]) -> F64 {
  require not strides.is_empty()
  proved require every stride in strides { stride.is_timed() }

  claim is_measurable(result)

  // Of two middle strides this takes the faster, since the slower may be a pause.
  median = strides.sorted_by(stride => stride.speed())[strides.size / 2]

  var steady = Stride { written: 0s, taken: 0s }
  for at, stride in strides {
    invariant steady.written >= 0s and steady.taken >= 0s
    invariant if strides[..at].has(median) { steady.is_timed() }

    if not stride.is_far_faster_than(median) and not median.is_far_faster_than(stride) {
      steady.written += stride.written
      steady.taken += stride.taken
    }
  }

  steady.speed()
}

// Symbols that are written or heard together say nothing about speed.
fn Stride.is_timed(self) -> Bool { @written > 0s and @taken > 0s }

fn Stride.speed(self) -> F64 {
  claim if @is_timed() { is_measurable(result) }

  @written.float_seconds() / @taken.float_seconds()
}

// This is in whole numbers, so that rounding can't leave out a stride that's just at the limit.
fn Stride.is_far_faster_than(self, other: Stride) -> Bool {
  i128(@written.micros()) * other.taken.micros()
    > i128(other.written.micros()) * @taken.micros() * outlier_ratio
}

// The ratio of any two positive Durations is in this range.
spec fn is_measurable(speed: F64) -> Bool { 1e-19 <= speed <= 1e19 }
