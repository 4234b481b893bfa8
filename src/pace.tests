// The pace after some strides that are each written as a second long.
fn pace_after(times: [Duration]) -> Pace {
  var pace = Pace()
  for taken in times { pace.record(Stride { written: 1s, taken }) }
  pace
}

test "the pace is as written until it has been measured" {
  expect Pace().speed == 1.0
  expect pace_after([250ms]).speed == 4.0
  expect pace_after([250ms]).time_for(2s) == 500ms
}

test "uneven timing is averaged" { expect pace_after([300ms, 300ms, 800ms, 600ms]).speed == 2.0 }

test "a pause or a blip doesn't change the pace" {
  expect pace_after([500ms, each(1m, 2s, 10ms, 0s), 500ms]).speed == 2.0
  expect pace_after([500ms, 1m]).speed == 2.0
}

test "the pace follows a change of tempo" {
  later = each(100ms, 800ms, 10s)
  expect pace_after(List.filled(50, 1s) + List.filled(window, later)).time_for(1s) == later
}

test "the pace comes from the last 12 strides" {
  expect pace_after([2s].list() + List.filled(11, 1s)).speed == 12.0 / 13.0
  expect pace_after([2s].list() + List.filled(12, 1s)).speed == 1.0
}

test "a stride is left out if it's over three times slower or faster than the median" {
  expect pace_after([3s, 3s, 9s]).time_for(1s) == 5s
  expect pace_after([3s, 3s, 3s, 1s]).time_for(1s) == 2.5s
  expect pace_after([3s, 3s, each(9001ms, 999ms)]).time_for(1s) == 3s
}

test "rounding doesn't leave out a stride that's just three times slower than the median" {
  var pace = Pace()
  for written in [700ms, 2100ms] { pace.record(Stride { written, taken: 100ms }) }
  expect pace.time_for(1400ms) == 100ms
}

test "a time that's too long to hold is the longest that there is" {
  forever = Duration.from_ms(Int.max_value())
  expect pace_after([forever]).time_for(1h) == forever
}

test "any strides give a speed that can be divided by" (strides: List<Stride>) {
  var pace = Pace()
  for stride in strides { pace.record(stride) }
  expect pace.speed.is_finite() and pace.speed > 0.0
}

test "the pace is in doubt after four unsure observations in a row" {
  var pace = Pace()
  for _ in 0..3 { pace.doubt() }
  expect not pace.is_in_doubt()
  pace.doubt()
  expect pace.is_in_doubt()
}

test "one sure observation starts the count of unsure ones again" {
  var pace = Pace()
  for _ in 0..4 { pace.doubt() }
  pace.trust()
  pace.doubt()
  expect not pace.is_in_doubt()
}
