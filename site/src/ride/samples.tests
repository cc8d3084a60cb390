test reading_of {
  0.0    => 0
  0.4    => 0
  210.5  => 211
  3000.4 => 3000
  3000.5 => none
  -0.5   => none
}

fn readings_at(times: List<F64>) -> List<Reading> {
  ride_from(times.map(time => Sample { time, reading: 200 })).readings
}

test "a sample goes to its nearest second, counting from the first" {
  expect readings_at([100.7, 102.1, 103.3]) == [200, 200, none, 200]
  expect readings_at([0.0, 86_399.4]).size == 86_400
}

test "a time that's too large to count from is refused" {
  expect readings_at([0.0, each(86_399.5, 1e300, -1e300)]) fails Unreadable { .. }
  expect readings_at([F64.max_value() * 60.0, F64.max_value() * 60.0]) fails Unreadable { .. }
}

fn laid_out(timed: List<(F64, Reading)>, spacing: Spacing) -> List<Reading> {
  ride_from(timed.map(((time, reading)) => Sample { time, reading }), spacing).readings
}

test "a reading lasts until the next, and the last one for the whole spacing" {
  expect laid_out([(0.0, 200), (3.0, 0), (4.0, 300)], 3) == [200, 200, 200, 0, 300, 300, 300]
  expect laid_out([(7.0, 200)], 2) == [200, 200]
}

test "what a reading doesn't reach of a longer jump is missing" {
  expect laid_out([(0.0, 200), (3.0, 300)], 2) == [200, 200, none, 300, 300]
  expect laid_out([(0.0, 200), (600.0, 300)], 5).count(it => it is none) == 595
}

test "a blank ends the reading before it, and is missing for as long as it lasts" {
  expect laid_out([(0.0, 200), (1.0, none), (3.0, 300), (6.0, none)], 3)
    == [200, none, none, 300, 300, 300, none, none, none]
}

test "several samples in one second last as their average" {
  expect laid_out([(0.0, 100), (0.2, 300), (0.4, none), (2.0, 250)], 2) == [200, 200, 250, 250]
}

test "the last reading's seconds count toward the 24 hours" {
  spacing = Spacing(each(1..=10))
  expect laid_out([(0.0, 200), (F64(86_400 - spacing), 200)], spacing).size == 86_400
  expect laid_out([(0.0, 200), (F64(86_401 - spacing), 200)], spacing) fails Unreadable {
    message: "This ride is over 24 hours long.",
  }
}

test "time can't go backward, even into the seconds that a reading lasts for" {
  expect laid_out([(0.0, 200), (4.0, 200), (3.0, 200)], 5) fails Unreadable {
    message: "The time goes backward at reading 3.",
  }
}

// Looks back from a second for the latest one that has samples.
fn slowly(second: Int, timed: [(Int, Reading)], spacing: Int) -> Int? {
  for back in 0..spacing {
    taken = timed.filter(it => it.0 == second - back)
    if taken.is_empty() { continue }
    watts = taken.filter_map(it => it.1)
    return (F64(watts.sum()) / F64(watts.size)).round().to_int()
  }

  none
}

type Step = Int where 0 <= it <= 13

test "any samples are laid out as a slow model says" (
  first: Watts,
  later: List<(Step, Reading)>,
  spacing: Spacing,
) {
  var timed: List<(Int, Reading)> = [(0, first)], now = 0
  for (step, reading) in later {
    now += step
    timed.push((now, reading))
  }

  expect laid_out(timed.map(it => (F64(it.0), it.1)), spacing)
      .map(it => it.map(watts => Int(watts)))
    == List.filled_by(now + spacing, second => slowly(second, timed, spacing))
}
