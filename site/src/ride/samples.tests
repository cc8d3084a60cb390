test reading_of {
  0.0    => 0
  0.4    => 0
  210.5  => 211
  3000.4 => 3000
  3000.5 => none
  -0.5   => none
}

fn readings_at(times: List<F64>) -> List<Reading> {
  ride_from(times.map(time => Sample { time, reading: 200 })).readings
}

test "a sample goes to its nearest second, counting from the first" {
  expect readings_at([100.7, 102.1, 103.3]) == [200, 200, none, 200]
  expect readings_at([0.0, 86_399.4]).size == 86_400
}

test "a time that's too large to count from is refused" {
  expect readings_at([0.0, each(86_399.5, 1e300, -1e300)]) fails Unreadable { .. }
  expect readings_at([F64.max_value() * 60.0, F64.max_value() * 60.0]) fails Unreadable { .. }
}
