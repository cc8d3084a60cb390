fn best_watts(readings: List<Reading>, seconds: Size) -> Int? {
  ride = Ride { readings }
  best_effort(ride, ride.whole(), seconds)?.watts()
}

test "a best effort goes through coasting, but not through a gap" {
  expect best_watts([400, 0, 400, 100, 100, 100], 3) == 267
  expect best_watts([400, none, 400, 100, 100, 100], 3) == 200
  expect best_watts([400, none, 400, 100, none, 100], 3) is none
  expect best_watts([0, 0], 2) == 0
  expect best_watts([], 1) is none
}

test "only the seconds between the cursors count, and the first of two equal efforts wins" {
  ride = Ride { readings: [900, 200, 300, 200, 300, 900] }
  best = best_effort(ride, Span { start: 1, end: 5 }, 2)
  expect best == Best { span: Span { start: 1, end: 3 }, joules: 500 }
  expect best_effort(ride, Span { start: 1, end: 5 }, 5) is none
}
