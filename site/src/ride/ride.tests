test "coasting lowers an average, and a missing second doesn't" {
  expect average([300, 0, 300]) == 200
  expect average([300, none, 300]) == 300
  expect average([100, 101]) == 101
  expect average([0, 0]) == 0
  expect average([none, none]) is none
}

test "gaps are found at either end and in the middle, and coasting isn't one" {
  ride = Ride { readings: [none, 0, none, none, 200, none] }
  expect ride.gaps(ride.whole()).map(gap => (gap.start, gap.end)) == [(0, 1), (2, 4), (5, 6)]
  expect ride.gaps(Span { start: 3, end: 5 }) == [Span { start: 3, end: 4 }]
}
