test "the trace goes down to zero for coasting, and breaks at a gap" {
  ride = Ride { readings: [100, 0, none, none, 150] }
  frame = Frame { shown: ride.whole(), top_watts: 200 }
  expect frame.trace(ride, ride.whole()) == "M0 100V50L10 50L30 100H40V100M80 100V25L90 25H100V100"
  expect frame.bands(ride.gaps(ride.whole())) == "M40 0H80V100H40Z"
  expect frame.trace(ride, Span { start: 2, end: 4 }) == ""
}

test "a long ride is drawn as averages, which leave out missing seconds" {
  ride = Ride { readings: [100, 300, 0, 200, none, 400, none, none] }
  expect bars(ride, ride.whole(), 2).map(bar => bar.watts) == [200, 100, 400]
  expect [720, 721, 7200].map(end => seconds_per_point(Span { start: 0, end })) == [1, 2, 10]
}

test "ticks fall on round numbers" {
  frame = Frame { shown: Span { start: 1310, end: 1740 }, top_watts: 410 }
  expect frame.time_ticks() == [1320, 1380, 1440, 1500, 1560, 1620, 1680, 1740]
  expect frame.watt_ticks() == [100, 200, 300]
}
