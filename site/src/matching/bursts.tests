import ../examples/rider { Leg }

fn edges(legs: List<Leg>) -> List<(Size, Size)> {
  bursts(rider.smooth(legs), 240, 10).map(burst => (burst.start, burst.end))
}

test "a burst's edges are exact, even at the ends of the ride" {
  expect edges([:steady(60, 300), :steady(60, 150), :steady(30, 300)]) == [(0, 60), (120, 150)]
  expect edges([:steady(60, 150), :steady(2, 900), :steady(60, 150)]).is_empty()
}

test "a corner or a short dropout doesn't end a burst, but a stop or a long gap does" {
  expect edges([:steady(60, 300), :stop(10), :steady(60, 300)]) == [(0, 130)]
  expect edges([:steady(60, 300), :gap(8), :steady(60, 300)]) == [(0, 128)]
  expect edges([:steady(60, 300), :stop(11), :steady(60, 300)]) == [(0, 60), (71, 131)]
  expect edges([:steady(60, 300), :gap(9), :steady(60, 300)]) == [(0, 60), (69, 129)]
}
