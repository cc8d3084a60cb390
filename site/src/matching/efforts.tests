import ../examples/rider { Leg }
import ../plan/plan { Step }

// The start, end and marks of each effort that might be five minutes at 300 W.
fn proposed(legs: List<Leg>) -> List<(Size, Size, Marks)> {
  step = Step { seconds: 300, watts: 300, is_hard: true }
  interval = Interval { due: 0, rest_before: 0, steps: [step] }
  efforts_for(rider.smooth(legs), interval, 280).map(it => (it.span.start, it.span.end, it.fit))
}

test "an exact effort gets full marks, and one that's short or weak gets fewer" {
  expect proposed([:steady(60, 150), :steady(300, 300), :stop(60)]) == [(60, 360, 1000)]
  expect proposed([:steady(150, 300)]) == [(0, 150, 375)]
  expect proposed([:steady(300, 240)]) == [(0, 300, 700)]
}

test "a brief surge, easy riding and a very long climb are no attempts" {
  expect proposed([each(Leg.steady(74, 300), Leg.steady(300, 205), Leg.steady(901, 300))])
    .is_empty()
}

test "two pieces with a stop between them may be one effort or two" {
  expect proposed([:steady(150, 300), :stop(60), :steady(150, 300)])
    == [(0, 360, 940), (0, 150, 375), (210, 360, 375)]
}

test "two pieces with a rest between them are never one effort" {
  pause = each(Leg.steady(60, 150), Leg.stop(181))
  expect proposed([:steady(150, 300), pause, :steady(150, 300)]).map(it => it.2) == [375, 375]
}

test "the rider may have been working during a gap, so it can make up the length" {
  expect proposed([:steady(120, 300), :gap(60), :steady(120, 300)]).has((0, 300, 940))
}

test "a fading effort keeps its tail" {
  expect proposed([:ramp(300, 340, 220), :steady(60, 150)]).has((0, 300, 901))
}
