import ../examples/rider { Leg }
import ../plan/plan { Step }
import ../rides { easy, four_by_five, review_of, told, verdicts }

// The start, end and marks of each effort that might be five minutes at 300 W.
fn proposed(legs: List<Leg>) -> List<(Size, Size, Marks)> {
  step = Step { seconds: 300, watts: 300, is_hard: true }
  interval = Interval { due: 0, rest_before: 0, steps: [step] }
  efforts_for(rider.smooth(legs), interval, 280).map(it => (it.span.start, it.span.end, it.fit))
}

test "an exact effort gets full marks, and one that's short or weak gets fewer" {
  expect proposed([:steady(60, 150), :steady(300, 300), :stop(60)]) == [(60, 360, 1000)]
  expect proposed([:steady(150, 300)]) == [(0, 150, 375)]
  expect proposed([:steady(300, 240)]) == [(0, 300, 700)]
}

test "a brief surge, easy riding and a very long climb are no attempts" {
  expect proposed([each(Leg.steady(74, 300), Leg.steady(300, 205), Leg.steady(901, 300))])
    .is_empty()
}

test "two pieces with a stop between them may be one effort or two" {
  expect proposed([:steady(150, 300), :stop(60), :steady(150, 300)])
    == [(0, 360, 940), (0, 150, 375), (210, 360, 375)]
}

test "two pieces with a rest between them are never one effort" {
  pause = each(Leg.steady(60, 150), Leg.stop(181))
  expect proposed([:steady(150, 300), pause, :steady(150, 300)]).map(it => it.2) == [375, 375]
}

test "the rider may have been working during a gap, so it can make up the length" {
  expect proposed([:steady(120, 300), :gap(60), :steady(120, 300)]).has((0, 300, 940))
}

test "a fading effort keeps its tail" {
  expect proposed([:ramp(300, 340, 220), :steady(60, 150)]).has((0, 300, 901))
}

test "a pause that's over the limit splits an effort, and the other part is an extra" {
  expect told("15min easy, 5min 310W", "15@160 3@310 3@0 2@310 15@160") == ["Interrupted 15:00"]
  expect told("15min easy, 5min 310W", "15@160 3@310 4@0 2@310 15@160")
    == ["Cut short 15:00", "Extra 22:00 to 24:00"]

  expect told("15min easy, 20min 280W", "15@160 12@280 2@120 8@280 15@160") == ["Interrupted 15:00"]
  expect told("15min easy, 20min 280W", "15@150 12@280 2:30@120 8@280 15@150")
    == ["Cut short 15:00", "Extra 29:30 to 37:30"]
}

test "short repeats with a coast between them pass for one" {
  expect told(four_by_five, "15@160 2@310 3@0 2@310 3@0 2@310 3@0 2@310 15@150")
    == ["Interrupted 15:00", "Interrupted 25:00", "Skipped", "Skipped"]
}

test "an effort that goes on too long isn't trimmed to look right" {
  ride = rider.jagged([:steady(900, 150), :steady(380, 310), :steady(900, 150)], each(0..50))
  expect verdicts(review_of("15min easy, 5min 310W", ride)) == [:ran_long]
  expect told("20min easy, 3 x (1min 125%, 2min 85%)", "20@150 {"1@350 2@238 ".repeat(4)} 20@150")
    == ["Ran long 20:00"]
}

test "a short effort is found at the very least power that's on target" {
  expect told("10min easy, 1min 80%", "10@150 1@201 10@150") == ["On target 10:00"]
}

test "an hour's effort is still one effort after forty junctions" {
  stretch = [Leg.steady(90, 240), :stop(20)]
  ride = rider.smooth([easy(600)] + List.filled(40, stretch).flat_map(legs => legs) + [easy(600)])
  effort = review_of("10min easy, 1h 240W", ride).entries[0].performance()?.effort
  expect effort?.span.start == 600 and effort?.seconds() == 3600
}
