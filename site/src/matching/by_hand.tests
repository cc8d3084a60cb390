import ../examples/rider { Leg }
import ../review/verdict { Verdict }
import ../rides { by_hand, four_by_five, hard, intervals_of, told, told_of }

// What's left of the whole ride as a hand match for the workout's one interval, and its pauses.
fn edges_and_pauses(workout: Str, legs: List<Leg>) -> List<(Int, Int)> {
  (ride, interval) = (rider.smooth(legs), intervals_of(workout)[0])
  span = trimmed(ride.whole(), ride, interval) else return []
  ([span] + effort_by_hand(span, ride, interval).pauses).map(it => (it.start, it.end))
}

test "the ends lose what's missing or under half of the lowest target, and nothing else" {
  workout = each("5min 310W", "5min 309W", "1min 400W, 2min 310W")
  slack: List<Leg> = [:gap(2), :steady(3, 154), :stop(4)]
  work: List<Leg> = [:steady(1, 155), :stop(5), :steady(20, 310), :steady(1, 155)]
  expect edges_and_pauses(workout, slack + work + slack) == [(9, 36)]
  expect edges_and_pauses(workout, work) == [(0, 27)]
  expect edges_and_pauses(workout, slack).is_empty()
}

test "a pause is more than 10 slack seconds in a row, of any kinds and any length" {
  expect edges_and_pauses("5min 310W", [hard(60), :stop(4), :gap(3), :steady(3, 154), hard(60)])
    == [(0, 130)]
  expect edges_and_pauses("5min 310W", [hard(60), :stop(4), :gap(4), :steady(3, 154), hard(60)])
    == [(0, 131), (60, 71)]
  expect edges_and_pauses("5min 310W", [hard(60), :stop(10), :steady(1, 155), :stop(10), hard(60)])
    == [(0, 141)]
  expect edges_and_pauses("5min 310W", [hard(60), :steady(3600, 100), hard(60), :gap(11), hard(60)])
    == [(0, 3791), (60, 3660), (3720, 3731)]
}

test "a hand match goes on across a gap of any length" {
  ride = "15@160 1:15@310 3:01@gap 1:15@310 {"3@140 5@310 ".repeat(3)} 15@150"
  review = by_hand(ride, [(1, "15:00", "20:31")])
  expect told_of(review)
    == ["Partly recorded 15:00 by hand", "On target 23:31", "On target 31:31", "On target 39:31"]
  expect review.entries[0].verdicts() == [:partly_recorded]
  expect review.entries[0].performance()?.watts == some(310)
}

test "a hand match is judged apart from its own kind of pause, at any power" {
  (attempt, verdict, percent) = each(
    ("2:30@310 0:11@154 2:19@310", Verdict.interrupted, 100),
    ("2:30@310 0:11@155 2:19@310", Verdict.on_target, 98),
    ("2:30@310 0:10@154 2:20@310", Verdict.on_target, 98),
    ("5@190", Verdict.under, 61),
  )

  ride = "15@160 {attempt} {"3@140 5@310 ".repeat(3)} 15@150"
  first = by_hand(ride, [(1, "15:00", "20:00")]).entries[0]
  expect first.verdicts() == [verdict] and first.performance()?.percent() == some(percent)
  expect (told(four_by_five, ride)[0] == "Skipped") == (attempt == "5@190")
}
