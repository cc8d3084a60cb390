import ../examples/rider { Leg }
import ../plan/parser

// What's left of the whole ride as a hand match for the workout's one interval, and its pauses.
fn edges_and_pauses(workout: Str, legs: List<Leg>) -> List<(Int, Int)> {
  (ride, interval) = (rider.smooth(legs), parser.parse(workout, 280).intervals()[0])
  span = trimmed(ride.whole(), ride, interval) else return []
  ([span] + effort_by_hand(span, ride, interval).pauses).map(it => (it.start, it.end))
}

test "the ends lose what's missing or under half of the lowest target, and nothing else" {
  workout = each("5min 310W", "5min 309W", "1min 400W, 2min 310W")
  slack: List<Leg> = [:gap(2), :steady(3, 154), :stop(4)]
  work: List<Leg> = [:steady(1, 155), :stop(5), :steady(20, 310), :steady(1, 155)]
  expect edges_and_pauses(workout, slack + work + slack) == [(9, 36)]
  expect edges_and_pauses(workout, work) == [(0, 27)]
  expect edges_and_pauses(workout, slack).is_empty()
}

test "a pause is more than 10 slack seconds in a row, of any kinds and any length" {
  hard = Leg.steady(60, 310)
  expect edges_and_pauses("5min 310W", [hard, :stop(4), :gap(3), :steady(3, 154), hard])
    == [(0, 130)]
  expect edges_and_pauses("5min 310W", [hard, :stop(4), :gap(4), :steady(3, 154), hard])
    == [(0, 131), (60, 71)]
  expect edges_and_pauses("5min 310W", [hard, :stop(10), :steady(1, 155), :stop(10), hard])
    == [(0, 141)]
  expect edges_and_pauses("5min 310W", [hard, :steady(3600, 100), hard, :gap(11), hard])
    == [(0, 3791), (60, 3660), (3720, 3731)]
}
