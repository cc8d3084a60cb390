// A plan and the ride that answered it.
import ./matching/corrections { Corrections, Refusal }
import ./plan/parser
import ./plan/plan { Ftp, Plan }
import ./ride/ride { Ride }
import ./ride/span { Span }

pub data Workout {
  plan_text: Text,
  plan: Plan,
  ride: Ride,
  corrections: Corrections = Corrections(),
}

pub fn Workout.new(plan_text: Str, ftp: Ftp, take ride: Ride) -> Workout {
  Workout { plan_text, plan: parser.parse(plan_text, ftp), ride }
}

// Holds another plan against the same ride.
pub fn Workout.with_plan(self, plan_text: Str, take plan: Plan) -> Workout {
  corrections = @corrections.carried_over(@plan.intervals(), plan.intervals(), @ride)
  Workout { plan_text, plan, ride: @ride, corrections }
}

pub fn Workout.match_by_hand(edit self, position: Size, stretch: Span) -> Refusal? {
  @corrections.match_by_hand(position, stretch, @ride, @plan.intervals()[position])
}

pub fn Workout.title(self) -> Str {
  if @plan.title.is_empty() { "Workout" } else { @plan.title }
}

test "a mark stays while the intervals up to it keep their lengths" {
  (text, kept) = each(
    ("10min easy, 4 x 5min 320W / 2min easy", "1 3"),
    ("3 x 5min 300W / 3min easy", "1"),
    ("2 x 5min 300W / 3min easy, 2 x 4min 300W / 3min easy", "1"),
    ("15s sprint, 1min easy, 4 x 5min 300W / 3min easy", ""),
  )

  unmarked = Workout("4 x 5min 300W / 3min easy", 280, Ride { readings: [200] })
  marked = Workout { ..unmarked, corrections: Corrections([1, 3]) }
  changed = marked.with_plan(text, parser.parse(text, 250))
  expect changed.corrections.marked_skipped().map(at => "{at}").join(" ") == kept
}

test "a hand match stays by the same rule, and is trimmed for its new target" {
  (text, kept) = each(
    ("2 x 5min 320W / 1min easy", "0: 0-4, 1: 4-6"),
    ("2 x 5min 322W / 3min easy", "0: 1-3, 1: 4-6"),
    ("2 x 5min 500W / 3min easy", "0: 1-3"),
    ("5min 300W, 3min easy, 4min 300W", "0: 0-4"),
    ("4min 300W, 3min easy, 5min 300W", ""),
  )

  ride = Ride { readings: [160, 300, 300, 160, 200, 200] }
  var workout = Workout("2 x 5min 300W / 3min easy", 280, ride)
  expect workout.match_by_hand(0, Span { start: 0, end: 4 }) is none
  expect workout.match_by_hand(1, Span { start: 4, end: 6 }) is none
  changed = workout.with_plan(text, parser.parse(text, 250)).corrections
  expect changed.hand_matches().map(((at, it)) => "{at}: {it.start}-{it.end}").join(", ") == kept
}
