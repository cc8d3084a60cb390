// A plan and the ride that answered it.
import ./matching/corrections { Corrections }
import ./plan/parser
import ./plan/plan { Ftp, Plan }
import ./ride/ride { Ride }

pub data Workout {
  plan_text: Text,
  plan: Plan,
  ride: Ride,
  corrections: Corrections = Corrections(),
}

pub fn Workout.new(plan_text: Str, ftp: Ftp, take ride: Ride) -> Workout {
  Workout { plan_text, plan: parser.parse(plan_text, ftp), ride }
}

// Holds another plan against the same ride.
pub fn Workout.with_plan(self, plan_text: Str, take plan: Plan) -> Workout {
  corrections = @corrections.carried_over(@plan.intervals(), plan.intervals())
  Workout { plan_text, plan, ride: @ride, corrections }
}

pub fn Workout.title(self) -> Str {
  if @plan.title.is_empty() { "Workout" } else { @plan.title }
}

test "a mark stays while the intervals up to it keep their lengths" {
  (text, kept) = each(
    ("10min easy, 4 x 5min 320W / 2min easy", "1 3"),
    ("3 x 5min 300W / 3min easy", "1"),
    ("2 x 5min 300W / 3min easy, 2 x 4min 300W / 3min easy", "1"),
    ("15s sprint, 1min easy, 4 x 5min 300W / 3min easy", ""),
  )

  unmarked = Workout("4 x 5min 300W / 3min easy", 280, Ride { readings: [200] })
  marked = Workout { ..unmarked, corrections: Corrections([1, 3]) }
  changed = marked.with_plan(text, parser.parse(text, 250))
  expect changed.corrections.struck_out().map(at => "{at}").join(" ") == kept
}
