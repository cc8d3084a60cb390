// A plan and the ride that answered it.
import ./plan/parser
import ./plan/plan { Ftp, Plan }
import ./ride/ride { Ride }

// `struck_out` has the positions of the intervals that the coach has marked as skipped.
pub data Workout { plan_text: Text, plan: Plan, ride: Ride, struck_out: List<Size> = [] }

pub fn Workout.new(plan_text: Str, ftp: Ftp, take ride: Ride) -> Workout {
  Workout { plan_text, plan: parser.parse(plan_text, ftp), ride }
}

pub fn Workout.title(self) -> Str {
  if @plan.title.is_empty() { "Workout" } else { @plan.title }
}
