// A plan and the ride that answered it.
import ./plan/parser
import ./plan/plan { Ftp, Plan }
import ./ride/ride { Ride }

// `struck_out` has the positions of the intervals that the coach has marked as skipped.
pub data Workout { plan_text: Text, plan: Plan, ride: Ride, struck_out: List<Size> = [] }

pub fn Workout.new(plan_text: Str, ftp: Ftp, take ride: Ride) -> Workout {
  Workout { plan_text, plan: parser.parse(plan_text, ftp), ride }
}

// Holds another plan against the same ride. A mark stays if it's still on the same interval, going
// by the lengths of that one and those before it.
pub fn Workout.with_plan(self, plan_text: Str, take plan: Plan) -> Workout {
  before = @plan.intervals().map(it => it.seconds())
  after = plan.intervals().map(it => it.seconds())
  struck_out =
    @struck_out.filter(at => at < min(before.size, after.size) and before[..=at] == after[..=at])
  Workout { plan_text, plan, ride: @ride, struck_out }
}

pub fn Workout.title(self) -> Str {
  if @plan.title.is_empty() { "Workout" } else { @plan.title }
}

test "a mark stays while the intervals up to it keep their lengths" {
  (text, kept) = each(
    ("10min easy, 4 x 5min 320W / 2min easy", "1 3"),
    ("3 x 5min 300W / 3min easy", "1"),
    ("2 x 5min 300W / 3min easy, 2 x 4min 300W / 3min easy", "1"),
    ("15s sprint, 1min easy, 4 x 5min 300W / 3min easy", ""),
  )

  unmarked = Workout("4 x 5min 300W / 3min easy", 280, Ride { readings: [200] })
  changed = Workout { ..unmarked, struck_out: [1, 3] }.with_plan(text, parser.parse(text, 250))
  expect changed.struck_out.map(at => "{at}").join(" ") == kept
}
