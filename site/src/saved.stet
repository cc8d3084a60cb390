// The coach's own work, in the form in which the browser keeps it.
import json { Json }
import ./matching/corrections { Corrections }
import ./plan/parser
import ./plan/plan { Ftp }
import ./ride/pasted
import ./workout { Workout }

pub data Saved { plan: Text = "", ftp: Ftp = 250, ride: Text = "", struck_out: List<Size> = [] }
pub Saved is Json

// What she has typed in the dialog, and hasn't yet made into a workout.
pub data SavedDraft { plan: Text, ftp: Ftp?, ride: Text }
pub SavedDraft is Json

pub fn Saved.of(workout: Workout) -> Saved {
  Saved {
    plan: workout.plan_text,
    ftp: workout.plan.ftp,
    ride: pasted.write(workout.ride),
    struck_out: workout.corrections.struck_out(),
  }
}

// Returns none if nothing has been saved, or if it can no longer be read.
pub fn Saved.workout(self) -> Workout? {
  plan = parser.parse(@plan, @ftp) catch _ { return none }
  ride = pasted.read(@ride).ride catch _ { return none }
  Workout { plan_text: @plan, plan, ride, corrections: Corrections(@struck_out) }
}
