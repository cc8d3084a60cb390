// The workout that's on the page.
import ./examples/examples { Example }
import ./review/review { Review }
import ./workout { Workout }

pub var workout = Example.five_minutes.workout()

// This is none while the coach is looking at a workout of her own.
pub var example: Example? = :five_minutes

pub live review = Review(@workout.plan, @workout.ride, @workout.struck_out)

pub fn open_example(chosen: Example) {
  @workout = chosen.workout()
  @example = chosen
}
