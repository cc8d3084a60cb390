// The coach's own work, in the form in which the browser keeps it.
import json { Json }
import ./matching/corrections { Corrections }
import ./plan/parser
import ./plan/plan { Ftp }
import ./ride/pasted
import ./ride/span { Span }
import ./workout { Workout }

pub data Saved {
  plan: Text = "",
  ftp: Ftp = 250,
  ride: Text = "",
  marked_skipped: List<Size> = [],
  by_hand: List<SavedMatch> = [],
}

// The marks keep the name that they were first saved under.
pub Saved is Json { marked_skipped as "struck_out" }

pub data SavedMatch { position: Size, start: Size, end: Size }
pub SavedMatch is Json

// What she has typed in the dialog, and hasn't yet made into a workout.
pub data SavedDraft { plan: Text, ftp: Ftp?, ride: Text, spacing: Text = "1" }
pub SavedDraft is Json

pub fn Saved.of(workout: Workout) -> Saved {
  Saved {
    plan: workout.plan_text,
    ftp: workout.plan.ftp,
    ride: pasted.write(workout.ride),
    marked_skipped: workout.corrections.marked_skipped(),
    by_hand: workout.corrections.hand_matches()
      .map(((position, span)) => SavedMatch { position, start: span.start, end: span.end }),
  }
}

// Returns none if nothing has been saved, or if it can no longer be read.
pub fn Saved.workout(self) -> Workout? {
  plan = parser.parse(@plan, @ftp) catch _ { return none }
  ride = pasted.read(@ride).ride catch _ { return none }
  var workout = Workout { plan_text: @plan, plan, ride, corrections: Corrections(@marked_skipped) }

  // Another version of the page may have read the plan differently, so each one is checked again.
  for SavedMatch { position, start, end } in @by_hand {
    if position < workout.plan.intervals().size and start <= end <= workout.ride.length() {
      _ = workout.match_by_hand(position, Span { start, end })
    }
  }

  workout
}

test "a workout reads back with its marks and hand matches" {
  ride = pasted.read("seconds,watts\n0,\n1,300\n2,\n3,300\n4,300\n5,").ride
  var workout = Workout("3 x 5min 300W / 3min easy", 280, ride)
  expect workout.match_by_hand(2, Span { start: 4, end: 6 }) is none
  expect workout.match_by_hand(0, Span { start: 0, end: 4 }) is none
  workout.corrections.mark_skipped(1)
  expect json.decode<Saved>(json.encode(Saved.of(workout))).workout() == workout
}

test "a saved hand match that doesn't suit its workout is dropped, and the rest opens" {
  (position, start, end) = each((2, 2, 3), (1, 2, 4), (1, 3, 2), (1, 1, 3), (1, 2, 2))
  good = SavedMatch { position: 0, start: 0, end: 2 }
  saved = Saved { plan: "2 x 5min 300W / 3min easy", ride: "300 300 300", by_hand: [good] }
  damaged = Saved { ..saved, by_hand: [good, SavedMatch { position, start, end }] }
  expect damaged.workout()?.corrections.hand_matches() == [(0, Span { start: 0, end: 2 })]
}
