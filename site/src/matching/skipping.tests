import ../examples/rider { Leg }
import ../rides { Turn, follow, four_by_five, intervals_of, steps_of }

const workouts = [
  four_by_five,
  "15min warm-up, 4 x 15min 90% / 5min easy",
  "15min warm-up, 2 x (2 x 30s 130% / 30s easy, 5min easy)",
  "15min warm-up, 4 x (3 x (2min 95%, 1min 110%), 5min easy)",
  "15min warm-up, 3 x 15s 700W / 4min easy, 20min 95%",
  "15min easy, 1min 125%, 2min easy, 2min 120%, 2min easy, 3min 115%, 3min easy, 2min 120%",
]

// Rides the intervals in `ridden` exactly, after the legs of `warm_up`, and the rest at 150 W.
fn to_the_letter(plan: Str, ridden: [Size], warm_up: List<Leg>) -> Ride {
  (legs, _) = follow(
    plan,
    seconds => :steady(seconds, 150),
    (position, interval) => Turn {
      effort: if ridden.has(position) { steps_of(interval) } else { none },
    },
  )

  rider.smooth(warm_up + legs[1..] + [:steady(600, 150)])
}

test "a ride that follows the plan to the letter is one that the proof is about" {
  plan = workouts[each(0..workouts.size)]
  bits = each(0..16)
  all: List<Size> = [0, 1, 2, 3]
  ridden = all.filter(position => (bits >> position) & 1 == 1)
  expect is_ideal(to_the_letter(plan, ridden, [:steady(900, 150)]), intervals_of(plan), 280, ridden)
}

test "it still is with a weak climb in the warm-up, but not with a strong one or a late start" {
  ridden: List<Size> = [0, 2]
  (watts, after, is_covered) = each((280, 300, true), (310, 300, false), (150, 301, false))
  warm_up: List<Leg> = [:steady(300, 150), :steady(300, watts), :steady(after, 150)]
  ride = to_the_letter(four_by_five, ridden, warm_up)
  expect is_ideal(ride, intervals_of(four_by_five), 280, ridden) == is_covered
}
