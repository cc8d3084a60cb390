import random
import ../examples/rider { Leg }
import ../rides {
  Turn, easy, expect_starts, follow, four_by_five, hard, intervals_of, starts, steps_of,
}

const workouts = [
  four_by_five,
  "15min warm-up, 3 x 15min 90% / 5min easy",
  "15min warm-up, 2 x (8 x 30s 130% / 30s easy, 5min easy)",
  "15min warm-up, 3 x (3 x (2min 95%, 1min 110%), 5min easy)",
  "15min warm-up, 5 x 15s 700W / 4min easy, 20min 95%",
  "15min easy, 1min 125%, 2min easy, 2min 120%, 2min easy, 3min 115%, 3min easy, 2min 120%",
]

// Rides a workout on the open road, and leaves out each interval whose bit is set in `skips`.
fn with_skips(workout: Str, skips: Int, extra_rest: fn() -> Int) -> (List<Leg>, List<Int?>) {
  var has_missed_a_start = false
  (legs, truth) = follow(
    workout,
    seconds => :open_road(seconds, 155),
    (position, interval) => {
      is_skipped = (skips >> position) & 1 == 1
      extra = if is_skipped or has_missed_a_start { 0 } else { extra_rest() }

      // Skipping the start of a set of short repeats and then starting late leaves the same trace
      // as a long break and giving up early. So after such a skip, this rider is on time.
      starts_a_short_set = interval.seconds() == 30 and interval.rest_before > 30
      has_missed_a_start = is_skipped and (has_missed_a_start or starts_a_short_set)
      Turn { extra_rest: extra, effort: if is_skipped { none } else { steps_of(interval) } }
    },
  )

  (legs + [:open_road(900, 160)], truth)
}

test "whichever intervals are skipped, the rest are found to the second" {
  workout = workouts[each(0..workouts.size)]
  (legs, truth) = with_skips(workout, each(0..16), () => 0)
  expect starts(workout, rider.smooth(legs)) == truth
}

// A rest that overruns by a whole repeat looks just like a skip, so overruns go by the shortest.
test "skips shift nothing in a jagged ride whose efforts all start late" {
  set_time_limit(120s)
  workout = workouts[each(0..workouts.size)]
  seed = each(0..300)
  var rng = random.new(seed)
  skips = rng.below(65_536) & rng.below(65_536)
  shortest_rest = intervals_of(workout).map(it => it.rest_before).min() else 0
  (legs, truth) = with_skips(workout, skips, () => rng.below(shortest_rest / 3))
  expect_starts(workout, rider.jagged(legs, seed), truth)
}

test "a traffic stop doesn't turn one repeat into two, even if the last was skipped" {
  pause = each(Leg.stop(20), Leg.stop(170), Leg.gap(20), Leg.gap(170))
  seconds = if pause is :stop(20) | :gap(20) { 20 } else { 170 }
  ride = rider.smooth([
    easy(900),
    hard(300),
    easy(180),
    hard(150),
    pause,
    hard(150),
    easy(180),
    hard(300),
    easy(900),
  ])
  expect starts(four_by_five, ride) == [900, 1380, 1860 + seconds, none]
}

test "hill repeats with a coast back down aren't joined up" {
  ride =
    rider.smooth([easy(600), hard(120), :stop(120), hard(120), :stop(120), hard(240), easy(60)])
  workout = "10min easy, 2 x 2min 310W / 2min easy, 4min 310W"
  expect starts(workout, ride) == [600, 840, 1080]
}

test "a rung that's left out of a ladder, with its rest, shifts none of the others" {
  workout =
    "10min easy, 1min 310W, 2min easy, 2min 310W, 2min easy, 3min 310W, 2min easy, 4min 310W"
  ride = rider.smooth([easy(600), hard(60), easy(120), hard(180), easy(120), hard(240), easy(60)])
  expect starts(workout, ride) == [600, none, 780, 1080]
}

test "giving up on a set early doesn't pull the next set forward" {
  workout = "10min easy, 2 x (3 x 1min 310W / 1min easy, 5min easy)"
  repeat = [hard(60), easy(60)]
  ride = rider.smooth([easy(600)] + repeat + repeat + [easy(300)] + repeat + repeat + repeat)
  expect starts(workout, ride) == [600, 720, none, 1140, 1260, 1380]
}

test "going on to the next block a repeat early doesn't move the repeats that were on time" {
  workout = "{each("15min warm-up, ", "")}4 x 5min 310W / 3min easy, 2min 360W"
  ridden = each(2, 3)
  legs = [easy(900)]
    + List.filled(ridden, [hard(300), easy(180)]).flat_map(repeat => repeat)
    + [:steady(120, 360), easy(1800)]
  truth: List<Int?> = [900, 1380, if ridden == 3 { 1860 } else { none }, none, 900 + 480 * ridden]
  expect starts(workout, rider.smooth(legs)) == truth
  expect starts(workout, rider.jagged(legs, each(0..50))).map(start => start is none)
    == truth.map(start => start is none)
}

test "a ride with no efforts, or no seconds, matches nothing" {
  legs: List<Leg> = each([], [:gap(4000)], [:stop(4000)], [easy(4000)])
  expect starts(four_by_five, rider.smooth(legs)) == [none, none, none, none]
}

test "a long break before a set that's then given up isn't taken for skipping its start" {
  workout = "10min easy, 2 x (4 x 30s 360W / 30s easy, 5min easy)"
  extra = each(20, 45, 80, 100, 150, 400)
  repeat = [Leg.steady(30, 360), easy(30)]
  ride = rider.smooth(
    [easy(600)]
      + repeat
      + repeat
      + repeat
      + repeat
      + [easy(300 + extra)]
      + repeat
      + repeat
      + [easy(600)]
  )
  expect starts(workout, ride) == [600, 660, 720, 780, 1140 + extra, 1200 + extra, none, none]
}

test "efforts on a rolling road, with corners to coast round, are found near where they began" {
  seed = each(0..100)
  repeat = [Leg.open_road(300, 310), :open_road(180, 150)]
  ride = rider.jagged(
    [Leg.open_road(900, 170)]
      + repeat
      + [:open_road(480, 150)]
      + repeat
      + repeat
      + [:open_road(900, 170)],
    seed,
  )
  found = starts(four_by_five, ride)
  expect found[1] is none
  for position in [0, 2, 3] {
    expect found[position] is some(start) and (start - (900 + 480 * position)).abs() <= 120
  }
}

test "a recording with a reading only every few seconds is still matched" {
  (legs, truth) = with_skips(four_by_five, 2, () => 0)
  readings = rider.smooth(legs).readings
  sparse =
    List.filled_by(readings.size, second => if second % 5 == 0 { readings[second] } else { none })
  expect starts(four_by_five, Ride { readings: sparse }) == truth
}
