import random
import ../examples/rider { Leg }
import ../rides { easy, four_by_five, hard, intervals_of, on_target, skipped, starts, told }

test "a long stop during a rest isn't taken for a skipped repeat" {
  ride = rider.smooth([
    easy(900), hard(300), easy(90), :stop(420), easy(90), hard(300), easy(180), hard(300),
    easy(900),
  ])
  expect starts(four_by_five, ride) == [900, 1800, 2280, none]
}

const hill_repeats = "15min warm-up, 5 x 3min 330W / 3min easy"

test "coasting in the rests doesn't move a repeat that she rode easy" {
  (easy_for, times) = each(
    ("2:50", ["26:50", "32:50", "38:50"]),
    ("2:30", ["26:30", "32:30", "38:30"]),
    ("3:30", ["27:30", "33:30", "39:30"]),
    ("4:00", ["28:00", "34:00", "40:00"]),
  )

  ride = "15@160 3@330 3@0 {easy_for}@140 3@0 {"3@330 3@0 ".repeat(3)} 15@150"
  expect told(hill_repeats, ride)
    == on_target(["15:00"]) + skipped(1) + times.map(it => "On target {it}")
}

test "a stop that outlasts a rest isn't taken for a skip" {
  expect told(hill_repeats, "15@160 3@330 5@0 {"3@330 3@0 ".repeat(3)} 15@150")
    == on_target(["15:00", "23:00", "29:00", "35:00"]) + skipped(1)
}

test "a stop is a hold-up once it's over half as long again as the rest" {
  (stop, missed) = each(("4:30", 1), ("4:31", 2))
  said =
    told("15min warm-up, 3 x 2min 330W / 3min easy", "15@160 2@330 3@140 {stop}@0 2@330 15@150")
  expect said.find("Skipped") == missed
}

test "a traffic stop in a set of short repeats is a hold-up, though the plan has a longer rest" {
  plan = "15min warm-up, 2 x (4 x 30s 360W / 30s easy, 5min easy)"
  repeat = "0:30@360 0:30@140"
  expect told(plan, "15@160 {repeat} 1:10@0 {repeat} {repeat} 15@150")[..4]
    == on_target(["15:00", "17:10", "18:10"]) + skipped(1)
}

test "a repeat that she sat out can pass for a hold-up, unless she's back on time" {
  (stop, missed) = each(("8", 1), ("8:10", 3))
  said = told(four_by_five, "15@160 5@310 3@140 {stop}@0 5@310 3@140 5@310 15@150")
  expect said.find("Skipped") == missed
}

test "how she spends a planned rest changes no match, whichever repeats she rides easy" {
  set_time_limit(120s)
  workout = each(
    four_by_five,
    "15min warm-up, 5 x 3min 330W / 3min easy",
    "15min warm-up, 6 x 1min 360W / 1min easy",
    "15min warm-up, 6 x 15s 700W / 4min easy",
    "15min warm-up, 2 x (3 x 2min 340W / 2min easy, 4min easy)",
    "15min warm-up, 2 x (3 x 15s 700W / 2min easy, 4min easy)",
  )

  var rng = random.new(each(0..200))
  var pedaled = List<Leg>(), coasted = List<Leg>()
  for position, interval in intervals_of(workout) {
    // She may coast for any part of a rest, or have the recording pause, and let it run over.
    rest = interval.rest_before + rng.below(interval.rest_before / 10)
    idle = if position == 0 { 0 } else if rng.chance(0.7) { rest } else { rng.below(rest) }
    repeat = if rng.chance(0.7) {
      Leg.steady(interval.seconds(), interval.watts())
    } else {
      :steady(interval.seconds() * rng.between(80, 130) / 100, 140)
    }

    pedaled += [:steady(rest, 100), repeat]
    coasted += [
      if rng.chance(0.8) { :stop(idle) } else { :gap(idle) },
      :steady(rest - idle, 100),
      repeat,
    ]
  }

  expect starts(workout, rider.smooth(coasted + [easy(900)]))
    == starts(workout, rider.smooth(pedaled + [easy(900)]))
}
