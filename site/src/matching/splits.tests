import random
import ../examples/rider { Leg }
import ../review/wording
import ../rides { easy, four_by_five, intervals_of, review_of, starts, told, written }

test "a repeat with soft pedaling in it takes one place, and doesn't hide a skip" {
  ride = "15@160 2:10@310 0:40@140 2:10@310 3@140 5@310 3@140 5@310 15@150"
  expect told(four_by_five, ride)
    == ["Cut short 15:00", "On target 23:00", "On target 31:00", "Skipped", "Extra 17:50 to 20:00"]
  expect wording.headline(review_of(four_by_five, written(ride))) == "3 of 4 intervals ridden"
  expect told("15min warm-up, 2 x 20min 270W / 5min easy", "15@160 9@270 2:30@120 8:30@270 15@150")
    == ["Cut short 15:00", "Skipped", "Extra 26:30 to 35:00"]
}

test "two real attempts that are cut short stay two" {
  expect told(four_by_five, "15@160 5@310 3@140 5@310 3@140 1:40@310 3@140 2@310 15@150")
    == ["On target 15:00", "On target 23:00", "Cut short 31:00", "Cut short 35:40"]
}

test "two short efforts are one repeat up to half of the rest apart, within the planned length" {
  (attempts, places) = each(
    ("2@310 1:30@140 3@310", 1),
    ("2@310 1:31@140 3@310", 2),
    ("4@310 0:59@140 3@310", 1),
    ("4@310 1:00@140 3@310", 2),
    ("2@310 1@140 4:29@310", 1),
    ("2@310 1@140 4:30@310", 2),
  )

  said = told("15min easy, 2 x 5min 310W / 3min easy", "15@160 {attempts} 15@150")
  expect said.count(it => it.starts_with("Cut short") or it.starts_with("On target")) == places
}

test "the parts of a repeat don't take two places when another effort is matched between them" {
  workout = "15min easy, 5min 310W, 2min easy, 15s 700W, 2min easy, 5min 310W"
  expect told(workout, "15@160 3@310 0:50@100 0:15@700 0:50@100 4@310 15@150")
    == ["Skipped", "On target 18:50", "Cut short 19:55", "Extra 15:00 to 18:00"]
  expect told(workout, "15@160 3@310 0:50@100 0:15@700 0:50@100 2:55@310 15@150")
    == ["Cut short 15:00", "On target 18:50", "Skipped", "Extra 19:55 to 22:50"]
}

test "a split repeat that follows a skipped one doesn't pull the rest forward" {
  ride = "15@160 4@140 0:42@330 0:53@140 1:18@330 2@140 2@330 2@140 2@330 15@150"
  expect told("15min warm-up, 4 x 2min 330W / 2min easy", ride)
    == ["Skipped", "Cut short 20:35", "On target 23:53", "On target 27:53"]
}

test "a repeat that's split by soft pedaling keeps its own place, whichever others are skipped" {
  set_time_limit(120s)
  (workout, shortest_lull, longest_lull) = each(
    (four_by_five, 35, 80),
    ("15min warm-up, 3 x 12min 280W / 6min easy", 80, 170),
    ("15min warm-up, 6 x 2min 330W / 2min easy", 15, 40),
  )

  seed = each(0..200)
  var rng = random.new(seed)
  intervals = intervals_of(workout)
  (planned, watts) = (intervals[0].seconds(), intervals[0].watts())
  split = rng.below(intervals.size)
  var legs = List<Leg>(), is_ridden = List<Bool>()
  for position, interval in intervals {
    is_ridden.push(position == split or rng.chance(0.6))
    legs.push(easy(interval.rest_before))
    if position == split {
      lull = rng.between(shortest_lull, longest_lull)
      first = (planned - lull) * rng.between(20, 80) / 100
      legs += [:steady(first, watts), :steady(lull, 140), :steady(planned - lull - first, watts)]
    } else {
      legs.push(:steady(planned, if is_ridden[position] { watts } else { 160 }))
    }
  }

  legs.push(easy(900))
  found =
    starts(workout, if each(true, false) { rider.smooth(legs) } else { rider.jagged(legs, seed) })
  expect found.map(start => start is not none) == is_ridden
  for position, start in found {
    expect -30 <= (start else continue) - intervals[position].due < planned
  }
}

test "a repeat that's split into two efforts has the place that it would have had whole" {
  set_time_limit(120s)
  workout = each(
    four_by_five,
    "15min warm-up, 3 x 20min 270W / 10min easy",
    "15min warm-up, 6 x 2min 330W / 2min easy",
    "15min warm-up, 6 x 1min 340W / 1min easy",
    "15min warm-up, 2 x (4 x 30s 360W / 30s easy, 5min easy)",
  )

  var rng = random.new(each(0..300))
  intervals = intervals_of(workout)
  (planned, watts) = (intervals[0].seconds(), intervals[0].watts())

  // Both parts are cut short, and she may or may not make up the time of the lull.
  quarter = planned.ceil_div(4)
  lull = rng.between(planned / 10 + 1, min(intervals[1].rest_before / 2, planned - 2 * quarter))
  first = rng.between(quarter, planned - lull - quarter)
  made_up = rng.below(2) * lull
  split = rng.below(intervals.size)
  var whole = List<Leg>(), parted = List<Leg>()
  for position, interval in intervals {
    whole.push(easy(interval.rest_before))
    parted.push(easy(interval.rest_before))
    if position == split {
      whole += [:steady(planned, watts), easy(made_up)]
      parted += [
        :steady(first, watts),
        easy(lull),
        :steady(planned - first - lull + made_up, watts),
      ]
    } else {
      repeat = Leg.steady(planned, if rng.chance(0.6) { watts } else { 160 })
      whole.push(repeat)
      parted.push(repeat)
    }
  }

  wanted = starts(workout, rider.smooth(whole + [easy(900)]))
  found = starts(workout, rider.smooth(parted + [easy(900)]))
  later_part = intervals[split].due + first + lull
  expect found.map(it => if it == some(later_part) { some(intervals[split].due) } else { it })
    == wanted
}
