import random
import ../examples/rider { Leg }
import ../review/wording
import ../rides { Turn, easy, follow, review_of, skipped, starts, told, told_of, written }

const sprints = "15min warm-up, 4 x 10s sprint / 3min easy"

fn over_target(times: List<Text>) -> List<Text> { times.map(start => "Over target {start}") }

test "a strong sprint is over target, and not skipped" {
  (watts, over) = each((1200, 696), (2000, 1496))
  review = review_of(sprints, written("15@160 {"0:10@{watts} 3@140 ".repeat(4)}"))
  expect told_of(review) == over_target(["15:00", "18:10", "21:20", "24:30"])
  expect review.entries.all(it => wording.remarks(it) == "Rode {over} W over the target.")
}

test "strong sprints keep their places after long rests, or a skip" {
  expect told(sprints, "15@160 {"0:10@1000 5@140 ".repeat(4)}")
    == over_target(["15:00", "20:10", "25:20", "30:30"])
  expect told(sprints, "15@160 0:10@1200 6:10@140 {"0:10@1200 3@140 ".repeat(2)}")
    == over_target(["15:00"]) + skipped(1) + over_target(["21:20", "24:30"])
}

test "an effort of the planned length is matched at any power over its target, after any rest" {
  set_time_limit(120s)
  var rng = random.new(each(0..1000))
  planned = [5, 10, 15, 30, 60, 300][rng.below(6)]
  (target, rest) = (rng.between(280, 600), 30 * rng.between(1, 10))
  workout = "15min warm-up, 4 x {planned}s {target}W / {rest}s easy"
  (legs, truth) = follow(workout, easy, (_, interval) => {
    extra_rest = rng.below(if rng.chance(0.7) { rest } else { 3600 })

    // Any length will do that's neither Cut short nor Ran long.
    seconds = rng.between(max(interval.least_seconds(), 3), interval.most_seconds())
    Turn { extra_rest, effort: [:steady(seconds, rng.between(target, 3000))] }
  })

  at_target = legs.map(leg => if leg is :steady(seconds, watts) {
    Leg.steady(seconds, min(watts, target))
  } else {
    leg
  })

  found = starts(workout, rider.smooth(legs + [easy(600)]))
  expect found == starts(workout, rider.smooth(at_target + [easy(600)]))

  // A few seconds are so much of the briefest that its length alone can cost it a late match.
  expect found == truth or planned == 5
}
