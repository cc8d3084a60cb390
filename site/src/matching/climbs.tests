import random
import ../examples/rider { Leg }
import ../ride/span { Span }
import ../rides { easy, four_by_five, hard, intervals_of, review_of, starts, told }

const workouts = [
  four_by_five,
  "20min warm-up, 3 x 8min 290W / 4min easy",
  "15min warm-up, 6 x 1min 340W / 1min easy",
  "15min warm-up, 3 x 5min 310W / 3min easy, 3min 250W",
]

// `is_weak` goes by the results that the coach is shown.
data Match { position: Size, span: Span, is_weak: Bool }

fn matches(workout: Str, legs: [Leg]) -> List<Match> {
  review_of(workout, rider.smooth(legs)).entries.filter_map(entry => Match {
    position: entry.position,
    span: (try entry.performance()).effort.span,
    is_weak: entry.verdicts().any(it => it is :under | :cut_short),
  })
}

const three_of_four = "5@310 3@150 5@310 3@150 5@310"

test "a climb in the warm-up doesn't take a skipped repeat's place" {
  expect told(four_by_five, "5@160 5@240 5@160 {three_of_four} 15@160")
    == ["On target 15:00", "On target 23:00", "On target 31:00", "Skipped"]
  expect told(four_by_five, "5@160 5@280 5@160 5@310 11@150 5@310 3@150 5@310 15@160")
    == ["On target 15:00", "Skipped", "On target 31:00", "On target 39:00", "Extra 5:00 to 10:00"]
}

test "a climb long after the last repeat isn't the next one, unless it's as good as one" {
  ridden: List<Text> = ["On target 15:00", "On target 23:00", "On target 31:00"]
  expect told(four_by_five, "15@160 {three_of_four} 40@160 4@260 10@160")
    == ridden + ["Skipped", "Extra 1:16:00 to 1:20:00"]
  expect told(four_by_five, "15@160 {three_of_four} 40@160 5@310 10@160")
    == ridden + ["On target 1:16:00"]
}

test "a climb on the way home doesn't fill the place of a skipped repeat" {
  ride = rider.smooth([
    easy(900), hard(300), easy(660), hard(300), easy(180), hard(300), easy(1500), :steady(240, 280),
    easy(60),
  ])
  expect starts(four_by_five, ride) == [900, none, 1860, 2340]
}

test "a weak repeat still counts if it's a little late, or if the whole workout began early" {
  expect told(four_by_five, "15@160 {three_of_four} 10@160 5@260 10@160")[3] == "Under target 46:00"
  expect told(four_by_five, "5@160 {"5@260 3@150 ".repeat(4)} 10@160")
    == ["5:00", "13:00", "21:00", "29:00"].map(start => "Under target {start}")
}

test "weak climbs in the warm-up or long after the workout change no match, whatever is skipped" {
  workout = workouts[each(0..workouts.size)]
  var rng = random.new(each(0..60))
  intervals = intervals_of(workout)
  first = intervals[0]
  climbs = List.filled_by(3, _ => if rng.chance(0.5) {
    Leg.steady(first.seconds(), first.watts() * rng.between(75, 88) / 100)
  } else {
    :steady(first.seconds() * rng.between(40, 88) / 100, first.watts())
  })

  var legs: List<Leg> = [easy(rng.between(10, 200)), climbs[0]]
  legs.push(easy(first.due - rider.smooth(legs).length()))
  var truth = List<(Size, Size)>()
  surely_ridden = rng.below(intervals.size)
  for position, interval in intervals {
    is_ridden = position == surely_ridden or rng.chance(0.6)
    if position > 0 { legs.push(easy(interval.rest_before)) }
    legs.push(:steady(interval.seconds(), if is_ridden { interval.watts() } else { 160 }))
    if is_ridden { truth.push((position, interval.due)) }
  }

  // These are weak and over 15 minutes late, whichever intervals they're taken for.
  if intervals.all(it => it.steps == first.steps) {
    longest_wait = intervals[intervals.size - 1].due - first.due - first.seconds()
    for climb in climbs[1..] { legs += [easy(longest_wait + rng.between(901, 2000)), climb] }
  }

  expect matches(workout, legs + [easy(600)]).map(it => (it.position, it.span.start)) == truth
}

test "any ride's first and last matches keep to the rules for the warm-up and the way home" {
  workout = workouts[each(0..workouts.size)]
  var rng = random.new(each(0..150))
  intervals = intervals_of(workout)
  var legs = List<Leg>()
  for _ in 0..rng.between(1, 7) {
    legs.push(easy(rng.between(60, if rng.chance(0.7) { 600 } else { 2400 })))
    like = intervals[rng.below(intervals.size)]
    seconds = like.seconds() * rng.between(70, 110) / 100
    legs.push(:steady(seconds, like.watts() * rng.between(85, 108) / 100))
  }

  found = matches(workout, legs + [easy(600)])
  warm_up = intervals[0].due
  if found.first_where(it => not it.is_weak) is some(first) and first.span.start >= warm_up - 30 {
    expect found.all(it => not it.is_weak or it.span.end > warm_up)
  }

  if found.size >= 2 {
    (before, last) = (found[found.size - 2], found[found.size - 1])
    planned_end = intervals[before.position].due + intervals[before.position].seconds()
    expected = before.span.end + intervals[last.position].due - planned_end
    expect not last.is_weak or last.span.start <= expected + 15 * 60
  }
}

test "a poor attempt that's on time is never taken for a climb, wherever it comes" {
  workout = workouts[each(0..workouts.size)]
  var rng = random.new(each(0..100))
  var legs = List<Leg>(), truth = List<(Size, Size, Bool)>()
  intervals = intervals_of(workout)
  for position, interval in intervals {
    (planned, target) = (interval.seconds(), interval.watts())
    (seconds, watts) = match rng.below(4) {
      0 => (planned, target)
      1 => (planned, target * rng.between(84, 88) / 100)
      2 => (planned * rng.between(60, 88) / 100, target)
      else => (0, target)
    }

    legs += [easy(interval.rest_before), :steady(seconds, watts), easy(planned - seconds)]
    if seconds > 0 {
      truth.push((position, interval.due, (seconds, watts) != (planned, target)))
    }
  }

  found = matches(workout, legs + [easy(600)])
  expect found.map(it => it.span.start) == truth.map(it => it.1)

  // A poor attempt at one interval can be a fair one at another that's unlike it.
  if intervals.all(it => it.steps == intervals[0].steps) {
    expect found.map(it => (it.position, it.span.start, it.is_weak)) == truth
  }
}

const weak = Leg.steady(300, 285)

// The interval that each effort is taken for, in four times five minutes.
fn numbers(legs: List<Leg>) -> List<Int> {
  matches(four_by_five, legs + [easy(900)]).map(it => it.position + 1)
}

test "the warm-up counts as done if the first good effort is at most 30 seconds early" {
  rest = [hard(300), easy(180), hard(300), easy(180), hard(300)]
  expect numbers([easy(300), weak, easy(270)] + rest) == [1, 2, 3]
  expect numbers([easy(300), weak, easy(269)] + rest) == [1, 2, 3, 4]
}

test "a weak stretch that outlasts the warm-up may be an interval" {
  expect numbers([easy(600), weak, easy(180), hard(300)]).size == 1
  expect numbers([easy(601), weak, easy(180), hard(300)]) == [1, 2]
}

test "a weak last effort may be 15 minutes late, on top of what the plan has before it" {
  three = [easy(900), hard(300), easy(180), hard(300), easy(180), hard(300)]
  expect numbers(three + [easy(180 + 900), weak]) == [1, 2, 3, 4]
  expect numbers(three + [easy(180 + 901), weak]) == [1, 2, 3]
  expect numbers([easy(900), hard(300), easy(1140 + 900), weak]) == [1, 4]
  expect numbers([easy(900), hard(300), easy(1140 + 901), weak]) == [1]
}

test "a weak effort may be as late as it likes if it's the only one, or isn't the last" {
  expect numbers([easy(5000), weak]) == [1]
  expect numbers([easy(900), hard(300), easy(3000), weak, easy(180), hard(300)]) == [1, 2, 3]
}

test "the efforts aren't moved up to make a late climb look punctual" {
  expect numbers([easy(900), hard(300), easy(660), hard(300), easy(180 + 901), weak]) == [1, 3]
}

test "efforts that made room for a late climb go back to their places" {
  expect numbers([
    easy(900),
    hard(300),
    easy(660),
    hard(300),
    easy(180),
    hard(300),
    easy(1500),
    weak,
  ]) == [1, 3, 4]
}
