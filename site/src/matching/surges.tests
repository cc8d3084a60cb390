import random { Rng }
import ../examples/rider { Leg }
import ../plan/plan { Interval }
import ../ride/span { Span }
import ../rides { Turn, expect_starts, follow, intervals_of, starts, steps_of }

const long_intervals = [
  "3 x (2min 92%, 1min 110%)",
  "4 x (1min 115%, 2min 90%)",
  "6 x (90s 88%, 30s 130%)",
  "10min threshold",
  "20min threshold",
  "30min 90%",
]

// The last of these averages out at threshold, so that a set of it is like a long interval.
const short_repeats = [
  "1min 120% / 2min easy",
  "1min 110% / 1min easy",
  "2min 110% / 2min easy",
  "30s 130% / 30s easy",
  "40s 120% / 20s easy",
]

// Some long intervals and one or two sets of short ones, in any order.
fn any_plan(edit rng: Rng) -> Text {
  long = long_intervals[rng.below(long_intervals.size)]
  var parts = List.filled(rng.between(1, 3), "({long}), 5min easy")
  for _ in 0..rng.between(1, 2) {
    set = "{rng.between(4, 10)} x {short_repeats[rng.below(short_repeats.size)]}, 4min easy"
    parts.insert(rng.between(0, parts.size), set)
  }

  "15min warm-up\n" + parts.join("\n")
}

fn is_long(interval: Interval) -> Bool { interval.seconds() > 300 }

// A long, steady interval is ridden in surges and lulls that average out at its target.
fn ridden(interval: Interval, edit rng: Rng) -> List<Leg> {
  if interval.steps.size > 1 or not is_long(interval) { return steps_of(interval) }

  (seconds, swing) = (30 * rng.between(1, 2), rng.between(20, 60))
  wave = [Leg.steady(seconds, interval.watts() + swing), :steady(seconds, interval.watts() - swing)]
  List.filled(interval.seconds() / seconds / 2, wave).flat_map(legs => legs)
}

test "whichever long intervals and short sets she leaves out, those that she rode keep their efforts" {
  set_time_limit(120s)
  seed = each(0..600)
  var rng = random.new(seed)
  plan = any_plan(edit rng)

  // A set is ridden or left out as a whole.
  var is_ridden = List<Bool>()
  for interval in intervals_of(plan) {
    is_in_a_set = interval.rest_before < 240
    is_ridden.push(
      if is_in_a_set {
        is_ridden[is_ridden.size - 1]
      } else {
        rng.chance(if is_long(interval) { 0.8 } else { 0.3 })
      }
    )
  }

  most_extra_rest = 60 * rng.below(2)
  (workout, truth) = follow(
    plan,
    seconds => :steady(seconds, 154),
    (position, interval) => Turn {
      extra_rest: if is_long(interval) { rng.between(0, most_extra_rest) } else { 0 },
      effort: if is_ridden[position] { ridden(interval, edit rng) } else { none },
    },
  )

  legs = workout + [:steady(900, 154)]
  ride = if rng.chance(0.5) { rider.smooth(legs) } else { rider.jagged(legs, seed) }
  expect_starts(plan, ride, truth)
}

// Several of each of these, less their rests or with them, come to about the power of a long one.
const sets_like_long_ones = [
  "(5min 105%), 3min easy",
  "(3min 105%), 3min easy",
  "(6min 90%), 2min easy",
  "(2min 100%), 1min easy",
  "(1min 105%), 1min easy",
  "(30s 130%), 15s easy",
  "(20s 150%), 10s easy",
  "(3 x (2min 92%, 1min 110%)), 5min easy",
  "(3 x (1min 110%, 90s 92%)), 4min easy",
]

const steady_long_ones = ["12min threshold", "15min 105%", "20min threshold", "30min 90%"]

// A set with one or two long intervals before it or after it. Returns the set's positions too.
fn set_beside_long_ones(edit rng: Rng) -> (Text, Span) {
  (repeats, longs) = (rng.between(2, 8), rng.between(1, 2))
  set = "{repeats} x ({sets_like_long_ones[rng.below(sets_like_long_ones.size)]})"
  long = "{longs} x ({steady_long_ones[rng.below(steady_long_ones.size)]}, 5min easy)"
  if rng.chance(0.5) {
    ("15min warm-up\n{set}, 4min easy\n{long}", Span { start: 0, end: repeats })
  } else {
    ("15min warm-up\n{long}\n{set}", Span { start: longs, end: longs + repeats })
  }
}

// She pedals, coasts or has the recording pause, or else coasts for a while and then it pauses.
fn resting(seconds: Int, way: Int) -> List<Leg> {
  match way {
    0 => [:steady(seconds, 100)]
    1 => [:stop(seconds)]
    2 => [:gap(seconds)]
    else => [:stop(seconds / 3), :gap(seconds - seconds / 3)]
  }
}

test "repeats keep their efforts however she spends their rests, and whenever she starts them" {
  set_time_limit(120s)
  (seed, way) = (each(0..400), each(0..4))
  var rng = random.new(seed)
  (workout, set) = set_beside_long_ones(edit rng)

  // The overs of a block could pass for this last set, which she leaves out with the long ones.
  has_overs = workout.contains("1min 110%")
  plan = if has_overs { "{workout}\n4 x 1min 120% / 2min easy" } else { workout }
  intervals = intervals_of(plan)
  var now = if has_overs {
    intervals[set.start].due + rng.below(300)
  } else {
    900 + rng.below(2400)
  }

  var legs: List<Leg> = [:steady(now, 160)], truth = List<Int?>()
  percent = if set.length() > 2 and not has_overs { rng.between(92, 108) } else { 100 }
  for position, interval in intervals {
    truth.push(if set.has(position) { some(now) } else { none })
    if not set.has(position) { continue }
    rest = intervals[set.end - 1].rest_before
    legs += steps_of(interval, percent) + resting(rest, way)
    now += interval.seconds() + rest
  }

  legs.push(:steady(3600, 150))
  ride = if rng.chance(0.5) { rider.smooth(legs) } else { rider.jagged(legs, seed) }
  expect_starts(plan, ride, truth)
}

test "a long interval keeps its effort through a stop, unless that parts it into two repeats" {
  set_time_limit(120s)
  var rng = random.new(each(0..600))
  (plan, set) = set_beside_long_ones(edit rng)
  repeat = intervals_of(plan)[set.start]
  (legs, truth) = follow(
    plan,
    seconds => :steady(seconds, 154),
    (position, interval) => {
      if set.has(position) { return Turn { effort: none } }
      first = 30 * rng.between(interval.seconds() / 120, interval.seconds() / 40)
      parts = [first, interval.seconds() - first]
      is_two_repeats =
        parts.all(it => repeat.seconds() - repeat.slack() <= it <= repeat.most_seconds())
      stop = resting(if is_two_repeats { 0 } else { rng.between(15, 180) }, rng.between(1, 3))
      (before, after) =
        (Leg.steady(parts[0], interval.watts()), Leg.steady(parts[1], interval.watts()))
      Turn { effort: [before] + stop + [after] }
    },
  )

  expect_starts(plan, rider.smooth(legs + [:steady(3600, 154)]), truth)
}

test "a rest with the recording paused changes no match, though it could hide a longer interval" {
  set_time_limit(120s)
  var rng = random.new(each(0..400))
  (planned, rest) = (60 * rng.between(2, 10), 60 * rng.between(2, 5))
  set = "{rng.between(2, 5)} x {planned}s 105% / {rest}s easy"
  long = "{planned + rng.between(rest / 2, 2 * rest)}s 105%, {rest}s easy"
  parts = if rng.chance(0.5) { "{set}\n{long}" } else { "{long}\n{set}" }
  plan = "15min warm-up\n{parts}"

  // She rides some of the repeats easy, and leaves out the longer interval.
  warm_up = Leg.steady(900 + rng.below(2400), 160)
  powers = List.filled_by(intervals_of(plan).size - 1, _ => if rng.chance(0.6) { 294 } else { 150 })
  found = [0, 2].map(way => {
    legs = powers.flat_map(watts => [Leg.steady(planned, watts)] + resting(rest, way))
    starts(plan, rider.smooth([warm_up] + legs + [:steady(3600, 150)]))
  })

  expect found[1] == found[0]
}
