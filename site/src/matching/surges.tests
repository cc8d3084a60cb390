import random { Rng }
import ../examples/rider { Leg }
import ../plan/parser
import ../plan/plan { Interval }
import ../review/review { Review }

const long_intervals = [
  "3 x (2min 92%, 1min 110%)",
  "4 x (1min 115%, 2min 90%)",
  "6 x (90s 88%, 30s 130%)",
  "10min threshold",
  "20min threshold",
  "30min 90%",
]

// The last of these averages out at threshold, so that a set of it is like a long interval.
const short_repeats = [
  "1min 120% / 2min easy",
  "1min 110% / 1min easy",
  "2min 110% / 2min easy",
  "30s 130% / 30s easy",
  "40s 120% / 20s easy",
]

// Some long intervals and one or two sets of short ones, in any order.
fn any_plan(edit rng: Rng) -> Text {
  long = long_intervals[rng.below(long_intervals.size)]
  var parts = List.filled(rng.between(1, 3), "({long}), 5min easy")
  for _ in 0..rng.between(1, 2) {
    set = "{rng.between(4, 10)} x {short_repeats[rng.below(short_repeats.size)]}, 4min easy"
    parts.insert(rng.between(0, parts.size), set)
  }

  "15min warm-up\n" + parts.join("\n")
}

fn is_long(interval: Interval) -> Bool { interval.seconds() > 300 }

// A long, steady interval is ridden in surges and lulls that average out at its target.
fn ridden(interval: Interval, edit rng: Rng) -> List<Leg> {
  if interval.steps.size > 1 or not is_long(interval) {
    return interval.steps.map(step => Leg.steady(step.seconds, step.watts))
  }

  (seconds, swing) = (30 * rng.between(1, 2), rng.between(20, 60))
  wave = [Leg.steady(seconds, interval.watts() + swing), :steady(seconds, interval.watts() - swing)]
  List.filled(interval.seconds() / seconds / 2, wave).flat_map(legs => legs)
}

// She rides easily through the intervals that she leaves out. Returns the legs, and when each
// interval really started.
fn follow(
  intervals: [Interval],
  is_ridden: [Bool],
  most_extra_rest: Int,
  edit rng: Rng,
) -> (List<Leg>, List<Int?>) {
  var legs = List<Leg>(), truth = List<Int?>(), now = 0
  for position, interval in intervals {
    extra = if is_long(interval) { rng.between(0, most_extra_rest) } else { 0 }
    legs.push(:steady(interval.rest_before + extra, 154))
    now += interval.rest_before + extra
    truth.push(if is_ridden[position] { some(now) } else { none })
    legs += if is_ridden[position] {
      ridden(interval, edit rng)
    } else {
      [:steady(interval.seconds(), 154)]
    }

    now += interval.seconds()
  }

  (legs + [:steady(900, 154)], truth)
}

test "whichever long intervals and short sets she leaves out, those that she rode keep their efforts" {
  set_time_limit(120s)
  seed = each(0..600)
  var rng = random.new(seed)
  plan = parser.parse(any_plan(edit rng), 280)
  intervals = plan.intervals()

  // A set is ridden or left out as a whole.
  var is_ridden = List<Bool>()
  for interval in intervals {
    is_in_a_set = interval.rest_before < 240
    is_ridden.push(
      if is_in_a_set {
        is_ridden[is_ridden.size - 1]
      } else {
        rng.chance(if is_long(interval) { 0.8 } else { 0.3 })
      }
    )
  }

  (legs, truth) = follow(intervals, is_ridden, 60 * rng.below(2), edit rng)
  ride = if rng.chance(0.5) { rider.smooth(legs) } else { rider.jagged(legs, seed) }
  found = Review(plan, ride).repeats.map(it => it.performance()?.effort.span.start)
  expect found.map(it => it is not none) == is_ridden
  for position, start in found {
    expect ((start else 0) - (truth[position] else 0)).abs() <= 30
  }
}
