import random { Rng }
import ../examples/rider { Leg }
import ../plan/plan { Interval }
import ../rides {
  Turn, by_hand, expect_starts, follow, intervals_of, on_target, review_of, skipped, steps_of, told,
  told_of, written,
}

pub const blocks = "3 x (3 x (2min 92%, 1min 110%), 5min easy)"
pub const short_set = "4 x 1min 120% / 2min easy"

pub fn ridden_blocks(count: Size) -> Text { "{"2@258 1@308 ".repeat(3)}5@154 ".repeat(count) }

test "leaving out a short set doesn't cost her a block of over-unders" {
  expect told("15min warm-up\n{blocks}\n{short_set}", "15@154 {ridden_blocks(3)} 22@154")
    == on_target(["15:00", "29:00", "43:00"]) + skipped(4)
  expect told("15min warm-up\n{short_set}\n{blocks}", "27@154 {ridden_blocks(3)} 10@154")
    == skipped(4) + on_target(["27:00", "41:00", "55:00"])
}

test "leaving out a block of over-unders doesn't cost her the short set" {
  ride = "15@154 {ridden_blocks(2)} 14@154 {"1@336 2@154 ".repeat(4)} 10@154"
  expect told("15min warm-up\n{blocks}\n{short_set}", ride)
    == on_target(["15:00", "29:00"])
      + skipped(1)
      + on_target(["57:00", "1:00:00", "1:03:00", "1:06:00"])
}

test "the surges in a steady block aren't taken for a short set that she left out" {
  plan = "15min warm-up, 2 x 20min threshold / 5min easy, 5 x 1min 115% / 1min easy"
  ride = "15@154 {"{"1@310 1@250 ".repeat(10)}5@154 ".repeat(2)} 20@154"
  review = review_of(plan, written(ride))
  expect told_of(review) == on_target(["15:00", "40:00"]) + skipped(5)
  expect review.entries[..2].all(it => it.performance()?.watts == some(280))
}

test "a long effort is kept while it's nearer to its time than a surge is to a short interval's" {
  // The block is due at 15:00 and the set at 29:00, so its overs are 12:00 early if it's on time.
  plan = "15min warm-up, 3 x (2min 92%, 1min 110%), 5min easy, {short_set}"
  (warm_up, is_kept) = each(("5", true), ("20:59", true), ("21", false))
  said = told(plan, "{warm_up}@154 {ridden_blocks(1)} 30@154")
  expect (said[0] != "Skipped") == is_kept and (said[1..5] == skipped(4)) == is_kept
}

test "a long effort's time may be counted from the effort before it" {
  plan = "15min warm-up, 3min 400W, 5min easy, {blocks}, {short_set}"
  expect told(plan, "1:15@0 60@154 3@400 5@154 {ridden_blocks(3)} 22@154")
    == on_target(["1:01:15", "1:09:15", "1:23:15", "1:37:15"]) + skipped(4)
}

test "a set that averages out like a long interval keeps its efforts, if it's on time or she rode both" {
  plan = "15min warm-up, 10 x 40s 120% / 20s easy, 5min easy, 10min threshold"
  (warm_up, watts, last) = each((15, 154, "Skipped"), (30, 280, "On target 45:00"))
  expect told(plan, "{warm_up}@154 {"0:40@336 0:20@154 ".repeat(10)} 5@154 10@{watts} 10@154")
    == on_target(List.filled_by(10, at => "{warm_up + at}:00")) + [last]
}

test "the coach can give a long effort's surges to short intervals" {
  plan = "15min warm-up, 3 x (2min 92%, 1min 110%), 5min easy, {short_set}"
  ride = "15@154 {ridden_blocks(1)} 30@154"
  overs = on_target(["17:00", "20:00", "23:00"])
  expect told_of(review_of(plan, written(ride), marked: [0]))[..4] == skipped(1) + overs
  expect told_of(by_hand(ride, [(2, "17:00", "18:00")], plan))[2..4] == overs[1..]
}

const long_intervals = [
  "3 x (2min 92%, 1min 110%)",
  "4 x (1min 115%, 2min 90%)",
  "6 x (90s 88%, 30s 130%)",
  "10min threshold",
  "20min threshold",
  "30min 90%",
]

// The last of these averages out at threshold, so that a set of it is like a long interval.
const short_repeats = [
  "1min 120% / 2min easy",
  "1min 110% / 1min easy",
  "2min 110% / 2min easy",
  "30s 130% / 30s easy",
  "40s 120% / 20s easy",
]

// Some long intervals and one or two sets of short ones, in any order.
fn any_plan(edit rng: Rng) -> Text {
  long = long_intervals[rng.below(long_intervals.size)]
  var parts = List.filled(rng.between(1, 3), "({long}), 5min easy")
  for _ in 0..rng.between(1, 2) {
    set = "{rng.between(4, 10)} x {short_repeats[rng.below(short_repeats.size)]}, 4min easy"
    parts.insert(rng.between(0, parts.size), set)
  }

  "15min warm-up\n" + parts.join("\n")
}

fn is_long(interval: Interval) -> Bool { interval.seconds() > 300 }

// A long, steady interval is ridden in surges and lulls that average out at its target.
fn ridden(interval: Interval, edit rng: Rng) -> List<Leg> {
  if interval.steps.size > 1 or not is_long(interval) { return steps_of(interval) }

  (seconds, swing) = (30 * rng.between(1, 2), rng.between(20, 60))
  wave = [Leg.steady(seconds, interval.watts() + swing), :steady(seconds, interval.watts() - swing)]
  List.filled(interval.seconds() / seconds / 2, wave).flat_map(legs => legs)
}

test "whichever long intervals and short sets she leaves out, those that she rode keep their efforts" {
  set_time_limit(120s)
  seed = each(0..600)
  var rng = random.new(seed)
  plan = any_plan(edit rng)

  // A set is ridden or left out as a whole.
  var is_ridden = List<Bool>()
  for interval in intervals_of(plan) {
    is_in_a_set = interval.rest_before < 240
    is_ridden.push(
      if is_in_a_set {
        is_ridden[is_ridden.size - 1]
      } else {
        rng.chance(if is_long(interval) { 0.8 } else { 0.3 })
      }
    )
  }

  most_extra_rest = 60 * rng.below(2)
  (workout, truth) = follow(
    plan,
    seconds => :steady(seconds, 154),
    (position, interval) => Turn {
      extra_rest: if is_long(interval) { rng.between(0, most_extra_rest) } else { 0 },
      effort: if is_ridden[position] { ridden(interval, edit rng) } else { none },
    },
  )

  legs = workout + [:steady(900, 154)]
  ride = if rng.chance(0.5) { rider.smooth(legs) } else { rider.jagged(legs, seed) }
  expect_starts(plan, ride, truth)
}
