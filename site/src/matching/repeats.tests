import random { Rng }
import ../examples/rider { Leg }
import ../format { clock }
import ../rides {
  Turn, expect_starts, follow, intervals_of, on_target, skipped, starts, steps_of, told,
}
import ./surges { blocks, ridden_blocks, short_set }

const hills_then_threshold = "15min warm-up, 4 x 5min 105% / 3min easy, 20min threshold"
const two_long_ones = "2 x (20min threshold, 5min easy)"

// She may coast in a rest, have the recording pause, or pedal.
const ways_to_rest = ["0", "gap", "100"]

fn up_the_hill(warm_up: Int, rest: Str) -> Text {
  "{warm_up}@160 {"5@294 3@{rest} ".repeat(4)} 30@150"
}

fn blocks_resting_at(rest: Str) -> Text { "{"2@258 1@308 ".repeat(3)}5@{rest} ".repeat(3) }

test "hill repeats that start late aren't taken for a long interval that she left out" {
  late = each(35, 30, 40)
  expect told(hills_then_threshold, up_the_hill(late, each(ways_to_rest)))
    == on_target([0, 8, 16, 24].map(it => clock(60 * (late + it)))) + skipped(1)
}

test "hill repeats in the place of a long interval that she left out aren't taken for it" {
  plan = "15min warm-up, 20min threshold, 5min easy, 4 x 5min 105% / 3min easy"
  expect told(plan, up_the_hill(15, each(ways_to_rest)))
    == skipped(1) + on_target(["15:00", "23:00", "31:00", "39:00"])
}

test "two blocks and the rest between them aren't taken for a long interval that she left out" {
  rest = each(ways_to_rest)
  plan = "15min warm-up\n{blocks}\n{two_long_ones}\n4 x (1min 120%, 2min easy)"
  expect told(plan, "15@160 {blocks_resting_at(rest)} {"1@336 2@{rest} ".repeat(4)} 10@150")
    == on_target(["15:00", "29:00", "43:00"])
      + skipped(2)
      + on_target(["57:00", "1:00:00", "1:03:00", "1:06:00"])
}

test "a short set and the blocks after it aren't taken for long intervals that she left out" {
  rest = each(ways_to_rest)
  plan = "15min warm-up\n{two_long_ones}\n8 x (30s 130%, 30s easy)\n{blocks}"
  expect told(plan, "15@160 {"0:30@364 0:30@{rest} ".repeat(8)} {blocks_resting_at(rest)} 10@150")
    == skipped(2)
      + on_target(List.filled_by(8, at => "{15 + at}:00"))
      + on_target(["23:00", "37:00", "51:00"])
}

test "a long interval keeps its effort through a traffic stop, when she leaves out a short set" {
  expect told(hills_then_threshold, "47@160 10@280 3@0 10@280 15@150")
    == skipped(4) + ["Interrupted 47:00"]

  plan = "15min warm-up\n{blocks}\n{short_set}"
  expect told(plan, "15@154 {blocks_resting_at("0")} 22@154")
    == on_target(["15:00", "29:00", "43:00"]) + skipped(4)
  expect told(
    plan,
    "15@154 {ridden_blocks(2)} 2@258 1@308 1@258 0:40@0 1@258 1@308 2@258 1@308 27@154",
  ) == on_target(["15:00", "29:00"]) + ["Interrupted 43:00"] + skipped(4)
}

test "the last repeat keeps its effort, though its rest could be a stop in what follows it" {
  rest = each(ways_to_rest)
  repeats = on_target(["25:00", "33:00", "41:00", "49:00"])
  expect told(hills_then_threshold, "25@160 {"5@294 3@{rest} ".repeat(4)} 12@280 15@150")
    == repeats + ["Cut short 57:00"]
}

test "a stop that parts a long interval into two repeats is a rest, if it's about as long as one" {
  plan = "15min warm-up, 2 x 5min 105% / 3min easy, 10min threshold"
  (stop, is_a_rest) = each(("1:29", false), ("1:30", true), ("4:30", true), ("4:31", false))
  said = told(plan, "31@160 5@280 {stop}@0 5@280 15@150")
  expect said.map(it => it == "Skipped") == [not is_a_rest, not is_a_rest, is_a_rest]
  expect told(plan, "31@160 4@280 3@0 6@280 15@150") == skipped(2) + ["Interrupted 31:00"]
}

test "it takes three repeats to part a long effort if they're off target" {
  plan = "15min warm-up, 3 x 5min 105% / 3min easy, 10min threshold"
  expect told(plan, "39@160 {"5@270 3@0 ".repeat(2)} 15@150") == skipped(3) + ["Interrupted 39:00"]
  expect told(plan, "39@160 {"5@270 3@0 ".repeat(3)} 15@150")
    == ["39:00", "47:00", "55:00"].map(start => "Under target {start}") + skipped(1)
}

test "a stop between two surges is no rest, since the long effort goes on beside them" {
  plan = "15min warm-up, 3 x (2min 92%, 1min 110%), 5min easy, 8 x 30s 115% / 30s easy"
  expect told(plan, "15@154 2@258 0:30@308 0:30@0 0:30@308 {"2@258 1@308 ".repeat(2)} 30@154")
    == ["Interrupted 15:00"] + skipped(8)
}

test "blocks that start late keep their efforts, though each could be a longer interval" {
  plan = "15min warm-up\n{blocks}\n10min threshold"
  expect told(plan, "38@160 {blocks_resting_at("110")} 30@150")
    == on_target(["38:00", "52:00", "1:06:00"]) + skipped(1)
}

test "blocks keep their efforts when she leaves out both a short set and longer intervals" {
  plan = "15min warm-up\n{blocks}\n{two_long_ones}\n{short_set}"
  expect told(plan, "15@160 {blocks_resting_at(each(ways_to_rest))} 70@150")
    == on_target(["15:00", "29:00", "43:00"]) + skipped(6)
}

test "a recording that pauses for a rest doesn't make one repeat into a longer interval" {
  plan = "15min warm-up, 3 x 5min 105% / 3min easy, 8min threshold"
  expect told(plan, "39@160 5@294 3@{each(ways_to_rest)} 30@150")
    == ["On target 39:00"] + skipped(3)
}

test "a long interval keeps its effort if the recording pauses in it, or breaks off" {
  ride = each("5@280 3@gap 15@280 30@150", "5@280 15@gap 30@150", "5@280")
  expect told(hills_then_threshold, "47@160 {ride}") == skipped(4) + ["Partly recorded 47:00"]
}

test "repeats can still be taken for a long interval if their rests run over by more than half" {
  (rest, ridden) = each(("4:30", 4), ("4:31", 1))
  said = told(hills_then_threshold, "35@160 {"5@294 {rest}@0 ".repeat(4)} 30@150")
  expect said.count(it => it != "Skipped") == ridden

  plan = "15min warm-up\n{blocks}\n10min threshold"
  expect told(plan, "38@160 {"{"2@258 1@308 ".repeat(3)}8@110 ".repeat(3)} 30@150")
    == skipped(3) + ["On target 55:00", "Extra 38:00 to 47:00", "Extra 1:12:00 to 1:21:00"]
}

test "a rest that's too brief to be a pause is only a break at under half of the long target" {
  plan = "15min warm-up, 10 x 40s 120% / 20s easy, 5min easy, 10min threshold"
  (watts, ridden) = each((139, 10), (140, 1))
  said = told(plan, "30@154 {"0:40@336 0:20@{watts} ".repeat(10)} 30@154")
  expect said.count(it => it != "Skipped") == ridden
}

test "a repeat can run into the long interval after it, if she pedals through a very short rest" {
  plan = "15min warm-up, 4 x 20s 150% / 10s easy, 20min threshold"
  (rest, missed) = each(("0", 0), ("gap", 0), ("100", 1))
  said = told(plan, "15@160 {"0:20@420 0:10@{rest} ".repeat(4)} 20@280 15@150")
  expect said.count(it => it == "Skipped") == missed
}

// Several of each of these, less their rests or with them, come to about the power of a long one.
const sets_like_long_ones = [
  "(5min 105%), 3min easy",
  "(3min 105%), 3min easy",
  "(6min 90%), 2min easy",
  "(2min 100%), 1min easy",
  "(1min 105%), 1min easy",
  "(30s 130%), 15s easy",
  "(20s 150%), 10s easy",
  "(3 x (2min 92%, 1min 110%)), 5min easy",
  "(3 x (1min 110%, 90s 92%)), 4min easy",
]

const steady_long_ones = ["12min threshold", "15min 105%", "20min threshold", "30min 90%"]

// A set with one or two long intervals before it or after it. Returns the set's positions too.
fn set_beside_long_ones(edit rng: Rng) -> (Text, Span) {
  (repeats, longs) = (rng.between(2, 8), rng.between(1, 2))
  set = "{repeats} x ({sets_like_long_ones[rng.below(sets_like_long_ones.size)]})"
  long = "{longs} x ({steady_long_ones[rng.below(steady_long_ones.size)]}, 5min easy)"
  if rng.chance(0.5) {
    ("15min warm-up\n{set}, 4min easy\n{long}", Span { start: 0, end: repeats })
  } else {
    ("15min warm-up\n{long}\n{set}", Span { start: longs, end: longs + repeats })
  }
}

// She pedals, coasts or has the recording pause, or else coasts for a while and then it pauses.
fn resting(seconds: Int, way: Int) -> List<Leg> {
  match way {
    0 => [:steady(seconds, 100)]
    1 => [:stop(seconds)]
    2 => [:gap(seconds)]
    else => [:stop(seconds / 3), :gap(seconds - seconds / 3)]
  }
}

test "repeats keep their efforts however she spends their rests, and whenever she starts them" {
  set_time_limit(120s)
  (seed, way) = (each(0..400), each(0..4))
  var rng = random.new(seed)
  (workout, set) = set_beside_long_ones(edit rng)

  // The overs of a block could pass for this last set, which she leaves out with the long ones.
  has_overs = workout.contains("1min 110%")
  plan = if has_overs { "{workout}\n4 x 1min 120% / 2min easy" } else { workout }
  intervals = intervals_of(plan)
  var now = if has_overs {
    intervals[set.start].due + rng.below(300)
  } else {
    900 + rng.below(2400)
  }

  var legs: List<Leg> = [:steady(now, 160)], truth = List<Int?>()
  percent = if set.length() > 2 and not has_overs { rng.between(92, 108) } else { 100 }
  for position, interval in intervals {
    truth.push(if set.has(position) { some(now) } else { none })
    if not set.has(position) { continue }
    rest = intervals[set.end - 1].rest_before
    legs += steps_of(interval, percent) + resting(rest, way)
    now += interval.seconds() + rest
  }

  legs.push(:steady(3600, 150))
  ride = if rng.chance(0.5) { rider.smooth(legs) } else { rider.jagged(legs, seed) }
  expect_starts(plan, ride, truth)
}

test "a long interval keeps its effort through a stop, unless that parts it into two repeats" {
  set_time_limit(120s)
  var rng = random.new(each(0..600))
  (plan, set) = set_beside_long_ones(edit rng)
  repeat = intervals_of(plan)[set.start]
  (legs, truth) = follow(
    plan,
    seconds => :steady(seconds, 154),
    (position, interval) => {
      if set.has(position) { return Turn { effort: none } }
      first = 30 * rng.between(interval.seconds() / 120, interval.seconds() / 40)
      parts = [first, interval.seconds() - first]
      is_two_repeats = parts.all(it => repeat.least_seconds() <= it <= repeat.most_seconds())
      stop = resting(if is_two_repeats { 0 } else { rng.between(15, 180) }, rng.between(1, 3))
      (before, after) =
        (Leg.steady(parts[0], interval.watts()), Leg.steady(parts[1], interval.watts()))
      Turn { effort: [before] + stop + [after] }
    },
  )

  expect_starts(plan, rider.smooth(legs + [:steady(3600, 154)]), truth)
}

test "a rest with the recording paused changes no match, though it could hide a longer interval" {
  set_time_limit(120s)
  var rng = random.new(each(0..400))
  (planned, rest) = (60 * rng.between(2, 10), 60 * rng.between(2, 5))
  set = "{rng.between(2, 5)} x {planned}s 105% / {rest}s easy"
  long = "{planned + rng.between(rest / 2, 2 * rest)}s 105%, {rest}s easy"
  parts = if rng.chance(0.5) { "{set}\n{long}" } else { "{long}\n{set}" }
  plan = "15min warm-up\n{parts}"

  // She rides some of the repeats easy, and leaves out the longer interval.
  warm_up = Leg.steady(900 + rng.below(2400), 160)
  powers = List.filled_by(intervals_of(plan).size - 1, _ => if rng.chance(0.6) { 294 } else { 150 })
  found = [0, 2].map(way => {
    legs = powers.flat_map(watts => [Leg.steady(planned, watts)] + resting(rest, way))
    starts(plan, rider.smooth([warm_up] + legs + [:steady(3600, 150)]))
  })

  expect found[1] == found[0]
}
