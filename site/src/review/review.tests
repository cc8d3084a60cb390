import random
import ../examples/rider { Leg }
import ../format { clock }
import ../plan/parser
import ../rides {
  by_hand, four_by_five, on_target, review_of, skipped, told, told_of, verdicts, written,
}
import ./wording

const three_repeats = "10min easy, 3 x 4min 300W / 2min easy"
const first_two = "10@150 4@300 2@150 4@300 2@150"

fn of_three(ride: Str) -> List<Verdict> { verdicts(review_of(three_repeats, written(ride))) }

test "a skipped repeat is shown where it was due, going by its neighbors" {
  middle = review_of(three_repeats, written("11:40@150 4@300 8@150 4@300 1@150"))
  expect verdicts(middle) == [:on_target, :skipped, :on_target]
  expect middle.repeats[1].span() == Span { start: 1060, end: 1300 }

  first = review_of(three_repeats, written("16:40@150 4@300 2@150 4@300 1@150"))
  expect verdicts(first) == [:skipped, :on_target, :on_target]
  expect first.repeats[0].span() == Span { start: 640, end: 880 }
}

test "a repeat that was due in a gap is unrecorded, but one that was due at a stop is skipped" {
  expect of_three("10@150 4@300 1:40@150 4:40@gap 1:40@150 4@300 1@150")
    == [:on_target, :unrecorded, :on_target]
  expect of_three("10@150 4@300 1:40@150 4:40@0 1:40@150 4@300 1@150")
    == [:on_target, :skipped, :on_target]
}

test "a repeat that was due after the recording ends wasn't reached" {
  review = review_of(three_repeats, written("10@150 4@300 6:40@150"))
  expect verdicts(review) == [:on_target, :skipped, :not_reached]
  expect review.repeats[2].span() is none
}

test "half of an interval's time decides whether it's unrecorded, not reached or skipped" {
  expect of_three("{first_two} 2@gap 10@150")[2] == :unrecorded
  expect of_three("{first_two} 1:59@gap 10@150")[2] == :skipped
  expect of_three("{first_two} 2@150")[2] == :not_reached
  expect of_three("{first_two} 2:01@150")[2] == :skipped
}

test "a repeat that was ridden a little late, in a gap, isn't called skipped" {
  expect of_three("10@150 4@300 4:10@150 4:20@gap 2@150 4@300 10@150")
    == [:on_target, :unrecorded, :on_target]
}

test "a gap only hides a late repeat if it's as long as the repeat, and begins in its time" {
  expect of_three("{first_two} 3:59@150 4@gap 10@150")[2] == :unrecorded
  expect of_three("{first_two} 3:59@150 3:59@gap 10@150")[2] == :skipped
  expect of_three("{first_two} 4@150 15@gap 10@150")[2] == :skipped
}

test "a repeat that the coach strikes out is skipped, and a spare effort is an extra" {
  review = review_of(three_repeats, written("{first_two} 4@300 0:09@150"), marked: [2])
  expect verdicts(review) == [:on_target, :on_target, :skipped]
  expect review.extras == [Span { start: 1320, end: 1560 }]
}

test "an extra is a minute or more above 90% of FTP" {
  (seconds, watts, count) = each((60, 253, 1), (59, 400, 0), (90, 252, 0))
  ride = written("{first_two} 4@300 12@150 0:{seconds}@{watts}")
  expect review_of(three_repeats, ride).extras.size == count
}

test "a range of power means its middle" {
  range = each("290-310W", "290W-310W", "290 to 310W", "290W to 310W", "@ 290 to 310W")
  plan = "5min easy, 2 x 5min {range} / 3min easy"
  expect review_of(plan, written("5@150 5@292 3@150 5@292 3@150")).repeats
      .map(it => (wording.prescription(it.interval), it.verdict(), it.performance()?.percent()))
    == [("5 min at 300 W", :on_target, 97), ("5 min at 300 W", :on_target, 97)]
}

test "any minute that's all above 90% of FTP, and outside the efforts, is part of an extra" {
  var rng = random.new(each(0..300))
  ride =
    rider.smooth(List.filled_by(14, _ => Leg.steady(rng.between(10, 400), rng.between(150, 330))))
  review = review_of(three_repeats, ride)
  efforts = review.repeats.filter_map(it => it.performance()?.effort.span)
  var run = 0
  for second, reading in ride.readings {
    is_unasked = (reading else 0) > 252 and not efforts.any(it => it.has(second))
    run = if is_unasked { run + 1 } else { 0 }
    if run == 60 {
      minute = Span { start: second - 59, end: second + 1 }
      expect review.extras.any(it => it.overlap(minute) == some(minute))
    }
  }
}

test "hard riding that runs on from an effort is an extra" {
  expect told(four_by_five, "15@160 {"5@310 3@150 ".repeat(3)} 5@310 20@270 15@160")[3..]
    == ["On target 39:00", "Extra 44:00 to 1:04:00"]
}

const blocks = "3 x (3 x (2min 92%, 1min 110%), 5min easy)"
const short_set = "4 x 1min 120% / 2min easy"

fn ridden_blocks(count: Size) -> Text { "{"2@258 1@308 ".repeat(3)}5@154 ".repeat(count) }

test "leaving out a short set doesn't cost her a block of over-unders" {
  expect told("15min warm-up\n{blocks}\n{short_set}", "15@154 {ridden_blocks(3)} 22@154")
    == on_target(["15:00", "29:00", "43:00"]) + skipped(4)
  expect told("15min warm-up\n{short_set}\n{blocks}", "27@154 {ridden_blocks(3)} 10@154")
    == skipped(4) + on_target(["27:00", "41:00", "55:00"])
}

test "leaving out a block of over-unders doesn't cost her the short set" {
  ride = "15@154 {ridden_blocks(2)} 14@154 {"1@336 2@154 ".repeat(4)} 10@154"
  expect told("15min warm-up\n{blocks}\n{short_set}", ride)
    == on_target(["15:00", "29:00"])
      + skipped(1)
      + on_target(["57:00", "1:00:00", "1:03:00", "1:06:00"])
}

test "the surges in a steady block aren't taken for a short set that she left out" {
  plan = "15min warm-up, 2 x 20min threshold / 5min easy, 5 x 1min 115% / 1min easy"
  ride = "15@154 {"{"1@310 1@250 ".repeat(10)}5@154 ".repeat(2)} 20@154"
  review = review_of(plan, written(ride))
  expect told_of(review) == on_target(["15:00", "40:00"]) + skipped(5)
  expect review.repeats[..2].all(it => it.performance()?.watts == some(280))
}

test "a long effort is kept while it's nearer to its time than a surge is to a short interval's" {
  // The block is due at 15:00 and the set at 29:00, so its overs are 12:00 early if it's on time.
  plan = "15min warm-up, 3 x (2min 92%, 1min 110%), 5min easy, {short_set}"
  (warm_up, is_kept) = each(("5", true), ("20:59", true), ("21", false))
  said = told(plan, "{warm_up}@154 {ridden_blocks(1)} 30@154")
  expect (said[0] != "Skipped") == is_kept and (said[1..5] == skipped(4)) == is_kept
}

test "a long effort's time may be counted from the effort before it" {
  plan = "15min warm-up, 3min 400W, 5min easy, {blocks}, {short_set}"
  expect told(plan, "1:15@0 60@154 3@400 5@154 {ridden_blocks(3)} 22@154")
    == on_target(["1:01:15", "1:09:15", "1:23:15", "1:37:15"]) + skipped(4)
}

test "a set that averages out like a long interval keeps its efforts, if it's on time or she rode both" {
  plan = "15min warm-up, 10 x 40s 120% / 20s easy, 5min easy, 10min threshold"
  (warm_up, watts, last) = each((15, 154, "Skipped"), (30, 280, "On target 45:00"))
  expect told(plan, "{warm_up}@154 {"0:40@336 0:20@154 ".repeat(10)} 5@154 10@{watts} 10@154")
    == on_target(List.filled_by(10, at => "{warm_up + at}:00")) + [last]
}

test "the coach can give a long effort's surges to short intervals" {
  plan = "15min warm-up, 3 x (2min 92%, 1min 110%), 5min easy, {short_set}"
  ride = "15@154 {ridden_blocks(1)} 30@154"
  overs = on_target(["17:00", "20:00", "23:00"])
  expect told_of(review_of(plan, written(ride), marked: [0]))[..4] == skipped(1) + overs
  expect told_of(by_hand(ride, [(2, "17:00", "18:00")], plan))[2..4] == overs[1..]
}

const hills_then_threshold = "15min warm-up, 4 x 5min 105% / 3min easy, 20min threshold"
const two_long_ones = "2 x (20min threshold, 5min easy)"

// She may coast in a rest, have the recording pause, or pedal.
const ways_to_rest = ["0", "gap", "100"]

fn up_the_hill(warm_up: Int, rest: Str) -> Text {
  "{warm_up}@160 {"5@294 3@{rest} ".repeat(4)} 30@150"
}

fn blocks_resting_at(rest: Str) -> Text { "{"2@258 1@308 ".repeat(3)}5@{rest} ".repeat(3) }

test "hill repeats that start late aren't taken for a long interval that she left out" {
  late = each(35, 30, 40)
  expect told(hills_then_threshold, up_the_hill(late, each(ways_to_rest)))
    == on_target([0, 8, 16, 24].map(it => clock(60 * (late + it)))) + skipped(1)
}

test "hill repeats in the place of a long interval that she left out aren't taken for it" {
  plan = "15min warm-up, 20min threshold, 5min easy, 4 x 5min 105% / 3min easy"
  expect told(plan, up_the_hill(15, each(ways_to_rest)))
    == skipped(1) + on_target(["15:00", "23:00", "31:00", "39:00"])
}

test "two blocks and the rest between them aren't taken for a long interval that she left out" {
  rest = each(ways_to_rest)
  plan = "15min warm-up\n{blocks}\n{two_long_ones}\n4 x (1min 120%, 2min easy)"
  expect told(plan, "15@160 {blocks_resting_at(rest)} {"1@336 2@{rest} ".repeat(4)} 10@150")
    == on_target(["15:00", "29:00", "43:00"])
      + skipped(2)
      + on_target(["57:00", "1:00:00", "1:03:00", "1:06:00"])
}

test "a short set and the blocks after it aren't taken for long intervals that she left out" {
  rest = each(ways_to_rest)
  plan = "15min warm-up\n{two_long_ones}\n8 x (30s 130%, 30s easy)\n{blocks}"
  expect told(plan, "15@160 {"0:30@364 0:30@{rest} ".repeat(8)} {blocks_resting_at(rest)} 10@150")
    == skipped(2)
      + on_target(List.filled_by(8, at => "{15 + at}:00"))
      + on_target(["23:00", "37:00", "51:00"])
}

test "a long interval keeps its effort through a traffic stop, when she leaves out a short set" {
  expect told(hills_then_threshold, "47@160 10@280 3@0 10@280 15@150")
    == skipped(4) + ["Interrupted 47:00"]

  plan = "15min warm-up\n{blocks}\n{short_set}"
  expect told(plan, "15@154 {blocks_resting_at("0")} 22@154")
    == on_target(["15:00", "29:00", "43:00"]) + skipped(4)
  expect told(
    plan,
    "15@154 {ridden_blocks(2)} 2@258 1@308 1@258 0:40@0 1@258 1@308 2@258 1@308 27@154",
  ) == on_target(["15:00", "29:00"]) + ["Interrupted 43:00"] + skipped(4)
}

test "the last repeat keeps its effort, though its rest could be a stop in what follows it" {
  rest = each(ways_to_rest)
  repeats = on_target(["25:00", "33:00", "41:00", "49:00"])
  expect told(hills_then_threshold, "25@160 {"5@294 3@{rest} ".repeat(4)} 12@280 15@150")
    == repeats + ["Cut short 57:00"]
}

test "a stop that parts a long interval into two repeats is a rest, if it's about as long as one" {
  plan = "15min warm-up, 2 x 5min 105% / 3min easy, 10min threshold"
  (stop, is_a_rest) = each(("1:29", false), ("1:30", true), ("4:30", true), ("4:31", false))
  said = told(plan, "31@160 5@280 {stop}@0 5@280 15@150")
  expect said.map(it => it == "Skipped") == [not is_a_rest, not is_a_rest, is_a_rest]
  expect told(plan, "31@160 4@280 3@0 6@280 15@150") == skipped(2) + ["Interrupted 31:00"]
}

test "it takes three repeats to part a long effort if they're off target" {
  plan = "15min warm-up, 3 x 5min 105% / 3min easy, 10min threshold"
  expect told(plan, "39@160 {"5@270 3@0 ".repeat(2)} 15@150") == skipped(3) + ["Interrupted 39:00"]
  expect told(plan, "39@160 {"5@270 3@0 ".repeat(3)} 15@150")
    == ["39:00", "47:00", "55:00"].map(start => "Under target {start}") + skipped(1)
}

test "a stop between two surges is no rest, since the long effort goes on beside them" {
  plan = "15min warm-up, 3 x (2min 92%, 1min 110%), 5min easy, 8 x 30s 115% / 30s easy"
  expect told(plan, "15@154 2@258 0:30@308 0:30@0 0:30@308 {"2@258 1@308 ".repeat(2)} 30@154")
    == ["Interrupted 15:00"] + skipped(8)
}

test "blocks that start late keep their efforts, though each could be a longer interval" {
  plan = "15min warm-up\n{blocks}\n10min threshold"
  expect told(plan, "38@160 {blocks_resting_at("110")} 30@150")
    == on_target(["38:00", "52:00", "1:06:00"]) + skipped(1)
}

test "blocks keep their efforts when she leaves out both a short set and longer intervals" {
  plan = "15min warm-up\n{blocks}\n{two_long_ones}\n{short_set}"
  expect told(plan, "15@160 {blocks_resting_at(each(ways_to_rest))} 70@150")
    == on_target(["15:00", "29:00", "43:00"]) + skipped(6)
}

test "a recording that pauses for a rest doesn't make one repeat into a longer interval" {
  plan = "15min warm-up, 3 x 5min 105% / 3min easy, 8min threshold"
  expect told(plan, "39@160 5@294 3@{each(ways_to_rest)} 30@150")
    == ["On target 39:00"] + skipped(3)
}

test "a long interval keeps its effort if the recording pauses in it, or breaks off" {
  ride = each("5@280 3@gap 15@280 30@150", "5@280 15@gap 30@150", "5@280")
  expect told(hills_then_threshold, "47@160 {ride}") == skipped(4) + ["Partly recorded 47:00"]
}

test "repeats can still be taken for a long interval if their rests run over by more than half" {
  (rest, ridden) = each(("4:30", 4), ("4:31", 1))
  said = told(hills_then_threshold, "35@160 {"5@294 {rest}@0 ".repeat(4)} 30@150")
  expect said.count(it => it != "Skipped") == ridden

  plan = "15min warm-up\n{blocks}\n10min threshold"
  expect told(plan, "38@160 {"{"2@258 1@308 ".repeat(3)}8@110 ".repeat(3)} 30@150")
    == skipped(3) + ["On target 55:00", "Extra 38:00 to 47:00", "Extra 1:12:00 to 1:21:00"]
}

test "a rest that's too brief to be a pause is only a break at under half of the long target" {
  plan = "15min warm-up, 10 x 40s 120% / 20s easy, 5min easy, 10min threshold"
  (watts, ridden) = each((139, 10), (140, 1))
  said = told(plan, "30@154 {"0:40@336 0:20@{watts} ".repeat(10)} 30@154")
  expect said.count(it => it != "Skipped") == ridden
}

test "a repeat can run into the long interval after it, if she pedals through a very short rest" {
  plan = "15min warm-up, 4 x 20s 150% / 10s easy, 20min threshold"
  (rest, missed) = each(("0", 0), ("gap", 0), ("100", 1))
  said = told(plan, "15@160 {"0:20@420 0:10@{rest} ".repeat(4)} 20@280 15@150")
  expect said.count(it => it == "Skipped") == missed
}

data Stretch { seconds: u8, watts: u16? }

test "any ride at all gets a review whose spans lie within it" (
  stretches: List<Stretch>,
  seed: u8,
) {
  legs = stretches.map(it => if it.watts is some(watts) {
    Leg.steady(it.seconds, watts % 500)
  } else {
    :gap(it.seconds)
  })

  ride = rider.jagged(legs, seed)
  plan = parser.parse(
    each(
      "3 x 2min 300W / 1min easy",
      "9s easy, 4 x 1s 250W / 5s easy, 30s hard",
      "1min easy, 2 x (40s 85%, 20s 125%), 1s easy, 1min 80%",
    ),
    280,
  )
  for repeat in Review(plan, ride).repeats { expect (repeat.span()?.end else 0) <= ride.length() }
}
