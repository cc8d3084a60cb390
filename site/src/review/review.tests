import random
import ../examples/rider { Leg }
import ../plan/parser
import ../rides { four_by_five, review_of, told, verdicts, written }

const three_repeats = "10min easy, 3 x 4min 300W / 2min easy"
const first_two = "10@150 4@300 2@150 4@300 2@150"

fn of_three(ride: Str) -> List<Verdict> { verdicts(review_of(three_repeats, written(ride))) }

test "a skipped repeat is shown where it was due, going by its neighbors" {
  middle = review_of(three_repeats, written("11:40@150 4@300 8@150 4@300 1@150"))
  expect verdicts(middle) == [:on_target, :skipped, :on_target]
  expect middle.entries[1].span() == Span { start: 1060, end: 1300 }

  first = review_of(three_repeats, written("16:40@150 4@300 2@150 4@300 1@150"))
  expect verdicts(first) == [:skipped, :on_target, :on_target]
  expect first.entries[0].span() == Span { start: 640, end: 880 }
}

test "a repeat that was due in a gap is unrecorded, but one that was due at a stop is skipped" {
  expect of_three("10@150 4@300 1:40@150 4:40@gap 1:40@150 4@300 1@150")
    == [:on_target, :unrecorded, :on_target]
  expect of_three("10@150 4@300 1:40@150 4:40@0 1:40@150 4@300 1@150")
    == [:on_target, :skipped, :on_target]
}

test "a repeat that was due after the recording ends wasn't reached" {
  review = review_of(three_repeats, written("10@150 4@300 6:40@150"))
  expect verdicts(review) == [:on_target, :skipped, :not_reached]
  expect review.entries[2].span() is none
}

test "half of an interval's time decides whether it's unrecorded, not reached or skipped" {
  expect of_three("{first_two} 2@gap 10@150")[2] == :unrecorded
  expect of_three("{first_two} 1:59@gap 10@150")[2] == :skipped
  expect of_three("{first_two} 2@150")[2] == :not_reached
  expect of_three("{first_two} 2:01@150")[2] == :skipped
}

test "a repeat that was ridden a little late, in a gap, isn't called skipped" {
  expect of_three("10@150 4@300 4:10@150 4:20@gap 2@150 4@300 10@150")
    == [:on_target, :unrecorded, :on_target]
}

test "a gap only hides a late repeat if it's as long as the repeat, and begins in its time" {
  expect of_three("{first_two} 3:59@150 4@gap 10@150")[2] == :unrecorded
  expect of_three("{first_two} 3:59@150 3:59@gap 10@150")[2] == :skipped
  expect of_three("{first_two} 4@150 15@gap 10@150")[2] == :skipped
}

test "a repeat that the coach marks is skipped, and a spare effort is an extra" {
  review = review_of(three_repeats, written("{first_two} 4@300 0:09@150"), marked: [2])
  expect verdicts(review) == [:on_target, :on_target, :skipped]
  expect review.extras == [Span { start: 1320, end: 1560 }]
}

test "an extra is a minute or more above 90% of FTP" {
  (seconds, watts, count) = each((60, 253, 1), (59, 400, 0), (90, 252, 0))
  ride = written("{first_two} 4@300 12@150 0:{seconds}@{watts}")
  expect review_of(three_repeats, ride).extras.size == count
}

test "any minute that's all above 90% of FTP, and outside the efforts, is part of an extra" {
  var rng = random.new(each(0..300))
  ride =
    rider.smooth(List.filled_by(14, _ => Leg.steady(rng.between(10, 400), rng.between(150, 330))))
  review = review_of(three_repeats, ride)
  efforts = review.entries.filter_map(it => it.performance()?.effort.span)
  var run = 0
  for second, reading in ride.readings {
    is_unasked = (reading else 0) > 252 and not efforts.any(it => it.has(second))
    run = if is_unasked { run + 1 } else { 0 }
    if run == 60 {
      minute = Span { start: second - 59, end: second + 1 }
      expect review.extras.any(it => it.overlap(minute) == some(minute))
    }
  }
}

test "hard riding that runs on from an effort is an extra" {
  expect told(four_by_five, "15@160 {"5@310 3@150 ".repeat(3)} 5@310 20@270 15@160")[3..]
    == ["On target 39:00", "Extra 44:00 to 1:04:00"]
}

data Stretch { seconds: u8, watts: u16? }

test "any ride at all gets a review whose spans lie within it" (
  stretches: List<Stretch>,
  seed: u8,
) {
  legs = stretches.map(it => if it.watts is some(watts) {
    Leg.steady(it.seconds, watts % 500)
  } else {
    :gap(it.seconds)
  })

  ride = rider.jagged(legs, seed)
  plan = parser.parse(
    each(
      "3 x 2min 300W / 1min easy",
      "9s easy, 4 x 1s 250W / 5s easy, 30s hard",
      "1min easy, 2 x (40s 85%, 20s 125%), 1s easy, 1min 80%",
    ),
    280,
  )
  for entry in Review(plan, ride).entries { expect (entry.span()?.end else 0) <= ride.length() }
}
