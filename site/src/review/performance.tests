import random
import ../examples/rider { Leg }
import ../format { clock }
import ../matching/matching { Matching }
import ../rides { four_by_five, intervals_of, review_of, told, written }
import ./review { Review }
import ./wording

// Rides the legs between two minutes of easy pedaling, as an attempt at the one interval.
fn perform(legs: List<Leg>, workout: Str = "5min 300W") -> Performance {
  ride = rider.smooth([:steady(120, 150)] + legs + [:steady(120, 150)])
  intervals = intervals_of("2min easy, {workout}")
  effort = Matching(ride, intervals, 280).efforts[0] else panic("no effort was found")
  Performance(ride, intervals[0], effort)
}

test "length is judged within a tenth, or a fifth over" {
  expect perform([:steady(270, 300)]).verdicts == [:on_target]
  expect perform([:steady(269, 300)]).verdicts == [:cut_short]
  expect perform([:steady(360, 300)]).verdicts == [:on_target]
  expect perform([:steady(361, 300)]).verdicts == [:ran_long]
}

test "every length of interval is allowed a tenth less and a fifth more, or else 3 and 6 seconds" {
  planned = each(7..400)
  (least, most) = (min((9 * planned).ceil_div(10), planned - 3), max(6 * planned / 5, planned + 6))
  (seconds, verdict) = each(
    (least - 1, Verdict.cut_short),
    (least, Verdict.on_target),
    (most, Verdict.on_target),
    (most + 1, Verdict.ran_long),
  )

  expect perform([:steady(seconds, 300)], "{planned}s 300W").verdicts == [verdict]
}

test "power is judged within 5%, or 10% for a short interval" {
  expect perform([:steady(300, each(285, 315))]).verdicts == [:on_target]
  expect perform([:steady(300, 282)]).verdicts == [:under]
  expect perform([:steady(300, 318)]).verdicts == [:over]
  expect perform([:steady(60, 270)], "1min 300W").verdicts == [:on_target]
  expect perform([:steady(60, 267)], "1min 300W").verdicts == [:under]
}

test "an effort that sags is called faded, even if its average is on target" {
  faded = perform([:steady(75, 330), :steady(75, 310), :steady(75, 290), :steady(75, 270)])
  expect faded.quarters.map(quarter => quarter.watts) == [330, 310, 290, 270]
  expect (faded.watts, faded.fade) == (300, 13) and faded.verdicts == [:faded]
}

test "a fade is over 5% to the nearest percent, or 10% for a short interval" {
  expect perform([:steady(150, 300), :steady(150, 284)]).verdicts == [:on_target]
  expect perform([:steady(150, 300), :steady(150, 283)]).verdicts == [:faded]
  expect perform([:steady(30, 300), :steady(30, 269)], "1min 300W").verdicts == [:on_target]
  expect perform([:steady(30, 300), :steady(30, 268)], "1min 300W").verdicts == [:faded]
  expect perform([:steady(150, 400), :steady(150, 378)], "5min 390W").fade == 6
}

test "settling down to the target isn't a fade, and nor is a prescribed step down" {
  expect perform([:steady(150, 325), :steady(150, 300)]).verdicts == [:on_target]
  stepped = perform([:steady(150, 340), :steady(150, 268)], "150s 340W, 150s 270W")
  expect stepped.fade == 1 and stepped.verdicts == [:on_target]
}

test "a stop counts as zero in the average, but isn't held against the rider" {
  stopped = perform([:steady(150, 300), :stop(60), :steady(150, 300)])
  expect (stopped.watts, stopped.percent(), stopped.stopped, stopped.missing) == (250, 100, 60, 0)
  expect stopped.verdicts == [:interrupted]
  expect perform([:steady(120, 300), :stop(60), :steady(120, 300)]).verdicts == [:interrupted]
}

// Rides all of a steady interval, with a pause halfway through.
fn paused(planned: Int, pause: Leg) -> List<Verdict> {
  half = Leg.steady(planned / 2, 300)
  perform([half, pause, half], "{planned}s 300W").verdicts
}

test "a stop may last 3 minutes, or half the interval if that's longer" {
  (planned, most) = each((60, 180), (120, 180), (300, 180), (360, 180), (362, 181), (1200, 600))
  expect paused(planned, :stop(each(11, most / 2, most))) == [:interrupted]
  expect paused(planned, :stop(most + 1)) == [:cut_short]
}

test "easing off may last a tenth of the interval" {
  planned = each(120, 300, 600, 1200, 3600)
  expect paused(planned, :steady(planned / 10, 100)) == [:interrupted]
  expect paused(planned, :steady(planned / 10 + 1, 100)) == [:cut_short]
}

test "a pause is a stop if at least half of it is spent standing still" {
  half = Leg.steady(150, 300)
  expect perform([half, :stop(30), :steady(30, 100), half]).verdicts == [:interrupted]
  expect perform([half, :stop(29), :steady(31, 100), half]).verdicts == [:cut_short]
}

test "each pause is held to the limit by itself" {
  third = Leg.steady(100, 300)
  twice = perform([third, :stop(180), third, :stop(180), third])
  expect twice.verdicts == [:interrupted] and twice.stopped == 360
}

test "a pause that's brief or slight isn't mentioned" {
  expect paused(120, :stop(9)) == [:on_target] and paused(120, :stop(10)) == [:interrupted]
  expect paused(300, :stop(10)) == [:on_target] and paused(300, :stop(11)) == [:interrupted]
  expect paused(300, :steady(22, 150)) == [:on_target]
  expect paused(300, :steady(23, 150)) == [:interrupted]
  expect paused(300, :steady(70, 200)) == [:under, :ran_long]
}

test "three stops of 10 seconds count against her power, and three of 11 are pauses" {
  (stop, verdict, said) = each(
    ("0:10", Verdict.under, "Rode 30 W under the target."),
    (
      "0:11",
      Verdict.interrupted,
      "Stopped or eased off for 0:33, and averaged 300 W apart from that.",
    ),
  )

  ride = written("15@160 {"1@300 {stop}@0 ".repeat(3)} 1:30@300 10@150")
  only = review_of("15min warm-up, 5min 300W", ride).entries[0]
  expect only.verdicts() == [verdict] and wording.remarks(only) == said
}

test "one side of a stop is taken alone if it's the better fit" {
  expect paused(30, :stop(118)) == [:interrupted] and paused(30, :stop(119)) == [:cut_short]
  late = perform([:steady(57, 300), :stop(60), :steady(3, 300)], "1min 300W")
  expect late.verdicts == [:on_target] and late.effort.seconds() == 57
}

test "a gap is left out of the average" {
  broken = perform([:steady(120, 300), :gap(60), :steady(120, 300)])
  expect (broken.watts, broken.stopped, broken.missing) == (300, 0, 60)
  expect broken.verdicts == [:partly_recorded]
}

test "an effort that runs into a long gap isn't said to be cut short" {
  expect perform([:steady(180, 300), :gap(90)]).verdicts == [:partly_recorded]
  expect perform([:gap(90), :steady(180, 300)]).verdicts == [:partly_recorded]
  expect perform([:steady(180, 300), :gap(89)]).verdicts == [:cut_short]
  expect perform([:steady(180, 300), :stop(90)]).verdicts == [:cut_short]
}

test "an effort isn't cut short by a gap that lasts to the end of the recording" {
  plan = "10min easy, 3 x 4min 300W / 2min easy"
  expect told(plan, "10@150 4@300 2@150 4@300 2@150 2@300 0:20@gap")[2] == "Partly recorded 22:00"
  expect told(plan, "0:20@gap 2@300 2@150 4@300 2@150 4@300 2@150")[0] == "Partly recorded 0:20"
}

test "over-unders keep their targets across a stop, whether or not the clock ran" {
  workout = "150s 270W, 150s 330W"
  paused = perform([:steady(100, 270), :stop(40), :steady(50, 270), :steady(150, 330)], workout)
  ran = perform([:steady(100, 270), :stop(40), :steady(10, 270), :steady(150, 330)], workout)
  expect (paused.quarters + ran.quarters).all(quarter => quarter.watts == quarter.target)
  expect ran.steps.map(step => (step.span.start, step.span.end, step.target))
    == [(120, 220, 270), (260, 270, 270), (270, 420, 330)]
}

test "her riding and the gaps count in full toward the length, and her stops up to a quarter" {
  planned = each(180, 301, 303, 600, 1200)
  var rng = random.new(each(0..100))
  pieces = rng.between(2, 3)
  piece = planned * rng.between(35, 110) / 100 / pieces
  var legs: List<Leg> = [:steady(piece, 300)]
  var stopped = 0, missing = 0
  for _ in 1..pieces {
    (stop, gap) = (rng.between(11, 100), rng.below(2) * rng.below(40))
    legs += [:stop(stop), :gap(gap), :steady(piece, 300)]
    (stopped, missing) = (stopped + stop, missing + gap)
  }

  counted = pieces * piece + missing + min(stopped, planned / 4)
  expect perform(legs, "{planned}s 300W").verdicts.has(:cut_short) == (10 * counted < 9 * planned)
}

test "a rider who pedals for the whole time isn't cut short by three stops, however long each is" {
  planned = each(240, 300, 600, 1200)
  var rng = random.new(each(0..100))
  var legs = List<Leg>(), left = planned
  for _ in 0..3 {
    (piece, pause) = (rng.between(20, left / 2), rng.between(11, max(180, planned / 2)))
    legs += [:steady(piece, 300), if rng.chance(0.7) { :stop(pause) } else { :gap(pause) }]
    left -= piece
  }

  expect not perform(legs + [:steady(left, 300)], "{planned}s 300W").verdicts.has(:cut_short)
}

test "easing off counts toward the length as a stop does" {
  fifth = [Leg.steady(36, 300), :steady(30, 100)]
  eased = perform(List.filled(4, fifth).flat_map(legs => legs) + [:steady(36, 300)])
  expect eased.stopped == 120 and eased.verdicts == [:cut_short, :interrupted]
}

test "a gap next to an effort only has to hide what its stop doesn't count for" {
  stopped = [Leg.steady(60, 300), :stop(120), :steady(60, 300)]
  expect perform(stopped + [:gap(75)]).verdicts == [:interrupted, :partly_recorded]
  expect perform(stopped + [:gap(74)]).verdicts == [:cut_short, :interrupted]
}

// The review of four repeats, of which the first is ridden like this and the others are perfect.
fn first_ridden_as(attempt: Str) -> Review {
  ride = written("15@160 {attempt} 3@140 5@310 3@140 5@310 3@140 5@310 15@150")
  review_of(four_by_five, ride)
}

test "a long stop doesn't make up for riding little of a repeat" {
  entries = first_ridden_as("0:45@310 3@0 0:45@310").entries
  expect entries[0].verdicts() == [:cut_short, :interrupted]
  expect wording.remarks(entries[0])
    == "Rode 1:30 of 5:00. Stopped or eased off for 3:00, and averaged 310 W apart from that."
  expect entries[1..].map(it => (it.verdict(), clock(it.span()?.start else 0)))
    == [(:on_target, "22:30"), (:on_target, "30:30"), (:on_target, "38:30")]
}

test "a stop counts for a quarter of the planned time at most, and a gap counts in full" {
  expect first_ridden_as("1:40@310 1:45@0 1:35@310").entries[0].verdicts() == [:interrupted]
  expect first_ridden_as("1:40@310 1:46@gap 1:34@310").entries[0].verdicts() == [:partly_recorded]

  short = first_ridden_as("1:40@310 1:46@0 1:34@310").entries[0]
  expect short.verdicts() == [:cut_short, :interrupted]
  expect wording.remarks(short).starts_with("Rode 3:14 of 5:00. ")
}

test "the time that she's said to have ridden takes in the missing seconds" {
  short = first_ridden_as("0:45@310 2@0 0:30@gap 0:45@310").entries[0]
  expect short.verdicts() == [:cut_short, :interrupted, :partly_recorded]
  expect wording.remarks(short).starts_with("Rode 2:00 of 5:00. ")
}
