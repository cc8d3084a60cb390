import random
import ../examples/rider { Leg }
import ../matching/corrections { Corrections }
import ../plan/parser
import ../rides { review_of, verdicts, written }

test "the summary says what became of each interval" {
  rest = Leg.steady(120, 150)
  ride = rider.smooth(
    [rest, :steady(240, 302), rest]
      + [:steady(100, 330), :stop(60), :steady(140, 330), rest]
      + [:steady(240, 150), rest]
      + [:steady(90, 300), :steady(90, 250), rest]
      + [:steady(150, 300), :gap(30), :steady(150, 300), rest]
      + [:gap(240), rest]
      + [:steady(120, 300), :gap(100)]
  )

  plan = parser.parse("2min easy, 7 x 4min 300W / 2min easy, 30s 480W, 1min 520W", 280)
  expect summary("Tuesday", Review(plan, ride)).lines() == [
    "Tuesday: 5 of 8 intervals ridden",
    "1. 4 min at 300 W: On target. Held 302 W for 4:00.",
    "2. 4 min at 300 W: Over target. Rode 30 W over the target. Stopped or eased off for 1:00, and averaged 330 W apart from that.",
    "3. 4 min at 300 W: Skipped. It was due at about 15:00, and no effort matches it.",
    "4. 4 min at 300 W: Cut short. Ended after 3:00 of 4:00. The second half was 17% weaker than the first. Rode 25 W under the target.",
    "5. 4 min at 300 W: Ran long. Went on for 5:00, where the plan has 4:00. The recording is missing 0:30 of it, which is left out of the average.",
    "6. 4 min at 300 W: Not recorded. The recording has a gap where this one was due, so it may have been ridden.",
    "7. 4 min at 300 W: Partly recorded. The recording breaks off next to it, so it may have been longer.",
    "8. 1:30 at 480–520 W: Not reached. The recording ends before this one could have been done.",
  ]
}

test "a fade is told by each half's share of its own target, where those differ" {
  plan = "15min warm-up, 3 x (5min 250W, 5min 310W, 5min easy)"
  stepped = review_of(plan, written("15@160 {"5@260 5@295 5@140 ".repeat(3)} 5@150"))
  expect verdicts(stepped) == [:faded, :faded, :faded]
  expect stepped.entries.map(it => (it.performance()?.fade, remarks(it))) == List.filled(
    3,
    (some(8), Text("The first half was at 104% of its target, and the second at 95%.")),
  )

  steady =
    review_of("15min warm-up, 5min 310W, 5min easy", written("15@160 2:30@320 2:30@288 5@140"))
  expect verdicts(steady) == [:faded]
  expect remarks(steady.entries[0]) == "The second half was 10% weaker than the first."
}

// The number that follows `lead` in a remark.
fn percent_after(lead: Str, said: Str) -> Int? { (try said.cut_text(lead).1).cut('%').0.to_int() }

test "whatever the halves' targets, what's said of a fade is true of the watts that she rode" {
  var rng = random.new(each(0..1000))
  (first_target, half) = (rng.between(240, 340), 30 * rng.between(1, 10))
  second_target = if rng.chance(0.3) { first_target } else { rng.between(240, 340) }
  (first, second) = (first_target + rng.between(-10, 40), second_target + rng.between(-40, 10))
  plan = parser.parse("5min easy, {half}s {first_target}W, {half}s {second_target}W", 280)
  ride = rider.smooth([
    :steady(300, 100),
    :steady(half, first),
    :steady(half, second),
    :steady(300, 100),
  ])
  var whole = Corrections()
  expect whole.match_by_hand(0, ride.whole(), ride, plan.intervals()[0]) is none
  entry = Review(plan, ride, whole).entries[0]
  said = remarks(entry)

  expect second < first or not said.contains("weaker")
  if not entry.verdicts().has(:faded) { return }
  share = [(first, first_target), (second, second_target), (first - second, first)].map(
    ((part, of)) => (100.0 * F64(part) / F64(of)).round().to_int()
  )
  expect ["The first half was at ", "and the second at ", "The second half was "].map(
    it => percent_after(it, said)
  )
    == if first_target == second_target {
      [none, none, share[2]]
    } else {
      [share[0], share[1], none]
    }
}
