import ../examples/rider { Leg }
import ../plan/parser

test "the summary says what became of each interval" {
  rest = Leg.steady(120, 150)
  ride = rider.smooth(
    [rest, :steady(240, 302), rest]
      + [:steady(100, 330), :stop(60), :steady(140, 330), rest]
      + [:steady(240, 150), rest]
      + [:steady(90, 300), :steady(90, 250), rest]
      + [:steady(150, 300), :gap(30), :steady(150, 300), rest]
      + [:gap(240), rest]
      + [:steady(120, 300), :gap(100)]
  )

  plan = parser.parse("2min easy, 7 x 4min 300W / 2min easy, 30s 480W, 1min 520W", 280)
  expect summary("Tuesday", Review(plan, ride)).lines() == [
    "Tuesday: 5 of 8 intervals ridden",
    "1. 4 min at 300 W: On target. Held 302 W for 4:00.",
    "2. 4 min at 300 W: Over target. Rode 30 W over the target. Stopped or eased off for 1:00, and averaged 330 W apart from that.",
    "3. 4 min at 300 W: Skipped. It was due at about 15:00, and no effort matches it.",
    "4. 4 min at 300 W: Cut short. Ended after 3:00 of 4:00. The second half was 17% weaker than the first. Rode 25 W under the target.",
    "5. 4 min at 300 W: Ran long. Went on for 5:00, where the plan has 4:00. The recording is missing 0:30 of it, which is left out of the average.",
    "6. 4 min at 300 W: Not recorded. The recording has a gap where this one was due, so it may have been ridden.",
    "7. 4 min at 300 W: Partly recorded. The recording breaks off next to it, so it may have been longer.",
    "8. 1:30 at 480–520 W: Not reached. The recording ends before this one could have been done.",
  ]
}
