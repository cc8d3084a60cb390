import ../examples/rider { Leg }
import ../plan/parser

const three_repeats = "10min easy, 3 x 4min 300W / 2min easy"
const hard = Leg.steady(240, 300)

fn easy(seconds: Int) -> Leg { :steady(seconds, 150) }

fn review_of(legs: List<Leg>, struck_out: List<Size> = []) -> Review {
  Review(parser.parse(three_repeats, 280), rider.smooth(legs), struck_out)
}

fn Review.verdicts(self) -> List<Verdict> { @repeats.map(repeat => repeat.verdict()) }

test "a skipped repeat is shown where it was due, going by its neighbors" {
  middle = review_of([easy(700), hard, easy(480), hard, easy(60)])
  expect middle.verdicts() == [:on_target, :skipped, :on_target]
  expect middle.repeats[1].span() == Span { start: 1060, end: 1300 }

  first = review_of([easy(1000), hard, easy(120), hard, easy(60)])
  expect first.verdicts() == [:skipped, :on_target, :on_target]
  expect first.repeats[0].span() == Span { start: 640, end: 880 }
}

test "a repeat that was due in a gap is unrecorded, but one that was due at a stop is skipped" {
  expect review_of([easy(600), hard, easy(100), :gap(280), easy(100), hard, easy(60)]).verdicts()
    == [:on_target, :unrecorded, :on_target]
  expect review_of([easy(600), hard, easy(100), :stop(280), easy(100), hard, easy(60)]).verdicts()
    == [:on_target, :skipped, :on_target]
}

test "a repeat that was due after the recording ends wasn't reached" {
  review = review_of([easy(600), hard, easy(400)])
  expect review.verdicts() == [:on_target, :skipped, :not_reached]
  expect review.repeats[2].span() is none
}

test "a repeat that the coach strikes out is skipped, and a spare effort is an extra" {
  review = review_of([easy(600), hard, easy(120), hard, easy(120), hard, easy(9)], struck_out: [2])
  expect review.verdicts() == [:on_target, :on_target, :skipped]
  expect review.extras == [Span { start: 1320, end: 1560 }]
}

data Stretch { seconds: u8, watts: u16? }

test "any ride at all gets a review whose spans lie within it" (
  stretches: List<Stretch>,
  seed: u8,
) {
  legs = stretches.map(it => if it.watts is some(watts) {
    Leg.steady(it.seconds, watts % 500)
  } else {
    :gap(it.seconds)
  })

  ride = rider.jagged(legs, seed)
  plan =
    parser.parse(each("3 x 2min 300W / 1min easy", "9s easy, 4 x 1s 250W / 5s easy, 30s hard"), 280)
  for repeat in Review(plan, ride).repeats { expect (repeat.span()?.end else 0) <= ride.length() }
}
