import ../examples/rider
import ../plan/parser

// The ride is hard from 0 to 100 and from 200 to 600, with a stop between.
fn Corrections.try_to_match(edit self, position: Size, start: Size, end: Size) -> Refusal? {
  ride = rider.smooth([:steady(100, 300), :stop(100), :steady(400, 300)])
  interval = parser.parse("1min 300W", 280).intervals()[0]
  @match_by_hand(position, Span { start, end }, ride, interval)
}

fn second_and_fourth() -> Corrections {
  var corrections = Corrections()
  for (position, start, end) in [(3, 400, 500), (1, 50, 150)] {
    _ = corrections.try_to_match(position, start, end)
  }

  corrections
}

test "a stretch is refused if it's all slack, or if it clashes once it's trimmed" {
  (position, start, end, refusal) = each(
    (4, 100, 200, Refusal.no_effort),
    (2, 99, 300, Refusal.clash(1)),
    (2, 300, 401, Refusal.clash(3)),
    (2, 0, 600, Refusal.clash(1)),
    (2, 550, 600, Refusal.clash(3)),
    (0, 550, 600, Refusal.clash(1)),
    (4, 0, 10, Refusal.clash(1)),
    (3, 0, 10, Refusal.clash(1)),
  )

  var corrections = second_and_fourth()
  expect corrections.try_to_match(position, start, end) == refusal
  expect corrections == second_and_fourth()
}

test "hand matches may touch, and an interval's old one is never in the way" {
  var corrections = second_and_fourth()
  expect corrections.try_to_match(0, 0, 50) is none
  expect corrections.try_to_match(2, 100, 400) is none
  expect corrections.try_to_match(3, 450, 600) is none
  expect [0, 1, 2, 3].filter_map(at => corrections.hand_match(at)).map(it => (it.start, it.end))
    == [(0, 50), (50, 100), (200, 400), (450, 600)]
}

test "a mark and a hand match replace each other, and undoing one doesn't bring the other back" {
  var corrections = second_and_fourth()
  corrections.strike_out(1)
  expect corrections.at(1) == some(:skipped)
  expect corrections.try_to_match(1, 0, 20) is none
  expect corrections.struck_out().is_empty()
  corrections.undo(1)
  expect corrections.at(1) is none
}
