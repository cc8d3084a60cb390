import random { Rng }
import ../examples/rider { Leg }
import ../plan/parser
import ../review/review { Review }
import ../rides { easy, four_by_five, hard, intervals_of, starts }

// The ride is hard from 0 to 100 and from 200 to 600, with a stop between.
fn Corrections.try_to_match(edit self, position: Size, start: Size, end: Size) -> Refusal? {
  ride = rider.smooth([:steady(100, 300), :stop(100), :steady(400, 300)])
  interval = intervals_of("1min 300W")[0]
  @match_by_hand(position, Span { start, end }, ride, interval)
}

fn second_and_fourth() -> Corrections {
  var corrections = Corrections()
  for (position, start, end) in [(3, 400, 500), (1, 50, 150)] {
    _ = corrections.try_to_match(position, start, end)
  }

  corrections
}

test "a stretch is refused if it's all slack, or if it clashes once it's trimmed" {
  (position, start, end, refusal) = each(
    (4, 100, 200, Refusal.no_effort),
    (2, 99, 300, Refusal.clash(1)),
    (2, 300, 401, Refusal.clash(3)),
    (2, 0, 600, Refusal.clash(1)),
    (2, 550, 600, Refusal.clash(3)),
    (0, 550, 600, Refusal.clash(1)),
    (4, 0, 10, Refusal.clash(1)),
    (3, 0, 10, Refusal.clash(1)),
  )

  var corrections = second_and_fourth()
  expect corrections.try_to_match(position, start, end) == refusal
  expect corrections == second_and_fourth()
}

test "hand matches may touch, and an interval's old one is never in the way" {
  var corrections = second_and_fourth()
  expect corrections.try_to_match(0, 0, 50) is none
  expect corrections.try_to_match(2, 100, 400) is none
  expect corrections.try_to_match(3, 450, 600) is none
  expect [0, 1, 2, 3].filter_map(at => corrections.hand_match(at)).map(it => (it.start, it.end))
    == [(0, 50), (50, 100), (200, 400), (450, 600)]
}

test "a mark and a hand match replace each other, and undoing one doesn't bring the other back" {
  var corrections = second_and_fourth()
  corrections.mark_skipped(1)
  expect corrections.at(1) == some(:skipped)
  expect corrections.try_to_match(1, 0, 20) is none
  expect corrections.marked_skipped().is_empty()
  corrections.undo(1)
  expect corrections.at(1) is none
}

test "an interval that's marked as skipped gives up its effort, and the rest make room" {
  ride = rider.smooth([easy(900), hard(300), easy(180), hard(300), easy(180), hard(300), easy(900)])
  expect starts(four_by_five, ride) == [900, 1380, 1860, none]
  expect starts(four_by_five, ride, marked: [1]) == [900, none, 1380, 1860]
  expect starts("6 x 5min 310W / 3min easy", ride, marked: [1])
    == [900, none, 1380, 1860, none, none]
}

test "a repeat that's cut to the next interval's length passes for it, until that's marked" {
  workout = "15min warm-up, 3 x 5min 310W / 3min easy, 3min 250W"
  ride = rider.smooth([easy(900), hard(300), easy(180), hard(300), easy(180), hard(180), easy(900)])
  expect starts(workout, ride) == [900, 1380, none, 1860]
  expect starts(workout, ride, marked: [3]) == [900, 1380, 1860, none]
}

const workouts = [
  "5min warm-up, 4 x 3min 310W / 2min easy",
  "6 x 30s 350W / 30s easy",
  "5min easy, 2 x (1min 125%, 2min 85%), 2min easy, 15s 600W, 2min easy, 4min 300W",
]

fn rough_ride(edit rng: Rng) -> Ride {
  legs = List.filled_by(24, _ => match rng.below(8) {
    0 => Leg.gap(rng.between(1, 60))
    1 => :stop(rng.between(1, 60))
    2..=4 => :steady(rng.between(5, 200), rng.between(100, 200))
    else => :steady(rng.between(5, 200), rng.between(250, 380))
  })

  if rng.chance(0.5) { rider.smooth(legs) } else { rider.jagged(legs, rng.below(1000)) }
}

// The seconds of the stretch that aren't slack, worked out apart from by_hand.stet.
fn working_seconds(stretch: Span, ride: Ride, interval: Interval) -> List<Size> {
  List.filled_by(stretch.length(), at => Size(stretch.start + at)).filter(second => {
    ride.readings[second] is some(watts) and interval.steps.any(step => 2 * watts >= step.watts)
  })
}

// Makes up her corrections, and checks each answer against a plain list of them.
fn correct_at_random(edit rng: Rng, ride: Ride, intervals: [Interval]) -> Corrections {
  var corrections = Corrections()
  var model: List<Correction?> = intervals.map(_ => none)
  for _ in 0..10 {
    position = rng.below(intervals.size)
    start = rng.below(ride.length())
    stretch = Span {
      start,
      end: min(start + 1 + rng.below(1 << rng.between(1, 11)), ride.length()),
    }

    match rng.below(6) {
      0 => {
        corrections.mark_skipped(position)
        model[position] = :skipped
      }
      1 => {
        corrections.undo(position)
        model[position] = none
      }
      else => {
        refusal = corrections.match_by_hand(position, stretch, ride, intervals[position])
        working = working_seconds(stretch, ride, intervals[position])
        expect refusal == match_in(edit model, position, working)
      }
    }

    for at, it in model { expect corrections.at(at) == it }
  }

  corrections
}

fn match_in(edit model: List<Correction?>, position: Size, working: [Size]) -> Refusal? {
  if working.is_empty() { return :no_effort }
  for other, it in model {
    some(:by_hand(taken)) = it else continue
    if other < position and working.any(second => second < taken.end) { return :clash(other) }
    if other > position and working.any(second => second >= taken.start) { return :clash(other) }
  }

  model[position] = :by_hand(Span { start: working[0], end: working[working.size - 1] + 1 })
  none
}

test "whatever she corrects, each hand match is kept as it is and no second counts twice" {
  set_time_limit(120s)
  plan = parser.parse(workouts[each(0..workouts.size)], 280)
  var rng = random.new(each(0..200))
  ride = rough_ride(edit rng)
  corrections = correct_at_random(edit rng, ride, plan.intervals())
  review = Review(plan, ride, corrections)
  var reached = 0
  for entry in review.entries {
    by_hand = corrections.hand_match(entry.position)
    expect entry.is_by_hand == (by_hand is not none)
    done = entry.performance() else {
      expect by_hand is none
      continue
    }

    Span { start, end } = done.effort.span
    expect reached <= start and not corrections.is_marked_skipped(entry.position)
    expect review.extras.all(it => it.end <= start or end <= it.start)
    reached = end
    if by_hand is some(span) {
      working = working_seconds(span, ride, entry.interval)
      lulls = List.filled_by(working.size - 1, at => Span {
        start: working[at] + 1,
        end: working[at + 1],
      })

      expect done.effort.span == span and done.effort.pauses == lulls.filter(it => it.length() > 10)
    }
  }
}

test "the order in which she makes her corrections doesn't matter, and all can be undone" {
  set_time_limit(120s)
  plan = parser.parse(workouts[each(0..workouts.size)], 280)
  var rng = random.new(each(0..60))
  (ride, intervals) = (rough_ride(edit rng), plan.intervals())
  first = correct_at_random(edit rng, ride, intervals)
  var positions: List<Size> = List.filled_by(intervals.size, at => at)
  rng.shuffle(edit positions)
  var again = Corrections()
  for at in positions {
    if first.is_marked_skipped(at) { again.mark_skipped(at) }
    if first.hand_match(at) is some(span) {
      expect again.match_by_hand(at, span, ride, intervals[at]) is none
    }
  }

  expect Review(plan, ride, again) == Review(plan, ride, first)
  for at in positions { again.undo(at) }
  expect Review(plan, ride, again) == Review(plan, ride)
}
