// What the tests of matching and review share: ways to give a plan and a ride, and to read back
// what the page makes of them. FTP is always 280.
import ./examples/rider { Leg }
import ./format { clock }
import ./matching/corrections { Corrections }
import ./plan/parser
import ./plan/plan { Interval }
import ./review/review { Review }
import ./review/verdict { Verdict }
import ./ride/ride { Ride }
import ./ride/span { Span }
import ./typed_time { read_seconds }

pub const four_by_five = "15min warm-up, 4 x 5min 310W / 3min easy"

pub fn easy(seconds: Int) -> Leg { :steady(seconds, 160) }

pub fn hard(seconds: Int) -> Leg { :steady(seconds, 310) }

// In a ride, 5@160 is five minutes at 160 W, 0:40@0 is a stop, and 0:40@gap wasn't recorded.
pub fn written(ride: Str) -> Ride {
  legs = ride.words().list().map(word => {
    (time, power) = word.cut('@')
    (minutes, rest) = time.cut(':')
    seconds = 60 * whole(minutes) + whole(rest else "0")
    if power == "gap" { Leg.gap(seconds) } else { :steady(seconds, whole(power else "")) }
  })

  rider.smooth(legs)
}

fn whole(number: Str) -> Int { number.to_int() else panic("“{number}” is no number") }

// `marked` has the positions of the intervals that the coach has marked as skipped.
pub fn review_of(plan: Str, ride: Ride, marked: List<Size> = []) -> Review {
  Review(parser.parse(plan, 280), ride, Corrections(marked))
}

// Each hand match is an interval's number, and the times at the two cursors.
pub fn by_hand(ride: Str, matches: List<(Size, Str, Str)>, workout: Str = four_by_five) -> Review {
  (plan, recorded) = (parser.parse(workout, 280), written(ride))
  var corrections = Corrections()
  for (number, from, to) in matches {
    stretch = Span { start: second_at(from), end: second_at(to) }
    refusal = corrections.match_by_hand(number - 1, stretch, recorded, plan.intervals()[number - 1])
    if refusal is not none { panic("interval {number} was refused") }
  }

  Review(plan, recorded, corrections)
}

fn second_at(time: Str) -> Size { read_seconds(time) else panic("“{time}” is no time") }

// What's said of each interval and each extra, as in "On target 15:00" or "Extra 5:00 to 9:00".
pub fn told(plan: Str, ride: Str) -> List<Text> { told_of(review_of(plan, written(ride))) }

pub fn told_of(review: Review) -> List<Text> {
  said = review.entries.map(it => if it.performance() is some(done) {
    "{it.verdict().label} {clock(done.effort.span.start)}{if it.is_by_hand { " by hand" } else { "" }}"
  } else {
    Text(it.verdict().label)
  })

  said + review.extras.map(it => "Extra {clock(it.start)} to {clock(it.end)}")
}

pub fn on_target(starts: List<Text>) -> List<Text> { starts.map(start => "On target {start}") }

pub fn skipped(count: Size) -> List<Text> { List.filled(count, "Skipped") }

// The most serious verdict on each interval.
pub fn verdicts(review: Review) -> List<Verdict> { review.entries.map(entry => entry.verdict()) }

// When each interval's effort starts, or none if it has no effort.
pub fn starts(plan: Str, ride: Ride, marked: List<Size> = []) -> List<Int?> {
  review_of(plan, ride, marked).entries.map(it => it.performance()?.effort.span.start)
}

// Each interval has an effort within 30 seconds of when she started it, or none if she didn't.
pub fn expect_starts(plan: Str, ride: Ride, truth: [Int?]) {
  found = starts(plan, ride)
  expect found.map(it => it is not none) == truth.map(it => it is not none)
  for position, start in found {
    expect ((start else 0) - (truth[position] else 0)).abs() <= 30
  }
}

pub fn intervals_of(plan: Str) -> List<Interval> { parser.parse(plan, 280).intervals() }

pub fn steps_of(interval: Interval, percent: Int = 100) -> List<Leg> {
  interval.steps.map(step => Leg.steady(step.seconds, step.watts * percent / 100))
}

// What she does about one interval. It has no `effort` if she leaves it out.
pub data Turn { extra_rest: Int = 0, effort: List<Leg>? }

// Follows a plan, and rides `easily` in the rests and through the intervals that she leaves out.
// Returns the legs, and when each interval really started.
pub fn follow(
  plan: Str,
  easily: fn(Int) -> Leg,
  turn_for: fn(Size, Interval) -> Turn,
) -> (List<Leg>, List<Int?>) {
  var legs = List<Leg>(), truth = List<Int?>()
  for position, interval in intervals_of(plan) {
    turn = turn_for(position, interval)
    legs.push(easily(interval.rest_before + turn.extra_rest))
    truth.push(if turn.effort is none { none } else { some(legs.sum(seconds_of)) })
    legs += turn.effort else [easily(interval.seconds())]
  }

  (legs, truth)
}

fn seconds_of(leg: Leg) -> Int {
  match leg {
    :steady(seconds, _) | :open_road(seconds, _) | :ramp(seconds, _, _) => seconds
    :stop(seconds) | :gap(seconds) => seconds
  }
}
