// What the tests of matching and review share: ways to give a plan and a ride, and to read back
// what the page makes of them. FTP is always 280.
import ./examples/rider { Leg }
import ./format { clock }
import ./matching/corrections { Corrections }
import ./plan/parser
import ./plan/tokens { read_seconds }
import ./review/review { Review }
import ./review/verdict { Verdict }
import ./ride/ride { Ride }
import ./ride/span { Span }

pub const four_by_five = "15min warm-up, 4 x 5min 310W / 3min easy"

pub fn easy(seconds: Int) -> Leg { :steady(seconds, 160) }

pub fn hard(seconds: Int) -> Leg { :steady(seconds, 310) }

// In a ride, 5@160 is five minutes at 160 W, 0:40@0 is a stop, and 0:40@gap wasn't recorded.
pub fn written(ride: Str) -> Ride {
  legs = ride.words().list().map(word => {
    (time, power) = word.cut('@')
    (minutes, rest) = time.cut(':')
    seconds = 60 * whole(minutes) + whole(rest else "0")
    if power == "gap" { Leg.gap(seconds) } else { :steady(seconds, whole(power else "")) }
  })

  rider.smooth(legs)
}

fn whole(number: Str) -> Int { number.to_int() else panic("“{number}” is no number") }

// `marked` has the positions of the intervals that the coach has marked as skipped.
pub fn review_of(plan: Str, ride: Ride, marked: List<Size> = []) -> Review {
  Review(parser.parse(plan, 280), ride, Corrections(marked))
}

// Each hand match is an interval's number, and the times at the two cursors.
pub fn by_hand(ride: Str, matches: List<(Size, Str, Str)>, workout: Str = four_by_five) -> Review {
  (plan, recorded) = (parser.parse(workout, 280), written(ride))
  var corrections = Corrections()
  for (number, from, to) in matches {
    stretch = Span { start: second_at(from), end: second_at(to) }
    refusal = corrections.match_by_hand(number - 1, stretch, recorded, plan.intervals()[number - 1])
    if refusal is not none { panic("interval {number} was refused") }
  }

  Review(plan, recorded, corrections)
}

fn second_at(time: Str) -> Size { read_seconds(time) else panic("“{time}” is no time") }

// What's said of each interval and each extra, as in "On target 15:00" or "Extra 5:00 to 9:00".
pub fn told(plan: Str, ride: Str) -> List<Text> { told_of(review_of(plan, written(ride))) }

pub fn told_of(review: Review) -> List<Text> {
  repeats = review.repeats.map(it => if it.performance() is some(done) {
    "{it.verdict().label} {clock(done.effort.span.start)}{if it.is_by_hand { " by hand" } else { "" }}"
  } else {
    Text(it.verdict().label)
  })

  repeats + review.extras.map(it => "Extra {clock(it.start)} to {clock(it.end)}")
}

pub fn on_target(starts: List<Text>) -> List<Text> { starts.map(start => "On target {start}") }

pub fn skipped(count: Size) -> List<Text> { List.filled(count, "Skipped") }

// The most serious verdict on each interval.
pub fn verdicts(review: Review) -> List<Verdict> { review.repeats.map(repeat => repeat.verdict()) }
