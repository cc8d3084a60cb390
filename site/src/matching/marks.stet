// The marks that an effort earns for being like an interval, and the most that pairing.stet may
// take off for its timing.
import ../plan/plan { Interval }
import ../ride/span { Span }

pub const full_marks = 1000
pub type Marks = Int where 0 <= it <= full_marks

// Bad timing never costs as much as a good effort earns, so any amount of extra rest is allowed.
// It can cost more where it implies a skip, so that a skip isn't the excuse for every long rest.
pub const most_for_bad_timing = 450
pub const most_for_a_mistimed_skip = 600

// Going too hard never takes an effort of the planned length below this share of full marks, so it
// has some left after the worst timing. Any other keeps this share of what its length earns.
const least_for_too_hard = F64(most_for_a_mistimed_skip + 100) / F64(full_marks)

// Each percent of power that an effort is off costs this many percent of its marks. Going too hard
// is more common than going too easy, and counts less against a match.
const for_too_easy = 1.5
const for_too_hard = 0.75

// Each pause costs this much in an interval of up to `seconds_per_pause`. It costs less in a longer
// one, which can be expected to have more stops.
const for_a_pause = 30
const seconds_per_pause = 300

// A pause also costs in proportion to its length, and this much if it's as long as the interval.
const for_pausing_throughout = 150

// The marks for riding this many seconds at this average, apart from these pauses.
pub fn fit(seconds: Int, watts: F64, pauses: [Span], interval: Interval) -> Marks {
  wanted = interval.seconds()
  share = F64(min(seconds, wanted)) / F64(max(seconds, wanted))

  // Half an effort earns less than half, so that it never pays to cut one in two.
  for_length = share * (1.0 + share) / 2.0

  least_for_power = if interval.least_seconds() <= seconds <= interval.most_seconds() {
    min(least_for_too_hard / for_length, 1.0)
  } else {
    least_for_too_hard
  }

  excess = watts / F64(interval.watts()) - 1.0
  for_power = if excess < 0.0 {
    1.0 + for_too_easy * excess
  } else {
    max(1.0 - for_too_hard * excess, least_for_power)
  }

  for_each_pause = min(for_a_pause, for_a_pause * seconds_per_pause / wanted)
  for_pauses = pauses.sum(it => for_each_pause + for_pausing_throughout * it.length() / wanted)
  marks = F64(full_marks) * for_length * for_power - F64(for_pauses)
  marks.round().to_int_clamped(0, full_marks)
}
