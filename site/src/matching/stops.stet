// Tells the stops in a ride that were only rests from those that may have held her up. In a stop,
// every second is zero or missing.
import ../plan/plan { Interval }
import ../ride/ride { Ride }
import ../ride/span { Span }
import ./efforts { Effort, is_idle }
import ./measure { length_of }

// Anything shorter is just coasting, which is part of a rest and doesn't hold it up.
const shortest_stop = 30

pub type Stops {
  hold_ups: List<Span>,
  rests_coasted: Ride,  // The ride as it would be if the recording had run on through each rest.
}

pub fn Stops.new(ride: Ride, intervals: [Interval]) -> Stops {
  var stops = Stops { hold_ups: [], rests_coasted: ride }
  for stop in ride.runs(ride.whole(), is_idle) {
    if is_like_a_rest(stop, intervals) {
      stops.rests_coasted.readings[stop.start..stop.end].fill(0)
    } else if stop.length() >= shortest_stop {
      stops.hold_ups.push(stop)
    }
  }

  stops
}

// A stop that fits into the rest before an interval held nothing up either.
pub fn Stops.hold_up_before(self, second: Size, rest: Size) -> Span? {
  @hold_ups.last_where(stop => stop.end <= second and stop.length() > rest)
}

// A gap that's as long as a rest is only resting, and hides no more of an effort.
pub fn Stops.is_cut_short_if_coasted(self, effort: Effort, interval: Interval) -> Bool {
  length_of(@rests_coasted, interval, effort) == :cut_short
}

// Coasting through a rest is only resting. It may be any of the plan's, since she may have skipped
// the intervals around it. The first interval's is the warm-up.
fn is_like_a_rest(stop: Span, intervals: [Interval]) -> Bool {
  intervals.any(it => {
    it.due > it.rest_before
      and is_within_half_a_rest(stop.length() - it.rest_before, it.rest_before)
  })
}

// Whether a time that's this many seconds over or under the plan's still counts as that rest.
pub fn is_within_half_a_rest(seconds_off: Int, rest: Size) -> Bool { 2 * seconds_off.abs() <= rest }
