// How an effort measures up to an interval, in length and in power. The rules for choosing among
// efforts go by this, and `Performance.new` proves that the results which are shown agree with it.
import ../plan/plan { Interval }
import ../ride/ride { Ride, recorded_count }
import ../ride/span { Span }
import ./beats { Part, part_of, working_beats }
import ./efforts { Effort }

// One that `runs_into_a_gap` is too short as it was recorded, but the gap could hide the rest.
pub type Length = cut_short | runs_into_a_gap | full | ran_long

pub type Power = under | on_target | over

// No rule asks about the power of an effort that's cut short, so that isn't worked out.
pub data Measure { length: Length, power: Power? }

pub fn Measure.new(ride: Ride, interval: Interval, effort: Effort) -> Measure {
  length = length_of(ride, interval, effort)
  if length == :cut_short { return Measure { length, power: none } }
  Measure { length, power: power_of(part_of(working_beats(ride, interval, effort)), interval) }
}

pub fn Measure.is_cut_short(self) -> Bool { @length == :cut_short }

// It would be Cut short or Under target.
pub fn Measure.is_weak(self) -> Bool { @is_cut_short() or @power is some(:under) }

// It would be none of Cut short, Ran long, Under target and Over target.
pub fn Measure.is_as_planned(self) -> Bool {
  @length is :full | :runs_into_a_gap and @power is some(:on_target)
}

pub fn power_of(working: Part, interval: Interval) -> Power {
  off = working.percent() - 100
  if off.abs() <= interval.tolerance() { :on_target } else if off < 0 { :under } else { :over }
}

pub fn length_of(ride: Ride, interval: Interval, effort: Effort) -> Length {
  seconds = shortfall(ride, interval, effort)
  if seconds > 0 {
    if could_hide(seconds, ride, effort.span) { :runs_into_a_gap } else { :cut_short }
  } else if effort.seconds() > interval.most_seconds() {
    :ran_long
  } else {
    :full
  }
}

// The recorded seconds of its pauses. She may have been working in the missing ones.
pub fn stopped_in(ride: Ride, effort: Effort) -> Size {
  effort.pauses.sum(pause => recorded_count(ride.during(pause)))
}

// The workout's clock may have run on at a stop, so stops count for up to a quarter of the time.
fn shortfall(ride: Ride, interval: Interval, effort: Effort) -> Int {
  uncounted = max(stopped_in(ride, effort) - interval.seconds() / 4, 0)
  interval.least_seconds() - (effort.span.length() - uncounted)
}

// Whether the effort could have been this much longer, in seconds next to it that weren't recorded.
pub fn could_hide(seconds: Int, ride: Ride, span: Span) -> Bool {
  require seconds > 0 and span.end <= ride.length()
  claim if every second in 0..span.start { ride.readings[second] is none } { result }
  claim if every second in span.end..ride.length() { ride.readings[second] is none } { result }

  // Away from the ends of the recording, there's no such doubt unless a second is missing nearby.
  spec is_inside = span.start > 0 and span.end + 3 <= ride.length()
  claim if not is_inside { result }
  claim if is_inside and result {
    any second in max(span.start - 3, 0)..span.end + 3 {
      ride.readings[second] is none and not span.has(second)
    }
  }

  // A burst's edge may be a weak pedal stroke or two away from the gap.
  near = Span { start: max(span.start - 3, 0), end: span.end + 3 }
  if near.end > ride.length() { return true }

  // A gap at either end of the recording could be of any length.
  if ride.readings[..span.start].all(it => it is none)
      or ride.readings[near.end - 1..].all(it => it is none) {
    return true
  }

  reach = Span { start: max(near.start - seconds, 0), end: min(near.end + seconds, ride.length()) }
  gaps = ride.gaps(reach).filter(gap => gap.overlap(near) is not none and gap.overlap(span) is none)
  gaps.sum(gap => gap.length()) >= seconds
}
