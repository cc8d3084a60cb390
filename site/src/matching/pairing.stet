// Pairs an effort with an interval, and says how believable that is, given the match before it.
import ../plan/plan { Interval }
import ../ride/ride { Ride, max_seconds }
import ../ride/span { Span }
import ./by_hand { is_slack }
import ./efforts { Effort }
import ./marks { full_marks, most_for_a_mistimed_skip, most_for_bad_timing }
import ./measure { Measure }
import ./stops { Stops }

// An interval's place in the plan.
pub data Slot {
  position: Size,  // The first is 0.
  due: Size,
  seconds: Size,
  rest_before: Size,
  starts_a_set: Bool = false,  // Its rest is longer than that of the interval before.
  is_a_repeat: Bool = false,   // It has the same steps as the interval before.
  has_warm_up: Bool,           // The plan has one.
}

// An effort, taken for an interval. `is_candidate` in candidates.stet vouches for `effort`,
// `measure`, `is_by_hand` and the slot's times. Working out the other fields is only tested.
pub data Pairing {
  slot: Slot,
  effort: Effort,
  measure: Measure,
  is_by_hand: Bool = false,

  // The rule for long efforts goes by these.
  leans_on_a_rest: Bool = false,  // The gap that it runs into is only a rest.
  riding: List<Span> = [],        // The parts of its effort that are neither slack nor a pause.

  // The marks for its timing go by these.
  lead: Size = 0,  // If it's the later part of a split repeat, how long before it that began.
  hold_up: Span? = none,  // The last stop before it that was no rest.
} where not leans_on_a_rest or measure.length == :runs_into_a_gap

// Measures an effort. What this works out holds for any interval with the same steps.
pub fn Pairing.new(
  slot: Slot,
  take effort: Effort,
  ride: Ride,
  interval: Interval,
  stops: Stops,
) -> Pairing {
  measure = Measure(ride, interval, effort)
  Pairing {
    slot,
    measure,
    leans_on_a_rest: measure.length == :runs_into_a_gap
      and stops.is_cut_short_if_coasted(effort, interval),
    riding: riding_in(effort, ride, interval),
    effort,
  }
}

// A rest can be too brief to be a pause, so the slack seconds are left out too.
fn riding_in(effort: Effort, ride: Ride, interval: Interval) -> List<Span> {
  lowest = interval.lowest_watts()
  var pieces: List<Span> = [effort.span]
  for pause in effort.pauses {
    last = pieces.remove(pieces.size - 1)
    pieces.append(last.without(pause))
  }

  pieces.flat_map(piece => ride.runs(piece, it => not is_slack(it, lowest)))
}

pub fn Pairing.comes_before(self, next: Pairing) -> Bool {
  @slot.position < next.slot.position and @effort.span.end <= next.effort.span.start
}

pub fn Pairing.overlaps(self, other: Pairing) -> Bool {
  @effort.span.overlap(other.effort.span) is not none
}

// The trace can't always tell one repeat with a lull in it from two poor attempts. So this is the
// rule for efforts that are both cut short, where the plan has `rest` between their intervals.
pub fn is_resumed(first: Span, second: Span, planned: Size, rest: Int) -> Bool {
  first.end <= second.start < first.start + planned and 2 * (second.start - first.end) <= rest
}

// The coach may know that they were two attempts, and match both by hand.
pub fn Pairing.is_resumed_by(self, later: Pairing) -> Bool {
  @measure.is_cut_short()
    and later.measure.is_cut_short()
    and not (@is_by_hand and later.is_by_hand)
    and is_resumed(@effort.span, later.effort.span, @slot.seconds, planned_between(self, later))
}

// Whether `next` can be the very next to be matched.
pub fn Pairing.may_lead_to(self, next: Pairing) -> Bool {
  @comes_before(next) and not @is_resumed_by(next)
}

// How far behind the plan's timetable the effort began.
pub fn Pairing.lag(self) -> Int { @effort.span.start - @slot.due }

// How much longer the rider took between two efforts than the plan has between their intervals.
pub fn extra_rest(previous: Pairing, next: Pairing) -> Int {
  next.effort.span.start - previous.effort.span.end - planned_between(previous, next)
}

fn planned_between(earlier: Pairing, later: Pairing) -> Int {
  later.slot.due - earlier.slot.due - earlier.slot.seconds
}

// A rider may leave out an interval along with its rest, and most often that's the end of a set.
const for_jumping_ahead = 120
const for_ending_a_set_early = 60

// Leaving out one of several like repeats looks the same whichever it was. The last is the
// likeliest, and moves none of the others.
const for_jumping_into_a_set = 200

// Being timed from an earlier part is never quite as good as starting on time.
const for_a_later_part = 10

// A hand match earns more than its timing and the next effort's can cost, so it's never passed
// over.
const for_a_hand_match = 3 * full_marks

// The marks for an effort that's on time.
pub fn Pairing.worth(self) -> Int {
  if @is_by_hand { for_a_hand_match } else { @effort.fit }
}

// The marks for an effort that's the first to be matched.
pub fn first_marks(first: Pairing) -> Int {
  claim first.worth() - full_marks <= result <= first.worth()
  claim if first.slot.has_warm_up { (result == first.worth()) == (first.lag() == 0) }

  // With no warm-up in the plan, nothing says when the efforts should have begun.
  skips = first.slot.position > 0
  if not first.slot.has_warm_up {
    return first.worth() - if skips { for_jumping_to(first.slot) } else { 0 }
  }

  first.worth() - for_timing(first.lag(), first, skips)
}

// The marks for an effort that's the next to be matched after `previous`.
pub fn next_marks(previous: Pairing, next: Pairing) -> Int {
  claim next.worth() - full_marks <= result <= next.worth()
  claim (result == next.worth()) == (next.lag() == previous.lag())

  skips = next.slot.position > previous.slot.position + 1
  rest = next.effort.span.start - previous.effort.span.end
  extra = extra_rest(previous, next)
  stopped = if next.hold_up is some(stop) and stop.start >= previous.effort.span.end {
    stop.length()
  } else {
    0
  }

  // There are several ways to follow a plan, and the rider gets the benefit of the doubt.
  by_the_clock = for_timing(next.lag() - previous.lag(), next, skips)
  by_the_rest = 10 + for_timing(extra, next, skips)
  apart_from_stops = 20 + for_timing(extra - stopped, next, skips)
  for_the_jump = if next.slot.starts_a_set {
    for_ending_a_set_early
  } else {
    for_jumping_to(next.slot)
  }

  by_jumping = for_the_jump + penalty(rest - next.slot.rest_before, next.slot, false)
  next.worth() - min(min(by_the_clock, by_the_rest), min(apart_from_stops, by_jumping))
}

fn for_jumping_to(slot: Slot) -> Int {
  if slot.is_a_repeat { for_jumping_into_a_set } else { for_jumping_ahead }
}

// The later part of a split repeat starts late, which mustn't count against a skip before it. So
// after one, it may be timed from when its repeat began.
fn for_timing(seconds_late: Int, it: Pairing, skips: Bool) -> Int {
  by_itself = penalty(seconds_late, it.slot, skips)
  if not skips or it.lead == 0 { return by_itself }
  min(by_itself, for_a_later_part + penalty(seconds_late - it.lead, it.slot, skips))
}

// It's half of the most at half a repeat late, or at five minutes if that's less, and levels off.
// A repeat includes the rest before it, so a long break can run over by more than a short one.
// Riders often start late and seldom early, so an early second counts as three.
fn penalty(seconds_late: Int, slot: Slot, skips: Bool) -> Int {
  claim 0 <= result <= most_for_a_mistimed_skip and (result == 0) == (seconds_late == 0)

  late = seconds_late.clamp(-max_seconds, max_seconds)
  error = if late < 0 { -3 * late } else { late }
  halfway = ((slot.rest_before + slot.seconds) / 2).clamp(1, 300)
  most = if skips { most_for_a_mistimed_skip } else { most_for_bad_timing }
  (most * error).ceil_div(error + halfway)
}
