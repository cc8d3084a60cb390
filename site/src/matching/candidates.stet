// Pairs each interval with every effort that might be an attempt at it.
import ../plan/plan { Ftp, Interval, Step }
import ../ride/ride { Ride, max_seconds }
import ../ride/span { Span }
import ./align { is_in_plan_order }
import ./around { has_orderly_hand_matches }
import ./by_hand { effort_by_hand, is_slack }
import ./corrections { Corrections }
import ./efforts { Effort, efforts_for, is_idle }
import ./measure { Measure, length_of }
import ./pairing { Pairing, Slot, is_resumed }

// Anything shorter is just coasting, which is part of a rest and doesn't hold it up.
const shortest_stop = 30

// An effort, and how it measures up to the interval that it was found for.
data Attempt { effort: Effort, measure: Measure, riding: List<Span> }

fn Attempt.new(take effort: Effort, ride: Ride, interval: Interval) -> Attempt {
  Attempt {
    measure: Measure(ride, interval, effort),
    riding: riding_in(effort, ride, interval),
    effort,
  }
}

// A rest can be too brief to be a pause, so the slack seconds are left out too.
fn riding_in(effort: Effort, ride: Ride, interval: Interval) -> List<Span> {
  lowest = interval.lowest_watts()
  var pieces: List<Span> = [effort.span]
  for pause in effort.pauses {
    last = pieces.remove(pieces.size - 1)
    pieces.append(last.without(pause))
  }

  pieces.flat_map(piece => ride.runs(piece, it => not is_slack(it, lowest)))
}

pub fn candidates_for(
  ride: Ride,
  intervals: [Interval],
  ftp: Ftp,
  corrections: Corrections,
) -> List<Pairing> {
  claim is_in_plan_order(result)
  claim every it in result { not corrections.is_marked_skipped(it.slot.position) }

  claim has_orderly_hand_matches(result)

  // They pair each interval with its hand match, and with the efforts that were found for it and
  // overlap no hand match, and with no others.
  claim every it in result { is_candidate(it, ride, intervals, ftp, corrections) }
  claim every position in 0..intervals.size {
    corrections.hand_match(position) is none
      or any it in result { it.slot.position == position and it.is_by_hand }
  }

  claim every position in 0..intervals.size {
    if not corrections.is_marked_skipped(position)
        and proposed_for(position, ride, intervals, ftp) returns efforts {
      every effort in efforts {
        corrections.overlap(effort.span)
          or any it in result { it.slot.position == position and it.effort == effort }
      }
    }
  }

  stops = ride.runs(ride.whole(), is_idle)
    .filter(run => run.length() >= shortest_stop and not is_like_a_rest(run, intervals))

  coasted = with_rests_coasted(ride, intervals)

  // Repeats are alike, so the ride is searched once for each kind of interval.
  var found = Map<List<Step>, List<Attempt>>()
  var candidates = List<Pairing>()
  for position, interval in intervals {
    invariant every it in candidates { it.slot.position < position }
    invariant every it in candidates { is_candidate(it, ride, intervals, ftp, corrections) }
    invariant has_orderly_hand_matches(candidates)
    invariant every done in 0..position {
      corrections.hand_match(done) is none
        or any it in candidates { it.slot.position == done and it.is_by_hand }
    }

    invariant every done in 0..position {
      if not corrections.is_marked_skipped(done)
          and proposed_for(done, ride, intervals, ftp) returns efforts {
        every effort in efforts {
          corrections.overlap(effort.span)
            or any it in candidates { it.slot.position == done and it.effort == effort }
        }
      }
    }

    invariant every at in 0..intervals.size {
      if found.get(intervals[at].steps) is some(known) {
        is_all_found(known, at, ride, intervals, ftp)
      }
    }

    if corrections.is_marked_skipped(position) { continue }
    if not found.has(interval.steps) {
      found[interval.steps] = search(position, ride, intervals, ftp)
      prove every at in 0..intervals.size {
        if intervals[at].steps == interval.steps {
          is_all_found(found[interval.steps], at, ride, intervals, ftp)
        }
      } by {
        like_intervals_are_searched_alike(position, at, ride, intervals, ftp)
      }
    }

    slot = slot_at(position, intervals)
    free = found[interval.steps].filter(it => not corrections.overlap(it.effort.span))
    candidates.append(free.map(it => paired(slot, it, free, stops, coasted, interval)))
    if corrections.hand_match(position) is some(span) {
      attempt = Attempt(effort_by_hand(span, ride, interval), ride, interval)
      candidates.push(Pairing {
        ..paired(slot, attempt, free, stops, coasted, interval),
        is_by_hand: true,
      })
    }
  }

  candidates
}

fn paired(
  slot: Slot,
  it: Attempt,
  found: [Attempt],
  stops: [Span],
  coasted: Ride,
  interval: Interval,
) -> Pairing {
  claim result.slot == slot and result.effort == it.effort and not result.is_by_hand
  claim result.measure == it.measure

  Pairing {
    slot,
    effort: it.effort,
    measure: it.measure,
    leans_on_a_rest: it.measure.length == :runs_into_a_gap
      and length_of(coasted, interval, it.effort) == :cut_short,
    riding: it.riding,
    lead: lead_of(it, found, slot),
    hold_up: hold_up_before(it.effort.span.start, stops, slot),
  }
}

// How long before this attempt an earlier part of the same repeat began, or 0 if there's none.
// `found` is in order of start.
fn lead_of(attempt: Attempt, found: [Attempt], slot: Slot) -> Size {
  if not attempt.measure.is_cut_short() { return 0 }
  span = attempt.effort.span
  for earlier in found[
    found.partition_point(it => it.effort.span.start + slot.seconds <= span.start)..
  ] {
    first = earlier.effort.span
    if first.start >= span.start { break }
    if earlier.measure.is_cut_short() and is_resumed(first, span, slot.seconds, slot.rest_before) {
      return span.start - first.start
    }
  }

  0
}

pub spec fn is_candidate(
  it: Pairing,
  ride: Ride,
  intervals: [Interval],
  ftp: Ftp,
  corrections: Corrections,
) -> Bool {
  describes(it, ride, intervals)
    and if it.is_by_hand {
      corrections.hand_match(it.slot.position) == some(it.effort.span)
        and effort_by_hand(it.effort.span, ride, intervals[it.slot.position]) returns _
        and it.effort == effort_by_hand(it.effort.span, ride, intervals[it.slot.position])
    } else {
      proposed_for(it.slot.position, ride, intervals, ftp) returns _
        and proposed_for(it.slot.position, ride, intervals, ftp).has(it.effort)
        and it.effort.is_within_limits(ride, it.slot.seconds)
        and not corrections.overlap(it.effort.span)
    }
}

// What a pairing says of its interval and its effort is true.
pub spec fn describes(it: Pairing, ride: Ride, intervals: [Interval]) -> Bool {
  interval = intervals.get(it.slot.position) else return false
  Measure(ride, interval, it.effort) returns _
    and it.measure == Measure(ride, interval, it.effort)
    and it.slot.due == interval.due
    and it.slot.seconds == interval.seconds()
    and it.slot.rest_before == interval.rest_before
    and it.slot.has_warm_up == (intervals[0].due > 0)
}

// The efforts that might be an attempt at the interval in this position.
pub fn proposed_for(position: Size, ride: Ride, intervals: [Interval], ftp: Ftp) -> List<Effort> {
  efforts_for(ride, intervals[position], ftp, shortest_rest(intervals[position], intervals))
}

// The same, each with how it falls short.
fn search(position: Size, ride: Ride, intervals: [Interval], ftp: Ftp) -> List<Attempt> {
  require position < intervals.size
  claim is_all_found(result, position, ride, intervals, ftp)

  proposed_for(position, ride, intervals, ftp).map(it => Attempt(it, ride, intervals[position]))
}

spec fn is_all_found(
  found: [Attempt],
  position: Size,
  ride: Ride,
  intervals: [Interval],
  ftp: Ftp,
) -> Bool {
  require position < intervals.size

  proposed_for(position, ride, intervals, ftp) returns _
    and found.map(it => it.effort) == proposed_for(position, ride, intervals, ftp)
    and every it in found {
      Measure(ride, intervals[position], it.effort) returns _
        and it.measure == Measure(ride, intervals[position], it.effort)
    }
}

// The least that the plan has before or after an interval like this one, apart from the warm-up.
fn shortest_rest(like: Interval, intervals: [Interval]) -> Size {
  var shortest: Size = max_seconds
  for at in 1..intervals.size {
    if intervals[at - 1].steps == like.steps or intervals[at].steps == like.steps {
      shortest = min(shortest, intervals[at].rest_before)
    }
  }

  shortest
}

fn slot_at(position: Size, intervals: [Interval]) -> Slot {
  Interval { due, rest_before, .. } = intervals[position]
  Slot {
    position,
    due,
    seconds: intervals[position].seconds(),
    rest_before,
    starts_a_set: position > 0 and rest_before > intervals[position - 1].rest_before,
    is_a_repeat: position > 0 and intervals[position].steps == intervals[position - 1].steps,
    has_warm_up: intervals[0].due > 0,
  }
}

// Coasting through a rest is only resting. It may be any of the plan's, since she may have skipped
// the intervals around it. The first interval's is the warm-up.
fn is_like_a_rest(stop: Span, intervals: [Interval]) -> Bool {
  intervals.any(
    it => it.due > it.rest_before and 2 * (stop.length() - it.rest_before).abs() <= it.rest_before
  )
}

// The ride as it would be if the recording had run on through each stop that's like a rest.
fn with_rests_coasted(take ride: Ride, intervals: [Interval]) -> Ride {
  rests = ride.runs(ride.whole(), is_idle).filter(run => is_like_a_rest(run, intervals))
  for rest in rests { ride.readings[rest.start..rest.end].fill(0) }
  ride
}

// A stop that fits into the rest before this interval held nothing up either.
fn hold_up_before(second: Size, stops: [Span], slot: Slot) -> Span? {
  stops.last_where(stop => stop.end <= second and stop.length() > slot.rest_before)
}

// This is why a search can be kept for the next interval that has the same steps.
proof fn like_intervals_are_searched_alike(
  one: Size,
  other: Size,
  ride: Ride,
  intervals: [Interval],
  ftp: Ftp,
) {
  require one < intervals.size and other < intervals.size
  require intervals[one].steps == intervals[other].steps
  claim if search(one, ride, intervals, ftp) returns found {
    is_all_found(found, other, ride, intervals, ftp)
  }
}
