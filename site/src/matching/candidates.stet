// Pairs each interval with every effort that might be an attempt at it.
import ../plan/plan { Ftp, Interval, Step }
import ../ride/ride { Ride, max_seconds }
import ./align { is_in_plan_order }
import ./around { has_orderly_hand_matches }
import ./by_hand { effort_by_hand }
import ./corrections { Corrections }
import ./efforts { Effort, efforts_for }
import ./measure { Measure }
import ./pairing { Pairing, Slot, is_resumed }
import ./stops { Stops }

pub fn candidates_for(
  ride: Ride,
  intervals: [Interval],
  ftp: Ftp,
  corrections: Corrections,
) -> List<Pairing> {
  claim is_in_plan_order(result)
  claim every it in result { not corrections.is_marked_skipped(it.slot.position) }

  claim has_orderly_hand_matches(result)

  // They pair each interval with its hand match, and with the efforts that were found for it and
  // overlap no hand match, and with no others.
  claim every it in result { is_candidate(it, ride, intervals, ftp, corrections) }
  claim every position in 0..intervals.size {
    corrections.hand_match(position) is none
      or any it in result { it.slot.position == position and it.is_by_hand }
  }

  claim every position in 0..intervals.size {
    if not corrections.is_marked_skipped(position)
        and proposed_for(position, ride, intervals, ftp) returns efforts {
      every effort in efforts {
        corrections.overlap(effort.span)
          or any it in result { it.slot.position == position and it.effort == effort }
      }
    }
  }

  stops = Stops(ride, intervals)

  // Repeats are alike, so the ride is searched once for each kind of interval.
  var found = Map<List<Step>, List<Pairing>>()
  var candidates = List<Pairing>()
  for position, interval in intervals {
    invariant every it in candidates { it.slot.position < position }
    invariant every it in candidates { is_candidate(it, ride, intervals, ftp, corrections) }
    invariant has_orderly_hand_matches(candidates)
    invariant every done in 0..position {
      corrections.hand_match(done) is none
        or any it in candidates { it.slot.position == done and it.is_by_hand }
    }

    invariant every done in 0..position {
      if not corrections.is_marked_skipped(done)
          and proposed_for(done, ride, intervals, ftp) returns efforts {
        every effort in efforts {
          corrections.overlap(effort.span)
            or any it in candidates { it.slot.position == done and it.effort == effort }
        }
      }
    }

    invariant every at in 0..intervals.size {
      if found.get(intervals[at].steps) is some(known) {
        is_all_found(known, at, ride, intervals, ftp)
      }
    }

    if corrections.is_marked_skipped(position) { continue }
    if not found.has(interval.steps) {
      found[interval.steps] = search(position, ride, intervals, ftp, stops)
      prove every at in 0..intervals.size {
        if intervals[at].steps == interval.steps {
          is_all_found(found[interval.steps], at, ride, intervals, ftp)
        }
      } by {
        like_intervals_are_searched_alike(position, at, ride, intervals, ftp, stops)
      }
    }

    slot = slot_at(position, intervals)
    free = found[interval.steps].filter(it => not corrections.overlap(it.effort.span))
    candidates.append(free.map(it => timed_for(slot, it, free, stops)))
    if corrections.hand_match(position) is some(span) {
      fixed = Pairing(slot, effort_by_hand(span, ride, interval), ride, interval, stops)
      candidates.push(Pairing { ..timed_for(slot, fixed, free, stops), is_by_hand: true })
    }
  }

  candidates
}

// The same effort, for an interval with the same steps in this slot.
fn timed_for(slot: Slot, it: Pairing, found: [Pairing], stops: Stops) -> Pairing {
  claim result == Pairing { ..it, slot, lead: result.lead, hold_up: result.hold_up }

  Pairing {
    ..it,
    slot,
    lead: lead_of(it, found, slot),
    hold_up: stops.hold_up_before(it.effort.span.start, slot.rest_before),
  }
}

// How long before this effort an earlier part of the same repeat began, or 0 if there's none.
// `found` is in order of start.
fn lead_of(later: Pairing, found: [Pairing], slot: Slot) -> Size {
  if not later.measure.is_cut_short() { return 0 }
  span = later.effort.span
  for earlier in found[
    found.partition_point(it => it.effort.span.start + slot.seconds <= span.start)..
  ] {
    first = earlier.effort.span
    if first.start >= span.start { break }
    if earlier.measure.is_cut_short() and is_resumed(first, span, slot.seconds, slot.rest_before) {
      return span.start - first.start
    }
  }

  0
}

pub spec fn is_candidate(
  it: Pairing,
  ride: Ride,
  intervals: [Interval],
  ftp: Ftp,
  corrections: Corrections,
) -> Bool {
  describes(it, ride, intervals)
    and if it.is_by_hand {
      corrections.hand_match(it.slot.position) == some(it.effort.span)
        and effort_by_hand(it.effort.span, ride, intervals[it.slot.position]) returns _
        and it.effort == effort_by_hand(it.effort.span, ride, intervals[it.slot.position])
    } else {
      proposed_for(it.slot.position, ride, intervals, ftp) returns _
        and proposed_for(it.slot.position, ride, intervals, ftp).has(it.effort)
        and it.effort.is_within_limits(ride, it.slot.seconds)
        and not corrections.overlap(it.effort.span)
    }
}

// What a pairing says of its interval and its effort is true.
pub spec fn describes(it: Pairing, ride: Ride, intervals: [Interval]) -> Bool {
  interval = intervals.get(it.slot.position) else return false
  Measure(ride, interval, it.effort) returns _
    and it.measure == Measure(ride, interval, it.effort)
    and it.slot.due == interval.due
    and it.slot.seconds == interval.seconds()
    and it.slot.rest_before == interval.rest_before
    and it.slot.has_warm_up == (intervals[0].due > 0)
}

// The efforts that might be an attempt at the interval in this position.
pub fn proposed_for(position: Size, ride: Ride, intervals: [Interval], ftp: Ftp) -> List<Effort> {
  efforts_for(ride, intervals[position], ftp, shortest_rest(intervals[position], intervals))
}

// The same, each measured. Where it falls in the ride's timing is left to `timed_for`.
fn search(
  position: Size,
  ride: Ride,
  intervals: [Interval],
  ftp: Ftp,
  stops: Stops,
) -> List<Pairing> {
  require position < intervals.size
  claim is_all_found(result, position, ride, intervals, ftp)

  slot = slot_at(position, intervals)
  proposed_for(position, ride, intervals, ftp)
    .map(it => Pairing(slot, it, ride, intervals[position], stops))
}

spec fn is_all_found(
  found: [Pairing],
  position: Size,
  ride: Ride,
  intervals: [Interval],
  ftp: Ftp,
) -> Bool {
  require position < intervals.size

  proposed_for(position, ride, intervals, ftp) returns _
    and found.map(it => it.effort) == proposed_for(position, ride, intervals, ftp)
    and every it in found {
      Measure(ride, intervals[position], it.effort) returns _
        and it.measure == Measure(ride, intervals[position], it.effort)
        and not it.is_by_hand
    }
}

// The least that the plan has before or after an interval like this one, apart from the warm-up.
fn shortest_rest(like: Interval, intervals: [Interval]) -> Size {
  var shortest: Size = max_seconds
  for at in 1..intervals.size {
    if intervals[at - 1].steps == like.steps or intervals[at].steps == like.steps {
      shortest = min(shortest, intervals[at].rest_before)
    }
  }

  shortest
}

fn slot_at(position: Size, intervals: [Interval]) -> Slot {
  Interval { due, rest_before, .. } = intervals[position]
  Slot {
    position,
    due,
    seconds: intervals[position].seconds(),
    rest_before,
    starts_a_set: position > 0 and rest_before > intervals[position - 1].rest_before,
    is_a_repeat: position > 0 and intervals[position].steps == intervals[position - 1].steps,
    has_warm_up: intervals[0].due > 0,
  }
}

// This is why a search can be kept for the next interval that has the same steps.
proof fn like_intervals_are_searched_alike(
  one: Size,
  other: Size,
  ride: Ride,
  intervals: [Interval],
  ftp: Ftp,
  stops: Stops,
) {
  require one < intervals.size and other < intervals.size
  require intervals[one].steps == intervals[other].steps
  claim if search(one, ride, intervals, ftp, stops) returns found {
    is_all_found(found, other, ride, intervals, ftp)
  }
}
