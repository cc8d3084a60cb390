// The workout as it was performed: what became of each interval in the plan.
import ../matching/bursts { bursts_within }
import ../matching/corrections { Corrections }
import ../matching/efforts { Effort }
import ../matching/matching { Matching }
import ../plan/plan { Interval, Plan }
import ../ride/ride { Ride, missing_count }
import ../ride/span { Span }
import ./performance { Performance }
import ./verdict { Verdict }

// An interval that wasn't found has the span where it was due, if the ride leaves room for one.
pub type Outcome = ridden(Performance) | absent(verdict: Verdict, due: Span?)

// What became of one interval.
pub data Entry { key position: Size, interval: Interval, outcome: Outcome, is_by_hand: Bool }

// `extras` are hard stretches that the plan didn't ask for.
pub data Review { entries: List<Entry>, extras: List<Span> }

pub fn Review.new(plan: Plan, ride: Ride, corrections: Corrections = Corrections()) -> Review {
  // Each of the plan's intervals has one entry, which tells of the effort that was matched to it.
  claim if plan.intervals() returns planned
      and Matching(ride, planned, plan.ftp, corrections) returns matching {
    result.entries.size == planned.size and every at, it in result.entries {
      it.position == at and it.interval == planned[at] and it.tells_of(matching.efforts[at], ride)
    }
  }

  // Just the hand matches are shown as such, each as ridden, over the seconds that the coach gave
  // it.
  claim every at, it in result.entries {
    if it.is_by_hand {
      it.outcome is :ridden(done) and corrections.hand_match(at) == some(done.effort.span)
    } else {
      corrections.hand_match(at) is none
    }
  }

  // Unless it's marked, the reason that's given for an absent one fits the recording.
  claim every at, it in result.entries {
    corrections.is_marked_skipped(at) or it.has_a_fair_reason(ride)
  }

  // One that's marked as skipped says so, and no extra shares a second with an effort.
  claim every at, it in result.entries {
    if corrections.is_marked_skipped(at) { it.outcome is :absent(:skipped, _) }
  }

  claim every it in result.entries {
    if it.outcome is :ridden(done) {
      every extra in result.extras {
        extra.end <= done.effort.span.start or done.effort.span.end <= extra.start
      }
    }
  }

  intervals = plan.intervals()
  efforts = Matching(ride, intervals, plan.ftp, corrections).efforts
  var entries = List<Entry>()
  for position, interval in intervals {
    invariant entries.size == position and every at, it in entries {
      it.position == at and it.interval == intervals[at] and it.tells_of(efforts[at], ride)
    }

    invariant every at, it in entries {
      corrections.is_marked_skipped(at) or it.has_a_fair_reason(ride)
    }

    outcome: Outcome = if efforts[position] is some(effort) {
      :ridden(Performance(ride, interval, effort))
    } else {
      (start, room) = where_due(position, intervals, efforts, ride)
      due = Span { start, end: start + interval.seconds() }
      verdict = if corrections.is_marked_skipped(position) {
        :skipped
      } else {
        why_absent(due, room, ride)
      }

      :absent(verdict, due.overlap(room))
    }

    entries.push(Entry {
      position,
      interval,
      outcome,
      is_by_hand: corrections.is_by_hand(position),
    })
  }

  Review { entries, extras: extras(ride, plan, efforts) }
}

pub spec fn Entry.tells_of(self, matched: Effort?, ride: Ride) -> Bool {
  match @outcome {
    :ridden(done) => matched == some(done.effort)
      and Performance(ride, @interval, done.effort) returns _
      and done == Performance(ride, @interval, done.effort)
    :absent(verdict, _) => matched is none and verdict is :skipped | :not_reached | :unrecorded
  }
}

// Nobody is said to have skipped an interval that a gap could be hiding, or is excused without one.
spec fn Entry.has_a_fair_reason(self, ride: Ride) -> Bool {
  match @outcome {
    :absent(:skipped, some(due)) => not gap_could_hide(@interval.seconds(), due, ride)
    :absent(:unrecorded, some(due)) => gap_could_hide(@interval.seconds(), due, ride)
    :absent(:unrecorded, none) => false
    :absent(:not_reached, some(due)) =>
      due.end == ride.length() and 2 * due.length() <= @interval.seconds()
    else => true
  }
}

// Half of `due` is missing, or some of it is in a gap that's as long as the interval.
spec fn gap_could_hide(planned: Int, due: Span, ride: Ride) -> Bool {
  due.end <= ride.length()
    and (2 * ride.during(due).count(reading => reading is none) >= due.length()
      or any start in 0..=ride.length() - planned {
        start < due.end
          and due.start < start + planned
          and every second in start..start + planned { ride.readings[second] is none }
      })
}

// The highest target among the intervals that fall within `span`.
pub fn Review.highest_target(self, span: Span) -> Int {
  within = @entries.filter(entry => entry.span()?.overlap(span) is not none)
  within.flat_map(entry => entry.interval.steps).map(step => step.watts).max() else 0
}

pub fn Entry.number(self) -> Int { @position + 1 }

pub fn Entry.performance(self) -> read Performance? {
  if @outcome is :ridden(performance) { performance } else { none }
}

pub fn Entry.verdicts(self) -> List<Verdict> {
  match @outcome {
    :ridden(performance) => performance.verdicts
    :absent(verdict, _) => [verdict]
  }
}

// The most serious one.
pub fn Entry.verdict(self) -> Verdict { @verdicts()[0] }

// Where it was ridden, or else where it was due.
pub fn Entry.span(self) -> Span? {
  match @outcome {
    :ridden(performance) => performance.effort.span
    :absent(_, due) => due
  }
}

// When an absent interval should have begun, going by the nearest effort before it, or failing that
// the nearest after. The span is all the room that there is between those two.
fn where_due(
  position: Size,
  intervals: [Interval],
  efforts: [Effort?],
  ride: Ride,
) -> (Size, Span) {
  var room = ride.whole(), lag = 0
  for at in reverse position..efforts.size {
    effort = efforts[at] else continue
    (room.end, lag) = (effort.span.start, effort.span.start - intervals[at].due)
  }

  for at in 0..position {
    effort = efforts[at] else continue
    (room.start, lag) =
      (effort.span.end, effort.span.end - intervals[at].seconds() - intervals[at].due)
  }

  (max(intervals[position].due + lag, 0), room)
}

fn why_absent(due: Span, room: Span, ride: Ride) -> Verdict {
  require room.end <= ride.length()

  claim result is :skipped | :not_reached | :unrecorded
  claim (result == :not_reached)
    == (room.end == ride.length() and 2 * (room.end - due.start) <= due.length())
  claim if result != :not_reached {
    (result == :unrecorded)
      == (due.overlap(room) is some(seen) and gap_could_hide(due.length(), seen, ride))
  }

  if room.end == ride.length() and due.start + due.length() / 2 >= room.end { return :not_reached }
  seen = due.overlap(room) else return :skipped
  if 2 * missing_count(ride.during(seen)) >= seen.length() { return :unrecorded }

  // She may have started a little early or late, and ridden all of it in the gap.
  if meets_a_gap(seen, due.length(), ride) { :unrecorded } else { :skipped }
}

fn meets_a_gap(span: Span, least_seconds: Size, ride: Ride) -> Bool {
  require span.start < span.end <= ride.length() and least_seconds > 0
  claim result == any start in 0..=ride.length() - least_seconds {
    start < span.end
      and span.start < start + least_seconds
      and every second in start..start + least_seconds { ride.readings[second] is none }
  }

  first = max(span.start + 1 - least_seconds, 0)
  var gap_start = first
  for second in first..min(span.end - 1 + least_seconds, ride.length()) {
    invariant first <= gap_start <= second < gap_start + least_seconds
    invariant every earlier in gap_start..second { ride.readings[earlier] is none }
    invariant every start in first..gap_start {
      any earlier in start..start + least_seconds {
        earlier < gap_start and ride.readings[earlier] is not none
      }
    }

    if ride.readings[second] is not none {
      gap_start = second + 1
    } else if second + 1 - gap_start == least_seconds {
      return true
    }
  }

  false
}

// A minute or more at 90% of FTP costs the rider enough for the coach to want to know.
fn extras(ride: Ride, plan: Plan, efforts: [Effort?]) -> List<Span> {
  claim every extra in result {
    extra.length() >= 60 and every effort in efforts { effort?.span.overlap(extra) is none }
  }

  var free: List<Span> = [ride.whole()]
  for at, effort in efforts {
    invariant every part in free {
      part.end <= ride.length() and every done in efforts[..at] { done?.span.overlap(part) is none }
    }

    taken = effort?.span else continue
    free = free.flat_map(part => part.without(taken))
  }

  free.flat_map(part => hard_stretches(ride, part, plan.ftp * 90 / 100))
}

fn hard_stretches(ride: Ride, part: Span, level: Int) -> List<Span> {
  require part.end <= ride.length()
  claim every it in result {
    it.length() >= 60 and part.start <= it.start and it.end <= part.end
  }

  // A burst ends at its peak, so it leaves out riding after a dip that's only just above the level.
  found = bursts_within(ride, part, level, 10 * level).filter(it => it.length() >= 60)
  steady = ride
    .runs(part, reading => (reading else 0) > level)
    .filter(run => run.length() >= 60 and found.all(it => it.overlap(run) is none))
  (found + steady).sorted_by(it => it.start)
}
