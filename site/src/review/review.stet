// The workout as it was performed: what became of each interval in the plan.
import ../matching/bursts { bursts }
import ../matching/efforts { Effort }
import ../matching/matching { Matching }
import ../plan/plan { Interval, Plan }
import ../ride/ride { Ride, missing_count }
import ../ride/span { Span }
import ./performance { Performance }
import ./verdict { Verdict }

// An interval that wasn't found has the span where it was due, if the ride leaves room for one.
pub type Outcome = ridden(Performance) | absent(verdict: Verdict, due: Span?)

pub data Repeat { key position: Size, interval: Interval, outcome: Outcome }

// `extras` are hard stretches that the plan didn't ask for.
pub data Review { repeats: List<Repeat>, extras: List<Span> }

pub fn Review.new(plan: Plan, ride: Ride, struck_out: [Size] = []) -> Review {
  intervals = plan.intervals()
  efforts = Matching(ride, intervals, plan.ftp, struck_out).efforts
  var repeats = List<Repeat>()
  for position, interval in intervals {
    outcome: Outcome = if efforts[position] is some(effort) {
      :ridden(Performance(ride, interval, effort))
    } else {
      (start, room) = where_due(position, intervals, efforts, ride)
      due = Span { start, end: start + interval.seconds() }
      verdict = if struck_out.has(position) { :skipped } else { why_absent(due, room, ride) }
      :absent(verdict, due.overlap(room))
    }

    repeats.push(Repeat { position, interval, outcome })
  }

  Review { repeats, extras: extras(ride, plan, efforts) }
}

// The highest target among the repeats that fall within `span`.
pub fn Review.highest_target(self, span: Span) -> Int {
  within = @repeats.filter(repeat => repeat.span()?.overlap(span) is not none)
  within.flat_map(repeat => repeat.interval.steps).map(step => step.watts).max() else 0
}

pub fn Repeat.number(self) -> Int { @position + 1 }

pub fn Repeat.performance(self) -> read Performance? {
  if @outcome is :ridden(performance) { performance } else { none }
}

pub fn Repeat.verdicts(self) -> List<Verdict> {
  match @outcome {
    :ridden(performance) => performance.verdicts
    :absent(verdict, _) => [verdict]
  }
}

// The most serious one.
pub fn Repeat.verdict(self) -> Verdict { @verdicts()[0] }

// Where it was ridden, or else where it was due.
pub fn Repeat.span(self) -> Span? {
  match @outcome {
    :ridden(performance) => performance.effort.span
    :absent(_, due) => due
  }
}

// When an absent interval should have begun, going by the nearest effort before it, or failing that
// the nearest after. The span is all the room that there is between those two.
fn where_due(
  position: Size,
  intervals: [Interval],
  efforts: [Effort?],
  ride: Ride,
) -> (Size, Span) {
  var room = ride.whole(), lag = 0
  for at in reverse position..efforts.size {
    effort = efforts[at] else continue
    (room.end, lag) = (effort.span.start, effort.span.start - intervals[at].due)
  }

  for at in 0..position {
    effort = efforts[at] else continue
    (room.start, lag) =
      (effort.span.end, effort.span.end - intervals[at].seconds() - intervals[at].due)
  }

  (max(intervals[position].due + lag, 0), room)
}

fn why_absent(due: Span, room: Span, ride: Ride) -> Verdict {
  require room.end <= ride.length()

  // Nobody is said to have skipped an interval whose time is mostly missing from the recording.
  claim if result == :skipped and due.overlap(room) is some(seen) {
    2 * missing_count(ride.during(seen)) < seen.length()
  }

  if room.end == ride.length() and due.start + due.length() / 2 >= room.end { return :not_reached }
  seen = due.overlap(room) else return :skipped
  if 2 * missing_count(ride.during(seen)) >= seen.length() { :unrecorded } else { :skipped }
}

// A minute or more at 90% of FTP costs the rider enough for the coach to want to know.
fn extras(ride: Ride, plan: Plan, efforts: [Effort?]) -> List<Span> {
  matched = efforts.filter_map(effort => effort?.span)
  bursts(ride, plan.ftp * 90 / 100, 10)
    .filter(burst => burst.length() >= 60 and matched.all(span => span.overlap(burst) is none))
}
