// Makes an effort of a stretch that the coach has matched to an interval by hand.
import ../plan/plan { Interval }
import ../ride/ride { Reading, Ride }
import ../ride/span { Span }
import ./efforts { Effort }

const longest_dip = 10

// A second is slack if it has too little power to be part of the effort, or is missing.
pub fn is_slack(reading: Reading, lowest_target: Int) -> Bool {
  2 * (reading else 0) < lowest_target
}

// README.md's rule, written out again on purpose.
pub spec fn is_slack_at(second: Int, ride: Ride, interval: Interval) -> Bool {
  watts = ride.readings.get(second) else return true
  watts is none or every step in interval.steps { 2 * (watts else 0) < step.watts }
}

// The stretch without the slack seconds at its ends, or none if it has no others.
pub fn trimmed(stretch: Span, ride: Ride, interval: Interval) -> Span? {
  require stretch.end <= ride.length()
  claim if result is some(kept) {
    stretch.start <= kept.start < kept.end <= stretch.end
      and not is_slack_at(kept.start, ride, interval)
      and not is_slack_at(kept.end - 1, ride, interval)
  }

  // None of her work is ever trimmed off.
  claim every second in stretch.start..stretch.end {
    is_slack_at(second, ride, interval) or (result is some(kept) and kept.has(second))
  }

  lowest = interval.lowest_watts()
  first = try ride.during(stretch).find_where(it => not is_slack(it, lowest))
  last = try ride.during(stretch).find_last_where(it => not is_slack(it, lowest))
  Span { start: stretch.start + first, end: stretch.start + last + 1 }
}

// It has no `watts` or `fit`, which only serve to choose among the page's own efforts.
pub fn effort_by_hand(span: Span, ride: Ride, interval: Interval) -> Effort {
  require span.end <= ride.length()
  claim result.span == span

  // The pauses are the runs of more than 10 slack seconds, and nothing else.
  claim every pause in result.pauses { is_long_slack(pause, span, ride, interval) }
  claim every run: Span {
    if is_long_slack(run, span, ride, interval) {
      any pause in result.pauses { pause.start <= run.start and run.end <= pause.end }
    }
  }

  lowest = interval.lowest_watts()
  slack = ride.runs(span, it => is_slack(it, lowest))
  Effort { span, pauses: slack.filter(run => run.length() > longest_dip) }
}

spec fn is_long_slack(run: Span, within: Span, ride: Ride, interval: Interval) -> Bool {
  within.start <= run.start
    and run.start + 10 < run.end <= within.end
    and every second in run.start..run.end { is_slack_at(second, ride, interval) }
}
