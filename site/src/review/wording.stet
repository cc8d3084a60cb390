// Puts a review into words.
import ../format { clock, duration }
import ../matching/corrections { Refusal }
import ../plan/plan { Interval }
import ./performance { Performance }
import ./review { Entry, Review }
import ./verdict { Verdict }

pub fn prescription(interval: Interval) -> Text {
  watts = interval.steps.map(step => step.watts)
  (low, high) = (watts.min() else 0, watts.max() else 0)
  "{duration(interval.seconds())} at {if low == high { "{low}" } else { "{low}–{high}" }} W"
}

pub fn headline(review: Review) -> Text {
  ridden = review.entries.count(entry => entry.performance() is not none)
  "{ridden} of {review.entries.size.with_noun("interval", "intervals")} ridden"
}

// How many intervals have each verdict as their most serious.
pub fn tally(review: Review) -> List<(Verdict, Int)> {
  Verdict.all
    .map(verdict => (verdict, review.entries.count(entry => entry.verdict() == verdict)))
    .filter(entry => entry.1 > 0)
}

// A sentence for each of the entry's verdicts.
pub fn remarks(entry: Entry) -> Text {
  match entry.outcome {
    :ridden(performance) => {
      said = performance.verdicts.map(it => remark(it, performance, entry.interval)).join(" ")
      if entry.is_by_hand { "{said} Matched by hand." } else { said }
    }
    :absent(:not_reached, _) => "The recording ends before this one could have been done."
    :absent(:unrecorded, _) =>
      "The recording has a gap where this one was due, so it may have been ridden."
    :absent(_, some(due)) => "It was due at about {clock(due.start)}, and no effort matches it."
    :absent(_, none) => "No effort matches it, and the ride goes straight on to the next."
  }
}

fn remark(verdict: Verdict, performance: Performance, interval: Interval) -> Text {
  Performance { working, effort, .. } = performance
  planned = clock(interval.seconds())
  match verdict {
    :cut_short if performance.verdicts.has(:interrupted) =>
      "Rode {clock(effort.span.length() - performance.stopped)} of {planned}."
    :cut_short => "Ended after {clock(effort.span.length())} of {planned}."
    :ran_long => "Went on for {clock(effort.seconds())}, where the plan has {planned}."
    :faded if performance.halves is [first, second] and first.target != second.target => "The first half was at {first.percent()}% of its target, and the second at {second.percent()}%."
    :faded => "The second half was {performance.fade}% weaker than the first."
    :under => "Rode {working.target - working.watts} W under the target."
    :over => "Rode {working.watts - working.target} W over the target."
    :interrupted => "Stopped or eased off for {clock(performance.stopped)}, and averaged {working.watts} W apart from that."
    :partly_recorded if performance.missing > 0 => "The recording is missing {clock(performance.missing)} of it, which is left out of the average."
    :partly_recorded => "The recording breaks off next to it, so it may have been longer."
    else => "Held {working.watts} W for {clock(effort.seconds())}."
  }
}

pub fn refusal(reason: Refusal) -> Text {
  match reason {
    :no_effort => "There's no effort between the cursors."
    :clash(position) => "This clashes with interval {position + 1}, which is matched by hand."
  }
}

// Plain text, to send to the rider.
pub fn summary(title: Str, review: Review) -> Text {
  lines = review.entries.map(
    it => "{it.number()}. {prescription(it.interval)}: {it.verdict().label}. {remarks(it)}"
  )
  (["{title}: {headline(review)}"] + lines).join("\n")
}
