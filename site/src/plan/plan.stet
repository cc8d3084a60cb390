// What the coach prescribed.
import ../ride/ride { Watts, max_seconds }

// Functional threshold power, which is about what a rider can hold for an hour.
pub type Ftp = Int where 50 <= it <= 700, "FTP has to be from 50 to 700 watts."

pub type Seconds = Int where 1 <= it <= max_seconds
pub type Target = Watts where it > 0

pub data Step { seconds: Seconds, watts: Target, is_hard: Bool }

pub data Plan { title: Text = "", ftp: Ftp, steps: List<Step> }

// One prescribed effort. Hard steps with no rest between them, as in over-unders, make one
// interval.
pub data Interval {
  due: Size,  // When it starts, if the ride keeps to the plan's timetable.
  rest_before: Size,
  steps: List<Step>,
} where 1 <= steps.size <= max_seconds

pub fn Plan.seconds(self) -> Size { @steps.sum(step => step.seconds) }

pub fn Plan.intervals(self) -> List<Interval> {
  // The intervals are made of the plan's hard steps, in order.
  claim result.flat_map(it => it.steps) == @steps.filter(step => step.is_hard)
  claim is_timetable(result)

  // Each is due when all the steps before its first are over.
  claim every it in result {
    any first in 0..@steps.size {
      @steps[first] == it.steps[0] and it.due == @steps[..first].sum(step => step.seconds)
    }
  }

  // Any rest, however short, parts two intervals.
  claim result.size == range_list(0, @steps.size).count(at => starts_an_interval(at, @steps))

  var intervals = List<Interval>()
  var now: Size = 0, rested: Size = 0
  for at, step in @steps {
    invariant intervals.flat_map(it => it.steps) == @steps[..at].filter(it => it.is_hard)
    invariant is_timetable(intervals) and now == @steps[..at].sum(it => it.seconds)
    invariant every it in intervals {
      any first in 0..at {
        @steps[first] == it.steps[0] and it.due == @steps[..first].sum(earlier => earlier.seconds)
      }
    }

    invariant intervals.size == range_list(0, at).count(it => starts_an_interval(it, @steps))
    invariant at == 0 or (rested == 0) == @steps[at - 1].is_hard
    invariant now
      == rested + if intervals.last() is some(last) { last.due + last.seconds() } else { 0 }

    if not step.is_hard {
      rested += step.seconds
    } else if rested == 0 and not intervals.is_empty() {
      intervals[intervals.size - 1].steps.push(step)
    } else {
      intervals.push(Interval { due: now, rest_before: rested, steps: [step] })
      rested = 0
    }

    now += step.seconds
  }

  intervals
}

spec fn starts_an_interval(at: Int, steps: [Step]) -> Bool {
  steps.get(at)?.is_hard == some(true) and steps.get(at - 1)?.is_hard != some(true)
}

// Each interval is due when the one before it, and the rest between them, are over.
pub spec fn is_timetable(intervals: [Interval]) -> Bool {
  (intervals.is_empty() or intervals[0].due == intervals[0].rest_before)
    and every at in 1..intervals.size {
      (before, next) = (intervals[at - 1], intervals[at])
      next.rest_before > 0 and next.due == before.due + before.seconds() + next.rest_before
    }
}

pub fn Interval.seconds(self) -> Size { @steps.sum(step => step.seconds) }

// How many percent an effort's power may be off. Short efforts are harder to pace, and give noisier
// averages.
pub fn Interval.tolerance(self) -> Int {
  if @seconds() < 120 { 10 } else { 5 }
}

// The shortest that an effort may be and still be on target.
pub fn Interval.least_seconds(self) -> Int { @seconds() - max(@seconds() / 10, 3) }

// The longest that an effort may last and still be on target.
pub fn Interval.most_seconds(self) -> Size { @seconds() + max(@seconds() / 5, 6) }

// The target's average over the whole interval.
pub fn Interval.watts(self) -> Int {
  (2 * @steps.sum(step => step.seconds * step.watts) + @seconds()) / (2 * @seconds())
}

pub fn Interval.lowest_watts(self) -> Int { @steps.map(step => step.watts).min() else @watts() }

// The target at a second of the interval. The last step's goes on for anyone who rides longer.
pub fn Interval.watts_at(self, second: Int) -> Target {
  claim any step in @steps { step.watts == result }
  claim every at, step in @steps {
    start = @steps[..at].sum(it => it.seconds)
    if start <= second and (second < start + step.seconds or at == @steps.size - 1) {
      result == step.watts
    }
  }

  var end = 0
  for step in @steps {
    end += step.seconds
    if second < end { return step.watts }
  }

  @steps[@steps.size - 1].watts
}
