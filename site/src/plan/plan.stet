// What the coach prescribed.
import ../ride/ride { Watts, max_seconds }

// Functional threshold power, which is about what a rider can hold for an hour.
pub type Ftp = Int where 50 <= it <= 700, "FTP has to be from 50 to 700 watts."

pub type Seconds = Int where 1 <= it <= max_seconds
pub type Target = Watts where it > 0

pub data Step { seconds: Seconds, watts: Target, is_hard: Bool }

pub data Plan { title: Text = "", ftp: Ftp, steps: List<Step> }

// One prescribed effort. Hard steps with no rest between them, as in over-unders, make one
// interval.
pub data Interval {
  due: Size,  // When it starts, if the ride keeps to the plan's timetable.
  rest_before: Size,
  steps: List<Step>,
} where not steps.is_empty()

pub fn Plan.seconds(self) -> Size { @steps.sum(step => step.seconds) }

pub fn Plan.intervals(self) -> List<Interval> {
  var intervals = List<Interval>()
  var now: Size = 0, rested: Size = 0
  for step in @steps {
    if not step.is_hard {
      rested += step.seconds
    } else if rested == 0 and not intervals.is_empty() {
      intervals[intervals.size - 1].steps.push(step)
    } else {
      intervals.push(Interval { due: now, rest_before: rested, steps: [step] })
      rested = 0
    }

    now += step.seconds
  }

  intervals
}

pub fn Interval.seconds(self) -> Size { @steps.sum(step => step.seconds) }

// How many percent an effort's power may be off. Short efforts are harder to pace, and give noisier
// averages.
pub fn Interval.tolerance(self) -> Int {
  if @seconds() < 120 { 10 } else { 5 }
}

// An effort may be this many seconds short.
pub fn Interval.slack(self) -> Size { max(@seconds() / 10, 3) }

// The longest that an effort may last and still be on target.
pub fn Interval.most_seconds(self) -> Size { @seconds() + max(@seconds() / 5, 6) }

// The target's average over the whole interval.
pub fn Interval.watts(self) -> Int {
  (2 * @steps.sum(step => step.seconds * step.watts) + @seconds()) / (2 * @seconds())
}

pub fn Interval.lowest_watts(self) -> Int { @steps.map(step => step.watts).min() else @watts() }

// The target at a second of the interval. The last step's goes on for anyone who rides longer.
pub fn Interval.watts_at(self, second: Int) -> Int {
  var end = 0
  for step in @steps {
    end += step.seconds
    if second < end { return step.watts }
  }

  @steps[@steps.size - 1].watts
}
