// How an effort was ridden: its figures, and the results that it earns.
import ../matching/beats { Beat, Part, part_of, working_beats }
import ../matching/efforts { Effort }
import ../matching/measure { Length, Measure, could_hide, length_of, power_of, stopped_in }
import ../plan/plan { Interval, Target }
import ../ride/ride { Ride, average, missing_count, recorded_count }
import ./verdict { Verdict }

// A pause or a dropout that's shorter than this isn't worth a remark.
const least_to_mention = 10

pub data Performance {
  effort: Effort,
  watts: Int,     // The average from start to finish, in which a stop counts as zero.
  working: Part,  // The same without the pauses, which is what the rider is judged on.
  halves: List<Part>,
  quarters: List<Part>,
  steps: List<Part>,  // One for each step of the interval, or for each side of a pause.
  fade: Int,          // The percent by which the share of its target fell from half to half.
  stopped: Size,
  missing: Size,
  verdicts: List<Verdict> = [],
}

pub fn Performance.new(ride: Ride, interval: Interval, effort: Effort) -> Performance {
  claim result.effort == effort and result.has_its_results(ride, interval)

  // The rules for climbs, split repeats and long efforts go by the results that are shown.
  spec measure = Measure(ride, interval, effort)
  claim measure.is_cut_short() == result.verdicts.has(:cut_short)
  claim measure.is_weak() == (result.verdicts.has(:under) or result.verdicts.has(:cut_short))
  claim measure.is_as_planned()
    == every it in result.verdicts { it is not :cut_short | :ran_long | :under | :over }
  claim (measure.length == :ran_long) == result.verdicts.has(:ran_long)
  claim if measure.length == :runs_into_a_gap { result.verdicts.has(:partly_recorded) }

  // An effort is only Cut short if something was recorded on each side of it.
  claim if result.verdicts.has(:cut_short) {
    (any second in 0..effort.span.start { ride.readings[second] is not none })
      and any second in effort.span.end..ride.length() { ride.readings[second] is not none }
  }

  // A stop never passes for work: under half of an interval is Cut short, unless a gap could hide
  // the rest. The briefest are left out, since any may be 3 seconds short.
  spec ridden =
    effort.span.length() - effort.pauses.sum(pause => recorded_count(ride.during(pause)))
  claim if 2 * ridden < interval.seconds() and interval.seconds() >= 12 {
    result.verdicts.has(:cut_short) or result.verdicts.has(:partly_recorded)
  }

  // She's never Cut short if she pedaled for the whole time, or could have in the missing seconds.
  claim if ridden >= interval.seconds() { not result.verdicts.has(:cut_short) }

  // A stop counts as zero in the average, and is left out of the power that's judged.
  spec worked = working_beats(ride, interval, effort)
  claim average(ride.during(effort.span)) == some(result.watts)
  claim result.working == part_of(worked)
  claim result.halves == split(worked, 2) and result.quarters == split(worked, 4)
  claim result.fade
    == if result.halves is [first, second] { fade_between(first, second) } else { 0 }
  claim result.missing == ride.during(effort.span).count(reading => reading is none)
  claim result.stopped == effort.pauses.sum(pause => recorded_count(ride.during(pause)))

  beats = working_beats(ride, interval, effort)
  halves = split(beats, 2)
  var performance = Performance {
    effort,
    watts: average(ride.during(effort.span)) else panic("an effort has readings"),
    working: part_of(beats),
    halves,
    quarters: split(beats, 4),
    steps: split_by_target(beats),
    fade: if halves is [first, second] { fade_between(first, second) } else { 0 },
    stopped: stopped_in(ride, effort),
    missing: missing_count(ride.during(effort.span)),
  }

  performance.judge(ride, interval)
  performance
}

// README.md's table of results, for an interval that was ridden. Its numbers are written out again
// on purpose, so that a slip in the code's can't change both.
pub spec fn Performance.has_its_results(self, ride: Ride, interval: Interval) -> Bool {
  planned = interval.seconds()
  short_by = planned - (@effort.span.length() - @stopped + min(@stopped, planned / 4))
  long_by = @effort.span.length() - @effort.pauses.sum(pause => pause.length()) - planned
  is_short = 10 * short_by > planned and short_by > 3
  is_unseen = is_short and could_hide(short_by - max(planned / 10, 3), ride, @effort.span)

  // Power goes by the nearest whole percent, so the line is half a percent further out.
  tolerance = if planned < 120 { 10 } else { 5 }
  Part { watts, target, .. } = @working
  ends_under_target = @halves.last() is some(half) and half.watts < half.target

  @verdicts.has(:cut_short) == (is_short and not is_unseen)
    and @verdicts.has(:ran_long) == (5 * long_by > planned and long_by > 6)
    and @verdicts.has(:faded) == (ends_under_target and @fade > tolerance)
    and @verdicts.has(:under) == (200 * watts < (199 - 2 * tolerance) * target)
    and @verdicts.has(:over) == (200 * watts >= (201 + 2 * tolerance) * target)
    and @verdicts.has(:interrupted) == (@stopped >= 10)
    and @verdicts.has(:partly_recorded) == (@missing >= 10 or is_unseen)
    and @verdicts.size > 0
    and (@verdicts.size == 1 or not @verdicts.has(:on_target))
    and every it in @verdicts { it is not :skipped | :not_reached | :unrecorded }
}

// A rider who holds a steady target for the whole time is never told that she fell short, however
// many seconds are missing. Her pauses may take up a quarter of that time, or more if she makes it
// up.
pub proof fn holding_the_target_is_enough(ride: Ride, interval: Interval, effort: Effort) {
  require interval.steps.size == 1
  require interval.seconds() <= effort.span.length() and effort.span.end <= ride.length()
  require every second in effort.span.start..effort.span.end {
    if ride.readings[second] is some(watts) and watts < interval.steps[0].watts {
      effort.pauses.any(pause => pause.has(second))
    }
  }

  claim if Performance(ride, interval, effort) returns done {
    every it in done.verdicts { it is not :faded | :under }
  }

  claim if Performance(ride, interval, effort) returns done
      and effort.span.length() - done.stopped >= interval.seconds() - interval.seconds() / 4 {
    not done.verdicts.has(:cut_short)
  }

  if Performance(ride, interval, effort) returns done {
    beats = working_beats(ride, interval, effort)
    prove every beat in beats {
      beat.reading is some(watts) and watts >= interval.steps[0].watts
    }

    prove every beat in beats { beat.target == interval.steps[0].watts }
    strong_beats_make_a_strong_part(beats, interval.steps[0].watts)
    strong_beats_make_a_strong_part(beats[beats.size / 2..], interval.steps[0].watts)
    prove done.halves.last() == some(part_of(beats[beats.size / 2..]))
  }
}

proof fn strong_beats_make_a_strong_part(beats: [Beat], target: Target) {
  require every beat in beats {
    beat.target == target and beat.reading is some(watts) and watts >= target
  }

  claim if part_of(beats) returns part { part.watts >= part.target }

  prove recorded_count(beats.map(beat => beat.reading)) == beats.size
}

// The working power as a percentage of the target.
pub fn Performance.percent(self) -> Int { @working.percent() }

fn Performance.judge(edit self, ride: Ride, interval: Interval) {
  proved require @stopped == stopped_in(ride, @effort)
  claim identical(self, Performance { ..old self, verdicts: @verdicts })
  claim @has_its_results(ride, interval)
  claim @verdicts.has(:cut_short) == (length_of(ride, interval, @effort) == :cut_short)
  claim @verdicts.has(:under) == (power_of(@working, interval) == :under)

  length = length_of(ride, interval, @effort)
  earned = Verdict.all.filter(it => @earns(it, length, interval))
  @verdicts = if earned.is_empty() { [:on_target] } else { earned }
}

fn Performance.earns(self, verdict: Verdict, length: Length, interval: Interval) -> Bool {
  match verdict {
    :cut_short => length == :cut_short
    :faded =>
      @fade > interval.tolerance() and @halves.last() is some(half) and half.watts < half.target
    :under => power_of(@working, interval) == :under
    :over => power_of(@working, interval) == :over
    :ran_long => length == :ran_long
    :interrupted => @stopped >= least_to_mention
    :partly_recorded => @missing >= least_to_mention or length == :runs_into_a_gap
    :skipped | :not_reached | :unrecorded | :on_target => false
  }
}

// There are fewer parts if there aren't enough beats to go round.
fn split(beats: [Beat], parts: Size) -> List<Part> {
  claim result.size == min(parts, beats.size)
  claim every at, part in result {
    part == part_of(beats[beats.size * at / result.size..beats.size * (at + 1) / result.size])
  }

  count = min(parts, beats.size)
  List.filled_by(
    count,
    at => part_of(beats[beats.size * at / count..beats.size * (at + 1) / count]),
  )
}

fn split_by_target(beats: [Beat]) -> List<Part> {
  var parts = List<Part>(), first: Size = 0
  for at, beat in beats {
    is_last = beats.get(at + 1)?.target != some(beat.target)
      or beats[at + 1].second > beat.second + least_to_mention
    if is_last {
      parts.push(part_of(beats[first..at + 1]))
      first = at + 1
    }
  }

  parts
}

// Each half is held against its own target, so that a prescribed step down isn't a fade.
fn fade_between(first: Part, second: Part) -> Int {
  // It's to the nearest percent, and a second half that's over twice as strong counts as twice.
  spec whole = first.watts * second.target
  spec lost = whole - second.watts * first.target
  claim if first.watts > 0 and lost >= -whole { 2 * (result * whole - 100 * lost).abs() <= whole }
  claim if lost <= 0 { result <= 0 }

  if first.watts == 0 { return 0 }
  before = first.watts * second.target
  after = second.watts * first.target
  percent = min((200 * (before - after).abs() + before) / (2 * before), 100)
  if after > before { -percent } else { percent }
}
