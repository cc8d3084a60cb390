// Measures how an effort was ridden.
import ../matching/efforts { Effort }
import ../plan/plan { Interval }
import ../ride/ride { Reading, Ride, average, missing_count, recorded_count }
import ../ride/span { Span }
import ./verdict { Verdict }

// A pause or a dropout that's shorter than this isn't worth a remark.
const least_to_mention = 10

// Some of an effort's working seconds, with their average and the average that was asked for.
pub data Part { span: Span, watts: Int, target: Int }

pub data Performance {
  effort: Effort,
  watts: Int,     // The average from start to finish, in which a stop counts as zero.
  working: Part,  // The same without the pauses, which is what the rider is judged on.
  quarters: List<Part>,
  steps: List<Part>,  // One for each step of the interval, or for each side of a pause.
  fade: Int,          // How much weaker the second half was than the first, in percent.
  stopped: Size,
  missing: Size,
  verdicts: List<Verdict> = [],
}

pub fn Performance.new(ride: Ride, interval: Interval, effort: Effort) -> Performance {
  beats = working_beats(ride, interval, effort)
  halves = split(beats, 2)
  var performance = Performance {
    effort,
    watts: average(ride.during(effort.span)) else panic("an effort has readings"),
    working: part_of(beats),
    quarters: split(beats, 4),
    steps: split_by_target(beats),
    fade: if halves is [first, second] { fade_between(first, second) } else { 0 },
    stopped: effort.pauses.sum(pause => recorded_count(ride.during(pause))),
    missing: missing_count(ride.during(effort.span)),
  }

  ends_under_target = halves.last() is some(half) and half.watts < half.target
  performance.verdicts =
    Verdict.all.filter(it => performance.earns(it, interval, ride, ends_under_target))
  if performance.verdicts.is_empty() { performance.verdicts = [:on_target] }
  performance
}

// Whether the effort's result would be Under target or Cut short.
pub fn is_weak(ride: Ride, interval: Interval, effort: Effort) -> Bool {
  is_cut_short(ride, interval, effort)
    or part_of(working_beats(ride, interval, effort)).is_under(interval)
}

// The working power as a percentage of the target.
pub fn Performance.percent(self) -> Int { @working.percent() }

fn Part.percent(self) -> Int { (200 * @watts + @target) / (2 * @target) }

fn Part.is_under(self, interval: Interval) -> Bool { @percent() < 100 - interval.tolerance() }

fn Performance.earns(
  self,
  verdict: Verdict,
  interval: Interval,
  ride: Ride,
  ends_under_target: Bool,
) -> Bool {
  match verdict {
    :cut_short => is_cut_short(ride, interval, @effort)
    :faded => @fade > interval.tolerance() and ends_under_target
    :under => @working.is_under(interval)
    :over => @percent() > 100 + interval.tolerance()
    :ran_long => @effort.seconds() > interval.most_seconds()
    :interrupted => @stopped >= least_to_mention
    :partly_recorded => @missing >= least_to_mention or may_be_unseen(ride, interval, @effort)
    :skipped | :not_reached | :unrecorded | :on_target => false
  }
}

fn shortfall(interval: Interval, effort: Effort) -> Int {
  interval.seconds() - interval.slack() - effort.span.length()
}

fn is_cut_short(ride: Ride, interval: Interval, effort: Effort) -> Bool {
  shortfall(interval, effort) > 0 and not may_be_unseen(ride, interval, effort)
}

fn may_be_unseen(ride: Ride, interval: Interval, effort: Effort) -> Bool {
  seconds = shortfall(interval, effort)
  seconds > 0 and could_hide(seconds, ride, effort.span)
}

// Whether the effort could have been this much longer, in seconds next to it that weren't recorded.
fn could_hide(seconds: Int, ride: Ride, span: Span) -> Bool {
  // A burst's edge may be a weak pedal stroke or two away from the gap.
  near = Span { start: max(span.start - 3, 0), end: span.end + 3 }
  if span.start == 0 or near.end > ride.length() { return true }
  reach = Span { start: max(near.start - seconds, 0), end: min(near.end + seconds, ride.length()) }
  gaps = ride.gaps(reach).filter(gap => gap.overlap(near) is not none and gap.overlap(span) is none)
  gaps.sum(gap => gap.length()) >= seconds
}

data Beat { second: Size, reading: Reading, target: Int }

// The effort's recorded seconds outside its pauses, each with the target at that point.
fn working_beats(ride: Ride, interval: Interval, effort: Effort) -> List<Beat> {
  // Some riders stop the workout's clock for a pause, and some let it run.
  wanted = interval.seconds()
  clock_ran = (effort.span.length() - wanted).abs() < (effort.seconds() - wanted).abs()

  var beats = List<Beat>(), clock = 0
  for second in effort.span.start..effort.span.end {
    is_paused = effort.pauses.any(pause => pause.has(second))
    reading = ride.readings[second]
    if not is_paused and reading is not none {
      beats.push(Beat { second, reading, target: interval.watts_at(clock) })
    }

    if clock_ran or not is_paused { clock += 1 }
  }

  beats
}

// There are fewer parts if there aren't enough beats to go round.
fn split(beats: [Beat], parts: Size) -> List<Part> {
  count = min(parts, beats.size)
  List.filled_by(
    count,
    at => part_of(beats[beats.size * at / count..beats.size * (at + 1) / count]),
  )
}

fn split_by_target(beats: [Beat]) -> List<Part> {
  var parts = List<Part>(), first: Size = 0
  for at, beat in beats {
    is_last = beats.get(at + 1)?.target != some(beat.target)
      or beats[at + 1].second > beat.second + least_to_mention
    if is_last {
      parts.push(part_of(beats[first..at + 1]))
      first = at + 1
    }
  }

  parts
}

fn part_of(beats: [Beat]) -> Part {
  Part {
    span: Span { start: beats[0].second, end: beats[beats.size - 1].second + 1 },
    watts: average(beats.map(beat => beat.reading)) else panic("a beat is recorded"),
    target: (2 * beats.sum(beat => beat.target) + beats.size) / (2 * beats.size),
  }
}

// Each half is held against its own target, so that a prescribed step down isn't a fade.
fn fade_between(first: Part, second: Part) -> Int {
  if first.watts == 0 { return 0 }
  kept = F64(second.watts * first.target) / F64(first.watts * second.target)
  (100.0 - 100.0 * kept).round().to_int_clamped(-100, 100)
}
