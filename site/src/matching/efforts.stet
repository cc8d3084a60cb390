// Proposes the stretches of a ride that might be an attempt at an interval, and marks each one.
// They may overlap, since only the rest of the workout can tell one effort with a traffic stop in
// it from two short ones. Choosing among them is left to align.stet.
import ../plan/plan { Ftp, Interval }
import ../ride/ride { Reading, Ride, joules, max_seconds, missing_count, recorded_count }
import ../ride/span { Span }
import ./bursts { bursts }
import ./hidden { hidden_efforts }
import ./marks { Marks, fit }
import ./sides { Sides }

const longest_traffic_stop = 180

// `pauses` are where the rider stopped or eased right off, or the recording broke, partway through.
// `watts` is its average apart from those. `fit` says how closely it resembles the interval, in
// length and in power.
pub data Effort { span: Span, pauses: List<Span> = [], watts: Int = 0, fit: Marks = 0 }

// How long it lasted, apart from its pauses.
pub fn Effort.seconds(self) -> Int { @span.length() - @pauses.sum(pause => pause.length()) }

// What's true of every effort that's proposed for an interval of `planned` seconds. The limits are
// README.md's, and are written out again on purpose.
pub spec fn Effort.is_within_limits(self, ride: Ride, planned: Int) -> Bool {
  worked = @span.length() - @pauses.sum(pause => pause.length())
  @span.start < @span.end <= ride.length()
    and planned <= 4 * worked
    and worked <= 3 * planned
    and every pause in @pauses {
      @span.start <= pause.start and pause.end <= @span.end and is_allowed(pause, ride, planned)
    }
}

// A stop may last 3 minutes or half the interval, and easing off a tenth of the interval.
spec fn is_allowed(pause: Span, ride: Ride, planned: Int) -> Bool {
  require pause.end <= ride.length()

  if 2 * ride.during(pause).count(reading => reading is none or reading == some(0))
      >= pause.length() {
    pause.length() <= 180 or 2 * pause.length() <= planned
  } else {
    10 * pause.length() <= planned
  }
}

// Standing still and an auto-paused recording are both idle.
pub fn is_idle(reading: Reading) -> Bool { (reading else 0) == 0 }

// `shortest_rest` is the least that the plan has between this interval and another.
pub fn efforts_for(
  ride: Ride,
  interval: Interval,
  ftp: Ftp,
  shortest_rest: Size = max_seconds,
) -> List<Effort> {
  claim every it in result { it.is_within_limits(ride, interval.seconds()) }

  // A low level keeps the tail of a fading effort, and a high one parts it from brisk riding
  // nearby. Any effort that's on target is above the low one.
  high = interval.lowest_watts() * 90 / 100
  below_target = interval.lowest_watts() * (99 - interval.tolerance()) / 100
  low = min(min(high, below_target), max(interval.lowest_watts() * 70, ftp * 72) / 100)

  var found = List<Effort>()
  for level in [low, (low + high) / 2, high] {
    found.append(made_of(bursts(ride, level, patience(interval)), ride, interval, low))
  }

  // Steady riding that's close to a level crosses it now and then by chance.
  sides = Sides(interval, shortest_rest)
  plain = without_near_copies(found).filter(it => not sides.are_alike(ride, it.span))

  // An effort that's been found already is only seen another way if that makes it on target.
  more = without_near_copies(hidden_efforts(ride, interval, sides)).filter(it => {
    it.is_on_target(interval) or not plain.any(other => nearly_coincide(other.span, it.span))
  })

  (plain + more).sorted_by(it => it.span.start)
}

pub fn patience(interval: Interval) -> Int { (interval.seconds() / 20).clamp(2, 10) }

// This errs toward yes, since the verdict goes by rounded figures.
pub fn Effort.is_on_target(self, interval: Interval) -> Bool {
  interval.least_seconds() <= @seconds() <= interval.most_seconds()
    and (@watts - interval.watts()).abs() * 100 <= interval.watts() * (interval.tolerance() + 1)
}

// The efforts that are made of one piece, or of several in a row.
pub fn made_of(pieces: [Span], ride: Ride, interval: Interval, low: Int) -> List<Effort> {
  claim every it in result { it.is_within_limits(ride, interval.seconds()) }

  var found = List<Effort>()
  for first in 0..pieces.size {
    found.append(starting_with(pieces[first..], ride, interval, low))
  }

  found
}

// The efforts that are made of the first piece, of the first two, and so on.
fn starting_with(pieces: [Span], ride: Ride, interval: Interval, low: Int) -> List<Effort> {
  claim every it in result { it.is_within_limits(ride, interval.seconds()) }

  wanted = interval.seconds()
  var found = List<Effort>()
  var effort = Effort { span: pieces[0] }
  var tally = Tally {}
  for at, piece in pieces {
    invariant at > 0 or effort == Effort { span: pieces[0] }
    invariant every pause in effort.pauses {
      effort.span.start <= pause.start
        and pause.end <= effort.span.end
        and pause.end <= ride.length()
        and is_allowed(pause, ride, wanted)
    }

    if at > 0 {
      pause = Span { start: effort.span.end, end: piece.start }
      if effort.seconds() >= wanted or not is_pause(ride, pause, wanted, low) { break }
      effort.pauses.push(pause)
      effort.span.end = piece.end
      tally.unseen += missing_count(ride.during(pause))
    }

    tally.joules += joules(ride.during(piece))
    tally.recorded += recorded_count(ride.during(piece))
    if wanted <= effort.seconds() * 4 and effort.seconds() <= wanted * 3 {
      found.push(Effort {
        ..effort,
        watts: tally.joules / tally.recorded,
        fit: tally.fit_of(effort, interval),
      })
    }
  }

  found
}

// An effort can resume after a stop, or after easing off briefly, but not after a spell of rest.
fn is_pause(ride: Ride, pause: Span, wanted: Int, low: Int) -> Bool {
  require pause.end <= ride.length() and wanted > 0
  claim if result { is_allowed(pause, ride, wanted) }

  // Standing still, or a gap in the recording, is a pause for as long as it's allowed.
  claim if ride.during(pause).all(is_idle) { result == is_allowed(pause, ride, wanted) }

  if pause.length() > max(longest_traffic_stop, wanted / 2) { return false }
  readings = ride.during(pause)
  is_stop = readings.count(is_idle) * 2 >= readings.size
  is_stop or (readings.size * 10 <= wanted and joules(readings) < low * recorded_count(readings))
}

// `unseen` counts the missing seconds in an effort's pauses, when the rider may have been working.
data Tally { joules: Int = 0, recorded: Int = 0, unseen: Int = 0 }

// The unseen seconds count for as much as brings the effort nearest to the planned length.
fn Tally.fit_of(self, effort: Effort, interval: Interval) -> Marks {
  seconds = interval.seconds().clamp(effort.seconds(), effort.seconds() + @unseen)
  fit(seconds, F64(@joules) / F64(@recorded), effort.pauses, interval)
}

// The levels find much the same efforts. Of those that nearly coincide, only the best is kept.
fn without_near_copies(efforts: [Effort]) -> List<Effort> {
  claim every it in result { efforts.has(it) }

  var kept = List<Effort>()
  for effort in efforts.sorted_by(it => -it.fit) {
    if effort.fit > 0 and not kept.any(better => nearly_coincide(better.span, effort.span)) {
      kept.push(effort)
    }
  }

  kept.sorted_by(it => it.span.start)
}

fn nearly_coincide(a: Span, b: Span) -> Bool {
  shared = a.overlap(b) else return false
  shared.length() * 4 >= max(a.length(), b.length()) * 3
}
