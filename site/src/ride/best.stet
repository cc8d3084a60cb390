// The best effort that was sustained for a given time.
import ./ride { Reading, Ride, joules }
import ./span { Span }

pub data Best { span: Span, joules: Int } where span.start < span.end

pub fn Best.watts(self) -> Int {
  claim if @joules >= 0 {
    2 * (result * @span.length() - @joules).abs() <= @span.length()
  }

  (2 * @joules + @span.length()) / (2 * @span.length())
}

pub spec fn is_unbroken(readings: [Reading], start: Int, end: Int) -> Bool {
  every second in start..end { readings[second] is not none }
}

// Returns none if there's no unbroken stretch of that length between the cursors.
pub fn best_effort(ride: Ride, cursors: Span, seconds: Size) -> Best? {
  require cursors.end <= ride.length() and seconds > 0

  // It lies between the cursors, bridges no gap, and has the work that was really done.
  claim if result is some(best) {
    cursors.start <= best.span.start
      and best.span.end <= cursors.end
      and best.span.length() == seconds
      and is_unbroken(ride.readings, best.span.start, best.span.end)
      and best.joules == joules(ride.during(best.span))
  }

  // No unbroken stretch between the cursors is missed, or beats it.
  claim every end in cursors.start + seconds..=cursors.end {
    if is_unbroken(ride.readings, end - seconds, end) {
      result is some(best) and joules(ride.readings[end - seconds..end]) <= best.joules
    }
  }

  readings = ride.readings
  var best: Best? = none

  // The window slides along, and starts again after each missing second.
  var start = cursors.start, total = 0
  for second in cursors.start..cursors.end {
    invariant cursors.start <= start <= second and second - start < seconds
    invariant is_unbroken(readings, start, second) and total == joules(readings[start..second])
    invariant start == cursors.start or second - start == seconds - 1 or readings[start - 1] is none

    watts = readings[second] else {
      (start, total) = (second + 1, 0)
      continue
    }

    total += watts
    if second + 1 - start < seconds { continue }
    if total > (best?.joules else -1) {
      best = Best { span: Span { start, end: second + 1 }, joules: total }
    }

    total -= readings[start] else panic("the window has no gap")
    start += 1
  }

  best
}
