// The best efforts for a ladder of durations, from one second up.
import ./best { Best, best_effort, is_unbroken }
import ./ride { Ride, max_seconds }
import ./span { Span }

// These are the durations that coaches compare.
pub const benchmarks: List<Size> = [5, 15, 30, 60, 120, 300, 600, 1200, 3600]

const seconds_rungs: List<Size> = [
  1, 2, 3, 4, 5, 6, 8, 10, 12, 15, 20, 25, 30, 35, 40, 45, 50, 60, 75, 90, 105, 120, 150, 180, 210,
  240, 270,
]

const minutes_rungs: List<Size> = [
  5, 6, 7, 8, 9, 10, 12, 15, 18, 20, 25, 30, 35, 40, 45, 50, 60, 75, 90, 120, 150, 180, 240, 300,
  360, 480, 720,
]

const rungs: List<Size> = seconds_rungs + minutes_rungs.map(minutes => Size(60 * minutes))

// It ends with the longest unbroken stretch between the cursors, and is empty if there's none.
pub fn curve(ride: Ride, cursors: Span) -> List<Best> {
  require cursors.end <= ride.length()

  // Every point is the best effort of its length, and every benchmark that has one is a point.
  claim every it in result { best_effort(ride, cursors, it.span.length()) == some(it) }
  claim every seconds in benchmarks {
    if best_effort(ride, cursors, seconds) is some(best) { result.has(best) }
  }

  // No best effort is longer than the last point.
  claim every seconds in 1..=cursors.length() {
    if best_effort(ride, cursors, seconds) is not none {
      result.last() is some(last) and seconds <= last.span.length()
    }
  }

  longest = longest_unbroken(ride, cursors)
  if longest == 0 { return [] }
  durations = rungs.filter(seconds => seconds < longest) + [longest]
  prove every seconds in benchmarks { rungs.has(seconds) }
  prove every seconds in benchmarks { seconds > longest or durations.has(seconds) }
  durations.filter_map(seconds => best_effort(ride, cursors, seconds))
}

fn longest_unbroken(ride: Ride, cursors: Span) -> Size {
  require cursors.end <= ride.length()
  claim every seconds in 1..=max_seconds {
    (best_effort(ride, cursors, seconds) is not none) == (seconds <= result)
  }

  runs = ride.runs(cursors, reading => reading is not none)
  longest = runs.max_by(run => run.length()) else return 0
  prove every seconds in 1..=longest.length() {
    best_effort(ride, cursors, seconds) is not none
  } by {
    spec end = longest.start + seconds
    prove is_unbroken(ride.readings, end - seconds, end)
  }

  longest.length()
}

test "the curve stops at the longest unbroken stretch" {
  ride = Ride { readings: [500, none, 100, 400, 100, 200, 0, 100, 150, none] }
  expect curve(ride, ride.whole()).map(best => (best.span.length(), best.watts()))
    == [(1, 500), (2, 250), (3, 233), (4, 200), (5, 160), (6, 158), (7, 150)]
  expect curve(ride, Span { start: 1, end: 2 }).is_empty()
}

test "the curve's points go from the shortest to the longest, each once" {
  ride = Ride { readings: List.filled(each(1, 60, 61, 43_200, 86_400), 200) }
  durations = curve(ride, ride.whole()).map(best => best.span.length())
  for at in 1..durations.size { expect durations[at - 1] < durations[at] }
  expect durations.first() == 1 and durations.last() == ride.length()
}
