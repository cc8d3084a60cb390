// The best efforts for a ladder of durations, from one second up.
import ./best { Best, best_effort }
import ./ride { Ride }
import ./span { Span }

// These are the durations that coaches compare.
pub const benchmarks: List<Size> = [5, 15, 30, 60, 120, 300, 600, 1200, 3600]

const seconds_rungs: List<Size> = [
  1, 2, 3, 4, 5, 6, 8, 10, 12, 15, 20, 25, 30, 35, 40, 45, 50, 60, 75, 90, 105, 120, 150, 180, 210,
  240, 270,
]

const minutes_rungs: List<Size> = [
  5, 6, 7, 8, 9, 10, 12, 15, 18, 20, 25, 30, 35, 40, 45, 50, 60, 75, 90, 120, 150, 180, 240, 300,
  360, 480, 720,
]

// It ends with the longest unbroken stretch between the cursors, and is empty if there's none.
pub fn curve(ride: Ride, cursors: Span) -> List<Best> {
  longest =
    ride.runs(cursors, reading => reading is not none).map(run => run.length()).max() else return []
  rungs = seconds_rungs + minutes_rungs.map(minutes => Size(60 * minutes))
  (rungs.filter(seconds => seconds < longest) + [longest]).filter_map(
    seconds => best_effort(ride, cursors, seconds)
  )
}

test "the curve stops at the longest unbroken stretch" {
  ride = Ride { readings: [500, none, 100, 400, 100, 200, 0, 100, 150, none] }
  expect curve(ride, ride.whole()).map(best => (best.span.length(), best.watts()))
    == [(1, 500), (2, 250), (3, 233), (4, 200), (5, 160), (6, 158), (7, 150)]
  expect curve(ride, Span { start: 1, end: 2 }).is_empty()
}
