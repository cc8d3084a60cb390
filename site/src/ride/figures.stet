// The figures that are shown for the stretch between the cursors.
import fields
import ./best { Best, best_effort }
import ./curve { benchmarks, curve }
import ./ride { Ride, average, missing_count }
import ./span { Span }

pub data Figures {
  seconds: Size,
  watts: Int?,
  missing: Size,
  curve: List<Best>,
  benchmarks: List<Benchmark>,
}

// The figures are none if every stretch of that length has a gap in it. `percent` is of FTP.
pub data Benchmark { seconds: Size, watts: Int?, percent: Int?, start: Int? }
pub Benchmark is fields.Fields { writes_null = true }

pub fn Figures.new(ride: Ride, cursors: Span, ftp: Int) -> Figures {
  require cursors.end <= ride.length() and ftp > 0
  claim result.seconds == cursors.length()
  claim result.watts == average(ride.during(cursors))
  claim result.missing == ride.during(cursors).count(reading => reading is none)
  claim result.curve == curve(ride, cursors)

  // Each benchmark that fits between the cursors has a row, which shows its best effort.
  claim result.benchmarks.map(row => row.seconds) == benchmarks.filter(it => it <= cursors.length())
  claim every row in result.benchmarks { row.shows(best_effort(ride, cursors, row.seconds), ftp) }

  readings = ride.during(cursors)
  bests = curve(ride, cursors)
  Figures {
    seconds: readings.size,
    watts: average(readings),
    missing: missing_count(readings),
    benchmarks: benchmarks.filter(it => it <= readings.size).map(it => benchmark(it, bests, ftp)),
    curve: bests,
  }
}

// The percentage is to the nearest whole one.
pub spec fn Benchmark.shows(self, found: Best?, ftp: Int) -> Bool {
  best = found else return @watts is none and @percent is none and @start is none
  @watts == some(best.watts())
    and @start == some(best.span.start)
    and @percent is some(percent)
    and 2 * (percent * ftp - 100 * best.watts()).abs() <= ftp
}

fn benchmark(seconds: Size, bests: [Best], ftp: Int) -> Benchmark {
  best = bests.first_where(it => it.span.length() == seconds)
  Benchmark {
    seconds,
    watts: best?.watts(),
    percent: best.map(it => (200 * it.watts() + ftp) / (2 * ftp)),
    start: best?.span.start,
  }
}
