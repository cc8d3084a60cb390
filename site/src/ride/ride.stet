// A record of pedaling power, with one reading for each second.
import ./span { Span }

// No rider has been measured above this, so a higher reading is a fault in the meter.
pub const max_watts = 3000
pub const max_seconds = 86_400

pub type Watts = Int where 0 <= it <= max_watts

// Coasting is zero watts, and a second that wasn't recorded is none.
pub type Reading = Watts?

pub data Ride { readings: List<Reading> } where readings.size <= max_seconds

pub fn Ride.length(self) -> Size { @readings.size }

pub fn Ride.whole(self) -> Span { Span { start: 0, end: @readings.size } }

pub fn Ride.during(self, span: Span) -> [Reading] {
  require span.end <= @readings.size

  @readings[span.start..span.end]
}

// The work that was recorded. One watt for one second is a joule.
pub fn joules(readings: [Reading]) -> Int { readings.sum(reading => reading else 0) }

pub fn recorded_count(readings: [Reading]) -> Size {
  readings.count(reading => reading is not none)
}

pub fn missing_count(readings: [Reading]) -> Size { readings.count(reading => reading is none) }

// The mean of the recorded seconds, to the nearest watt.
pub fn average(readings: [Reading]) -> Int? {
  claim (result is none) == (every reading in readings { reading is none })
  claim if result is some(watts) {
    2 * (watts * recorded_count(readings) - joules(readings)).abs() <= recorded_count(readings)
  }

  claim if joules(readings) == 0 { (result else 0) == 0 }

  count = recorded_count(readings)
  if count == 0 { return none }
  (2 * joules(readings) + count) / (2 * count)
}

// Taking out a missing second leaves the average as it was.
pub proof fn missing_counts_as_missing(readings: [Reading], at: Size) {
  require at < readings.size <= max_seconds and readings[at] is none
  claim average(readings.without(at)) == average(readings)
}

// A second of coasting adds no work, but it does add to the time that the work is spread over.
pub proof fn coasting_counts_as_zero(readings: [Reading], at: Size) {
  require at < readings.size <= max_seconds and readings[at] == some(0)
  claim joules(readings) == joules(readings.without(at))
  claim recorded_count(readings) == recorded_count(readings.without(at)) + 1
}

// The runs of seconds within `span` whose readings pass a test, in order.
pub fn Ride.runs(self, span: Span, is_wanted: fn(Reading) -> Bool) -> List<Span> {
  require span.end <= @readings.size

  // Each run is as long as it can be, and no second that passes is left out.
  claim every run in result {
    span.start <= run.start < run.end <= span.end
      and (every second in run.start..run.end { is_wanted(@readings[second]) })
      and (run.start == span.start or not is_wanted(@readings[run.start - 1]))
      and (run.end == span.end or not is_wanted(@readings[run.end]))
  }

  claim every second in span.start..span.end {
    if is_wanted(@readings[second]) {
      any run in result { run.has(second) }
    }
  }

  var runs = List<Span>()
  var start = span.start
  for second in span.start..span.end {
    invariant span.start <= start <= second

    if is_wanted(@readings[second]) { continue }
    if start < second { runs.push(Span { start, end: second }) }
    start = second + 1
  }

  if start < span.end { runs.push(Span { start, end: span.end }) }
  runs
}

pub fn Ride.gaps(self, span: Span) -> List<Span> { @runs(span, reading => reading is none) }
