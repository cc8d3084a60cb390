// Compares a stretch with the riding on each side of it.
import ../plan/plan { Interval }
import ../ride/ride { Reading, Ride, joules, recorded_count }
import ../ride/span { Span }

// A side is judged by its nearest minute, in case a rest was cut short, and by five minutes, which
// even out a jagged trace. Both are less if the interval or its rest is shorter.
pub data Sides { near: Size, far: Size }

pub fn Sides.new(interval: Interval, shortest_rest: Size) -> Sides {
  far = min(min(interval.seconds(), shortest_rest), 300)

  // In over-unders, a weaker minute may only be the next under.
  is_even = interval.lowest_watts() == interval.watts()
  Sides { near: if is_even { min(far, 60) } else { far }, far }
}

// Whether each side is a tenth weaker than the stretch. Only the riding within `bounds` counts, so
// a stretch that reaches them has nothing to beat there.
pub fn Sides.are_weaker(self, ride: Ride, span: Span, bounds: Span) -> Bool {
  watts = pedaling_watts(ride.during(span))
  @before(span, bounds).any(side => is_tenth_weaker(ride.during(side), watts))
    and @after(span, bounds).any(side => is_tenth_weaker(ride.during(side), watts))
}

// Whether the stretch differs from the riding around it by no more than chance would explain.
pub fn Sides.are_alike(self, ride: Ride, span: Span) -> Bool {
  watts = pedaling_watts(ride.during(span))
  around = @before(span, ride.whole()) + @after(span, ride.whole())
  span != ride.whole() and around.all(side => {
    readings = ride.during(side)
    wobble = wobble_in(readings, watts)
    by_chance = stray(wobble, recorded_count(readings)) + stray(wobble, span.length())
    readings.is_empty() or (pedaling_watts(readings) - watts).abs() < min(by_chance, watts / 10.0)
  })
}

fn Sides.before(self, span: Span, bounds: Span) -> List<Span> {
  [@near, @far].map(it => Span { start: max(span.start - it, bounds.start), end: span.start })
}

fn Sides.after(self, span: Span, bounds: Span) -> List<Span> {
  [@near, @far].map(it => Span { start: span.end, end: min(span.end + it, bounds.end) })
}

// A smooth trace is held to a tenth exactly. A jagged one is allowed a little less, so long as
// that's more than chance.
fn is_tenth_weaker(side: [Reading], watts: F64) -> Bool {
  drop = watts - pedaling_watts(side)
  wobble = wobble_in(side, watts)
  drop >= watts / 10.0 - wobble / 2.0 and drop >= stray(wobble, recorded_count(side))
}

// Coasting round a corner doesn't make the riding weaker, but mostly coasting is no riding at all.
fn pedaling_watts(readings: [Reading]) -> F64 {
  pedaled = readings.count(reading => (reading else 0) > 0)
  if pedaled * 2 <= recorded_count(readings) { 0.0 } else { F64(joules(readings)) / F64(pedaled) }
}

// How much the power changes from one reading to the next, on average. The limit keeps a wild
// trace from hiding a real rise.
fn wobble_in(readings: [Reading], effort_watts: F64) -> F64 {
  var change = 0, last: Int? = none
  for reading in readings {
    watts = reading else continue
    change += (watts - (last else watts)).abs()
    last = watts
  }

  min(F64(change) / F64(max(recorded_count(readings), 1)), 0.06 * effort_watts)
}

// How far an average over this many seconds can stray, in steady riding with that much wobble.
fn stray(wobble: F64, seconds: Size) -> F64 { 10.0 * wobble / F64(max(seconds, 1)).sqrt() }
