// A made-up rider, who rides the examples and the tests.
import random { Rng }
import ../ride/ride { Reading, Ride, max_watts }

pub type Leg =
  | steady(seconds: Int, watts: Int)
  | ramp(seconds: Int, from: Int, to: Int)
  | open_road(seconds: Int, watts: Int)
  | stop(seconds: Int)
  | gap(seconds: Int)

// Rides every leg at exactly its power.
pub fn smooth(legs: [Leg]) -> Ride { ridden(legs, seed: 0, roughness: 0.0) }

// Rides as people do outdoors. The same seed always gives the same ride.
pub fn jagged(legs: [Leg], seed: Int) -> Ride { ridden(legs, seed, roughness: 1.0) }

fn ridden(legs: [Leg], seed: Int = 0, roughness: F64 = 1.0) -> Ride {
  var rider = Rider { rng: random.new(seed), roughness }
  for leg in legs {
    match leg {
      :steady(seconds, watts) => rider.ramp(seconds, F64(watts), F64(watts))
      :ramp(seconds, from, to) => rider.ramp(seconds, F64(from), F64(to))
      :open_road(seconds, watts) => rider.roam(seconds, F64(watts))
      :stop(seconds) => rider.readings.grow_by(seconds, 0)
      :gap(seconds) => rider.readings.grow_by(seconds, none)
    }
  }

  Ride { readings: rider.readings }
}

data Rider { rng: Rng, roughness: F64, drift: F64 = 0.0, readings: List<Reading> = [] }

fn Rider.ramp(edit self, seconds: Int, from: F64, to: F64) {
  for second in 0..seconds { @pedal(from + (to - from) * F64(second) / F64(seconds)) }
}

// The road rises and falls, and now and then there's a corner to coast round.
fn Rider.roam(edit self, seconds: Int, watts: F64) {
  var slope = 0.0, coasting = 0
  for _ in 0..seconds {
    slope = 0.98 * slope + 0.025 * @roughness * @rng.normal()
    if @rng.chance(0.005 * @roughness) { coasting = 4 + @rng.below(22) }
    coasting -= 1
    @pedal(if coasting > 0 { 0.0 } else { watts * (1.0 + slope) })
  }
}

fn Rider.pedal(edit self, watts: F64) {
  @drift = 0.75 * @drift + 0.03 * @rng.normal()
  error = @roughness * (@drift + 0.05 * @rng.normal())
  @readings.push((watts * (1.0 + error)).round().to_int_clamped(0, max_watts))
}

expect smooth([:steady(2, 200), :stop(1), :gap(1), :ramp(2, 300, 200)]).readings
  == [200, 200, 0, none, 300, 250]
