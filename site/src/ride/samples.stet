// Lays timed samples out second by second, whichever kind of file they came from.
import ./ride { Reading, Ride, Watts, average, max_seconds }

// Says why a record can't be read, in words for the person who gave it.
pub data Unreadable { message: Text }

// A ride as it was read. Its gaps can't be seen if it came from a table with no column for time, or
// if that column is a timer, which stops when the ride is paused.
pub data Recording { ride: Ride, lacks_time: Bool = false, is_by_timer: Bool = false }

// The time is in seconds, on any clock.
pub data Sample { time: F64, reading: Reading }

// A number that no rider could produce is a fault in the meter, so its second counts as missing.
pub fn reading_of(watts: F64) -> Reading {
  claim if watts == 0.0 { result == some(0) }
  claim if 0.0 <= watts <= 3000.0 { result is some(it) and (F64(it) - watts).abs() <= 0.501 }
  claim if watts <= -1.0 or watts >= 3001.0 { result is none }

  Watts.of(try watts.round().to_int())
}

// The nearest whole second, counting from `origin`. It's -1 or `max_seconds` if that's outside a
// day.
fn Sample.second(self, origin: F64) -> Int {
  claim -1 <= result <= max_seconds
  claim if 0.0 <= @time - origin <= 86_399.0 { (F64(result) - (@time - origin)).abs() <= 0.501 }

  (@time - origin).round().to_int_clamped(-1, max_seconds)
}

spec fn taken_in(second: Int, samples: [Sample], origin: F64) -> [Reading] {
  samples.filter(it => it.second(origin) == second).map(it => it.reading)
}

// A second that has no sample is missing, and one that has several gets their average.
pub fn ride_from(samples: [Sample]) -> Ride {
  spec origin = samples.first()?.time else 0.0

  // It's only refused if it has no power, goes backward or is over a day long.
  claim succeeds
    == ((any it in samples { it.reading is not none })
      and (every it in samples { 0 <= it.second(origin) < max_seconds })
      and every at in 1..samples.size {
        samples[at - 1].second(origin) <= samples[at].second(origin)
      })

  // The ride ends with the last sample, and each second is made from its own samples alone.
  claim if succeeds {
    result.length() == samples[samples.size - 1].second(origin) + 1
  }

  claim if succeeds {
    every second, reading in result.readings {
      reading == average(taken_in(second, samples, origin))
    }
  }

  // So a jump in the time is missing,
  claim if succeeds {
    every at in 1..samples.size {
      every second in samples[at - 1].second(origin) + 1..samples[at].second(origin) {
        result.readings[second] is none
      }
    }
  }

  // and a second in which every sample is coasting is zero.
  claim if succeeds {
    every it in samples {
      if every other in samples {
        other.second(origin) != it.second(origin) or other.reading == some(0)
      } {
        result.readings[it.second(origin)] == some(0)
      }
    }
  } by {
    spec taken = taken_in(it.second(origin), samples, origin)
    prove taken.has(it.reading)
    prove result.readings[it.second(origin)] == average(taken)
    prove if every other in samples {
      other.second(origin) != it.second(origin) or other.reading == some(0)
    } {
      every reading in taken { reading == some(0) }
    }

    prove if every reading in taken { reading == some(0) } { average(taken) == some(0) }
  }

  if samples.all(sample => sample.reading is none) {
    fail Unreadable { message: "There are no power readings in this." }
  }

  var readings = List<Reading>()
  var in_this_second = List<Reading>()
  for number, sample in samples {
    invariant readings.size <= max_seconds
    invariant readings.size == if number == 0 { 0 } else { samples[number - 1].second(origin) + 1 }
    invariant every it in samples[..number] { 0 <= it.second(origin) < readings.size }
    invariant every later in 0..number {
      every earlier in 0..later {
        samples[earlier].second(origin) <= samples[later].second(origin)
      }
    }

    invariant in_this_second == taken_in(readings.size - 1, samples[..number], origin)
    invariant every at, reading in readings {
      reading == average(taken_in(at, samples[..number], origin))
    }

    second = sample.second(samples[0].time)
    if second < max(readings.size - 1, 0) {
      fail Unreadable { message: "The time goes backward at reading {number + 1}." }
    }

    if second == max_seconds {
      fail Unreadable { message: "This ride is over 24 hours long." }
    }

    if second >= readings.size {
      readings.grow_by(second + 1 - readings.size, none)
      in_this_second.clear()
    }

    in_this_second.push(sample.reading)
    readings[second] = average(in_this_second).map(watts => Watts(watts))
  }

  Ride { readings }
}
