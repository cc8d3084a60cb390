// Lays timed samples out second by second, whichever kind of file they came from.
import ./ride { Reading, Ride, Watts, average, joules, max_seconds }

// Says why a record can't be read, in words for the person who gave it.
pub data Unreadable { message: Text }

// A ride as it was read, with each reason why it may have gaps that can't be seen.
pub data Recording { ride: Ride, warnings: List<Warning> = [] }

pub type Warning =
  | no_time       // The table has no column for time.
  | timer         // Its column for time stops when the ride is paused.
  | unused_clock  // It has a clock that couldn't be used.

// The time is in seconds, on any clock.
pub data Sample { time: F64, reading: Reading }

// The seconds per reading, which is the longest that one lasts.
pub type Spacing = Int where 1 <= it <= 10

// A number that no rider could produce is a fault in the meter, so its second counts as missing.
pub fn reading_of(watts: F64) -> Reading {
  claim if watts == 0.0 { result == some(0) }
  claim if 0.0 <= watts <= 3000.0 { result is some(it) and (F64(it) - watts).abs() <= 0.501 }
  claim if watts <= -1.0 or watts >= 3001.0 { result is none }

  Watts.of(try watts.round().to_int())
}

// The nearest whole second, counting from `origin`. It's -1 or `max_seconds` if that's outside a
// day.
fn Sample.second(self, origin: F64) -> Int {
  claim -1 <= result <= max_seconds
  claim if 0.0 <= @time - origin <= 86_399.0 { (F64(result) - (@time - origin)).abs() <= 0.501 }

  (@time - origin).round().to_int_clamped(-1, max_seconds)
}

spec fn taken_in(second: Int, samples: [Sample], origin: F64) -> [Reading] {
  samples.filter(it => it.second(origin) == second).map(it => it.reading)
}

// A second that has several samples gets their average. That lasts until the next sample, for up to
// `spacing` seconds in all, and any second that's left over is missing.
pub fn ride_from(samples: [Sample], spacing: Spacing = 1) -> Ride {
  spec origin = samples.first()?.time else 0.0
  spec last = samples.last()?.second(origin) else 0

  // It's only refused if it has no power, goes backward or is over a day long.
  claim succeeds
    == ((any it in samples { it.reading is not none })
      and (every it in samples { 0 <= it.second(origin) <= max_seconds - spacing })
      and every at in 1..samples.size {
        samples[at - 1].second(origin) <= samples[at].second(origin)
      })

  // A second that has samples is made from its own alone. At a spacing of 1, so is every second.
  claim if succeeds {
    every it in samples {
      result.readings[it.second(origin)] == average(taken_in(it.second(origin), samples, origin))
    }
  }

  claim if succeeds and spacing == 1 {
    every second, reading in result.readings {
      reading == average(taken_in(second, samples, origin))
    }
  }

  // The seconds between two samples take the earlier one's power, and the rest of a jump is
  // missing.
  claim if succeeds {
    every at in 1..samples.size {
      earlier = samples[at - 1].second(origin)
      every second in earlier + 1..samples[at].second(origin) {
        result.readings[second]
          == if second < earlier + spacing { result.readings[earlier] } else { none }
      }
    }
  }

  // The last sample lasts for the whole spacing, and the ride ends there.
  claim if succeeds {
    result.length() == last + spacing
      and every second in last..last + spacing { result.readings[second] == result.readings[last] }
  }

  // No gap is ever papered over: a second only has power if some was recorded just before it or in
  // it.
  claim if succeeds {
    every second, reading in result.readings {
      reading is none or any it in samples {
        it.reading is not none and second - spacing < it.second(origin) <= second
      }
    }
  }

  // A second in which every sample is coasting is zero.
  claim if succeeds {
    every it in samples {
      if every other in samples {
        other.second(origin) != it.second(origin) or other.reading == some(0)
      } {
        result.readings[it.second(origin)] == some(0)
      }
    }
  } by {
    spec taken = taken_in(it.second(origin), samples, origin)
    prove taken.has(it.reading)
    prove result.readings[it.second(origin)] == average(taken)
    prove if every other in samples {
      other.second(origin) != it.second(origin) or other.reading == some(0)
    } {
      every reading in taken { reading == some(0) }
    }

    prove if every reading in taken { reading == some(0) } { joules(taken) == 0 }
    prove (average(taken) is none) == (every reading in taken { reading is none })
    prove if every reading in taken { reading == some(0) } { average(taken) == some(0) }
  }

  if samples.all(sample => sample.reading is none) {
    fail Unreadable { message: "There are no power readings in this." }
  }

  var readings = List<Reading>()
  var in_this_second = List<Reading>()
  for number, sample in samples {
    invariant readings.size <= max_seconds
    invariant readings.size
      == if number == 0 { 0 } else { samples[number - 1].second(origin) + spacing }
    invariant every it in samples[..number] { 0 <= it.second(origin) <= readings.size - spacing }
    invariant every later in 0..number {
      every earlier in 0..later {
        samples[earlier].second(origin) <= samples[later].second(origin)
      }
    }

    invariant in_this_second == taken_in(readings.size - spacing, samples[..number], origin)
    invariant every at, reading in readings {
      if spacing == 1 or any it in samples[..number] { it.second(origin) == at } {
        reading == average(taken_in(at, samples[..number], origin))
      }
    }

    invariant every at in max(readings.size - spacing, 0)..readings.size {
      readings[at] == average(in_this_second)
    }

    invariant every later in 1..number {
      earlier = samples[later - 1].second(origin)
      every at in earlier + 1..samples[later].second(origin) {
        readings[at] == if at < earlier + spacing { readings[earlier] } else { none }
      }
    }

    second = sample.second(samples[0].time)
    if second < max(readings.size - spacing, 0) {
      fail Unreadable { message: "The time goes backward at reading {number + 1}." }
    }

    if second + spacing > max_seconds {
      fail Unreadable { message: "This ride is over 24 hours long." }
    }

    if second + spacing > readings.size {
      readings.grow_by(second + spacing - readings.size, none)
      in_this_second.clear()
    }

    // The next sample writes over whichever of these seconds are its own.
    in_this_second.push(sample.reading)
    readings[second..].fill(average(in_this_second).map(watts => Watts(watts)))
  }

  Ride { readings }
}
