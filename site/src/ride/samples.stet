// Lays timed samples out second by second, whichever kind of file they came from.
import ./ride { Reading, Ride, Watts, max_seconds }

// Says why a record can't be read, in words for the person who gave it.
pub data Unreadable { message: Text }

// A ride as it was read. `lacks_time` says that it came from a table with no column for time, so
// any gaps in it can't be seen.
pub data Recording { ride: Ride, lacks_time: Bool = false }

// The time is in seconds, on any clock.
pub data Sample { time: F64, reading: Reading }

// A number that no rider could produce is a fault in the meter, so its second counts as missing.
pub fn reading_of(watts: F64) -> Reading { Watts.of(try watts.round().to_int()) }

// A second that has no sample is missing, and one that has several gets their average.
pub fn ride_from(samples: [Sample]) -> Ride {
  if samples.all(sample => sample.reading is none) {
    fail Unreadable { message: "There are no power readings in this." }
  }

  var readings = List<Reading>()
  var in_this_second = List<Reading>()
  for number, sample in samples {
    second = (sample.time - samples[0].time).round().to_int_clamped(-1, max_seconds)
    if second < max(readings.size - 1, 0) {
      fail Unreadable { message: "The time goes backward at reading {number + 1}." }
    }

    if second == max_seconds {
      fail Unreadable { message: "This ride is over 24 hours long." }
    }

    if second >= readings.size {
      readings.grow_by(second + 1 - readings.size, none)
      in_this_second.clear()
    }

    in_this_second.push(sample.reading)
    readings[second] = ride.average(in_this_second).map(watts => Watts(watts))
  }

  Ride { readings }
}
