// The seconds by which an effort's power is judged, and their averages.
import ../plan/plan { Interval, Target }
import ../ride/ride { Reading, Ride, Watts, average }
import ../ride/span { Span }
import ./efforts { Effort }

pub data Beat { second: Size, reading: Reading, target: Target }

// The effort's recorded seconds outside its pauses, each with the target at that point.
pub fn working_beats(ride: Ride, interval: Interval, effort: Effort) -> List<Beat> {
  require effort.span.end <= ride.length()
  claim result.map(beat => beat.second)
    == range_list(effort.span.start, effort.span.end).filter(second => {
      ride.readings[second] is not none and effort.pauses.all(pause => not pause.has(second))
    })

  claim every beat in result { beat.reading == ride.readings[beat.second] }
  claim every beat in result {
    any step in interval.steps { step.watts == beat.target }
  }

  claim if effort.pauses.is_empty() {
    every beat in result {
      beat.target == interval.watts_at(beat.second - effort.span.start)
    }
  }

  // Some riders stop the workout's clock for a pause, and some let it run.
  wanted = interval.seconds()
  clock_ran = (effort.span.length() - wanted).abs() < (effort.seconds() - wanted).abs()

  var beats = List<Beat>(), clock = 0
  for second in effort.span.start..effort.span.end {
    is_paused = effort.pauses.any(pause => pause.has(second))
    reading = ride.readings[second]
    if not is_paused and reading is not none {
      beats.push(Beat { second, reading, target: interval.watts_at(clock) })
    }

    if clock_ran or not is_paused { clock += 1 }
  }

  beats
}

// Some of an effort's working seconds, with their average and the average that was asked for.
pub data Part { span: Span, watts: Watts, target: Target }

pub fn part_of(beats: [Beat]) -> Part {
  claim average(beats.map(beat => beat.reading)) == some(result.watts)
  claim 2 * (result.target * beats.size - beats.sum(beat => beat.target)).abs() <= beats.size

  Part {
    span: Span { start: beats[0].second, end: beats[beats.size - 1].second + 1 },
    watts: average(beats.map(beat => beat.reading)) else panic("a beat is recorded"),
    target: (2 * beats.sum(beat => beat.target) + beats.size) / (2 * beats.size),
  }
}

pub fn Part.percent(self) -> Int {
  claim 2 * (result * @target - 100 * @watts).abs() <= @target

  (200 * @watts + @target) / (2 * @target)
}
