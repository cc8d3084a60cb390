import random
import ./best { best_effort }

fn complaint(text: Str) -> Text {
  _ = read(text) catch error { return error.message }
  "It was read."
}

test "a bare list has a number for each second, and a blank is a missing one" {
  expect read("200\n0\n\n210.6\n").readings == [200, 0, none, 211]
  expect read("\u{feff}watts\r\n200\r\n-\r\n0").readings == [200, none, 0]
  expect read("[200, null, 0, 210]").readings == [200, none, 0, 210]
  expect read("200 0 210").readings == [200, 0, 210]
}

test "the seconds that a table's clock jumps over are missing" {
  text = each(
    "0,200\n1,0\n4,210",
    "secs,cad,watts\n10,90,200\n11,0,0\n\n12,0,\n14,90,210",
    "Morning ride\nPower (W)\tTime\n200\t0:59:58\n0\t0:59:59\n210\t1:00:02",
    "Minutes;Watts\n0,017;200,0\n0,033;0\n0,083;209,9",
    "timestamp,power\n2026-05-01T23:59:58Z,200\n2026-05-01 23:59:59,0\n2026-05-02T00:00:02Z,210",
  )

  expect read(text).readings == [200, 0, none, none, 210]
}

test "several samples in one second are averaged" {
  expect read("0,100\n0.2,300\n0.4,\n1,250").readings == [200, 250]
}

test "a reading that no rider could produce is missing, and not zero" {
  expect read("200\n65535\n-1\n3000").readings == [200, none, none, 3000]
}

test "what can't be read is refused with a reason" {
  expect complaint("") == "There are no power readings in this."
  expect complaint("time,watts\n0,\n1,") == "There are no power readings in this."
  expect complaint("200\n2l0") == "Line 2: “2l0” isn't a number of watts."
  expect complaint("time,watts\n0,1\nnoon,2") == "Line 3: “noon” isn't a time."
  expect complaint("0,100\n5,100\n3,100") == "The time goes backward at reading 3."
  expect complaint("0,100\n86400,100") == "This ride is over 24 hours long."
  expect complaint("a,b,c\n1,2,3") == "None of these columns is headed “watts” or “power”."
  expect complaint("200\n\"210") == "Line 2 isn't valid CSV."
}

test "a ride reads back as it was written" (readings: List<Reading>, last: ride.Watts) {
  written = Ride { readings: readings + [last] + readings }
  expect read(write(written)) == written
}

test "no text makes the reader panic" (text: Text) { _ = complaint(text) }

// Seconds 0 to 179 and 300 to 479, at 300 W.
fn with_a_jump(heading: Str, written: fn(Int) -> Text) -> Text {
  seconds = List.filled_by(480, second => second).filter(second => not (180 <= second < 300))
  "{heading},Watts\n" + seconds.map(second => "{written(second)},300").join("\n")
}

fn as_clock(second: Int) -> Text {
  "{second / 3600}:{(second / 60 % 60).zero_pad(2)}:{(second % 60).zero_pad(2)}"
}

test "a best effort doesn't bridge a jump in a column of time that has an unusual heading" {
  text = each(
    with_a_jump(each("Time", "Ride time", "Duration"), second => "{second}"),
    with_a_jump(each("hh:mm:ss", "Zeit"), as_clock),
  )

  jumped = read(text)
  expect (jumped.length(), ride.missing_count(jumped.readings)) == (480, 120)
  expect best_effort(jumped, jumped.whole(), 180)?.watts() == 300
  expect best_effort(jumped, jumped.whole(), 300) is none
}

const headings_for_time: List<Text> = [
  "Time", "secs", "Ride time", "Moving Time (s)", "ride_time", "rideTime", "DURATION",
  "Total duration",
]

const other_headings: List<Text> = ["Zeit", "hh:mm:ss", "Date", "Clock", ""]

// Each is a heading and a cell, in a column that only looks like one for time.
const decoys = [
  ("Cadence", "90"), ("Lifetime km", "5120"), ("Day", "2026-05-01"), ("Pace", "2:10/km"),
  ("Lap", ""),
]

test "every reading lands on its own second, however the column for time is headed or written" {
  var rng = random.new(each(0..500))
  var wanted: List<Reading> = [200]
  for _ in 0..rng.between(1, 12) {
    if rng.chance(0.4) { wanted.grow_by(rng.between(1, 200), none) }
    wanted.push(ride.Watts(rng.below(500)))
  }

  (start, style) = (rng.below(7200), rng.below(5))
  headings = headings_for_time + if style == 0 { [] } else { other_headings }
  decoy = decoys[rng.below(decoys.size)]
  var table: List<List<Text>> = [[headings[rng.below(headings.size)], "Watts", decoy.0]]
  for second, reading in wanted {
    watts = reading else continue
    now = start + second
    time = match style {
      0 => "{now}"
      1 => as_clock(now)
      2 => "{now / 60}:{(now % 60).zero_pad(2)}.0"
      3 => "2026-05-01 0{as_clock(now)}"
      else => "2026-05-01T0{as_clock(now)}+02:00"
    }

    table.push([time, "{watts}", decoy.1])
  }

  var order = [0, 1, 2]
  rng.shuffle(edit order)
  separator = [",", ";", "\t"][rng.below(3)]
  text = table.map(row => order.map(column => row[column]).join(separator)).join("\n")
  expect read(text).readings == wanted
}
