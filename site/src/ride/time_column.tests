import random
import ./best { best_effort }
import ./pasted { complaint, read }
import ./ride { Reading, Ride }
import ./samples { Recording }

// Seconds 0 to 179 and 300 to 479, at 300 W.
fn with_a_jump(heading: Str, written: fn(Int) -> Text) -> Text {
  seconds = List.filled_by(480, second => second).filter(second => not (180 <= second < 300))
  "{heading},Watts\n" + seconds.map(second => "{written(second)},300").join("\n")
}

fn as_clock(second: Int) -> Text {
  "{second / 3600}:{(second / 60 % 60).zero_pad(2)}:{(second % 60).zero_pad(2)}"
}

test "a best effort doesn't bridge a jump in a column of time that has an unusual heading" {
  text = each(
    with_a_jump(each("Time", "Ride time", "Duration"), second => "{second}"),
    with_a_jump(each("hh:mm:ss", "Zeit"), as_clock),
  )

  jumped = read(text).ride
  expect (jumped.length(), ride.missing_count(jumped.readings)) == (480, 120)
  expect best_effort(jumped, jumped.whole(), 180)?.watts() == 300
  expect best_effort(jumped, jumped.whole(), 300) is none
}

const headings_for_time: List<Text> = [
  "Time", "secs", "Ride time", "Moving Time (s)", "ride_time", "rideTime", "DURATION",
  "Total duration",
]

const other_headings: List<Text> = ["Zeit", "hh:mm:ss", "Date", "Clock", ""]

// Each is a heading and a cell, in a column that only looks like one for time.
const decoys = [
  ("Cadence", "90"), ("Lifetime km", "5120"), ("Day", "2026-05-01"), ("Pace", "2:10/km"),
  ("Lap", ""),
]

test "every reading lands on its own second, however the column for time is headed or written" {
  var rng = random.new(each(0..500))
  var wanted: List<Reading> = [200]
  for _ in 0..rng.between(1, 12) {
    if rng.chance(0.4) { wanted.grow_by(rng.between(1, 200), none) }
    wanted.push(ride.Watts(rng.below(500)))
  }

  (start, style) = (rng.below(7200), rng.below(5))
  headings = headings_for_time + if style == 0 { [] } else { other_headings }
  decoy = decoys[rng.below(decoys.size)]
  var table: List<List<Text>> = [[headings[rng.below(headings.size)], "Watts", decoy.0]]
  for second, reading in wanted {
    watts = reading else continue
    now = start + second
    time = match style {
      0 => "{now}"
      1 => as_clock(now)
      2 => "{now / 60}:{(now % 60).zero_pad(2)}.0"
      3 => "2026-05-01 0{as_clock(now)}"
      else => "2026-05-01T0{as_clock(now)}+02:00"
    }

    table.push([time, "{watts}", decoy.1])
  }

  var order = [0, 1, 2]
  rng.shuffle(edit order)
  separator = [",", ";", "\t"][rng.below(3)]
  text = table.map(row => order.map(column => row[column]).join(separator)).join("\n")
  expect read(text).ride.readings == wanted
}

test "a usual heading for time comes first, and then the first column that could be one" {
  text = each(
    "Lap time,secs,Watts\n7,0,200\n8,2,210",
    "Clock,Minutes,Watts\n0:07,0,200\n0:08,0.033,210",
    "Zeit,Duration,Watts\n0:00,7,200\n0:02,8,210",
    "Duration,Zeit,Watts\n0,0:07,200\n2,0:08,210",
    "Lap,Zeit,Watts\n0:07,0:00,200\n\n,0:02,210",
  )

  expect read(text).ride.readings == [200, none, 210]
}

test "a column isn't taken for time or watts because its heading looks a little like theirs" {
  text = each(
    "Sector,Time,Watts\n1,0,200\n2,2,210",
    "Time,Min,Watts\n0,0,200\n2,0,210",
    "Time,Power (%),Watts\n0,80,200\n2,84,210",
    "Time,Power 30,Power\n0,80,200\n2,84,210",
  )

  expect read(text).ride.readings == [200, none, 210]
}

test "a column for time that can't be read, or goes backward, is refused" {
  expect complaint("Ride time,Watts\n0,1\nnoon,2") == "Line 3: “noon” isn't a time."
  expect complaint("Zeit,Watts\n1.5.2026 8:00,1") == "Line 2: “1.5.2026 8:00” isn't a time."
  expect complaint("Clock,Watts\n8:00 AM,1") == "Line 2: “8:00 AM” isn't a time."
  expect complaint("Clock,Watts\n12:59:59,1\n1:00:00,2") == "The time goes backward at reading 2."
  expect complaint("{each("Duration", "Zeit")},Watts\n0:05,1\n0:03,2")
    == "The time goes backward at reading 2."
}

test "only a table of several columns can lack one for time" {
  expect read("{each("Cadence", "Overtime")},Watts\n90,200\n95,210")
    == Recording { ride: Ride { readings: [200, 210] }, warnings: [:no_time] }
  text =
    each("200\n210", "200,210", "Watts\n200", "0,200\n1,210", "t,Watts\n0,1", "a,Watts\n0:00,1")
  expect read(text).warnings.is_empty()
}

test "a heading's unit applies to plain numbers" {
  text = each(
    "Ride time (min),Watts\n0,200\n0.033,210",
    "duration_ms,Watts\n0,200\n2000,210",
    "Ride time (min),Watts\n0:00,200\n0:02,210",
    "timemin,Watts\n0,200\n0.033,210",
    "Minutes,Watts\n0:00,200\n0:02,210",
  )

  expect read(text).ride.readings == [200, none, 210]
}

test "a best effort doesn't bridge a jump in time when a usual heading has a unit" {
  (unit, seconds) = each(("min", 60.0), ("minutes", 60.0), ("ms", 0.001), ("h", 3600.0), ("s", 1.0))
  heading = each("Time ({unit})", "Elapsed {unit}", "timestamp_{unit}")
  jumped = read(with_a_jump(heading, second => (F64(second) / seconds).to_fixed(5))).ride
  expect (jumped.length(), ride.missing_count(jumped.readings)) == (480, 120)
  expect best_effort(jumped, jumped.whole(), 181) is none
}

test "a unit is read however it's shortened, and wherever it is in the heading" {
  (heading, seconds) = each(
    ("Time (hrs)", 3600.0),
    ("Time (minute)", 60.0),
    ("Time (mins elapsed)", 60.0),
    ("Time (msec)", 0.001),
  )

  jumped = read(with_a_jump(heading, second => (F64(second) / seconds).to_fixed(5))).ride
  expect (jumped.length(), ride.missing_count(jumped.readings)) == (480, 120)
}

test "whatever the heading says or leaves out, a ride is read at its true length or refused" {
  heading = each("Time", "Elapsed (Std)", "Time (Minuten)", "Time (min)", "Time (h)", "Duration")
  seconds = if heading == "Time (min)" {
    60.0
  } else if heading == "Time (h)" {
    3600.0
  } else {
    each(0.001, 1.0, 60.0, 3600.0, 86_400.0)
  }

  text = each(
    with_a_jump(heading, second => (F64(second) / seconds).to_fixed(7)),
    with_a_jump(heading, second => "8:{(second / 60).zero_pad(2)}"),
  )

  jumped = read(text).ride catch _ { return }
  expect (jumped.length(), ride.missing_count(jumped.readings)) == (480, 120)
}

test "a best effort doesn't bridge a pause that only the second column for time shows" {
  text = "timer_time,timestamp,power\n"
    + [(0, 0), (1, 1), (2, 2), (3, 6), (4, 7)]
      .map(((timer, clock)) => "{timer},2026-05-01T08:00:0{clock}Z,300")
      .join("\n")
  expect read(text).ride.readings == [300, 300, 300, none, none, none, 300, 300]
}

// What a column has in a row, given the second of the ride and how many rows came before.
type Beside = timer | timer_as_clock | milliseconds | lap_start | count | zone | percent

fn Beside.cell(self, second: Int, row: Int) -> Text {
  match self {
    :timer => "{row}"
    :timer_as_clock => as_clock(row)
    :milliseconds => "{1000 * second}"
    :lap_start => as_clock(second / 100 * 100)
    :count => "{1 + row / 10}"
    :zone => "UTC"
    :percent => "{80 + row % 7}"
  }
}

// `comes_first` says whether it may be to the left of the true column for time.
data Neighbor { heading: Text, holds: Beside, comes_first: Bool = true }

const neighbors = [
  Neighbor { heading: "timer_time", holds: :timer },
  Neighbor { heading: "Moving time", holds: :timer_as_clock },
  Neighbor { heading: "secs", holds: :timer },
  Neighbor { heading: "Device time", holds: :milliseconds, comes_first: false },
  Neighbor { heading: "Lap start time", holds: :lap_start, comes_first: false },
  Neighbor { heading: "Min", holds: :count, comes_first: false },
  Neighbor { heading: "Section", holds: :count },
  Neighbor { heading: "Timezone", holds: :zone },
  Neighbor { heading: "% Power", holds: :percent },
  Neighbor { heading: "Power 3", holds: :percent },
]

test "every reading lands on its own second, whatever other columns the table has" {
  var rng = random.new(each(0..500))
  var wanted = List<Reading>()
  for stretch in 0..rng.between(1, 4) {
    if stretch > 0 { wanted.grow_by(rng.between(1, 200), none) }
    for _ in 0..rng.between(4, 20) { wanted.push(ride.Watts(rng.below(500))) }
  }

  others = List.filled_by(2, _ => neighbors[rng.below(neighbors.size)])
  heading = if others.all(it => it.comes_first) and rng.chance(0.5) { "Zeit" } else { "Elapsed" }
  var table: List<List<Text>> = [[heading, "Watts"] + others.map(it => it.heading)]
  for second, reading in wanted {
    watts = reading else continue
    table.push([as_clock(second), "{watts}"] + others.map(it => it.holds.cell(second, table.size)))
  }

  var order = [0, 1, 2, 3]
  if others.all(it => it.comes_first) { rng.shuffle(edit order) }
  text = table.map(row => order.map(column => row[column]).join(",")).join("\n")
  expect read(text).ride.readings == wanted
}

test "a pause is either seen or warned of, whatever the timer is called and wherever it is" {
  timer = each(
    "Moving time",
    "MOVING TIME (s)",
    "timer_time",
    "Timer",
    "totalTimerTime",
    "movingDuration",
  )
  (other, is_clock) = each(
    (each("Elapsed", "timestamp", "Ride time"), true),
    (each("Cadence", "Moving average"), false),
  )

  rows = List.filled_by(8, row => [Text("{row}"), "{row + row / 4 * 10}", "300"])
  order = each([0, 1, 2], [1, 0, 2], [2, 1, 0])
  table = [[Text(timer), other, "Watts"]][..] + rows
  recording = read(table.map(row => order.map(column => row[column]).join(",")).join("\n"))
  expect ride.missing_count(recording.ride.readings) == if is_clock { 10 } else { 0 }
  expect recording.warnings == if is_clock { [] } else { [:timer] }
}

test "only the heading of the column that's used for time makes it a timer" {
  text = each("Time,Moving,Watts\n0,1,200", "Elapsed,Timer,Watts\n0,0,200", "Timer\nWatts\n200")
  expect read(text).warnings.is_empty()
}

// 300 rows at 400 W, whose clock gains 10 minutes halfway through while `secs` doesn't.
fn with_a_paused_clock(written: fn(Int) -> Text) -> Text {
  rows = List.filled_by(300, row => "{row},{written(row + row / 150 * 600)},400")
  "secs,timestamp,watts\n" + rows.join("\n")
}

test "a best effort doesn't bridge a pause in a clock that's beside a count of seconds" {
  text = each(
    with_a_paused_clock(it => "01/05/2026 {as_clock(36_000 + it)}"),
    with_a_paused_clock(it => "{as_clock(36_000 + it)} AM"),
    with_a_paused_clock(it => as_clock((86_280 + it) % 86_400).pad_start(8, fill: '0')),
    with_a_paused_clock(it => "{1_777_622_400_000 + 1000 * it}"),
    with_a_paused_clock(it => if it == 9 { "" } else { "2026-05-01 {as_clock(36_000 + it)}" }),
  )

  paused = read(text).ride
  expect (paused.length(), ride.missing_count(paused.readings)) == (900, 600)
  expect best_effort(paused, paused.whole(), 150)?.watts() == 400
  expect best_effort(paused, paused.whole(), 151) is none
}

// Ways to write a moment, and whether each is clear enough that it has to be read.
table Style    | is_clear: Bool {
  iso          | true
  day_first    | true
  american     | true
  twelve_hours | true
  time_of_day  | true
  unix_seconds | true
  unix_millis  | true
  unix_micros  | false
  no_seconds   | false
  zoned        | false
  compact      | false
  spreadsheet  | false
}

// `now` counts from the start of the first of May.
fn Style.cell(self, now: Int) -> Text {
  (day, second) = (1 + now / 86_400, now % 86_400)
  clock = as_clock(second).pad_start(8, fill: '0')
  twelve =
    "{as_clock((second + 39_600) % 43_200 + 3600)} {if second < 43_200 { "AM" } else { "pm" }}"
  match self {
    :iso => "2026-05-0{day} {clock}"
    :day_first => "0{day}/05/2026 {clock}"
    :american => "5/{day}/26 {twelve}"
    :twelve_hours => twelve
    :time_of_day => clock
    :unix_seconds => "{1_777_593_600 + now}"
    :unix_millis => "{1_777_593_600 + now}000"
    :unix_micros => "{1_777_593_600 + now}000000"
    :no_seconds => "0{day}/05/2026 {clock[..5]}"
    :zoned => "0{day}/05/2026 {clock} GMT+2"
    :compact => "2026050{day}T{clock.replace(":", "")}Z"
    :spreadsheet => (46_143.0 + F64(now) / 86_400.0).to_fixed(6)
  }
}

test "however a clock beside the seconds is written, its pauses are missing or warned of" {
  style = Style.all[each(0..Style.all.size)]
  var rng = random.new(each(0..60))
  var wanted = List<Reading>()
  for stretch in 0..rng.between(2, 4) {
    if stretch > 0 { wanted.grow_by(rng.between(60, 4000), none) }
    for _ in 0..rng.between(10, 40) { wanted.push(ride.Watts(rng.below(500))) }
  }

  // The ride often passes noon, one o'clock or midnight. A cell in the clock may be blank.
  start = [36_000, 43_200, 46_800, 86_400][rng.below(4)] - rng.below(100)
  blank = if rng.chance(0.5) { rng.between(1, 8) } else { -1 }
  var table: List<List<Text>> = [["secs", "timestamp", "watts"]]
  for second, reading in wanted {
    watts = reading else continue
    clock = if second == blank { "" } else { style.cell(start + second) }
    table.push(["{table.size - 1}", clock, "{watts}"])
  }

  recording = read(table.map(row => row.join(",")).join("\n"))
  is_warned = not recording.warnings.is_empty()
  expect is_warned == (recording.ride.readings != wanted)
  expect not (is_warned and style.is_clear)
}

test "a clock that's written in a usual way can time a table alone, under any heading for one" {
  style = Style.all.filter(it => it.is_clear)[each(0..7)]
  rows = [86_398, 86_399, 86_402].map(now => "{style.cell(now)},200")
  expect read("{each("timestamp", "Clock", "Local date")},Watts\n{rows.join("\n")}")
    == Recording { ride: Ride { readings: [200, 200, none, none, 200] } }
}

// Eight rows at 300 W, which are counted by `secs`. The other column comes first or second.
fn beside_secs(heading: Str, cells: Str) -> Recording {
  is_first = each(true, false)
  rows = [(Text("secs"), Text(heading), "Watts")]
    + List.filled_by(8, row => (Text("{row}"), Text(cells.split('|').list()[row]), "300"))
  read(
    rows
      .map(((secs, other, watts)) => if is_first {
        "{other},{secs},{watts}"
      } else {
        "{secs},{other},{watts}"
      })
      .join("\n")
  )
}

test "a reading whose clock is blank at a pause joins neither side of it" {
  recording = beside_secs(each("timestamp", "Zeit"), "0:00|0:01|0:02|0:03||0:09|0:10|0:11")
  expect recording == Recording {
    ride: Ride { readings: [300, 300, 300, 300, none, none, 300, none, none, 300, 300, 300] },
  }
}

test "a clock that can't be used is warned of, and the seconds time the ride" {
  cells = each(
    "0:00|0:01|0:02|0:03|0:04|0:05|0:06|",
    "0:00||||9:04|||9:07",
    "8:00 AM|8:00 AM|8:00 AM|8:00 AM|8:10 AM|8:10 AM|8:10 AM|8:10 AM",
    "3:00:00|3:00:01|3:00:02||2:10:04|2:10:05|2:10:06|2:10:07",
  )

  expect beside_secs(each("timestamp", "Zeit"), cells)
    == Recording { ride: Ride { readings: List.filled(8, 300) }, warnings: [:unused_clock] }
}

test "there's no warning of a clock that shows no pause, or of a column that's no clock" {
  (heading, cells) = each(
    ("Zeit", "0:00|0:01|0:02||0:04|0:05|0:06|0:07"),
    ("Contact time", "250|240|245|251|249|248|260|255"),
    ("Time zone", "UTC|".repeat(8)),
    ("Date", "2026-05-01|".repeat(4) + "2026-05-02|".repeat(4)),
  )

  expect beside_secs(heading, cells) == Recording { ride: Ride { readings: List.filled(8, 300) } }
}

test "no jumble of times makes the reader panic" (picks: List<(u8, u8)>) {
  cells = [
    "", "0", "1", "2", "0:01", "23:59:59", "0:00:00 AM", "1/5/26 0:00:01", "1e308:1e308:0 pm", "::",
    "1777622400000",
  ]
  rows = picks.map(((a, b)) => "{cells[Int(a) % cells.size]},{cells[Int(b) % cells.size]},200")
  _ = complaint("secs,timestamp,watts\n{rows.join("\n")}")
}
