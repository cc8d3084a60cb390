import ./ride { Reading }
import ./best { best_effort }

pub fn complaint(text: Str) -> Text {
  _ = read(text) catch error { return error.message }
  "It was read."
}

test "a bare list has a number for each second, and a blank is a missing one" {
  expect read("200\n0\n\n210.6\n").ride.readings == [200, 0, none, 211]
  expect read("\u{feff}watts\r\n200\r\n-\r\n0").ride.readings == [200, none, 0]
  expect read("[200, null, 0, 210]").ride.readings == [200, none, 0, 210]
  expect read("200 0 210").ride.readings == [200, 0, 210]
}

test "the seconds that a table's clock jumps over are missing" {
  text = each(
    "0,200\n1,0\n4,210",
    "secs,cad,watts\n10,90,200\n11,0,0\n\n12,0,\n14,90,210",
    "Morning ride\nPower (W)\tTime\n200\t0:59:58\n0\t0:59:59\n210\t1:00:02",
    "Minutes;Watts\n0,017;200,0\n0,033;0\n0,083;209,9",
    "timestamp,power\n2026-05-01T23:59:58Z,200\n2026-05-01 23:59:59,0\n2026-05-02T00:00:02Z,210",
  )

  expect read(text).ride.readings == [200, 0, none, none, 210]
}

test "several samples in one second are averaged" {
  expect read("0,100\n0.2,300\n0.4,\n1,250").ride.readings == [200, 250]
}

test "what can't be read is refused with a reason" {
  expect complaint("") == "There are no power readings in this."
  expect complaint("time,watts\n0,\n1,") == "There are no power readings in this."
  expect complaint("200\n2l0") == "Line 2: “2l0” isn't a number of watts."
  expect complaint("time,watts\n0,1\nnoon,2") == "Line 3: “noon” isn't a time."
  expect complaint("0,100\n5,100\n3,100") == "The time goes backward at reading 3."
  expect complaint("0,100\n86400,100") == "This ride is over 24 hours long."
  expect complaint("a,b,c\n1,2,3") == "None of these columns is headed “watts” or “power”."
  expect complaint("200\n\"210") == "Line 2 isn't valid CSV."
}

test "a ride reads back as it was written" (readings: List<Reading>, last: ride.Watts) {
  written = Ride { readings: readings + [last] + readings }
  expect read(write(written)).ride == written
}

test "no text makes the reader panic" (text: Text) { _ = complaint(text) }

test "a table may have 50 rows in each second, but not 60" {
  rate = each(50, 60)
  text = List.filled_by(3 * rate, row => "{F64(row) / F64(rate)},200").join("\n")
  expect complaint(text).starts_with(if rate == 50 { "It was read." } else { "Over 55 rows" })
}

test "with no column for time, each reading lasts for the spacing, and so does a blank" {
  text = each(
    "200\n\n0",
    "[200, null, 0]",
    "200 - 0",
    "watts\n200\n\n0",
    "watts,cadence\n200,90\n,90\n0,0",
  )

  expect read(text, 2).ride.readings == [200, 200, none, none, 0, 0]
}

test "a table's own times aren't stretched by the spacing" {
  text = each("0,200\n1,0\n4,210", "Time,Watts\n0:59:58,200\n0:59:59,0\n1:00:02,210")
  expect read(text, 2).ride.readings == [200, 0, 0, none, 210, 210]
}

test "a list can't be spaced out to over 24 hours" {
  expect read("200\n".repeat(8640), 10).ride.length() == 86_400
  expect read("200\n".repeat(8641), 10) fails Unreadable {
    message: "This ride is over 24 hours long.",
  }
}

test "a best effort doesn't bridge a dropout in a ride that has a reading every few seconds" {
  spacing = Spacing(each(2, 5, 10))
  seconds = List.filled_by(480 / spacing, at => at * spacing).filter(it => not (180 <= it < 300))
  jumped = read(seconds.map(second => "{second},300").join("\n"), spacing).ride
  expect (jumped.length(), ride.missing_count(jumped.readings)) == (480, 120)
  expect best_effort(jumped, jumped.whole(), 180)?.watts() == 300
  expect best_effort(jumped, jumped.whole(), 181) is none
}

test "a ride that was read at any spacing is written so that it reads back at 1" (
  readings: List<Reading>,
  spacing: Spacing,
) {
  spaced = read(write(Ride { readings: readings + [200] + readings }), spacing).ride
  expect read(write(spaced)).ride == spaced
}
