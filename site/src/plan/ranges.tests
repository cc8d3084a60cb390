import ../review/wording
import ../rides { review_of, written }
import ./parser { parse, steps }

test "a range of power means its middle" {
  range = each("290-310W", "290W-310W", "290 to 310W", "290W to 310W", "@ 290 to 310W")
  plan = "5min easy, 2 x 5min {range} / 3min easy"
  expect review_of(plan, written("5@150 5@292 3@150 5@292 3@150")).entries
      .map(it => (wording.prescription(it.interval), it.verdict(), it.performance()?.percent()))
    == [("5 min at 300 W", :on_target, 97), ("5 min at 300 W", :on_target, 97)]
}

test "a range in percent means its middle" {
  expect parse("5min {each("88-93%", "88%-93%")}", 280).steps[0].watts == 253
}

test "a range gives the same target however it's written" {
  (low, high, unit, target) = each(
    (290, 310, each("W", " watts"), 300),
    (201, 250, "w", 226),
    (88, 94, each("%", " %", "% FTP", "% of FTP"), 182),
  )

  link = each("-", " - ", "–", "—", " − ", " to ", " TO ")
  (first, second) = each((unit, unit), ("", unit), (unit, ""))
  range = "{low}{first}{link}{high}{second}"
  step =
    each("5min {range}", "5min @ {range}", "5min - {range}", "{range} for 5min", "5min ({range})")
  expect steps("2 x {step} / 3min easy") == "300@{target}* 180@110 300@{target}* 180@110"
}

test "a dash between a time and a target is no range" {
  expect steps("4 x 5min - 300W / 3min - 150W") == "300@300* 180@150 ".repeat(4).trim()
}

test "a target is no range with whatever else follows it" {
  link = each("-", "—", "to")
  expect steps("5min 300W {link} {each("3min", "3:00", "2-4min")} easy") == "300@300* 180@110"
  expect steps("5min 300W {link} {each("90rpm", "85-95 rpm", "seated")}") == "300@300*"
  expect steps("1min 300W {link} 2 x (1min on, 1min off)")
    == "60@300* 60@210* 60@110 60@210* 60@110"
  expect steps("5min 300W {link} 90 cadence") == "1: Give 90 a unit, such as min, s, W or %."
  expect steps("{each("5min", "5:00")} {each("—", "to")} 300W") == "300@300*"
  expect steps("x2 — 300W 5min, 3min easy") == "300@300* 180@110 300@300* 180@110"
}

test "a dash only makes a range between two numbers of one kind" {
  expect steps("2 x 4:00 - 300W / 3:00 - 150W") == "240@300* 180@150 240@300* 180@150"
  expect steps("5min hard @ 300 - 3min easy") == "300@300* 180@110"
  expect steps("5min hard @ 290-310 - 3min easy") == "1: Give 300 a unit, such as min, s, W or %."
  expect steps("Interval 1 - 5min @ 300W") == "300@300*"
  expect steps("Set 1 - 3 x 1min on / 1min off") == "60@210* 60@110 ".repeat(3).trim()
}

test "a range of zones means its middle" { expect parse("5min Z4-Z5", 280).steps[0].watts == 301 }

// Each zone's name, and its share of FTP.
const zone_shares = [
  ("recovery", 55), ("endurance", 68), ("tempo", 83), ("threshold", 100), ("VO2max", 115),
  ("anaerobic", 135), ("Z7", 180),
]

test "any range of zones is the step that its range in percent would be" {
  (low, high) = (each(1..=7), each(1..=7))
  link = each("-", " - ", "–", "—", " to ")
  (first, second) = each(("Z{low}", "Z{high}"), ("zone {low}", "{high}"), ("z{low}", "Zone {high}"))
  named = if min(low, high) > 1 {
    zone_shares[low - 1].0 + link + zone_shares[high - 1].0
  } else {
    "Z{low}{link}Z{high}"
  }

  range = each("{first}{link}{second}", named)
  (before, after) = each(("5min ", ""), ("", " for 5min"), ("2 x 5min (", ") / 1min easy"))
  percents = "{zone_shares[low - 1].1}-{zone_shares[high - 1].1}%"
  expect steps("1min on\n{before}{range}{after}") == steps("1min on\n{before}{percents}{after}")
}

test "a range of zones gives way to a number, and words that only describe a step make none" {
  expect steps("Z4-Z5 intervals\n5min 240W Z4-Z5, 5min Z4 - 3min Z1") == "300@240* 300@200* 180@110"
  expect steps("5min tempo - sprint finish") == "300@166*"
  expect steps("5min threshold - hard, 10min easy to threshold") == "300@200* 600@110"
  expect steps("5min Z4-Z5 on a 6% grade")
    == "1: This step is called hard, but its target is under half of FTP."
}

test "ranges of several kinds can meet in a plan" {
  counted = parse("15min warm-up, 3-5 x 4-6min 290-310W / 3min easy", 280)
  expect counted.intervals().map(it => (it.seconds(), it.watts())) == List.filled(4, (300, 300))
  expect counted.seconds() == 47 * 60
  expect steps("15min warm-up, 3-4 x 5min 300W / 3min easy")
    == "1: Repeat it a whole number of times."

  zoned = parse("15min warm-up, 20min Z2-Z3, 10min sweet spot to threshold", 280)
  expect zoned.intervals().map(it => (it.seconds(), it.watts())) == [(600, 266)]
  expect zoned.seconds() == 45 * 60
}
