import random

// Each step is its seconds and its watts, with a star if it's an effort. FTP is 200.
pub fn steps(text: Str) -> Text {
  plan = parse(text, 200) catch mistake { return "{mistake.line else 0}: {mistake.message}" }
  plan.steps
    .map(step => "{step.seconds}@{step.watts}{if step.is_hard { "*" } else { "" }}")
    .join(" ")
}

// How many intervals a plan has and how long it is, at an FTP of 280.
pub fn outline(text: Str) -> (Size, Size) {
  plan = parse(text, 280)
  (plan.intervals().size, plan.seconds())
}

test "one workout can be written in several ways" {
  text = each(
    "10min warm-up\n2 x 5min @ 300W / 3min easy\n1m30s cool-down",
    "Warm up 10 min, 2x5' 150% with 3' rest, then 90s easy",
    "10:00 z1\n2 × (5:00 at 300, 3:00 110W)  # stay seated\n1.5 min 55%",
    "- 10m 50-60%\n\nMain set 2x\n- 5m 300w 95rpm\n- 3m recovery\n\n- 90s 110w",
  )

  expect steps(text) == "600@110 300@300* 180@110 300@300* 180@110 90@110"
}

test "repeats can be nested, with brackets or without" {
  text = each("2 x (2 x 40s hard / 20s easy, 5min easy)", "2 x 2 x 40s on, 20s off, 5min off")
  set = "40@210* 20@110 40@210* 20@110 300@110"
  expect steps(text) == "{set} {set}"
}

test "an effort starts at 76% of FTP, unless it's called easy" {
  expect steps("1min 75%, 1min 76%, 1min warm-up 90%") == "60@150 60@152* 60@180"
}

test "over-unders need no rest inside their brackets" {
  expect steps("2 x (2min 95%, 1min 110%)") == "120@190* 60@220* 120@190* 60@220*"
}

test "the first line without a time is the title" {
  expect parse("Tuesday 12 May\nEat first\n5min hard", 200).title == "Tuesday 12 May"
  expect parse("# 4x5min\n5min hard", 200).title == "4x5min"
  expect parse("5min hard\nGood luck", 200).title == ""
}

test "a mistake is told with its line" {
  expect steps("5min easy\n4x5 @ 300W") == "2: Give 5 a unit, such as min, s, W or %."
  expect steps("4x5min hard") == "1: Say how long the rest is, as in “4 x 5min hard / 3min easy”."
  expect steps("5min hard, 3min") == "1: Say how hard each step is, as in 300W, 105% or easy."
  expect steps("300W") == "1: Say how long to ride at that power."
  expect steps("2x(1min hard, 1min easy") == "1: This “(” is never closed."
  expect steps("1min hard)") == "1: This “)” has no “(” before it."
  expect steps("1min hard\n3x\n\n1min easy") == "2: Say what to repeat."
  expect steps("2.5 x 1min on, 1min off") == "1: Repeat it a whole number of times."
  expect steps("0s hard") == "1: A step lasts from 1 second to 24 hours."
  expect steps("1min 9000W") == "1: A target is from 1 to 3000 W."
}

test "a plan with nothing to look for, or far too much, is refused" {
  expect steps("") == "0: Write the workout, as in “4 x 5min @ 300W / 3min easy”."
  expect steps("1h 150W")
    == "0: No step is hard enough to look for. At this FTP, an effort is 152 W or more."
  expect steps("101 x 1min on, 1min off") == "0: This plan has over 100 efforts."
  expect steps("20h hard, 5h easy") == "0: This plan is over 24 hours long."
  expect steps("99x99x99x 1s on, 1s off") == "1: That's too many repeats."
  expect steps("(".repeat(50) + "1min hard") == "1: These repeats are nested too deeply."
}

const words = [
  "4x", "x", "(", ")", ",", "5min", "30s", "hard", "easy", "300W", "90%", "7", "-", ":", "\n", "#",
  "é",
]

test "no jumble of a plan's words makes the parser panic or hang" (picks: List<u8>, text: Text) {
  _ = steps(picks.map(pick => words[Int(pick) % words.size]).join(" "))
  _ = steps(text)
}

test "a count can come after what it repeats, and a target can be in brackets" {
  text = each(
    "10min easy\n5min 300W, 3min easy x2",
    "10min easy, (5min @ 300W, 3min easy) x 2",
    "10min easy\n5min hard (300W), 3min easy (90rpm), repeat 2 times",
    "10min easy\n2 sets of 5min (150%) with 3min rest",
  )

  expect steps(text) == "600@110 300@300* 180@110 300@300* 180@110"
}

test "a count repeats the set, and not the warm-up or the cool-down" {
  text = each(
    "10min warm-up, (5min 300W / 3min easy) x 2, 90s cool-down",
    "10min warm-up, 2 x 5min 300W (3min easy), 90s cool-down",
    "10min warm-up\n2x\n5min 300W\n3min easy\n90s cool-down",
  )

  expect steps(text) == "600@110 300@300* 180@110 300@300* 180@110 90@110"
}

test "a count that could be about several things is refused" {
  expect steps("10min warm-up, 5min 300W / 3min easy x 2{each("", ", 90s easy")}")
    == "1: Put brackets round what's repeated."
  expect steps("5min 300W\n3min easy\nRepeat 2 times\n90s easy")
    == "3: This only repeats one easy step. Put the count before the whole set."
  expect steps("2x\n5min 300W\n1min 400W\n3min easy, 90s cool-down")
    == "4: Put a blank line where the repeats end."
  expect steps("2 x 5min 300W, 90s cool-down").starts_with("1: Say how long the rest is")
}

// Ways to write three times five minutes, and whether each is clear enough that it has to be read.
const sets = [
  ("3 x 5min 300W / 3min easy", true),
  ("3 x 5min 300W (3min easy)", true),
  ("3 x (5min 300W, 3min easy)", true),
  ("(5min 300W, 3min easy) x 3", true),
  ("3 sets, 5min 300W with 3min easy", true),
  ("5min 300W / 3min easy x 3", false),
  ("5min 300W x 3, 3min easy", false),
  ("5min 300W (3min easy) x 3", false),
  ("5min 300W, 3min easy, repeat 3 times", false),
  ("5min 300W\n3min easy\nRepeat 3 times", false),
  ("Main set 3x\n5min 300W\n3min easy", false),
]

test "whatever comes before and after a set, the plan is read as it was meant or refused" {
  (set, is_clear) = sets[each(0..sets.size)]
  (before, first) =
    each(("", ""), ("10min warm-up{each(", ", " then ", "\n", "\n\n")}", "600@110 "))
  (after, last) = each(("", ""), ("{each(", ", " then ", "\n", "\n\n")}90s cool-down", " 90@110"))
  read = steps(before + set + after)
  if is_clear or not read.contains(": ") {
    expect read == first + "300@300* 180@110 ".repeat(3).trim() + last
  }
}

test "a heading for the cool-down ends a set, and a remark about keeping cool doesn't" {
  expect steps("2x\n5min 300W\n3min easy, keep cool\nCool down\n90s z1")
    == "300@300* 180@110 300@300* 180@110 90@110"
}

test "a set whose rest comes first ends before the cool-down" {
  expect steps("2 x 3min easy / 5min 300W, 90s cool-down")
    == "180@110 300@300* 180@110 300@300* 90@110"
}

test "a set whose rest comes first doesn't repeat the easy step after it" {
  expect steps("12min warm-up, 4 x 3min easy / 5min 310W, 10min easy")
    == "1: Put brackets round what's repeated."
  expect outline("12min warm-up, 4 x (3min easy / 5min 310W), 10min easy") == (4, 54 * 60)
}

test "a set with no brackets repeats one rest, wherever that comes in it, or the plan is refused" {
  (hard, wanted) = each(("5min 300W", "300@300*"), ("2min 95%, 1min 110%", "120@190* 60@220*"))
  (set, once) =
    each(("{hard} / 3min easy", "{wanted} 180@110"), ("3min easy / {hard}", "180@110 {wanted}"))
  (next, last) = each(
    ("90s easy", "90@110"),
    ("90s endurance", "90@136"),
    ("90s 100W, 1min hard", "90@100 60@210*"),
    ("(1min easy, 1min hard)", "60@110 60@210*"),
    ("2 x 1min on / 1min off", "60@210* 60@110 60@210* 60@110"),
  )

  link = each(", ", " then ", " + ", "\n")
  read = steps("3 x {set}{link}{next}")
  if link == "\n" or set.starts_with(hard) or not read.contains(": ") {
    expect read == "{once} ".repeat(3) + last
  }
}

test "a time means what it says" {
  expect steps(".5h easy, .5min hard") == "1800@110 30@210*"
  expect steps("10min easy...5min hard") == "600@110 300@210*"
  expect steps("1h30 - 210W") == "5400@210*"
  expect steps("1:30h endurance, 1:30 min hard") == "5400@136 90@210*"
}

const may_be_meters = "This “m” could be meters. Give the step's time in min or s."

test "a distance isn't read as minutes" {
  expect steps("15min warm-up, 6 x 200m sprint / 3min easy") == "1: {may_be_meters}"
  expect parse("90m tempo", 280).steps == [Step { seconds: 5400, watts: 232, is_hard: true }]
}

test "“m” is minutes below 100, and from there up it's refused wherever it is" {
  number = each(1, 60, 99, 100, 101, 250, 1000, 5000)
  length = each("{number}m", "{number} M", "{number}-m", "1-{number}m", "{number}-1m")
  step = each("{length} sprint", "sprint for {length}", "2 x ({length} 300W, 1min easy)")
  read = steps("1min on\n1min off\n{step}")
  expect (read == "3: {may_be_meters}") == (number >= 100)
  expect read.contains(": ") == (number >= 100)
  expect parse("{min(number, 1000)}min tempo", 200).seconds() == 60 * min(number, 1000)
}

test "a step is never passed over" {
  expect steps("1min on\n1min off\nRep #2: 5min 300W") == "60@210* 60@110 300@300*"
  expect steps("1min on\n1min off\n5-min hard") == "60@210* 60@110 300@210*"
  expect steps("1min on\n1min off\n5 hard minutes") == "3: Give 5 a unit, such as min, s, W or %."
}

// Ways to write half an hour, and whether each is clear enough that it has to be read.
const half_hours = [
  ("30min", true), ("30:00", true), ("0:30:00", true), ("0.5h", true), (".5h", true),
  ("0:30h", true), ("0:30 hours", true), ("30-min", true), ("25-35min", true),
  ("25:00-35:00", true), ("30\u{a0}min", true), ("30mn", false), ("30", false),
  ("1/2 hour", false), ("0,5h", false), ("0h30", false),
]

test "however a step is labeled, timed and joined to its target, it's read as meant or refused" {
  (time, is_clear) = half_hours[each(0..half_hours.size)]
  label = each("", "- ", "Interval 2 - ", "Interval 2: ", "Rep #2: ", "Block 2 – ")
  target = each("210W", "105%", "hard", "200-220W")
  read = steps("1min on\n1min off\n{label}{time}{each(" ", " - ", " @ ")}{target}")
  if is_clear or not read.contains(": ") { expect read == "60@210* 60@110 1800@210*" }
}

test "a number that isn't the target doesn't replace it" {
  remark = each("300W @ 90", "300W on a 6% grade")
  expect steps("5min {remark}") == "1: This step has two targets. Put a note after “#”."
  expect steps("5min {each("hard on a 6% grade", "FTP - 10W")}")
    == "1: This step is called hard, but its target is under half of FTP."
  expect steps("5min {each("@ 4.5 W/kg", "90% of max HR", "300W (HR under 90%)")}")
    == "1: Give the target in watts, or as a percentage of FTP."
}

// What a coach may add to a step, and whether it's so plainly no target that it has to be read.
const remarks = [
  ("seated", true), ("at 95 rpm", true), ("on the flat", true), ("on rollers", true),
  ("off the saddle", true), ("on a 6% grade", false), ("@ 90 cadence", false), ("at 8", false),
  ("85% HRmax", false), ("(85% of max heart rate)", false), ("about 4.5 W/kg", false),
  ("10% above FTP", false),
]

test "whatever remark is added to a step, it keeps its target or is refused" {
  (remark, is_clear) = remarks[each(0..remarks.size)]
  (target, wanted) = each(
    ("300W", "300@300*"),
    ("110%", "300@220*"),
    ("220W (110% of FTP)", "300@220*"),
    ("vo2", "300@230*"),
    ("tempo", "300@166*"),
  )

  read = steps("5min {each("{target} {remark}", "{remark} {target}")}\n1min on")
  if is_clear or not read.contains(": ") { expect read == "{wanted} 60@210*" }
}

test "an easy step may ramp between two targets, and an hour is no heart rate" {
  expect steps("10min warm-up from 100W up to 200W, 1 hr 80%") == "600@200 3600@160*"
}

test "a low target is no mistake in a step that isn't called hard" {
  expect steps("5min 40% FTP, 5min 40% of threshold, 1min 20W, 1min on")
    == "300@80 300@80 60@20 60@210*"
}

const in_words = "Write the time in digits, or begin the line with # if it's only a note."

test "a step whose time is in words is refused, and a note isn't" {
  before = "15min warm-up\n5min 310W\n"
  expect steps(before + each("ten minutes hard", "five hard minutes, four times over"))
    == "3: {in_words}"
  expect steps(before + each("# ten minutes hard", "Go hard in the last minute"))
    == "900@110 300@310*"
}

const numbers_in_words = [
  "one", "two", "three", "four", "five", "six", "seven", "eight", "nine", "ten", "eleven", "twelve",
  "thirteen", "fourteen", "fifteen", "sixteen", "seventeen", "eighteen", "nineteen", "Twenty",
  "twenty-five", "thirty", "forty", "forty five", "fifty", "sixty", "seventy", "eighty", "NINETY",
]

test "a step that's written out in words is never passed over, wherever it is" {
  number = numbers_in_words[each(0..numbers_in_words.size)]
  unit = each("minutes", "min", "second", "Hours", "s")
  zone = each("hard", "sweet spot", "easy", "on", "VO2", "zone 4")
  step = each("{number} {unit} {zone}", "- {zone}: {number}-{unit}")
  (before, line) = each(("", 1), ("1min on\n1min off\n", 3), ("2x\n1min on\n", 3))
  expect steps("{before}{step}\n1min on") == "{line}: {in_words}"
  expect parse("{before}  # {step}\n1min off\n1min on", 200) succeeds
}

test "a remark is ignored unless it has a number, a unit and how hard, and no digits" {
  remark = each(
    "Ten minutes to the climb",
    "Make the last one hard",
    "This one's hard, and I'm sorry",
    "Spend five minutes on the stretches",
    "Often the minutes feel hard",
    "Block 2: ten minutes hard",
  )

  expect steps("{remark}\n1min on # ten minutes hard") == "60@210*"
}

const called_easy = "This step is called easy, but its target is hard."

test "a step that's called easy is refused at 90% of FTP, unless it's a warm-up" {
  expect steps("15min warm-up, 2min 300W spin fast, 5min easy, 5min 310W") == "1: {called_easy}"
  expect steps("2 x 5min 310W / 3min recovery at 90%") == "1: {called_easy}"
  expect steps("2 x 5min 310W / 3min recovery at 89%") == "300@310* 180@178 300@310* 180@178"
  expect steps("15min warm-up building to 95%, 2 x 5min 310W / 3min spin")
    == "900@190 300@310* 180@110 300@310* 180@110"
}

test "whatever word calls a step easy, a hard target in it is never taken for a rest" {
  ftp: Ftp = each(50, 203, 280, 700)
  word = each("easy", "rest", "recovery", "recover", "off", "spin fast", "Zone 1", "keep cool")
  least = (9 * ftp).ceil_div(10)
  (target, is_hard) = each(
    ("{least}W", true),
    ("{least - 1}W", false),
    ("90%", true),
    ("89.9%", false),
    ("85-95%", true),
    ("80-95%", false),
    ("120% @ 40", true),
  )

  step = each("2min {target} {word}", "{word} 2min {target}")
  label = each("", "warm-up ", "Cool down: ")
  said = parse("5min hard, {label}{step}", ftp) catch mistake {
    expect is_hard and label.is_empty() and mistake.message == called_easy
    return
  }

  expect not (is_hard and label.is_empty()) and not said.steps[1].is_hard
}

test "“on” and “off” can be plain English" {
  expect steps("30min on the flat at endurance pace, 2min 300W off the saddle")
    == "1800@136 120@300*"
}

const no_target = "Say how hard each step is, as in 300W, 105% or easy."

test "a step that only says where to ride has no target" {
  expect steps("15min on rollers, 4 x 5min 310W / 3min easy") == "1: {no_target}"
  expect parse("4 x 5min on / 3min off", 280).intervals().map(it => it.watts())
    == [294, 294, 294, 294]
}

test "“on” before any other word is no target, and the step is refused" {
  var rng = random.new(each(0..50))
  made_up = List.filled_by(7, _ => u8(rng.between(97, 122))).utf8_lossy()
  place = each("on {made_up}", "on-{made_up}", "on my {made_up}", "on Zwift at 90rpm")
  expect steps("1min hard\n{each("15min {place}", "{place} for 15min")}") == "2: {no_target}"
  expect steps("1min hard\n15mn {place}") == "2: Give 15 a unit, such as min, s, W or %."
  expect steps("1min hard\nten minutes on {made_up}") == "2: {in_words}"
  expect steps("{place} 2x\n{place} 2 x 1min tempo {place} / 1min easy")
    == "60@166* 60@110 ".repeat(4).trim()
}

test "“on” is a target whatever joins it to its rest" {
  link = each(
    " / ",
    "/",
    ", ",
    " ",
    " - ",
    " then ",
    " with ",
    " and ",
    " followed by ",
    " at 95rpm, ",
    " seated, ",
  )
  expect steps("2 x 1min on{link}2min off") == "60@210* 120@110 60@210* 120@110"
  expect steps("on for 1min, off for 2min") == "60@210* 120@110"
}
