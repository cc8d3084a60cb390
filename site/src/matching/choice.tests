import ../rides { on_target, skipped, told }

test "one ride can have a climb at each end, a block whose overs look like a set, and a split" {
  plan = """
    15min warm-up
    (3 x (2min 92%, 1min 110%)), 5min easy
    4 x 1min 120% / 2min easy
    4 x 5min 310W / 3min easy
    """
  (warm_up, block) = ("5@160 4@270 6@160", "2@258 1@308 ".repeat(3))
  (repeats, way_home) = ("2@310 1@150 2@310 3@150 5@310 3@150 5@310", "30@150 4@280 10@150")
  expect told(plan, "{warm_up} {block} 17@154 {repeats} {way_home}")
    == on_target(["15:00"])
      + skipped(4)
      + ["Cut short 41:00", "On target 49:00", "On target 57:00", "Skipped"]
      + ["Extra 5:00 to 9:00", "Extra 44:00 to 46:00", "Extra 1:32:00 to 1:36:00"]
}

test "a climb in the warm-up is left out before any surge is" {
  plan = "15min warm-up, 10min threshold, 5min easy, 2min 110%, 2min easy, 5min 310W, 3min easy"
  expect told(plan, "4@150 3@290 13@150 2@gap 2@310 1:40@gap 2:30@310 10@150")
    == ["Skipped", "On target 22:00", "Cut short 25:40", "Extra 4:00 to 7:00"]
}

test "surges are left out before a weak last effort is taken for a climb" {
  plan = "15min warm-up, 20min threshold, 5min easy, 5min 310W, 2min easy, 15s 700W, 2min easy"
  expect told(plan, "15@150 12@280 5@gap 5@310 23@150 0:15@560 12@150 6@270 10@150")
    == ["Partly recorded 15:00", "Skipped", "Under target 1:00:00", "Extra 1:12:15 to 1:18:15"]
}

test "a climb on the way home is left out before the spare part of a split repeat is" {
  set = "5min 310W, 2min easy, 15s 700W, 2min easy"
  plan = "15min warm-up, {set}, {set}, 4 x 5min 310W / 3min easy"
  split = "2:30@294 0:40@100 0:15@700 0:40@100 2:30@294"
  expect told(plan, "4@150 4@270 14:15@150 2@gap 7@150 2@0 {split} 46@150 5@250 10@150")
    == ["Cut short 33:15", "On target 36:25"]
      + skipped(6)
      + ["Extra 4:00 to 8:00", "Extra 37:20 to 39:50"]
}
