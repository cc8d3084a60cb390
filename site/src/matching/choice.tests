import ../rides { on_target, skipped, told }

test "one ride can have a climb at each end, a block whose overs look like a set, and a split" {
  plan = """
    15min warm-up
    (3 x (2min 92%, 1min 110%)), 5min easy
    4 x 1min 120% / 2min easy
    4 x 5min 310W / 3min easy
    """
  (warm_up, block) = ("5@160 4@270 6@160", "2@258 1@308 ".repeat(3))
  (repeats, way_home) = ("2@310 1@150 2@310 3@150 5@310 3@150 5@310", "30@150 4@280 10@150")
  expect told(plan, "{warm_up} {block} 17@154 {repeats} {way_home}")
    == on_target(["15:00"])
      + skipped(4)
      + ["Cut short 41:00", "On target 49:00", "On target 57:00", "Skipped"]
      + ["Extra 5:00 to 9:00", "Extra 44:00 to 46:00", "Extra 1:32:00 to 1:36:00"]
}
