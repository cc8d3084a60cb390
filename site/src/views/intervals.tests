import test_tabs { css }
import ../helpers {
  choose, cursors, fill_in, lines_of, open_page, open_small_workout, point_at, rows, story,
}

with test_tabs

test "the table and the totals agree with sums done by hand" {
  tab = open_small_workout()
  expect tab.texts(css(".summary dd")) == ["13:50", "180 W", "144 kJ", "0:30"]
  expect rows(tab, ".intervals", 7) == [
    "1 2 min at 300 W | Interrupted | 1:00 | 2:00 | 261 W | 102% | +3%",
    "2 2 min at 300 W | Skipped | – | – | – | – | –",
    "3 2 min at 300 W | Faded | 7:20 | 2:00 | 300 W | 100% | −18%",
    "4 2 min at 300 W | Cut short | 10:20 | 1:10 | 300 W | 100% | even",
  ]
}

test "a sorted row still opens its own interval" {
  tab = open_small_workout()
  tab.click("Time")
  expect tab.texts(css(".prescribed b")) == ["4", "1", "3", "2"]
  choose(tab, "4 2 min at 300 W")
  expect story(tab) == ["Interval 4: 2 min at 300 W Cut short", "Ended after 1:10 of 2:00."]
  expect cursors(tab) == ("10:20", "11:30")
}

test "a repeat's quarters and its target are drawn from its own seconds" {
  tab = open_small_workout()
  choose(tab, "Interval 3")
  expect tab.texts(css(".quarter")) == ["340 W", "320 W", "280 W", "260 W"]

  // The chart runs from 7:00 to 9:40, and up to 390 W.
  expect tab.attribute(css(".plot .target"), "d") == "M12.5 23.08H87.5"
  expect tab.attribute(css(".attempt .power"), "d") is some(path)
    and path.starts_with("M12.5 100V12.82L")
  expect tab.attribute(css(".ribbons path"), "d")
    == "M53.846 0C53.846 55 12.5 45 12.5 100H87.5C87.5 45 69.231 55 69.231 0Z"
  point_at(tab, 0.75)
  expect tab.texts(css(".readout")) == ["9:00 · 260 W"]
}

test "pointing at a stop reads zero, and pointing at a gap doesn't" {
  tab = open_small_workout()
  point_at(tab, 130.0 / 830.0)
  expect tab.texts(css(".readout")) == ["2:10 · 0 W over 2 s"]
  point_at(tab, 750.0 / 830.0)
  expect tab.texts(css(".readout")) == ["12:30 · not recorded"]
}

test "the review can be copied for the rider" {
  tab = open_small_workout()
  tab.click("Copy for the rider")
  lines = (tab.copied() else "").lines().map(line => Text(line))
  expect lines.size == 5 and lines[0] == "Tuesday: 3 of 4 intervals ridden"
  expect lines[4] == "4. 2 min at 300 W: Cut short. Ended after 1:10 of 2:00."
}

test "hill repeats with a coast back down are what the rider is told that she rode" {
  tab = open_page()
  repeats = lines_of([(300, "294"), (180, "0")]).repeat(4)
  ride = lines_of([(2100, "160")]) + repeats + lines_of([(1800, "150")])
  fill_in(tab, "Hills\n15min warm-up, 4 x 5min 105% / 3min easy, 20min threshold", ride)
  tab.type("FTP in watts", "280")
  tab.click("Match them up")
  tab.click("Copy for the rider")
  expect (tab.copied() else "").lines() == [
    "Hills: 4 of 5 intervals ridden",
    "1. 5 min at 294 W: On target. Held 294 W for 5:00.",
    "2. 5 min at 294 W: On target. Held 294 W for 5:00.",
    "3. 5 min at 294 W: On target. Held 294 W for 5:00.",
    "4. 5 min at 294 W: On target. Held 294 W for 5:00.",
    "5. 20 min at 280 W: Skipped. It was due at about 1:07:00, and no effort matches it.",
  ]
}
