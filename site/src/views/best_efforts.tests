import test_tabs { css }
import ../helpers { enter, open_small_workout, rows }

with test_tabs

test "the best efforts agree with sums done by hand" {
  tab = open_small_workout()
  expect rows(tab, ".best-efforts", 4) == [
    "5 s | 340 W | 136% | 7:20",
    "15 s | 340 W | 136% | 7:20",
    "30 s | 340 W | 136% | 7:20",
    "1 min | 330 W | 132% | 7:20",
    "2 min | 300 W | 120% | 7:20",
    "5 min | 227 W | 91% | 6:30",
    "10 min | 191 W | 76% | 1:00",
  ]
}

test "between the cursors, coasting counts as zero" {
  tab = open_small_workout()
  enter(tab, "From", "1:00")
  enter(tab, "To", "3:20")
  expect tab.texts(css(".best-efforts dd")) == ["2:20", "261 W", "0:00"]
  expect rows(tab, ".best-efforts", 4).last() == "2 min | 255 W | 102% | 1:20"
}

test "between the cursors, a gap is left out of the average and no effort bridges it" {
  tab = open_small_workout()
  enter(tab, "From", "11:00")
  expect tab.texts(css(".best-efforts dd")) == ["2:50", "164 W", "0:30"]
  expect rows(tab, ".best-efforts", 4)[3..]
    == ["1 min | 200 W | 80% | 11:00", "2 min | Has a gap |  | "]

  enter(tab, "Duration", "80")
  expect tab.texts(css(".answer")) == ["Best 1:20: 175 W, from 11:00."]
  expect tab.texts(css(".picked")) == ["Best 1:20: 175 W"]
  enter(tab, "Duration", "81")
  expect tab.texts(css(".answer")) == ["Every 1:21 here has a gap in it."]
    and tab.count(css(".picked")) == 0
  enter(tab, "Duration", "3 min")
  expect tab.texts(css(".answer")) == ["The cursors are less than 3 min apart."]
  enter(tab, "Duration", "0")
  expect tab.texts(css(".answer")) == ["Point at the curve, or type any duration."]
}

test "the curve is drawn from what's between the cursors, and is empty inside a gap" {
  tab = open_small_workout()
  enter(tab, "From", "12:50")
  expect tab.attribute(css("path.between"), "d") is some(path) and path.starts_with("M0 83.33L")
  expect tab.attribute(css("path.whole"), "d") is some(whole) and whole.starts_with("M0 20L")
  enter(tab, "From", "12:30")
  enter(tab, "To", "12:50")
  expect tab.count(css("path.between")) == 0
  expect tab.texts(css(".best-efforts dd")) == ["0:20", "–", "0:20"]
}

test "pointing at the curve shows an effort for the moment, and a click keeps it" {
  tab = open_small_workout()
  tab.click("1 min")
  tab.point_at(css(".curve"), 2.0, 70.0)
  expect tab.texts(css(".answer")) == ["Best 1 s: 340 W, from 7:20."]
  tab.hover(css("h1"))
  expect tab.texts(css(".answer")) == ["Best 1 min: 330 W, from 7:20."]
  tab.point_at(css(".curve"), 2.0, 70.0)
  tab.pointer_down()
  tab.pointer_up()
  tab.hover(css("h1"))
  expect tab.value("Duration") == "0:01"
}
