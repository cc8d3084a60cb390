import test_tabs { css }
import ../helpers { choose, cursors, enter, hold_and_move, open_page, point_at, shown, story }

with test_tabs

test "a drag in either direction sets both cursors, and a drag on one moves only that" {
  tab = open_page()
  if each(true, false) { hold_and_move(tab, 0.25, 0.5) } else { hold_and_move(tab, 0.5, 0.25) }
  tab.pointer_up()
  expect cursors(tab) == ("30:00", "1:00:00") and story(tab)[0] == "The plan and the ride"

  hold_and_move(tab, 0.502, 0.125)
  tab.pointer_up()
  expect cursors(tab) == ("15:00", "30:00")
  point_at(tab, 0.9)
  expect cursors(tab) == ("15:00", "30:00")

  choose(tab, "Zoom to the cursors")
  expect shown(tab) == "Power from 12:30 to 32:30"
}

test "a drag past the edge stops at the end of the ride" {
  tab = open_page()
  hold_and_move(tab, 0.75, 1.2)
  tab.pointer_up()
  expect cursors(tab) == ("1:30:00", "2:00:00")
}

test "Escape calls off a drag" {
  tab = open_page()
  enter(tab, "From", "5 min")
  hold_and_move(tab, 0.25, 0.5)
  expect cursors(tab) == ("30:00", "1:00:00")
  tab.press("escape")
  point_at(tab, 0.6)
  tab.pointer_up()
  expect cursors(tab) == ("5:00", "2:00:00") and story(tab)[0] == "The plan and the ride"
}

test "a second finger is ignored, and a touch that turns into a scroll changes nothing" {
  tab = open_page()
  width = tab.bounding_box(css(".plot")).width
  tab.finger_down(css(".plot"), 0.25 * width, 100.0)
  tab.finger_move(css(".plot"), 0.5 * width, 100.0)
  tab.finger_down(css(".plot"), 0.8 * width, 100.0, finger: 2)
  tab.finger_move(css(".plot"), 0.9 * width, 100.0, finger: 2)
  expect cursors(tab) == ("30:00", "1:00:00")
  tab.cancel_touch()
  expect cursors(tab) == ("0:00", "2:00:00")
}

test "the arrow keys move a cursor, but not past the other" {
  tab = open_page()
  enter(tab, "To", "0:40")
  tab.press_in("First cursor", "right")
  tab.press_in("First cursor", "shift+right")
  expect cursors(tab) == ("0:31", "0:40")
  tab.press_in("Second cursor", "shift+left")
  expect cursors(tab) == ("0:31", "0:32")
}

test "a time that can't be read is turned down, and one past the end stops there" {
  tab = open_page()
  enter(tab, "From", "noon")
  expect tab.is_visible("Write a time such as 12:30 or 5 min.") and cursors(tab).0 == "0:00"
  enter(tab, "From", "9h")
  expect cursors(tab) == ("1:59:59", "2:00:00")
  enter(tab, "From", "")
  expect cursors(tab) == ("0:00", "2:00:00")
}

test "a later stretch can be typed from left to right, and an earlier one from right to left" {
  tab = open_page()
  enter(tab, "To", "10:00")
  enter(tab, "From", "20:00")
  enter(tab, "To", "25:00")
  expect cursors(tab) == ("20:00", "25:00")
  enter(tab, "To", "8:00")
  enter(tab, "From", "3:00")
  expect cursors(tab) == ("3:00", "8:00")
}
