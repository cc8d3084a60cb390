import test_tabs { wait }
import ../helpers { open_page, shown, story }

with test_tabs

test "the keys do what the help says" {
  tab = open_page()
  for key in ["n", "n", "p"] { tab.press(key) }
  wait(400ms)
  expect story(tab)[0] == "Interval 1: 5 min at 310 W On target"
  tab.press("w")
  wait(400ms)
  for key in ["i", "i", "o"] { tab.press(key) }
  expect shown(tab) == "Power from 30:00 to 1:30:00"
  tab.press("z")
  wait(400ms)
  expect shown(tab) == "Power from 0:00 to 2:00:00"
  tab.press("?")
  expect tab.is_visible("How to read this page")
}

test "a letter that's typed in a field is no shortcut" {
  tab = open_page()
  tab.press_in("Duration", "n")
  expect story(tab)[0] == "The plan and the ride"
}
