import test_tabs { css }
import ../helpers { open_page, open_small_workout, shown }

with test_tabs

test "dragging in the overview moves the chart along the ride, until it's let go" {
  tab = open_page()
  tab.click("Zoom in")
  width = tab.bounding_box(css(".overview")).width
  tab.point_at(css(".overview"), 0.5 * width, 10.0)
  tab.pointer_down()
  tab.point_at(css(".overview"), 0.95 * width, 10.0)
  tab.pointer_up()
  tab.point_at(css(".overview"), 0.1 * width, 10.0)
  expect shown(tab) == "Power from 1:00:00 to 2:00:00"
}

test "the slider's thumbs can't meet, and they go to the ends of a longer ride" {
  tab = open_small_workout()
  tab.type("Last second shown", "0")
  expect shown(tab) == "Power from 0:00 to 0:20" and tab.value("Last second shown") == "20"
  tab.click("Examples")
  tab.click("Five hard minutes, six times over")
  expect (tab.value("First second shown"), tab.value("Last second shown")) == ("0", "7200")
}
