import test_tabs { BrowserTab, css }
import ../helpers { enter, open_small_workout }

with test_tabs

// The whole of the small ride is 830 seconds across, and its chart goes up to 390 W.
fn second_at(tab: BrowserTab, x: F64) -> F64 {
  plot = tab.bounding_box(css(".plot"))
  830.0 * (x - plot.x) / plot.width
}

fn watts_at(tab: BrowserTab, y: F64) -> F64 {
  plot = tab.bounding_box(css(".plot"))
  390.0 * (1.0 - (y - plot.y) / plot.height)
}

// Whether an element covers these seconds, and reaches up to these watts, to a pixel or two.
fn covers(tab: BrowserTab, selector: Str, start: F64, end: F64, watts: F64? = none) -> Bool {
  box = tab.bounding_box(css(selector))
  second_at(tab, box.x).is_near(start, 2.0)
    and second_at(tab, box.x + box.width).is_near(end, 2.0)
    and (watts.map(top => watts_at(tab, box.y).is_near(top, 3.0)) else true)
}

test "each mark on the chart is drawn at its own seconds and watts" {
  tab = open_small_workout()
  enter(tab, "From", "7:00")
  enter(tab, "To", "10:00")
  enter(tab, "Duration", "1:00")
  expect covers(tab, ".picked", 440.0, 500.0, watts: 330.0)
  expect covers(tab, ".plot .absent", 260.0, 380.0, watts: 300.0)
  expect covers(tab, ".hatching", 740.0, 770.0)

  cursors = tab.bounding_boxes(css(".cursor")).map(box => second_at(tab, box.x + box.width / 2.0))
  expect cursors.map(second => second.round()) == [420.0, 600.0]

  tick = tab.bounding_box(css(".watt-tick", text: "300"))
  expect watts_at(tab, tick.y + tick.height / 2.0).is_near(300.0, 3.0)
  label = tab.bounding_box(css(".time-axis span", text: "12:00"))
  expect second_at(tab, label.x + label.width / 2.0).is_near(720.0, 2.0)
}

test "the bars in the table fall as a fading repeat does" {
  tab = open_small_workout()
  bars = tab.bounding_boxes(css(".pacing.tone-weak rect"))
  expect bars.map(bar => bar.height.round()) == [21.0, 18.0, 11.0, 8.0]
  expect bars.all(bar => (bar.y + bar.height).is_near(bars[0].y + bars[0].height, 0.1))
}
