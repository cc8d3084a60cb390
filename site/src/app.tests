import test_tabs { css, open_tab, wait }
import ./helpers { choose, open_page, point_at, shown, story }

with test_tabs

test "the page opens on an example, and says how it went" {
  tab = open_tab("/")
  expect tab.texts(css(".tally > *")) == [
    "5 of 6 intervals ridden",
    "1 skipped",
    "1 cut short",
    "1 faded",
    "1 interrupted",
    "2 on target",
  ]
  expect tab.texts(css(".intervals .verdict"))
    == ["On target", "Interrupted", "On target", "Skipped", "Faded", "Cut short"]
}

test "the workout that README.md begins with is reviewed as it says" {
  tab = open_page()
  tab.click("Paste plan and ride")
  tab.type("FTP in watts", "280")
  tab.type("Plan", "1min warm-up, 3 x 1min 300W / 1min easy")
  readings = [(6, 150), (6, 300), (18, 150), (3, 320), (3, 260), (6, 150)]
  tab.paste("Ride", readings.map(((count, watts)) => "{watts} ".repeat(count)).join(""))
  tab.type("Seconds per reading", "10")
  expect tab.texts(css(".preview p"))
    == ["3 intervals in 7:00", "This ride is 7:00 long, with nothing missing."]
  tab.click("Match them up")
  tab.click("Copy for the rider")
  expect (tab.copied() else "").lines() == [
    "Workout: 2 of 3 intervals ridden",
    "1. 1 min at 300 W: On target. Held 300 W for 1:00.",
    "2. 1 min at 300 W: Skipped. It was due at about 3:00, and no effort matches it.",
    "3. 1 min at 300 W: Faded. The second half was 19% weaker than the first.",
  ]
}

test "the other examples are reviewed as they were ridden" {
  tab = open_tab("/")
  tab.click("Examples")
  tab.click("Three sets of 30/30s")
  expect tab.texts(css(".tally > *"))
    == ["21 of 24 intervals ridden", "3 skipped", "3 under target", "18 on target"]
  expect tab.texts(css("tr:has(.tone-missed) .prescribed b")) == ["12", "23", "24"]
  tab.click("Examples")
  tab.click("Over-unders and sprints")
  expect tab.texts(css(".intervals .verdict")) == [
    "On target", "Partly recorded", "Faded", "Under target", "Over target", "On target",
    "Not recorded", "On target",
  ]
}

test "the chart ties each ridden interval to its effort, and marks the gap and the extra climb" {
  tab = open_tab("/")
  expect tab.count(css(".strip .block")) == 6 and tab.count(css(".strip .block.absent")) == 1
  expect tab.count(css(".ribbons path")) == 5
  expect tab.texts(css(".caption")) == ["No data", "Extra"]
}

test "choosing an interval zooms in on it, from the plan, the table or the trace" {
  set_time_limit(120s)
  tab = open_page()
  match each("plan", "table", "trace") {
    "plan" => tab.click("Interval 5")
    "table" => tab.click("5 5 min at 310 W")
    else => {
      point_at(tab, 3800.0 / 7200.0)
      tab.pointer_down()
      tab.pointer_up()
    }
  }

  wait(400ms)
  expect shown(tab) == "Power from 1:00:40 to 1:07:20"
  expect story(tab)
    == ["Interval 5: 5 min at 310 W Faded", "The second half was 13% weaker than the first."]
  expect tab.count(css(".quarter")) == 4
  choose(tab, "Whole ride")
  expect shown(tab) == "Power from 0:00 to 2:00:00" and tab.count(css(".quarter")) == 0
}

test "the arrows step through the intervals, including one that was skipped" {
  tab = open_page()
  tab.click("Next interval")
  expect tab.is_disabled("Previous interval")
  for _ in 0..3 { tab.click("Next interval") }
  expect story(tab) == [
    "Interval 4: 5 min at 310 W Skipped",
    "It was due at about 52:00, and no effort matches it.",
  ]
  for _ in 0..2 { tab.click("Next interval") }
  expect tab.is_disabled("Next interval")
}

test "the buttons, the slider and the wheel move the chart" {
  tab = open_page()
  expect tab.is_disabled("Zoom out")
  tab.click("Zoom in")
  expect shown(tab) == "Power from 30:00 to 1:30:00" and tab.value("First second shown") == "1800"
  tab.type("Last second shown", "2400")
  expect shown(tab) == "Power from 30:00 to 40:00"
  tab.scroll_by(css(".plot"), 5000.0, 0.0)
  expect tab.value("First second shown").to_int() is some(second) and second > 2400
}

test "opening another example in the middle of a glide shows the whole of it" {
  tab = open_page()
  tab.click("Interval 6")
  wait(50ms)
  tab.click("Examples")
  choose(tab, "Three sets of 30/30s")
  expect shown(tab) == "Power from 0:00 to 1:05:15" and story(tab)[0] == "The plan and the ride"
}

test "nothing is wider than the window, from a phone up" {
  set_time_limit(120s)
  tab = open_page()
  tab.resize(each(360, 768, 1180), 800)
  tab.click("Examples")
  tab.click("Over-unders and sprints")
  expect not tab.overflows_horizontally(css("html"))
  for panel in [".intervals", ".best-efforts"] {
    expect tab.bounding_box(css("{panel} table")).width <= tab.bounding_box(css(panel)).width
  }

  tab.click("Paste plan and ride")
  expect not tab.overflows_horizontally(css("dialog"))
}

test "clicking and typing at random never breaks the page" {
  set_time_limit(120s)
  open_page().run_random_steps(120)
}
