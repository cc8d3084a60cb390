import test_tabs { BrowserTab, becomes_true, css }
import ./helpers {
  choose, fill_in, lines_of, open_page, open_small_workout, rows, small_plan, story,
}

with test_tabs

fn verdicts(tab: BrowserTab) -> List<Text> { tab.texts(css(".intervals .verdict")) }

test "her workout comes back after a reload, even if she was looking at an example" {
  set_time_limit(120s)
  tab = open_small_workout()
  tab.click("Examples")
  tab.click("Over-unders and sprints")
  choose(tab, "Interval 1")
  tab.click("Mark as skipped")
  if each(true, false) {
    tab.reload()
  } else {
    tab.click("Examples")
    tab.click("Your last workout")
  }

  expect tab.texts(css("h1")) == ["Tuesday"]
  expect verdicts(tab) == ["Interrupted", "Skipped", "Faded", "Cut short"]
  expect tab.texts(css(".summary dd")) == ["13:50", "180 W", "144 kJ", "0:30"]
}

test "marking an interval as skipped moves the others along, lasts, and can be undone" {
  set_time_limit(120s)
  tab = open_page()
  repeat = [(120, "300"), (60, "100")]
  fill_in(tab, small_plan, lines_of([(60, "100")] + repeat + repeat + repeat + [(200, "100")]))
  tab.click("Match them up")
  expect verdicts(tab) == ["On target", "On target", "On target", "Skipped"]

  choose(tab, "Interval 2")
  choose(tab, "Mark as skipped")
  tab.reload()
  expect verdicts(tab) == ["On target", "Skipped", "On target", "On target"]

  choose(tab, "Interval 2")
  expect story(tab)[1] == "You marked this one as skipped."
  choose(tab, "Undo")
  expect verdicts(tab) == ["On target", "On target", "On target", "Skipped"]
}

test "a mark outlasts a correction to the FTP" {
  set_time_limit(120s)
  tab = open_small_workout()
  choose(tab, "Interval 4")
  choose(tab, "Mark as skipped")
  tab.click("Paste plan and ride")
  tab.type("FTP in watts", "255")
  tab.click("Match them up")
  expect verdicts(tab) == ["Interrupted", "Faded", "Cut short", "Skipped"]

  notice = "The intervals have changed, so mark any skipped ones again."
  expect not tab.is_visible(notice)
  fill_in(tab, "4 x 110s 300W / 1min easy", "")
  tab.click("Match them up")
  expect tab.is_visible(notice)
}

test "a workout that was saved before there were hand matches opens with its marks" {
  tab = open_page()
  ride = "100 ".repeat(60) + "300 ".repeat(60) + "100 ".repeat(200)
  plan = "1min easy, 2 x 1min 300W / 1min easy"
  tab.store(
    :local,
    "workout",
    `{"plan":"` + plan + `","ftp":250,"ride":"` + ride + `","struck_out":[0]}`,
  )
  tab.reload()
  expect verdicts(tab) == ["Skipped", "On target"]
}

test "two tabs can each have a rider of their own" {
  set_time_limit(120s)
  first = open_small_workout()
  second = open_page()
  fill_in(second, "Wednesday\n5s hard", "260 260 260 260 260")
  second.click("Match them up")
  expect first.texts(css("h1")) == ["Tuesday"] and second.texts(css("h1")) == ["Wednesday"]
  first.reload()
  expect first.texts(css("h1")) == ["Tuesday"]
  expect open_page().texts(css("h1")) == ["Wednesday"]
}

test "a saved workout that can't be read leaves the example showing" {
  tab = open_page()
  tab.store(:local, "workout", each("not JSON", `{"plan":"what?","ride":"200"}`))
  tab.reload()
  expect tab.texts(css("h1")) == ["Five hard minutes, six times over Example"]
}

test "a saved plan that's now refused opens in the dialog, with its ride" {
  tab = open_page()
  tab.store(:local, "workout", `{"plan":"5 hard, 3min easy","ride":"200"}`)
  tab.reload()
  tab.click("Examples")
  tab.click("Your last workout")
  expect tab.count(css("dialog")) == 1
  expect (tab.value("Plan"), tab.value("Ride")) == ("5 hard, 3min easy", "200")
}

test "the longest ride and the longest plan are both reviewed" {
  set_time_limit(120s)
  tab = open_page()
  efforts = lines_of([(20, "350"), (20, "0")]).repeat(100)
  tab.add_file(
    "day.csv",
    "text/csv",
    lines_of([(600, "150")]) + efforts + lines_of([(81_800, "150")]),
  )
  fill_in(tab, "10min easy, 100 x 20s 350W / 20s easy", "")
  tab.drop_files("Ride", ["day.csv"])
  expect becomes_true(
    20s,
    () => tab.is_visible("This ride is 24:00:00 long, with nothing missing."),
  )
  tab.click("Match them up")
  expect tab.texts(css(".tally > *")) == ["100 of 100 intervals ridden", "100 on target"]
  expect verdicts(tab).size == 100
}

test "the page tells the coach that the rider quit, though she climbed in the warm-up" {
  tab = open_page()
  repeat = [(300, "310"), (180, "150")]
  warm_up: List<(Int, Str)> = [(300, "160"), (300, "280"), (300, "160")]
  ride = lines_of(warm_up + repeat + repeat + repeat + [(720, "160")])
  fill_in(tab, "15min warm-up, 4 x 5min 300W-320W / 3min easy", ride)
  tab.type("FTP in watts", "280")
  tab.click("Match them up")
  expect tab.texts(css(".tally > *")) == ["3 of 4 intervals ridden", "1 skipped", "3 on target"]
  expect verdicts(tab) == ["On target", "On target", "On target", "Skipped"]
  expect tab.texts(css(".caption")) == ["Extra"]
}

test "the page shows tempo blocks inside an endurance ride" {
  tab = open_page()
  block = [(900, "230"), (300, "205")]
  ride = lines_of([(1200, "205")] + block + block + block + [(900, "205")])
  fill_in(tab, "20min endurance, 3 x 15min 80% / 5min endurance", ride)
  tab.type("FTP in watts", "280")
  tab.click("Match them up")
  expect rows(tab, ".intervals", 7) == [
    "1 15 min at 224 W | On target | 20:00 | 15:00 | 230 W | 103% | even",
    "2 15 min at 224 W | On target | 40:00 | 15:00 | 230 W | 103% | even",
    "3 15 min at 224 W | On target | 1:00:00 | 15:00 | 230 W | 103% | even",
  ]
}

test "the page counts a split repeat once, and doesn't pass a stop for work" {
  tab = open_page()
  ride = lines_of([
    (900, "160"),
    (130, "310"), (40, "140"), (130, "310"), (180, "140"),
    (45, "310"), (180, "0"), (45, "310"), (210, "140"),
    (300, "310"), (900, "150"),
  ])

  fill_in(tab, "15min warm-up, 4 x 5min 310W / 3min easy", ride)
  tab.type("FTP in watts", "280")
  tab.click("Match them up")
  expect tab.texts(css(".tally > *"))
    == ["3 of 4 intervals ridden", "1 skipped", "2 cut short", "1 on target"]
  expect verdicts(tab) == ["Cut short", "Cut short", "Interrupted", "On target", "Skipped"]
  expect tab.texts(css(".caption")) == ["Extra"]
  choose(tab, "Interval 2")
  expect story(tab)[1]
    == "Rode 1:30 of 5:00. Stopped or eased off for 3:00, and averaged 310 W apart from that."
}
