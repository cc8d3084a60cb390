import test_tabs { BrowserTab, becomes_true, css, open_blank_tab, wait }
import ../rides { four_by_five }
import ../helpers { choose, cursors, enter, fill_in, lines_of, open_page, rows, story }

with test_tabs

const one_more: List<(Int, Str)> = [(180, "140"), (300, "310")]

fn paste_ride(tab: BrowserTab, middle: List<(Int, Str)>) {
  fill_in(tab, four_by_five, lines_of([(900, "160")] + middle + [(900, "150")]))
  tab.type("FTP in watts", "280")
  tab.click("Match them up")
}

// She waits four minutes in the first repeat, and leaves out the last.
fn paste_long_wait(tab: BrowserTab) {
  paste_ride(tab, [(150, "310"), (240, "0"), (150, "310")] + one_more + one_more)
}

fn match_by_hand(tab: BrowserTab, number: Int, from: Str, to: Str) {
  enter(tab, "From", from)
  enter(tab, "To", to)
  tab.click("Match by hand")
  tab.click(css("[role=menuitem]:nth-of-type({number})"))
  wait(400ms)
}

fn open_with_first_matched() -> BrowserTab {
  tab = open_page()
  paste_long_wait(tab)
  match_by_hand(tab, 1, "15:00", "24:20")
  tab
}

fn change_plan(tab: BrowserTab, plan: Str) {
  tab.click("Paste plan and ride")
  tab.type("Plan", plan)
  tab.click("Match them up")
}

// Each interval's results and its start.
fn results(tab: BrowserTab) -> List<Text> {
  tab.texts(css(".intervals tbody td")).chunks(7).map(cells => "{cells[1]} {cells[2]}")
}

const as_found: List<Text> = [
  "Cut short 15:00", "Cut short 21:30", "On target 27:00", "On target 35:00",
]

const joined: List<Text> = [
  "Interrupted By hand 15:00",
  "On target 27:00",
  "On target 35:00",
  "Skipped –",
]

const warning = "The intervals have changed, so check your hand matches."

test "a hand match is shown everywhere, and can be undone" {
  set_time_limit(120s)
  tab = open_with_first_matched()
  expect rows(tab, ".intervals", 7) == [
    "1 5 min at 310 W | Interrupted By hand | 15:00 | 5:00 | 172 W | 100% | even",
    "2 5 min at 310 W | On target | 27:00 | 5:00 | 310 W | 100% | even",
    "3 5 min at 310 W | On target | 35:00 | 5:00 | 310 W | 100% | even",
    "4 5 min at 310 W | Skipped | – | – | – | – | –",
  ]
  expect tab.texts(css(".tally strong")) == ["3 of 4 intervals ridden"]
  expect tab.count(css(".caption")) == 0 and tab.count(css(".by-hand")) == 1
  expect cursors(tab) == ("15:00", "24:20")

  remarks = "Stopped or eased off for 4:00, and averaged 310 W apart from that. Matched by hand."
  expect story(tab) == ["Interval 1: 5 min at 310 W Interrupted", remarks]
  tab.click("Copy for the rider")
  expect (tab.copied() else "").lines()[1] == "1. 5 min at 310 W: Interrupted. {remarks}"

  choose(tab, "Interval 2")
  expect not tab.is_visible("Undo")
  choose(tab, "Interval 1")
  expect cursors(tab) == ("15:00", "24:00")
  choose(tab, "Undo")
  expect results(tab) == as_found and tab.count(css(".by-hand")) == 0
  tab.reload()
  expect results(tab) == as_found
}

test "a best effort doesn't bridge the gap in a hand match" {
  set_time_limit(120s)
  tab = open_page()
  paste_ride(tab, [(75, "310"), (181, ""), (75, "310")] + one_more + one_more + one_more)
  match_by_hand(tab, 1, "15:00", "20:31")
  expect rows(tab, ".intervals", 7)[0]
    == "1 5 min at 310 W | Partly recorded By hand | 15:00 | 2:30 | 310 W | 100% | even"
  bests = rows(tab, ".best-efforts", 4)
  expect bests.any(it => it.starts_with("1 min | 310 W"))
  expect bests.any(it => it.starts_with("2 min | Has a gap"))
}

test "a refusal says why, and changes nothing" {
  set_time_limit(120s)
  tab = open_with_first_matched()
  match_by_hand(tab, 3, "27:00", "32:00")
  for (from, to, message) in [
    ("18:00", "21:00", "There's no effort between the cursors."),
    ("23:00", "32:00", "This clashes with interval 1, which is matched by hand."),
    ("35:00", "40:00", "This clashes with interval 3, which is matched by hand."),
  ] {
    expect not tab.is_visible(message)
    match_by_hand(tab, 2, from, to)
    expect tab.is_visible(message) and cursors(tab) == (from, to)
    expect story(tab)[0] == "Interval 3: 5 min at 310 W On target"
    expect results(tab) == [joined[0], "Skipped –", "On target By hand 27:00", "On target 35:00"]
  }

  match_by_hand(tab, 3, "35:00", "40:00")
  expect results(tab) == [joined[0], "On target 27:00", "On target By hand 35:00", "Skipped –"]
}

test "a hand match outlasts a reload and a new target, and goes with a new ride" {
  set_time_limit(120s)
  tab = open_with_first_matched()
  tab.reload()
  expect results(tab) == joined
  change_plan(tab, four_by_five.replace("310W", "300W"))
  expect rows(tab, ".intervals", 7)[0]
    == "1 5 min at 300 W | Interrupted By hand | 15:00 | 5:00 | 172 W | 103% | even"
  expect not tab.is_visible(warning)
  paste_long_wait(tab)
  expect results(tab) == as_found
}

test "she's warned when a change to the plan takes a hand match away" {
  set_time_limit(120s)
  tab = open_with_first_matched()
  (old_text, new_text) = each(("4 x 5min", "4 x 6min"), ("310W", "700W"))
  change_plan(tab, four_by_five.replace(old_text, new_text))
  expect tab.is_visible(warning) and not tab.is_visible("By hand")
  expect not tab.is_visible("The intervals have changed, so mark any skipped ones again.")
  change_plan(tab, four_by_five)
  expect results(tab) == as_found
}

test "a mark and a hand match replace each other" {
  set_time_limit(120s)
  tab = open_with_first_matched()
  choose(tab, "Mark as skipped")
  expect results(tab)[0] == "Skipped –"
  choose(tab, "Undo")
  expect results(tab) == as_found

  choose(tab, "Mark as skipped")
  match_by_hand(tab, 1, "15:00", "24:20")
  expect results(tab) == joined
  choose(tab, "Undo")
  expect results(tab) == as_found
}

test "the keys are enough to make one, and those that are typed in the list move no cursor" {
  set_time_limit(120s)
  tab = open_page()
  paste_long_wait(tab)
  enter(tab, "From", "35:00")
  enter(tab, "To", "40:00")
  (control, opener) = each(("Match by hand", "enter"), ("Whole ride", "m"))
  tab.press_in(control, opener)
  for key in ["n", "w"] { tab.press(key) }
  wait(2s)
  for key in ["3", "enter"] { tab.press(key) }
  expect results(tab)[2] == "On target By hand 35:00" and cursors(tab) == ("35:00", "40:00")
  expect tab.is_focused(control)
  tab.press_in("Undo", "enter")
  expect results(tab) == as_found
}

test "on a phone, the last of 100 intervals can be named, and the chart shows it" {
  set_time_limit(120s)
  tab = open_blank_tab()
  tab.add_touch_screen()
  tab.resize(360, 640)
  tab.visit("/")
  fill_in(tab, "100 x 20s 350W / 20s easy", lines_of([(60, "100"), (20, "350"), (60, "100")]))
  tab.click("Match them up")
  tab.tap("Match by hand")
  list = tab.bounding_box(css(".floating-panel:has([role=menuitem])"))
  expect list.x >= 0.0 and list.x + list.width <= 360.0
  expect list.y >= 0.0 and list.y + list.height <= 640.0
  tab.tap(css("[role=menuitem]:last-of-type"))
  expect tab.texts(css(".intervals .verdicts"))[99] == "On target By hand"
  expect tab.is_visible(css(".by-hand svg")) and tab.is_visible("Undo")
  expect not tab.overflows_horizontally(css("html"))
}

test "the longest ride can be one hand match, with as many pauses as will fit" {
  set_time_limit(120s)
  tab = open_page()
  tab.add_file("day.csv", "text/csv", lines_of([(1, "350"), (11, "0")]).repeat(7200))
  fill_in(tab, "10min easy, 100 x 20s 350W / 20s easy", "")
  tab.drop_files("Ride", ["day.csv"])
  expect becomes_true(
    20s,
    () => tab.is_visible("This ride is 24:00:00 long, with nothing missing."),
  )
  tab.click("Match them up")
  match_by_hand(tab, 50, "0:00", "24:00:00")
  expect rows(tab, ".intervals", 7)[49]
    == "50 20 s at 350 W | Ran long Interrupted By hand | 0:00 | 2:00:00 | 29 W | 100% | even"
}
