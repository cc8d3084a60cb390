// What the page tests share. The tests of matching and review have rides.tests.
import test_tabs { BrowserTab, css, open_tab, wait }

pub fn open_page() -> BrowserTab {
  tab = open_tab("/")
  tab.resize(1440, 900)
  tab
}

// Clicks, and waits for the chart to finish gliding.
pub fn choose(tab: BrowserTab, target: Str) {
  tab.click(target)
  wait(400ms)
}

pub fn shown(tab: BrowserTab) -> Text {
  tab.attribute(css(".plot svg[role=img]"), "aria-label") else ""
}

pub fn story(tab: BrowserTab) -> List<Text> { tab.texts(css(".story h2, .story p > span")) }

// Moves the pointer to a share of the way across the trace.
pub fn point_at(tab: BrowserTab, share: F64) {
  tab.point_at(css(".plot"), share * tab.bounding_box(css(".plot")).width, 100.0)
}

pub fn cursors(tab: BrowserTab) -> (Text, Text) { (tab.value("From"), tab.value("To")) }

pub fn enter(tab: BrowserTab, field: Str, text: Str) {
  tab.type(field, text)
  tab.press_in(field, "enter")
}

// Presses at one share of the way across the trace, and moves to another without letting go.
pub fn hold_and_move(tab: BrowserTab, from: F64, to: F64) {
  point_at(tab, from)
  tab.pointer_down()
  point_at(tab, to)
}

pub fn fill_in(tab: BrowserTab, plan: Str, ride: Str) {
  tab.click("Paste plan and ride")
  tab.type("FTP in watts", "250")
  tab.type("Plan", plan)
  if not ride.is_empty() { tab.paste("Ride", ride) }
}

// One line for each second. Each pair is a number of seconds and what's written for them.
pub fn lines_of(stretches: List<(Int, Str)>) -> Text {
  stretches.map(((seconds, watts)) => "{watts}\n".repeat(seconds)).join("")
}

pub const small_plan = "Tuesday\n1min warm-up\n4 x 2min @ 120% / 1min easy"

// The first repeat has a stop in it, the second is skipped, the third fades, and the last is cut
// short. Half a minute is missing near the end.
pub fn small_ride() -> Text {
  lines_of([
    (60, "100"),
    (60, "300"), (20, "0"), (60, "310"), (240, "100"),
    (30, "340"), (30, "320"), (30, "280"), (30, "260"), (60, "100"),
    (70, "300"), (50, "100"), (30, ""), (60, "150"),
  ])
}

pub fn open_small_workout() -> BrowserTab {
  tab = open_page()
  fill_in(tab, small_plan, small_ride())
  tab.click("Match them up")
  tab
}

// The text of each cell of a table, with a bar between those of a row.
pub fn rows(tab: BrowserTab, panel: Str, columns: Size) -> List<Text> {
  tab.texts(css("{panel} tbody td")).chunks(columns).map(cells => cells.join(" | "))
}
