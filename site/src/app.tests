import test_tabs { css, open_tab }

with test_tabs

test "the page opens on an example, and says how it went" {
  tab = open_tab("/")
  expect tab.texts(css(".tally > *")) == [
    "5 of 6 intervals ridden",
    "1 skipped",
    "1 cut short",
    "1 faded",
    "1 interrupted",
    "2 on target",
  ]
  expect tab.texts(css(".intervals .verdict"))
    == ["On target", "Interrupted", "On target", "Skipped", "Faded", "Cut short"]
}

test "the other examples are reviewed as they were ridden" {
  tab = open_tab("/")
  tab.click("Examples")
  tab.click("Three sets of 30/30s")
  expect tab.texts(css(".tally > *"))
    == ["21 of 24 intervals ridden", "3 skipped", "3 under target", "18 on target"]
  tab.click("Examples")
  tab.click("Over-unders and sprints")
  expect tab.texts(css(".intervals .verdict")) == [
    "On target", "Partly recorded", "Faded", "Under target", "Over target", "On target",
    "Not recorded", "On target",
  ]
}

test "the chart ties each ridden interval to its effort, and marks the gap and the extra climb" {
  tab = open_tab("/")
  expect tab.count(css(".strip .block")) == 6 and tab.count(css(".strip .block.absent")) == 1
  expect tab.count(css(".ribbons path")) == 5
  expect tab.texts(css(".caption")) == ["No data", "Extra"]
}
